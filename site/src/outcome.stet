// How a finished shift turned out.
import fields
import ./catalog { Experiment }
import ./plant { Plant }
import ./policy { Policy }
import ./scenario { Scenario }
import ./shift { Shift }

pub data Score {
  moving: Int?,
  average_wait: Int?,
  job_wait: Int?,
  experiment_waits: List<Int?>,
  longest_wait: Int,
  loads: Int,
  unanswered: Int,
  lost: Int,
}

pub Score is fields.Fields

pub data Outcome {
  scenario: Scenario,

  // The policy that was in force for longest, and for how long.
  policy: Policy,
  seconds_in_force: Int,

  // This adds up all the drives.
  seconds_off: Int,
  ours: Score,
  rival: Score,
}

pub fn of(shift: Shift) -> Outcome {
  claim shift.seconds_under.get(result.policy) == result.seconds_in_force
  claim every _, seconds in shift.seconds_under { seconds <= result.seconds_in_force }

  // The first of them wins a tie.
  longest = shift.seconds_under.entry_list().max_by(entry => entry.value)
    else panic("a finished shift has run under some policy")
  Outcome {
    scenario: shift.scenario,
    policy: longest.key,
    seconds_in_force: longest.value,
    seconds_off: shift.plant.logbook.seconds_of(:off),
    ours: score(shift.plant),
    rival: score(shift.rival),
  }
}

fn score(plant: Plant) -> Score {
  waits = plant.waits()
  Score {
    moving: plant.logbook.moving_share(),
    average_wait: waits.average(),
    job_wait: plant.job_waits().average(),
    experiment_waits: Experiment.all.map(experiment => plant.waits_for(experiment).average()),
    longest_wait: waits.longest,
    loads: plant.logbook.loads,
    unanswered: plant.queue.requests.size,
    lost: plant.buffer.lost,
  }
}
