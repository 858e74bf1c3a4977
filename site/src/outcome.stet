// How a finished shift turned out.
import fields
import ./plant { Plant }
import ./policy { Policy }
import ./scenario { Scenario }
import ./shift { Shift }

pub data Score {
  moving: Int?,
  average_wait: Int?,
  longest_wait: Int,
  loads: Int,
  unanswered: Int,
  lost: Int,
}

pub Score is fields.Fields

// The policy is the one that the shift ended with, and `seconds_off` adds up all the drives.
pub data Outcome { scenario: Scenario, policy: Policy, seconds_off: Int, ours: Score, rival: Score }

pub fn of(shift: Shift) -> Outcome {
  Outcome {
    scenario: shift.scenario,
    policy: shift.plant.policy,
    seconds_off: shift.plant.logbook.seconds_of(:off),
    ours: score(shift.plant),
    rival: score(shift.rival),
  }
}

fn score(plant: Plant) -> Score {
  waits = plant.waits()
  Score {
    moving: plant.logbook.moving_share(),
    average_wait: waits.average(),
    longest_wait: waits.longest,
    loads: plant.logbook.loads,
    unanswered: plant.queue.requests.size,
    lost: plant.buffer.lost,
  }
}
