// The shift's headline numbers, each beside what first come, first served would have managed.
import ./logbook { busy_activities }
import ./station
import ./wording

pub view Figures() {
  plant = station.shift.plant
  rival = station.shift.rival

  <dl class="figures panel">
    <div class="moving">
      <Figure
        name="Time moving data"
        ours={wording.percent(plant.logbook.moving_share())}
        theirs={wording.percent(rival.logbook.moving_share())}
      />
      <TimeBar/>
    </div>
    <div>
      <Figure
        name="Average wait"
        ours={wording.wait(plant.waits().average())}
        theirs={wording.wait(rival.waits().average())}
      />
    </div>
    <div>
      <Figure
        name="Job wait"
        ours={wording.wait(plant.job_waits().average())}
        theirs={wording.wait(rival.job_waits().average())}
      />
    </div>
    <div class.alarming={plant.overdue_count() > 0}>
      <Figure
        name="Now past the limit"
        ours="{plant.overdue_count()}"
        theirs="{rival.overdue_count()}"
      />
    </div>
    <div>
      <Figure name="Cartridge loads" ours="{plant.logbook.loads}" theirs="{rival.logbook.loads}"/>
    </div>
    <div class.alarming={plant.buffer.lost > 0}>
      <Figure
        name="New data lost"
        ours={wording.gigabytes(plant.buffer.lost)}
        theirs={wording.gigabytes(rival.buffer.lost)}
      />
    </div>
  </dl>
}

view Figure(name: Str, ours: Str, theirs: Str) {
  <dt>{name}</dt>
  <dd class="ours">{ours}</dd>
  <dd
    class="theirs"
    data-tip="The same shift, if requests were read strictly in the order they came"
  >
    "First come: {theirs}"
  </dd>
}

view TimeBar() {
  logbook = station.shift.plant.logbook
  shares = logbook.busy_shares()

  <dd class="breakdown">
    <div class="bar" aria-hidden="true">
      for activity in busy_activities {
        <span class="doing-{activity.name}" style.flex-grow={logbook.seconds_of(activity)}></span>
      }
    </div>
    <ul aria-label="Shares of the drives’ busy time">
      for at, activity in busy_activities key at {
        <li class="key doing-{activity.name}">
          "{activity.title} "<b>{wording.percent(shares.map(all => all[at]))}</b>
        </li>
      }
    </ul>
  </dd>
}
