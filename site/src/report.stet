// The report at the end of a shift, which sets it beside earlier tries at the same scenario.
import fields
import extra/data_table
import widgets/dialog
import ./catalog { Experiment }
import ./outcome { Outcome, Score }
import ./policy { Policy }
import ./scenario { shift_seconds }
import ./station
import ./wording

data Row { name: Text, orders: Text, score: Score }
Row is fields.Fields

fn rows(outcomes: [Outcome], latest: Outcome) -> List<Row> {
  var found = List<Row>()
  for at, tried in outcomes.filter(tried => tried.scenario == latest.scenario) {
    found.insert(0, Row { name: "Try {at + 1}", orders: orders(tried), score: tried.ours })
  }

  found.insert(1, Row {
    name: "First come",
    orders: "the same shift, in arrival order",
    score: latest.rival,
  })

  found
}

fn orders(tried: Outcome) -> Text {
  policy = tried.policy
  reading = match policy.reading_order {
    :arrival => "first come"
    :grouped => "batch {policy.smallest_batch}{priorities(policy)}"
    :by_job => "by job, batch {policy.smallest_batch}{priorities(policy)}"
  }

  part = if tried.seconds_in_force < shift_seconds {
    ", for {tried.seconds_in_force / 60} of {shift_seconds / 60} min"
  } else {
    ""
  }

  outage = if tried.seconds_off > 0 {
    ", drives off {tried.seconds_off.ceil_div(60)} min"
  } else {
    ""
  }

  "{reading}, limit {policy.limit_minutes} min, write at {policy.write_mark}%{part}{outage}"
}

fn priorities(policy: Policy) -> Text {
  var named = ""
  for experiment in Experiment.all {
    priority = policy.priorities[Int(experiment)]
    if priority != :normal { named.add(", {experiment.title} {priority.name}") }
  }

  named
}

fn verdict(latest: Outcome) -> Text {
  saved = (latest.rival.average_wait else 0) - (latest.ours.average_wait else 0)
  readers = if saved == 0 {
    "Readers waited just as long as"
  } else {
    "On average, readers waited {wording.wait(saved.abs())} {if saved > 0 { "less" } else { "more" }} than"
  }

  new_data = if latest.ours.lost == 0 {
    "No new data was lost."
  } else {
    "The buffer overflowed, and {wording.gigabytes(latest.ours.lost)} of new data was lost."
  }

  "{readers} they would have with first come, first served. {new_data}"
}

pub view Report(latest: Outcome) {
  <dialog.Dialog class="report" aria-label="Shift report" on.close={station.show_report(false)}>
    <div class="stack">
      // Otherwise the focus would start at the table, and the browser would scroll down to that.
      <hgroup tabindex="-1" autofocus>
        <p>"{latest.scenario.title}: the shift is over"</p>
        <h2>
          if latest.ours.moving is some(share) {
            "The drives moved data for {share}% of their busy time"
          } else {
            "The drives never got to work"
          }
        </h2>
      </hgroup>
      <p class="verdict">{verdict(latest)}</p>
      <Tries latest={latest}/>
      <p class="muted">
        "Every try gets the same requests and the same beam, so any difference is your doing."
      </p>
      <footer class="row">
        <button class="end" on.click={station.show_report(false)}>"Look around"</button>
        <button class="primary" on.click={station.try_again()}>"Try other orders"</button>
      </footer>
    </div>
  </dialog.Dialog>
}

fn experiment_column(experiment: Experiment) -> data_table.Column {
  data_table.column(experiment.name, "{experiment.title} wait", numeric: true, has_data: false)
}

view Tries(latest: Outcome) {
  live columns = [
    data_table.column("name", "Shift", sortable: false),
    data_table.column("score.moving", "Moving data"),
    data_table.column("score.average_wait", "Average wait"),
    data_table.column("score.job_wait", "Job wait"),
    data_table.column("score.longest_wait", "Longest wait"),
    data_table.column("score.loads", "Loads"),
    data_table.column("score.unanswered", "Still waiting"),
    data_table.column("score.lost", "Data lost"),
  ] + Experiment.all.map(experiment_column)
  live table = data_table.table(rows(station.outcomes, latest), row => row.name, @columns)

  <data_table.Table table={@table} label="Results" class="tries">
    view cell(row, field) {
      match field {
        "name" => <div><b>{row.name}</b><small>{row.orders}</small></div>
        "score.moving" => "{wording.percent(row.score.moving)}"
        "score.average_wait" => "{wording.wait(row.score.average_wait)}"
        "score.job_wait" => "{wording.wait(row.score.job_wait)}"
        "score.longest_wait" => "{wording.wait(row.score.longest_wait)}"
        "score.lost" => "{wording.gigabytes(row.score.lost)}"
        else => if Experiment.from_name(field) is some(experiment) {
          "{wording.wait(row.score.experiment_waits[Int(experiment)])}"
        } else {
          "{@table.cell_text(row, field)}"
        }
      }
    }
  </data_table.Table>
  if @table.page_count > 1 { <data_table.Footer table={@table}/> }
}
