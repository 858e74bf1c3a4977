// The physicists' jobs: how far each has got, and when it will be done.
import fields
import extra/data_table
import ./forecast { Expected }
import ./job { Urgency }
import ./plant { Plant }
import ./row_buttons { CartridgeButton, UrgencyButton }
import ./station
import ./wording

// How often the page looks ahead while the clock runs. Once a frame would slow it down.
const refresh_time = 500ms

var shows_done = false

data Line {
  number: Int,
  physicist: Text,
  answered: Int,
  size: Int,
  cartridges: List<Int>,
  waited: Int,
  expected: Text,
  is_done: Bool,
  urgency: Urgency,
}

Line is fields.Fields

fn lines(plant: Plant, outlook: [Expected], with_done: Bool) -> List<Line> {
  var found = List<Line>()
  for at, job in plant.queue.jobs {
    if job.is_done() and not with_done { continue }
    found.push(Line {
      number: at + 1,
      physicist: job.physicist,
      answered: job.answered,
      size: job.visit.size,
      cartridges: job.cartridges(),
      waited: job.waited(plant.now),
      expected: if job.done_at is some(second) {
        "Done {wording.clock_with_seconds(second)}"
      } else {
        // A job that's newer than the outlook hadn't finished asking when that was made.
        wording.expected(outlook.get(at) else Expected.still_asking)
      },
      is_done: job.is_done(),
      urgency: job.urgency,
    })
  }

  found
}

fn toggle(line: Line, urgency: Urgency) {
  station.give(:set_urgency(line.number, if line.urgency == urgency { :usual } else { urgency }))
}

fn look_ahead() -> List<Expected> { forecast.of(station.shift.plant, station.shift.upcoming) }

pub view JobList() {
  var recent = List<Expected>()
  live outlook = if station.is_ticking { @recent } else { look_ahead() }

  task keep_looking {
    run while station.is_ticking
    restart on station.changes

    loop {
      @recent = look_ahead()
      await sleep(refresh_time)
    }
  }

  // One page has room for all of a scenario's jobs. The operator can add hundreds more, and to draw
  // them all would slow the clock's frames.
  var query = data_table.Query { page_size: 150 }
  live columns = [
    data_table.column("number", "Job"),
    data_table.column("physicist", "Physicist"),
    data_table.column("answered", "Answered"),
    data_table.column("cartridges", "Still wants", has_data: false),
    data_table.column("waited", "Wait"),
    data_table.column("expected", "Expected", numeric: true),
    data_table.actions_column("Rush or hold", width: 120),
  ]
  live table = data_table.table(
    lines(station.shift.plant, @outlook, @shows_done),
    line => "{line.number}",
    @columns,
    query: @query,
    default_sort: "number",
    on.query: @query = value,
  )

  <div class="jobs">
    <header>
      <p>"Requests that are still to come can change the expected times."</p>
      <label><input type="checkbox" checked={edit @shows_done}/>"Show done jobs"</label>
    </header>
    <data_table.Table
      table={@table}
      label="Jobs"
      class="job-list paper-table button-rows"
      cards={false}
      empty="Every job so far is done."
    >
      view cell(line, field) {
        match field {
          "number" => "{line.number}"
          "physicist" => "{line.physicist}"
          "answered" => "{line.answered} of {line.size}"
          "cartridges" => <span class="wanted">
            for cartridge in line.cartridges { <CartridgeButton cartridge={cartridge}/> }
          </span>
          "waited" => "{wording.wait(line.waited)}"
          "expected" => <span class="expected" class.done={line.is_done}>{line.expected}</span>
          else => if not line.is_done {
            <span class="urgencies">
              <UrgencyButton
                verb="Rush"
                name="job {line.number}"
                is_pressed={line.urgency == :rushed}
                on.press={toggle(line, :rushed)}
              />
              <UrgencyButton
                class="hold"
                verb="Hold"
                name="job {line.number}"
                is_pressed={line.urgency == :held}
                on.press={toggle(line, :held)}
              />
            </span>
          }
        }
      }
    </data_table.Table>
    if @table.page_count > 1 {
      <div class="pages"><data_table.Footer table={@table}/></div>
    }
  </div>
}
