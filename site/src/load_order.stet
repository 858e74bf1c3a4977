// The cartridges that are waiting for a drive, in the order that the console would load them.
import fields
import extra/data_table
import ./catalog { cartridge_count, label }
import ./planner { Standing }
import ./plant { Plant }
import ./row_buttons { CartridgeButton, UrgencyButton }
import ./station
import ./tape_strip { TapeStrip }
import ./tint { tint }
import ./wording

data Line {
  place: Int,
  cartridge: Int,
  requests: Int,
  waited: Int,
  standing: Standing,
  is_cartridge_rushed: Bool,
}

Line is fields.Fields

fn lines(plant: Plant) -> List<Line> {
  situation = plant.situation()
  var found = List<Line>()
  for batch in planner.ranked_batches(plant.queue, plant.policy, situation) {
    if situation.mounted.has(batch.cartridge) { continue }
    found.push(Line {
      place: found.size + 1,
      cartridge: batch.cartridge,
      requests: batch.size,
      waited: plant.now - batch.oldest.asked_at,
      standing: batch.standing(plant.policy, situation),
      is_cartridge_rushed: batch.is_cartridge_rushed,
    })
  }

  found
}

pub view LoadOrder() {
  // One page has room for every cartridge.
  var query = data_table.Query { page_size: cartridge_count }
  live columns = [
    data_table.column("place", "Turn"),
    data_table.column("cartridge", "Cartridge"),
    data_table.column("tape", "Wanted files", has_data: false),
    data_table.column("requests", "Requests"),
    data_table.column("waited", "Longest wait"),
    data_table.column("standing", "Status"),
    data_table.actions_column("Rush", width: 80),
  ]
  live table = data_table.table(
    lines(station.shift.plant),
    line => "{line.cartridge}",
    @columns,
    query: @query,
    default_sort: "place",
    on.query: @query = value,
  )

  <data_table.Table
    table={@table}
    label="Load order"
    class="load-order paper-table button-rows"
    cards={false}
    empty="Nobody is waiting for a cartridge to be loaded."
  >
    view cell(line, field) {
      match field {
        "place" => "{line.place}"
        "cartridge" => <CartridgeButton cartridge={line.cartridge}/>
        "tape" => <div class="tape {tint(line.cartridge)}">
          <TapeStrip cartridge={line.cartridge}/>
        </div>
        "requests" => <span class="requests">"{line.requests}"</span>
        "waited" => <span class="waited">{wording.wait(line.waited)}</span>
        "standing" => <Status line={line}/>
        else => <UrgencyButton
          verb="Rush"
          name={label(line.cartridge)}
          is_pressed={line.is_cartridge_rushed}
          on.press={station.give(
            :set_cartridge_rushed(line.cartridge, not line.is_cartridge_rushed)
          )}
        />
      }
    }
  </data_table.Table>
}

view Status(line: Line) {
  is_coming = station.shift.plant.robot.load()?.cartridge == line.cartridge

  <span class="standing {line.standing.name}" class.coming={is_coming}>
    if is_coming { "On its way" } else { {line.standing.title} }
  </span>
}
