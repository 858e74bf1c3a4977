// One cartridge up close: where it is, what's on it, and who is waiting for each file.
import fields
import extra/data_table
import widgets/dialog
import ./catalog { Cartridge, TapeFile, files_on, label, owner, tape_length }
import ./plant { Plant }
import ./queue { operator_name }
import ./station
import ./tape_strip { TapeStrip }
import ./tint { tint }
import ./wording

data FileRow { number: Int, name: Text, start: Int, size: Int, readers: Text, is_mine: Bool }
FileRow is fields.Fields

fn file_rows(plant: Plant, cartridge: Cartridge) -> List<FileRow> {
  waiting = plant.queue.waiting_on(cartridge)
  files_on(cartridge).map(file => {
    names = waiting.filter(request => request.file == file).map(request => request.physicist)
    FileRow {
      number: file.number,
      name: file.name(),
      start: file.start,
      size: file.size,
      readers: names.join(", "),
      is_mine: names.has(operator_name),
    }
  })
}

fn whereabouts(plant: Plant, cartridge: Cartridge) -> Text {
  if plant.library.drives.find(cartridge) is some(id) { return "in {wording.drive_name(id)}" }
  if plant.library.gripper == cartridge { "in the robot’s gripper" } else { "in its slot" }
}

pub view Inspector(cartridge: Cartridge) {
  plant = station.shift.plant

  <dialog.Sheet
    side={:right}
    class="inspector"
    aria-label="Cartridge {label(cartridge)}"
    on.close={station.inspect(none)}
  >
    <div class="stack {tint(cartridge)}">
      <header class="row">
        <h2><span class="tag">{label(cartridge)}</span></h2>
        <span class="whereabouts">
          "{owner(cartridge)?.title else "New"} data, {whereabouts(plant, cartridge)}"
        </span>
        // The Space that opened this may still be held, and mustn't close it when it's let go.
        <button
          class="small end"
          on.click={station.inspect(none)}
          on.keydown.space={if event.repeat { event.prevent_default() }}
        >
          "Close"
        </button>
      </header>
      <TapeStrip
        cartridge={cartridge}
        head={plant.library.drives.find(cartridge).map(id => plant.drives[id].head)}
      />
      if owner(cartridge) is none {
        <NewData cartridge={cartridge}/>
      } else {
        <OldFiles cartridge={cartridge}/>
      }
    </div>
  </dialog.Sheet>
}

view NewData(cartridge: Cartridge) {
  buffer = station.shift.plant.buffer
  whole = buffer.tapes[cartridge].filter(extent => extent.length == extent.run.size)
  saved = whole.sum(extent => extent.length)
  unfinished = buffer.used(cartridge) - saved

  <ul class="contents">
    <li>"{whole.size.with_noun("whole run", "whole runs")}, in {wording.gigabytes(saved)}"</li>
    if unfinished > 0 {
      <li>"{wording.gigabytes(unfinished)} of copies that aren’t complete"</li>
    }
    <li>"{wording.gigabytes(tape_length - buffer.used(cartridge))} still blank"</li>
  </ul>
}

view OldFiles(cartridge: Cartridge) {
  var query = data_table.Query { page_size: 100 }
  live columns = [
    data_table.column("name", "File"),
    data_table.column("start", "At"),
    data_table.column("size", "Size"),
    data_table.column("readers", "Wanted by", cell_class: "wrap"),
    data_table.actions_column("Request", width: 96),
  ]
  live table = data_table.table(
    file_rows(station.shift.plant, cartridge),
    row => row.name,
    @columns,
    query: @query,
    on.query: @query = value,
  )

  <p class="muted">"Join the queue yourself, and see how long your file takes."</p>
  <data_table.Table table={@table} label="Files" class="files button-rows" cards={false}>
    view cell(row, field) {
      match field {
        "name" => "{row.name}"
        "start" => "{wording.gigabytes(row.start)}"
        "size" => "{wording.gigabytes(row.size)}"
        "readers" => <span class="readers">{row.readers}</span>
        else => <RequestButton file={files_on(cartridge)[row.number - 1]} is_mine={row.is_mine}/>
      }
    }
  </data_table.Table>
}

view RequestButton(file: TapeFile, is_mine: Bool) {
  <button
    class="small"
    aria-label="Request {file.name()}"
    disabled={is_mine or station.shift.is_over()}
    on.click={station.ask_for(file)}
  >
    "Request"
  </button>
}
