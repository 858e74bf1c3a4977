// A cartridge's tape laid out flat, with the stretches that matter marked on it.
import ./catalog { Cartridge, tape_length }
import ./drive { Transfer }
import ./plant { Plant }
import ./station

type Kind = wanted | overdue | written | dead

data Mark { key start: Int, size: Int, kind: Kind }

fn marks_on(plant: Plant, cartridge: Cartridge) -> List<Mark> {
  requested_marks(plant, cartridge) + written_marks(plant, cartridge)
}

// Where several people want the same file, the one who has waited longest sets its color.
fn requested_marks(plant: Plant, cartridge: Cartridge) -> List<Mark> {
  var marks = List<Mark>()
  situation = plant.situation()
  for request in plant.queue.waiting_on(cartridge) {
    if marks.any(mark => mark.start == request.file.start) { continue }
    kind: Kind = if situation.is_overdue(request) { :overdue } else { :wanted }
    marks.push(Mark { start: request.file.start, size: request.file.size, kind })
  }

  marks
}

fn written_marks(plant: Plant, cartridge: Cartridge) -> List<Mark> {
  var marks = List<Mark>(), start = 0
  tape = plant.buffer.tapes[cartridge]
  transfer = if plant.library.drives.find(cartridge) is some(id) {
    plant.drives[id].transfer()
  } else {
    none
  }

  for at, extent in tape {
    is_growing = at == tape.size - 1 and transfer == Transfer.write_run(extent.run)
    kind: Kind = if extent.length == extent.run.size or is_growing { :written } else { :dead }
    marks.push(Mark { start, size: extent.length, kind })
    start += extent.length
  }

  marks
}

pub view TapeStrip(cartridge: Cartridge?, head: Int? = none) {
  live marks = if cartridge is some(held) { marks_on(station.shift.plant, held) } else { [] }

  <svg
    class="strip"
    class.bare={cartridge is none}
    viewBox="0 0 {tape_length} 20"
    preserveAspectRatio="none"
    aria-hidden="true"
  >
    <rect class="tape" y="4" width={tape_length} height="12"/>
    for mark in @marks {
      <rect class="mark {mark.kind.name}" x={mark.start} y="4" width={mark.size} height="12"/>
    }
    if head is some(position) {
      <line class="head" x1={position} x2={position} y1="0" y2="20"/>
    }
  </svg>
}
