// The latest things that the console did, each with its reason.
import ./catalog { label }
import ./logbook { Event }
import ./station
import ./wording { drive_name }

const shown_entries = 50

fn sentence(event: Event) -> Text {
  match event {
    :loaded(load) => "Loaded {label(load.cartridge)} into {drive_name(load.drive)} {wording.purpose(load.purpose)}."
    :turned_back(load, :drive_disabled) =>
      "Turned back with {label(load.cartridge)}, because {drive_name(load.drive)} was disabled."
    :turned_back(load, :older_request) =>
      "Turned back with {label(load.cartridge)}, because an older request is past the limit."
    :gave_way(id, cartridge) =>
      "{drive_name(id)} stopped reading {label(cartridge)}, because the buffer needs a writer."
    :switched(id, true) => "You enabled {drive_name(id)}."
    :switched(id, false) => "You disabled {drive_name(id)}."
    :began_losing_data => "The buffer is full, and new data is being lost."
    :answered_operator(file, waited) => wording.delivery(file, waited)
  }
}

table Tone | color: Literal {
  plain    | "var(--reading)"
  writing  | "var(--writing)"
  notice   | "var(--changing)"
  alarm    | "var(--alarm)"
}

fn tone(event: Event) -> Tone {
  match event {
    :loaded(load) => if load.purpose == :writing { :writing } else { :plain }
    :answered_operator(_, _) => :plain
    :gave_way(_, _) => :writing
    :turned_back(_, _) | :switched(_, _) => :notice
    :began_losing_data => :alarm
  }
}

pub view Decisions() {
  entries = station.shift.plant.logbook.entries

  if entries.is_empty() { <p class="empty">"Nothing has been loaded yet."</p> }
  <ol class="decisions">
    for at in reverse max(0, entries.size - shown_entries)..entries.size {
      <li style.border-color={tone(entries[at].event).color}>
        <time>{wording.clock_with_seconds(entries[at].at)}</time>
        <span>{sentence(entries[at].event)}</span>
      </li>
    }
  </ol>
}
