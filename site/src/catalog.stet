// What the library holds when a shift starts. Sizes and positions on tape are in gigabytes.
import random

pub const rack_columns = 8
pub const rack_rows = 6
pub const cartridge_count = rack_columns * rack_rows

// The first four rows of the rack hold old files, and the last two are blank.
pub const archive_count = 32
pub const drive_count = 4
pub const tape_length = 1200

pub type Cartridge = Int where 0 <= it < cartridge_count
pub type DriveId = Int where 0 <= it < drive_count

pub table Experiment | title: Str | code: Str {
  argus              | "Argus"    | "AR"
  boreas             | "Boreas"   | "BO"
  calypso            | "Calypso"  | "CA"
  delphi             | "Delphi"   | "DE"
}

// An old file. Nobody can ask for anything from a cartridge for new data.
pub data TapeFile { cartridge: Cartridge, number: Int, start: Int, size: Int }
  where cartridge < archive_count and 0 <= start < tape_length and 1 <= size <= tape_length - start

const archive: List<List<TapeFile>> = List.filled_by(cartridge_count, lay_out_files)

fn lay_out_files(cartridge: Int) -> List<TapeFile> {
  var files = List<TapeFile>(), rng = random.new(cartridge), start = 0
  while cartridge < archive_count {
    size = rng.between(20, 60)
    if start + size > tape_length { break }
    files.push(TapeFile { cartridge, number: files.size + 1, start, size })
    start += size
  }

  files
}

pub fn is_archive(cartridge: Cartridge) -> Bool { cartridge < archive_count }

// The old files on a cartridge, in the order that they lie on its tape.
pub fn files_on(cartridge: Cartridge) -> List<TapeFile> { archive[cartridge] }

// Each experiment has one row of the rack. The cartridges for new data belong to none of them.
pub fn owner(cartridge: Cartridge) -> Experiment? { Experiment.all.get(cartridge / rack_columns) }

pub fn label(cartridge: Cartridge) -> Text {
  match owner(cartridge) {
    some(experiment) => "{experiment.code}{cartridge % rack_columns + 1}"
    none => "N{(cartridge - archive_count + 1).zero_pad(2)}"
  }
}

pub fn TapeFile.experiment(self) -> Experiment {
  owner(@cartridge) else panic("an old file belongs to an experiment")
}

pub fn TapeFile.end(self) -> Int { @start + @size }

pub fn TapeFile.name(self) -> Text { "{label(@cartridge)}/{@number.zero_pad(2)}" }
