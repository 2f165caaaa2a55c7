// A production file, which is CSV with a row for each stem:
//
//     stem,species,volume
//     H1-0001,pine,0.412
import csv
import json { Json }

pub type CubicMeters = Decimal(3)

// The largest living tree has about 1,500 cubic meters. The limit keeps one wild reading from
// overflowing the totals.
pub type StemVolume = CubicMeters where 0 <= it <= 10_000

pub type Label = Text where is_label(it), "can't be blank, or have a control character"

pub data Stem { id: Label, species: Label, volume: StemVolume }

pub Stem is csv.Csv { id as "stem" }
pub Stem is Json

// Why a file isn't a production file.
pub data Unreadable { reason: Text }

fn is_label(text: Str) -> Bool {
  not text.is_blank() and not text.chars.any(char => char.is_unsafe_to_print())
}

// Returns all of the file's stems, or fails if any row is wrong.
pub fn parse(contents: [u8]) -> List<Stem> {
  text = contents.utf8() else fail Unreadable { reason: "it isn't UTF-8" }

  // A machine may list a file while it's writing a row. If "0.412" were counted as "0.4", no later
  // version could put that right.
  if not text.ends_with("\n") { fail Unreadable { reason: "its last row isn't finished" } }

  csv.decode<Stem>(text, ',', csv.RecordOptions { trim_cells: true }) catch e {
    fail Unreadable { reason: "{e}" }
  }
}
