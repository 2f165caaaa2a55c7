// A production file, which is CSV with a row for each stem:
//
//     stem,species,volume
//     H1-0001,pine,0.412
import csv
import json { Json }

pub type CubicMeters = Decimal(3)

// The largest living tree has about 1,500 cubic meters. The limit keeps one wild reading from
// overflowing the totals.
pub type StemVolume = CubicMeters where 0 <= it <= 10_000

pub type Label = Text where is_label(it), "can't be blank, or have a control character"

pub data Stem { id: Label, species: Label, volume: StemVolume }

pub Stem is Json

// Why a file isn't a production file.
pub data Unreadable { reason: Text }

fn is_label(text: Str) -> Bool {
  not text.is_blank() and not text.chars.any(char => char.is_unsafe_to_print())
}

// Returns all of the file's stems, or fails if any row is wrong.
pub fn parse(contents: [u8]) -> List<Stem> {
  text = contents.utf8() else fail Unreadable { reason: "it isn't UTF-8" }

  // A machine may list a file while it's writing a row. If "0.412" were counted as "0.4", no later
  // version could put that right.
  if not text.ends_with("\n") { fail Unreadable { reason: "its last row isn't finished" } }

  read_stems(text) catch csv.ParseError(e) { fail Unreadable { reason: "{e}" } }
}

const padding = ascii_set(" \t")

// `csv.decode` won't do. It refuses a name that's repeated, even for columns that it ignores, and
// it trims the whole header again for each row.
fn read_stems(text: Str) -> List<Stem> {
  var reader = csv.reader(text, ',')
  if not reader.next() { fail Unreadable { reason: "it has no header" } }
  columns = Columns.new(reader.row)

  var stems = List<Stem>()
  while reader.next() {
    stem = columns.read(reader.row) catch e {
      fail Unreadable { reason: "{e.reason}, on line {reader.line}" }
    }

    stems.push(stem else continue)
  }

  stems
}

// Returns the stems of the rows that `parse` would accept if each were alone under the header.
// Unlike `csv.reader`, a line reader goes on after a stray CR or a byte that isn't UTF-8.
pub fn good_rows(contents: [u8]) -> List<Stem> {
  last_break = contents.find_last('\n') else return []
  var reader = csv.line_reader(','), header: Columns? = none, stems = List<Stem>()
  reader.max_row_bytes = contents.size
  for line in contents[..last_break].split('\n') {
    outcome = reader.add_line(concat([line, "\n"]))
    if outcome is :need_input { continue }
    if header is some(columns) {
      if outcome is :row and (columns.read(reader.row) catch _ { none }) is some(stem) {
        stems.push(stem)
      }
    } else {
      if outcome is not :row { return [] }
      header = Columns.new(reader.row) catch _ { return [] }
    }
  }

  stems
}

// Where a stem's cells are in a row.
type Columns { id: Size, species: Size, volume: Size, count: Size }

fn Columns.new(header: [Text]) -> Columns {
  Columns {
    id: find_column(header, "stem"),
    species: find_column(header, "species"),
    volume: find_column(header, "volume"),
    count: header.size,
  }
}

fn find_column(header: [Text], name: Str) -> Size {
  at = header.find_where(cell => cell.trim_chars(padding) == name)
    else fail Unreadable { reason: "it has no column named {name}" }
  if header[at + 1..].any(cell => cell.trim_chars(padding) == name) {
    fail Unreadable { reason: "it has two columns named {name}" }
  }

  at
}

// Returns none for a blank row, which a spreadsheet saves as ",,".
fn Columns.read(self, row: [Text]) -> Stem? {
  if row.size != @count {
    fail Unreadable { reason: "a row has {row.size} cells, not {@count}" }
  }

  if row.all(cell => cell.is_empty()) { return none }

  Stem {
    id: read_label(row[@id], "stem"),
    species: read_label(row[@species], "species"),
    volume: read_volume(row[@volume])
      else fail Unreadable { reason: "volume: must be from 0 to 10000, with at most 3 decimals" },
  }
}

pub fn read_label(cell: Str, column: Str) -> Label {
  Label.of(cell.trim_chars(padding))
    else fail Unreadable { reason: "{column}: can't be blank, or have a control character" }
}

pub fn read_volume(cell: Str) -> StemVolume? {
  if cell.bytes.any(byte => byte is 'e' | 'E') { return none }  // `read` would take an exponent.
  StemVolume.of(try CubicMeters.read(cell.trim_chars(padding)))
}
