// A closed period is a numbered file beside the receipts, which says how many of them there were.
// It has the stems of those that no earlier period has. Receipts never change, and new ones get
// higher numbers, so one atomic save fixes its stems for good, without the worker's help.
// It also says how many corrections there were, since no later one may change its figures.
import io
import json { Json }
import ./ledger { Damaged }

// The period of the stems that no closed one has.
pub const open_name = "open"

pub type Name = Text where is_name(it)

pub data Period { name: Name, receipts: Size, corrections: Size = 0 }

pub Period is Json { is_saved = true }

fn is_name(text: Str) -> Bool {
  1 <= text.size <= 40
    and text.bytes.all(byte => byte.is_letter() or byte.is_digit() or byte == '-')
    and not text.starts_with("-")
    and text != open_name
}

// Why the office can't have the period that it asked for.
pub type Refusal = bad_name(Text) | already_closed(Text) | unknown(Text)

pub Refusal is Shown {
  fn text(self) -> LogLine {
    match self {
      :bad_name(name) if name == open_name => "open is the name of the period that isn't closed"
      :bad_name(name) => "can't close {name}: a name has 1 to 40 ASCII letters, digits or hyphens, and no hyphen first"
      :already_closed(name) => "the period {name} is already closed"
      :unknown(name) => "there's no period named {name}"
    }
  }
}

pub data Overtaken {}

pub Overtaken is Shown {
  fn text(self) -> LogLine {
    "another run has just closed a period or made a correction, so this one closed nothing"
  }
}

// The name of the period that has this receipt's stems.
pub fn name_for(closed: [Period], receipt_number: Int) -> Str {
  // It's the first period that was closed after the receipt was saved, and otherwise the open one.
  claim (result == open_name) == every period in closed { period.receipts < receipt_number }
  claim every at, period in closed {
    if receipt_number <= period.receipts
        and (every earlier in closed[..at] { earlier.receipts < receipt_number }) {
      result == period.name
    }
  }

  closed.first_where(period => receipt_number <= period.receipts)?.name else open_name
}

pub fn is_known(closed: [Period], name: Str) -> Bool {
  name == open_name or closed.any(period => period.name == name)
}

// Whether this period can be the next one to be closed.
pub fn can_follow(closed: [Period], next: Period) -> Bool {
  closed.all(period => {
    period.name != next.name
      and period.receipts <= next.receipts
      and period.corrections <= next.corrections
  })
}

pub fn file_name(number: Int) -> Text { "period-{number.zero_pad(8)}.json" }

pub fn file_number(name: Str) -> Int? {
  (try (try name.strip_prefix("period-")).strip_suffix(".json")).to_int()
}

// Returns those of the periods, given in the order of closing, whose files aren't in this listing.
pub fn missing_from(file_names: [Text], closed: [Name]) -> List<Name> {
  numbers = Set.of(file_names.filter_map(name => file_number(name)))
  var missing = List<Name>()
  for at, name in closed {
    if not numbers.has(at + 1) { missing.push(name) }
  }

  missing
}

// `ledger.load` knows every saved period by its name.
pub proof fn names_read_back(number: Int) {
  require number >= 1

  claim file_number(file_name(number)) == number
}

fn path_in(folder: Path, number: Int) -> Path { "{folder}/{file_name(number)}" }

pub fn is_saved(folder: Path, number: Int) -> Bool { io.exists(path_in(folder, number)) }

// Of two runs that meet, only one can have the number.
pub fn save(folder: Path, number: Int, period: Period) {
  // It writes this period under this number, and never over another.
  claim before io.save_new(path, saved, _) {
    path.bytes == path_in(folder, number).bytes and json.spells(saved, period)
  }

  claim if succeeds { io.save_new returned _ }
  claim never uses files except [io.save_new]

  io.save_new(path_in(folder, number), json.encode(period)) catch io.Error { reason: :exists, .. } {
    fail Overtaken {}
  }
}

pub fn load(folder: Path, number: Int) -> Period {
  // It reads the file that `save` wrote, and gets back just what was saved there.
  claim before io.read(path, _) { path.bytes == path_in(folder, number).bytes }
  claim every io.read(_, _) returned contents {
    every saved: Period {
      if json.spells(contents, saved) { succeeds and result == saved }
    }
  }

  // A file that isn't a period is never taken for one.
  claim if succeeds {
    any io.read(_, _) returned contents { json.means_as_saved(json.unmarked(contents), result) }
  }

  name = file_name(number)
  contents = io.read(path_in(folder, number)) catch io.Error { reason: :missing, .. } {
    fail Damaged { file: name, reason: "it's missing" }
  }

  json.decode_saved<Period>(contents) catch e { fail Damaged { file: name, reason: "{e}" } }
}
