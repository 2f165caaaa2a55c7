// The numbered files in DATA/ledger. Each kind is numbered from 1, in the order saved, and a file
// never changes once it's there.
import io
import json { Json }
import ./corrections { Correction }
import ./ledger { Receipt }
import ./periods { Period }

pub trait Numbered { const prefix: Str }

Receipt is Numbered { prefix = "" }
Correction is Numbered { prefix = "correction-" }
Period is Numbered { prefix = "period-" }

pub data Damaged { file: Text, reason: Text, lost_periods: List<periods.Name> = [] }

pub Damaged is Shown {
  fn text(self) -> LogLine {
    problem: LogLine = "the ledger is damaged at {@file}: {@reason}"
    if @lost_periods.is_empty() { return problem }
    "{problem}. The closed periods that it has lost are: {@lost_periods.join(", ")}"
  }
}

// What a run was doing when it found that the ledger that it had loaded was out of date.
pub type Overtaken = closing | correcting

pub Overtaken is Shown {
  fn text(self) -> LogLine {
    cause: LogLine = "another run has just closed a period or made a correction"
    match self {
      :closing => "{cause}, so this one closed nothing"
      :correcting => "{cause}, so this one corrected nothing"
    }
  }
}

pub fn ledger_folder(data: Path) -> Path { "{data}/ledger" }

// A closing that missed a correction would pay for the old volume, and a correction that missed a
// closing would change what was paid. So each holds this lock while it looks for the other and
// saves. The worker needs it to raise the count, so nobody holds it while loading the ledger.
pub fn with_lock<E>(data: Path, work: fn() fails E) {
  _lock = io.lock("{ledger_folder(data)}/")
  work()
}

pub fn file_name<T: Numbered>(number: Int) -> Text { "{T.prefix}{number.zero_pad(8)}.json" }

// Returns none for a file of any other kind.
pub fn file_number<T: Numbered>(name: Str) -> Int? {
  (try (try name.strip_prefix(T.prefix)).strip_suffix(".json")).to_int()
}

// Loading the ledger knows every saved file by its name.
pub proof fn names_read_back(number: Int) {
  require number >= 1

  claim file_number<Receipt>(file_name<Receipt>(number)) == number
  claim file_number<Correction>(file_name<Correction>(number)) == number
  claim file_number<Period>(file_name<Period>(number)) == number
}

fn path_of<T: Numbered>(data: Path, number: Int) -> Path {
  "{ledger_folder(data)}/{file_name<T>(number)}"
}

pub fn is_saved<T: Numbered>(data: Path, number: Int) -> Bool {
  io.exists(path_of<T>(data, number))
}

// Of two runs that meet, only one can have the number. The other fails with `:exists`.
pub fn save<T: Numbered + Json>(data: Path, number: Int, value: T) {
  // It writes this value under this number, and never over another.
  claim before io.save_new(path, saved, _) {
    path.bytes == path_of<T>(data, number).bytes and json.spells(saved, value)
  }

  claim if succeeds { io.save_new returned _ }
  claim never uses files except [io.save_new]

  io.save_new(path_of<T>(data, number), json.encode(value))
}

pub fn read<T: Numbered + Json + Owned + Equal>(data: Path, number: Int) -> T {
  // It reads the file that `save` wrote, and gets back just what was saved there.
  claim before io.read(path, _) { path.bytes == path_of<T>(data, number).bytes }
  claim every io.read(_, _) returned contents {
    every saved: T {
      if json.spells(contents, saved) { succeeds and result == saved }
    }
  }

  // A file that isn't of this kind is never taken for one.
  claim if succeeds {
    any io.read(_, _) returned contents { json.means_as_saved(json.unmarked(contents), result) }
  }

  name = file_name<T>(number)
  contents = io.read(path_of<T>(data, number)) catch io.Error { reason: :missing, .. } {
    fail Damaged { file: name, reason: "it's missing" }
  }

  json.decode_saved<T>(contents) catch e { fail Damaged { file: name, reason: "{e}" } }
}
