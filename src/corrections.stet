// A correction is a numbered file beside the receipts, which gives one stem another volume.
// Receipts never change, so each run makes the corrections again, in order, as it loads them.
import io
import json { Json }
import ./ledger { Damaged }
import ./production { Label, StemVolume }

pub data Correction {
  stem: Label,
  volume: StemVolume,
  receipt: Size,  // the number of the one that counted the stem
}

pub Correction is Json { is_saved = true }

// What the office is told of a correction that has been made.
pub data Change { stem: Label, old_volume: StemVolume, new_volume: StemVolume }

// Why a correction can't be made.
pub type Refusal =
  | bad_stem(Text)
  | bad_volume(Text)
  | unknown(Text)
  | closed(stem: Text, period: Text)

pub Refusal is Shown {
  fn text(self) -> LogLine {
    match self {
      :bad_stem(stem) =>
        "can't use {stem}: a stem's identifier can't be blank, or have a control character"
      :bad_volume(volume) =>
        "can't use {volume}: a volume is from 0 to 10000, with at most 3 decimals"
      :unknown(stem) => "there's no counted stem named {stem}"
      :closed(stem, period) =>
        "the stem {stem} is in the closed period {period}, whose figures never change"
    }
  }
}

pub data Overtaken {}

pub Overtaken is Shown {
  fn text(self) -> LogLine {
    "another run has just closed a period or made a correction, so this one corrected nothing"
  }
}

pub fn file_name(number: Int) -> Text { "correction-{number.zero_pad(8)}.json" }

pub fn file_number(name: Str) -> Int? {
  (try (try name.strip_prefix("correction-")).strip_suffix(".json")).to_int()
}

// `ledger.load` knows every saved correction by its name.
pub proof fn names_read_back(number: Int) {
  require number >= 1

  claim file_number(file_name(number)) == number
}

fn path_in(folder: Path, number: Int) -> Path { "{folder}/{file_name(number)}" }

pub fn is_saved(folder: Path, number: Int) -> Bool { io.exists(path_in(folder, number)) }

// Of two runs that meet, only one can have the number.
pub fn save(folder: Path, number: Int, correction: Correction) {
  // It writes this correction under this number, and never over another.
  claim before io.save_new(path, saved, _) {
    path.bytes == path_in(folder, number).bytes and json.spells(saved, correction)
  }

  claim if succeeds { io.save_new returned _ }
  claim never uses files except [io.save_new]

  io.save_new(
    path_in(folder, number),
    json.encode(correction),
  ) catch io.Error { reason: :exists, .. } {
    fail Overtaken {}
  }
}

pub fn load(folder: Path, number: Int) -> Correction {
  // It reads the file that `save` wrote, and gets back just what was saved there.
  claim before io.read(path, _) { path.bytes == path_in(folder, number).bytes }
  claim every io.read(_, _) returned contents {
    every saved: Correction {
      if json.spells(contents, saved) { succeeds and result == saved }
    }
  }

  // A file that isn't a correction is never taken for one.
  claim if succeeds {
    any io.read(_, _) returned contents { json.means_as_saved(json.unmarked(contents), result) }
  }

  name = file_name(number)
  contents = io.read(path_in(folder, number)) catch io.Error { reason: :missing, .. } {
    fail Damaged { file: name, reason: "it's missing" }
  }

  json.decode_saved<Correction>(contents) catch e { fail Damaged { file: name, reason: "{e}" } }
}
