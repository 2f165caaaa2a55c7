// A correction is a numbered file beside the receipts, which gives one stem another volume.
// Receipts never change, so each run makes the corrections again, in order, as it loads them.
import json { Json }
import ./production { Label, StemVolume }

pub data Correction {
  stem: Label,
  volume: StemVolume,
  receipt: Size,  // the number of the one that counted the stem
}

pub Correction is Json { is_saved = true }

// What the office is told of a correction that has been made.
pub data Change { stem: Label, old_volume: StemVolume, new_volume: StemVolume }

// Why a correction can't be made.
pub type Refusal =
  | bad_stem(Text)
  | bad_volume(Text)
  | unknown(Text)
  | closed(stem: Text, period: Text)

pub Refusal is Shown {
  fn text(self) -> LogLine {
    match self {
      :bad_stem(stem) =>
        "can't use {stem}: a stem's identifier can't be blank, or have a control character"
      :bad_volume(volume) =>
        "can't use {volume}: a volume is from 0 to 10000, with at most 3 decimals"
      :unknown(stem) => "there's no counted stem named {stem}"
      :closed(stem, period) =>
        "the stem {stem} is in the closed period {period}, whose figures never change"
    }
  }
}
