// The saved record of what has been counted: a numbered receipt in DATA/ledger for each version of
// each file. One atomic save both marks a file as done and counts its stems, so no crash can leave
// one without the other. The totals aren't saved, but added up from the receipts at each start.
import io
import json { Json }
import ./production { Stem }
import ./tally { Tally }

pub data Receipt {
  machine: Text,
  file: Text,
  version: Text,
  stems: List<Stem>,  // only those that no earlier receipt has
}

pub Receipt is Json { is_saved = true }

pub type Ledger {
  pub readonly tally: Tally = Tally.new(),
  latest_versions: Map<(Text, Text), Text> = Map(),  // by machine and file
  receipt_count: Int = 0,
}

pub data Damaged { receipt: Text, reason: Text }

pub Damaged is Shown {
  fn text(self) -> LogLine { "the ledger is damaged at {@receipt}: {@reason}" }
}

fn Ledger.apply(edit self, receipt: Receipt) {
  @tally.add(receipt.stems)
  @latest_versions[(receipt.machine, receipt.file)] = receipt.version
  @receipt_count += 1
}

fn receipt_name(number: Int) -> Text { "{number.zero_pad(8)}.json" }

fn receipt_number(name: Str) -> Int? { (try name.strip_suffix(".json")).to_int() }

// Needs no lock, since receipts are saved in order and never change. It fails at one that's
// missing or unreadable, because the totals would be too low without it.
pub fn load(data: Path) -> Ledger {
  last = io.list_names("{data}/ledger").filter_map(name => receipt_number(name)).max() else 0
  var ledger = Ledger {}
  for number in 1..=last { ledger.apply(read_receipt(data, receipt_name(number))) }
  ledger
}

fn read_receipt(data: Path, name: Str) -> Receipt {
  contents = io.read("{data}/ledger/{name}") catch io.Error { reason: :missing, .. } {
    fail Damaged { receipt: name, reason: "it's missing" }
  }

  json.decode_saved<Receipt>(contents) catch e { fail Damaged { receipt: name, reason: "{e}" } }
}
