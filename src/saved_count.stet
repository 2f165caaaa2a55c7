// A ledger that has lost its newest receipts, corrections or periods looks whole, so their count is
// saved outside it, in DATA/receipt-count.json. The count may lag behind them, but is never ahead.
import io
import json { Json }
import ./ledger { Ledger }
import ./ledger_files { Damaged }
import ./periods

// It names the periods, so that the office can be told which it has lost.
pub data Count { receipts: Size, periods: List<periods.Name> = [], corrections: Size = 0 }

Count is Json { is_saved = true }

pub fn Count.is_empty(self) -> Bool { @receipts == 0 and @periods.is_empty() and @corrections == 0 }

pub fn Count.covers(self, other: Count) -> Bool {
  @receipts >= other.receipts
    and @periods.size >= other.periods.size
    and @corrections >= other.corrections
}

pub fn count_of(ledger: Ledger) -> Count {
  claim result.receipts == ledger.receipts.size and result.periods.size == ledger.closed.size
  claim every at, period in ledger.closed { result.periods[at] == period.name }
  claim result.corrections == ledger.corrected.size

  Count {
    receipts: ledger.batches.size,
    periods: ledger.closed.map(period => period.name),
    corrections: ledger.corrected.size,
  }
}

const count_name = "receipt-count.json"

fn count_path(data: Path) -> Path { "{data}/{count_name}" }

// The worker, `correct` and `close` all raise the count, and none may undo what another has added.
pub fn raise(data: Path, least: Count) {
  claim before read(folder) { folder.bytes == data.bytes }

  // Each part is the larger of the two, so the count never falls, and never overshoots.
  claim if succeeds { save returned _ }
  claim before save(folder, count) {
    folder.bytes == data.bytes
      and last read returned had
      and count.receipts == max(had.receipts, least.receipts)
      and count.periods.size == max(had.periods.size, least.periods.size)
      and (count.periods == had.periods or count.periods == least.periods)
      and count.corrections == max(had.corrections, least.corrections)
  }

  ledger_files.with_lock(data, () => {
    saved = read(data)
    raised = Count {
      receipts: max(saved.receipts, least.receipts),
      periods: if least.periods.size > saved.periods.size { least.periods } else { saved.periods },
      corrections: max(saved.corrections, least.corrections),
    }

    save(data, raised)
  })
}

fn save(data: Path, count: Count) {
  claim before io.save(path, saved, durable) {
    path.bytes == count_path(data).bytes and json.spells(saved, count) and durable
  }

  claim if succeeds { io.save returned _ }
  claim never uses files except [io.save]

  io.save(count_path(data), json.encode(count))
}

// A folder that has no count, such as one with only a restored ledger, is taken as it is.
pub fn read(data: Path) -> Count {
  // It reads the file that `save` wrote, and gets back the count that was saved there.
  claim before io.read(path, _) { path.bytes == count_path(data).bytes }
  claim every io.read(_, _) returned contents {
    every saved: Count {
      if json.spells(contents, saved) { succeeds and result == saved }
    }
  }

  // A count that can't be read is never taken for a missing one.
  claim if succeeds {
    io.read failed io.Error { reason: :missing, .. } or any io.read(_, _) returned contents {
      json.means_as_saved(json.unmarked(contents), result)
    }
  }

  contents = io.read(count_path(data)) catch io.Error { reason: :missing, .. } {
    return Count { receipts: 0 }
  }

  json.decode_saved<Count>(contents) catch e { fail Damaged { file: count_name, reason: "{e}" } }
}
