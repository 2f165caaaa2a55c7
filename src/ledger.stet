// What has been counted, corrected and closed, as it's held in memory. It's never saved as a whole.
// `loading` builds it from the files in DATA/ledger, and `recording`, `correcting` and `closing`
// each add one kind of file there.
import json { Json }
import ./corrections { Change, Correction }
import ./periods { Period }
import ./production { Stem, StemVolume }
import ./tally { News, Tally, Total, first_reading }

// There's one for each version of a file that was collected.
pub data Receipt {
  machine: Text,
  file: Text,
  version: Text,
  stems: List<Stem> = [],
  rejection: Text? = none,     // why nothing could be counted from this version
  good_rows: List<Stem> = [],  // a rejected version's, which are kept but not counted
}

pub Receipt is Json { is_saved = true }

// The version of a file that was collected last.
pub data Collected {
  version: Text,
  rejection: Text? = none,
  good_rows: List<Stem> = [],      // those on its receipt
  replaced_rows: List<Stem> = [],  // those on the file's earlier receipts, oldest first
}

// Where a receipt's stems came from. The tally keeps stems in the order counted, so they're the
// ones from the end of the batch before this one, up to the position `end`.
pub data Batch { machine: Text, file: Text, end: Size }

// What has become of one version of a file.
pub type Outcome = uncollected | counted | rejected(reason: Text)

pub type Ledger {
  pub readonly tally: Tally = Tally.new(),
  pub readonly files: Map<(Text, Text), Collected> = Map(),  // by machine and name
  pub readonly batches: List<Batch> = [],                    // one for each receipt
  pub readonly closed: List<Period> = [],                    // in the order of closing
  pub readonly corrected: List<Correction> = [],             // in the order made

  // All that it has counted, in order.
  pub readonly receipts: ProofOnly<List<Receipt>> = proof_only([]),
}
  claim @batches.size == @receipts.size

  // The tally has the first reading of every stem on those receipts, and nothing else. Only a
  // stem's latest correction overrules that, and only for its volume.
  claim every id: Text {
    @tally.counted.get(id)
      == with_volume(first_reading(stems_of(@receipts), id), latest_volume(@corrected, id))
  }
  claim every correction in @corrected { @tally.counted.has(correction.stem) }

  // A version is only taken as collected if it has a receipt.
  claim every key, collected in @files {
    any receipt in @receipts {
      key == (receipt.machine, receipt.file)
        and collected.version == receipt.version
        and collected.rejection == receipt.rejection
    }
  }

  // A good row is never forgotten. It's among the replaced rows once its file has a later receipt.
  claim every at, receipt in @receipts {
    @files.get((receipt.machine, receipt.file)) is some(file)
      and if is_replaced(@receipts, at) {
        every row in receipt.good_rows { file.replaced_rows.has(row) }
      } else {
        file.good_rows == receipt.good_rows
      }
  }

  // The batches share out the counted stems, with no gap or overlap.
  claim @tally.counted.size == start_of(@batches, @batches.size)
  claim every at, batch in @batches {
    batch.end <= @tally.counted.size
      and every earlier in @batches[..at] { earlier.end <= batch.end }
  }

  // A stem is in the batch of the first receipt that has it, under that one's machine and file.
  claim every at, batch in @batches {
    batch.machine == @receipts[at].machine and batch.file == @receipts[at].file
  }
  claim every at, batch in @batches {
    every position in start_of(@batches, at)..batch.end {
      any stem in @receipts[at].stems { stem.id == @tally.counted.value_at(position).id }
    }
  }
  claim every at, batch in @batches {
    every stem in @receipts[at].stems {
      @tally.counted.position(stem.id) is some(position) and position < batch.end
    }
  }

  // A closed period has all of its receipts and corrections, and a name of its own.
  claim every period in @closed {
    period.receipts <= @batches.size and period.corrections <= @corrected.size
  }
  claim every at, period in @closed {
    every earlier in @closed[..at] {
      earlier.name != period.name and earlier.receipts <= period.receipts
    }
  }

  claim every method { grows_from(self, old self) }

// Stems, batches, corrections and periods are only ever added at the end. Only a stem's volume can
// change, and only while it's open.
pub spec fn grows_from(later: Ledger, earlier: Ledger) -> Bool {
  later.batches.size >= earlier.batches.size
    and later.closed.size >= earlier.closed.size
    and later.corrected.size >= earlier.corrected.size
    and later.tally.counted.size >= earlier.tally.counted.size
    and (every at, batch in earlier.batches { later.batches[at] == batch })
    and (every at, period in earlier.closed { later.closed[at] == period })
    and (every at, correction in earlier.corrected { later.corrected[at] == correction })
    and (every at in 0..earlier.tally.counted.size {
      later.tally.counted.value_at(at).id == earlier.tally.counted.value_at(at).id
        and later.tally.counted.value_at(at).species == earlier.tally.counted.value_at(at).species
    })
    and every period in earlier.closed {
      every at in 0..start_of(earlier.batches, period.receipts) {
        later.tally.counted.value_at(at) == earlier.tally.counted.value_at(at)
      }
    }
}

// The later one has this period added, and is otherwise the same.
pub spec fn differs_by_period(later: Ledger, earlier: Ledger, period: Period) -> Bool {
  identical(later, Ledger { ..earlier, closed: earlier.closed + [period] })
}

spec fn is_replaced(receipts: [Receipt], at: Int) -> Bool {
  any later in at + 1..receipts.size {
    receipts[later].machine == receipts[at].machine and receipts[later].file == receipts[at].file
  }
}

spec fn latest_volume(made: [Correction], id: Text) -> StemVolume? {
  made.last_where(correction => correction.stem == id)?.volume
}

spec fn with_volume(reading: Stem?, volume: StemVolume?) -> Stem? {
  stem = try reading
  Stem { ..stem, volume: volume else stem.volume }
}

// The position of the batch's first stem.
pub spec fn start_of(batches: [Batch], at: Int) -> Int { batches.get(at - 1)?.end else 0 }

spec fn stems_of(receipts: [Receipt]) -> [Stem] { receipts.flat_map(receipt => receipt.stems) }

pub fn Ledger.new() -> Ledger { Ledger {} }

pub fn Ledger.has(self, machine: Text, file: Text, version: Str) -> Bool {
  // A file is only passed over if this very version of it has a receipt.
  claim if result {
    any receipt in @receipts {
      receipt.machine == machine and receipt.file == file and receipt.version == version
    }
  }

  @files.get((machine, file))?.version == version
}

pub fn Ledger.outcome(self, machine: Text, file: Text, version: Str) -> Outcome {
  // It's only called counted if this very version has a receipt that isn't for a rejection.
  claim if result is :counted {
    any receipt in @receipts {
      receipt.machine == machine
        and receipt.file == file
        and receipt.version == version
        and receipt.rejection is none
    }
  }

  collected = @files.get((machine, file)) else return :uncollected
  if collected.version != version { return :uncollected }
  if collected.rejection is some(reason) { :rejected(reason) } else { :counted }
}

pub fn Ledger.total(self) -> Total { @tally.total }

internal fn Ledger.news(self, stems: [Stem]) -> News {
  // The news are the first reading of each stem that isn't counted yet, and nothing else.
  claim every id: Text {
    first_reading(result.stems, id)
      == if @tally.counted.has(id) { none } else { first_reading(stems, id) }
  }

  @tally.news(stems)
}

// Returns the good rows that the receipt has to keep. A rejected file that keeps growing would
// otherwise put all of its rows on each of its receipts.
internal fn Ledger.rows_to_keep(self, receipt: Receipt) -> List<Stem> {
  claim every row in receipt.good_rows {
    result.has(row)
      or @tally.counted.has(row.id)
      or (@files.get((receipt.machine, receipt.file)) is some(file)
        and (file.good_rows.has(row) or file.replaced_rows.has(row)))
  }

  uncounted = receipt.good_rows.filter(row => not @tally.counted.has(row.id))
  if uncounted.is_empty() { return [] }
  file = @files.get((receipt.machine, receipt.file)) else return uncounted
  kept = Set.of(file.replaced_rows + file.good_rows)
  uncounted.filter(row => not kept.has(row))
}

// The stems that this file's replaced versions had in good rows, and that aren't counted yet. Each
// comes once, and the earliest is first.
pub fn Ledger.left_uncounted(self, machine: Text, file: Text) -> List<Stem> {
  claim every at, receipt in @receipts {
    if receipt.machine == machine and receipt.file == file and is_replaced(@receipts, at) {
      every row in receipt.good_rows {
        @tally.counted.has(row.id) or result.any(stem => stem.id == row.id)
      }
    }
  }

  claim every stem in result { not @tally.counted.has(stem.id) }

  collected = @files.get((machine, file)) else return []
  @tally.news(collected.replaced_rows).stems
}

internal fn Ledger.next_number(self) -> Int {
  claim result == @receipts.size + 1

  @batches.size + 1
}

internal fn Ledger.apply(edit self, receipt: Receipt) {
  claim @receipts == old @receipts + [receipt]
  claim @has(receipt.machine, receipt.file, receipt.version)

  @tally.add(receipt.stems)
  edit file = @files.get_or_insert((receipt.machine, receipt.file), Collected { version: "" })
  file.version = receipt.version
  file.rejection = receipt.rejection
  file.replaced_rows.append(replace(edit file.good_rows, receipt.good_rows))

  @batches.push(Batch { machine: receipt.machine, file: receipt.file, end: @tally.counted.size })
  @receipts = proof_only(@receipts + [receipt])
}

internal fn Ledger.add_period(edit self, period: Period) {
  proved require period.receipts <= @batches.size and periods.can_follow(@closed, period)
  proved require period.corrections == @corrected.size

  claim @closed == old @closed + [period] and @receipts == old @receipts

  @closed.push(period)
}

// The number of the receipt that counted this stem.
internal fn Ledger.receipt_of(self, id: Text) -> Size {
  claim fails == not @tally.counted.has(id)
  claim if succeeds {
    1 <= result <= @batches.size
      and @tally.counted.position(id) is some(position)
      and start_of(@batches, result - 1) <= position < @batches[result - 1].end
  }

  position = @tally.counted.position(id) else fail corrections.Refusal.unknown(id)
  @batches.partition_point(batch => batch.end <= position) + 1
}

internal spec fn Ledger.can_correct(self, correction: Correction) -> Bool {
  position = @tally.counted.position(correction.stem) else return false
  @tally.counted.value_at(position).volume == correction.volume
    or every period in @closed { start_of(@batches, period.receipts) <= position }
}

internal fn Ledger.add_correction(edit self, correction: Correction) -> Change {
  // It's only refused for an unknown stem, or if it would change a closed period's figures.
  claim fails == not (old self).can_correct(correction)
  claim if fails { identical(self, old self) }

  // That stem has the new volume, and nothing else changes.
  claim if succeeds {
    (old self).tally.counted.get(correction.stem) is some(stem)
      and @tally.counted.get(stem.id) == Stem { ..stem, volume: correction.volume }
      and result == Change { stem: stem.id, old_volume: stem.volume, new_volume: correction.volume }
      and @corrected == old @corrected + [correction]
  }

  claim identical(self, Ledger { ..old self, tally: @tally, corrected: @corrected })
  claim @tally.counted.keys() == (old self).tally.counted.keys()
  claim every other: Text {
    other == correction.stem or @tally.counted.get(other) == (old self).tally.counted.get(other)
  }

  period = periods.name_for(@closed, @receipt_of(correction.stem))
  old_volume = @tally.counted[correction.stem].volume
  if period != periods.open_name and correction.volume != old_volume {
    fail corrections.Refusal.closed(correction.stem, period)
  }

  @tally.correct(correction.stem, correction.volume)
  @corrected.push(correction)
  Change { stem: correction.stem, old_volume, new_volume: correction.volume }
}
