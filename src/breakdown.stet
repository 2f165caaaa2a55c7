// The counted stems, each with its origin and its period, and what they add up to.
import ./ledger { Ledger, grows_from, start_of }
import ./periods
import ./production { Stem }
import ./tally { Total }

pub data Entry { stem: read Stem, machine: Str, file: Str, period: Str }

spec fn is_labeled(entry: Entry, ledger: Ledger, at: Int) -> Bool {
  ledger.batches.get(at) is some(batch)
    and entry.machine == batch.machine
    and entry.file == batch.file
    and entry.period == periods.name_for(ledger.closed, at + 1)
}

// Returns an entry for each counted stem, in the order counted.
pub fn entries(ledger: Ledger) -> List<Entry> {
  // Each counted stem is there once, with its batch's machine, file and period.
  claim result.size == ledger.tally.counted.size
  claim every position, entry in result { entry.stem == ledger.tally.counted.value_at(position) }
  claim every position, entry in result {
    any at, batch in ledger.batches {
      start_of(ledger.batches, at) <= position < batch.end and is_labeled(entry, ledger, at)
    }
  }

  // They add up to the grand total, and none is in a period that the reports don't know.
  claim result.size == ledger.tally.total.stems
  claim result.sum(entry => entry.stem.volume) == ledger.tally.total.volume
  claim every entry in result {
    entry.period == periods.open_name or any closed in ledger.closed { closed.name == entry.period }
  }

  var found = List<Entry>()
  for at, batch in ledger.batches {
    invariant found.size == start_of(ledger.batches, at)

    period = periods.name_for(ledger.closed, at + 1)
    for position in found.size..batch.end {
      stem = ledger.tally.counted.value_at(position)
      found.push(Entry { stem, machine: batch.machine, file: batch.file, period })
    }
  }

  found
}

// Whatever is collected, corrected or closed later, a closed period neither gains a stem nor loses
// one, and each stays as it was. Otherwise a tree could be paid for twice, or never.
pub proof fn closed_periods_stand(earlier: Ledger, later: Ledger, period: periods.Period) {
  require grows_from(later, earlier) and earlier.closed.has(period)

  claim every position, entry in entries(earlier) {
    if entry.period == period.name { entries(later).get(position) == entry }
  }

  claim every position, entry in entries(later) {
    if entry.period == period.name { entries(earlier).get(position) == entry }
  }
}

// Returns those of one period, or all of them if none is named.
pub fn entries_in(ledger: Ledger, period: Str?) -> List<Entry> {
  from ledger

  claim fails
    == (period is some(name)
      and name != periods.open_name
      and every closed in ledger.closed { closed.name != name })
  claim if succeeds {
    result == entries(ledger).filter(entry => period is none or period == entry.period)
  }

  name = period else return entries(ledger)
  if not periods.is_known(ledger.closed, name) { fail periods.Refusal.unknown(name) }
  entries(ledger).filter(entry => entry.period == name)
}

pub fn total(entries: [Entry]) -> Total {
  claim result.stems == entries.size and result.volume == entries.sum(entry => entry.stem.volume)

  var sum = Total {}
  for entry in entries { sum = sum.plus(entry.stem) }
  sum
}

// Returns a total for each key that any of the entries has.
pub fn totals_by<K: Key + Copy>(entries: [Entry], key: pure fn(Entry) -> K) -> Map<K, Total> {
  // Each total is that of the entries with its key.
  claim every own: K {
    (result.get(own) else Total {}).stems == entries.count(entry => key(entry) == own)
  }

  claim every own: K {
    (result.get(own) else Total {}).volume
      == entries.sum(entry => if key(entry) == own { entry.stem.volume } else { 0 })
  }

  // Together they have each entry once, so nothing is paid for twice or left out.
  claim result.values().sum(sum => sum.stems) == entries.size
  claim result.values().sum(sum => sum.volume) == entries.sum(entry => entry.stem.volume)

  var totals = Map<K, Total>()
  for entry in entries {
    edit sum = totals.get_or_insert(key(entry), Total {})
    sum = sum.plus(entry.stem)
  }

  totals
}
