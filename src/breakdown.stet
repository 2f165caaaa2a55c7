// The counted stems, each with its origin and its period, and what they add up to.
import ./ledger { Ledger }
import ./periods
import ./production { Stem }
import ./tally { Total }

pub data Entry { stem: read Stem, machine: Str, file: Str, period: Str }

// Returns an entry for each counted stem, in the order counted.
pub fn entries(books: Ledger) -> List<Entry> {
  var found = List<Entry>()
  for at, batch in books.batches {
    period = periods.name_for(books.closed, at + 1)
    for position in found.size..batch.end {
      stem = books.tally.counted.value_at(position)
      found.push(Entry { stem, machine: batch.machine, file: batch.file, period })
    }
  }

  found
}

// Returns those of one period, or all of them if none is named.
pub fn entries_in(books: Ledger, period: Str?) -> List<Entry> {
  from books

  name = period else return entries(books)
  if not periods.is_known(books.closed, name) { fail periods.Refusal.unknown(name) }
  entries(books).filter(entry => entry.period == name)
}

pub fn total(entries: [Entry]) -> Total {
  var sum = Total {}
  for entry in entries { sum = sum.plus(entry.stem) }
  sum
}

// Returns a total for each key that any of the entries has.
pub fn totals_by<K: Key + Copy>(entries: [Entry], key: fn(Entry) -> K) -> Map<K, Total> {
  var totals = Map<K, Total>()
  for entry in entries {
    edit sum = totals.get_or_insert(key(entry), Total {})
    sum = sum.plus(entry.stem)
  }

  totals
}
