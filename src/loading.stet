// Builds the ledger from its files, and refuses one that has lost any.
import io
import ./corrections { Correction }
import ./ledger { Ledger, Receipt }
import ./ledger_files { Damaged, file_name, file_number, ledger_folder }
import ./periods { Period }
import ./saved_count

// Needs no lock, since receipts, corrections and periods are saved in order and never change. It
// fails at one that's missing or unreadable, because the totals would be wrong, or stems paid for
// twice.
pub fn load(data: Path) -> Ledger {
  // It goes as far as the saved count, and as the highest number in the folder.
  claim before saved_count.read(folder) { folder.bytes == data.bytes }
  claim if succeeds {
    any saved_count.read(_) returned count {
      count.receipts <= result.receipts.size
        and count.corrections <= result.corrected.size
        and count.periods.size <= result.closed.size
        and every at, name in count.periods { result.closed[at].name == name }
    }
  }

  claim if succeeds {
    any io.list_names(folder) returned names {
      folder.bytes == ledger_folder(data).bytes and every name in names {
        (file_number<Receipt>(name) else 0) <= result.receipts.size
          and (file_number<Period>(name) else 0) <= result.closed.size
          and (file_number<Correction>(name) else 0) <= result.corrected.size
      }
    }
  }

  // It counts each receipt up to there, just as it was read, and in its own place.
  claim before ledger_files.read<Receipt>(folder, _) { folder.bytes == data.bytes }
  claim if succeeds {
    every at, counted in result.receipts {
      any ledger_files.read<Receipt>(_, number) returned receipt {
        number == at + 1 and receipt == counted
      }
    }
  }

  // The same goes for each period.
  claim before ledger_files.read<Period>(folder, _) { folder.bytes == data.bytes }
  claim if succeeds {
    every at, closed in result.closed {
      any ledger_files.read<Period>(_, number) returned period {
        number == at + 1 and period == closed
      }
    }
  }

  // And for each correction.
  claim before ledger_files.read<Correction>(folder, _) { folder.bytes == data.bytes }
  claim if succeeds {
    every at, made in result.corrected {
      any ledger_files.read<Correction>(_, number) returned correction {
        number == at + 1 and correction == made
      }
    }
  }

  claim never uses files except [files.read]

  saved = saved_count.read(data)
  names = io.list_names(ledger_folder(data)) catch e {
    if saved.is_empty() or e.reason is not :missing { fail e }
    fail Damaged {
      file: if saved.receipts > 0 { file_name<Receipt>(1) } else { file_name<Period>(1) },
      reason: "it's missing, with its whole folder",
      lost_periods: saved.periods,
    }
  }

  highest_receipt = names.filter_map(name => file_number<Receipt>(name)).max() else 0
  highest_period = names.filter_map(name => file_number<Period>(name)).max() else 0
  highest_correction = names.filter_map(name => file_number<Correction>(name)).max() else 0
  var ledger = Ledger.new()
  {
    read_receipts(data, edit ledger, max(highest_receipt, saved.receipts))
    for number in 1..=max(highest_period, saved.periods.size) {
      invariant ledger.closed.size == number - 1
      invariant ledger.batches.size >= max(highest_receipt, saved.receipts)
      invariant ledger.corrected.size == (ledger.closed.last()?.corrections else 0)
      invariant every at, name in saved.periods {
        if at < ledger.closed.size { ledger.closed[at].name == name }
      }

      read_period(data, edit ledger, saved.periods.get(number - 1))
    }

    read_corrections(data, edit ledger, max(highest_correction, saved.corrections))
  } catch Damaged(damage) {
    // Whichever file it met first, the office has to know of each period that may be paid twice.
    fail Damaged { ..damage, lost_periods: missing_periods(names, saved.periods) }
  }

  ledger
}

// Another run may not have synced the name of the last file that it saved, and a period or a count
// mustn't outlast its files in a power cut. That run may still be at work, so the sync has to come
// after the reading.
pub fn load_synced(data: Path) -> Ledger {
  claim before load(folder) { folder.bytes == data.bytes }
  claim if succeeds { last load returned loaded and identical(result, loaded) }
  claim if succeeds {
    after load(_) returned _ {
      any io.sync(synced) returned _ { synced.bytes == ledger_folder(data).bytes }
    }
  }

  ledger = load(data)
  io.sync(ledger_folder(data))
  io.sync(data)
  ledger
}

// Returns those of the periods, given in the order of closing, that have no file of these names.
fn missing_periods(file_names: [Text], closed: [periods.Name]) -> List<periods.Name> {
  numbers = Set.of(file_names.filter_map(name => file_number<Period>(name)))
  var missing = List<periods.Name>()
  for at, name in closed {
    if not numbers.has(at + 1) { missing.push(name) }
  }

  missing
}

// Adds the ledger's next period, which has to have the name that the count gives it, if any.
fn read_period(data: Path, edit ledger: Ledger, counted_name: periods.Name?) {
  // The corrections that were made after the last closing are still to come.
  proved require ledger.corrected.size == (ledger.closed.last()?.corrections else 0)

  claim if succeeds {
    ledger.closed.last() is some(added)
      and ledger.closed == old ledger.closed + [added]
      and (counted_name is none or counted_name == added.name)
      and ledger.corrected.size == added.corrections
      and ledger.batches.size >= old ledger.batches.size
  }

  number = ledger.closed.size + 1
  period = ledger_files.read<Period>(data, number)
  if counted_name is some(name) and name != period.name {
    fail Damaged { file: file_name<Period>(number), reason: "it isn't the period {name}" }
  }

  if not periods.can_follow(ledger.closed, period) {
    fail Damaged { file: file_name<Period>(number), reason: "it overlaps an earlier period" }
  }

  // Its receipts and corrections have to be there, whatever the count and the listing said.
  read_receipts(data, edit ledger, period.receipts)
  read_corrections(data, edit ledger, period.corrections)
  ledger.add_period(period)
}

// Makes the corrections that the ledger doesn't have yet, up to this number.
fn read_corrections(data: Path, edit ledger: Ledger, last_number: Int) {
  claim ledger.closed == old ledger.closed and ledger.batches.size >= old ledger.batches.size
  claim if succeeds {
    ledger.corrected.size == max(old ledger.corrected.size, last_number)
  }

  while ledger.corrected.size < last_number {
    invariant ledger.batches.size >= old ledger.batches.size

    number = ledger.corrected.size + 1
    correction = ledger_files.read<Correction>(data, number)

    // Its receipt has to be there too, even if that was saved while the folder was being listed.
    read_receipts(data, edit ledger, correction.receipt)
    _ = ledger.add_correction(correction) catch refusal {
      fail Damaged { file: file_name<Correction>(number), reason: "{refusal}" }
    }
  }
}

// Counts the receipts that the ledger doesn't have yet, up to this number.
fn read_receipts(data: Path, edit ledger: Ledger, last_number: Int) {
  claim ledger.closed == old ledger.closed and ledger.corrected == old ledger.corrected
  claim if succeeds {
    ledger.batches.size == max(old ledger.batches.size, last_number)
  }

  while ledger.batches.size < last_number {
    ledger.apply(ledger_files.read<Receipt>(data, ledger.next_number()))
  }
}
