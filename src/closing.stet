// Closes a period, beside whatever else is using the ledger.
import io
import ./corrections { Correction }
import ./ledger { Ledger, differs_by_period }
import ./ledger_files { Overtaken }
import ./loading
import ./periods { Period }
import ./saved_count { count_of }

// Closes a period with all of the open stems, and returns the ledger as it then is. Receipts that
// the worker saves meanwhile stay open.
pub fn close(data: Path, name: periods.Name) -> Ledger {
  // It saves one period: the next, with a new name, and with every receipt that's safely there.
  claim before loading.load_synced(folder) { folder.bytes == data.bytes }
  claim ledger_files.save.calls.size <= 1
  claim before ledger_files.save<Period>(folder, number, saved) {
    folder.bytes == data.bytes
      and last loading.load_synced returned loaded
      and number == loaded.closed.size + 1
      and saved.name == name
      and saved.receipts == loaded.receipts.size
      and saved.corrections == loaded.corrected.size
      and every earlier in loaded.closed { earlier.name != name }
  }

  // It first makes sure that no correction has been made since it loaded the ledger.
  claim before ledger_files.is_saved<Correction>(folder, number) {
    folder.bytes == data.bytes
      and last loading.load_synced returned loaded
      and number == loaded.corrected.size + 1
  }

  claim before ledger_files.save<Period>(_, _, _) {
    last ledger_files.is_saved<Correction> returned false
  }

  // It only returns once the period is saved, and what it returns has just that added.
  claim if succeeds {
    last loading.load_synced returned loaded
      and last ledger_files.save<Period>(_, _, saved) returned _
      and differs_by_period(result, loaded, saved)
  }

  // The saved count is raised to cover the period, but only once that's safely saved.
  claim before saved_count.raise(folder, _) {
    folder.bytes == data.bytes and ledger_files.save<Period> returned _
  }

  claim if succeeds {
    last saved_count.raise(_, count) returned _ and count == count_of(result)
  }

  // It only refuses a name that's taken, and then it saves nothing.
  claim if fails periods.Refusal(_) {
    ledger_files.save never called
      and last loading.load_synced returned loaded
      and any earlier in loaded.closed { earlier.name == name }
  }

  var ledger = loading.load_synced(data)
  period = Period { name, receipts: ledger.batches.size, corrections: ledger.corrected.size }
  if not periods.can_follow(ledger.closed, period) { fail periods.Refusal.already_closed(name) }
  ledger_files.with_lock(data, () => {
    if ledger_files.is_saved<Correction>(data, ledger.corrected.size + 1) { fail Overtaken.closing }

    ledger_files.save(data, ledger.closed.size + 1, period) catch io.Error { reason: :exists, .. } {
      fail Overtaken.closing
    }
  })

  ledger.add_period(period)
  saved_count.raise(data, count_of(ledger))
  ledger
}
