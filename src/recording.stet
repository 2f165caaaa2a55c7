// How the worker adds receipts to the ledger. One atomic save both marks a file as done and counts
// its stems, so no crash can leave one without the other.
import io
import semaphore
import ./ledger { Ledger, Receipt }
import ./ledger_files { ledger_folder }
import ./loading
import ./saved_count { Count, count_of }
import ./tally { News }

// The ledger that a worker's tasks share. Only one may record at a time, since a save lets
// the others run.
pub shared port Books = Ledger { has, outcome, total, news, rows_to_keep, next_number, apply }
pub shared port RecordingLock = semaphore.Semaphore

// Opens the ledger for the worker, which has to hold the folder's lock.
pub fn open(data: Path) -> Ledger {
  claim before loading.load_synced(folder) { folder.bytes == data.bytes }
  claim if succeeds {
    last loading.load_synced returned loaded and identical(result, loaded)
  }

  // The saved count catches up with the ledger, and isn't touched if that can't be loaded.
  claim before saved_count.read(folder) { folder.bytes == data.bytes }
  claim before saved_count.raise(folder, count) {
    folder.bytes == data.bytes
      and last loading.load_synced returned loaded
      and count == count_of(loaded)
  }

  claim if succeeds {
    saved_count.raise returned _ or any saved_count.read(_) returned count {
      count.receipts >= result.receipts.size
        and count.periods.size >= result.closed.size
        and count.corrections >= result.corrected.size
    }
  }

  // A lost folder isn't made again, since an empty one would be in the way of its backup.
  saved = saved_count.read(data)
  if saved.is_empty() { io.make_folders(ledger_folder(data)) }

  ledger = loading.load_synced(data)
  if not saved.covers(count_of(ledger)) { saved_count.raise(data, count_of(ledger)) }
  ledger
}

// Saves the receipt, without the stems and good rows that earlier ones have, and then counts it.
pub fn record(data: Path, receipt: Receipt) -> News {
  // A stem is only taken as counted once its receipt is safely saved.
  claim before Books.apply(applied) {
    last ledger_files.save<Receipt>(_, _, saved) returned _ and saved == applied
  }

  // What's saved is this receipt, with all of its news, under the ledger's next number.
  claim before Books.news(stems) { stems == receipt.stems }
  claim before ledger_files.save<Receipt>(folder, number, saved) {
    folder.bytes == data.bytes
      and last Books.next_number returned next
      and number == next
      and last Books.news(_) returned news
      and last Books.rows_to_keep(receipt) returned good_rows
      and saved == Receipt { ..receipt, stems: news.stems, good_rows }
  }

  // It only returns once the receipt is saved and counted, and it does each of those once.
  claim if succeeds { ledger_files.save<Receipt> returned _ and Books.apply called }
  claim ledger_files.save.calls.size <= 1 and Books.apply.calls.size <= 1

  // The saved count is raised to this receipt's number, but only once that's safely saved.
  claim if succeeds { saved_count.raise returned _ }
  claim before saved_count.raise(folder, count) {
    folder.bytes == data.bytes
      and last ledger_files.save<Receipt>(_, number, _) returned _
      and count.receipts == number
      and count.periods.is_empty()
      and count.corrections == 0
  }

  semaphore.with_permit(RecordingLock, () => {
    news = Books.news(receipt.stems)
    trimmed = Receipt { ..receipt, stems: news.stems, good_rows: Books.rows_to_keep(receipt) }
    number = Books.next_number()
    ledger_files.save(data, number, trimmed)
    Books.apply(trimmed)
    saved_count.raise(data, Count { receipts: number })
    news
  })
}
