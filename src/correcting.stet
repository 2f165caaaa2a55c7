// Makes a correction, beside whatever else is using the ledger.
import io
import ./corrections { Change, Correction }
import ./ledger_files { Overtaken }
import ./loading
import ./periods { Period }
import ./production
import ./saved_count { count_of }

// Gives a counted stem another volume. Both are read as a production file's cells are, but only
// after the ledger, since damage comes first.
pub fn correct(data: Path, stem_cell: Str, volume_cell: Str) -> Change {
  // It saves one correction: the next, with the stem and volume that were asked for.
  claim before loading.load_synced(folder) { folder.bytes == data.bytes }
  claim ledger_files.save.calls.size <= 1
  claim before ledger_files.save<Correction>(folder, number, saved) {
    folder.bytes == data.bytes
      and last loading.load_synced returned loaded
      and number == loaded.corrected.size + 1
      and loaded.can_correct(saved)
      and last production.read_label(stem_cell, _) returned stem
      and saved.stem == stem
      and last production.read_volume(volume_cell) returned some(volume)
      and saved.volume == volume
  }

  // It first makes sure that no period has been closed since it loaded the ledger.
  claim before ledger_files.is_saved<Period>(folder, number) {
    folder.bytes == data.bytes
      and last loading.load_synced returned loaded
      and number == loaded.closed.size + 1
  }

  claim before ledger_files.save<Correction>(_, _, _) {
    last ledger_files.is_saved<Period> returned false
  }

  // It only returns once the correction is saved, and it tells of the volume that this replaced.
  claim if succeeds {
    last loading.load_synced returned loaded
      and last ledger_files.save<Correction>(_, _, saved) returned _
      and result.stem == saved.stem
      and result.new_volume == saved.volume
      and loaded.tally.counted.get(saved.stem)?.volume == result.old_volume
  }

  // The saved count is raised to cover the correction, but only once that's safely saved.
  claim if succeeds { saved_count.raise returned _ }
  claim before saved_count.raise(folder, count) {
    folder.bytes == data.bytes
      and last loading.load_synced returned loaded
      and last ledger_files.save<Correction>(_, number, _) returned _
      and count.corrections == number
      and count.receipts == loaded.receipts.size
      and count.periods.size == loaded.closed.size
  }

  // One that's refused saves nothing.
  claim if fails corrections.Refusal(_) {
    ledger_files.save never called and saved_count.raise never called
  }

  var ledger = loading.load_synced(data)
  stem = production.read_label(stem_cell, "stem") catch _ {
    fail corrections.Refusal.bad_stem(stem_cell)
  }

  volume = production.read_volume(volume_cell) else fail corrections.Refusal.bad_volume(volume_cell)
  correction = Correction { stem, volume, receipt: ledger.receipt_of(stem) }
  change = ledger.add_correction(correction)
  ledger_files.with_lock(data, () => {
    if ledger_files.is_saved<Period>(data, ledger.closed.size + 1) { fail Overtaken.correcting }

    number = ledger.corrected.size
    ledger_files.save(data, number, correction) catch io.Error { reason: :exists, .. } {
      fail Overtaken.correcting
    }
  })

  saved_count.raise(data, count_of(ledger))
  change
}
