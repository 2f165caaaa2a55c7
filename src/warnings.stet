// What the office is told of the stems that rejected files have kept out of the totals.
import ./ledger { Ledger }

pub fn log_rejected(machine: Str, file: Str, reason: Str) {
  Log.line("{machine}: {file} isn't counted: {reason}")
}

// Warns of each file whose latest version was rejected, and of each whose replaced versions have
// stems that are still uncounted.
pub fn log_all(ledger: Ledger) {
  for (machine, name), file in ledger.files {
    if file.rejection is some(reason) { log_rejected(machine, name, reason) }

    missing = ledger.left_uncounted(machine, name)
    if missing.first() is some(earliest) {
      loss: LogLine = "leaving {missing.size} of its stems uncounted, starting with {earliest.id}"
      Log.line("{machine}: {name} was rejected and replaced, {loss}")
    }
  }
}
