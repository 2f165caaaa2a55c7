// Runs a collector for each machine, all at once.
import io
import semaphore
import tasks
import ./collector { Collector }
import ./ledger { Books, RecordingTurn }

pub data AlreadyRunning {}

pub AlreadyRunning is Shown {
  fn text(self) -> LogLine { "another worker is using the data folder" }
}

// Returns whether every machine's files were collected.
pub fn run(data: Path, take collectors: List<Collector>) -> Bool {
  io.make_folders(data)
  _lock = io.lock("{data}/", 0s) catch io.Error { reason: :busy, .. } { fail AlreadyRunning {} }

  with Books = ledger.open(data), RecordingTurn = semaphore.Semaphore.new(1) {
    tasks.map(collectors, each_one => tend(each_one)).all(is_complete => is_complete)
  }
}

fn tend(take collector: Collector) -> Bool { collector.visit().is_complete() }
