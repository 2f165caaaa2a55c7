// Runs a collector for each machine, all at once.
import backoff
import io
import semaphore
import tasks
import ./collector { Collector, DownloadSlots }
import ./ledger { Books, RecordingTurn }
import ./retries { Retries }

pub data AlreadyRunning {}

pub AlreadyRunning is Shown {
  fn text(self) -> LogLine { "another worker is using the data folder" }
}

// Returns whether every machine's files were collected.
pub fn run(data: Path, take collectors: List<Collector>, slots: Size) -> Bool {
  io.make_folders(data)
  _lock = io.lock("{data}/", 0s) catch io.Error { reason: :busy, .. } { fail AlreadyRunning {} }

  with Books = ledger.open(data),
      RecordingTurn = semaphore.Semaphore.new(1),
      DownloadSlots = semaphore.Semaphore.new(slots) {
    tasks.map(collectors, each_one => tend(each_one)).all(is_complete => is_complete)
  }
}

// Returns false if it gave up on the machine.
fn tend(take collector: Collector) -> Bool {
  var retries = Retries.new()
  loop {
    visit = collector.visit()
    if visit.is_complete() { return true }

    retries.note(visit)
    if retries.are_used_up() {
      Log.line("{collector.machine}: giving up for this run")
      return false
    }

    delay = backoff.with_jitter(retries.delay(), Random.below(1_000_000))
    if tasks.sleep(delay) is not :woke { return false }
  }
}
