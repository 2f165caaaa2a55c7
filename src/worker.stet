// Runs a collector for each machine, all at once.
import backoff
import io
import semaphore
import sockets
import tasks
import ./collector { Collector, DownloadSlots, Stopped }
import ./ledger { Books, RecordingTurn }
import ./retries { Retries }
import ./service { Service }

pub type Schedule = once | polling(interval: Duration)

pub data AlreadyRunning {}

pub AlreadyRunning is Shown {
  fn text(self) -> LogLine { "another worker is using the data folder" }
}

// After a signal there's only saving left to do, so this is for a disk that hangs.
const time_to_stop = 30s

// Returns false if a single run ended without all of the machines' files.
pub fn run(data: Path, take collectors: List<Collector>, slots: Size, schedule: Schedule) -> Bool {
  io.make_folders(data)
  _lock = io.lock("{data}/", 0s) catch io.Error { reason: :busy, .. } { fail AlreadyRunning {} }

  with Books = ledger.open(data),
      RecordingTurn = semaphore.Semaphore.new(1),
      DownloadSlots = semaphore.Semaphore.new(slots) {
    (results, signal) = sockets.until_signal([:term, :int, :hup], time_to_stop, () => {
      tasks.map(collectors, collector => tend(collector, schedule))
    })

    if signal is not none { Log.line("stopped, with all progress saved") }
    schedule is :polling(_) or results.all(is_complete => is_complete)
  }
}

// Returns true if it collected all of the machine's files, in a run that's meant to end then.
fn tend(collector: Collector, schedule: Schedule) -> Bool {
  claim if succeeds and result { last Collector.visit returned visit and visit.is_complete() }

  // It only reports success if each file in the machine's last listing has been read and counted.
  claim if succeeds and result {
    last Service.list_files(_) returned listed
      and every file in listed {
        Books.outcome(collector.machine, file.name, file.version) returned :counted
      }
  }

  var retries = Retries.new()
  loop {
    visit = collector.visit() catch Stopped(_) { return false }
    retries.note(visit)
    retry_delay = backoff.with_jitter(retries.delay(), Random.below(1_000_000))
    pause = match schedule {
      :once if visit.is_complete() => return true
      :once if retries.are_used_up() => {
        Log.line("{collector.machine}: giving up for this run")
        return false
      }
      :polling(interval) if visit.is_complete() => interval
      :polling(interval) if not visit.has_failed_machine => min(retry_delay, interval)
      :once | :polling(_) => retry_delay
    }

    if tasks.sleep(pause) is not :woke { return false }
  }
}
