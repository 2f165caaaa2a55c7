// Runs a collector for each machine, all at once.
import backoff
import io
import semaphore
import sockets
import tasks
import ./collector { Collector, DownloadSlots, Stopped }
import ./listings { Listing }
import ./recording { Books, RecordingLock }
import ./retries { Retries }
import ./service { Service }

pub type Schedule = once | polling(interval: Duration)

pub data AlreadyRunning {}

pub AlreadyRunning is Shown {
  fn text(self) -> LogLine { "another worker is using the data folder" }
}

// After a signal there's only saving left to do, so this is for a disk that hangs.
const time_to_stop = 30s

// Returns false if a single run ended with any of the machines' files uncounted.
pub fn run(data: Path, take collectors: List<Collector>, slots: Size, schedule: Schedule) -> Bool {
  claim if succeeds and result and schedule is :once {
    every machine in old collectors { tend(machine, _) returned true }
  }

  io.make_folders(data)
  _lock = io.lock("{data}/", 0s) catch io.Error { reason: :busy, .. } { fail AlreadyRunning {} }

  with Books = recording.open(data),
      RecordingLock = semaphore.Semaphore.new(1),
      DownloadSlots = semaphore.Semaphore.new(slots) {
    (results, signal) = sockets.until_signal([:term, :int, :hup], time_to_stop, () => {
      tasks.map(collectors, collector => tend(collector, schedule))
    })

    if signal is not none { Log.line("stopped, with all progress saved") }
    schedule is :polling(_) or results.all(is_counted => is_counted)
  }
}

// Returns true if it counted all of the machine's files, in a run that's meant to end then.
fn tend(collector: Collector, schedule: Schedule) -> Bool {
  claim if succeeds and result { last Collector.visit returned visit and visit.is_complete() }

  // It only reports success if each file in the machine's last listing has been read and counted.
  claim if succeeds and result {
    last Service.list_files(_, _) returned listed and every file in listed {
      Books.outcome(collector.machine, file.name, file.version) returned :counted
    }
  }

  var listing = Frozen.of(Listing {})
  is_collected = keep_visiting(collector, schedule, edit listing)
  if schedule is :polling(_) { return false }

  // The rejected files are reported even if the run was stopped, or gave up on the machine.
  is_counted = collector.report_rejected(listing.files)
  is_collected and is_counted
}

// Returns true once each listed file has a receipt, in a run that's meant to end then. However it
// ends, `listing` is the machine's last one.
fn keep_visiting(collector: Collector, schedule: Schedule, edit listing: Frozen<Listing>) -> Bool {
  var retries = Retries.new()
  loop {
    visit = collector.visit(edit listing) catch Stopped(_) { return false }
    retries.note(visit)
    retry_delay = backoff.with_jitter(retries.delay(), Random.below(1_000_000))
    pause = match schedule {
      :once if visit.is_complete() => return true
      :once if retries.are_used_up() => {
        Log.line("{collector.machine}: giving up for this run")
        return false
      }
      :polling(interval) if visit.is_complete() => interval
      :polling(interval) if not visit.has_failed_machine => min(retry_delay, interval)
      :once | :polling(_) => retry_delay
    }

    if tasks.sleep(pause) is not :woke { return false }
  }
}
