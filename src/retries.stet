// Decides when to try a machine again.
import backoff
import ./collector { Visit }
import ./service { ListedFile }

const first_delay = 2s
const longest_delay = 5m
const max_attempts = 5

// Failed visits in a row. The two kinds are counted apart, since new bytes show that the link
// works, but not that a file will ever come out right.
pub type Retries {
  pub readonly machine_failures: Size = 0,
  pub readonly file_failures: Size = 0,

  // A machine that keeps changing its files can send new bytes forever. So that's counted too,
  // except while the files that were wanted from the start are still coming in.
  backlog: Set<ListedFile> = Set(),
  last_wanted: Set<ListedFile>? = none,
  changes: Size = 0,
}

pub fn Retries.new() -> Retries { Retries {} }

pub fn Retries.note(edit self, visit: Visit) {
  if visit.is_complete() {
    self = Retries.new()
    return
  }

  if not visit.advanced.is_empty() or not visit.has_failed_machine { @machine_failures = 0 }
  if visit.has_failed_machine { @machine_failures += 1 }
  if visit.has_failed_file { @file_failures += 1 }

  if visit.wanted_at_first is some(wanted) { @note_listing(wanted) }
  if @backlog.has_any(visit.advanced) { @changes = 0 }
}

fn Retries.note_listing(edit self, wanted: Set<ListedFile>) {
  if @last_wanted is some(last) {
    if not last.has_all(wanted) { @changes += 1 }
    @backlog.retain_all(wanted)
  } else {
    @backlog = wanted
  }

  @last_wanted = wanted
}

// The wait after a failed visit, before jitter.
pub fn Retries.delay(self) -> Duration {
  failures = if @machine_failures > 0 { @machine_failures } else { @file_failures }
  backoff.delay_after(failures, first_delay, longest_delay)
}

pub fn Retries.are_used_up(self) -> Bool {
  [@machine_failures, @file_failures, @changes].any(count => count >= max_attempts)
}
