// Decides when to try a machine again.
import backoff
import ./collector { Visit }

const first_delay = 2s
const longest_delay = 5m
const max_attempts = 5

// Failed visits in a row. The two kinds are counted apart, since new bytes show that the link
// works, but not that a file will ever come out right.
pub type Retries { pub readonly machine_failures: Size = 0, pub readonly file_failures: Size = 0 }

pub fn Retries.new() -> Retries { Retries {} }

pub fn Retries.note(edit self, visit: Visit) {
  if visit.bytes_saved > 0 or not visit.has_failed_machine { @machine_failures = 0 }
  if visit.has_failed_machine { @machine_failures += 1 }

  if visit.is_complete() { @file_failures = 0 }
  if visit.has_failed_file { @file_failures += 1 }
}

// The wait after a failed visit, before jitter.
pub fn Retries.delay(self) -> Duration {
  failures = if @machine_failures > 0 { @machine_failures } else { @file_failures }
  backoff.delay_after(failures, first_delay, longest_delay)
}

pub fn Retries.are_used_up(self) -> Bool { max(@machine_failures, @file_failures) >= max_attempts }
