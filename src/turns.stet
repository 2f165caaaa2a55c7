// A turn is one file's place in a visit's queue. The file lines up for a slot before each request,
// so one that's still growing could be out of date whenever it gets one. It may then catch up: it
// keeps the slot, has its machine listed again, and goes on with the latest version. This module
// decides when, and the collector makes the requests.
import ./listings { Listing }
import ./service { ListedFile, Problem }

// A file that's catching up may keep its slot for this long, however slowly its bytes come.
const shortest_hold = 1m

// How much longer than the last one a listing may take, if it's made to catch up.
const extra_listing_time = 1m

// A turn can only go down this table, so a file catches up at most once in a visit. The first try
// may happen to come just before a change. The last comes just after one, when the file has
// longest.
pub table Stage | is_catching_up: Bool | tries_left: Size {
  in_line       | false                | 2
  first_try     | true                 | 1
  last_try      | true                 | 0
  back_in_line  | false                | 0
}

pub type Turn {
  pub readonly file: ListedFile,                   // the latest version that it has gone for
  pub readonly listing: Frozen<Listing>,           // the machine's latest
  pub readonly advanced: Set<ListedFile> = Set(),  // the versions that it saved new bytes of
  pub readonly stage: Stage = :in_line,
  fetching: Duration = 0s,  // how long its requests have taken
  waited: Duration = 0s,    // how long it had waited when it was first found to have changed
}
  claim every method { Int(@stage) >= Int(old @stage) }

pub fn Turn.new(file: ListedFile, listing: Frozen<Listing>) -> Turn { Turn { file, listing } }

pub fn Turn.has_tried_to_catch_up(self) -> Bool { @stage is not :in_line }

pub fn Turn.note_new_bytes(edit self) { @advanced.add(@file) }

pub fn Turn.note_request(edit self, took: Duration) { @fetching += took }

// The request that began at `asked_at` found that the file has changed. Returns whether it gets a
// try at catching up.
pub fn Turn.begin_try(edit self, asked_at: MonotonicTime) -> Bool {
  claim @stage.tries_left == old @stage.tries_left - if result { 1 } else { 0 }

  match @stage {
    :in_line => {
      @waited = asked_at - @listing.arrived - @fetching
      if not may_catch_up(@waited, busy: @listing.took + @fetching) { return false }
      @stage = :first_try
    }
    :first_try => @stage = :last_try
    :last_try | :back_in_line => return false
  }

  true
}

// Others may be waiting for the slot, so a try's listing doesn't get as long as a visit's first.
pub fn Turn.listing_time_limit(self) -> Duration { @listing.took + extra_listing_time }

// Goes on with the file's version in this new listing. It keeps the listing even if it fails.
pub fn Turn.follow(edit self, listing: Frozen<Listing>) {
  @listing = listing
  latest = listing.wanted.get(@file.name) else fail Problem.changed
  if latest == @file { fail Problem.changed }  // It would only be refused again.
  @file = latest
}

// Whether it makes its next request without lining up again, where the file could change once more.
pub fn Turn.keeps_slot(self, now: MonotonicTime, confirmed: Size) -> Bool {
  @stage.is_catching_up
    and confirmed < @file.size
    and is_fast_enough(held: now - @listing.arrived, @waited, confirmed, @file.size)
}

pub fn Turn.leave_slot(edit self) {
  if @stage.is_catching_up { @stage = :back_in_line }
}

// A file that was mostly downloading when it changed has lost nothing by waiting. `busy` includes
// the listing's time, so that a machine's link is never mostly spent on listings.
fn may_catch_up(waited: Duration, busy: Duration) -> Bool { waited > busy }

// After a minute, a file that's catching up has to be on pace to finish in half the time that it
// had waited.
fn is_fast_enough(held: Duration, waited: Duration, confirmed: Size, size: Size) -> Bool {
  require confirmed < size

  // However slowly its bytes come, it can't keep the slot for as long as it had waited.
  claim if result { held < shortest_hold or held < waited }

  held < shortest_hold or 2 * i128(held.micros()) * size <= i128(waited.micros()) * confirmed
}
