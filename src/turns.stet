// Decides what a file is owed if it changes while it waits for its turn. With one request at a time
// and a listing from before the wait, a busy file could be out of date at every turn.

pub const shortest_turn = 1m

// A file that was mostly downloading when it changed has lost nothing by waiting. `busy` includes
// the listing's time, so that a machine's link is never mostly spent on listings.
pub fn may_catch_up(waited: Duration, busy: Duration) -> Bool { waited > busy }

// Whether a file that's catching up keeps its slot for another request. After a minute it has to be
// on pace to finish in half the time that it had waited.
pub fn keeps_slot(held: Duration, waited: Duration, confirmed: Size, size: Size) -> Bool {
  require confirmed < size

  // However slowly its bytes come, it can't keep the slot for as long as it had waited.
  claim if result { held < shortest_turn or held < waited }

  held < shortest_turn or 2 * i128(held.micros()) * size <= i128(waited.micros()) * confirmed
}
