fn today(digit: Str) -> ListedFile {
  ListedFile { name: "today.csv", version: digit.repeat(64), size: 100 }
}

// A listing that has just arrived, and took a second.
fn listing_of(files: [ListedFile]) -> Frozen<Listing> {
  wanted = Map.of(files, file => (file.name, file))
  Frozen.of(Listing { files, wanted, arrived: Clock.monotonic(), took: 1s })
}

fn new_turn() -> Turn { Turn.new(today("1"), listing_of([today("1")])) }

fn from_now(time: Duration) -> MonotonicTime { Clock.monotonic() + time }

test "a file only catches up if it waited for longer than it was listed and downloaded" {
  var turn = new_turn()
  turn.note_request(took: 10s)
  expect not turn.begin_try(from_now(21s)) and not turn.keeps_slot(from_now(21s), confirmed: 0)
  expect turn.begin_try(from_now(22s)) and turn.keeps_slot(from_now(22s), confirmed: 0)
}

test "a file gets a second try only if it has kept its slot, and never a third" {
  var turn = new_turn()
  expect turn.begin_try(from_now(1h))
  if each(false, true) { turn.leave_slot() } else { expect turn.begin_try(from_now(1h)) }
  expect not turn.begin_try(from_now(2h))
}

test "after a minute, a file keeps its slot only while it's on pace for half of its wait" {
  var turn = new_turn()
  expect turn.begin_try(from_now(10m))
  turn.follow(listing_of([today("2")]))
  expect turn.keeps_slot(from_now(59s), confirmed: 0)
  expect turn.keeps_slot(from_now(1m), confirmed: 20)
  expect not turn.keeps_slot(from_now(1m), confirmed: 19)
}

test "a new listing is kept even if it has no other version of the file" {
  var turn = new_turn()
  other = ListedFile { ..today("2"), name: "other.csv" }
  listing = listing_of(each<List<ListedFile>>([other], [other, today("1")]))
  expect turn.follow(listing) fails Problem.changed
  expect turn.file == today("1") and turn.listing.files == listing.files
}
