// A file that keeps growing while it waits for a slot, or for its machine's other files.
import server/scenarios {
  Behavior, HostProcess, PeerResponse, Peers, becomes_true, read_file, set_peer, set_peer_behavior,
  start_command, wait,
}
import ./forest { Forest, pines, start_felling }
import ./office { grand_total, sync_forever, sync_once, with_machines }

with scenarios, Peers = Forest {}

// Each stem takes 18 bytes.
fn put_file(machine: Str, name: Str, stems: Size) {
  ids = List.filled_by(stems, number => "{machine[..1]}{name[..1]}{number.zero_pad(6)}")
  Peers.files[(machine, name)] = pines(ids.join(" "))
}

fn is_collected(name: Str) -> Bool { read_file("data/files/north/{name}") is not none }

fn others(count: Size) -> List<Text> { List.filled_by(count, number => "other{number}") }

fn with_north_and(machines: [Text], scene: fn()) {
  with_machines(machines.map(name => name[..]) + ["north"], scene)
}

test "slow or stalled machines don't keep out a healthy one that's felling" {
  set_time_limit(120s)
  are_stalled = each(false, true)
  machines = others(if are_stalled { 12 } else { 8 })
  with_north_and(machines, () => {
    for name in machines {
      put_file(name, "a.csv", if are_stalled { 10 } else { 100_000 })
      response = if are_stalled { PeerResponse.stall } else { :ok }

      // That's 2,000 bytes a second, for an answer of 1 MiB.
      set_peer_behavior(name, Behavior { path: "/files/a.csv", response, send_duration: 524s })
    }

    put_file("north", "today.csv", 10)
    start_felling("north", "today.csv", :once_in(45s))
    set_peer("north", :slow(300ms))
    worker = start_command(each<Text>("{sync_forever} --interval 10s", sync_once))
    expect becomes_true(5m, () => is_collected("today.csv"))
    worker.signal(:kill)
  })
}

test "a large growing file doesn't keep out a small one" {
  set_time_limit(120s)
  with_machines(["north"], () => {
    put_file("north", "season.csv", 10_000)
    put_file("north", "today.csv", 10)
    for name in ["season.csv", "today.csv"] { start_felling("north", name, :once_in(45s)) }
    set_peer_behavior("north", Behavior { path: "/files/season.csv", send_duration: 90s })

    is_once = each(false, true)
    worker = start_command(if is_once { sync_once } else { "{sync_forever} --interval 10s" })
    expect becomes_true(3m, () => is_collected("today.csv"))
    if is_once { expect worker.wait_for_exit(5m) == 1 } else { worker.signal(:kill) }
    expect not is_collected("season.csv")
  })
}

// What today's file has to wait for, on other machines and on its own.
type Rival = stalled | slow | slow_and_felling
type Rivals = List<Rival> where it.size <= 4
type Neighbor = long | long_and_felling | short_and_felling
type Neighbors = List<Neighbor> where it.size <= 2
type Few = Int where 1 <= it <= 3
type Answers = Int where 1 <= it <= 9

table Link | answer_time: Duration {
  fast     | 300ms
  middling | 5s
  slow     | 25s
}

// Each answer has 40 bytes, so a slow rival needs a slot over 200 times.
fn set_up_rivals(rivals: [Rival]) {
  Peers.piece_size = 40
  for at, name in others(rivals.size) {
    put_file(name, "a.csv", 500)
    response: PeerResponse = if rivals[at] is :stalled { :stall } else { :slow(25s) }
    set_peer_behavior(name, Behavior { path: "/files/a.csv", response }, optional: true)
    if rivals[at] is :slow_and_felling { start_felling(name, "a.csv", :once_in(100s), :rolls) }
  }
}

// A fetch is noted as its answer leaves, so it held a slot for the answer's time before that.
fn expect_slots_hold(slots: Int, link: Link) {
  fetches = copy Peers.fetches
  for at, fetch in fetches {
    overlapping = fetches[at..].first_items(20).count(later => {
      later.at - fetch.at < if later.machine == "north" { link.answer_time } else { 25s }
    })

    expect overlapping <= slots
  }
}

fn expect_collected(
  rivals: [Rival],
  slots: Few,
  neighbors: [Neighbor],
  link: Link,
  answers: Answers,
  is_once: Bool,
) {
  with_north_and(others(rivals.size), () => {
    set_up_rivals(rivals)
    set_peer("north", :slow(link.answer_time))
    for at, neighbor in neighbors {
      put_file("north", "{at}.csv", if neighbor is :short_and_felling { 1 } else { 10 })
      if neighbor is not :long { start_felling("north", "{at}.csv", :once_in(45s), :rolls) }
    }

    // The listing takes an answer too.
    put_file("north", "today.csv", 2 * answers - 1)
    start_felling("north", "today.csv", :once_in(link.answer_time * (answers + 1) * 10), :rolls)

    worker = start_command("{if is_once { sync_once } else { sync_forever }} --slots {slots}")

    // Two visits need a slot at most 30 times. A machine keeps one for at most nine answers, if
    // it's catching up with a file that it can't finish.
    deadline = Clock.now() + 25s * 9 * (rivals.size + 1) * 30
    while not is_collected("today.csv") {
      expect Clock.now() < deadline
      wait(1m)
    }

    worker.signal(:kill)
    expect_slots_hold(slots, link)
  })
}

test "a file that downloads ten times as fast as it changes is collected, however long it waits" (
  kinds: Rivals,
  copies: Few,
  slots: Few,
  neighbors: Neighbors,
  link: Link,
  answers: Answers,
  is_once: Bool,
) {
  set_time_limit(120s)
  rivals = List.filled(copies, kinds).flat_map(group => group)
  expect_collected(rivals, slots, neighbors, link, answers, is_once)
}

test "a growing file that takes many answers, or several minutes, is collected behind a long line" {
  set_time_limit(120s)
  rivals = List.filled(each(4, 12), Rival.slow_and_felling)
  expect_collected(rivals, slots: 1, neighbors: [], each(Link.all), answers: 9, is_once: true)
}

test "a growing file is collected even if it keeps getting a slot just before a change" {
  set_time_limit(120s)
  rivals: [Rival] = [:slow, :stalled, :stalled, :slow]
  neighbors = List.filled(2, Neighbor.long_and_felling)
  expect_collected(rivals, slots: 1, neighbors, link: :fast, answers: 3, is_once: true)
}

type Seconds = Int where 1 <= it <= 200
type Periods = List<Seconds> where 1 <= it.size <= 3

test "however often the files change as they wait, a single run ends" (
  machines: Few,
  periods: Periods,
  link: Link,
  fetches_per_listing: Few?,
) {
  set_time_limit(120s)
  with_north_and(others(machines - 1), () => {
    Peers.piece_size = 40
    Peers.fetches_per_listing = fetches_per_listing
    for machine in others(machines - 1) + ["north"] {
      set_peer(machine, :slow(link.answer_time))
      for at, seconds in periods {
        put_file(machine, "{at}.csv", 3)
        start_felling(machine, "{at}.csv", :once_in(1s * seconds), :rolls)
      }
    }

    expect start_command("{sync_once} --slots 1").wait_for_exit(3h) is some(0 | 1)
  })
}

// North's first file is counted at once, and its second takes 20 s. Halfway through that, `change`
// is called, so the worker finds out when it asks for today.csv.
fn sync_with_change(change: fn()) -> HostProcess {
  for name in ["early.csv", "long.csv", "today.csv"] { put_file("north", name, 1) }
  set_peer_behavior("north", Behavior { path: "/files/long.csv", delay: 20s })
  worker = start_command("{sync_once} --slots 1")
  wait(10s)
  put_file("north", "today.csv", 2)
  change()
  worker
}

test "a run only succeeds once it has all that it saw when it listed a machine again" {
  with_machines(["north"], () => {
    name = each("early.csv", "new.csv")
    is_readable = each(true, false)
    worker = sync_with_change(() => {
      Peers.files[("north", name)] = if is_readable { pines("N1") } else { "wrong" }
    })

    expect worker.wait_for_exit(1m) == if is_readable { 0 } else { 1 }
    expect grand_total() == if is_readable { "5,2.500" } else { "4,2.000" }
  })
}

test "a file that has gone, or grown too large, isn't fetched after all" {
  with_machines(["north"], () => {
    is_gone = each(true, false)
    worker = sync_with_change(() => {
      if is_gone {
        _ = Peers.files.swap_remove(("north", "today.csv"))
      } else {
        Peers.listed_sizes["today.csv"] = 1 << 40
      }
    })

    expect worker.wait_for_exit(2m) == if is_gone { 0 } else { 1 }
    expect grand_total() == "2,1.000" and Peers.fetches.size == 2
  })
}

test "a download that caught up is resumed after a stop" {
  with_machines(["north"], () => {
    worker = sync_with_change(() => {
      Peers.piece_size = 40
      Peers.max_fetches = 3
    })

    expect becomes_true(1m, () => Peers.fetches.size == 3)
    worker.signal(:term)
    expect worker.wait_for_exit(1s) == 1

    Peers.max_fetches = none
    put_file("north", "new.csv", 1)
    expect start_command(sync_once).wait_for_exit(1m) == 0 and grand_total() == "5,2.500"
    expect Peers.fetches[3].file == "today.csv" and Peers.fetches[3].offset == 40
  })
}

test "a machine that's slow to catch up soon gives up its slot" {
  with_machines(["north", "south"], () => {
    Peers.piece_size = 1000
    put_file("north", "today.csv", 1)
    put_file("south", "a.csv", 60)
    set_peer("north", :slow(1s))
    set_peer_behavior("south", Behavior { path: "/files/a.csv", delay: 20s })
    worker = start_command("{sync_forever} --slots 1 --timeout 1h")

    // North gets the slot between south's two answers. By then it has far more to send, or can't be
    // listed.
    wait(10s)
    put_file("north", "today.csv", 10_000)
    wait(10500ms)
    set_peer("north", each<PeerResponse>(:slow(10s), :stall))
    expect becomes_true(100s, () => read_file("data/files/south/a.csv") is not none)
    worker.signal(:kill)
  })
}

test "a machine whose many files can't be found isn't listed again for each" {
  with_machines(["north"], () => {
    for number in 0..100 {
      put_file("north", "{number}.csv", 1)
      Peers.broken_files["{number}.csv"] = 404
    }

    set_peer("north", :slow(100ms))
    expect start_command(sync_once).wait_for_exit(1h) == 1

    // Each of five visits has a first listing, and then at most one for every two files.
    expect Peers.listings <= 5 * (1 + 100 / 2)
  })
}
