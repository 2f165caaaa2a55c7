// A file that keeps growing while it waits for its turn.
import server/scenarios {
  Behavior, PeerResponse, Peers, becomes_true, read_file, set_peer, set_peer_behavior,
  start_command, wait,
}
import ./forest { Felling, Forest, pines, sync_forever, sync_once, with_machines }

with scenarios, Peers = Forest {}

// Each stem takes 18 bytes.
fn put_file(machine: Str, name: Str, stems: Size) {
  ids = List.filled_by(stems, number => "{machine[..1]}{name[..1]}{number.zero_pad(6)}")
  Peers.files[(machine, name)] = pines(ids.join(" "))
}

fn grow(machine: Str, name: Str, period: Duration, rolls: Bool = false) {
  Peers.fellings[(machine, name)] = Felling { next: Clock.now() + period, period, rolls }
}

fn is_collected(name: Str) -> Bool { read_file("data/files/north/{name}") is not none }

fn others(count: Size) -> List<Text> { List.filled_by(count, number => "other{number}") }

fn with_north_and(machines: [Text], scene: fn()) {
  with_machines(machines.map(name => name[..]) + ["north"], scene)
}

test "slow or stalled machines don't keep out a healthy one that's felling" {
  set_time_limit(120s)
  are_stalled = each(false, true)
  machines = others(if are_stalled { 12 } else { 8 })
  with_north_and(machines, () => {
    for name in machines {
      put_file(name, "a.csv", if are_stalled { 10 } else { 100_000 })
      response = if are_stalled { PeerResponse.stall } else { :ok }

      // That's 2,000 bytes a second, for an answer of 1 MiB.
      set_peer_behavior(name, Behavior { path: "/files/a.csv", response, send_duration: 524s })
    }

    put_file("north", "today.csv", 10)
    grow("north", "today.csv", 45s)
    set_peer("north", :slow(300ms))
    worker = start_command(each<Text>("{sync_forever} --interval 10s", sync_once))
    expect becomes_true(5m, () => is_collected("today.csv"))
    worker.signal(:kill)
  })
}

test "a large growing file doesn't keep out a small one" {
  set_time_limit(120s)
  with_machines(["north"], () => {
    put_file("north", "season.csv", 10_000)
    put_file("north", "today.csv", 10)
    for name in ["season.csv", "today.csv"] { grow("north", name, 45s) }
    set_peer_behavior("north", Behavior { path: "/files/season.csv", send_duration: 90s })

    is_once = each(false, true)
    worker = start_command(if is_once { sync_once } else { "{sync_forever} --interval 10s" })
    expect becomes_true(3m, () => is_collected("today.csv"))
    if is_once { expect worker.wait_for_exit(5m) == 1 } else { worker.signal(:kill) }
    expect not is_collected("season.csv")
  })
}

// What takes turns with today's file, on other machines and on its own.
type Rival = stalled | slow | slow_and_felling
type Rivals = List<Rival> where it.size <= 4
type Neighbor = long | long_and_felling | short_and_felling
type Neighbors = List<Neighbor> where it.size <= 2
type Few = Int where 1 <= it <= 3
type Answers = Int where 1 <= it <= 9

table Link | answer_time: Duration {
  fast     | 300ms
  middling | 5s
  slow     | 25s
}

// Each answer has 40 bytes, so a slow rival needs over an hour of turns.
fn set_up_rivals(rivals: [Rival]) {
  Peers.piece_size = 40
  for at, name in others(rivals.size) {
    put_file(name, "a.csv", 500)
    response: PeerResponse = if rivals[at] is :stalled { :stall } else { :slow(25s) }
    set_peer_behavior(name, Behavior { path: "/files/a.csv", response }, optional: true)
    if rivals[at] is :slow_and_felling { grow(name, "a.csv", 100s, rolls: true) }
  }
}

// A fetch is noted as its answer leaves, so it held a slot for the answer's time before that.
fn expect_slots_hold(slots: Int, link: Link) {
  fetches = copy Peers.fetches
  for at, fetch in fetches {
    overlapping = fetches[at..].first_items(20).count(later => {
      later.at - fetch.at < if later.machine == "north" { link.answer_time } else { 25s }
    })

    expect overlapping <= slots
  }
}

fn expect_collected(
  rivals: [Rival],
  slots: Few,
  neighbors: [Neighbor],
  link: Link,
  answers: Answers,
  is_once: Bool,
) {
  with_north_and(others(rivals.size), () => {
    set_up_rivals(rivals)
    set_peer("north", :slow(link.answer_time))
    for at, neighbor in neighbors {
      put_file("north", "{at}.csv", if neighbor is :short_and_felling { 1 } else { 10 })
      if neighbor is not :long { grow("north", "{at}.csv", 45s, rolls: true) }
    }

    // The listing takes an answer too.
    put_file("north", "today.csv", 2 * answers - 1)
    grow("north", "today.csv", link.answer_time * (answers + 1) * 10, rolls: true)

    worker = start_command("{if is_once { sync_once } else { sync_forever }} --slots {slots}")
    deadline = Clock.now() + 3h
    while not is_collected("today.csv") {
      expect Clock.now() < deadline
      wait(1m)
    }

    worker.signal(:kill)
    expect_slots_hold(slots, link)
  })
}

test "a file that downloads ten times as fast as it changes is collected, however long it waits" (
  kinds: Rivals,
  copies: Few,
  slots: Few,
  neighbors: Neighbors,
  link: Link,
  answers: Answers,
  is_once: Bool,
) {
  set_time_limit(120s)
  rivals = List.filled(copies, kinds).flat_map(group => group)
  expect_collected(rivals, slots, neighbors, link, answers, is_once)
}

test "so is one that takes many answers, or several minutes, behind a long line" {
  set_time_limit(120s)
  rivals = List.filled(each(4, 12), Rival.slow_and_felling)
  expect_collected(rivals, slots: 1, neighbors: [], each(Link.all), answers: 9, is_once: true)
}
