// A file that keeps growing while it waits for its turn.
import server/scenarios {
  Behavior, PeerResponse, Peers, becomes_true, read_file, set_peer, set_peer_behavior,
  start_command,
}
import ./forest { Felling, Forest, pines, sync_forever, sync_once, with_machines }

with scenarios, Peers = Forest {}

// Each stem takes 18 bytes.
fn put_file(machine: Str, name: Str, stems: Size) {
  ids = List.filled_by(stems, number => "{machine[..1]}{name[..1]}{number.zero_pad(6)}")
  Peers.files[(machine, name)] = pines(ids.join(" "))
}

fn grow(machine: Str, name: Str, period: Duration) {
  Peers.fellings[(machine, name)] = Felling { next: Clock.now() + period, period }
}

fn is_collected(name: Str) -> Bool { read_file("data/files/north/{name}") is not none }

fn others(count: Size) -> List<Text> { List.filled_by(count, number => "other{number}") }

fn with_north_and(machines: [Text], scene: fn()) {
  with_machines(machines.map(name => name[..]) + ["north"], scene)
}

test "slow or stalled machines don't keep out a healthy one that's felling" {
  set_time_limit(120s)
  are_stalled = each(false, true)
  machines = others(if are_stalled { 12 } else { 8 })
  with_north_and(machines, () => {
    for name in machines {
      put_file(name, "a.csv", if are_stalled { 10 } else { 100_000 })
      response = if are_stalled { PeerResponse.stall } else { :ok }

      // That's 2,000 bytes a second, for an answer of 1 MiB.
      set_peer_behavior(name, Behavior { path: "/files/a.csv", response, send_duration: 524s })
    }

    put_file("north", "today.csv", 10)
    grow("north", "today.csv", 45s)
    set_peer("north", :slow(300ms))
    worker = start_command(each<Text>("{sync_forever} --interval 10s", sync_once))
    expect becomes_true(5m, () => is_collected("today.csv"))
    worker.signal(:kill)
  })
}

test "a large growing file doesn't keep out a small one" {
  set_time_limit(120s)
  with_machines(["north"], () => {
    put_file("north", "season.csv", 10_000)
    put_file("north", "today.csv", 10)
    for name in ["season.csv", "today.csv"] { grow("north", name, 45s) }
    set_peer_behavior("north", Behavior { path: "/files/season.csv", send_duration: 90s })

    is_once = each(false, true)
    worker = start_command(if is_once { sync_once } else { "{sync_forever} --interval 10s" })
    expect becomes_true(3m, () => is_collected("today.csv"))
    if is_once { expect worker.wait_for_exit(5m) == 1 } else { worker.signal(:kill) }
    expect not is_collected("season.csv")
  })
}
