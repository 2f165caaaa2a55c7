import net
import server/scenarios {
  Behavior, Peers, becomes_true, checkpoint, peer_address, power_loss, read_file, run_command,
  set_disk_fault, set_peer, set_peer_behavior, start_command, wait,
}
import ./forest { Forest, pines, version_of }
import ./main
import ./office { grand_total, sync_forever, sync_once, with_machines }

with scenarios, Peers = Forest {}

test "machines download at once, up to the number of slots, and line up again after each request" {
  names: [Str] = ["a", "b", "c", "d"]
  with_machines(names, () => {
    Peers.piece_size = 20
    for name in names {
      Peers.files[(name, "day.csv")] = pines("{name}1 {name}2 {name}3")
      set_peer_behavior(name, Behavior { path: "/files/day.csv", delay: 10s })
    }

    expect run_command("{sync_once} --slots 2").exit_code == 0
    expect grand_total() == "12,6.000"

    // Each answer takes ten seconds, so those that are closer than that overlapped.
    fetches = copy Peers.fetches
    for fetch in fetches {
      expect fetches.count(other => -9s < other.at - fetch.at < 9s) == 2
    }

    expect fetches.map(fetch => fetch.offset).is_sorted()
  })
}

test "a stalled machine doesn't keep the only slot from the others" {
  with_machines(["north", "south"], () => {
    Peers.files[("north", "a.csv")] = pines("N1")
    Peers.files[("south", "a.csv")] = pines("S1 S2")
    Peers.piece_size = 30
    path = each("/files", "/files/a.csv")
    set_peer_behavior("north", Behavior { path, response: :stall })

    worker = start_command("{sync_once} --slots 1 --timeout 10s")
    expect becomes_true(25s, () => read_file("data/files/south/a.csv") is not none)
    expect worker.wait_for_exit(5m) == 1 and grand_total() == "2,1.000"
  })
}

test "more stalled machines than slots only delay a machine that works" {
  stalled: [Str] = ["a", "b", "c", "d", "e", "f"]
  with_machines(stalled + ["working"], () => {
    Peers.piece_size = 20
    path = each("/files", "/files/a.csv")
    for name in stalled {
      Peers.files[(name, "a.csv")] = pines("{name}1")
      set_peer_behavior(name, Behavior { path, response: :stall })
    }

    // Each of its three pieces waits for at most one timeout of each of the six, two at a time.
    Peers.files[("working", "a.csv")] = pines("W1 W2 W3")
    worker = start_command("{sync_forever} --slots 2 --timeout 10s --interval 5m")
    longest_wait = if path == "/files" { 1s } else { 3 * 30s + 1s }
    expect becomes_true(longest_wait, () => read_file("data/files/working/a.csv") is not none)

    // They're still being retried when it has something new.
    Peers.files[("working", "b.csv")] = pines("W4 W5 W6")
    wait(5m + longest_wait)
    expect grand_total() == "6,3.000"

    for name in stalled { set_peer(name, :ok) }
    wait(6m)
    expect grand_total() == "12,6.000"
    worker.signal(:kill)
  })
}

// A machine whose listing gains a space every 25 s, so that it neither stalls nor ends.
fn serve_endless_listing() {
  listener = net.listen("127.0.0.1", 8701) catch e { panic("{e}") }
  tasks.workers(
    max_tasks: 5,
    () => listener.next_client(),
    client => {
      client.add("HTTP/1.1 200 OK\r\ncontent-length: 1000000\r\n\r\n") catch _ { return }
      while tasks.sleep(25s) is :woke {
        client.add(" ") catch _ { return }
      }
    },
  )
}

test "a listing that trickles without end holds up neither the other machines nor the run" {
  config = """
    \{"machines":[
      \{"name":"north","url":"http://127.0.0.1:8701"\},
      \{"name":"south","url":"{peer_address("south")}"\}]\}
    """
  scenarios.run(
    main.main,
    autostart: false,
    files: [("machines.json", config)],
    beside: serve_endless_listing,
    () => {
      Peers.files[("south", "a.csv")] = pines("S1 S2")
      worker = start_command("{sync_once} --slots 1")
      expect becomes_true(1s, () => read_file("data/files/south/a.csv") is not none)

      // It gets five tries of ten minutes. Until the run ends, its lock keeps the next run out.
      expect worker.wait_for_exit(51m) == 1 and grand_total() == "2,1.000"
      expect worker.stderr().count("can't list its files: the link failed") == 5
    },
  )
}

// A machine that sends all of its file, and is gone for good before the chunk that ends the answer.
fn serve_unended_file() {
  contents = pines("N1 N2")
  (version, size) = (version_of(contents), contents.size)
  listing = "\{\"files\":[\{\"name\":\"a.csv\",\"version\":\"{version}\",\"size\":{size}\}]\}"
  fields = "etag: \"{version}\"\r\ncontent-range: bytes 0-{size - 1}/{size}"
  answers = [
    "200 OK\r\nconnection: close\r\ncontent-length: {listing.size}\r\n\r\n{listing}",
    "206 X\r\n{fields}\r\ntransfer-encoding: chunked\r\n\r\n{size.hex(2)}\r\n{contents}\r\n",
  ]

  listener = net.listen("127.0.0.1", 8701) catch e { panic("{e}") }
  for answer in answers {
    :ok(client) = listener.next_client() else return
    client.add("HTTP/1.1 {answer}") catch e { panic("{e}") }
    _ = tasks.sleep(10s)
  }
}

test "a file whose bytes have all come is counted, even if its answer never ends" {
  scenarios.run(
    main.main,
    autostart: false,
    files: [("machines.json", `{"machines":[{"name":"north","url":"http://127.0.0.1:8701"}]}`)],
    beside: serve_unended_file,
    () => {
      worker = start_command(sync_once)
      wait(15s)
      is_stopped = each(false, true)
      if is_stopped { worker.signal(:term) }
      exit_code = worker.wait_for_exit(5m)
      expect grand_total() == "2,1.000" and exit_code == 0
    },
  )
}

test "a second worker on the same folder is refused" {
  with_machines(["north"], () => {
    Peers.files[("north", "a.csv")] = pines("N1")
    set_peer("north", :slow(5s))
    first = start_command(sync_once)
    wait(1s)
    second = run_command(sync_once)
    expect second.exit_code == 3 and second.stderr.contains("another worker")
    expect first.wait_for_exit(1m) == 0 and grand_total() == "1,0.500"
  })
}

test "the worker keeps polling, and the totals can be read as they grow" {
  with_machines(["north"], () => {
    Peers.files[("north", "a.csv")] = pines("N1")
    since = checkpoint()
    worker = start_command("{sync_forever} --interval 1m")
    wait(30s)
    expect grand_total() == "1,0.500"

    Peers.files[("north", "a.csv")] = pines("N1 N2")
    wait(2m)
    expect grand_total() == "2,1.000" and Peers.fetches.size == 2
    expect since.outgoing_calls("GET /files").size == 3 + Peers.fetches.size
    expect worker.stderr().contains("making 2 stems and 1.000 m3")
    worker.signal(:kill)
  })
}

test "a hidden file doesn't slow the polling of its machine" {
  with_machines(["north"], () => {
    Peers.files[("north", ".lock")] = ""
    worker = start_command("{sync_forever} --interval 10s")
    wait(5m)

    Peers.files[("north", "a.csv")] = pines("N1")
    wait(11s)
    expect grand_total() == "1,0.500"
    worker.signal(:kill)
  })
}

test "however a file fails, a machine that answers is asked at least once in each interval" {
  with_machines(["north"], () => {
    Peers.files[("north", "a.csv")] = pines("N1")
    match each(0..4) {
      0 => Peers.broken_files["a.csv"] = each(403, 404, 412, 500)
      1 => Peers.garbles = true
      2 => Peers.listed_sizes["a.csv"] = 1 << 40
      else => Peers.files[("north", "a/b")] = ""
    }

    interval = each(1s, 20s)
    worker = start_command("{sync_forever} --interval {interval}")
    for _ in 0..15 {
      listings = Peers.listings
      wait(interval + 500ms)
      expect Peers.listings > listings
    }

    worker.signal(:kill)
  })
}

test "without --once, the worker never gives up on a machine that's out of coverage" {
  with_machines(["north"], () => {
    Peers.files[("north", "a.csv")] = pines("N1")
    set_peer("north", :down)
    worker = start_command(sync_forever)
    wait(3h)
    set_peer("north", :ok)
    wait(5m + 1s)
    expect grand_total() == "1,0.500"
    worker.signal(:kill)
  })
}

test "a file that changes between two pieces is started over" {
  with_machines(["north"], () => {
    Peers.files[("north", "a.csv")] = pines("N1 N2 N3")
    Peers.piece_size = 40
    set_peer("north", :slow(5s))
    worker = start_command(sync_once)
    expect becomes_true(1m, () => Peers.fetches.size == 1)

    Peers.files[("north", "a.csv")] = pines("N7 N8 N9")
    expect worker.wait_for_exit(5m) == 0
    expect Peers.fetches.map(fetch => fetch.offset) == [0, 0, 40]
    expect read_file("data/files/north/a.csv") == pines("N7 N8 N9")
    expect grand_total() == "3,1.500"
  })
}

test "a stop in the middle of an answer saves the bytes that have come" {
  with_machines(["north", "south"], () => {
    contents = pines("N1 N2 N3 N4 N5 N6 N7 N8 N9")
    for name in ["north", "south"] {
      Peers.files[(name, "a.csv")] = contents
      set_peer_behavior(name, Behavior { path: "/files/a.csv", send_duration: 40s }, optional: true)
    }

    // One machine is sending, and the other is waiting for the slot.
    worker = start_command("{sync_forever} --slots 1")
    wait(35s)
    worker.signal(each(:term, :int, :hup))
    expect worker.wait_for_exit(1s) == 0
    expect worker.stderr() == "stopped, with all progress saved\n"
    expect grand_total() == "0,0.000" and Peers.fetches.size == 1

    power_loss()
    expect run_command(sync_once).exit_code == 0 and grand_total() == "9,4.500"
    expect Peers.fetches.count(fetch => fetch.offset > contents.size / 2) == 1
  })
}

test "a stop during any of the work on the disk lets it finish, so no byte is fetched twice" {
  set_time_limit(120s)
  with_machines(["north"], () => {
    Peers.files[("north", "a.csv")] = pines("N1 N2 N3")
    Peers.piece_size = 40
    set_disk_fault(:slow(100ms))
    since = checkpoint()
    worker = start_command(sync_forever)
    syncs = each(0..=30)
    wait(50ms + 100ms * syncs)

    // The stops span the work.
    if syncs == 30 { expect worker.stderr().contains("making 3 stems") }

    // While it's opening the ledger it has nothing to save, and the signal simply ends it.
    has_begun = not since.outgoing_calls("GET /files").is_empty()
    (stopped_at, answered) = (Clock.now(), Peers.fetches.size)
    worker.signal(:term)
    expect worker.wait_for_exit(10s) == if has_begun { 0 } else { 143 }

    // The stop may cross with a request, whose answer the worker then never receives.
    expect Peers.fetches[answered..].all(fetch => fetch.at <= stopped_at)
    Peers.fetches.truncate(answered)

    set_disk_fault(:ok)
    power_loss()
    expect run_command(sync_once).exit_code == 0 and grand_total() == "3,1.500"
    expect Peers.fetches.map(fetch => fetch.offset) == [0, 40]
  })
}

test "a stop doesn't wait for a long line of empty files" {
  with_machines(["north"], () => {
    for number in 0..100 { Peers.files[("north", "{number}.csv")] = "" }
    set_disk_fault(:slow(100ms))
    worker = start_command(sync_forever)
    wait(2s)
    worker.signal(:term)
    expect worker.wait_for_exit(5s) == 0
  })
}

test "a single run that's stopped says that it isn't complete" {
  with_machines(["north"], () => {
    set_peer("north", each(:stall, :down))
    worker = start_command(sync_once)
    wait(5s)
    worker.signal(:term)
    expect worker.wait_for_exit(1s) == 1
  })
}
