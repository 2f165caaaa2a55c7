// The whole program under kills, power cuts, a failing disk and a bad network.
import server/scenarios {
  Peers, check_all_or_nothing, check_concurrent, power_loss, remove_file, read_file, run_command,
  set_disk_fault, set_peer, start_command, wait,
}
import ./forest { Forest, pines, version_of }
import ./office { grand_total, receipt, sync_forever, sync_once, with_machines }

with scenarios, Peers = Forest {}

// The checksum would put a bad resume right, so this also expects that it isn't needed.
fn expect_clean_run() {
  run = run_command(sync_once)
  expect run.exit_code == 0
  expect not run.stderr.contains("don't match") and not run.stderr.contains("damaged")
}

test "whatever fails, only whole files count, and the next run finishes the work" {
  set_time_limit(120s)
  with_machines(["north", "south"], () => {
    Peers.piece_size = 40
    Peers.files[("north", "a.csv")] = pines("N1 N2 both")
    Peers.files[("south", "a.csv")] = pines("S1 both")

    run = simulate(() => run_command(sync_once))

    // A run that failed before its first fetch may not have made the ledger that totals reads.
    if not Peers.fetches.is_empty() {
      expect grand_total() is "0,0.000" | "2,1.000" | "3,1.500" | "4,2.000"
    }

    if run.exit_code == 0 { expect grand_total() == "4,2.000" }

    expect_clean_run()
    power_loss()
    expect grand_total() == "4,2.000"
    expect read_file("data/files/north/a.csv") == pines("N1 N2 both")
    expect read_file("data/files/south/a.csv") == pines("S1 both")
  })
}

test "whatever fails while one version replaces another, they aren't mixed" {
  set_time_limit(120s)
  with_machines(["north"], () => {
    Peers.piece_size = 40
    Peers.files[("north", "a.csv")] = pines("N1")
    expect_clean_run()

    Peers.files[("north", "a.csv")] = pines("X1 X2 X3")
    Peers.max_fetches = 2
    expect run_command(sync_once).exit_code == 1

    Peers.max_fetches = none
    Peers.files[("north", "a.csv")] = pines("N1 N2 N3")
    _ = simulate(() => run_command(sync_once))
    expect grand_total() is "1,0.500" | "3,1.500"

    expect_clean_run()
    expect grand_total() == "3,1.500" and read_file("data/files/north/a.csv") == pines("N1 N2 N3")
  })
}

// Leaves one receipt, with its count or as an older version would, and a new file on the machine.
fn collect_first_of_two() {
  Peers.files[("north", "a.csv")] = pines("N1")
  expect_clean_run()
  if each(false, true) { remove_file("data/receipt-count.json") }
  Peers.files[("north", "b.csv")] = pines("N2")
}

test "no kill, power cut or failed save makes a whole ledger look damaged, even in the next run" {
  set_time_limit(120s)
  with_machines(["north"], () => {
    collect_first_of_two()
    check_all_or_nothing(sync_once, reads: ["totals --data data"])
  })
}

test "a whole ledger never looks damaged when totals and a sync overlap, at any point of either" {
  set_time_limit(120s)
  with_machines(["north"], () => {
    collect_first_of_two()
    totals = "totals --data data"
    (first, second) = each((sync_once, totals), (totals, sync_once))
    check_concurrent(first, second, reads: [totals])
  })
}

test "a full disk ends the worker with an error, and loses nothing" {
  with_machines(["north", "south"], () => {
    Peers.piece_size = 20
    for name in ["north", "south"] {
      Peers.files[(name, "a.csv")] = pines("{name}1 {name}2")
      set_peer(name, :slow(2s))
    }

    worker = start_command(sync_forever)
    wait(5s)
    set_disk_fault(:full)
    expect worker.wait_for_exit(1m) == 3

    set_disk_fault(:ok)
    expect_clean_run()
    expect grand_total() == "4,2.000" and Peers.fetches.count(fetch => fetch.offset == 0) == 2
  })
}

type Small = Int where 0 <= it < 8
data Edit { is_north: Bool, is_first_file: Bool, stems: List<Small>, answers: Small }

// The model counts a file's stems if the fake ever sent its last byte.
test "through edits and interruptions, the total is that of the files that arrived whole" (
  edits: List<Edit>,
) {
  set_time_limit(120s)
  with_machines(["north", "south"], () => {
    Peers.piece_size = 25
    var stems_by_version = Map<Text, List<Small>>(), sizes = Map<Text, Int>()
    for step in edits.first_items(5) {
      contents = pines(step.stems.map(number => "s{number}").join(" "))
      stems_by_version[version_of(contents)] = step.stems
      sizes[version_of(contents)] = contents.size
      machine = if step.is_north { "north" } else { "south" }
      Peers.files[(machine, if step.is_first_file { "a.csv" } else { "b.csv" })] = contents
      Peers.max_fetches = Peers.fetches.size + step.answers
      _ = run_command(sync_once)

      var arrived = Set<Small>()
      for fetch in Peers.fetches {
        if fetch.offset + 25 >= sizes[fetch.version] {
          arrived.extend(stems_by_version[fetch.version])
        }
      }

      expect grand_total().starts_with("{arrived.size},")
    }
  })
}
