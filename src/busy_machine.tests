// A machine that keeps changing its files, over a link that never lasts for long.
import server/scenarios { Peers, read_file, run_command, set_peer, start_command, wait }
import ./forest { Forest, Growth, pines, start_felling }
import ./office { grand_total, sync_forever, sync_once, with_machines }

with scenarios, Peers = Forest { piece_size: 40 }

test "today's growing file doesn't keep yesterday's from being collected" {
  with_machines(["north"], () => {
    Peers.files[("north", "today.csv")] = pines("T1 T2")
    Peers.files[("north", "yesterday.csv")] = pines("Y1")
    start_felling("north", "today.csv", :before_each_listing)
    Peers.fetches_per_listing = 1

    worker = start_command(sync_forever)
    wait(2m)
    expect grand_total() == "1,0.500"
    worker.signal(:kill)
  })
}

test "yesterday's file is collected even if each run is stopped before today's has arrived" {
  with_machines(["north"], () => {
    Peers.files[("north", "today.csv")] = pines("T1 T2")
    Peers.files[("north", "yesterday.csv")] = pines("Y1")
    start_felling("north", "today.csv", :before_each_listing)
    set_peer("north", :slow(4s))

    for _ in 0..2 {
      worker = start_command(sync_once)
      wait(10s)
      worker.signal(:term)
      expect worker.wait_for_exit(1s) == 1
    }

    expect grand_total() == "1,0.500"
  })
}

test "a single run gives up on a file that changes faster than it downloads" {
  with_machines(["north"], () => {
    Peers.files[("north", "today.csv")] = pines("T1 T2")
    start_felling("north", "today.csv", :before_each_listing)
    Peers.fetches_per_listing = 1
    expect start_command(sync_once).wait_for_exit(2m) == 1
  })
}

type Few = Int where 1 <= it <= 3
type Habit = steady | changes(Growth) | breaks_the_link | is_refused
data File { habit: Habit, stems: Few }
type Files = List<File> where it.size <= 3

// Puts the files on the machine, and returns the names of those that can always be fetched.
fn set_up(files: [File]) -> List<Text> {
  var steady = List<Text>()
  for number, file in files {
    name = "f{number}"
    Peers.files[("north", name)] =
      pines(List.filled_by(file.stems, stem => "{name}-{stem}").join(" "))
    match file.habit {
      :steady => steady.push(name)
      :changes(growth) => start_felling("north", name, :before_each_listing, growth)
      :breaks_the_link => Peers.broken_files[name] = 0
      :is_refused => Peers.broken_files[name] = 500
    }
  }

  steady
}

test "whatever a machine's other files do, one that stays the same is collected" (
  earlier: Files,
  later: Files,
  fetches_per_listing: Few,
  restarts: Bool,
) {
  set_time_limit(120s)
  with_machines(["north"], () => {
    files = earlier + [File { habit: :steady, stems: 3 }] + later
    steady = set_up(files)
    Peers.fetches_per_listing = fetches_per_listing

    // A steady file has two pieces, so this is enough if every file gets as many turns.
    visits = 2 * files.size
    if restarts {
      for listings in 1..=visits {
        Peers.max_listings = listings
        _ = run_command(sync_once)
      }
    } else {
      Peers.max_listings = visits
      worker = start_command(sync_forever)
      wait(5m * visits)
      worker.signal(:kill)
    }

    for name in steady { expect read_file("data/files/north/{name}") is not none }
  })
}

test "whatever a machine's files do, a single run ends" (files: Files, fetches_per_listing: Few) {
  set_time_limit(120s)
  with_machines(["north"], () => {
    steady = set_up(files)
    Peers.fetches_per_listing = fetches_per_listing
    exit_code = start_command(sync_once).wait_for_exit(5m)

    for name in steady { expect read_file("data/files/north/{name}") is not none }
    has_all = Peers.files.all((key, contents) => read_file("data/files/north/{key.1}") == contents)
    expect exit_code == if has_all { 0 } else { 1 }
  })
}
