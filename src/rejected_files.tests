// A machine that lists a file whose trees can't be counted.
import server/scenarios { Peers, run_command, set_peer, start_command, wait }
import ./forest { Forest, pines }
import ./office { grand_total, sync_forever, sync_once, with_machines }

with scenarios, Peers = Forest {}

const header = "stem,species,volume\n"
const tuesday = "{header}H1-2,spruce,0.8\nH1-3,pine,0.4125\n"

fn is_reported(log: Str, machine: Str, file: Str, reason: Str) -> Bool {
  log.lines().any(line => line.contains(machine) and line.contains(file) and line.contains(reason))
}

test "each single run fails and says why, until the rejected file is mended or deleted" {
  with_machines(["north"], () => {
    Peers.files[("north", "tue.csv")] = tuesday
    Peers.files[("north", "mon.csv")] = "{header}H1-1,pine,0.412\n"
    for runs in 1..=2 {
      began = Clock.now()
      run = run_command(sync_once)
      expect run.exit_code == 1 and is_reported(run.stderr, "north", "tue.csv", "3 decimals")
      expect Clock.now() - began < 1s and Peers.listings == runs and Peers.fetches.size == 2
      expect grand_total() == "1,0.412"
    }

    is_mended = each(true, false)
    if is_mended {
      Peers.files[("north", "tue.csv")] = tuesday.replace("0.4125", "0.413")
    } else {
      _ = Peers.files.swap_remove(("north", "tue.csv"))
    }

    run = run_command(sync_once)
    expect run.exit_code == 0 and not run.stderr.contains("3 decimals")
    expect grand_total() == if is_mended { "3,1.625" } else { "1,0.412" }
    expect run_command("totals --data data").stderr.contains("tue.csv") == not is_mended
  })
}

test "a run reports a rejected file once, even if it's stopped or gives up on the machine" {
  with_machines(["north"], () => {
    Peers.files[("north", "tue.csv")] = tuesday
    if each(false, true) { _ = run_command(sync_once) }

    // It's listed once or many times, and the run ends in a download or in a wait.
    Peers.files[("north", "wed.csv")] = pines("N1")
    Peers.broken_files["wed.csv"] = each(0, 500)
    if each(false, true) { Peers.max_listings = Peers.listings + 1 }
    set_peer("north", :slow(4s))
    worker = start_command(sync_once)
    if each(false, true) {
      wait(10s)
      worker.signal(:term)
    }

    expect worker.wait_for_exit(5m) == 1
    expect worker.stderr().count("tue.csv isn't counted: \"volume") == 1
  })
}

test "only the last listing of a run decides its exit code" {
  with_machines(["north"], () => {
    Peers.files[("north", "tue.csv")] = tuesday
    Peers.files[("north", "wed.csv")] = pines("N1")
    Peers.broken_files["wed.csv"] = 500
    worker = start_command(sync_once)
    wait(900ms)
    expect worker.stderr().contains("rejected tue.csv")

    Peers.files[("north", "tue.csv")] = pines("N2")
    Peers.broken_files.clear()
    expect worker.wait_for_exit(1m) == 0 and not worker.stderr().contains("isn't counted")
  })
}

test "without --once, a rejected file is logged once, and changes neither the polling nor the exit" {
  with_machines(["north"], () => {
    Peers.files[("north", "tue.csv")] = tuesday
    worker = start_command("{sync_forever} --interval 1m")
    wait(150s)
    worker.signal(:term)
    expect worker.wait_for_exit(1s) == 0 and worker.stderr().count("tue.csv") == 1
    expect Peers.listings == 3 and Peers.fetches.size == 1
  })
}

type Contents = deleted | readable | unreadable
data Edit { is_north: Bool, is_first_file: Bool, contents: Contents }
type Edits = List<Edit> where it.size <= 5

test "a run on working links succeeds just if every listed file is readable" (edits: Edits) {
  set_time_limit(120s)
  with_machines(["north", "south"], () => {
    for step in edits {
      machine = if step.is_north { "north" } else { "south" }
      name = if step.is_first_file { "a.csv" } else { "b.csv" }
      match step.contents {
        :deleted => _ = Peers.files.swap_remove((machine, name))
        :readable => Peers.files[(machine, name)] = pines("N1")
        :unreadable => Peers.files[(machine, name)] = tuesday
      }

      run = run_command(sync_once)
      expect run.exit_code == if Peers.files.values().has(tuesday) { 1 } else { 0 }
      for (owner, file), contents in Peers.files {
        expect is_reported(run.stderr, owner, file, "3 decimals") == (contents == tuesday)
      }
    }
  })
}
