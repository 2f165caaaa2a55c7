// A machine that lists a file whose trees can't be counted.
import server/scenarios { Peers, run_command }
import ./forest { Forest, grand_total, sync_once, with_machines }

with scenarios, Peers = Forest {}

const header = "stem,species,volume\n"
const tuesday = "{header}H1-2,spruce,0.8\nH1-3,pine,0.4125\n"

fn is_reported(log: Str, machine: Str, file: Str, reason: Str) -> Bool {
  log.lines().any(line => line.contains(machine) and line.contains(file) and line.contains(reason))
}

test "each single run fails and says why, until the rejected file is mended or deleted" {
  with_machines(["north"], () => {
    Peers.files[("north", "tue.csv")] = tuesday
    Peers.files[("north", "mon.csv")] = "{header}H1-1,pine,0.412\n"
    for runs in 1..=2 {
      began = Clock.now()
      run = run_command(sync_once)
      expect run.exit_code == 1 and is_reported(run.stderr, "north", "tue.csv", "3 decimals")
      expect Clock.now() - began < 1s and Peers.listings == runs and Peers.fetches.size == 2
      expect grand_total() == "1,0.412"
    }

    is_mended = each(true, false)
    if is_mended {
      Peers.files[("north", "tue.csv")] = tuesday.replace("0.4125", "0.413")
    } else {
      _ = Peers.files.swap_remove(("north", "tue.csv"))
    }

    run = run_command(sync_once)
    expect run.exit_code == 0 and not run.stderr.contains("3 decimals")
    expect grand_total() == if is_mended { "3,1.625" } else { "1,0.412" }
    expect run_command("totals --data data").stderr.contains("tue.csv") == not is_mended
  })
}
