// A closing under kills, power cuts and a failing disk, and beside other commands.
import sim
import server/scenarios {
  Peers, check_all_or_nothing, check_concurrent, power_loss, remove_file, run_command,
  start_command,
}
import ./forest { Forest, pines }
import ./office { receipt, sheet_rows, sync_once, with_machines }

with scenarios, Peers = Forest {}

const close_feb = "close --data data --period feb"
const close_mar = "close --data data --period mar"
const list_periods = "periods --data data"
const list_stems = "stems --data data"

// Leaves one stem in jan and one open, and two more in a file that's still on the machine.
fn collect_two_of_three() {
  Peers.files[("north", "a.csv")] = pines("N1")
  expect run_command(sync_once).exit_code == 0
  _ = sheet_rows("close --period jan")
  Peers.files[("north", "b.csv")] = pines("N2")
  expect run_command(sync_once).exit_code == 0
  Peers.files[("north", "c.csv")] = pines("N3 N4")
}

test "a kill, a power cut or a failed save leaves a period wholly closed, or not at all" {
  set_time_limit(120s)
  with_machines(["north"], () => {
    collect_two_of_three()
    if each(false, true) { remove_file("data/receipt-count.json") }

    // The count may lag until the next sync or closing, since one that's refused changes nothing.
    check_all_or_nothing(close_feb, reads: [list_periods, list_stems], ignored_files: [
      "data/receipt-count.json",
    ])
  })
}

test "a period that an interrupted run left is made safe by the next, before it's relied on" {
  set_time_limit(120s)
  with_machines(["north"], () => {
    collect_two_of_three()
    Peers.files.clear()  // Saving another receipt would sync the folder anyway.
    _ = simulate(() => run_command(close_feb))

    next = each(sync_once, close_feb)
    run = run_command(next)
    expect run.exit_code == 0 or (next == close_feb and run.stderr.contains("already closed"))
    periods = sheet_rows("periods")
    power_loss()
    expect sheet_rows("periods") == periods
  })
}

test "a closing beside a sync or a report ends as if one of them had come first" {
  set_time_limit(120s)
  with_machines(["north"], () => {
    collect_two_of_three()
    other = each(sync_once, list_periods, "totals --data data --period feb")
    (first, second) = each((close_feb, other), (other, close_feb))

    // With no `reads` it compares the files, so neither may undo the other's part of the count.
    check_concurrent(first, second)
  })
}

test "of two closings that meet, one may give way" {
  set_time_limit(120s)
  with_machines(["north"], () => {
    collect_two_of_three()
    check_concurrent(close_feb, each(close_feb, close_mar), busy: ["closed nothing"])
  })
}

test "whatever fails as two closings meet a sync, the ledger is whole and printed figures stand" {
  set_time_limit(120s)
  with_machines(["north"], () => {
    collect_two_of_three()
    runs = simulate(() => {
      sim.set_max_delay(4s)
      started = [close_feb, close_mar, sync_once, list_periods].map(line => start_command(line))
      for run in started { _ = run.wait_for_exit(10m) }
      started
    })

    power_loss()
    for run in runs { expect not run.stderr().contains("damaged") }

    expect run_command(sync_once).exit_code == 0
    for at, name in ["feb", "mar"] {
      totals = run_command("totals --data data --period {name} --by machine")
      if runs[at].exit_code() == 0 { expect totals.stdout == runs[at].stdout() }
      if runs[at].stderr().contains("closed nothing") { expect totals.exit_code == 2 }
    }

    periods = sheet_rows("stems").map(row => copy (row.cut_last(',').1 else panic("it has cells")))
    expect periods.size == 4 and periods[0] == "jan" and periods[2] == periods[3]
    if runs[0].exit_code() == 0 or runs[1].exit_code() == 0 { expect periods[1] != "open" }
  })
}
