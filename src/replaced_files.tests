// A rejected file whose name is used again before its trees are counted.
import server/scenarios { Peers, run_command }
import ./forest { Forest, files_in, grand_total, list_rows, sheet_rows, sync_once, with_machines }

with scenarios, Peers = Forest {}

fn sync_rows(file: Str, rows: Str, exit_code: Int) {
  list_rows("north", file, rows)
  expect run_command(sync_once).exit_code == exit_code
}

fn warning(machine: Str, file: Str, stems: Int, earliest: Str) -> Text {
  "\"{machine}\": {file} was rejected and replaced, leaving {stems} of its stems uncounted, "
    + "starting with {earliest}\n"
}

fn expect_warnings(warnings: Str) {
  for command in ["totals", "totals --period open --by machine", "periods", "stems"] {
    run = run_command("{command} --data data")
    expect run.exit_code == 0 and run.stderr == warnings
  }
}

// Whether a receipt has this stem's identifier, species and volume.
fn is_kept(id: Str, species: Str, volume: Str) -> Bool {
  row = "\{\"id\":\"{id}\",\"species\":\"{species}\",\"volume\":{volume}"
  files_in("data/ledger").any((_, contents) => contents.contains(row))
}

test "a rejected file's trees are warned of until they're counted, from whichever file" {
  with_machines(["north"], () => {
    sync_rows("today.csv", "H1-1,pine,0.4 H1-2,pine,0.4125 H1-3,pine,0.6", exit_code: 1)
    sync_rows("today.csv", "H1-4,pine,1", exit_code: 0)
    expect_warnings(warning("north", "today.csv", 2, "H1-1"))
    closing = run_command("close --data data --period 2027-01")
    expect closing.exit_code == 0 and closing.stdout.ends_with("\n,,1,1.000\n")
    expect closing.stderr == warning("north", "today.csv", 2, "H1-1")

    sync_rows("late.csv", "H1-1,pine,0.4", exit_code: 0)
    expect grand_total() == "2,1.400"
    expect_warnings(warning("north", "today.csv", 1, "H1-3"))

    sync_rows("late.csv", "H1-1,pine,0.4 H1-3,pine,0.6", exit_code: 0)
    expect grand_total() == "3,2.000" and sheet_rows("totals --period 2027-01").last() == ",1,1.000"
    expect_warnings("")
  })
}

test "several rejections under one name give one warning, and their rows are kept" {
  with_machines(["north"], () => {
    sync_rows("today.csv", "H1-1,pine,0.4 H1-2,pine,x", exit_code: 1)
    sync_rows("today.csv", "H1-1,pine,0.4 H1-2,pine,x H1-3,pine,0.6", exit_code: 1)
    sync_rows("today.csv", "H1-5,pine,0.5 H1-6,pine,x", exit_code: 1)
    sync_rows("today.csv", "H1-7,pine,1", exit_code: 0)
    expect grand_total() == "1,1.000"
    expect_warnings(warning("north", "today.csv", 3, "H1-1"))
    expect is_kept("H1-1", "pine", "0.4") and is_kept("H1-3", "pine", "0.6")
    expect is_kept("H1-5", "pine", "0.5")
  })
}
