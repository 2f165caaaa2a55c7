// Helpers that run the real main at a simulated office, and look at its disk.
import json
import server/scenarios { Peers, main_host, peer_address, remove_file, run_command, write_file }
import ./forest { Forest, list_rows, version_of }
import ./main

with Peers = Forest {}

// Runs a scene at an office that has these machines.
pub fn with_machines(names: [Str], scene: fn()) {
  entries =
    names.map(name => json.object().put("name", name).put("url", peer_address(name)).finish())
  config = json.object().raw_list("machines", entries).finish()
  scenarios.run(main.main, autostart: false, files: [("machines.json", config)], scene)
}

pub const sync_forever = "sync --data data --machines machines.json"
pub const sync_once = "{sync_forever} --once"

// The last row of the totals, without its empty first cell.
pub fn grand_total() -> Text {
  run = run_command("totals --data data")
  expect run.exit_code == 0
  copy (run.stdout.lines().last() else panic("there's a total")).trim_prefix(",")
}

// What a report or a closing prints, without its header.
pub fn sheet_rows(command: Str) -> List<Text> {
  run = run_command("{command} --data data")
  expect run.exit_code == 0
  run.stdout.lines()[1..].map(row => copy row)
}

// Leaves one stem in the period jan, and two open ones from files that repeat it.
pub fn collect_late_files() {
  list_rows("north", "mon.csv", "H1-1,pine,0.412")
  expect run_command(sync_once).exit_code == 0
  _ = sheet_rows("close --period jan")

  list_rows("north", "mon.csv", "H1-1,pine,0.9 H1-2,spruce,0.8")
  list_rows("south", "mon.csv", "H1-1,pine,0.412 S1-1,birch,0.25")
  expect run_command(sync_once).exit_code == 0
}

// Leaves a misread spruce open, and a file that repeats it still on the machine.
pub fn with_misread_spruce(scene: fn()) {
  with_machines(["north"], () => {
    list_rows("north", "mon.csv", "H1-1,pine,0.412 H1-2,spruce,8")
    expect run_command(sync_once).exit_code == 0
    list_rows("north", "tue.csv", "H1-2,spruce,8 H1-3,pine,0.6")
    scene()
  })
}

// A receipt's JSON, written without the program's help, and with no `good_rows`, as older versions
// wrote it. The rows are given as for `list_rows`.
pub fn receipt(machine: Str, file: Str, rows: Str) -> Text {
  entry = json.object().put("machine", machine).put("file", file).put("version", version_of(rows))
  entry.raw_list("stems", stems_in(rows)).finish()
}

// The same for a version with a wrong volume.
pub fn rejection(machine: Str, file: Str) -> Text {
  entry = json.object().put("machine", machine).put("file", file).put("version", version_of("?"))
  reason = "volume: must be from 0 to 10000, with at most 3 decimals, on line 2"
  entry.raw_list("stems", List<Text>()).put("rejection", reason).finish()
}

fn stems_in(rows: Str) -> List<Text> {
  rows.words().map(row => {
    [id, species, volume] = row.split(',').list() else panic("a row has three cells")
    json.object().put("id", id).put("species", species).raw("volume", volume).finish()
  })
}

pub fn receipt_name(number: Int) -> Text { "{number.zero_pad(8)}.json" }

pub fn receipt_path(number: Int) -> Text { "data/ledger/{receipt_name(number)}" }

// Runs a scene at an office whose data folder has just these receipts, and no count.
pub fn with_receipts(receipts: [Text], scene: fn()) {
  with_machines(["north"], () => {
    for at, contents in receipts { write_file(receipt_path(at + 1), contents) }
    scene()
  })
}

// With no folder, it returns every file on the disk.
pub fn files_in(folder: Str = "") -> Map<Text, List<u8>> {
  prefix = if folder.is_empty() { "" } else { "{folder}/" }
  files = main_host().edit_disk(disk => disk.files.filter((path, _) => path.starts_with(prefix)))

  // For a while, the fake disk keeps a file that was removed while open, under a name with a NUL.
  files.filter((path, _) => not path.starts_with("\u{0}"))
}

pub fn remove_folder(folder: Str) {
  main_host().edit_disk(disk => {
    disk.files.retain((path, _) => not "{path}/".starts_with("{folder}/"))
    disk.folders.retain((path, _) => not "{path}/".starts_with("{folder}/"))
  })
}

// Makes these the ledger's only files.
pub fn restore(backup: Map<Text, List<u8>>) {
  for path, _ in files_in("data/ledger") { remove_file(path) }
  for path, contents in backup { write_file(path, contents) }
}

// The command has to exit with 2, give this reason and do nothing.
pub fn expect_refusal(command: Str, reason: Str) {
  files = files_in()
  run = run_command("{command} --data data")
  expect run.exit_code == 2 and run.stdout == "" and run.stderr.contains(reason)
  expect files_in() == files
}

// Every command has to name this file and these periods, and do nothing.
pub fn expect_damage(file: Str, periods: [Str] = []) {
  listings = Peers.listings
  files = files_in("data")
  reports = ["totals", "totals --period nil", "periods", "stems"].map(name => "{name} --data data")
  changes: List<Text> = [
    sync_once,
    "close --data data --period mar",
    "correct --data data --stem H1-2 --volume 1",
    "correct --data data --stem nil --volume none",
  ]

  // Two of them come again, since a refused run mustn't make the ledger look whole.
  for command in [reports[0], sync_once] + changes + reports {
    run = run_command(command)
    expect run.exit_code == 3 and run.stdout == ""
    expect run.stderr.contains("the ledger is damaged at {file}")
    for period in periods { expect run.stderr.contains(period) }
  }

  expect Peers.listings == listings and files_in("data") == files
}
