// Helpers that run the real main at a simulated office, and look at its disk.
import json
import server/scenarios { Peers, main_host, peer_address, run_command, write_file }
import ./forest { Forest, list_rows }
import ./main

with Peers = Forest {}

// Runs a scene at an office that has these machines.
pub fn with_machines(names: [Str], scene: fn()) {
  entries =
    names.map(name => json.object().put("name", name).put("url", peer_address(name)).finish())
  config = json.object().raw_list("machines", entries).finish()
  scenarios.run(main.main, autostart: false, files: [("machines.json", config)], scene)
}

pub const sync_forever = "sync --data data --machines machines.json"
pub const sync_once = "{sync_forever} --once"

// The last row of the totals, without its empty first cell.
pub fn grand_total() -> Text {
  run = run_command("totals --data data")
  expect run.exit_code == 0
  copy (run.stdout.lines().last() else panic("there's a total")).trim_prefix(",")
}

// What a report or a closing prints, without its header.
pub fn sheet_rows(command: Str) -> List<Text> {
  run = run_command("{command} --data data")
  expect run.exit_code == 0
  run.stdout.lines()[1..].map(row => copy row)
}

// Leaves one stem in the period jan, and two open ones from files that repeat it.
pub fn collect_late_files() {
  list_rows("north", "mon.csv", "H1-1,pine,0.412")
  expect run_command(sync_once).exit_code == 0
  _ = sheet_rows("close --period jan")

  list_rows("north", "mon.csv", "H1-1,pine,0.9 H1-2,spruce,0.8")
  list_rows("south", "mon.csv", "H1-1,pine,0.412 S1-1,birch,0.25")
  expect run_command(sync_once).exit_code == 0
}

pub fn files_in(folder: Str) -> Map<Text, List<u8>> {
  main_host().edit_disk(disk => disk.files.filter((path, _) => path.starts_with("{folder}/")))
}

pub fn remove_folder(folder: Str) {
  main_host().edit_disk(disk => {
    disk.files.retain((path, _) => not "{path}/".starts_with("{folder}/"))
    disk.folders.retain((path, _) => not "{path}/".starts_with("{folder}/"))
  })
}

pub fn restore(backup: Map<Text, List<u8>>) {
  remove_folder("data/ledger")
  for path, contents in backup { write_file(path, contents) }
}

// Every command has to say each of these words, and do nothing.
pub fn expect_damage(words: Str) {
  listings = Peers.listings
  files = files_in("data")
  reports = ["totals", "totals --period nil", "periods", "stems"].map(name => "{name} --data data")
  changes: List<Text> = [
    sync_once,
    "close --data data --period mar",
    "correct --data data --stem H1-2 --volume 1",
    "correct --data data --stem nil --volume none",
  ]
  for command in changes + reports {
    run = run_command(command)
    expect run.exit_code == 3 and run.stdout == "" and run.stderr.contains("the ledger is damaged")
    for word in words.words() { expect run.stderr.contains(word) }
  }

  expect Peers.listings == listings and files_in("data") == files
}
