// A ledger that loses receipts, as it does when an older backup is restored.
import server/scenarios { Peers, main_host, read_file, remove_file, run_command, write_file }
import ./forest { Forest, grand_total, sync_once, with_machines }

with scenarios, Peers = Forest {}

fn receipt_name(number: Int) -> Text { "{number.zero_pad(8)}.json" }

fn receipt_path(number: Int) -> Text { "data/ledger/{receipt_name(number)}" }

fn remove_folder(folder: Str) {
  main_host().edit_disk(disk => {
    disk.files.retain((path, _) => not "{path}/".starts_with("{folder}/"))
    disk.folders.retain((path, _) => not "{path}/".starts_with("{folder}/"))
  })
}

// Collects two files, which the machine then deletes. Returns their receipts.
fn collect_two_days() -> List<Text> {
  for (name, row) in [("mon.csv", "H1-1,pine,0.412"), ("tue.csv", "H1-2,spruce,0.8")] {
    Peers.files[("north", name)] = "stem,species,volume\n{row}\n"
    expect run_command(sync_once).exit_code == 0
    Peers.files.clear()
  }

  [1, 2].map(number => read_file(receipt_path(number)) else panic("it was saved"))
}

fn put_back(receipts: [Text]) {
  for at, receipt in receipts { write_file(receipt_path(at + 1), receipt) }
}

// It tries twice, since a refused run mustn't make the ledger look whole.
fn expect_damage_at(name: Str) {
  listings = Peers.listings
  for command in ["totals --data data", sync_once, "totals --data data", sync_once] {
    run = run_command(command)
    expect run.exit_code == 3 and run.stdout == ""
    expect run.stderr.contains("the ledger is damaged at {name}")
  }

  expect Peers.listings == listings
}

test "the loss of the newest receipt is noticed, and putting it back mends it" {
  with_machines(["north"], () => {
    receipts = collect_two_days()
    remove_file(receipt_path(2))
    expect_damage_at("00000002.json")

    put_back(receipts)
    expect grand_total() == "2,1.212" and run_command(sync_once).exit_code == 0
  })
}

test "so is the loss of the whole ledger" {
  with_machines(["north"], () => {
    receipts = collect_two_days()
    remove_folder("data/ledger")
    expect_damage_at("00000001.json")

    // An empty one would be in the way of a backup that's moved into its place.
    expect not main_host().edit_disk(disk => disk.is_folder("data/ledger"))

    put_back(receipts)
    expect grand_total() == "2,1.212" and run_command(sync_once).exit_code == 0
  })
}

test "a ledger that's restored alone opens, and is guarded from its next sync on" {
  with_machines(["north"], () => {
    receipts = collect_two_days()
    remove_folder("data")
    put_back(receipts)
    expect grand_total() == "2,1.212"

    expect run_command(sync_once).exit_code == 0
    remove_file(receipt_path(2))
    expect_damage_at("00000002.json")
  })
}
