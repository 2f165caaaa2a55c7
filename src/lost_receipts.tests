// A ledger that loses receipts, as it does when an older backup is restored.
import server/scenarios {
  Peers, main_host, power_loss, remove_file, run_command, start_command, wait, write_file,
}
import ./forest { Forest, pines }
import ./office {
  expect_damage, files_in, grand_total, receipt, receipt_name, receipt_path, remove_folder, restore,
  sync_forever, sync_once, with_machines,
}

with scenarios, Peers = Forest {}

// The ledger has to have just this many receipts.
fn back_up(receipts: Size) -> Map<Text, List<u8>> {
  backup = files_in("data/ledger")
  expect backup.keys().sorted() == List.filled_by(receipts, at => receipt_path(at + 1))
  backup
}

// Collects two files, which the machine then deletes. Returns a backup of the ledger.
fn collect_two_days() -> Map<Text, List<u8>> {
  for (name, row) in [("mon.csv", "H1-1,pine,0.412"), ("tue.csv", "H1-2,spruce,0.8")] {
    Peers.files[("north", name)] = "stem,species,volume\n{row}\n"
    expect run_command(sync_once).exit_code == 0
    Peers.files.clear()
  }

  back_up(receipts: 2)
}

test "the loss of the newest receipt is noticed, and putting it back mends it" {
  with_machines(["north"], () => {
    backup = collect_two_days()
    remove_file(receipt_path(2))
    expect_damage("00000002.json")

    restore(backup)
    expect grand_total() == "2,1.212" and run_command(sync_once).exit_code == 0
  })
}

test "the loss of the whole ledger is noticed, and putting it back mends it" {
  with_machines(["north"], () => {
    backup = collect_two_days()
    remove_folder("data/ledger")
    expect_damage("00000001.json")

    // An empty one would be in the way of a backup that's moved into its place.
    expect not main_host().edit_disk(disk => disk.is_folder("data/ledger"))

    restore(backup)
    expect grand_total() == "2,1.212" and run_command(sync_once).exit_code == 0
  })
}

test "a ledger that's restored alone opens, and is guarded from its next sync on" {
  with_machines(["north"], () => {
    backup = collect_two_days()
    remove_folder("data")
    restore(backup)
    expect grand_total() == "2,1.212"

    expect run_command(sync_once).exit_code == 0
    remove_file(receipt_path(2))
    expect_damage("00000002.json")
  })
}

test "removing the count is how to go on without the lost receipts" {
  with_machines(["north"], () => {
    _ = collect_two_days()
    is_all_lost = each(false, true)
    if is_all_lost { remove_folder("data/ledger") } else { remove_file(receipt_path(2)) }
    remove_file("data/receipt-count.json")

    Peers.files[("north", "wed.csv")] = pines("H1-3")
    expect run_command(sync_once).exit_code == 0
    expect grand_total() == if is_all_lost { "1,0.500" } else { "2,0.912" }
  })
}

test "a count that can't be read isn't taken for none" {
  with_machines(["north"], () => {
    _ = collect_two_days()
    write_file("data/receipt-count.json", each("", `{}`, `{"receipts":-1}`))
    expect_damage("receipt-count.json")
  })
}

// A file that a machine has for one day, and whether its receipt is lost later.
data File { is_north: Bool, is_readable: Bool, is_lost: Bool }
type Files = List<File> where it.size <= 2
data Day { files: Files, begins_with_ledger_alone: Bool, ends_in_power_cut: Bool }
type Days = List<Day> where 1 <= it.size <= 3

test "however a ledger grew, it gives the same totals or names the first receipt that it lost" (
  days: Days,
) {
  set_time_limit(120s)
  with_machines(["north", "south"], () => {
    var backup = Map<Text, List<u8>>()
    for day in days {
      if day.begins_with_ledger_alone {
        remove_folder("data")
        restore(backup)
      }

      Peers.files.clear()
      for at, file in day.files {
        id = "s{backup.size + at}"
        machine = if file.is_north { "north" } else { "south" }
        Peers.files[(machine, id)] = if file.is_readable { pines(id) } else { "no header\n" }
      }

      if day.ends_in_power_cut {
        _ = start_command(sync_forever)
        wait(10s)
        power_loss()
      } else {
        _ = run_command(sync_once)
      }

      backup = back_up(receipts: backup.size + day.files.size)
    }

    files = days.flat_map(day => day.files)
    for at, file in files {
      if file.is_lost { remove_file(receipt_path(at + 1)) }
    }

    if files.find_where(file => file.is_lost) is some(at) { expect_damage(receipt_name(at + 1)) }

    restore(backup)
    expect grand_total().starts_with("{files.count(file => file.is_readable)},")
  })
}
