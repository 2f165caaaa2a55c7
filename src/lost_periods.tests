// A ledger that loses closed periods, or their receipts.
import server/scenarios {
  Peers, main_host, read_file, remove_file, run_command, start_command, wait, write_file,
}
import ./forest { Forest, list_rows }
import ./office {
  collect_late_files, expect_damage, files_in, receipt, remove_folder, restore, sheet_rows,
  sync_forever, sync_once, with_machines,
}

with scenarios, Peers = Forest {}

const count = "data/receipt-count.json"
const first_period = "data/ledger/period-00000001.json"
const second_period = "data/ledger/period-00000002.json"

fn close_two_months() {
  collect_late_files()
  _ = sheet_rows("close --period feb")
}

fn expect_two_months() {
  expect sheet_rows("periods") == ["jan,1,0.412", "feb,2,1.050", "open,0,0.000", ",3,1.462"]
}

test "a backup of the ledger holds the periods, and one that lacks the newest is noticed" {
  with_machines(["north", "south"], () => {
    collect_late_files()
    older = files_in("data/ledger")
    _ = sheet_rows("close --period feb")
    newer = files_in("data/ledger")

    restore(older)
    expect_damage("period-00000002.json", ["feb"])

    restore(newer)
    expect_two_months()

    remove_folder("data")
    restore(newer)
    expect_two_months()

    // With no count, it's only the period that shows the loss of the newest receipt.
    for path, contents in newer {
      if not contents.contains(`"machine"`) { continue }
      remove_file(path)
      expect_damage(path.trim_prefix("data/ledger/"))
      restore(newer)
    }
  })
}

test "every lost period is named, even if receipts are lost too" {
  with_machines(["north", "south"], () => {
    close_two_months()
    if each(false, true) {
      remove_folder("data/ledger")
    } else {
      for path in ["data/ledger/00000001.json", first_period, second_period] { remove_file(path) }
    }

    expect_damage("00000001.json", ["jan", "feb"])
  })
}

test "the loss of a ledger that had only an empty period is noticed" {
  with_machines(["north"], () => {
    expect run_command(sync_once).exit_code == 0
    _ = sheet_rows("close --period jan")
    remove_folder("data/ledger")
    expect_damage("period-00000001.json", ["jan"])
    expect not main_host().edit_disk(disk => disk.is_folder("data/ledger"))
  })
}

test "removing the count reopens the newest period's stems, but doesn't mend a gap" {
  with_machines(["north", "south"], () => {
    close_two_months()
    remove_file(count)
    if each(false, true) {
      remove_file(first_period)
      return expect_damage("period-00000001.json")
    }

    remove_file(second_period)
    expect run_command(sync_once).exit_code == 0
    expect sheet_rows("periods") == ["jan,1,0.412", "open,2,1.050", ",3,1.462"]
    _ = sheet_rows("close --period feb")
    expect_two_months()
  })
}

test "the periods of a ledger that's restored alone are guarded from its next sync or close on" {
  with_machines(["north", "south"], () => {
    close_two_months()
    if each(false, true) { remove_file(count) } else { write_file(count, `{"receipts":3}`) }
    expect run_command(each(sync_once, "close --data data --period spare")).exit_code == 0
    remove_file(second_period)
    expect_damage("period-00000002.json", ["feb"])
  })
}

test "a worker that began before a closing doesn't drop the period from the count" {
  with_machines(["north"], () => {
    worker = start_command("{sync_forever} --interval 1m")
    wait(10s)
    _ = sheet_rows("close --period jan")
    list_rows("north", "mon.csv", "H1-1,pine,0.412")
    wait(1m)
    expect sheet_rows("periods") == ["jan,0,0.000", "open,1,0.412", ",1,0.412"]

    worker.signal(:term)
    expect worker.wait_for_exit(1s) == 0
    remove_file(first_period)
    expect_damage("period-00000001.json", ["jan"])
  })
}

test "a worker ends without saving over a count that it can't read" {
  with_machines(["north"], () => {
    worker = start_command("{sync_forever} --interval 1m")
    wait(10s)
    write_file(count, "\{")
    list_rows("north", "mon.csv", "H1-1,pine,0.412")
    expect worker.wait_for_exit(2m) == 3 and read_file(count) == "\{"
  })
}

test "a period that's unreadable, or doesn't fit with the others or the count, is damage" {
  with_machines(["north", "south"], () => {
    close_two_months()
    write_file(second_period, `{"name":"other","receipts":3}`)
    expect_damage("period-00000002.json", ["feb"])

    remove_file(count)
    write_file(
      second_period,
      each(
        "",
        `{"name":"open","receipts":3}`,
        `{"name":"jan","receipts":3}`,
        `{"name":"feb","receipts":0}`,
      ),
    )
    expect_damage("period-00000002.json")
  })
}
