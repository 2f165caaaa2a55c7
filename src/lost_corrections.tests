// A ledger that loses corrections, or what they depend on.
import server/scenarios { Peers, remove_file, run_command, start_command, wait, write_file }
import ./forest { Forest, list_rows }
import ./office {
  expect_damage, files_in, grand_total, receipt, remove_folder, restore, sheet_rows, sync_forever,
  sync_once, with_misread_spruce,
}

with scenarios, Peers = Forest {}

const count = "data/receipt-count.json"
const first_correction = "data/ledger/correction-00000001.json"
const second_correction = "data/ledger/correction-00000002.json"
const second_receipt = "data/ledger/00000002.json"

// Leaves two receipts, and a correction to a stem of the first.
fn with_one_correction(scene: fn()) {
  with_misread_spruce(() => {
    expect run_command(sync_once).exit_code == 0
    _ = sheet_rows("correct --stem H1-2 --volume 0.8")
    scene()
  })
}

fn correct_another() {
  expect sheet_rows("correct --stem H1-3 --volume 0.5") == ["H1-3,0.600,0.500"]
}

test "a backup of the ledger holds the corrections, and one that lacks the newest is noticed" {
  with_one_correction(() => {
    older = files_in("data/ledger")
    correct_another()
    newer = files_in("data/ledger")

    restore(older)
    expect_damage("correction-00000002.json")

    restore(newer)
    expect grand_total() == "3,1.712"

    remove_folder("data")
    restore(newer)
    expect grand_total() == "3,1.712"
  })
}

test "removing the count goes on without the newest correction, or a receipt that has none" {
  with_one_correction(() => {
    correct_another()
    for path in [count, second_correction] { remove_file(path) }
    expect grand_total() == "3,1.812"

    remove_file(second_receipt)
    expect grand_total() == "2,1.212"
    expect run_command(sync_once).exit_code == 0 and grand_total() == "3,1.812"
  })
}

test "removing the count doesn't mend a gap, a lost corrected stem or a period's lost correction" {
  with_one_correction(() => {
    correct_another()
    lost = each(first_correction, second_receipt, second_correction)
    if lost == second_correction { _ = sheet_rows("close --period jan") }
    for path in [count, lost] { remove_file(path) }
    expect_damage(lost.trim_prefix("data/ledger/"))
  })
}

test "the corrections of a ledger that's restored alone are guarded from its next sync on" {
  with_one_correction(() => {
    if each(false, true) { remove_file(count) } else { write_file(count, `{"receipts":2}`) }
    expect run_command(sync_once).exit_code == 0
    remove_file(first_correction)
    expect_damage("correction-00000001.json")
  })
}

test "a worker that began before a correction doesn't drop it from the count" {
  with_one_correction(() => {
    worker = start_command("{sync_forever} --interval 1m")
    wait(10s)
    correct_another()
    list_rows("north", "wed.csv", "H1-4,pine,1")
    wait(1m)
    expect grand_total() == "4,2.712"

    worker.signal(:term)
    expect worker.wait_for_exit(1s) == 0
    remove_file(second_correction)
    expect_damage("correction-00000002.json")
  })
}

test "a correction that's unreadable, has no stem or would change a closed period is damage" {
  with_one_correction(() => {
    _ = sheet_rows("close --period jan")
    write_file(
      second_correction,
      each(
        "",
        `{"stem":"H1-3","volume":-1,"receipt":2}`,
        `{"stem":"H1-9","volume":0.5,"receipt":2}`,
        `{"stem":"H1-3","volume":0.5,"receipt":2}`,
      ),
    )
    expect_damage("correction-00000002.json")
  })
}

test "a period that has fewer corrections than the one before it is damage" {
  with_one_correction(() => {
    _ = sheet_rows("close --period jan")
    write_file("data/ledger/period-00000002.json", `{"name":"feb","receipts":2}`)
    expect_damage("period-00000002.json")
  })
}
