// A correction under kills, power cuts and a failing disk, and beside other commands.
import sim
import server/scenarios {
  Peers, check_all_or_nothing, check_concurrent, power_loss, remove_file, run_command,
  start_command,
}
import ./forest { Forest }
import ./office { receipt, sheet_rows, sync_once, with_misread_spruce }

with scenarios, Peers = Forest {}

const correct_spruce = "correct --data data --stem H1-2 --volume 0.8"
const close_jan = "close --data data --period jan"
const list_stems = "stems --data data"

test "a kill, a power cut or a failed save leaves a correction wholly made, or not at all" {
  set_time_limit(120s)
  with_misread_spruce(() => {
    if each(false, true) { remove_file("data/receipt-count.json") }
    check_all_or_nothing(correct_spruce, reads: [list_stems])
  })
}

test "a correction that an interrupted run left is made safe by the next, before it's relied on" {
  set_time_limit(120s)
  with_misread_spruce(() => {
    Peers.files.clear()  // Saving another receipt would sync the folder anyway.
    _ = simulate(() => run_command(correct_spruce))

    expect run_command(each(sync_once, close_jan, correct_spruce)).exit_code == 0
    stems = sheet_rows("stems")
    power_loss()
    expect sheet_rows("stems") == stems
  })
}

test "a correction beside a sync or a report ends as if one of them had come first" {
  set_time_limit(120s)
  with_misread_spruce(() => {
    other = each(sync_once, list_stems)
    (first, second) = each((correct_spruce, other), (other, correct_spruce))
    check_concurrent(first, second)
  })
}

test "where a correction meets a closing or another correction, one may give way" {
  set_time_limit(120s)
  with_misread_spruce(() => {
    other = each(close_jan, "correct --data data --stem {each("H1-1", "H1-2")} --volume 0.5")
    (first, second) = each((correct_spruce, other), (other, correct_spruce))
    check_concurrent(first, second, busy: ["closed nothing", "corrected nothing"])
  })
}

test "whatever fails as correct, close and sync meet, printed corrections and figures stand" {
  set_time_limit(120s)
  with_misread_spruce(() => {
    runs = simulate(() => {
      sim.set_max_delay(4s)
      started = [correct_spruce, close_jan, sync_once, list_stems].map(line => start_command(line))
      for run in started { _ = run.wait_for_exit(10m) }
      started
    })

    power_loss()
    for run in runs { expect not run.stderr().contains("damaged") }

    expect run_command(sync_once).exit_code == 0
    correction = runs[0]
    spruce = sheet_rows("totals")[1]
    expect spruce is "spruce,1,0.800" | "spruce,1,8.000"
    if not correction.stdout().is_empty() { expect spruce == "spruce,1,0.800" }
    if correction.exit_code() == 2 or correction.stderr().contains("corrected nothing") {
      expect spruce == "spruce,1,8.000"
    }

    closing = runs[1]
    totals = run_command("totals --data data --period jan --by machine")
    if closing.exit_code() == 0 { expect totals.stdout == closing.stdout() }
    if closing.stderr().contains("closed nothing") { expect totals.exit_code == 2 }
  })
}
