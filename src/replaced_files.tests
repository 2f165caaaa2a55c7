// A rejected file whose name is used again before its trees are counted.
import server/scenarios { Peers, power_loss, run_command }
import ./forest { Forest, list_rows }
import ./office {
  expect_refusal, files_in, grand_total, rejection, sheet_rows, sync_once, with_machines,
}

with scenarios, Peers = Forest {}

fn sync_rows(file: Str, rows: Str, exit_code: Int) {
  list_rows("north", file, rows)
  expect run_command(sync_once).exit_code == exit_code
}

fn warning(machine: Str, file: Str, stems: Int, earliest: Str) -> Text {
  "\"{machine}\": {file} was rejected and replaced, leaving {stems} of its stems uncounted, "
    + "starting with {earliest}\n"
}

fn expect_warnings(warnings: Str) {
  for command in ["totals", "totals --period open --by machine", "periods", "stems"] {
    run = run_command("{command} --data data")
    expect run.exit_code == 0 and run.stderr == warnings
  }
}

// Whether a receipt has this stem's identifier, species and volume.
fn is_kept(id: Str, species: Str, volume: Str) -> Bool {
  row = "\{\"id\":\"{id}\",\"species\":\"{species}\",\"volume\":{volume}"
  files_in("data/ledger").any((_, contents) => contents.contains(row))
}

test "a rejected file's trees are warned of until they're counted, from whichever file" {
  with_machines(["north"], () => {
    sync_rows("today.csv", "H1-1,pine,0.4 H1-2,pine,0.4125 H1-3,pine,0.6", exit_code: 1)
    sync_rows("today.csv", "H1-4,pine,1", exit_code: 0)
    expect_warnings(warning("north", "today.csv", 2, "H1-1"))
    closing = run_command("close --data data --period 2027-01")
    expect closing.exit_code == 0 and closing.stdout.ends_with("\n,,1,1.000\n")
    expect closing.stderr == warning("north", "today.csv", 2, "H1-1")

    sync_rows("late.csv", "H1-1,pine,0.4", exit_code: 0)
    expect grand_total() == "2,1.400"
    expect_warnings(warning("north", "today.csv", 1, "H1-3"))

    sync_rows("late.csv", "H1-1,pine,0.4 H1-3,pine,0.6", exit_code: 0)
    expect grand_total() == "3,2.000" and sheet_rows("totals --period 2027-01").last() == ",1,1.000"
    expect_warnings("")
  })
}

test "several rejections under one name give one warning, and their rows are kept" {
  with_machines(["north"], () => {
    sync_rows("today.csv", "H1-1,pine,0.4 H1-2,pine,x", exit_code: 1)
    sync_rows("today.csv", "H1-1,pine,0.4 H1-2,pine,x H1-3,pine,0.6", exit_code: 1)
    sync_rows("today.csv", "H1-5,pine,0.5 H1-6,pine,x", exit_code: 1)
    sync_rows("today.csv", "H1-7,pine,1", exit_code: 0)
    expect grand_total() == "1,1.000"
    expect_warnings(warning("north", "today.csv", 3, "H1-1"))
    expect is_kept("H1-1", "pine", "0.4") and is_kept("H1-3", "pine", "0.6")
    expect is_kept("H1-5", "pine", "0.5")
  })
}

type Number = Int where 0 <= it < 8

// What follows a stem's identifier in its row.
table Row | rest: Str                   | is_good: Bool {
  plain   | ",pine,0.5,\n"              | true
  thicker | ",birch,2,\r\n"             | true
  noted   | ",pine,0.5,\"a\nb,c,1,\"\n" | true
  misread | ",pine,0.4125,\n"           | false
  short   | ",pine\n"                   | false
  garbled | ",pi\rne,0.5,\n"            | false
}

type Rows = List<(Number, Row)> where it.size <= 4
data Version { is_north: Bool, is_first_file: Bool, rows: Rows, is_cut: Bool }
type Versions = List<Version> where it.size <= 6

fn Version.key(self) -> (Text, Text) {
  (if @is_north { "north" } else { "south" }, if @is_first_file { "a.csv" } else { "b.csv" })
}

fn Version.contents(self) -> Text {
  rows = @rows.map(((number, row)) => "H{number}{row.rest}").join("")
  "stem,species,volume,note\n{rows}{if @is_cut { "H9,pine,0.5," } else { "" }}"
}

fn Version.is_rejected(self) -> Bool { @is_cut or @rows.any(((_, row)) => not row.is_good) }

fn Version.good_rows(self) -> Rows { @rows.filter(((_, row)) => row.is_good) }

// The plain model. It's given each version that was read, in order.
fn expect_all_accounted_for(history: [Version]) {
  accepted = history.filter(version => not version.is_rejected())
  counted = Set.of(accepted.flat_map(version => version.rows.map(row => row.0)))
  expect grand_total().starts_with("{counted.size},")

  log = run_command("totals --data data").stderr
  var lines = 0
  for key in Set.of(history.map(version => version.key())) {
    versions = history.filter(version => version.key() == key)
    if versions[versions.size - 1].is_rejected() {
      expect log.contains("\"{key.0}\": {key.1} isn't counted")
      lines += 1
    }

    replaced = versions[..versions.size - 1].flat_map(version => version.good_rows())
    missing = replaced.filter(row => not counted.has(row.0))
    if missing.first() is some((earliest, _)) {
      expect log.contains(
        warning(key.0, key.1, Set.of(missing.map(row => row.0)).size, "H{earliest}")
      )
      lines += 1
    }

    for (number, row) in missing {
      cells = row.rest.trim_end().split(',').list()
      expect is_kept("H{number}", cells[1], cells[2])
    }
  }

  expect log.lines().size == lines
}

test "whatever replaces a file, each stem in its good rows is counted, or kept and warned of" (
  versions: Versions,
) {
  set_time_limit(120s)
  with_machines(["north", "south"], () => {
    var history = List<Version>()
    for version in versions {
      if Peers.files.get(version.key()) == version.contents() { continue }
      Peers.files[version.key()] = version.contents()
      history.push(version)
      _ = run_command(sync_once)
      expect_all_accounted_for(history)
    }
  })
}

test "a rejected file that keeps growing has each row saved once, and none that's counted" {
  with_machines(["north"], () => {
    var rows = "H0,pine,1"
    sync_rows("today.csv", rows, exit_code: 0)
    for number in 1..=4 {
      rows.add(" H{number},pine,1 wrong")
      sync_rows("today.csv", rows, exit_code: 1)
    }

    receipts = files_in("data/ledger").values().map(bytes => bytes.utf8_lossy()).join("")
    for number in 0..=4 { expect receipts.count("\"H{number}\"") == 1 }
  })
}

test "no kill, power cut or failed save loses a rejection's rows, or the warning of them" {
  set_time_limit(120s)
  with_machines(["north"], () => {
    sync_rows("today.csv", "H1-1,pine,0.4 wrong", exit_code: 1)
    list_rows("north", "today.csv", "wrong H1-2,pine,0.5")
    _ = simulate(() => run_command(sync_once))
    expect run_command(sync_once).exit_code == 1
    power_loss()

    sync_rows("today.csv", "H1-3,pine,1", exit_code: 0)
    expect_warnings(warning("north", "today.csv", 2, "H1-1"))
  })
}

test "a stem that's only in a rejection's saved rows is warned of, and can't be corrected" {
  with_machines(["north", "south"], () => {
    sync_rows("today.csv", "H1-1,pine,0.4 H1-2,pine,0.4125 H1-3,pine,0.6", exit_code: 1)
    sync_rows("today.csv", "H1-4,pine,1", exit_code: 0)
    list_rows("south", "late.csv", "H1-1,pine,0.4")
    expect run_command(sync_once).exit_code == 0

    expect sheet_rows("totals --by machine") == [
      "north,pine,1,1.000", "north,,1,1.000", "south,pine,1,0.400", "south,,1,0.400", ",,2,1.400",
    ]
    expect_warnings(warning("north", "today.csv", 1, "H1-3"))
    expect_refusal("correct --stem H1-3 --volume 0.6", "H1-3")
  })
}
