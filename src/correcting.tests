// Volumes that the office puts right.
import server/scenarios {
  CommandResult, Peers, read_file, remove_file, run_command, start_command, wait, write_file,
}
import ./forest { Forest, list_rows }
import ./office {
  collect_late_files, expect_refusal, receipt, sheet_rows, sync_forever, sync_once, with_machines,
  with_receipts,
}

with scenarios, Peers = Forest {}

// A folder from before there were corrections.
fn with_two_receipts(scene: fn()) {
  north = receipt("north", "mon.csv", "H1-1,pine,0.412 H1-2,spruce,8.000")
  south = receipt("south", "mon.csv", "S1-1,birch,0.250 S1-2,spruce,1.100")
  with_receipts([north, south], () => {
    write_file("data/receipt-count.json", `{"receipts":2}`)
    scene()
  })
}

fn expect_correction(options: Str, row: Str) {
  expect run_command("correct --data data {options}")
    == CommandResult { stdout: "stem,old_volume,new_volume\n{row}\n" }
}

test "the reports and close use a stem's latest correction" {
  with_two_receipts(() => {
    expect_correction("--stem H1-2 --volume 0.8", "H1-2,8.000,0.800")
    expect sheet_rows("totals") == ["birch,1,0.250", "pine,1,0.412", "spruce,2,1.900", ",4,2.562"]

    expect_correction("--stem H1-2 --volume 0.85", "H1-2,0.800,0.850")
    expect_correction("--stem S1-1 --volume 0", "S1-1,0.250,0.000")
    expect_refusal("correct --stem h1-1 --volume 0.5", "h1-1")
    expect_refusal("correct --stem H1-1 --volume 0.4125", "volume")
    expect sheet_rows("stems") == [
      "H1-1,pine,0.412,north,mon.csv,open", "H1-2,spruce,0.850,north,mon.csv,open",
      "S1-1,birch,0.000,south,mon.csv,open", "S1-2,spruce,1.100,south,mon.csv,open",
    ]

    expect sheet_rows("close --period 2027-01") == [
      "north,pine,1,0.412", "north,spruce,1,0.850", "north,,2,1.262", "south,birch,1,0.000",
      "south,spruce,1,1.100", "south,,2,1.100", ",,4,2.362",
    ]
  })
}

test "the identifier and volume are read as a production file's are" {
  with_two_receipts(() => {
    expect_correction("--stem ' H1-2\t' --volume '\t10000 '", "H1-2,8.000,10000.000")
    expect_correction("--stem H1-2 --volume 10000.000", "H1-2,10000.000,10000.000")

    remove_file("data/receipt-count.json")  // A refusal doesn't even bring this back.
    for volume in ["-1", "10000.001", "1e2", "0,8", "''", "NaN", "9".repeat(30)] {
      expect_refusal("correct --stem H1-2 --volume {volume}", "a volume is from 0 to 10000")
    }

    for stem in ["''", "' '", "'H1-2\n'"] {
      expect_refusal("correct --stem {stem} --volume 1", "blank")
    }

    expect_refusal("correct --stem H1-2\u{a0} --volume 1", "no counted stem")
    expect_refusal("correct --stem H1-2", "--volume")
    expect_refusal("correct --volume 1", "--stem")
  })
}

test "an identifier may look like an option or a formula, or have a comma" {
  with_machines(["north"], () => {
    list_rows("north", "mon.csv", `-1,pine,1 =A1,pine,2 "a,b",pine,3`)
    expect run_command(sync_once).exit_code == 0
    expect_correction("--stem -1 --volume 0.1", `"-1","1.000","0.100"`)
    expect_correction("--stem =A1 --volume 0.2", `"'=A1","2.000","0.200"`)
    expect_correction("--stem a,b --volume 0.3", `"a,b",3.000,0.300`)
  })
}

test "a closed period's stem keeps its volume, whether or not it was corrected before" {
  with_machines(["north", "south"], () => {
    collect_late_files()
    expect_refusal("correct --stem H1-1 --volume 0.9", "closed period jan")
    expect_correction("--stem H1-2 --volume 0.7", "H1-2,0.800,0.700")
    paid = sheet_rows("close --period feb")

    expect_refusal("correct --stem H1-1 --volume 0.9", "closed period jan")
    expect_refusal("correct --stem H1-2 --volume 0.8", "closed period feb")
    expect_correction("--stem H1-2 --volume 0.7", "H1-2,0.700,0.700")
    expect sheet_rows("totals --period feb --by machine") == paid
    expect sheet_rows("periods") == ["jan,1,0.412", "feb,2,0.950", "open,0,0.000", ",3,1.362"]
  })
}

test "a stem keeps its volume in a period that was closed before there were corrections" {
  with_two_receipts(() => {
    write_file("data/ledger/period-00000001.json", `{"name":"jan","receipts":1}`)
    expect_refusal("correct --stem H1-2 --volume 0.8", "closed period jan")
    expect_correction("--stem S1-1 --volume 0.2", "S1-1,0.250,0.200")
    expect sheet_rows("periods") == ["jan,2,8.412", "open,2,1.300", ",4,9.712"]
  })
}

test "a correction beside a running sync isn't undone by a later file or a restart" {
  with_machines(["north"], () => {
    list_rows("north", "mon.csv", "H1-1,pine,0.412 H1-2,spruce,8")
    worker = start_command("{sync_forever} --interval 1s")
    wait(5s)
    expect_correction("--stem H1-2 --volume 0.8", "H1-2,8.000,0.800")

    list_rows("north", "tue.csv", "H1-2,spruce,8 H1-3,pine,0.6")
    wait(5s)
    totals: List<Text> = ["pine,2,1.012", "spruce,1,0.800", ",3,1.812"]
    expect sheet_rows("totals") == totals

    worker.signal(:term)
    expect worker.wait_for_exit(1s) == 0 and run_command(sync_once).exit_code == 0
    expect sheet_rows("totals") == totals
    expect read_file("data/files/north/mon.csv") == Peers.files[("north", "mon.csv")]
  })
}

test "a saved correction in a closed period stands, and a period named Open isn't the open one" {
  north = receipt("north", "mon.csv", "H1-1,pine,0.412 H1-2,spruce,8.0")
  with_receipts([north, receipt("south", "mon.csv", "S1-1,birch,0.25")], () => {
    write_file("data/ledger/correction-00000001.json", `{"stem":"H1-2","volume":0.8,"receipt":1}`)
    write_file(
      "data/ledger/period-00000001.json",
      `{"name":"2027-01","receipts":1,"corrections":1}`,
    )
    write_file("data/receipt-count.json", `{"receipts":2,"periods":["2027-01"],"corrections":1}`)

    expect_refusal("correct --stem H1-2 --volume 0.9", "2027-01")
    expect_correction("--stem H1-2 --volume 0.8", "H1-2,0.800,0.800")
    expect sheet_rows("close --period Open")
      == ["south,birch,1,0.250", "south,,1,0.250", ",,1,0.250"]
    expect sheet_rows("periods") == ["2027-01,2,1.212", "Open,1,0.250", "open,0,0.000", ",3,1.462"]
  })
}
