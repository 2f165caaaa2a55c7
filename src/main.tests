// These tests run the real main on a simulated machine.
import server/scenarios { CommandResult, Peers, remove_file, run_command, write_file }
import ./forest { Forest }
import ./office {
  expect_damage, expect_refusal, files_in, receipt, rejection, sync_once, with_receipts,
}

with scenarios, Peers = Forest {}

fn two_machines() -> List<Text> {
  [
    receipt("north", "a.csv", "N1,spruce,0.5 N2,pine,1.25"),
    receipt("south", "a.csv", "S1,pine,0.001"),
  ]
}

fn monday() -> Text { receipt("north", "mon.csv", "H1-1,pine,0.412") }

test "totals adds up the receipts" {
  with_receipts(two_machines(), () => {
    expect run_command("totals --data data")
      == CommandResult { stdout: "species,stems,volume\npine,2,1.251\nspruce,1,0.500\n,3,1.751\n" }
  })
}

test "a ledger with no count opens as it is, unless it has a gap" {
  with_receipts([monday(), receipt("north", "tue.csv", "H1-2,spruce,0.8")], () => {
    expect run_command("totals --data data")
      == CommandResult { stdout: "species,stems,volume\npine,1,0.412\nspruce,1,0.800\n,2,1.212\n" }

    remove_file("data/ledger/00000001.json")
    run = run_command("totals --data data")
    expect run.exit_code == 3 and run.stdout == "" and run.stderr.contains("00000001.json")
  })
}

test "totals warns of a rejected file, and still succeeds" {
  with_receipts([monday(), rejection("north", "tue.csv")], () => {
    run = run_command("totals --data data")
    expect run.exit_code == 0 and run.stderr.contains("tue.csv")
    expect run.stdout == "species,stems,volume\npine,1,0.412\n,1,0.412\n"
  })
}

test "a rejection that was saved without its good rows still opens" {
  with_receipts([rejection("north", "mon.csv"), monday()], () => {
    write_file("data/receipt-count.json", `{"receipts":2}`)
    expect run_command("totals --data data")
      == CommandResult { stdout: "species,stems,volume\npine,1,0.412\n,1,0.412\n" }
  })
}

test "a damaged ledger gives an error, and not totals that are too low" {
  with_receipts(two_machines(), () => {
    if each(true, false) {
      remove_file("data/ledger/00000001.json")
    } else {
      write_file("data/ledger/00000001.json", two_machines()[0][..60])
    }

    run = run_command("totals --data data")
    expect run.exit_code == 3 and run.stdout == ""
    expect run.stderr.contains("the ledger is damaged at 00000001.json")
  })
}

test "a damaged ledger stops the worker, which would otherwise count its stems again" {
  with_receipts(two_machines(), () => {
    write_file("data/ledger/0000000{each(1, 2, 4)}.json", "")

    run = run_command(sync_once)
    expect run.exit_code == 3 and run.stderr.contains("the ledger is damaged")
  })
}

test "a mistyped folder isn't taken for an empty one" {
  with_receipts(two_machines(), () => {
    expect run_command(
      "{each("totals", "periods", "stems", "close --period jan")} --data dtaa"
    ).exit_code == 3
  })
}

// A folder from before there were periods.
fn with_three_machines(scene: fn()) {
  receipts: List<Text> = [
    receipt("south", "mon.csv", "S1-2,spruce,0.800 S1-1,birch,0.250"),
    receipt("north", "mon.csv", "H1-1,pine,0.412 H1-2,spruce,1.100"),
    receipt("north", "tue.csv", "H1-3,pine,0.600"),
    rejection("west", "wed.csv"),
  ]
  with_receipts(receipts, () => {
    write_file("data/receipt-count.json", `{"receipts":4}`)
    scene()
  })
}

const three_machines = """
  machine,species,stems,volume
  north,pine,2,1.012
  north,spruce,1,1.100
  north,,3,2.112
  south,birch,1,0.250
  south,spruce,1,0.800
  south,,2,1.050
  ,,5,3.162
  """

// Each command warns of the third machine's file.
fn expect_sheet(command: Str, rows: Str) {
  run = run_command("{command} --data data")
  expect run.exit_code == 0 and run.stdout == "{rows}\n"
  expect run.stderr.contains("wed.csv isn't counted")
}

test "totals can be by machine, and by nothing else" {
  with_three_machines(() => {
    expect_sheet("totals --by machine", three_machines)
    expect_refusal("totals --by {each("species", "Machine")}", "--by")
  })
}

test "close takes all of the open stems, even if there are none, and only once for each name" {
  with_three_machines(() => {
    expect_sheet("periods", "period,stems,volume\nopen,5,3.162\n,5,3.162")
    expect_sheet("close --period 2027-01", three_machines)
    expect_refusal("close --period 2027-01", "closed")
    expect_sheet("close --period 2026-late", "machine,species,stems,volume\n,,0,0.000")
    expect_sheet(
      "periods",
      "period,stems,volume\n2027-01,5,3.162\n2026-late,0,0.000\nopen,0,0.000\n,5,3.162",
    )
  })
}

test "a report can cover one period, which has to be known" {
  with_three_machines(() => {
    expect_sheet("totals --period open --by machine", three_machines)
    expect_sheet("close --period 2027-01", three_machines)
    files = files_in()

    stems = """
      stem,species,volume,machine,file,period
      S1-2,spruce,0.800,south,mon.csv,2027-01
      S1-1,birch,0.250,south,mon.csv,2027-01
      H1-1,pine,0.412,north,mon.csv,2027-01
      H1-2,spruce,1.100,north,mon.csv,2027-01
      H1-3,pine,0.600,north,tue.csv,2027-01
      """
    expect_sheet("stems --period 2027-01", stems)
    expect_sheet("stems --period open", "stem,species,volume,machine,file,period")
    expect_sheet(
      "totals --period 2027-01",
      "species,stems,volume\nbirch,1,0.250\npine,2,1.012\nspruce,2,1.900\n,5,3.162",
    )

    for command in ["totals", "totals --by machine", "stems"] {
      for name in ["2027-02", "Open", "a/b", "-a", ""] {
        expect_refusal("{command} --period={name}", "no period named {name}")
      }
    }

    expect files_in() == files
  })
}

test "a period's name that's refused changes nothing" {
  with_three_machines(() => {
    expect_sheet("close --period jan", three_machines)
    remove_file("data/receipt-count.json")
    files = files_in()
    for name in [" a/b", " {"a".repeat(41)}", " -a", "=-a", "=", " a_b", " a.b", " mär"] {
      expect_refusal("close --period{name}", "1 to 40 ASCII letters")
    }

    expect_refusal("close --period open", "isn't closed")
    expect_refusal("close --period jan", "already closed")
    expect_refusal("close", "--period")
    expect files_in() == files
  })
}

test "periods' names are compared exactly" {
  with_three_machines(() => {
    names: List<Text> = ["jan", "Jan", "Open", "0", "00", "a-", "z".repeat(40)]
    for name in names {
      expect run_command("close --data data --period {name}").exit_code == 0
    }

    rows = run_command("periods --data data").stdout.lines().map(row => copy row.cut(',').0)
    expect rows == ["period"] + names + ["open", ""]
  })
}

test "a period or a correction that only the saved count has is damage" {
  with_receipts([receipt("north", "mon.csv", "H1-1,pine,0.412 H1-2,spruce,8.0")], () => {
    write_file("data/receipt-count.json", `{"receipts":1,"periods":["2027-01"]}`)
    expect_damage("period-00000001.json", ["2027-01"])

    write_file("data/receipt-count.json", `{"receipts":1,"corrections":1}`)
    expect_damage("correction-00000001.json")
  })
}
