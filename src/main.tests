// These tests run the real main on a simulated machine.
import server/scenarios { CommandResult, remove_file, run_command, write_file }

with scenarios

const first_receipt = """
  \{"machine":"north","file":"a.csv","version":"1","stems":[
    \{"id":"N1","species":"spruce","volume":0.5\},
    \{"id":"N2","species":"pine","volume":1.25\}]\}
  """

const second_receipt = """
  \{"machine":"south","file":"a.csv","version":"1","stems":[
    \{"id":"S1","species":"pine","volume":0.001\}]\}
  """

fn with_receipts(scene: fn()) {
  files: [(Str, [u8])] = [
    ("data/ledger/00000001.json", first_receipt),
    ("data/ledger/00000002.json", second_receipt),
  ]
  scenarios.run(main, autostart: false, files: files, scene)
}

test "totals adds up the receipts" {
  with_receipts(() => {
    expect run_command("totals --data data")
      == CommandResult { stdout: "species,stems,volume\npine,2,1.251\nspruce,1,0.500\n,3,1.751\n" }
  })
}

const monday = """
  \{"machine":"north","file":"mon.csv",
    "version":"c229361347907ece187e5db26691f79d017d1e682cb4921d16994c8c0441c1bf",
    "stems":[\{"id":"H1-1","species":"pine","volume":0.412\}]\}
  """

const tuesday = """
  \{"machine":"north","file":"tue.csv",
    "version":"5e190368e3378df397429e5c3194f4dd0e19f1816ca133a6a472773ad4a847ec",
    "stems":[\{"id":"H1-2","species":"spruce","volume":0.8\}]\}
  """

test "a ledger with no count opens as it is, unless it has a gap" {
  with_receipts(() => {
    write_file("data/ledger/00000001.json", monday)
    write_file("data/ledger/00000002.json", tuesday)
    expect run_command("totals --data data")
      == CommandResult { stdout: "species,stems,volume\npine,1,0.412\nspruce,1,0.800\n,2,1.212\n" }

    remove_file("data/ledger/00000001.json")
    run = run_command("totals --data data")
    expect run.exit_code == 3 and run.stdout == "" and run.stderr.contains("00000001.json")
  })
}

test "totals warns of a rejected file, and still succeeds" {
  with_receipts(() => {
    rejected = """
      \{"machine":"north","file":"tue.csv",
        "version":"5764a5639563c7a90790c2adc410adf4984e30db9235dc1379cb989e651ae1ab","stems":[],
        "rejection":"volume: must be from 0 to 10000, with at most 3 decimals, on line 3"\}
      """
    write_file("data/ledger/00000001.json", monday)
    write_file("data/ledger/00000002.json", rejected)
    run = run_command("totals --data data")
    expect run.exit_code == 0 and run.stderr.contains("tue.csv")
    expect run.stdout == "species,stems,volume\npine,1,0.412\n,1,0.412\n"
  })
}

test "a damaged ledger gives an error, and not totals that are too low" {
  with_receipts(() => {
    if each(true, false) {
      remove_file("data/ledger/00000001.json")
    } else {
      write_file("data/ledger/00000001.json", first_receipt[..60])
    }

    run = run_command("totals --data data")
    expect run.exit_code == 3 and run.stdout == ""
    expect run.stderr.contains("the ledger is damaged at 00000001.json")
  })
}

test "a damaged ledger stops the worker, which would otherwise count its stems again" {
  with_receipts(() => {
    write_file("machines.json", `{"machines":[{"name":"north","url":"http://north"}]}`)
    write_file("data/ledger/0000000{each(1, 2, 4)}.json", "")

    run = run_command("sync --data data --machines machines.json --once")
    expect run.exit_code == 3 and run.stderr.contains("the ledger is damaged")
  })
}

test "a mistyped folder isn't taken for an empty one" {
  with_receipts(() => { expect run_command("totals --data dtaa").exit_code == 3 })
}
