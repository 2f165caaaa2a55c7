// These tests run the real main on a simulated machine.
import server/scenarios { CommandResult, remove_file, run_command, write_file }

with scenarios

const first_receipt = """
  \{"machine":"north","file":"a.csv","version":"1","stems":[
    \{"id":"N1","species":"spruce","volume":0.5\},
    \{"id":"N2","species":"pine","volume":1.25\}]\}
  """

const second_receipt = """
  \{"machine":"south","file":"a.csv","version":"1","stems":[
    \{"id":"S1","species":"pine","volume":0.001\}]\}
  """

fn with_receipts(scene: fn()) {
  files: [(Str, [u8])] = [
    ("data/ledger/00000001.json", first_receipt),
    ("data/ledger/00000002.json", second_receipt),
  ]
  scenarios.run(main, autostart: false, files: files, scene)
}

test "totals adds up the receipts" {
  with_receipts(() => {
    expect run_command("totals --data data")
      == CommandResult { stdout: "species,stems,volume\npine,2,1.251\nspruce,1,0.500\n,3,1.751\n" }
  })
}

test "a damaged ledger gives an error, and not totals that are too low" {
  with_receipts(() => {
    if each(true, false) {
      remove_file("data/ledger/00000001.json")
    } else {
      write_file("data/ledger/00000001.json", first_receipt[..60])
    }

    run = run_command("totals --data data")
    expect run.exit_code == 3 and run.stdout == ""
    expect run.stderr.contains("the ledger is damaged at 00000001.json")
  })
}

test "a damaged ledger stops the worker, which would otherwise count its stems again" {
  with_receipts(() => {
    write_file("machines.json", `{"machines":[{"name":"north","url":"http://north"}]}`)
    write_file("data/ledger/0000000{each(1, 2, 4)}.json", "")

    run = run_command("sync --data data --machines machines.json --once")
    expect run.exit_code == 3 and run.stderr.contains("the ledger is damaged")
  })
}

test "a mistyped folder isn't taken for an empty one" {
  with_receipts(() => { expect run_command("totals --data dtaa").exit_code == 3 })
}
