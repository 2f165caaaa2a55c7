import system { FakeDisk }
import tasks
import ./production { Stem }
import ./tally { Total }

with Fs, Disk, FileInfo, FileControl = FakeDisk.new()

fn receipt(machine: Str, version: Str, ids: [Str]) -> Receipt {
  stems = ids.map(id => Stem { id, species: "pine", volume: 1 })
  Receipt { machine, file: "a.csv", version, stems }
}

test "what was recorded is known after a restart" {
  with Books = open("data"), RecordingLock = semaphore.Semaphore.new(1) {
    _ = record("data", receipt("north", "v1", ["a", "b"]))
  }

  with Books = open("data"), RecordingLock = semaphore.Semaphore.new(1) {
    expect Books.has("north", "a.csv", "v1")
    expect not Books.has("north", "a.csv", "v2") and not Books.has("south", "a.csv", "v1")
    expect record("data", receipt("north", "v2", ["a", "b", "c"])).stems.size == 1
  }

  expect loading.load("data").total() == Total { stems: 3, volume: 3 }
}

test "machines that record the same stem at once, on a failing disk, save it once" {
  with Books = open("data"), RecordingLock = semaphore.Semaphore.new(1) {
    saved = simulate(() => tasks.map(["x", "y", "z"], machine => {
      _ = record("data", receipt(machine, "v1", ["shared", machine])) catch _ { return none }
      some("{machine}")
    }))

    ledger = loading.load("data")
    for machine in saved.filter_map(name => name) {
      expect ledger.tally.counted.has(machine) and ledger.tally.counted.has("shared")
    }

    expect Fs.files.count((name, bytes) => not name.contains("/.") and bytes.contains("shared"))
      <= 1
  }
}
