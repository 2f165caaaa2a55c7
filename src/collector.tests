import server/scenarios {
  Peers, checkpoint, power_loss, read_file, run_command, set_peer, write_file,
}
import ./forest { Forest, pines, version_of }
import ./office { grand_total, sync_once, with_machines }

with scenarios, Peers = Forest {}

test "each machine's files are collected, kept and counted, and fetched only once" {
  with_machines(["north", "south"], () => {
    Peers.files[("north", "måndag 1.csv")] = pines("N1 N2")
    Peers.files[("south", "måndag 1.csv")] = pines("S1")
    expect run_command(sync_once).exit_code == 0
    expect grand_total() == "3,1.500"
    expect read_file("data/files/north/måndag 1.csv") == pines("N1 N2")

    expect run_command(sync_once).exit_code == 0
    expect grand_total() == "3,1.500" and Peers.fetches.size == 2
  })
}

test "a stem counts once, whether a new version, another file or another machine repeats it" {
  with_machines(["north", "south"], () => {
    Peers.files[("north", "a.csv")] = pines("N1 N2")
    _ = run_command(sync_once)

    Peers.files[("north", "a.csv")] = pines("N2 N3 N3")
    Peers.files[("north", "b.csv")] = pines("N3 N4") + "N1,spruce,9\n"
    Peers.files[("south", "c.csv")] = pines("N1 N4")
    run = run_command(sync_once)
    expect run.exit_code == 0 and run.stderr.contains("such as N1")
    expect grand_total() == "4,2.000"
  })
}

test "an unreadable file is set aside and reported until it changes" {
  with_machines(["north"], () => {
    broken = each("", pines("N1") + "N2,pine,much\n")
    Peers.files[("north", "a.csv")] = broken
    expect run_command(sync_once).stderr.contains("rejected a.csv")
    expect read_file("data/rejected/north/a.csv") == broken
    expect run_command("totals --data data").stderr.contains("a.csv isn't counted")
    expect run_command(sync_once).stderr == run_command("totals --data data").stderr
    expect grand_total() == "0,0.000"

    Peers.files[("north", "a.csv")] = pines("N1 N2")
    _ = run_command(sync_once)
    expect run_command("totals --data data").stderr == "" and grand_total() == "2,1.000"
  })
}

test "a name that can't be used is refused, and the other files are collected" {
  with_machines(["north"], () => {
    name = each("../../ledger/00000001.json", "..", "", ".hidden", "a\nb", "x".repeat(256))
    Peers.files[("north", name)] = pines("N1 N2")
    Peers.files[("north", "x".repeat(255))] = pines("N3")
    expect run_command(sync_once).exit_code == 1
    expect grand_total() == "1,0.500" and Peers.fetches.size == 1
  })
}

test "a file that would fill the office's disk is refused, and the other files are collected" {
  with_machines(["north"], () => {
    Peers.files[("north", "a.csv")] = pines("N1")
    Peers.files[("north", "camera.mp4")] = "x".repeat(1000)
    Peers.listed_sizes["camera.mp4"] = 1 << 40
    Peers.files[("north", "z.csv")] = pines("N2")
    Peers.piece_size = 100
    Peers.max_fetches = 5

    run = run_command(sync_once)
    expect Peers.fetches.map(fetch => fetch.file) == ["a.csv", "z.csv"]
    expect run.exit_code == 1 and run.stderr.contains("can't get camera.mp4")
    expect grand_total() == "2,1.000"
  })
}

test "a file that was a byte too large is collected once the limit is raised" {
  with_machines(["north"], () => {
    contents = pines("N1")
    Peers.files[("north", "a.csv")] = contents
    expect run_command("{sync_once} --max-file-size {contents.size - 1}").exit_code == 1
    expect Peers.fetches.is_empty()

    expect run_command("{sync_once} --max-file-size {contents.size}").exit_code == 0
    expect grand_total() == "1,0.500"
  })
}

test "a wrong list of machines is refused" {
  with_machines(["north"], () => {
    write_file(
      "machines.json",
      each(
        `{"machines":[]}`,
        `{"machines":[{"name":"a","url":"ftp://a"}]}`,
        `{"machines":[{"name":"a/b","url":"http://a"}]}`,
        `{"machines":[{"name":"a","url":"http://a"},{"name":"a","url":"http://b"}]}`,
      ),
    )
    expect run_command(sync_once).exit_code == 2
  })
}

// Leaves the office with the first 40 bytes of a file of 56, which hold one whole stem.
fn interrupt_download() {
  Peers.files[("north", "a.csv")] = pines("N1 N2 N3")
  Peers.piece_size = 20
  Peers.max_fetches = 2
  expect run_command(sync_once).exit_code == 1
  expect grand_total() == "0,0.000"
  Peers.max_fetches = none
}

test "an interrupted download isn't counted, and the next run resumes it" {
  with_machines(["north"], () => {
    interrupt_download()
    power_loss()
    expect run_command(sync_once).exit_code == 0
    expect Peers.fetches.map(fetch => fetch.offset) == [0, 20, 40]
    expect grand_total() == "3,1.500"
  })
}

test "a partial copy is kept while the machine's other files are collected" {
  with_machines(["north"], () => {
    interrupt_download()
    Peers.files.clear()
    Peers.files[("north", "earlier.csv")] = pines("N4")
    Peers.files[("north", "a.csv")] = pines("N1 N2 N3")
    expect run_command(sync_once).exit_code == 0 and grand_total() == "4,2.000"
    expect Peers.fetches.filter(fetch => fetch.file == "a.csv").map(fetch => fetch.offset)
      == [0, 20, 40]
  })
}

test "if the file has changed in the meantime, the partial copy is thrown away" {
  with_machines(["north"], () => {
    interrupt_download()
    changed = each(pines("N7 N8 N9"), pines("N1 N2 N3 N4"), pines("N5"))
    Peers.files[("north", "a.csv")] = changed
    expect run_command(sync_once).exit_code == 0
    expect Peers.fetches[2].offset == 0
    expect read_file("data/files/north/a.csv") == changed
    expect grand_total().starts_with("{changed.count("pine")},")
    expect read_file("data/partial/north/{version_of(pines("N1 N2 N3"))}.part") is none
  })
}

test "bytes that don't match the version are never counted" {
  with_machines(["north"], () => {
    Peers.files[("north", "a.csv")] = pines("N1 N2")
    Peers.piece_size = 20
    Peers.garbles = true
    expect run_command(sync_once).exit_code == 1
    expect grand_total() == "0,0.000" and read_file("data/rejected/north/a.csv") is none

    Peers.garbles = false
    expect run_command(sync_once).exit_code == 0 and grand_total() == "2,1.000"
  })
}

test "a file that always fails doesn't hold up the machine's others" {
  with_machines(["north"], () => {
    Peers.files[("north", "a.csv")] = pines("N1 N2")
    Peers.files[("north", "b.csv")] = pines("N3")
    status = each(0, 404, 500, 503)
    Peers.broken_files["a.csv"] = status
    expect run_command(sync_once).exit_code == 1 and grand_total() == "1,0.500"
  })
}

test "a stalled link times out, and is tried five times with growing delays" {
  with_machines(["north"], () => {
    set_peer("north", :stall)
    since = checkpoint()
    expect run_command("{sync_once} --timeout 10s").exit_code == 1

    calls = since.outgoing_calls("GET /files")
    expect calls.size == 5
    for index, longest in [2_000, 4_000, 8_000, 16_000] {
      waited = calls[index + 1].at - calls[index].at - 10_000
      expect longest / 2 <= waited <= longest + 100
    }
  })
}
