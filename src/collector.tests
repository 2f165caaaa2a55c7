import server/scenarios { Peers, read_file, run_command, write_file }
import ./forest { Forest, grand_total, pines, sync_once, version_of, with_machines }

with scenarios, Peers = Forest {}

test "each machine's files are collected, kept and counted, and fetched only once" {
  with_machines(["north", "south"], () => {
    Peers.files[("north", "måndag 1.csv")] = pines("N1 N2")
    Peers.files[("south", "måndag 1.csv")] = pines("S1")
    expect run_command(sync_once).exit_code == 0
    expect grand_total() == "3,1.500"
    expect read_file("data/files/north/måndag 1.csv") == pines("N1 N2")

    expect run_command(sync_once).exit_code == 0
    expect grand_total() == "3,1.500" and Peers.fetches.size == 2
  })
}

test "a stem counts once, whether a new version, another file or another machine repeats it" {
  with_machines(["north", "south"], () => {
    Peers.files[("north", "a.csv")] = pines("N1 N2")
    _ = run_command(sync_once)

    Peers.files[("north", "a.csv")] = pines("N2 N3 N3")
    Peers.files[("north", "b.csv")] = pines("N3 N4") + "N1,spruce,9\n"
    Peers.files[("south", "c.csv")] = pines("N1 N4")
    run = run_command(sync_once)
    expect run.exit_code == 0 and run.stderr.contains("such as N1")
    expect grand_total() == "4,2.000"
  })
}

test "an unreadable file is set aside and reported until it changes" {
  with_machines(["north"], () => {
    broken = each("", pines("N1") + "N2,pine,much\n")
    Peers.files[("north", "a.csv")] = broken
    expect run_command(sync_once).stderr.contains("rejected a.csv")
    expect read_file("data/rejected/north/a.csv") == broken
    expect run_command("totals --data data").stderr.contains("a.csv isn't counted")
    expect run_command(sync_once).stderr == "" and grand_total() == "0,0.000"

    Peers.files[("north", "a.csv")] = pines("N1 N2")
    _ = run_command(sync_once)
    expect run_command("totals --data data").stderr == "" and grand_total() == "2,1.000"
  })
}

test "a name that can't be used is refused, and the other files are collected" {
  with_machines(["north"], () => {
    name = each("../../ledger/00000001.json", "..", "", ".hidden", "a\nb", "x".repeat(256))
    Peers.files[("north", name)] = pines("N1 N2")
    Peers.files[("north", "x".repeat(255))] = pines("N3")
    expect run_command(sync_once).exit_code == 1
    expect grand_total() == "1,0.500" and Peers.fetches.size == 1
  })
}

test "a wrong list of machines is refused" {
  with_machines(["north"], () => {
    write_file(
      "machines.json",
      each(
        `{"machines":[]}`,
        `{"machines":[{"name":"a","url":"ftp://a"}]}`,
        `{"machines":[{"name":"a/b","url":"http://a"}]}`,
        `{"machines":[{"name":"a","url":"http://a"},{"name":"a","url":"http://b"}]}`,
      ),
    )
    expect run_command(sync_once).exit_code == 2
  })
}
