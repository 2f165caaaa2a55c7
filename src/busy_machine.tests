// A machine that keeps changing its files, over a link that never lasts for long.
import server/scenarios { Peers, start_command, wait }
import ./forest { Forest, grand_total, pines, sync_forever, with_machines }

with scenarios, Peers = Forest { piece_size: 40 }

test "today's growing file doesn't keep yesterday's from being collected" {
  with_machines(["north"], () => {
    Peers.files[("north", "today.csv")] = pines("T1 T2")
    Peers.files[("north", "yesterday.csv")] = pines("Y1")
    Peers.changes["today.csv"] = :grows
    Peers.fetches_per_listing = 1

    worker = start_command(sync_forever)
    wait(2m)
    expect grand_total() == "1,0.500"
    worker.signal(:kill)
  })
}
