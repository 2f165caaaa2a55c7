import json
import server/scenarios { CommandResult, Peers, peer_address, run_command, write_file }
import ./forest { Forest, list_rows }
import ./office { files_in, sheet_rows, sync_once, with_machines }

with scenarios, Peers = Forest {}

// Returns what sync says as it refuses a machine with this address.
fn refusal_of(url: Str) -> Text {
  entry = json.object().put("name", "north").put("url", url).finish()
  write_file("machines.json", json.object().raw_list("machines", [entry]).finish())
  run = run_command(sync_once)
  expect run.exit_code == 2 and run.stdout == ""
  expect run.stderr.contains("north") and not run.stderr.contains("secret")
  run.stderr
}

test "a wrong address is refused with its real fault" {
  with_machines(["north"], () => {
    expect refusal_of("http://ann:secret@127.0.0.1:8701").contains("user name or password")
    expect refusal_of("http://127.0.0.1:87010").contains("wrong port")
    expect refusal_of("ftp://127.0.0.1:8701").contains("isn't http or https")
  })
}

// Each part of an address has right spellings, and wrong ones that get these words.
data Part { right: List<Text>, wrong: List<Text>, words: Text }

const parts: List<Part> = [
  Part {
    right: ["http://", "https://", "HTTP://"],
    wrong: ["ftp://", "htp://", "http:", "http:/", "//", ""],
    words: "isn't http or https",
  },
  Part {
    right: [""],
    wrong: ["ann@", "@", ":secret@", "ann:secret@", "ann:å secret@", "a:@secret@", "a:secret/#?@"],
    words: "user name or password",
  },
  Part {
    right: ["127.0.0.1", "[::1]", "machine"],
    wrong: ["", "999.0.0.1", "127.1", "a..b", "a b", "skördare", "a%41", "[::1", "[zz]"],
    words: "wrong host",
  },
  Part {
    right: ["", ":1", ":8701", ":65535"],
    wrong: [":", ":0", ":65536", ":87010", ":008701", ":-1", ":http", ":80:80", ":secret"],
    words: "wrong port",
  },
  Part {
    right: ["", "/", "/a:b", "/a@b", "?a=b"],
    wrong: ["/a b", "/å", "/a\\b", "/\n", "#top", "/a#", "?a b", "/../a", "/.", "/%2e%2e"],
    words: "wrong path",
  },
]

test "whichever part of an address is wrong, the message names that part" (picks: [u8; 5]) {
  with_machines(["north"], () => {
    for at, part in parts {
      var pieces = List.filled_by(5, n => parts[n].right[Int(picks[n]) % parts[n].right.size])
      pieces[at] = part.wrong[Int(picks[at]) % part.wrong.size]
      message = refusal_of(pieces.join(""))
      expect message.contains(part.words)
      expect message.contains("http or https") == (at == 0)
    }
  })
}

const names: [Str] = ["north", "south", "west"]

// Runs sync with a machine at each of these addresses.
fn sync_with(urls: [Text]) -> CommandResult {
  entries = List.filled_by(urls.size, at => {
    json.object().put("name", names[at]).put("url", urls[at]).finish()
  })

  write_file("machines.json", json.object().raw_list("machines", entries).finish())
  run_command(sync_once)
}

fn expect_clash(urls: [Text], first: Str, second: Str) {
  run = sync_with(urls)
  expect run.exit_code == 2 and run.stdout == "" and files_in("data").is_empty()
  expect run.stderr.contains("{first} and {second} have the same address")
  for part in ["127.0.0.1", "localhost", "7f00", "cab", "m=a"] {
    expect not run.stderr.lower_ascii().contains(part)
  }
}

test "two machines at one address are refused" {
  with_machines(["north"], () => {
    host = "127.0.0.1"
    expect_clash(["http://{host}:8701", "http://{host}:8701"], "north", "south")
    expect_clash(["https://{host}", "https://{host}:443/"], "north", "south")
    expect_clash(
      ["http://{host}:8701/cab", "http://{host}:8702/cab", "HTTP://{host}:8701/cab/"],
      "north",
      "west",
    )
  })
}

test "machines behind one host and port are told apart by their paths or queries" {
  with_machines(["north"], () => {
    list_rows("north", "a.csv", "H1-1,pine,0.4")
    list_rows("south", "a.csv", "S1-1,birch,0.25")
    start = peer_address("gateway") + each("/", "?m=")
    expect sync_with(["{start}north", "{start}south"]).exit_code == 0
    rows = sheet_rows("totals --by machine")
    expect rows.has("north,,1,0.400") and rows.has("south,,1,0.250")
  })
}

// Each row is one address, in all of its spellings. No two rows are the same address.
const addresses: List<List<Text>> = [
  ["http://localhost", "HTTP://LocalHost", "http://localhost:80/", "http://localhost:080"],
  ["https://localhost", "Https://LOCALHOST:443", "https://localhost/"],
  ["http://localhost:443", "http://localhost:443/"],
  ["https://localhost:80", "HTTPS://localhost:80/"],
  ["http://localhost/cab", "http://LOCALHOST:80/cab/"],
  ["http://localhost/Cab", "http://localhost/Cab/"],
  ["http://localhost/cab?m=a", "http://localhost:80/cab/?m=a"],
  ["http://localhost/cab?m=A"],
  ["http://localhost/cab?m=a/"],
  ["http://localhost?m=a", "http://localhost/?m=a"],
  ["http://127.0.0.1", "http://127.0.0.1:80"],
  ["http://[::ffff:7f00:1]", "http://[::FFFF:7F00:1]:80/"],
]

test "two machines are refused just if they have one address, however it's spelled" {
  set_time_limit(120s)
  with_machines(["north"], () => {
    row = each(0..addresses.size)
    for north in addresses[row] {
      for south in addresses[row] { expect_clash([north, south], "north", "south") }
    }

    // Nothing is listening, so a list that's accepted ends with 1.
    for north in addresses[row] {
      for south in addresses[..row].flat_map(spellings => spellings) {
        expect sync_with([north, south]).exit_code == 1
      }
    }
  })
}
