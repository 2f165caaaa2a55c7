// Fake machines, and helpers that run the real main against them.
import codec
import json
import sha256
import server/scenarios {
  FakeResponse, PeerRequest, Peers, main_host, peer_address, run_command, write_file,
}
import ./main

with Peers = Forest {}

pub data Fetch { machine: Text, file: Text, version: Text, offset: Int, at: Moment }

// What a machine that's at work does to a file before each listing. Each adds a stem.
pub type Change =
  | grows
  | rolls       // It loses its oldest stem.
  | is_renamed  // Its name gains a +.

// A file that gains a stem at regular times, whether or not anyone asks for it.
pub data Felling {
  next: Moment,
  period: Duration,
  rolls: Bool = false,  // It also loses its oldest stem.
}

pub shared data Forest {
  files: Map<(Text, Text), Text> = Map(),  // by machine and name
  piece_size: Int = 1 << 20,  // the most bytes in one answer
  max_fetches: Int? = none,  // After this many, the link drops each request for bytes.
  fetches_per_listing: Int? = none,  // Each listing puts `max_fetches` this far ahead.
  max_listings: Int? = none,  // After this many, the link drops each request for one.
  changes: Map<Text, Change> = Map(),  // by the file's first name
  fellings: Map<(Text, Text), Felling> = Map(),  // by machine and name
  broken_files: Map<Text, Int> = Map(),  // the status that each gets, or 0 to drop the link
  listed_sizes: Map<Text, Int> = Map(),  // for files that only seem to be large
  garbles: Bool = false,  // The first byte of each answer is wrong.
  fetches: List<Fetch> = [],  // those that were answered with bytes
  listings: Int = 0,
}

pub fn version_of(contents: Str) -> Text { codec.hex(sha256.sha256(contents)) }

pub Forest is Peers {
  fn respond(edit self, request: PeerRequest) -> FakeResponse {
    @fell_trees(request.at)

    // A gateway has several machines behind it, which it tells apart by a path or a query.
    machine = request.query.get("m") else request.peer
    match request.route {
      ["GET", "files"] => @listing(machine)
      ["GET", "files", name] => @bytes(request, machine, name)
      ["GET", behind, "files"] => @listing(behind)
      ["GET", behind, "files", name] => @bytes(request, behind, name)
      else => panic("the worker only reads")
    }
  }
}

fn Forest.fell_trees(edit self, now: Moment) {
  for key, edit felling in @fellings {
    while felling.next <= now {
      edit contents = @files[key]
      contents.add("T{(felling.next.seconds() % 10_000_000).zero_pad(7)},pine,0.5\n")
      if felling.rolls { contents = contents.replace("{contents.lines()[1]}\n", "") }
      felling.next += felling.period
    }
  }
}

fn Forest.change_files(edit self) {
  var changed = Map<(Text, Text), Text>()
  for (machine, name), contents in @files {
    first_name = name.trim_chars("+")
    grown = "{contents}{first_name}-{@listings.zero_pad(3)},pine,0.5\n"
    match @changes.get(first_name) {
      none => changed[(machine, name)] = contents
      some(:grows) => changed[(machine, name)] = grown
      some(:rolls) => changed[(machine, name)] = grown.replace("{grown.lines()[1]}\n", "")
      some(:is_renamed) => changed[(machine, "{name}+")] = grown
    }
  }

  @files = changed
}

fn Forest.listing(edit self, machine: Str) -> FakeResponse {
  if @listings == @max_listings { return FakeResponse { status: 0 } }
  @listings += 1
  @change_files()
  if @fetches_per_listing is some(count) { @max_fetches = @fetches.size + count }

  var entries = List<Text>()
  for (owner, name), contents in @files {
    if owner != machine { continue }
    entry = json.object().put("name", name).put("version", version_of(contents))
    entries.push(entry.put("size", @listed_sizes.get(name) else contents.size).finish())
  }

  FakeResponse { body: json.object().raw_list("files", entries).finish() }
}

fn Forest.bytes(edit self, request: PeerRequest, machine: Text, name: Text) -> FakeResponse {
  if @broken_files.get(name) is some(status) { return FakeResponse { status } }
  if @fetches.size == @max_fetches { return FakeResponse { status: 0 } }
  contents = @files.get((machine, name)) else return FakeResponse { status: 404 }
  version = version_of(contents)

  // With a body, a slow link would drag this out for as long as the file.
  if request.header("if-match") != "\"{version}\"" { return FakeResponse { status: 412, body: "" } }

  range = request.header("range") else panic("a fetch has a range")
  offset = range.trim_prefix("bytes=").cut('-').0.to_int() else panic("a range has a start")
  expect offset < contents.size
  end = min(offset + @piece_size, contents.size)
  @fetches.push(Fetch { machine, file: name, version, offset, at: request.at })
  var body = copy contents.bytes[offset..end]
  if @garbles { body[0] ^= 1 }
  FakeResponse {
    status: 206,
    headers: [
      ("etag", "\"{version}\""),
      ("content-range", "bytes {offset}-{end - 1}/{contents.size}"),
    ],
    binary_body: body,
  }
}

// A production file of pines with these identifiers, of half a cubic meter each.
pub fn pines(ids: Str) -> Text {
  "stem,species,volume\n" + ids.words().map(id => "{id},pine,0.5\n").join("")
}

// Runs a scene at an office that has these machines.
pub fn with_machines(names: [Str], scene: fn()) {
  entries =
    names.map(name => json.object().put("name", name).put("url", peer_address(name)).finish())
  config = json.object().raw_list("machines", entries).finish()
  scenarios.run(main.main, autostart: false, files: [("machines.json", config)], scene)
}

pub const sync_forever = "sync --data data --machines machines.json"
pub const sync_once = "{sync_forever} --once"

// The last row of the totals, without its empty first cell.
pub fn grand_total() -> Text {
  run = run_command("totals --data data")
  expect run.exit_code == 0
  copy (run.stdout.lines().last() else panic("there's a total")).trim_prefix(",")
}

// What a report or a closing prints, without its header.
pub fn sheet_rows(command: Str) -> List<Text> {
  run = run_command("{command} --data data")
  expect run.exit_code == 0
  run.stdout.lines()[1..].map(row => copy row)
}

// Has a machine list a file of these rows, which have spaces between them.
pub fn list_rows(machine: Str, file: Str, rows: Str) {
  Peers.files[(machine, file)] =
    "stem,species,volume\n" + rows.words().map(row => "{row}\n").join("")
}

// Leaves one stem in the period jan, and two open ones from files that repeat it.
pub fn collect_late_files() {
  list_rows("north", "mon.csv", "H1-1,pine,0.412")
  expect run_command(sync_once).exit_code == 0
  _ = sheet_rows("close --period jan")

  list_rows("north", "mon.csv", "H1-1,pine,0.9 H1-2,spruce,0.8")
  list_rows("south", "mon.csv", "H1-1,pine,0.412 S1-1,birch,0.25")
  expect run_command(sync_once).exit_code == 0
}

pub fn files_in(folder: Str) -> Map<Text, List<u8>> {
  main_host().edit_disk(disk => disk.files.filter((path, _) => path.starts_with("{folder}/")))
}

pub fn remove_folder(folder: Str) {
  main_host().edit_disk(disk => {
    disk.files.retain((path, _) => not "{path}/".starts_with("{folder}/"))
    disk.folders.retain((path, _) => not "{path}/".starts_with("{folder}/"))
  })
}

pub fn restore(backup: Map<Text, List<u8>>) {
  remove_folder("data/ledger")
  for path, contents in backup { write_file(path, contents) }
}

// Every command has to say each of these words, and do nothing.
pub fn expect_damage(words: Str) {
  listings = Peers.listings
  files = files_in("data")
  reports = ["totals", "totals --period nil", "periods", "stems"].map(name => "{name} --data data")
  changes: List<Text> = [
    sync_once,
    "close --data data --period mar",
    "correct --data data --stem H1-2 --volume 1",
    "correct --data data --stem nil --volume none",
  ]
  for command in changes + reports {
    run = run_command(command)
    expect run.exit_code == 3 and run.stdout == "" and run.stderr.contains("the ledger is damaged")
    for word in words.words() { expect run.stderr.contains(word) }
  }

  expect Peers.listings == listings and files_in("data") == files
}
