// Fake machines, and the files that they have. office.tests runs the real main against them.
import codec
import json
import sha256
import server/scenarios { FakeResponse, PeerRequest, Peers }

with Peers = Forest {}

pub data Fetch { machine: Text, file: Text, version: Text, offset: Int, at: Moment }

// What happens to a file as it gains a stem.
pub type Growth =
  | grows
  | rolls       // It loses its oldest stem.
  | is_renamed  // Its name gains a +.

pub type Pace =
  | before_each_listing
  | once_in(Duration)  // whether or not anyone asks for the file

// A machine's work on one file.
pub data Felling { machine: Text, file: Text, pace: Pace, growth: Growth, last: Moment }

pub shared data Forest {
  files: Map<(Text, Text), Text> = Map(),  // by machine and name
  piece_size: Int = 1 << 20,  // the most bytes in one answer
  max_fetches: Int? = none,  // After this many, the link drops each request for bytes.
  fetches_per_listing: Int? = none,  // Each listing puts `max_fetches` this far ahead.
  max_listings: Int? = none,  // After this many, the link drops each request for one.
  fellings: List<Felling> = [],
  broken_files: Map<Text, Int> = Map(),  // the status that each gets, or 0 to drop the link
  listed_sizes: Map<Text, Int> = Map(),  // for files that only seem to be large
  garbles: Bool = false,                 // The first byte of each answer is wrong.
  fetches: List<Fetch> = [],             // those that were answered with bytes
  listings: Int = 0,
}

pub fn version_of(contents: Str) -> Text { codec.hex(sha256.sha256(contents)) }

pub Forest is Peers {
  fn respond(edit self, request: PeerRequest) -> FakeResponse {
    @fell_until(request.at)

    // A gateway has several machines behind it, which it tells apart by a path or a query.
    machine = request.query.get("m") else request.peer
    match request.route {
      ["GET", "files"] => @listing(machine)
      ["GET", "files", name] => @bytes(request, machine, name)
      ["GET", behind, "files"] => @listing(behind)
      ["GET", behind, "files", name] => @bytes(request, behind, name)
      else => panic("the worker only reads")
    }
  }
}

fn Forest.fell_until(edit self, now: Moment) {
  for edit felling in @fellings {
    :once_in(period) = copy felling.pace else continue
    while felling.last + period <= now {
      felling.last += period
      felling.add_stem(edit @files, "T{(felling.last.seconds() % 10_000_000).zero_pad(7)}")
    }
  }
}

fn Forest.fell_before_listing(edit self) {
  for edit felling in @fellings {
    if felling.pace is not :before_each_listing { continue }
    felling.add_stem(edit @files, "{felling.file.trim_chars("+")}-{@listings.zero_pad(3)}")
  }
}

fn Felling.add_stem(edit self, edit files: Map<(Text, Text), Text>, id: Str) {
  key = (@machine, copy @file)
  edit contents = files[key]
  contents.add("{id},pine,0.5\n")
  match @growth {
    :grows => {}
    :rolls => contents = contents.replace("{contents.lines()[1]}\n", "")
    :is_renamed => {
      // It keeps its place in the listing.
      @file.add("+")
      files = Map.of_pairs(
        files.map((other, text) => (if other == key { (@machine, @file) } else { other }, text))
      )
    }
  }
}

fn Forest.listing(edit self, machine: Str) -> FakeResponse {
  if @listings == @max_listings { return FakeResponse { status: 0 } }
  @listings += 1
  @fell_before_listing()
  if @fetches_per_listing is some(count) { @max_fetches = @fetches.size + count }

  var entries = List<Text>()
  for (owner, name), contents in @files {
    if owner != machine { continue }
    entry = json.object().put("name", name).put("version", version_of(contents))
    entries.push(entry.put("size", @listed_sizes.get(name) else contents.size).finish())
  }

  FakeResponse { body: json.object().raw_list("files", entries).finish() }
}

fn Forest.bytes(edit self, request: PeerRequest, machine: Text, name: Text) -> FakeResponse {
  if @broken_files.get(name) is some(status) { return FakeResponse { status } }
  if @fetches.size == @max_fetches { return FakeResponse { status: 0 } }
  contents = @files.get((machine, name)) else return FakeResponse { status: 404 }
  version = version_of(contents)

  // With a body, a slow link would drag this out for as long as the file.
  if request.header("if-match") != "\"{version}\"" { return FakeResponse { status: 412, body: "" } }

  range = request.header("range") else panic("a fetch has a range")
  offset = range.trim_prefix("bytes=").cut('-').0.to_int() else panic("a range has a start")
  expect offset < contents.size
  end = min(offset + @piece_size, contents.size)
  @fetches.push(Fetch { machine, file: name, version, offset, at: request.at })
  var body = copy contents.bytes[offset..end]
  if @garbles { body[0] ^= 1 }
  FakeResponse {
    status: 206,
    headers: [
      ("etag", "\"{version}\""),
      ("content-range", "bytes {offset}-{end - 1}/{contents.size}"),
    ],
    binary_body: body,
  }
}

// A production file of pines with these identifiers, of half a cubic meter each.
pub fn pines(ids: Str) -> Text {
  "stem,species,volume\n" + ids.words().map(id => "{id},pine,0.5\n").join("")
}

// Has a machine list a file of these rows, which have spaces between them.
pub fn list_rows(machine: Str, file: Str, rows: Str) {
  Peers.files[(machine, file)] =
    "stem,species,volume\n" + rows.words().map(row => "{row}\n").join("")
}

// From now on, this file gains stems.
pub fn start_felling(machine: Str, file: Str, pace: Pace, growth: Growth = :grows) {
  Peers.fellings.push(Felling { machine, file, pace, growth, last: Clock.now() })
}
