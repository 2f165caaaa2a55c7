// The client for the web service on a machine. README.md describes the protocol.
import codec
import json { Json }
import sha256
import web

// The SHA-256 of a file's contents.
pub type Version = Text
  where it.size == 64 and it.bytes.all(c => c is '0'..='9' | 'a'..='f'),
    "must be a SHA-256 in lower-case hex"

// Whether these bytes are the whole of this version, by the standard's definition of SHA-256.
pub spec fn is_version_of(version: Version, contents: [u8]) -> Bool {
  version == codec.hex_of(sha256.sha256_of(contents))
}

pub data ListedFile { name: Text, version: Version, size: Size }

// The JSON that answers `GET /files`.
data ListingBody { files: List<ListedFile> }
  where Set.of(files.map(file => file.name)).size == files.size, "a name is listed twice"

ListingBody is Json

pub type Problem =
  | link(Text)  // The machine can't be reached for now, whatever it's asked.
  | changed     // The file is gone, or is no longer the version that was asked for.
  | too_large(Size)
  | bad_answer(Text)

pub Problem is Shown {
  fn text(self) -> LogLine {
    match self {
      :link(reason) => "the link failed: {reason}"
      :changed => "the file has changed on the machine"
      :too_large(size) => "its {size} bytes are more than --max-file-size"
      :bad_answer(reason) => "the machine's answer is wrong: {reason}"
    }
  }
}

// The bytes that one request got. They're good even if a problem cut the request short.
pub data Piece { bytes: List<u8>, problem: Problem? }

// One request ends after this many bytes or this much time, whichever comes first, so that its
// bytes can be saved and another machine can have the slot.
const max_piece_size = 1 << 20
const max_piece_time = 1m

// A listing can't be resumed, so it gets long enough for a slow link. Without any limit, one that
// trickles forever would keep a single run from ending, and its lock would keep out the next.
fn max_listing_time(stall_timeout: Duration) -> Duration { max(10m, stall_timeout * 20) }

pub type Service { api: web.Client, listing_time: Duration }

// `stall_timeout` limits each silence and not the whole call, so a slow link still gets through.
pub fn at(url: Url, stall_timeout: Duration) -> Service {
  // Without this, a TLS handshake would get only 10 s. The client allows it 25 s at most.
  network = web.Network { connect_timeout: stall_timeout }
  Service {
    api: web.Client { site: web.site(url), timeout: stall_timeout, network },
    listing_time: max_listing_time(stall_timeout),
  }
}

pub fn Service.list_files(self, time_limit: Duration = forever) -> List<ListedFile> fails Problem {
  // It returns just the entries that the machine's answer has, as they are there.
  claim if succeeds {
    last Service.read_listing(_, _) returned body and any listing: ListingBody {
      json.means(json.unmarked(body), listing) and result == listing.files
    }
  }

  body = @read_listing(min(time_limit, @listing_time))
  listing = json.decode<ListingBody>(body) catch e { fail Problem.bad_answer("{e}") }
  listing.files
}

fn Service.read_listing(self, time_limit: Duration) -> List<u8> fails Problem {
  // It reads the answer to its end.
  claim if succeeds { last web.Call.next returned false }

  var body = List<u8>(), chunk = List<u8>()
  {
    var call = @api.open("/files", web.Request {}, time_limit)
    while call.next(edit chunk) { body.extend(chunk) }
  } catch result {
    fail problem_of(result)
  }

  body
}

// Fetches the next bytes of this version of the file.
pub fn Service.fetch(self, file: ListedFile, offset: Size) -> Piece {
  require offset < file.size

  var bytes = List<u8>()
  @receive(file, offset, edit bytes) catch e {
    problem = match e {
      Problem(problem) => problem
      web.SendResult(result) if result.status() is some(404 | 412) => Problem.changed
      web.SendResult(result) => problem_of(result)
    }

    return Piece { bytes, problem }
  }

  Piece { bytes, problem: none }
}

fn Service.receive(self, file: ListedFile, offset: Size, edit bytes: List<u8>) {
  wanted = min(file.size - offset, max_piece_size)
  range = "bytes={offset}-{offset + wanted - 1}"
  tag = "\"{file.version}\""
  request = web.Request { headers: [("range", range), ("if-match", tag)], max_body: wanted }

  var call = @api.open("/files/{file.name}", request), chunk = List<u8>()
  if call.response.header("etag") != tag or not starts_at(call.response, offset) {
    fail Problem.bad_answer("it isn't the version and range that were asked for")
  }

  deadline = Clock.monotonic() + max_piece_time
  while Clock.monotonic() < deadline and call.next(edit chunk) { bytes.extend(chunk) }
  if bytes.is_empty() { fail Problem.bad_answer("it has no bytes") }
}

fn starts_at(response: web.Response, offset: Size) -> Bool {
  range = response.header("content-range") else return false
  response.status == 206 and range.starts_with("bytes {offset}-")
}

fn problem_of(result: web.SendResult) -> Problem {
  // A machine or a gateway that's busy should be left alone for a while.
  if result.status() is some(429 | 502..=504) { return :link(result.describe()) }

  match result {
    :response(_) | :too_large(_, _) | :invalid(_) => :bad_answer(result.describe())
    :truncated(_, _) | :not_sent(_) | :lost(_) | :timed_out | :canceled(_) =>
      :link(result.describe())
  }
}
