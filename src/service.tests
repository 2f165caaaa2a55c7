// These tests script a machine's bytes and timing on a simulated network.
import client
import fake_net
import test_peers { Step, with_peers }

with fake_net, Http = client.new_pool(quiet: true)

const version = "a".repeat(64)

fn send(text: Str, after_ms: Int = 0) -> Step { Step { after_ms, action: :send(copy text.bytes) } }

fn hang_up() -> Step { Step { action: :close } }

fn head(status: Int, tag: Str, range: Str, size: Int) -> Step {
  fields = "etag: \"{tag}\"\r\ncontent-range: bytes {range}\r\ncontent-length: {size}"
  send("HTTP/1.1 {status} X\r\n{fields}\r\n\r\n")
}

// Runs `ask` against a machine that answers with these steps. Returns its result and the request.
fn exchange<R: Owned>(
  steps: [Step],
  stall_timeout: Duration = 30s,
  ask: concurrent fn(Service) -> R,
) -> (R, Text) {
  service = at("http://machine:80", stall_timeout)
  var request = ""
  outcome = with_peers(
    1h,
    [test_peers.Server { port: 80 }],
    [],
    (_, received) => {
      request = test_peers.read_http_message(edit received) else return []
      copy steps
    },
    () => ask(service),
  )
  (take outcome.result else panic("the call never ended"), request)
}

// Fetches the last six bytes of a file of ten.
fn fetch_rest(steps: [Step]) -> (Piece, Text) {
  exchange(steps, service => service.fetch(ListedFile { name: "a b.csv", version, size: 10 }, 4))
}

fn list(body: Str) -> List<ListedFile>? {
  steps = test_peers.response_steps(0, 200, body)
  exchange(steps, service => some(service.list_files()) catch _ { none }).0
}

test "a fetch asks for one version, from an offset" {
  (piece, request) = fetch_rest([head(206, version, "4-9/10", 6), send("efghij")])
  expect piece.bytes == "efghij".bytes and piece.problem is none
  expect request.starts_with("GET /files/a%20b.csv ")
  expect request.contains("range: bytes=4-9\r\n") and request.contains("if-match: \"{version}\"")
}

test "a fetch asks for at most 1 MiB" {
  file = ListedFile { name: "a.csv", version, size: 5_000_000 }
  (_, request) = exchange([hang_up()], service => service.fetch(file, 10))
  expect request.contains("range: bytes=10-1048585\r\n")
}

test "bytes that came before a cut or a stall are kept" {
  var steps: List<Step> = [head(206, version, "4-9/10", 6), send("ef")]
  if each(true, false) { steps.push(hang_up()) }
  (piece, _) = fetch_rest(steps)
  expect piece.bytes == "ef".bytes and piece.problem is some(:link(_))
}

test "a trickle isn't a stall, but its request ends after a minute" {
  drips = ["e", "f", "g", "h", "i", "j"].map(byte => send(byte, after_ms: 25_000))
  (piece, _) = fetch_rest([head(206, version, "4-9/10", 6)] + drips)
  expect piece.bytes == "efg".bytes and piece.problem is none
}

test "bytes of another version or another range are never taken" {
  steps: List<Step> = each(
    [head(206, "b".repeat(64), "4-9/10", 6), send("EFGHIJ")],
    [head(206, version, "0-5/10", 6), send("abcdef")],
    [head(206, version, "40-45/50", 6), send("uvwxyz")],
    [head(206, version, "4-10/11", 7), send("efghijk")],
    [head(206, version, "4-9/10", 0)],
    [head(200, version, "4-9/10", 6), send("abcdef")],
    [send("HTTP/1.1 206 X\r\netag: \"{version}\"\r\ncontent-length: 6\r\n\r\nabcdef")],
    [send("HTTP/1.1 206 X\r\ncontent-range: bytes 4-9/10\r\ncontent-length: 6\r\n\r\nEFGHIJ")],
  )
  (piece, _) = fetch_rest(steps)
  expect piece.bytes.is_empty() and piece.problem is some(:bad_answer(_))
}

test "the status says whether the file has changed or the link is at fault" {
  status = each(404, 412, 429, 500, 503)
  body = each("", "an explanation that's longer than the range")
  problem = fetch_rest(test_peers.response_steps(0, status, body)).0.problem
  match status {
    404 | 412 => expect problem is some(:changed)
    429 | 503 => expect problem is some(:link(_))
    else => expect problem is some(:bad_answer(_))
  }
}

test "a listing is read, and refused if it's malformed" {
  entry = "\{\"name\":\"a.csv\",\"version\":\"{version}\",\"size\":10\}"
  expect list("\{\"files\":[{entry}]\}") == [ListedFile { name: "a.csv", version, size: 10 }]
  expect list("\{\"files\":[{entry},{entry}]\}") is none
  expect list("\{\"files\":[{entry.replace("10", "-1")}]\}") is none
  expect list("\{\"files\":[{entry.replace(version, "../x")}]\}") is none
  expect list("<html>") is none
}

fn listing_of(files: [ListedFile]) -> Text {
  entries = files.map(file => {
    json.object()
      .put("name", file.name)
      .put("version", file.version)
      .put("size", file.size)
      .finish()
  })

  json.object().raw_list("files", entries).finish()
}

test "a listing's entries come through as they were sent, in whatever pieces" (
  entries: Map<Text, Size>,
  piece_size: u8,
) {
  files = entries.map((name, size) => {
    ListedFile { name, version: codec.hex(sha256.sha256("{size}")), size }
  })

  body = listing_of(files)
  var steps: List<Step> = [send("HTTP/1.1 200 OK\r\ncontent-length: {body.size}\r\n\r\n")]
  for piece in body.bytes.chunks(Int(piece_size) + 1) {
    steps.push(Step { after_ms: 1, action: :send(copy piece) })
  }

  expect exchange(steps, service => some(service.list_files()) catch _ { none }).0 == files
}

test "a listing of 16 MiB comes through whole, and a longer one is refused and not cut" {
  set_time_limit(120s)
  files = List.filled_by(160_000, number => ListedFile { name: "{number}", version, size: 1 })
  body = listing_of(files)
  padded = body + " ".repeat((16 << 20) - body.size)
  is_whole = list(padded) == files
  is_refused = list(padded + " ") is none
  expect is_whole and is_refused
}

// Follows `start` with `drip` every 25 s, which is never a stall, for longer than `exchange` waits.
fn trickle(start: Str, drip: Str) -> List<Step> {
  [send(start)] + List.filled(200, send(drip, after_ms: 25_000))
}

// An answer's first bytes, and what it then repeats.
fn each_endless_answer(status: Str) -> List<Step> {
  fields = "etag: \"{version}\"\r\ncontent-range: bytes 0-999/1000"
  chunked = "HTTP/1.1 {status}\r\n{fields}\r\ntransfer-encoding: chunked\r\n\r\n"
  (start, drip) = each(
    ("HTTP/1.1 {status}\r\nx-padding: ", "x"),
    ("", "HTTP/1.1 102 Processing\r\n\r\n"),
    ("HTTP/1.1 500 X\r\ncontent-length: 1000\r\n\r\n", "x"),
    (chunked, "1\r\n \r\n"),
    ("{chunked}1;", "x"),
    ("{chunked}1\r\n \r\n0\r\nx-trailer: ", "x"),
  )
  trickle(start, drip)
}

test "however a machine drags out its answer, a fetch gives up its slot" {
  steps = each_endless_answer("206 X")
  (took, _) = exchange(steps, service => {
    began = Clock.monotonic()
    _ = service.fetch(ListedFile { name: "a.csv", version, size: 1000 }, 0)
    Clock.monotonic() - began
  })

  expect took <= 2m
}

test "however a machine drags out its listing, it ends as a broken link" {
  steps = each_endless_answer("200 OK")
  (problem, _) = exchange(steps, service => {
    _ = service.list_files() catch problem { return some(problem) }
    none
  })

  expect problem is some(:link(_))
}

test "a listing may take ten minutes, or twenty timeouts if that's longer" {
  (timeout, spaces, is_listed) =
    each((26s, 23, true), (26s, 25, false), (2m, 95, true), (2m, 97, false))
  body = `{"files":[]}`
  start = send("HTTP/1.1 200 OK\r\ncontent-length: {body.size + spaces}\r\n\r\n{body}")
  steps = [start] + List.filled(spaces, send(" ", after_ms: 25_000))
  (listed, _) = exchange(steps, timeout, service => some(service.list_files()) catch _ { none })
  expect (listed is not none) == is_listed
}

test "any request waits for HTTPS to be set up for the timeout or 25 s, whichever is less"
    with Tls = fake_net.FakeTls { hangs_per_1000: 1000 }, Http = client.new_pool(quiet: true) {
  timeout = 1s * each(1, 5, 10, 11, 20, 24, 25, 26, 30, 300)
  is_listing = each(true, false)
  service = at("https://machine:443", timeout)
  outcome = with_peers(
    1h,
    [test_peers.Server { port: 443 }],
    [],
    (_, _) => [],
    () => {
      began = Clock.monotonic()
      if is_listing {
        _ = service.list_files() catch _ { [] }
      } else {
        _ = service.fetch(ListedFile { name: "a.csv", version, size: 10 }, 0)
      }

      Clock.monotonic() - began
    },
  )

  took = outcome.result else panic("the call never ended")
  expect took >= min(timeout, 25s)
}
