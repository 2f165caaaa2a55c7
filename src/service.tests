// These tests script a machine's bytes and timing on a simulated network.
import client
import fake_net
import test_peers { Step, with_peers }

with fake_net, Http = client.new_pool(quiet: true)

const version = "a".repeat(64)

fn send(text: Str, after_ms: Int = 0) -> Step { Step { after_ms, action: :send(copy text.bytes) } }

fn hang_up() -> Step { Step { action: :close } }

fn head(status: Int, tag: Str, range: Str, size: Int) -> Step {
  fields = "etag: \"{tag}\"\r\ncontent-range: bytes {range}\r\ncontent-length: {size}"
  send("HTTP/1.1 {status} X\r\n{fields}\r\n\r\n")
}

// Runs `ask` against a machine that answers with these steps. Returns its result and the request.
fn exchange<R: Owned>(steps: [Step], ask: concurrent fn(Service) -> R) -> (R, Text) {
  service = at("http://machine:80", stall_timeout: 30s)
  var request = ""
  outcome = with_peers(
    1h,
    [test_peers.Server { port: 80 }],
    [],
    (_, received) => {
      request = test_peers.read_http_message(edit received) else return []
      copy steps
    },
    () => ask(service),
  )
  (take outcome.result else panic("the call never ended"), request)
}

// Fetches the last six bytes of a file of ten.
fn fetch_rest(steps: [Step]) -> (Piece, Text) {
  exchange(steps, service => service.fetch(ListedFile { name: "a b.csv", version, size: 10 }, 4))
}

fn list(body: Str) -> List<ListedFile>? {
  steps = test_peers.response_steps(0, 200, body)
  exchange(steps, service => some(service.list_files()) catch _ { none }).0
}

test "a fetch asks for one version, from an offset" {
  (piece, request) = fetch_rest([head(206, version, "4-9/10", 6), send("efghij")])
  expect piece.bytes == "efghij".bytes and piece.problem is none
  expect request.starts_with("GET /files/a%20b.csv ")
  expect request.contains("range: bytes=4-9\r\n") and request.contains("if-match: \"{version}\"")
}

test "bytes that came before a cut or a stall are kept" {
  var steps: List<Step> = [head(206, version, "4-9/10", 6), send("ef")]
  if each(true, false) { steps.push(hang_up()) }
  (piece, _) = fetch_rest(steps)
  expect piece.bytes == "ef".bytes and piece.problem is some(:link(_))
}

test "a trickle isn't a stall, but its turn ends after a minute" {
  drips = ["e", "f", "g", "h", "i", "j"].map(byte => send(byte, after_ms: 25_000))
  (piece, _) = fetch_rest([head(206, version, "4-9/10", 6)] + drips)
  expect piece.bytes == "efg".bytes and piece.problem is none
}

test "bytes of another version or another range are never taken" {
  steps: List<Step> = each(
    [head(206, "b".repeat(64), "4-9/10", 6), send("EFGHIJ")],
    [head(206, version, "0-5/10", 6), send("abcdef")],
    [head(206, version, "40-45/50", 6), send("uvwxyz")],
    [head(206, version, "4-10/11", 7), send("efghijk")],
    [head(206, version, "4-9/10", 0)],
    [head(200, version, "4-9/10", 6), send("abcdef")],
  )
  (piece, _) = fetch_rest(steps)
  expect piece.bytes.is_empty() and piece.problem is some(:bad_answer(_))
}

test "the status says whether the file has changed or the link is at fault" {
  status = each(404, 412, 429, 500, 503)
  body = each("", "an explanation that's longer than the range")
  problem = fetch_rest(test_peers.response_steps(0, status, body)).0.problem
  match status {
    404 | 412 => expect problem is some(:changed)
    429 | 503 => expect problem is some(:link(_))
    else => expect problem is some(:bad_answer(_))
  }
}

test "a listing is read, and refused if it's malformed" {
  entry = "\{\"name\":\"a.csv\",\"version\":\"{version}\",\"size\":10\}"
  expect list("\{\"files\":[{entry}]\}") == [ListedFile { name: "a.csv", version, size: 10 }]
  expect list("\{\"files\":[{entry},{entry}]\}") is none
  expect list("\{\"files\":[{entry.replace("10", "-1")}]\}") is none
  expect list("\{\"files\":[{entry.replace(version, "../x")}]\}") is none
  expect list("<html>") is none
}
