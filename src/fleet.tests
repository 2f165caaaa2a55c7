import json
import server/scenarios { run_command, write_file }
import ./forest { sync_once, with_machines }

with scenarios

// Returns what sync says as it refuses a machine with this address.
fn refusal_of(url: Str) -> Text {
  entry = json.object().put("name", "north").put("url", url).finish()
  write_file("machines.json", json.object().raw_list("machines", [entry]).finish())
  run = run_command(sync_once)
  expect run.exit_code == 2 and run.stdout == ""
  expect run.stderr.contains("north") and not run.stderr.contains("secret")
  run.stderr
}

test "a wrong address is refused with its real fault" {
  with_machines(["north"], () => {
    expect refusal_of("http://ann:secret@127.0.0.1:8701").contains("user name or password")
    expect refusal_of("http://127.0.0.1:87010").contains("wrong port")
    expect refusal_of("ftp://127.0.0.1:8701").contains("isn't http or https")
  })
}
