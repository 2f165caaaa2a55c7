// The office's list of machines.
import json { Json }
import settings
import system { Setting }
import web

// The name of a machine or of one of its files, which is also its name on the office's disk.
pub type Name = Text
  where is_name(it), "must be a file name of at most 255 bytes that doesn't start with a dot"

// Hidden names are left to the temporary files of saves.
pub fn is_name(text: Str) -> Bool {
  1 <= text.size <= 255
    and not text.starts_with(".")
    and not text.chars.any(char => char is '/' | '\\' or char.is_unsafe_to_print())
}

pub data Machine { name: Name, url: Url }

data Entry { name: Name, url: Setting }

data Config { machines: List<Entry> }
  where not machines.is_empty(), "there are no machines",
    Set.of(machines.map(entry => entry.name)).size == machines.size, "a name is used twice"

Config is Json

// Has to be called inside `settings.load`.
pub fn read(file: Path) -> List<Machine> {
  machines = settings.read_json<Config>(file).machines.map(entry => {
    url = usable_url(entry.url)
      else fail settings.invalid("--machines", "the url of {entry.name} {fault_of(entry.url)}")
    Machine { name: entry.name, url }
  })

  // Whichever of two such machines fetched a file first would be paid for all of its stems.
  var owners = Map<Text, Text>()
  for machine in machines {
    address = standard_spelling(machine.url)
    if owners.get(address) is some(owner) {
      fail settings.invalid(
        "--machines",
        "the machines {owner} and {machine.name} have the same address",
      )
    }

    owners[address] = machine.name
  }

  machines
}

// The one way to write a usable address, for comparing it with others.
fn standard_spelling(url: Str) -> Text {
  parts = Url.raw_parts(url) else panic("a usable address can be split")
  scheme = (parts.scheme else "").lower_ascii()
  host = (parts.host else "").lower_ascii()
  port_number = parts.port else if scheme == "https" { 443 } else { 80 }
  path = parts.path.strip_suffix("/") else parts.path
  "{scheme}://{host}:{port_number}{path}?{parts.query else ""}"
}

fn usable_url(address: Setting) -> Url? {
  url = try settings.parse_url(address)
  _ = web.site(url) catch _ { return none }
  url
}

const authority_ends = ascii_set("/?#")

// Says what's wrong with an address that was refused. It quotes none of it, since any part may turn
// out to be a password. `Url.raw_parts` won't do, because it can't split most such addresses.
fn fault_of(address: Str) -> LogLine {
  (scheme, after_scheme) = address.cut_text("://")
  rest = after_scheme else return "isn't http or https"
  if scheme.lower_ascii() is not "http" | "https" { return "isn't http or https" }

  has_user: LogLine = "has a user name or password, which isn't allowed"
  authority = rest[..(rest.find_in(authority_ends) else rest.size)]
  if authority.has('@') { return has_user }

  fault: LogLine = if not has_valid_host(authority) {
    "has a wrong host name or IP address"
  } else if not has_valid_port(authority) {
    "has a wrong port (it must be from 1 to 65535)"
  } else {
    "has a wrong path or query (look for a space, \\, #, /./, /../ or non-ASCII character)"
  }

  // A password with a slash in it reads as a port and a path.
  if rest.has('@') { "{fault}, or else {has_user}" } else { fault }
}

fn has_valid_host(authority: Str) -> Bool {
  host = if authority.starts_with("[") {
    authority[..(authority.find(']') else return false) + 1]
  } else {
    authority.cut(':').0
  }

  host.is_ascii() and Url.host_kind(host) is not none
}

fn has_valid_port(authority: Str) -> Bool {
  (_, number) = Url.split_host_port(authority) else return false
  number != 0 and not authority.ends_with(":")
}
