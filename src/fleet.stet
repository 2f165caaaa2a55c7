// The office's list of machines.
import json { Json }
import settings
import system { Setting }

// The name of a machine or of one of its files, which is also its name on the office's disk.
pub type Name = Text
  where is_name(it), "must be a file name of at most 255 bytes that doesn't start with a dot"

// Hidden names are left to the temporary files of saves.
pub fn is_name(text: Str) -> Bool {
  1 <= text.size <= 255
    and not text.starts_with(".")
    and not text.chars.any(char => char is '/' | '\\' or char.is_unsafe_to_print())
}

pub data Machine { name: Name, url: Url }

data Entry { name: Name, url: Setting }

data Config { machines: List<Entry> }
  where not machines.is_empty(), "there are no machines",
    Set.of(machines.map(entry => entry.name)).size == machines.size, "a name is used twice"

Config is Json

// Has to be called inside `settings.load`.
pub fn read(file: Path) -> List<Machine> {
  settings.read_json<Config>(file).machines.map(entry => {
    url = settings.parse_url(entry.url)
      else fail settings.invalid("--machines", "the url of {entry.name} isn't http or https")
    Machine { name: entry.name, url }
  })
}
