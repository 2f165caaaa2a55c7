// A download that's under way. Its folder has two files for it, both named after the version, so
// that bytes of two versions can't end up in the same one:
// - VERSION.part has the bytes, perhaps followed by some that a crash left unsynced.
// - VERSION.json says how many of them are confirmed as safely saved.
import codec
import io
import json { Json }
import sha256
import ./service { Version }

data Progress { confirmed: Size }

Progress is Json { is_saved = true }

pub type Partial { folder: Path, version: Version, file: io.File, pub readonly confirmed: Size }

// Opens the download of this version, without any bytes that weren't confirmed.
pub fn open(folder: Path, version: Version) -> Partial {
  file = io.open_to_write("{folder}/{version}.part")
  confirmed = match read_confirmed(folder, version) {
    some(size) if size <= file.size() => size
    else => {
      // The machine still has the file, so damage only costs a fresh start.
      Log.line("starting version {version} over, since its partial copy is damaged")
      save_confirmed(folder, version, 0)
      0
    }
  }

  file.resize(confirmed)
  Partial { folder, version, file, confirmed }
}

// Returns none if the record is damaged.
fn read_confirmed(folder: Path, version: Version) -> Size? {
  saved = io.read("{folder}/{version}.json") catch io.Error { reason: :missing, .. } { return 0 }
  json.try_decode<Progress>(try saved.utf8())?.confirmed
}

fn save_confirmed(folder: Path, version: Version, confirmed: Size) {
  io.save("{folder}/{version}.json", json.encode(Progress { confirmed }))
}

pub fn Partial.append(edit self, bytes: [u8]) {
  // The bytes go right after the confirmed ones, and are synced before they're confirmed.
  claim before io.File.write_at(_, at, written) { at == old @confirmed and written == bytes }
  claim before io.File.sync(_) { io.File.write_at returned _ }
  claim before save_confirmed(_, _, size) {
    io.File.sync returned _ and size == old @confirmed + bytes.size
  }

  claim if succeeds {
    save_confirmed returned _ and @confirmed == old @confirmed + bytes.size
  } else {
    @confirmed == old @confirmed
  }

  size = @confirmed + bytes.size
  @file.write_at(@confirmed, bytes)
  @file.sync()
  save_confirmed(@folder, @version, size)
  @confirmed = size
}

// Returns what's on the disk, but only if it's the whole of this version and nothing else.
pub fn Partial.verified_contents(self) -> List<u8>? {
  contents = @file.read_all()
  if codec.hex(sha256.sha256(contents)) == @version { contents } else { none }
}

// The record goes first, so that it never vouches for bytes that are gone.
pub fn discard(folder: Path, version: Str) {
  io.remove("{folder}/{version}.json")
  io.remove("{folder}/{version}.part")
}

// Throws away the downloads of every other version.
pub fn keep_only(folder: Path, versions: Set<Text>) {
  for name in io.list_names(folder) {
    version = name.strip_suffix(".part") else continue
    if not versions.has(version) { discard(folder, version) }
  }
}
