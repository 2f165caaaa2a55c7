// A download that's under way. Its folder has two files for it, both named after the version, so
// that bytes of two versions can't end up in the same one:
// - VERSION.part has the bytes, perhaps followed by some that a crash left unsynced.
// - VERSION.json says how many of them are confirmed as safely saved.
import codec
import io
import json { Json }
import sha256
import ./service { Version, is_version_of }

data Progress { confirmed: Size }

Progress is Json { is_saved = true }

pub type Partial {
  folder: Path,
  pub readonly version: Version,
  file: io.File,
  pub readonly confirmed: Size,
}
  // Its bytes are in the file of its own version.
  claim @file.name == bytes_path(@folder, @version).display()

fn bytes_path(folder: Path, version: Str) -> Path { "{folder}/{version}.part" }

fn record_path(folder: Path, version: Str) -> Path { "{folder}/{version}.json" }

// Opens the download of this version, without any bytes that weren't confirmed.
pub fn open(folder: Path, version: Version) -> Partial {
  claim if succeeds {
    result.folder.bytes == folder.bytes and result.version == version
  }

  // It resumes at the size in this version's record if that many bytes are there. Otherwise it
  // starts over, and the record says so before any byte is cut off.
  claim before read_confirmed(at, of) { at.bytes == folder.bytes and of == version }
  claim before save_confirmed(at, of, size) {
    at.bytes == folder.bytes and of == version and size == 0
  }

  claim before io.File.resize(_, size) {
    last read_confirmed returned recorded
      and if recorded is some(confirmed)
          and (any io.File.size(_) returned present { confirmed <= present }) {
            size == confirmed and save_confirmed never called
          } else {
            size == 0 and save_confirmed returned _
          }
  }

  // Whatever follows the confirmed bytes is cut off.
  claim if succeeds {
    last io.File.resize(file, size) returned _
      and file.name == result.file.name
      and size == result.confirmed
  }

  claim never uses files except [files.read, io.open_to_write, io.File.resize, save_confirmed]

  file = io.open_to_write(bytes_path(folder, version))
  confirmed = match read_confirmed(folder, version) {
    some(size) if size <= file.size() => size
    else => {
      // The machine still has the file, so damage only costs a fresh start.
      Log.line("starting version {version} over, since its partial copy is damaged")
      save_confirmed(folder, version, 0)
      0
    }
  }

  file.resize(confirmed)
  Partial { folder, version, file, confirmed }
}

// Returns none if the record is damaged.
fn read_confirmed(folder: Path, version: Version) -> Size? {
  // It reads the file that `save_confirmed` wrote, and gets back the size that was saved there.
  claim before io.read(path, _) { path.bytes == record_path(folder, version).bytes }
  claim every io.read(_, _) returned contents {
    every saved: Progress {
      if json.spells(contents, saved) { succeeds and result == saved.confirmed }
    }
  }

  // Only a record can confirm any bytes.
  claim if succeeds and result is some(confirmed) and confirmed > 0 {
    any io.read(_, _) returned contents { json.means(contents, Progress { confirmed }) }
  }

  saved = io.read(record_path(folder, version)) catch io.Error { reason: :missing, .. } { return 0 }
  json.try_decode<Progress>(try saved.utf8())?.confirmed
}

fn save_confirmed(folder: Path, version: Version, confirmed: Size) {
  // It saves this size as this version's record, and durably.
  claim before io.save(path, saved, durable) {
    path.bytes == record_path(folder, version).bytes
      and json.spells(saved, Progress { confirmed })
      and durable
  }

  claim if succeeds { io.save returned _ }
  claim never uses files except [io.save]

  io.save(record_path(folder, version), json.encode(Progress { confirmed }))
}

pub fn Partial.append(edit self, bytes: [u8]) {
  // The bytes go right after the confirmed ones, and are synced before they're confirmed.
  claim before io.File.write_at(file, at, written) {
    file.name == (old self).file.name and at == old @confirmed and written == bytes
  }

  claim before io.File.sync(file) {
    file.name == (old self).file.name and io.File.write_at returned _
  }

  claim before save_confirmed(folder, version, size) {
    io.File.sync returned _
      and size == old @confirmed + bytes.size
      and folder.bytes == (old self).folder.bytes
      and version == old @version
  }

  claim if succeeds {
    save_confirmed returned _ and @confirmed == old @confirmed + bytes.size
  } else {
    @confirmed == old @confirmed
  }

  claim never uses files except [io.File.write_at, io.File.sync, save_confirmed]

  size = @confirmed + bytes.size
  @file.write_at(@confirmed, bytes)
  @file.sync()
  save_confirmed(@folder, @version, size)
  @confirmed = size
}

// Returns what's on the disk, but only if it's the whole of this version and nothing else.
pub fn Partial.verified_contents(self) -> List<u8>? {
  claim if succeeds and result is some(contents) { is_version_of(@version, contents) }

  // Bytes that are right are never refused.
  claim if succeeds {
    any io.File.read_all(file, _) returned contents {
      file.name == @file.name and if is_version_of(@version, contents) { result == contents }
    }
  }

  contents = @file.read_all()
  if codec.hex(sha256.sha256(contents)) == @version { contents } else { none }
}

// The record goes first, so that it never vouches for bytes that are gone.
pub fn discard(folder: Path, version: Str) {
  claim before io.remove(path, _) {
    path.bytes == record_path(folder, version).bytes
      or (path.bytes == bytes_path(folder, version).bytes and io.remove returned _)
  }

  claim never uses files except [io.remove]

  io.remove(record_path(folder, version))
  io.remove(bytes_path(folder, version))
}

// Throws away the downloads of every other version.
pub fn keep_only(folder: Path, versions: Set<Text>) {
  claim before discard(at, version) { at.bytes == folder.bytes and not versions.has(version) }

  for name in io.list_names(folder) {
    version = name.strip_suffix(".part") else continue
    if not versions.has(version) { discard(folder, version) }
  }
}
