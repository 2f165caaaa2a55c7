import sim
import system { FakeDisk }

with Fs, Disk, FileInfo, FileControl = FakeDisk.new()

const contents = "abcdefghij"

fn version_of(text: Str) -> Version { codec.hex(sha256.sha256(text)) }

fn begin(text: Str, size: Size) {
  io.make_folders("partial")
  var download = open("partial", version_of(text))
  download.append(text[..size])
}

fn expect_to_finish_from(offset: Size) {
  var download = open("partial", version_of(contents))
  expect download.confirmed == offset
  expect download.verified_contents() is none
  download.append(contents[offset..])
  expect download.verified_contents() == contents.bytes
}

test "a download resumes after the confirmed bytes, whatever follows them" {
  begin(contents, 4)
  unconfirmed = each("", "ef", "0123456789")
  Fs.files["partial/{version_of(contents)}.part"].extend(unconfirmed)
  expect_to_finish_from(4)
}

test "a download starts over if its bytes or its record are damaged" {
  begin(contents, 4)
  Fs.files["partial/{version_of(contents)}.{each("part", "json")}"].truncate(3)
  expect_to_finish_from(0)
}

test "a download starts over if its bytes or its record are gone" {
  begin(contents, 4)
  io.remove("partial/{version_of(contents)}.{each("part", "json")}")
  expect_to_finish_from(0)
}

test "after a download starts over, its old record doesn't vouch for unconfirmed bytes" {
  begin(contents, 4)
  Fs.files["partial/{version_of(contents)}.part"].truncate(3)
  _ = open("partial", version_of(contents))

  // A kill leaves bytes that were written but never synced.
  Fs.files["partial/{version_of(contents)}.part"].extend("?????")
  expect_to_finish_from(0)
}

test "bytes that rot on the disk aren't verified" {
  begin(contents, 10)
  Fs.files["partial/{version_of(contents)}.part"][2] = 'X'
  expect open("partial", version_of(contents)).verified_contents() is none
}

test "the downloads of other versions are thrown away" {
  begin(contents, 4)
  begin("an older version", 7)
  keep_only("partial", Set.of([version_of(contents)]))
  expect io.list_names("partial").size == 2
  expect_to_finish_from(4)
}

test "after a power cut, the bytes that the record confirms are all there" {
  begin(contents, 4)
  Disk.power_loss_after = each(0..14)
  is_saved = {
    var download = open("partial", version_of(contents))
    download.append("efg")
    true
  } catch _ {
    false
  }

  Disk.restart(each(0..10))

  confirmed = read_confirmed("partial", version_of(contents)) else panic("the record is damaged")
  expect confirmed == 7 or (confirmed == 4 and not is_saved)
  expect_to_finish_from(confirmed)
}
