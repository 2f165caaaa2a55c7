import system { FakeDisk }

with Fs, Disk, FileInfo, FileControl = FakeDisk.new()

// Each word is a file's name and a digit for its version, as in "a1 b2".
fn listing(words: Str) -> List<ListedFile> {
  words.words().map(word => ListedFile { name: word[..1], version: word[1..].repeat(64), size: 9 })
}

fn order(bookmark: Bookmark, words: Str) -> Text {
  bookmark.queue(listing(words)).map(file => file.name).join(" ")
}

test "a download that was under way goes first, unless its file has changed" {
  bookmark = Bookmark.new(listing("a1 b2 c3"), 1, got_bytes: true)
  expect order(bookmark, "n4 a1 b2 c3") == "b c n a"
  expect order(bookmark, "n4 a1 b5 c3") == "c n a b"
}

test "a file that got nothing only loses its turn if it had the link first" {
  files = "a1 b2 c3"
  expect order(Bookmark.new(listing(files), each(0, 1), got_bytes: false), files) == "b c a"
}

test "a bookmark reads back, and without a readable one the listing's order stands" {
  files = "a1 b2 c3"
  io.make_folders("north")
  expect order(load("north"), files) == "a b c"

  Bookmark.new(listing(files), 1, got_bytes: true).save("north")
  expect order(load("north"), files) == "b c a"

  Fs.files["north/bookmark.json"].truncate(5)
  expect order(load("north"), files) == "a b c"
}
