// Where a machine's link last broke, so that the next visit can go on from there. If each visit
// began at the top of the listing, a file there that keeps changing or failing could use up every
// spell of coverage. It's saved, since each spell may have a run of its own.
import io
import json { Json }
import ./service { ListedFile }

pub type Bookmark {
  resuming: Text? = none,    // the version whose bytes were coming in
  waiting: List<Text> = [],  // the names of the files that hadn't had their turn, in order
}

Bookmark is Json { is_saved = true }

// The link broke during the turn of `queue[at]`. That file only keeps its turn for the same
// version. If it got nothing, it's only to blame if it had the link first.
pub fn Bookmark.new(queue: [ListedFile], at: Size, got_bytes: Bool) -> Bookmark {
  require at < queue.size

  next = if got_bytes or at == 0 { at + 1 } else { at }
  Bookmark {
    resuming: if got_bytes { queue[at].version } else { none },
    waiting: queue[next..].map(file => file.name),
  }
}

// The order to try the files in. Those that it doesn't mention go last, as they were listed.
pub fn Bookmark.queue(self, wanted: [ListedFile]) -> List<ListedFile> {
  claim is_permutation(result, wanted)

  waiting = Set.of(@waiting)
  wanted.sorted_by(
    file => (file.version != @resuming, waiting.position(file.name) else waiting.size)
  )
}

fn path_in(folder: Path) -> Path { "{folder}/bookmark.json" }

// A damaged bookmark is taken as none, since it only decides an order.
pub fn load(folder: Path) -> Bookmark {
  saved = io.read(path_in(folder)) catch io.Error { reason: :missing, .. } { return Bookmark {} }
  json.decode_saved<Bookmark>(saved) catch _ { Bookmark {} }
}

pub fn Bookmark.save(self, folder: Path) {
  claim before io.save(path, _, _) { path.bytes == path_in(folder).bytes }
  claim never uses files except [io.save]

  io.save(path_in(folder), json.encode(self))
}
