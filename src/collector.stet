// Brings the office up to date with one machine.
import io
import semaphore
import tasks
import ./bookmark { Bookmark }
import ./fleet
import ./ledger { Books, Receipt }
import ./partial
import ./production
import ./service { ListedFile, Problem, Service, is_version_of }
import ./tally { News, Total }

// A machine holds a slot for one request, and then goes to the back of the line. Listings need
// none, so a machine that's out of reach never takes one.
pub shared port DownloadSlots = semaphore.Semaphore

pub type Collector { data: Path, pub readonly machine: Text, service: Service, max_file_size: Size }

// How one attempt to collect all of a machine's files went.
pub data Visit {
  has_failed_machine: Bool = false,  // It couldn't be reached or listed, which ended the visit.
  has_failed_file: Bool = false,
  wanted: Set<ListedFile>? = none,    // the files with no receipt, if it could be listed
  advanced: Set<ListedFile> = Set(),  // those that it saved new bytes of
}

pub fn Visit.is_complete(self) -> Bool { not @has_failed_machine and not @has_failed_file }

// The worker was told to stop, and what it had received is saved.
pub data Stopped {}

// A stop ends a file's turn as a broken link does, whether or not a request is under way.
const cut_by_stop = Problem.link("the worker is stopping")

// A claim can name this, and not the call that it makes.
fn is_stopping() -> Bool { tasks.is_canceled() }

pub fn Collector.new(
  data: Path,
  machine: Str,
  take service: Service,
  max_file_size: Size,
) -> Collector {
  Collector { data, machine, service, max_file_size }
}

fn Collector.partial_folder(self) -> Path { "{@data}/partial/{@machine}" }

// Trouble with the machine is logged and returned. It only fails for trouble at the office,
// or a stop. A stop ends the waits for the network, but never work on the disk.
// If the machine can be listed, that replaces `listed`, however the visit ends.
pub fn Collector.visit(self, edit listed: List<ListedFile>) -> Visit {
  // A visit is only called complete if each listed file had a receipt already, or got one.
  claim if succeeds and result.is_complete() {
    last Service.list_files(_) returned files and listed == files and every file in files {
      Books.has(@machine, file.name, file.version) returned true
        or Collector.collect(_, file, _) returned _
    }
  }

  // No partial copy of a file that's still wanted is cleared away.
  claim before partial.keep_only(_, kept) {
    any Collector.uncollected(_, _) returned wanted {
      every file in wanted { kept.has(file.version) }
    }
  }

  listed = @service.list_files() catch problem {
    if is_stopping() { fail Stopped {} }
    Log.line("{@machine}: can't list its files: {problem}")
    return Visit { has_failed_machine: true }
  }

  wanted = @uncollected(listed)
  queue = tasks.uncanceled(forever, () => {
    io.make_folders(@partial_folder())
    partial.keep_only(@partial_folder(), Set.of(wanted.map(file => "{file.version}")))
    bookmark.load(@partial_folder()).queue(wanted)
  })

  var visit = Visit { wanted: Set.of(wanted) }
  for at, file in queue {
    invariant visit.has_failed_file
      or every done in queue[..at] { Collector.collect(_, done, _) returned _ }

    @collect(file, edit visit) catch Problem(problem) {
      if problem is :link(_) {
        place = Bookmark.new(queue, at, got_bytes: visit.advanced.has(file))
        tasks.uncanceled(forever, () => place.save(@partial_folder()))
      }

      if is_stopping() { fail Stopped {} }
      Log.line("{@machine}: can't get {file.name}: {problem}")
      if problem is :link(_) { return Visit { ..visit, has_failed_machine: true } }
      visit.has_failed_file = true
    }
  }

  visit
}

// Logs each of these files that was rejected. Returns true only if all of them were counted.
pub fn Collector.report_rejected(self, listed: [ListedFile]) -> Bool {
  claim if result {
    every file in listed {
      Books.outcome(@machine, file.name, file.version) returned :counted
    }
  }

  var is_counted = true
  for file in listed {
    outcome = Books.outcome(@machine, file.name, file.version)
    if outcome is not :counted { is_counted = false }
    if outcome is :rejected(reason) { Log.line("{@machine}: {file.name} isn't counted: {reason}") }
  }

  is_counted
}

fn Collector.uncollected(self, listed: [ListedFile]) -> List<ListedFile> {
  claim every file in listed {
    result.has(file) or Books.has(@machine, file.name, file.version) returned true
  }

  listed.filter(file => not Books.has(@machine, file.name, file.version))
}

fn Collector.collect(self, file: ListedFile, edit visit: Visit) {
  // It only returns once the file has a receipt.
  claim if succeeds { Collector.count(_, file, _) returned _ }

  // No file is begun after a stop, even one that needs no request.
  claim before partial.open(_, _) { last is_stopping returned false }

  if is_stopping() { fail cut_by_stop }
  if not fleet.is_name(file.name) { fail Problem.bad_answer("that can't be a file's name") }
  if file.size > @max_file_size { fail Problem.too_large(file.size) }

  var download = tasks.uncanceled(forever, () => partial.open(@partial_folder(), file.version))
  while download.confirmed < file.size { @fetch_piece(file, edit download, edit visit) }

  tasks.uncanceled(forever, () => @finish(file, download))
}

fn Collector.fetch_piece(
  self,
  file: ListedFile,
  edit download: partial.Partial,
  edit visit: Visit,
) {
  proved require download.version == file.version and download.confirmed < file.size
  proved require file.size <= @max_file_size

  // It asks once for this version, from where the confirmed bytes end.
  claim Service.fetch.calls.size <= 1
  claim if succeeds { Service.fetch returned _ }
  claim before Service.fetch(_, asked, offset) {
    asked == file and offset == old download.confirmed
  }

  // The bytes that come are added once, even if the request was stopped or cut short, and no
  // others.
  claim partial.Partial.append.calls.size <= 1
  claim before partial.Partial.append(_, bytes) {
    any Service.fetch(_, _, _) returned piece { bytes == piece.bytes }
  }

  claim every Service.fetch(_, _, _) returned piece {
    download.confirmed == old download.confirmed + piece.bytes.size or fails io.Error
  }

  // Trouble with the machine only ends a download that still lacks bytes.
  claim if fails Problem(_) { download.confirmed < file.size }

  piece = semaphore.with_permit(
    DownloadSlots,
    () => @service.fetch(file, download.confirmed),
  ) catch _ {
    fail cut_by_stop
  }

  if not piece.bytes.is_empty() {
    tasks.uncanceled(forever, () => download.append(piece.bytes))
    visit.advanced.add(file)
  }

  if piece.problem is some(problem) and download.confirmed < file.size { fail problem }
}

fn Collector.finish(self, file: ListedFile, download: partial.Partial) {
  proved require download.version == file.version and file.size <= @max_file_size

  // Only verified bytes are counted, and they're only thrown away once that's done.
  claim before Collector.count(_, _, counted) {
    last partial.Partial.verified_contents returned some(verified) and counted == verified
  }

  claim before partial.discard(_, _) {
    Collector.count returned _ or partial.Partial.verified_contents returned none
  }

  claim if succeeds { Collector.count(_, file, _) returned _ }

  contents = download.verified_contents() else {
    partial.discard(@partial_folder(), file.version)
    fail Problem.bad_answer("its bytes don't match its version")
  }

  @count(file, contents)
  partial.discard(@partial_folder(), file.version)
}

fn Collector.count(self, file: ListedFile, contents: [u8]) {
  // The receipt names this machine and file, and the version whose checksum these bytes have.
  proved require is_version_of(file.version, contents)
  claim before ledger.record(data, recorded) {
    data.bytes == @data.bytes
      and recorded.machine == @machine
      and recorded.file == file.name
      and recorded.version == file.version
  }

  // The copy is saved first, since a file that has a receipt is never fetched again.
  claim before ledger.record(_, _) { Collector.save_copy(_, _, _, contents) returned _ }

  // The ledger gets the stems that were read from these bytes, and no others.
  claim before production.parse(parsed) { parsed == contents }
  claim before production.good_rows(parsed) { parsed == contents }
  claim before ledger.record(_, recorded) {
    if recorded.rejection is none {
      last production.parse(_) returned parsed and recorded.stems == parsed
    } else {
      production.parse failed
        and recorded.stems.is_empty()
        and last production.good_rows(_) returned rows
        and recorded.good_rows == rows
    }
  }

  claim if succeeds { ledger.record returned _ }

  receipt = Receipt { machine: @machine, file: file.name, version: file.version }
  stems = production.parse(contents) catch e {
    @save_copy("rejected", file, contents)
    good_rows = production.good_rows(contents)
    _ = ledger.record(@data, Receipt { ..receipt, rejection: e.reason, good_rows })
    return Log.line("{@machine}: rejected {file.name}: {e.reason}")
  }

  @save_copy("files", file, contents)
  news = ledger.record(@data, Receipt { ..receipt, stems })
  @log_news(file.name, news)
}

fn Collector.log_news(self, name: Str, news: News) {
  Total { stems, volume } = Books.total()
  Log.line("{@machine}: {name} has {news.stems.size} new, making {stems} stems and {volume} m3")
  if news.conflicts.first() is some(first) {
    count = news.conflicts.size
    Log.line("{@machine}: {name} disagrees about {count} of the counted stems, such as {first.id}")
  }
}

fn Collector.save_copy(self, shelf: Str, file: ListedFile, contents: [u8]) {
  claim if succeeds { io.save(_, contents, _) returned _ }
  claim before io.save(_, _, is_durable) { is_durable }
  claim never uses files except [io.make_folders, io.save]

  folder: Path = "{@data}/{shelf}/{@machine}"
  io.make_folders(folder)
  io.save("{folder}/{file.name}", contents)
}
