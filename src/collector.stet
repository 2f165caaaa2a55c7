// Brings the office up to date with one machine.
import io
import semaphore
import tasks
import ./bookmark { Bookmark }
import ./fleet
import ./ledger { Receipt }
import ./listings { Listing }
import ./partial
import ./production
import ./recording { Books }
import ./service { ListedFile, Problem, Service, is_version_of }
import ./tally { News, Total }
import ./turns { Turn }
import ./warnings

// A machine holds a slot for one request, unless it's catching up with a file, and then goes to the
// back of the line. A visit's first listing needs none, so a machine that's out of reach never
// takes one.
pub shared port DownloadSlots = semaphore.Semaphore

pub type Collector { data: Path, pub readonly machine: Text, service: Service, max_file_size: Size }

// How one attempt to collect all of a machine's files went.
pub data Visit {
  has_failed_machine: Bool = false,  // It couldn't be reached or listed, which ended the visit.

  // A file in its last listing still has no receipt. A visit that's cut short can't tell that, so
  // there it means that a file had already failed, or had changed as it waited.
  has_failed_file: Bool = false,

  wanted_at_first: Set<ListedFile>? = none,  // those in its first listing that had no receipt
  advanced: Set<ListedFile> = Set(),         // the versions that it saved new bytes of
}

pub fn Visit.is_complete(self) -> Bool { not @has_failed_machine and not @has_failed_file }

// The worker was told to stop, and what it had received is saved.
pub data Stopped {}

// A stop ends a file's turn as a broken link does, whether or not a request is under way.
const cut_by_stop = Problem.link("the worker is stopping")

// A claim can name this, and not the call that it makes.
fn is_stopping() -> Bool { tasks.is_canceled() }

pub fn Collector.new(
  data: Path,
  machine: Str,
  take service: Service,
  max_file_size: Size,
) -> Collector {
  Collector { data, machine, service, max_file_size }
}

fn Collector.partial_folder(self) -> Path { "{@data}/partial/{@machine}" }

// Trouble with the machine is logged and returned. It only fails for trouble at the office,
// or a stop. A stop ends the waits for the network, but never work on the disk.
// Each time that the machine is listed, that replaces `listing`, however the visit ends.
pub fn Collector.visit(self, edit listing: Frozen<Listing>) -> Visit {
  // A visit is only called complete if each file in its last listing has a receipt.
  claim if succeeds and result.is_complete() {
    last Service.list_files(_, _) returned files
      and listing.files == files
      and every file in files { Books.has(@machine, file.name, file.version) returned true }
  }

  listing = @list(forever) else {
    if is_stopping() { fail Stopped {} }
    return Visit { has_failed_machine: true }
  }

  wanted = listing.wanted.values()
  var queue = tasks.uncanceled(forever, () => bookmark.load(@partial_folder()).queue(wanted))
  var visit = Visit { wanted_at_first: Set.of(wanted) }, has_had_setback = false
  for at in 0..queue.size {
    invariant last Service.list_files(_, _) returned files and listing.files == files

    // An earlier file may have had the machine listed again.
    file = listing.wanted.get(queue[at].name) else continue
    (turn, trouble) = @take_turn(file, listing)
    listing = turn.listing
    visit.advanced.add_all(turn.advanced)
    if turn.has_tried_to_catch_up() { has_had_setback = true }

    problem = trouble else continue
    if problem is :link(_) {
      queue[at] = turn.file
      place = Bookmark.new(queue, at, got_bytes: turn.advanced.has(turn.file))
      tasks.uncanceled(forever, () => place.save(@partial_folder()))
    }

    if is_stopping() { fail Stopped {} }
    Log.line("{@machine}: can't get {turn.file.name}: {problem}")
    if problem is :link(_) {
      return Visit { ..visit, has_failed_machine: true, has_failed_file: has_had_setback }
    }

    has_had_setback = true
  }

  // A later listing may have left out a file that failed, or have news of one that's had its turn.
  Visit { ..visit, has_failed_file: not @uncollected(listing.files).is_empty() }
}

// Lists the machine, and throws away the partial copies that this doesn't call for. Returns none if
// it can't be listed.
fn Collector.list(self, time_limit: Duration) -> Frozen<Listing>? {
  claim if succeeds and result is some(listing) {
    last Service.list_files(_, _) returned files and listing.files == files
  }

  // No partial copy of a file that's still wanted is cleared away.
  claim before partial.keep_only(_, kept) {
    any Collector.uncollected(_, _) returned wanted {
      every file in wanted { kept.has(file.version) }
    }
  }

  began = Clock.monotonic()
  files = @service.list_files(time_limit) catch problem {
    if not is_stopping() { Log.line("{@machine}: can't list its files: {problem}") }
    return none
  }

  wanted = @uncollected(files)
  tasks.uncanceled(forever, () => {
    io.make_folders(@partial_folder())
    partial.keep_only(@partial_folder(), Set.of(wanted.map(file => "{file.version}")))
  })

  arrived = Clock.monotonic()
  by_name = Map.of(wanted, file => (file.name, file))
  Frozen.of(Listing { files, wanted: by_name, arrived, took: arrived - began })
}

// Logs each of these files that was rejected. Returns true only if all of them were counted.
pub fn Collector.report_rejected(self, listed: [ListedFile]) -> Bool {
  claim if result {
    every file in listed {
      Books.outcome(@machine, file.name, file.version) returned :counted
    }
  }

  var is_counted = true
  for file in listed {
    outcome = Books.outcome(@machine, file.name, file.version)
    if outcome is not :counted { is_counted = false }
    if outcome is :rejected(reason) { warnings.log_rejected(@machine, file.name, reason) }
  }

  is_counted
}

fn Collector.uncollected(self, listed: [ListedFile]) -> List<ListedFile> {
  claim every file in listed {
    result.has(file) or Books.has(@machine, file.name, file.version) returned true
  }

  listed.filter(file => not Books.has(@machine, file.name, file.version))
}

// Returns the turn as it ended, and the problem that cut it short, if any.
fn Collector.take_turn(self, file: ListedFile, listing: Frozen<Listing>) -> (Turn, Problem?) {
  var turn = Turn.new(file, listing)
  @collect(edit turn) catch Problem(problem) { return (turn, problem) }
  (turn, none)
}

fn Collector.collect(self, edit turn: Turn) {
  // It only returns once the file has a receipt.
  claim if succeeds { Collector.count(_, turn.file, _) returned _ }

  // Unless the link broke, the turn's listing is still the machine's last.
  claim if succeeds or (fails Problem(problem) and problem is not :link(_)) {
    is_latest(turn.listing, old turn.listing)
  }

  // A file that keeps changing can't keep the visit from ending.
  claim Collector.list.calls.size <= 2

  var download = @begin(turn.file)
  while download.confirmed < turn.file.size {
    invariant Collector.list.calls.size + turn.stage.tries_left <= 2
    invariant is_latest(turn.listing, old turn.listing)

    semaphore.with_permit(DownloadSlots, () => {
      @use_slot(edit turn, edit download)
    }) catch tasks.CancelReason(_) {
      fail cut_by_stop
    }
  }

  tasks.uncanceled(forever, () => @finish(turn.file, download))
}

// Whether `listing` has the machine's last answer, or the earlier one if it hasn't been asked
// since.
spec fn is_latest(listing: Listing, earlier: Listing) -> Bool {
  (Service.list_files never called and listing.files == earlier.files)
    or (last Service.list_files(_, _) returned files and listing.files == files)
}

// Makes one request, or several if the file is catching up. The caller holds a slot throughout.
fn Collector.use_slot(self, edit turn: Turn, edit download: partial.Partial) {
  proved require download.version == turn.file.version
  proved require download.confirmed < turn.file.size <= @max_file_size

  claim if succeeds {
    download.version == turn.file.version and turn.file.size <= @max_file_size
  }

  claim if succeeds or (fails Problem(problem) and problem is not :link(_)) {
    is_latest(turn.listing, old turn.listing)
  }

  // Each listing uses up one of the turn's tries.
  claim Collector.list.calls.size <= old turn.stage.tries_left
  claim if succeeds {
    Collector.list.calls.size + turn.stage.tries_left <= old turn.stage.tries_left
  }

  loop {
    invariant download.version == turn.file.version
    invariant download.confirmed < turn.file.size <= @max_file_size
    invariant Collector.list.calls.size + turn.stage.tries_left <= old turn.stage.tries_left
    invariant is_latest(turn.listing, old turn.listing)

    began = Clock.monotonic()
    had = download.confirmed
    trouble = @fetch_piece(turn.file, edit download)
    if download.confirmed > had { turn.note_new_bytes() }

    match trouble {
      none => turn.note_request(took: Clock.monotonic() - began)
      some(:changed) => {
        if not turn.begin_try(began) { fail Problem.changed }
        time_limit = turn.listing_time_limit()
        listing = @list(time_limit) else fail Problem.link("it couldn't be listed again")
        turn.follow(listing)
        download = @begin(turn.file)
      }
      some(problem) => fail problem
    }

    if not turn.keeps_slot(Clock.monotonic(), download.confirmed) { return turn.leave_slot() }
  }
}

fn Collector.begin(self, file: ListedFile) -> partial.Partial {
  claim if succeeds {
    result.version == file.version and file.size <= @max_file_size
  }

  // No file is begun after a stop, even one that needs no request.
  claim before partial.open(_, _) { last is_stopping returned false }

  if is_stopping() { fail cut_by_stop }
  if not fleet.is_name(file.name) { fail Problem.bad_answer("that can't be a file's name") }
  if file.size > @max_file_size { fail Problem.too_large(file.size) }

  tasks.uncanceled(forever, () => partial.open(@partial_folder(), file.version))
}

// Returns any trouble with the machine, which may have come after some bytes.
fn Collector.fetch_piece(self, file: ListedFile, edit download: partial.Partial) -> Problem? {
  proved require download.version == file.version and download.confirmed < file.size
  proved require file.size <= @max_file_size

  // It asks once for this version, from where the confirmed bytes end.
  claim Service.fetch.calls.size <= 1
  claim if succeeds { Service.fetch returned _ }
  claim before Service.fetch(_, asked, offset) {
    asked == file and offset == old download.confirmed
  }

  // The bytes that come are added once, even if the request was stopped or cut short, and no
  // others.
  claim partial.Partial.append.calls.size <= 1
  claim before partial.Partial.append(_, bytes) {
    any Service.fetch(_, _, _) returned piece { bytes == piece.bytes }
  }

  claim every Service.fetch(_, _, _) returned piece {
    download.confirmed == old download.confirmed + piece.bytes.size or fails io.Error
  }

  // Trouble with the machine only ends a download that still lacks bytes.
  claim if succeeds and result is not none { download.confirmed < file.size }

  piece = @service.fetch(file, download.confirmed)
  if not piece.bytes.is_empty() {
    tasks.uncanceled(forever, () => download.append(piece.bytes))
  }

  if download.confirmed < file.size { piece.problem } else { none }
}

fn Collector.finish(self, file: ListedFile, download: partial.Partial) {
  proved require download.version == file.version and file.size <= @max_file_size

  // Only verified bytes are counted, and they're only thrown away once that's done.
  claim before Collector.count(_, _, counted) {
    last partial.Partial.verified_contents returned some(verified) and counted == verified
  }

  claim before partial.discard(_, _) {
    Collector.count returned _ or partial.Partial.verified_contents returned none
  }

  claim if succeeds { Collector.count(_, file, _) returned _ }

  contents = download.verified_contents() else {
    partial.discard(@partial_folder(), file.version)
    fail Problem.bad_answer("its bytes don't match its version")
  }

  @count(file, contents)
  partial.discard(@partial_folder(), file.version)
}

fn Collector.count(self, file: ListedFile, contents: [u8]) {
  // The receipt names this machine and file, and the version whose checksum these bytes have.
  proved require is_version_of(file.version, contents)
  claim before recording.record(data, recorded) {
    data.bytes == @data.bytes
      and recorded.machine == @machine
      and recorded.file == file.name
      and recorded.version == file.version
  }

  // The copy is saved first, since a file that has a receipt is never fetched again.
  claim before recording.record(_, _) { Collector.save_copy(_, _, _, contents) returned _ }

  // The ledger gets the stems that were read from these bytes, and no others.
  claim before production.parse(parsed) { parsed == contents }
  claim before production.good_rows(parsed) { parsed == contents }
  claim before recording.record(_, recorded) {
    if recorded.rejection is none {
      last production.parse(_) returned parsed and recorded.stems == parsed
    } else {
      production.parse failed
        and recorded.stems.is_empty()
        and last production.good_rows(_) returned rows
        and recorded.good_rows == rows
    }
  }

  claim if succeeds { recording.record returned _ }

  receipt = Receipt { machine: @machine, file: file.name, version: file.version }
  stems = production.parse(contents) catch e {
    @save_copy("rejected", file, contents)
    good_rows = production.good_rows(contents)
    _ = recording.record(@data, Receipt { ..receipt, rejection: e.reason, good_rows })
    return Log.line("{@machine}: rejected {file.name}: {e.reason}")
  }

  @save_copy("files", file, contents)
  news = recording.record(@data, Receipt { ..receipt, stems })
  @log_news(file.name, news)
}

fn Collector.log_news(self, name: Str, news: News) {
  Total { stems, volume } = Books.total()
  Log.line("{@machine}: {name} has {news.stems.size} new, making {stems} stems and {volume} m3")
  if news.conflicts.first() is some(first) {
    count = news.conflicts.size
    Log.line("{@machine}: {name} disagrees about {count} of the counted stems, such as {first.id}")
  }
}

fn Collector.save_copy(self, shelf: Str, file: ListedFile, contents: [u8]) {
  claim if succeeds { io.save(_, contents, _) returned _ }
  claim before io.save(_, _, is_durable) { is_durable }
  claim never uses files except [io.make_folders, io.save]

  folder: Path = "{@data}/{shelf}/{@machine}"
  io.make_folders(folder)
  io.save("{folder}/{file.name}", contents)
}
