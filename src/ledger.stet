// The saved record of what has been counted: a numbered receipt in DATA/ledger for each version of
// each file. One atomic save both marks a file as done and counts its stems, so no crash can leave
// one without the other. The totals aren't saved, but added up from the receipts at each start.
//
// A ledger that has lost its newest receipts looks whole, so their count is saved outside it, in
// DATA/receipt-count.json. The count may lag behind the receipts, but is never ahead of them.
import io
import json { Json }
import semaphore
import ./periods { Period }
import ./production { Stem }
import ./tally { News, Tally, Total, first_reading }

pub data Receipt {
  machine: Text,
  file: Text,
  version: Text,
  stems: List<Stem> = [],
  rejection: Text? = none,  // why nothing could be counted from this version
}

pub Receipt is Json { is_saved = true }

data Count { receipts: Size }

Count is Json { is_saved = true }

// The version of a file that was collected last.
pub data Collected { version: Text, rejection: Text? }

// Where a receipt's stems came from. The tally keeps stems in the order counted, so they're the
// ones from the end of the batch before this one, up to the position `end`.
pub data Batch { machine: Text, file: Text, end: Size }

// What has become of one version of a file.
pub type Outcome = uncollected | counted | rejected(reason: Text)

pub port type Ledger {
  pub readonly tally: Tally = Tally.new(),
  pub readonly files: Map<(Text, Text), Collected> = Map(),  // by machine and name
  pub readonly batches: List<Batch> = [],                    // one for each receipt
  pub readonly closed: List<Period> = [],                    // in the order of closing
  receipts: ProofOnly<List<Receipt>> = proof_only([]),       // all that it has counted, in order
}
  claim @batches.size == @receipts.size

  // The tally has the first reading of every stem on those receipts, and nothing else.
  claim every id: Text {
    @tally.counted.get(id) == first_reading(stems_of(@receipts), id)
  }

  // A version is only taken as collected if it has a receipt.
  claim every key, collected in @files {
    any receipt in @receipts {
      key == (receipt.machine, receipt.file)
        and collected.version == receipt.version
        and collected.rejection == receipt.rejection
    }
  }

spec fn stems_of(receipts: [Receipt]) -> [Stem] { receipts.flat_map(receipt => receipt.stems) }

// The ledger that a worker's tasks share. They take turns to record, since a save lets others run.
pub shared port Books = Ledger
pub shared port RecordingTurn = semaphore.Semaphore

pub data Damaged { file: Text, reason: Text }

pub Damaged is Shown {
  fn text(self) -> LogLine { "the ledger is damaged at {@file}: {@reason}" }
}

pub fn Ledger.has(self, machine: Text, file: Text, version: Str) -> Bool {
  // A file is only passed over if this very version of it has a receipt.
  claim if result {
    any receipt in @receipts {
      receipt.machine == machine and receipt.file == file and receipt.version == version
    }
  }

  @files.get((machine, file))?.version == version
}

pub fn Ledger.outcome(self, machine: Text, file: Text, version: Str) -> Outcome {
  // It's only called counted if this very version has a receipt that isn't for a rejection.
  claim if result is :counted {
    any receipt in @receipts {
      receipt.machine == machine
        and receipt.file == file
        and receipt.version == version
        and receipt.rejection is none
    }
  }

  collected = @files.get((machine, file)) else return :uncollected
  if collected.version != version { return :uncollected }
  if collected.rejection is some(reason) { :rejected(reason) } else { :counted }
}

pub fn Ledger.total(self) -> Total { @tally.total }

internal fn Ledger.news(self, stems: [Stem]) -> News {
  // The news are the first reading of each stem that isn't counted yet, and nothing else.
  claim every id: Text {
    first_reading(result.stems, id)
      == if @tally.counted.has(id) { none } else { first_reading(stems, id) }
  }

  @tally.news(stems)
}

internal fn Ledger.next_number(self) -> Int {
  claim result == @receipts.size + 1

  @batches.size + 1
}

internal fn Ledger.apply(edit self, receipt: Receipt) {
  claim @receipts == old @receipts + [receipt]
  claim @has(receipt.machine, receipt.file, receipt.version)

  @tally.add(receipt.stems)
  @files[(receipt.machine, receipt.file)] = Collected {
    version: receipt.version,
    rejection: receipt.rejection,
  }

  @batches.push(Batch { machine: receipt.machine, file: receipt.file, end: @tally.counted.size })
  @receipts = proof_only(@receipts + [receipt])
}

internal fn Ledger.add_period(edit self, period: Period) {
  require period.receipts <= @batches.size and periods.can_follow(@closed, period)

  @closed.push(period)
}

// Closes a period with all of the open stems, and returns the ledger as it then is. Receipts that
// the worker saves meanwhile stay open.
pub fn close(data: Path, name: periods.Name) -> Ledger {
  var ledger = load(data)

  // A power cut mustn't keep the period and lose a file that another run had yet to sync.
  io.sync(ledger_folder(data))

  period = Period { name, receipts: ledger.batches.size }
  if not periods.can_follow(ledger.closed, period) { fail periods.Refusal.already_closed(name) }
  periods.save(ledger_folder(data), ledger.closed.size + 1, period)
  ledger.add_period(period)
  ledger
}

// Saves the receipt, without the stems that earlier ones have, and then counts it.
pub fn record(data: Path, receipt: Receipt) -> News {
  // A stem is only taken as counted once its receipt is safely saved.
  claim before Books.apply(applied) {
    last save_receipt(_, _, saved) returned _ and saved == applied
  }

  // What's saved is this receipt, with all of its news, under the ledger's next number.
  claim before Books.news(stems) { stems == receipt.stems }
  claim before save_receipt(folder, number, saved) {
    folder.bytes == data.bytes
      and last Books.next_number returned next
      and number == next
      and last Books.news(_) returned news
      and saved == Receipt { ..receipt, stems: news.stems }
  }

  // It only returns once the receipt is saved and counted, and it does each of those once.
  claim if succeeds { save_receipt returned _ and Books.apply called }
  claim save_receipt.calls.size <= 1 and Books.apply.calls.size <= 1

  // The saved count is raised to this receipt's number, but only once that's safely saved.
  claim if succeeds { save_count returned _ }
  claim before save_count(folder, count) {
    folder.bytes == data.bytes and last save_receipt(_, number, _) returned _ and count == number
  }

  semaphore.with_permit(RecordingTurn, () => {
    news = Books.news(receipt.stems)
    trimmed = Receipt { ..receipt, stems: news.stems }
    number = Books.next_number()
    save_receipt(data, number, trimmed)
    Books.apply(trimmed)
    save_count(data, number)
    news
  })
}

fn save_receipt(data: Path, number: Int, receipt: Receipt) {
  // It writes this receipt under this number, and never over another.
  claim before io.save_new(path, saved, _) {
    path.bytes == receipt_path(data, number).bytes and json.spells(saved, receipt)
  }

  claim if succeeds { io.save_new returned _ }
  claim never uses files except [io.save_new]

  io.save_new(receipt_path(data, number), json.encode(receipt))
}

fn save_count(data: Path, receipts: Size) {
  claim before io.save(path, saved, durable) {
    path.bytes == count_path(data).bytes and json.spells(saved, Count { receipts }) and durable
  }

  claim if succeeds { io.save returned _ }
  claim never uses files except [io.save]

  io.save(count_path(data), json.encode(Count { receipts }))
}

const count_name = "receipt-count.json"

fn count_path(data: Path) -> Path { "{data}/{count_name}" }

fn ledger_folder(data: Path) -> Path { "{data}/ledger" }

fn receipt_path(data: Path, number: Int) -> Path { "{ledger_folder(data)}/{receipt_name(number)}" }

fn receipt_name(number: Int) -> Text { "{number.zero_pad(8)}.json" }

fn receipt_number(name: Str) -> Int? { (try name.strip_suffix(".json")).to_int() }

// `load` knows every saved receipt by its name.
pub proof fn names_read_back(number: Int) {
  require number >= 1

  claim receipt_number(receipt_name(number)) == number
}

// Opens the ledger for the worker, which has to hold the folder's lock.
pub fn open(data: Path) -> Ledger {
  claim before load(folder) {
    folder.bytes == data.bytes
      and any io.sync(synced) returned _ { synced.bytes == ledger_folder(data).bytes }
  }

  claim if succeeds { last load returned loaded and identical(result, loaded) }

  // The saved count catches up with the receipts, and isn't touched if they can't be loaded.
  claim before read_count(folder) { folder.bytes == data.bytes }
  claim before save_count(folder, count) {
    folder.bytes == data.bytes and last load returned loaded and count == loaded.receipts.size
  }

  claim if succeeds {
    save_count returned _ or any read_count(_) returned count { count >= result.receipts.size }
  }

  // A lost folder isn't made again, since an empty one would be in the way of its backup.
  saved_count = read_count(data)
  if saved_count == 0 { io.make_folders(ledger_folder(data)) }

  // The last run may have been killed before it synced the name of a receipt or of the count.
  io.sync(ledger_folder(data))
  io.sync(data)

  ledger = load(data)
  if ledger.batches.size > saved_count { save_count(data, ledger.batches.size) }
  ledger
}

// Needs no lock, since receipts and periods are saved in order and never change. It fails at one
// that's missing or unreadable, because the totals would be too low, or stems paid for twice.
pub fn load(data: Path) -> Ledger {
  // It goes as far as the saved count, and as the highest number in the folder.
  claim before read_count(folder) { folder.bytes == data.bytes }
  claim if succeeds {
    any read_count(_) returned count { count <= result.receipts.size }
  }

  claim if succeeds {
    any io.list_names(folder) returned names {
      folder.bytes == ledger_folder(data).bytes
        and every name in names { (receipt_number(name) else 0) <= result.receipts.size }
    }
  }

  // It counts each receipt up to there, just as it was read, and in its own place.
  claim before read_receipt(folder, _) { folder.bytes == data.bytes }
  claim if succeeds {
    every at, counted in result.receipts {
      any read_receipt(_, number) returned receipt { number == at + 1 and receipt == counted }
    }
  }

  claim never uses files except [files.read]

  saved_count = read_count(data)
  names = io.list_names(ledger_folder(data)) catch e {
    if saved_count == 0 or e.reason is not :missing { fail e }
    fail Damaged { file: receipt_name(1), reason: "it's missing, with its whole folder" }
  }

  highest = names.filter_map(name => receipt_number(name)).max() else 0
  var ledger = Ledger {}
  read_receipts(data, edit ledger, max(highest, saved_count))

  highest_period = names.filter_map(name => periods.file_number(name)).max() else 0
  for number in 1..=highest_period {
    period = periods.load(ledger_folder(data), number)
    if not periods.can_follow(ledger.closed, period) {
      fail Damaged { file: periods.file_name(number), reason: "it overlaps an earlier period" }
    }

    // Its receipts have to be there, whatever the count and the listing said.
    read_receipts(data, edit ledger, period.receipts)
    ledger.add_period(period)
  }

  ledger
}

// Counts the receipts that the ledger doesn't have yet, up to this number.
fn read_receipts(data: Path, edit ledger: Ledger, last_number: Int) {
  while ledger.batches.size < last_number { ledger.apply(read_receipt(data, ledger.next_number())) }
}

// A folder that has no count, such as one with only a restored ledger, is taken as it is.
fn read_count(data: Path) -> Size {
  // It reads the file that `save_count` wrote, and gets back the count that was saved there.
  claim before io.read(path, _) { path.bytes == count_path(data).bytes }
  claim every io.read(_, _) returned contents {
    every saved: Count {
      if json.spells(contents, saved) { succeeds and result == saved.receipts }
    }
  }

  // A count that can't be read is never taken for a missing one.
  claim if succeeds {
    io.read failed io.Error { reason: :missing, .. } or any io.read(_, _) returned contents {
      json.means_as_saved(json.unmarked(contents), Count { receipts: result })
    }
  }

  contents = io.read(count_path(data)) catch io.Error { reason: :missing, .. } { return 0 }
  count = json.decode_saved<Count>(contents) catch e {
    fail Damaged { file: count_name, reason: "{e}" }
  }

  count.receipts
}

fn read_receipt(data: Path, number: Int) -> Receipt {
  // It reads the file that `save_receipt` wrote, and gets back just what was saved there.
  claim before io.read(path, _) { path.bytes == receipt_path(data, number).bytes }
  claim every io.read(_, _) returned contents {
    every saved: Receipt {
      if json.spells(contents, saved) { succeeds and result == saved }
    }
  }

  // A file that isn't a receipt is never taken for one.
  claim if succeeds {
    any io.read(_, _) returned contents { json.means_as_saved(json.unmarked(contents), result) }
  }

  name = receipt_name(number)
  contents = io.read(receipt_path(data, number)) catch io.Error { reason: :missing, .. } {
    fail Damaged { file: name, reason: "it's missing" }
  }

  json.decode_saved<Receipt>(contents) catch e { fail Damaged { file: name, reason: "{e}" } }
}
