// harvest sync --data FOLDER --machines FILE [--once]
// harvest correct --data FOLDER --stem ID --volume VOLUME
// harvest close --data FOLDER --period NAME
// harvest totals --data FOLDER [--period NAME] [--by machine]
// harvest periods --data FOLDER
// harvest stems --data FOLDER [--period NAME]
import cli
import client
import io
import settings
import ./bookmark { Bookmark }
import ./breakdown
import ./closing
import ./collector { Collector }
import ./correcting
import ./corrections
import ./fleet
import ./ledger { Ledger }
import ./ledger_files
import ./loading
import ./partial
import ./periods
import ./recording { Books }
import ./report
import ./saved_count
import ./service
import ./tally { Tally }
import ./warnings
import ./worker

// The other modules' claims are about these functions, so nothing may go around them. A stem is
// only counted from a verified file, by way of a saved receipt.
claim never uses recording.record except [Collector.count]
claim never uses Books.apply except [recording.record, loading.load]

// Each kind of ledger file is saved by one function.
claim never uses ledger_files.save except [recording.record, correcting.correct, closing.close]
claim before ledger_files.save<ledger.Receipt>(_, _, _) inside recording.record { true }
claim before ledger_files.save<corrections.Correction>(_, _, _) inside correcting.correct { true }
claim before ledger_files.save<periods.Period>(_, _, _) inside closing.close { true }

claim never uses saved_count.raise except [
  recording.record,
  recording.open,
  correcting.correct,
  closing.close,
]

claim never uses saved_count.save except [saved_count.raise]

// A period is only closed by way of its saved file.
claim never uses Ledger.add_period except [closing.close, loading.load]

// A volume is only changed by way of a saved correction.
claim never uses Ledger.add_correction except [correcting.correct, loading.load]
claim never uses Tally.correct except [Ledger.add_correction]

// Bytes are only fetched and confirmed a piece at a time, and nothing else writes or removes a
// file.
claim never uses service.Service.fetch except [Collector.fetch_piece]
claim never uses partial.Partial.append except [Collector.fetch_piece]
claim never uses partial.save_confirmed except [partial.open, partial.Partial.append]

// A download is only thrown away once it's checked, or when the listing no longer calls for it.
claim never uses partial.discard except [Collector.finish, partial.keep_only]

claim never uses files except [
  files.read,
  io.lock,
  io.make_folders,
  io.sync,
  ledger_files.save,
  saved_count.save,
  partial.open,
  partial.Partial.append,
  partial.discard,
  Collector.save_copy,
  Bookmark.save,
]

// Collects production files from forest machines, and counts each felled tree once.
data Options {
  data: cli.File,  // the folder for the collected files and the ledger
  command: Command,
}

type Command =
  | sync(Sync)        // collect the machines' files
  | correct(Correct)  // give a counted stem another volume
  | close(Close)      // move the open stems into a closed period, and print its totals by machine
  | totals(Totals)    // print the stems and cubic meters of each species, as CSV
  | periods           // print those of each period
  | stems(Stems)      // print each stem, with its machine, file and period

data Sync {
  machines: cli.File,  // a JSON file with each machine's name and URL
  once: Bool,  // exit when every machine is collected, or has been given up on
  interval: Interval = 5m,  // ask a machine for new files this often
  slots: Slots = 4,  // download from this many machines at once
  timeout: Interval = 30s,  // give up on a link that's silent for this long
  max_file_size: Size = 134_217_728,  // leave a file on its machine if it has more bytes than this
}

data Correct {
  stem: cli.AnyText,    // its identifier
  volume: cli.AnyText,  // in cubic meters, from 0 to 10000, with at most 3 decimals
}

data Close {
  period: cli.AnyText,  // a new name, of up to 40 letters, digits or hyphens
}

data Totals {
  period: cli.AnyText?,  // cover only this period, which may be open
  grouping: Grouping?,   // give each machine its own rows
}

data Stems {
  period: cli.AnyText?,  // cover only this period, which may be open
}

type Grouping = | machine

type Slots = Int where 1 <= it <= 65_535  // Each one is a connection.
type Interval = Duration where it > 0s, "must be more than 0s"

Options is cli.Cli { data as "--data FOLDER", command as "COMMAND" }
Sync is cli.Cli { machines as "--machines FILE" }
Correct is cli.Cli { stem as "--stem ID", volume as "--volume VOLUME" }
Close is cli.Cli { period as "--period NAME" }
Totals is cli.Cli { period as "--period NAME", grouping as "--by" }
Stems is cli.Cli { period as "--period NAME" }

const not_all_collected: u8 = 1
const bad_setting: u8 = 2
const storage_failed: u8 = 3

fn load_machines() -> List<fleet.Machine> {
  settings.load(() => {
    :sync(options) = cli.given<Options>().command else panic("only sync has machines")
    fleet.read(options.machines.path())
  })
}

fn sync(data: Path, options: Sync) -> u8 {
  // A single run only exits with 0 if the worker says that it has counted every file.
  claim if succeeds and options.once and result == 0 { worker.run(_, _, _, :once) returned true }

  collectors = load_machines().map(machine => {
    machine_service = service.at(machine.url, options.timeout)
    Collector.new(data, machine.name, machine_service, options.max_file_size)
  }) catch e {
    return io.report(bad_setting, "harvest: {e}")
  }

  schedule: worker.Schedule = if options.once { :once } else { :polling(options.interval) }

  // The collectors log each failure themselves, with the machine's name.
  with Http = client.new_pool(quiet: true) {
    if worker.run(data, collectors, options.slots, schedule) { 0 } else { not_all_collected }
  }
}

fn warn_and_print(ledger: Ledger, sheet: Str) -> u8 {
  warnings.log_all(ledger)
  io.write_stdout(sheet)
  0
}

fn correct(data: Path, options: Correct) -> u8 {
  // Nothing is printed until the correction is safely saved.
  claim before io.write_stdout(_) { correcting.correct returned _ }

  change = correcting.correct(data, options.stem.text(), options.volume.text())
  io.write_stdout(report.correction(change))
  0
}

fn close(data: Path, options: Close) -> u8 {
  // Nothing is printed until the period is safely saved.
  claim before io.write_stdout(_) { closing.close returned _ }

  name =
    periods.Name.of(options.period.text()) else fail periods.Refusal.bad_name(options.period.text())
  ledger = closing.close(data, name)
  warn_and_print(ledger, report.by_machine(breakdown.entries_in(ledger, name)))
}

fn print_totals(data: Path, options: Totals) -> u8 {
  ledger = loading.load(data)
  period = options.period?.text()
  sheet = match options.grouping {
    // The tally already has these sums, so this saves making an entry for every stem.
    none if period is none => report.by_species_of_all(ledger.tally)
    none => report.by_species(breakdown.entries_in(ledger, period))
    some(:machine) => report.by_machine(breakdown.entries_in(ledger, period))
  }

  warn_and_print(ledger, sheet)
}

fn print_periods(data: Path) -> u8 {
  ledger = loading.load(data)
  warn_and_print(ledger, report.by_period(ledger.closed, breakdown.entries(ledger)))
}

fn print_stems(data: Path, options: Stems) -> u8 {
  ledger = loading.load(data)
  warn_and_print(ledger, report.stems(breakdown.entries_in(ledger, options.period?.text())))
}

fn main() -> u8 {
  options = cli.read<Options>("harvest") catch e { return cli.report(e) }
  data = options.data.path()
  {
    match options.command {
      :sync(sync_options) => sync(data, sync_options)
      :correct(correct_options) => correct(data, correct_options)
      :close(close_options) => close(data, close_options)
      :totals(totals_options) => print_totals(data, totals_options)
      :periods => print_periods(data)
      :stems(stems_options) => print_stems(data, stems_options)
    }
  } catch e {
    is_refused = e is periods.Refusal(_) | corrections.Refusal(_)
    io.report(if is_refused { bad_setting } else { storage_failed }, "harvest: {e}")
  }
}
