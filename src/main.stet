// harvest totals --data FOLDER
import cli
import io
import ./ledger
import ./report

// Collects production files from forest machines, and counts each felled tree once.
data Options {
  data: cli.File,  // the folder for the collected files and the ledger
  command: Command,
}

type Command =
  | totals  // print the stems and cubic meters of each species, as CSV

Options is cli.Cli { data as "--data FOLDER", command as "COMMAND" }

const storage_failed: u8 = 3

fn print_totals(data: Path) -> u8 {
  io.write_stdout(report.totals(ledger.load(data).tally))
  0
}

fn main() -> u8 {
  options = cli.read<Options>("harvest") catch e { return cli.report(e) }
  data = options.data.path()
  match options.command {
    :totals => print_totals(data) catch e { io.report(storage_failed, "harvest: {e}") }
  }
}
