// The totals as the office reads them.
import csv
import ./breakdown { Entry }
import ./periods { Period }
import ./tally { Tally, Total }

fn new_sheet(header: [Text]) -> csv.Writer {
  var sheet = csv.Writer.for_people(',', line_ending: :lf)
  sheet.write_row(header)
  sheet
}

fn write_total(edit sheet: csv.Writer, labels: [Text], total: Total) {
  sheet.write_row(labels + ["{total.stems}", "{total.volume}"])
}

// Returns CSV with a row for each species, and a last one, with no species, for all of them.
pub fn totals(tally: Tally) -> Text {
  var sheet = new_sheet(["species", "stems", "volume"])
  for species in tally.by_species.keys().sorted() {
    write_total(edit sheet, [species], tally.by_species[species])
  }

  write_total(edit sheet, [""], tally.total)
  sheet.take_text()
}

// Returns CSV with those rows for each machine, and a last one for all the machines.
pub fn by_machine(entries: [Entry]) -> Text {
  machines = breakdown.totals_by(entries, entry => entry.machine)
  cells = breakdown.totals_by(entries, entry => (entry.machine, entry.stem.species[..]))
  var sheet = new_sheet(["machine", "species", "stems", "volume"])
  for own in cells.keys().sorted().chunks_by(((machine, _)) => machine) {
    for (machine, species) in own {
      write_total(edit sheet, [machine, species], cells[(machine, species)])
    }

    machine = own[0].0
    write_total(edit sheet, [machine, ""], machines[machine])
  }

  write_total(edit sheet, ["", ""], breakdown.total(entries))
  sheet.take_text()
}

// Returns CSV with a row for each closed period, one for the open one, and one for all of them.
pub fn by_period(closed: [Period], entries: [Entry]) -> Text {
  sums = breakdown.totals_by(entries, entry => entry.period)
  var sheet = new_sheet(["period", "stems", "volume"])
  for name in closed.map(period => period.name[..]) + [periods.open_name] {
    write_total(edit sheet, [name], sums.get(name) else Total {})
  }

  write_total(edit sheet, [""], breakdown.total(entries))
  sheet.take_text()
}
