// The totals as the office reads them.
import csv
import ./breakdown { Entry }
import ./corrections { Change }
import ./periods { Period }
import ./tally { Tally, Total }

fn new_sheet(header: [Text]) -> csv.Writer {
  var sheet = csv.Writer.for_people(',', line_ending: :lf)
  sheet.write_row(header)
  sheet
}

fn write_total(edit sheet: csv.Writer, labels: [Text], total: Total) {
  sheet.write_row(labels + ["{total.stems}", "{total.volume}"])
}

// Returns CSV with a row for each species, and a last one, with no species, for all of them.
pub fn by_species_of_all(tally: Tally) -> Text { species_sheet(tally.by_species, tally.total) }

// Returns the same for just these stems.
pub fn by_species(entries: [Entry]) -> Text {
  species_sheet(
    breakdown.totals_by(entries, entry => copy entry.stem.species[..]),
    breakdown.total(entries),
  )
}

fn species_sheet(sums: Map<Text, Total>, total: Total) -> Text {
  var sheet = new_sheet(["species", "stems", "volume"])
  for species in sums.keys().sorted() { write_total(edit sheet, [species], sums[species]) }
  write_total(edit sheet, [""], total)
  sheet.take_text()
}

// Returns CSV with those rows for each machine, and a last one for all the machines.
pub fn by_machine(entries: [Entry]) -> Text {
  machines = breakdown.totals_by(entries, entry => entry.machine)
  cells = breakdown.totals_by(entries, entry => (entry.machine, entry.stem.species[..]))
  var sheet = new_sheet(["machine", "species", "stems", "volume"])
  for own in cells.keys().sorted().chunks_by(((machine, _)) => machine) {
    for (machine, species) in own {
      write_total(edit sheet, [machine, species], cells[(machine, species)])
    }

    machine = own[0].0
    write_total(edit sheet, [machine, ""], machines[machine])
  }

  write_total(edit sheet, ["", ""], breakdown.total(entries))
  sheet.take_text()
}

// Returns CSV with a row for each closed period, one for the open one, and one for all of them.
pub fn by_period(closed: [Period], entries: [Entry]) -> Text {
  sums = breakdown.totals_by(entries, entry => entry.period)
  var sheet = new_sheet(["period", "stems", "volume"])
  for name in closed.map(period => period.name[..]) + [periods.open_name] {
    write_total(edit sheet, [name], sums.get(name) else Total {})
  }

  write_total(edit sheet, [""], breakdown.total(entries))
  sheet.take_text()
}

// Returns CSV with one row, for the stem that was corrected.
pub fn correction(change: Change) -> Text {
  var sheet = new_sheet(["stem", "old_volume", "new_volume"])
  sheet.write_row([change.stem, "{change.old_volume}", "{change.new_volume}"])
  sheet.take_text()
}

// Returns CSV with a row for each stem.
pub fn stems(entries: [Entry]) -> Text {
  var sheet = new_sheet(["stem", "species", "volume", "machine", "file", "period"])
  for Entry { stem, machine, file, period } in entries {
    sheet.write_row([stem.id, stem.species, "{stem.volume}", machine, file, period])
  }

  sheet.take_text()
}
