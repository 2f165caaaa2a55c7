// The totals as the office reads them.
import csv
import ./tally { Tally }

// Returns CSV with a row for each species, and a last one, with no species, for all of them.
pub fn totals(tally: Tally) -> Text {
  var sheet = csv.Writer.for_people(',', line_ending: :lf)
  sheet.write_row(["species", "stems", "volume"])
  for species in tally.by_species.keys().sorted() {
    total = tally.by_species[species]
    sheet.write_row([species, "{total.stems}", "{total.volume}"])
  }

  sheet.write_row(["", "{tally.total.stems}", "{tally.total.volume}"])
  sheet.take_text()
}
