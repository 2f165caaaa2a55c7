// Periods that are closed between the collections from fake machines.
import server/scenarios { Peers, run_command }
import ./forest { Forest, list_rows }
import ./office { collect_late_files, sheet_rows, sync_once, with_machines }

with scenarios, Peers = Forest {}

test "a repeat never moves a stem, and a late file's new stems go in the next period" {
  with_machines(["north", "south"], () => {
    collect_late_files()
    expect sheet_rows("stems --period jan") == ["H1-1,pine,0.412,north,mon.csv,jan"]
    expect sheet_rows("totals --period open --by machine") == [
      "north,spruce,1,0.800", "north,,1,0.800", "south,birch,1,0.250", "south,,1,0.250",
      ",,2,1.050",
    ]

    for name in ["open", "a/b", "a".repeat(41)] {
      expect run_command("close --data data --period {name}").exit_code == 2
      expect sheet_rows("periods") == ["jan,1,0.412", "open,2,1.050", ",3,1.462"]
    }
  })
}

test "a file that was rejected at the closing is counted in the next period, once it's mended" {
  with_machines(["north"], () => {
    list_rows("north", "mon.csv", "H1-1,pine,0.412")
    list_rows("north", "tue.csv", "H1-2,spruce,0.8 H1-3,pine,0.4125")
    expect run_command(sync_once).exit_code == 1

    run = run_command("close --data data --period jan")
    expect run.exit_code == 0 and run.stderr.contains("tue.csv")
    expect run.stdout.ends_with("\n,,1,0.412\n")

    list_rows("north", "tue.csv", "H1-2,spruce,0.8 H1-3,pine,0.413")
    expect run_command(sync_once).exit_code == 0
    expect sheet_rows("periods") == ["jan,1,0.412", "open,2,1.213", ",3,1.625"]
  })
}

// There are few identifiers and files, so that they're often repeated.
type Number = Int where 0 <= it < 8
type Species = spruce | pine
type Machine = south | north
data Row { number: Number, species: Species, liters: u16 }
type Rows = List<Row> where it.size <= 4

type Step =
  | collect(machine: Machine, is_first_file: Bool, rows: Rows)
  | correct(number: Number, liters: u16?)  // With none, it's given the volume that it has.
  | close

type Steps = List<Step> where it.size <= 10

// The model labels each stem, and closes a period by changing the labels.
data Labeled { row: Row, machine: Machine, file: Text, period: Text }

fn cubic_meters(liters: Int) -> Text { "{liters / 1000}.{(liters % 1000).zero_pad(3)}" }

fn Row.text(self) -> Text { "s{@number},{@species.name},{cubic_meters(@liters)}" }

fn figures(stems: [Labeled]) -> Text {
  "{stems.size},{cubic_meters(stems.sum(stem => Int(stem.row.liters)))}"
}

fn species_rows(stems: [Labeled]) -> List<Text> {
  [Species.pine, :spruce].filter_map(species => {
    own = stems.filter(stem => stem.row.species == species)
    if own.is_empty() { none } else { some("{species.name},{figures(own)}") }
  }) + [",{figures(stems)}"]
}

fn machine_rows(stems: [Labeled]) -> List<Text> {
  [Machine.north, :south].flat_map(machine => {
    own = stems.filter(stem => stem.machine == machine)
    if own.is_empty() { [] } else { species_rows(own).map(row => "{machine.name},{row}") }
  }) + [",,{figures(stems)}"]
}

fn expect_reports(option: Str, stems: [Labeled]) {
  expect sheet_rows("totals {option}") == species_rows(stems)
  expect sheet_rows("totals --by machine {option}") == machine_rows(stems)
  expect sheet_rows("stems {option}")
    == stems.map(stem => "{stem.row.text()},{stem.machine.name},{stem.file},{stem.period}")
}

fn correct_with_model(edit stems: List<Labeled>, number: Number, new_liters: u16?) {
  found = stems.find_where(stem => stem.row.number == number)
  old_liters = found.map(at => stems[at].row.liters) else 0
  liters = new_liters else old_liters
  run = run_command("correct --data data --stem s{number} --volume {cubic_meters(liters)}")
  if found is some(at) and (stems[at].period == "open" or liters == old_liters) {
    row = "s{number},{cubic_meters(old_liters)},{cubic_meters(liters)}"
    expect run.exit_code == 0 and run.stdout == "stem,old_volume,new_volume\n{row}\n"
    stems[at].row.liters = liters
  } else {
    expect run.exit_code == 2 and run.stdout == ""
  }
}

test "however files, corrections and closings follow each other, the reports match a plain model" (
  steps: Steps,
) {
  set_time_limit(120s)
  with_machines(["north", "south"], () => {
    expect run_command(sync_once).exit_code == 0
    var stems = List<Labeled>(), names = List<Text>()
    for step in steps {
      match step {
        :collect(machine, is_first_file, rows) => {
          file: Text = if is_first_file { "a.csv" } else { "b.csv" }
          list_rows(machine.name, file, rows.map(row => row.text()).join(" "))
          expect run_command(sync_once).exit_code == 0
          for row in rows {
            if stems.any(stem => stem.row.number == row.number) { continue }
            stems.push(Labeled { row, machine, file, period: "open" })
          }
        }
        :correct(number, liters) => correct_with_model(edit stems, number, liters)
        :close => {
          name = "p{9 - names.size}"  // The order of closing isn't that of the names.
          expect sheet_rows("close --period {name}")
            == machine_rows(stems.filter(stem => stem.period == "open"))
          for edit stem in stems {
            if stem.period == "open" { stem.period = name }
          }

          names.push(name)
        }
      }
    }

    var period_rows = List<Text>()
    for name in names + ["open"] {
      own = stems.filter(stem => stem.period == name)
      expect_reports("--period {name}", own)
      period_rows.push("{name},{figures(own)}")
    }

    expect_reports("", stems)
    expect sheet_rows("periods") == period_rows + [",{figures(stems)}"]
  })
}
