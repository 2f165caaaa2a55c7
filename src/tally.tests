test "a repeat isn't counted, and one that disagrees is a conflict" {
  pine = Stem { id: "a", species: "pine", volume: 0.5 }
  birch = Stem { id: "b", species: "birch", volume: 0.25 }
  larger_pine = Stem { ..pine, volume: 0.6 }
  var tally = Tally.new()
  tally.add([pine, pine])

  expect tally.news([pine, birch, larger_pine, birch])
    == News { stems: [birch], conflicts: [larger_pine] }

  tally.add([larger_pine, birch])
  expect tally.total == Total { stems: 2, volume: 0.75 }
  expect tally.by_species.get("pine") == Total { stems: 1, volume: 0.5 }
}

test "a correction moves the totals by the difference, and a repeat doesn't undo it" {
  spruce = Stem { id: "a", species: "spruce", volume: 8 }
  larger = Stem { id: "b", species: "spruce", volume: 1.1 }
  pine = Stem { id: "c", species: "pine", volume: 0.5 }
  var tally = Tally.new()
  tally.add([spruce, larger, pine])
  tally.correct("a", 0.8)
  tally.add([spruce])

  expect tally.counted.values() == [Stem { ..spruce, volume: 0.8 }, larger, pine]
  expect tally.total == Total { stems: 3, volume: 2.4 }
  expect tally.by_species.get("spruce") == Total { stems: 2, volume: 1.9 }
  expect tally.by_species.get("pine") == Total { stems: 1, volume: 0.5 }
}

// There are few identifiers, so that they're often repeated.
type Number = Int where 0 <= it < 6
type Species = pine | spruce | birch
data Row { number: Number, species: Species, liters: u16 }

fn Row.stem(self) -> Stem {
  Stem { id: "s{@number}", species: @species.name, volume: CubicMeters.units(@liters) }
}

test "the totals are those of each identifier's first row" (files: List<List<Row>>) {
  var tally = Tally.new()
  for file in files { tally.add(tally.news(file.map(row => row.stem())).stems) }

  rows = files.flat_map(file => file)
  firsts = [0, 1, 2, 3, 4, 5].filter_map(number => rows.first_where(row => row.number == number))
  expect tally.total.stems == firsts.size
  for species in Species.all {
    own = firsts.filter(row => row.species == species)
    total = tally.by_species.get(species.name) else Total {}
    expect total.stems == own.size and total.volume.units == own.sum(row => Int(row.liters))
  }
}
