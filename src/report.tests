import ./production { CubicMeters, Stem }

type Species = spruce | pine | birch
data Tree { species: Species, liters: u16 }

fn printed_row(name: Str, trees: [Tree]) -> Text {
  liters = trees.sum(tree => Int(tree.liters))
  "{name},{trees.size},{liters / 1000}.{(liters % 1000).zero_pad(3)}\n"
}

test "each species that was felled has a row, and the last row has them all" (trees: List<Tree>) {
  var tally = Tally.new()
  for number, tree in trees {
    volume = CubicMeters.units(tree.liters)
    tally.add([Stem { id: "{number}", species: tree.species.name, volume }])
  }

  var expected = "species,stems,volume\n"
  for species in [Species.birch, :pine, :spruce] {
    own = trees.filter(tree => tree.species == species)
    if not own.is_empty() { expected.add(printed_row(species.name, own)) }
  }

  expect by_species_of_all(tally) == expected + printed_row("", trees)
}

test "a machine can't add a column or a formula to the report by a species' name" {
  var tally = Tally.new()
  tally.add([
    Stem { id: "a", species: "=1+1", volume: 1 },
    Stem { id: "b", species: "fir,9", volume: 2 },
  ])
  expect by_species_of_all(tally).lines()[1..3] == [`"'=1+1","1","1.000"`, `"fir,9",1,2.000`]
}

test "an identifier or a file's name can't add a column or a formula to the list of stems" {
  stem = Stem { id: "=1+1", species: "pine", volume: 1 }
  entry = Entry { stem, machine: "north", file: "a,b.csv", period: "open" }
  expect csv.rows(stems([entry]), ',')[1] == ["'=1+1", "pine", "1.000", "north", "a,b.csv", "open"]
}
