// The running totals, in which each stem counts once.
import ./production { CubicMeters, Stem, StemVolume }

pub data Total { stems: Int = 0, volume: CubicMeters = 0 }

pub type Tally {
  pub readonly counted: Map<Text, Stem> = Map(),  // by identifier, in the order counted
  pub readonly total: Total = Total {},
  pub readonly by_species: Map<Text, Total> = Map(),
}
  // A stem can only be kept under its own identifier, so it's kept once.
  claim every id, stem in @counted { stem.id == id }

  // The totals are those of the counted stems.
  claim @total.stems == @counted.size
  claim @total.volume == @counted.values().sum(stem => stem.volume)
  claim every species: Text {
    (@by_species.get(species) else Total {}).stems
      == @counted.values().count(stem => stem.species == species)
  }
  claim every species: Text {
    (@by_species.get(species) else Total {}).volume
      == @counted.values().sum(stem => if stem.species == species { stem.volume } else { 0 })
  }

  // A stem that has been counted is never dropped, and only its volume can change.
  claim every method {
    every id, stem in (old self).counted { @counted.get(id)?.species == stem.species }
  }

pub fn Tally.new() -> Tally { Tally {} }

pub fn Total.plus(self, stem: Stem) -> Total {
  Total { stems: @stems + 1, volume: @volume + stem.volume }
}

// The first of the stems that has this identifier.
pub spec fn first_reading(stems: [Stem], id: Text) -> Stem? {
  stems.first_where(stem => stem.id == id)
}

// Counts the stems that haven't been counted yet.
pub fn Tally.add(edit self, stems: [Stem]) {
  // Every one of the stems is now counted, and nothing else is added. The first reading stands,
  // even where the stems themselves repeat an identifier.
  claim every id: Text {
    @counted.get(id) == ((old self).counted.get(id) else first_reading(stems, id))
  }

  // New stems go after the others, which keep their places.
  claim every at in 0..(old self).counted.size {
    at < @counted.size and @counted.key_at(at) == (old self).counted.key_at(at)
  }

  // Stems that come again change nothing.
  claim if stems.all(stem => (old self).counted.has(stem.id)) { identical(self, old self) }

  for at, stem in stems {
    invariant every id: Text {
      @counted.get(id) == ((old self).counted.get(id) else first_reading(stems[..at], id))
    }

    if @counted.has(stem.id) { continue }
    @counted[stem.id] = stem
    @total = @total.plus(stem)
    @by_species[stem.species] = (@by_species.get(stem.species) else Total {}).plus(stem)
  }
}

// Gives a counted stem another volume.
pub fn Tally.correct(edit self, id: Text, volume: StemVolume) {
  proved require @counted.has(id)

  // That stem has the new volume, and keeps its species and its place. No other is touched.
  claim @counted.get(id) == Stem { ..(old self).counted[id], volume }
  claim every other: Text {
    other == id or @counted.get(other) == (old self).counted.get(other)
  }

  claim @counted.keys() == (old self).counted.keys()

  stem = copy @counted[id]
  change = volume - stem.volume
  @counted[id].volume = volume
  @total.volume += change
  @by_species[stem.species].volume += change
}

// What a file adds to a tally. `conflicts` are the repeats whose species or volume differs from
// the one that counts.
pub data News { stems: List<Stem>, conflicts: List<Stem> }

pub fn Tally.news(self, stems: [Stem]) -> News {
  // No uncounted stem is left out, and none is made up.
  claim every stem in stems {
    @counted.has(stem.id) or result.stems.any(new => new.id == stem.id)
  }

  claim every new in result.stems { stems.has(new) and not @counted.has(new.id) }

  // The first reading stands, and the conflicts are exactly the rows that differ from it.
  claim every new in result.stems { first_reading(stems, new.id) == new }
  claim every stem in stems {
    result.conflicts.has(stem)
      == ((@counted.get(stem.id) else first_reading(stems, stem.id)) != stem)
  }

  var unseen = Map<Text, Stem>(), conflicts = List<Stem>()
  for at, stem in stems {
    invariant every id: Text {
      unseen.get(id) == if @counted.has(id) { none } else { first_reading(stems[..at], id) }
    }

    invariant every row: Stem {
      conflicts.has(row)
        == (stems[..at].has(row) and (@counted.get(row.id) else unseen.get(row.id)) != row)
    }

    if (@counted.get(stem.id) else unseen.get(stem.id)) is some(first) {
      if first != stem { conflicts.push(stem) }
    } else {
      unseen[stem.id] = stem
    }
  }

  News { stems: unseen.values(), conflicts }
}
