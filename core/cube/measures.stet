// Adding a measure to every table, and dropping one.

part of cube

// Adds a last measure, which has no amounts.
pub fn Cube.add_measure(edit self) {
  claim @measure_count() == (old self).measure_count() + 1
  claim every key: List<Id>, measure: Measure {
    @details.amount(key, measure) == (old @details).amount(key, measure)
  }

  claim identical(@hierarchies, old @hierarchies)
  claim never panics

  @details.add_column()
  for index, edit subtotal in @subtotals {
    invariant every at in 0..index { @subtotals[at].has_widened((old @subtotals)[at]) }
    invariant every at in index..@subtotals.size { identical(@subtotals[at], (old @subtotals)[at]) }

    subtotal.add_column()
  }

  prove every at, subtotal in @subtotals { summarizes(subtotal, @details, @hierarchies, []) } by {
    widening_keeps_sums((old @subtotals)[at], subtotal, old @details, @details, @hierarchies)
  }
}

// Drops a measure's amounts, and the entries that hold no other. Each later measure moves up a
// place.
pub fn Cube.drop_measure(edit self, dropped: Measure) {
  require dropped < @measure_count()
  claim @measure_count() == (old self).measure_count() - 1
  claim every key: List<Id>, measure: Measure {
    @details.amount(key, measure) == (old @details).amount(key, measure + Int(measure >= dropped))
  }

  claim identical(@hierarchies, old @hierarchies)
  claim never panics

  @remove_entries_with_only(dropped)
  spec between = self
  prove every subtotal in @subtotals {
    every _, entries in subtotal.rows { entries > 0 }
  } by {
    rows_follow_entries(subtotal, @details, @hierarchies, [])
  }

  @details.drop_column(dropped)
  for index, edit subtotal in @subtotals {
    invariant every at in 0..index { @subtotals[at].has_dropped(between.subtotals[at], dropped) }
    invariant every at in index..@subtotals.size {
      identical(@subtotals[at], between.subtotals[at])
    }

    subtotal.drop_column(dropped)
  }

  prove every at, subtotal in @subtotals { summarizes(subtotal, @details, @hierarchies, []) } by {
    dropping_keeps_sums(
      between.subtotals[at],
      subtotal,
      between.details,
      @details,
      @hierarchies,
      dropped,
    )
  }

  prove every key, _ in @details.rows {
    any measure in 0..@details.columns.size { @details.amount(key, measure) is not none }
  } by {
    prove every other in 0..between.measure_count() {
      if other != dropped {
        @details.amount(key, other - Int(other > dropped)) == between.details.amount(key, other)
      }
    }
  }
}

fn Cube.remove_entries_with_only(edit self, measure: Measure) {
  claim every key, _ in @details.rows { @holds_another(key, measure) }
  claim every key: List<Id>, other: Measure {
    other == measure or @details.amount(key, other) == (old @details).amount(key, other)
  }

  claim identical(@hierarchies, old @hierarchies) and @details.grain == old @details.grain
  claim @measure_count() == (old self).measure_count() and @kept() == (old self).kept()
  claim never panics

  missing = List<Int?>.filled(@measure_count(), none)
  keys = @keys_with_only(measure)
  for at, key in keys {
    invariant every each: List<Id>, other: Measure {
      @details.amount(each, other)
        == if keys[..at].has(each) { none } else { (old @details).amount(each, other) }
    }

    @put(key, missing)
  }

  // Without these steps, the package's proof and each importer's take a long search.
  prove every key, _ in @details.rows { @holds_another(key, measure) } by {
    prove any other in 0..@measure_count() { @details.amount(key, other) is not none }
    prove not keys.has(key) and (old @details).rows.has(key)
  }
}

// Lists the keys of the entries that hold no measure but this one.
fn Cube.keys_with_only(self, measure: Measure) -> List<List<Id>> {
  claim every key: List<Id> {
    result.has(key) == (@details.rows.has(key) and not @holds_another(key, measure))
  }

  claim never panics

  var keys = List<List<Id>>()
  for row in 0..@details.rows.size {
    has_another = any other in 0..@measure_count() {
      other != measure and @tally_at(row, other).count > 0
    }

    prove has_another == @holds_another(@details.rows.key_at(row), measure)
    if not has_another { keys.push(@details.rows.key_at(row)) }
  }

  keys
}

spec fn Cube.holds_another(self, key: [Id], measure: Measure) -> Bool {
  any other in 0..@measure_count() { other != measure and @details.amount(key, other) is not none }
}
