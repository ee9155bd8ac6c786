// Scaling a measure's amounts, and adding its subtotals up again.

part of cube

// Scales each amount of a measure. Returns false, and changes nothing, if one wouldn't fit.
pub fn Cube.scale(edit self, measure: Measure, fraction: Fraction) -> Bool {
  require measure < @measure_count()
  claim result == (old self).has_room_to_scale(measure, fraction)
  claim if result {
    every key: List<Id>, each: Measure {
      before = (old @details).amount(key, each)
      @details.amount(key, each)
        == if each == measure and before is some(amount) {
          fraction.rounded(amount)
        } else {
          before
        }
    }
  }

  claim if not result or fraction.numerator == fraction.denominator { identical(self, old self) }
  claim identical(@hierarchies, old @hierarchies) and identical(@details.rows, old @details.rows)
  claim never panics

  if fraction.numerator == fraction.denominator { return true }
  sums = @scaled_sums(measure, fraction) else return false

  // Rounded amounts needn't add up to their rounded sum, so a subtotal can't be scaled itself.
  @details.set_sums(measure, sums)
  prove every subtotal in @subtotals {
    summarizes_but_sums(subtotal, @details, @hierarchies, measure)
  } by {
    scaling_keeps_the_rest(subtotal, old @details, @details, @hierarchies, measure)
  }

  add_up_again(edit @subtotals, @details, @hierarchies, measure)
  true
}

// Returns each entry's scaled amount, with 0 for one that's missing, or none if one doesn't fit.
fn Cube.scaled_sums(self, measure: Measure, fraction: Fraction) -> List<i128>? {
  proved require measure < @measure_count()
  claim (result is not none) == @has_room_to_scale(measure, fraction)
  claim if result is some(sums) {
    sums.size == @details.rows.size and every at, sum in sums {
      sum == fraction.rounded(@details.tally(@details.rows.key_at(at), measure).sum)
    }
  }

  claim never panics

  var sums = List<i128>()
  for at, tally in @details.columns[measure] {
    invariant sums.size == at and every row, sum in sums {
      amount = @details.tally(@details.rows.key_at(row), measure).sum
      sum == fraction.rounded(amount) and fraction.fits(amount)
    }

    prove tally == @details.tally(@details.rows.key_at(at), measure)
    sums.push(try fraction.times(Int(tally.sum)))
  }

  sums
}

// Puts one measure's sums right in each subtotal, from the smallest table that's finer than it.
fn add_up_again(
  edit subtotals: [Totals],
  details: Totals,
  hierarchies: [Hierarchy],
  measure: Measure,
) {
  proved require has_single_entries(details), has_single_amounts(details)
  proved require details.grain.size == hierarchies.size, details.has_real_groups(hierarchies)
  proved require measure < details.columns.size
  proved require every subtotal in subtotals {
    summarizes_but_sums(subtotal, details, hierarchies, measure)
  }

  claim every at, subtotal in subtotals {
    subtotal.grain == (old subtotals)[at].grain and summarizes(subtotal, details, hierarchies, [])
  }

  claim never panics

  order = finest_first(subtotals)
  for done, at in order {
    invariant every other, subtotal in subtotals {
      subtotal.grain == (old subtotals)[other].grain
        and summarizes_but_sums(subtotal, details, hierarchies, measure)
    }

    invariant every other in order[..done] {
      summarizes(subtotals[other], details, hierarchies, [])
    }

    source = smallest_covering(subtotals, order[..done], subtotals[at].grain) else details
    proof stands_in(source, details, hierarchies, subtotals[at].grain, [])
    proof rows_are_ready(subtotals[at], source, hierarchies)
    sums = subtotals[at].sums_from(hierarchies, source, measure)
    spec stale = subtotals[at]
    subtotals[at].set_sums(measure, sums)
    proof new_sums_mend(stale, subtotals[at], details, hierarchies, measure)
  }
}

// Of the subtotals at these positions, returns the one with the fewest rows that covers a grain.
fn smallest_covering(subtotals: [Totals], positions: [Size], grain: Grain) -> read Totals? {
  proved require every at in positions { at < subtotals.size }
  claim if result is some(found) {
    covers(found.grain, grain) and any at in positions { identical(found, subtotals[at]) }
  }

  claim never panics

  covering = positions.filter(at => covers(subtotals[at].grain, grain))
  subtotals[try covering.min_by(at => subtotals[at].rows.size)]
}

// Lists the subtotals' positions, so that each comes after all those that are finer than it.
//
// Lists are compared at the first place where they differ. A finer grain is at least as deep in
// every dimension, so at that place it's the deeper one, and it's the greater list. If neither of
// two grains is finer, neither table can be added up from the other, so any order will do.
fn finest_first(subtotals: [Totals]) -> List<Size> {
  claim every at in result { at < subtotals.size }
  claim every at in 0..subtotals.size { result.has(Size(at)) }
  claim never panics

  var order = List.filled_by(subtotals.size, at => Size(at))
  order.sort_with((a, b) => subtotals[a].grain > subtotals[b].grain)
  order
}

pub spec fn Cube.has_room_to_scale(self, measure: Measure, fraction: Fraction) -> Bool {
  every key: List<Id> {
    if @details.amount(key, measure) is some(amount) { fraction.fits(amount) }
  }
}
