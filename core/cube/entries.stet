// Reading and storing one entry. Each subtotal follows the change.

part of cube

pub fn Cube.get(self, key: [Id], measure: Measure) -> Int? {
  require measure < @measure_count()
  claim result == @details.amount(key, measure)
  claim never panics

  as_amount(@tally_at(@details.rows.position(key), measure))
}

// Returns a key's amount of each measure. They're all missing if it has no entry.
pub fn Cube.amounts(self, key: [Id]) -> List<Int?> {
  claim result.size == @measure_count()
  claim every measure, amount in result { amount == @details.amount(key, measure) }
  claim never panics

  row = @details.rows.position(key)
  List.filled_by(@measure_count(), measure => as_amount(@tally_at(row, measure)))
}

fn Cube.tally_at(self, row: Int?, measure: Measure) -> Tally {
  if row is some(at) { @details.columns[measure][at] } else { nothing }
}

// An entry's tally is of one amount, or of none if that's missing.
fn as_amount(tally: Tally) -> Int? {
  if tally.count == 0 { none } else { Int(tally.sum) }
}

// Stores an amount of each measure under a key, or removes the key's entry if they're all missing.
// allow(slow-guard): Its `require` only loops over the dimensions.
pub fn Cube.put(edit self, key: [Id], amounts: [Int?]) {
  require is_key(@hierarchies, key, @details.grain), amounts.size == @measure_count()
  claim every measure, amount in amounts { @details.amount(key, measure) == amount }
  claim every other: List<Id>, measure: Measure {
    other == key or @details.amount(other, measure) == (old @details).amount(other, measure)
  }

  claim identical(@hierarchies, old @hierarchies)
  claim never panics

  proof details_are_plausible(@details)
  change = @change_to(key, amounts) else return
  @details.add(key, change)
  proof entries_stay_single(old @details, @details, key, amounts)
  var group = List<Id>()
  for index, edit subtotal in @subtotals {
    invariant @subtotals.size == old @subtotals.size
    invariant every at in 0..index { summarizes(@subtotals[at], @details, @hierarchies, []) }
    invariant every at in index..@subtotals.size {
      summarizes(@subtotals[at], old @details, @hierarchies, [])
    }

    lift(@hierarchies, key, @details.grain, subtotal.grain, edit group)
    proof summary_is_plausible(subtotal, old @details, @hierarchies, [])
    subtotal.add(group, change)
  }
}

// Returns what to add to a key's entry to leave it with these amounts, or none if it has no entry
// and needs none.
fn Cube.change_to(self, key: [Id], amounts: [Int?]) -> Change? {
  proved require amounts.size == @measure_count()
  claim if result is some(change) {
    change.tallies.size == amounts.size and every part: Part {
      @details.held(key, part) + change.get(part) == entry_part(amounts, part)
        and is_within(change.get(part), part, 2)
    }
  } else {
    not @details.rows.has(key) and every amount in amounts { amount is none }
  }

  claim never panics

  row = @details.rows.position(key)
  needs_entry = amounts.any(amount => amount is not none)
  if row is none and not needs_entry { return none }
  prove every measure in 0..amounts.size { @tally_at(row, measure) == @details.tally(key, measure) }
  Change {
    entries: Int(needs_entry) - Int(row is not none),
    tallies: List.filled_by(amounts.size, measure => {
      as_tally(amounts[measure]).plus(@tally_at(row, measure).negated())
    }),
  }
}

fn as_tally(amount: Int?) -> Tally {
  if amount is some(sum) { Tally { sum, count: 1 } } else { nothing }
}
