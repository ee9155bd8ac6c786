// Keeping and discarding subtotals, and answering a query from the smallest table that can.

part of cube

// Returns the coarsest grain that tells apart the members of each of these levels.
// allow(slow-guard): Its `require` only loops over the levels.
pub fn Cube.grain_of(self, levels: [Level]) -> Grain {
  require levels.all(level => has_level(@details.grain, level))
  claim never panics
  claim covers(@details.grain, result)
  claim every level in levels {
    level.dimension < result.size and level.depth <= result[level.dimension]
  }

  claim every dimension, depth in result { depth == 0 or levels.has(Level { dimension, depth }) }

  var grain: Grain = List.filled(@hierarchies.size, 0)
  for level in levels { refine(edit grain, level) }
  grain
}

// Returns the stored table with the fewest rows that can answer a query. No subtotal has more rows
// than the details, and of equal subtotals the first is chosen.
// allow(slow-guard): Its `require` only loops over the dimensions and the filters.
pub fn Cube.source(self, grain: Grain, filters: [Filter]) -> read Totals {
  require suffices(@details.grain, grain, filters)
  claim can_answer(result.grain, grain, filters)
  claim identical(result, @details) or any subtotal in @subtotals { identical(result, subtotal) }
  claim every subtotal in @subtotals {
    if can_answer(subtotal.grain, grain, filters) { result.rows.size <= subtotal.rows.size }
  }

  claim result.rows.size <= @details.rows.size
  claim every at, stored in @stored() {
    if identical(stored, result) {
      every earlier in @stored()[..at] {
        if can_answer(earlier.grain, grain, filters) { result.rows.size < earlier.rows.size }
      }
    }
  }

  claim never panics

  var best: Size? = none
  for index, subtotal in @subtotals {
    invariant every earlier in 0..index {
      if can_answer(@subtotals[earlier].grain, grain, filters) {
        best is some(at)
          and (@subtotals[at].rows.size, at) <= (@subtotals[earlier].rows.size, earlier)
      }
    }

    if not suffices(subtotal.grain, grain, filters) { continue }
    if best is some(at) and @subtotals[at].rows.size <= subtotal.rows.size { continue }
    best = index
  }

  prove every subtotal in @subtotals { subtotal.rows.size <= @details.rows.size } by {
    has_no_more_rows(subtotal, @details, @hierarchies)
  }

  if best is some(at) { @subtotals[at] } else { @details }
}

// Totals the entries that pass every filter, in the groups of a grain. Also returns the stored
// table that it read.
// allow(slow-guard): Its `require` only loops over the dimensions and the filters.
pub fn Cube.query(self, grain: Grain, filters: [Filter]) -> (Totals, read Totals) {
  require suffices(@details.grain, grain, filters)
  claim result.0.grain == grain and result.0.has_real_groups(@hierarchies)
  claim never panics
  claim summarizes(result.0, @details, @hierarchies, filters)
  claim has_occupied_groups(result.0, @details, @hierarchies, filters)
  claim identical(result.1, @source(grain, filters))

  // Any table that can answer gives the same totals, so only these say which one is scanned.
  claim Totals.add_all.calls.size == 1
  claim before Totals.add_all(finer: scanned) { identical(scanned, @source(grain, filters)) }

  source = @source(grain, filters)
  proof stands_in(source, @details, @hierarchies, grain, filters)
  var totals = Totals.new(grain, @measure_count())
  totals.add_all(@hierarchies, source, filters, :plus)
  proof rows_follow_entries(totals, @details, @hierarchies, filters)
  (totals, source)
}

// Starts to keep a subtotal. Returns false if a table of that grain is stored already.
// allow(slow-guard): Its `require` only loops over the dimensions.
pub fn Cube.keep(edit self, grain: Grain) -> Bool {
  require covers(@details.grain, grain)
  claim never panics
  claim identical(self, Cube { ..old self, subtotals: @subtotals })
  claim grain == @details.grain or any subtotal in @subtotals { subtotal.grain == grain }
  claim result == (grain != @details.grain and not (old self).kept().has(grain))
  claim @kept() == (old self).kept() + if result { [grain] } else { [] }

  if grain == @details.grain or @subtotals.any(subtotal => subtotal.grain == grain) { return false }
  (totals, _) = @query(grain, [])
  @subtotals.push(totals)
  true
}

// Stops keeping a subtotal. Returns false if there's none of that grain.
pub fn Cube.discard(edit self, grain: Grain) -> Bool {
  claim identical(self, Cube { ..old self, subtotals: @subtotals })
  claim result == (old @subtotals).any(subtotal => subtotal.grain == grain)
  claim @subtotals.size == old @subtotals.size - Int(result)
  claim @kept() == (old self).kept().filter(other => other != grain)
  claim never panics

  at = @subtotals.find_where(subtotal => subtotal.grain == grain) else return false
  _ = @subtotals.remove(at)
  true
}
