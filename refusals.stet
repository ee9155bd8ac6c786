// The words for claiming which Problem a refused call fails with, besides those in catalog.stet and
// measures.stet. To "blame" an argument, a Problem has to name something that's wrong with it.
// Nothing here runs.

part of subtotals

spec fn SubtotalMap.blames_levels(self, problem: Problem, levels: [Str]) -> Bool {
  any level in levels { @names.blames_level(problem, level) }
}

// Blames the level if it's unknown, and otherwise one of the members.
spec fn SubtotalMap.blames_filter(self, problem: Problem, filter: Filter) -> Bool {
  named = @names.level_named(filter.level) else return @names.blames_level(problem, filter.level)
  any member in filter.members { @names.blames_member(problem, named, member) }
}

// Blames the dimension if it's unknown, and otherwise the path.
spec fn SubtotalMap.blames_path(self, problem: Problem, dimension: Str, path: [Str]) -> Bool {
  index = @names.dimensions.find_where(each => each.name == dimension)
    else return problem is :unknown_dimension(name) and name == dimension

  if path.size > @names.dimensions[index].levels.size {
    problem is :path_too_long(name) and name == dimension
  } else {
    @blames_parent(problem, Size(index), path)
  }
}

// Blames the path for a member that's under another parent, and names the parent that it has.
spec fn SubtotalMap.blames_parent(self, problem: Problem, dimension: Size, path: [Str]) -> Bool {
  problem is :has_other_parent(level_name, member, parent) and any at in 1..path.size {
    level = Level { dimension, depth: at + 1 }
    name_in(@names.dimensions, level) == level_name
      and member == path[at]
      and parent != path[at - 1]
      and @is_under(level, member, parent)
  }
}

// Blames the key if it's unknown, and otherwise the measures that the edit names.
spec fn SubtotalMap.blames_edit(self, problem: Problem, key: [Str], measures: [Str]) -> Bool {
  if @names.knows_key(key) {
    @measure_names.blames(problem, measures)
  } else {
    @names.blames_key(problem, key)
  }
}

// Blames a measure whose amount would leave the range of an Int.
spec fn SubtotalMap.blames_range(
  self,
  problem: Problem,
  key: [Str],
  amounts: [(Str, Int)],
) -> Bool {
  problem is :measure_out_of_range(measure) and any (name, amount) in amounts {
    name == measure and not @has_room_to_add(key, name, amount)
  }
}

// Blames the measure if it's unknown, then the denominator, and otherwise the measure's range.
spec fn SubtotalMap.blames_scale(self, problem: Problem, measure: Str, denominator: Int) -> Bool {
  if not @measure_names.names.has(measure) {
    problem is :unknown_measure(name) and name == measure
  } else if denominator <= 0 {
    problem is :denominator_not_positive(number) and number == denominator
  } else {
    problem is :measure_out_of_range(name) and name == measure
  }
}
