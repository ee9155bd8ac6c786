// The names of a map's measures. A measure's number is its position among them.

import ./core/totals { Measure }
import ./problem { Problem }

// The measure that a plain amount or a plain sum belongs to.
pub const main_measure: Measure = 0

pub type Measures { pub readonly names: Set<Text> }
  claim @names.size > 0

pub fn Measures.new(names: [Str]) -> Measures {
  claim succeeds == are_distinct_measures(names)
  claim if fails problem { blames_list(problem, names) }
  claim if succeeds { result.are(names) }
  claim never panics

  if names.is_empty() { fail Problem.no_measures }
  var declared = Set<Text>()
  for at, name in names {
    invariant declared.size == at
      and every earlier in 0..at { declared.key_at(earlier) == names[earlier] }

    if not declared.add(name) { fail Problem.repeated_measure(name) }
  }

  Measures { names: declared }
}

pub fn Measures.find(self, name: Str) -> Measure {
  claim succeeds == @names.has(name)
  claim if succeeds { result == @names.position(name) }
  claim if fails problem { problem is :unknown_measure(unknown) and unknown == name }
  claim never panics

  @names.position(name) else fail Problem.unknown_measure(name)
}

// Looks up the measures that an edit names. There has to be one, and none may be named twice.
pub fn Measures.find_all(self, names: [Str]) -> List<Measure> {
  claim succeeds == @can_edit(names)
  claim if fails problem { @blames(problem, names) }
  claim if succeeds {
    result.size == names.size and every at, name in names { result[at] == @names.position(name) }
  }

  claim never panics

  if names.is_empty() { fail Problem.no_measures }
  var found = List<Measure>(), is_named = List.filled(@names.size, false)
  for at, name in names {
    invariant found.size == at
      and every earlier in 0..at { found[earlier] == @names.position(names[earlier]) }
    invariant is_named.size == @names.size
      and every each, is_found in is_named { is_found == found.has(each) }
    invariant every later in 0..at {
      every earlier in 0..later { names[earlier] != names[later] }
    }

    measure = @find(name)
    if is_named[measure] { fail Problem.repeated_measure(name) }
    is_named[measure] = true
    found.push(measure)
  }

  found
}

pub fn Measures.add(edit self, name: Str) {
  claim succeeds == not (old @names).has(name)
  claim if fails problem {
    identical(self, old self) and problem is :measure_in_use(used) and used == name
  }

  claim if succeeds { @names.keys() == (old @names).keys() + [name] }
  claim never panics

  if not @names.add(name) { fail Problem.measure_in_use(name) }
}

// Drops a measure, and returns the number that it had. Each later one moves up a place.
pub fn Measures.drop(edit self, name: Str) -> Measure {
  claim succeeds == ((old @names).position(name) is some(at) and at != main_measure)
  claim if fails problem { identical(self, old self) and @blames_drop(problem, name) }
  claim if succeeds {
    result == (old @names).position(name) and @names.keys() == (old @names).keys().without(result)
  }

  claim never panics

  measure = @find(name)
  if measure == main_measure { fail Problem.is_main_measure(name) }
  spec before = @names.keys()
  @names.retain(other => other != name)
  prove @names.keys() == before.filter(other => other != name)
  prove before[..measure].filter(other => other != name) == before[..measure]
  prove before[measure + 1..].filter(other => other != name) == before[measure + 1..]
  measure
}

// These are all the measures, in order.
pub spec fn Measures.are(self, names: [Str]) -> Bool {
  @names.size == names.size and every at, name in names { @names.position(name) == at }
}

// There's at least one name, and none is repeated.
pub spec fn are_distinct_measures(names: [Str]) -> Bool {
  names.size > 0 and every later, name in names {
    every earlier in 0..later { names[earlier] != name }
  }
}

pub spec fn Measures.can_edit(self, names: [Str]) -> Bool {
  are_distinct_measures(names) and every name in names { @names.has(name) }
}

// Blames the list for being empty, or for a name that it repeats.
pub spec fn blames_list(problem: Problem, names: [Str]) -> Bool {
  match problem {
    :no_measures => names.is_empty()
    :repeated_measure(repeated) => any later, name in names {
      name == repeated and any earlier in 0..later { names[earlier] == name }
    }
    else => false
  }
}

// Blames an edit's list for either of those, or for a name that's unknown.
pub spec fn Measures.blames(self, problem: Problem, names: [Str]) -> Bool {
  if problem is :unknown_measure(unknown) {
    any name in names { name == unknown and not @names.has(name) }
  } else {
    blames_list(problem, names)
  }
}

pub spec fn Measures.blames_drop(self, problem: Problem, name: Str) -> Bool {
  match problem {
    :unknown_measure(unknown) => unknown == name and not @names.has(name)
    :is_main_measure(main) => main == name and @names.position(name) == main_measure
    else => false
  }
}
