// Changes some of an entry's amounts, for each of the five calls that do.

part of subtotals

// The plain `set` and `add` give their measure no name.
const unnamed: Str = ""

// What a call does to the amounts of some measures. It borrows the call's own list, since making
// another would slow each edit down. A name in the list is only there for a refusal to give.
type Edit = set([(Str, Int)]) | add([(Str, Int)]) | clear

// Reads a key's entry, changes its amounts of these measures, and stores it. If one of them
// wouldn't fit, it stores nothing.
inline fn SubtotalMap.edit_entry(edit self, ids: [Id], measures: [Measure], change: Edit)
    fails Problem {
  proved require is_key(@cube.hierarchies, ids, @cube.details.grain)
  proved require if change is :set(amounts) | :add(amounts) { amounts.size == measures.size }
  proved require every later, measure in measures {
    measure < @cube.measure_count() and every earlier in 0..later { measures[earlier] != measure }
  }

  spec before = old @cube.details
  claim succeeds
    == every at, measure in measures { change.can_apply(at, before.amount(ids, measure)) }
  claim if fails problem {
    identical(self, old self)
      and change is :add(amounts)
      and problem is :measure_out_of_range(name)
      and any at, measure in measures {
        name == amounts[at].0 and not change.can_apply(at, before.amount(ids, measure))
      }
  }

  claim if succeeds {
    every at, measure in measures {
      @cube.details.amount(ids, measure) == change.applied(at, before.amount(ids, measure))
    }
  }

  claim every other: List<Id>, measure: Measure {
    (other == ids and measures.has(measure))
      or @cube.details.amount(other, measure) == before.amount(other, measure)
  }

  claim identical(@names, old @names) and identical(@measure_names, old @measure_names)
  claim identical(@cube.hierarchies, old @cube.hierarchies) and @cube.kept() == (old @cube).kept()
  claim never panics

  var entry = @cube.amounts(ids)
  for at, measure in measures {
    invariant @agrees_except(ids, entry, measures[..at])
    invariant every done in 0..at {
      stored = before.amount(ids, measures[done])
      change.can_apply(done, stored) and entry[measures[done]] == change.applied(done, stored)
    }

    entry[measure] = match change {
      :set(amounts) => amounts[at].1
      :add(amounts) => {
        (name, amount) = amounts[at]
        (entry[measure] else 0).checked_add(amount) else fail Problem.measure_out_of_range(name)
      }
      :clear => none
    }
  }

  @cube.put(ids, entry)
}

// What the edit makes of its measure at this position, however large that is.
spec fn Edit.applied(self, at: Int, stored: Int?) -> Int? {
  match self {
    :set(amounts) => amounts.get(at)?.1
    :add(amounts) => (stored else 0) + (amounts.get(at)?.1 else 0)
    :clear => none
  }
}

spec fn Edit.can_apply(self, at: Int, stored: Int?) -> Bool {
  Int.min_value() <= (@applied(at, stored) else 0) <= Int.max_value()
}

// The entry has the key's stored amount of each measure, apart from these.
spec fn SubtotalMap.agrees_except(self, ids: [Id], entry: [Int?], measures: [Measure]) -> Bool {
  entry.size == @cube.measure_count() and every measure in 0..entry.size {
    (any each in measures { each == measure })
      or entry[measure] == @cube.details.amount(ids, measure)
  }
}
