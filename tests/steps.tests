// The steps of a generated run, and how to draw one. A step picks its names by number, so it suits
// a map of any shape. pair.tests carries it out.

import random

// With few names, steps often meet. Every level uses the same ones, so a mix-up of levels shows.
pub type Name = a | b | c

// Enough names for any key or path. A step uses the first few.
pub type Names = [Name; 7]

// Chooses a level, a dimension or a table, by its remainder.
pub type Pick = u8

// Small amounts often cancel out, and extreme ones overflow.
pub table Amount | value: Int {
  zero           | 0
  one            | 1
  minus_one      | -1
  seven          | 7
  highest        | Int.max_value()
  lowest         | Int.min_value()
}

// A numerator or a denominator. The even ones make halves.
pub table Factor | value: Int {
  zero           | 0
  one            | 1
  minus_one      | -1
  two            | 2
  three          | 3
  minus_five     | -5
  ten            | 10
  highest        | Int.max_value()
  lowest         | Int.min_value()
}

pub data Condition { level: Pick, members: List<Name> }

pub type Step =
  | declare(dimension: Pick, size: Pick, path: Names)
  | declare_child(level: Pick, parent: Name, child: Name)
  | set(Names, Amount)
  | add(Names, Amount)
  | remove(Names)
  | remove_entry(Pick)
  | use_key_of_size(Pick, Names)
  | move(Pick, Name, Name)
  | keep(List<Pick>)
  | discard(List<Pick>)
  | discard_kept(Pick)
  | query(List<Pick>, List<Condition>)
  | set_amounts(Names, List<(Pick, Amount)>)
  | add_amounts(Names, List<(Pick, Amount)>)
  | clear_amounts(Names, List<Pick>)
  | clear_entry(entry: Pick, measures: List<Pick>)
  | add_measure(Pick)
  | drop_measure(Pick)
  | scale(measure: Pick, numerator: Factor, denominator: Factor)

// Draws a step that edits the main measure, the members or the tables, or that queries.
pub fn random_step(edit rng: random.Rng) -> Step {
  names = random_names(edit rng)
  pick = Pick(rng.below(256))
  picks = List.filled_by(rng.below(4), _ => Pick(rng.below(256)))
  match rng.below(24) {
    0 => :declare(pick, Pick(rng.below(256)), names)
    1..=3 => :declare_child(pick, names[0], names[1])
    4..=6 => :set(names, one_of(edit rng, Amount.all))
    7..=8 => :add(names, one_of(edit rng, Amount.all))
    9..=10 => :remove(names)
    11 => :remove_entry(pick)
    12 => :use_key_of_size(pick, names)
    13..=17 => :move(pick, names[0], names[1])
    18..=19 => :keep(picks)
    20 => if rng.below(2) == 0 { :discard_kept(pick) } else { :discard(picks) }
    else => :query(picks, List.filled_by(rng.below(4), at => Condition {
      level: Pick(rng.below(256)),
      members: copy names[at..at + rng.below(4)],
    }))
  }
}

// Draws a step that edits some measures of an entry, or that adds or drops a measure.
pub fn random_measure_step(edit rng: random.Rng) -> Step {
  names = random_names(edit rng)
  pick = Pick(rng.below(256))

  // Picks that are in a row name different measures, if the map has that many.
  picks = List.filled_by(one_of(edit rng, [0, 1, 1, 1, 1, 2, 2, 3]), at => pick -% Pick(at))
  amounts = picks.map(measure => (measure, one_of(edit rng, Amount.all)))
  match rng.below(16) {
    0..=4 => :set_amounts(names, amounts)
    5..=9 => :add_amounts(names, amounts)
    10 => :clear_amounts(names, picks)
    11..=12 => :clear_entry(Pick(rng.below(256)), picks)
    13..=14 => :add_measure(pick)
    else => :drop_measure(pick)
  }
}

pub fn random_scaling_step(edit rng: random.Rng) -> Step {
  :scale(Pick(rng.below(256)), one_of(edit rng, Factor.all), one_of(edit rng, Factor.all))
}

fn random_names(edit rng: random.Rng) -> Names {
  var names: Names = [:a; 7]
  for edit name in names { name = one_of(edit rng, Name.all) }
  names
}

pub fn one_of<T: Copy>(edit rng: random.Rng, choices: [T]) -> T { choices[rng.below(choices.size)] }
