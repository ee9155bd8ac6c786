// Runs generated steps on maps of many shapes, and compares each with the model.

import random
import ./names { look_alikes }
import ./pair { Pair, Shape }
import ./steps { Name, Step, one_of, random_measure_step, random_scaling_step, random_step }

test "any map agrees with the model after every step" (
  shape: Shape,
  word: u8,
  measure_count: u8,
  steps: List<Step>,
) {
  var pair = Pair.new(shape, word, measure_count % 5)
  for step in steps {
    pair.run(step)
    pair.compare()
  }
}

// Generated lists are short, and seldom have several tables, entries and moves all at once.
fn run_busily(take pair: Pair, seed: Int, step_count: Int = 400) {
  var rng = random.new(u64(seed))
  for _ in 0..step_count {
    pair.run(random_step(edit rng))
    pair.compare()
  }
}

test "a map agrees with the model through a long, busy run" {
  seed = each(0..6)
  run_busily(Pair.new([3, 2, 1], first_word: 5 * seed), seed)
}

test "a map agrees with the model if it has no dimensions, one, many or deep ones" {
  shapes: List<Shape> = [[], [1], [6], [2, 5], [4, 1, 4], [1, 2, 1, 3, 2]]
  at = each(0..shapes.size)
  run_busily(Pair.new(shapes[at], first_word: 6 * at), seed: at)
}

test "a map agrees with the model if it has any of the names that look alike" {
  first_word = each(0..look_alikes.size)
  run_busily(Pair.new([3, 2], first_word), seed: first_word, step_count: 100)
}

test "a map agrees with the model as its measures are edited, added and dropped" {
  shapes: List<Shape> = [[], [2], [2, 2], [3, 2], [3, 2, 1]]
  seed = each(0..shapes.size)
  var pair = Pair.new(shapes[seed], first_word: 7 * seed, measure_count: seed)
  var rng = random.new(u64(seed))
  for _ in 0..600 {
    pair.run(if rng.below(2) == 0 { random_step(edit rng) } else { random_measure_step(edit rng) })
    pair.compare()
  }
}

test "a map agrees with the model as its measures are scaled" {
  shapes: List<Shape> = [[], [3], [2, 2], [3, 2, 1]]
  seed = each(0..shapes.size)
  var pair = Pair.new(shapes[seed], first_word: 3 * seed, measure_count: seed)
  var rng = random.new(u64(seed))
  for _ in 0..600 {
    pair.run(match rng.below(4) {
      0 => random_scaling_step(edit rng)
      1 => random_measure_step(edit rng)
      else => random_step(edit rng)
    })

    pair.compare()
  }
}

// A move only looks its member's rows up in a table that's much larger than the runs above make.
test "a map agrees with the model as its members move among a crowd" {
  cases: List<(Shape, Int)> = [([3], 0), ([2, 2], 0), ([2, 3], 1), ([1, 2, 2], 1)]
  seed = each(0..cases.size)
  (shape, crowded) = cases[seed]
  var pair = Pair.new(shape, first_word: 0, measure_count: seed)
  var rng = random.new(u64(seed))
  dimension = copy pair.model.dimensions[crowded]
  levels = dimension.levels
  for member in 0..900 {
    pair.declare(dimension.name, pair.spelled(List.filled(levels.size - 1, :a)) + ["m{member}"])
    var key = pair.spelled(List.filled_by(shape.size, _ => one_of(edit rng, [Name.a, :b])))
    key[crowded] = "m{member}"
    pair.set(key, member)
  }

  pair.keep([levels[0]])
  for _ in 0..20 {
    for _ in 0..10 {
      pair.run(random_step(edit rng))
      pair.run(random_measure_step(edit rng))
    }

    for member in Name.all {
      pair.move(levels[levels.size - 1], pair.spell(member), pair.spell(one_of(edit rng, Name.all)))
    }

    pair.compare()
  }
}

test "any amount is scaled by any fraction as the model scales it" (
  amount: Int,
  numerator: Int,
  denominator: Int,
) {
  var pair = Pair.new([], first_word: 0)
  pair.set([], amount)
  pair.scale("amount", numerator, denominator)
  pair.compare()
}
