// Translates between the names that callers use and the numbers that the cube uses.

import ./core/grouping { Level }
import ./core/hierarchy { Id }
import ./problem { Problem }

// The levels go from the coarsest to the finest, as in ["country", "region", "shop"].
pub data Dimension { name: Text, levels: List<Text> }

pub type Catalog {
  pub readonly dimensions: List<Dimension>,
  levels: Map<Text, Level>,
  // A member's id is its position in `members[dimension][depth - 1]`, so none is ever removed.
  members: List<List<Set<Text>>>,
}
  claim are_valid(@dimensions) and indexes(@levels, @dimensions, @dimensions.size, 0)
  claim @members.size == @dimensions.size
    and every index, dimension in @dimensions { @members[index].size == dimension.levels.size }

pub fn Catalog.new(dimensions: [Dimension]) -> Catalog {
  claim succeeds == are_valid(dimensions)
  claim if fails problem { blames_dimensions(problem, dimensions) }
  claim if succeeds {
    result.dimensions == dimensions and every level: Level { result.member_count(level) == 0 }
  }

  claim never panics

  var names = Set<Text>(), levels = Map<Text, Level>()
  for index, dimension in dimensions {
    invariant every name: Text {
      names.has(name) == any at in 0..index { dimensions[at].name == name }
    }

    invariant every later in 0..index {
      dimensions[later].levels.size > 0
        and every earlier in 0..later { dimensions[earlier].name != dimensions[later].name }
    }

    invariant indexes(levels, dimensions, index, 0)

    if not names.add(dimension.name) { fail Problem.repeated_dimension(dimension.name) }
    if dimension.levels.is_empty() { fail Problem.no_levels(dimension.name) }
    for position, name in dimension.levels {
      invariant indexes(levels, dimensions, index, position)

      if levels.has(name) { fail Problem.repeated_level(name) }
      levels[name] = Level { dimension: index, depth: position + 1 }
    }
  }

  members = dimensions.map(dimension => List.filled(dimension.levels.size, Set<Text>()))
  Catalog { dimensions: copy dimensions, levels, members }
}

pub fn Catalog.level_counts(self) -> List<Size> {
  claim result.size == @dimensions.size
  claim every index, count in result { count == @dimensions[index].levels.size }

  @dimensions.map(dimension => dimension.levels.size)
}

// Returns the levels that the names in a path belong to.
pub fn Catalog.levels_of_path(self, dimension: Str, path: [Str]) -> List<Level> {
  claim succeeds
    == any each in @dimensions { each.name == dimension and path.size <= each.levels.size }
  claim if succeeds {
    result.size == path.size and every index, each in @dimensions {
      if each.name == dimension {
        every at, level in result { level == Level { dimension: index, depth: at + 1 } }
      }
    }
  }

  claim never panics

  index = @dimensions.find_where(each => each.name == dimension)
    else fail Problem.unknown_dimension(dimension)

  if path.size > @dimensions[index].levels.size { fail Problem.path_too_long(dimension) }
  List.filled_by(path.size, position => Level { dimension: index, depth: position + 1 })
}

pub fn Catalog.level(self, name: Str) -> Level {
  claim succeeds == (@level_named(name) is not none)
  claim if succeeds { result == @level_named(name) }
  claim if fails problem { @blames_level(problem, name) }
  claim never panics

  @levels.get(name) else fail Problem.unknown_level(name)
}

internal fn Catalog.level_name(self, level: Level) -> Str {
  proved require @has_level(level)
  claim result == name_in(@dimensions, level)

  @dimensions[level.dimension].levels[level.depth - 1]
}

internal fn Catalog.members_of(self, level: Level) -> read Set<Text> {
  proved require @has_level(level)

  @members[level.dimension][level.depth - 1]
}

// Declares a member, whose id is the next one on its level. Returns false if it's declared already.
internal fn Catalog.add_member(edit self, level: Level, name: Str) -> Bool {
  proved require @has_level(level)
  claim result == ((old self).id_of(level, name) is none)
  claim @dimensions == old @dimensions
  claim every other: Level {
    @member_count(other) == (old self).member_count(other) + Int(result and other == level)
  }

  claim every other: Level, member: Text {
    @id_of(other, member)
      == if result and other == level and member == name {
        (old self).member_count(level)
      } else {
        (old self).id_of(other, member)
      }
  }

  claim never panics

  @members[level.dimension][level.depth - 1].add(name)
}

internal fn Catalog.find_member(self, level: Level, name: Str) -> Id? {
  proved require @has_level(level)
  claim result == @id_of(level, name)

  Id(try @members_of(level).position(name))
}

internal fn Catalog.member(self, level: Level, name: Str) -> Id {
  proved require @has_level(level)

  @find_member(level, name) else fail Problem.unknown_member(@level_name(level), name)
}

internal fn Catalog.member_name(self, level: Level, member: Id) -> Str {
  proved require member < @member_count(level)
  claim @id_of(level, result) == member

  @members_of(level).key_at(member)
}

// Looks up a detailed key, which names a member of each dimension's finest level.
pub fn Catalog.key(self, names: [Str]) -> List<Id> {
  claim succeeds == @knows_key(names)
  claim if succeeds { @spells(result, names) }
  claim if fails problem { @blames_key(problem, names) }
  claim never panics

  if names.size != @dimensions.size { fail Problem.wrong_key_size(@dimensions.size, names.size) }
  var key = List<Id>()
  for index, dimension in @dimensions {
    key.push(@member(Level { dimension: index, depth: dimension.levels.size }, names[index]))
  }

  key
}

// The name that a level was declared with, or none if there's no such level.
pub spec fn name_in(dimensions: [Dimension], level: Level) -> Text? {
  dimension = dimensions.get(level.dimension) else return none
  dimension.levels.get(level.depth - 1)
}

// Each dimension has a level, and no two dimensions or levels share a name.
pub spec fn are_valid(dimensions: [Dimension]) -> Bool {
  (every later, dimension in dimensions {
    dimension.levels.size > 0
      and every earlier in 0..later { dimensions[earlier].name != dimension.name }
  })
    and every level: Level, other: Level {
      if name_in(dimensions, level) is some(name) and name_in(dimensions, other) == name {
        level == other
      }
    }
}

// `levels` finds each level of the first `whole` dimensions by its name, and `extra` of the next.
spec fn indexes(levels: Map<Text, Level>, dimensions: [Dimension], whole: Int, extra: Int) -> Bool {
  (every name, level in levels {
    name_in(dimensions, level) == name and (level.dimension, level.depth) <= (whole, extra)
  })
    and every level: Level {
      if name_in(dimensions, level) is some(name)
          and (level.dimension, level.depth) <= (whole, extra) {
        levels.get(name) == level
      }
    }
}

pub spec fn Catalog.has_level(self, level: Level) -> Bool {
  name_in(@dimensions, level) is not none
}

pub spec fn Catalog.level_named(self, name: Str) -> Level? {
  claim every level: Level { (result == level) == (name_in(@dimensions, level) == name) }

  @levels.get(name)
}

pub spec fn Catalog.member_count(self, level: Level) -> Int {
  if @has_level(level) { @members[level.dimension][level.depth - 1].size } else { 0 }
}

pub spec fn Catalog.id_of(self, level: Level, name: Str) -> Int? {
  if @has_level(level) { @members[level.dimension][level.depth - 1].position(name) } else { none }
}

pub spec fn Catalog.finest_id(self, dimension: Int, name: Str) -> Int? {
  levels = @members.get(dimension) else return none
  levels.last()?.position(name)
}

// The names are those of a member of each dimension's finest level.
pub spec fn Catalog.knows_key(self, names: [Str]) -> Bool {
  names.size == @dimensions.size
    and every dimension, name in names { @finest_id(dimension, name) is not none }
}

// The names are those of the key's members.
pub spec fn Catalog.spells(self, key: [Id], names: [Str]) -> Bool {
  names.size == @dimensions.size
    and key.size == names.size
    and every dimension, name in names { @finest_id(dimension, name) == key[dimension] }
}

// To "blame" an argument, a Problem has to name something that's wrong with it.
pub spec fn blames_dimensions(problem: Problem, dimensions: [Dimension]) -> Bool {
  match problem {
    :no_levels(name) => any each in dimensions { each.name == name and each.levels.is_empty() }
    :repeated_dimension(name) => any later, each in dimensions {
      each.name == name and any earlier in 0..later { dimensions[earlier].name == name }
    }
    :repeated_level(name) => any level: Level, other: Level {
      level != other and name_in(dimensions, level) == name and name_in(dimensions, other) == name
    }
    else => false
  }
}

pub spec fn Catalog.blames_level(self, problem: Problem, level: Str) -> Bool {
  problem is :unknown_level(name) and name == level and @level_named(level) is none
}

pub spec fn Catalog.blames_member(self, problem: Problem, level: Level, member: Str) -> Bool {
  problem is :unknown_member(level_name, name)
    and name_in(@dimensions, level) == level_name
    and name == member
    and @id_of(level, member) is none
}

pub spec fn Catalog.blames_key(self, problem: Problem, names: [Str]) -> Bool {
  if names.size != @dimensions.size {
    return problem is :wrong_key_size(expected, found)
      and (expected, found) == (@dimensions.size, names.size)
  }

  any dimension, each in @dimensions {
    @blames_member(problem, Level { dimension, depth: each.levels.size }, names[dimension])
  }
}
