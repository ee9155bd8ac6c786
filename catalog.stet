// Translates between the names that callers use and the numbers that the cube uses.

import ./core/grain { Level }
import ./core/hierarchy { Id }
import ./problem { Problem }

// The levels go from the coarsest to the finest, as in ["country", "region", "shop"].
pub data Dimension { name: Text, levels: List<Text> }

pub type Catalog {
  dimensions: List<Dimension>,
  levels: Map<Text, Level>,
  // A member's id is its position in `members[dimension][depth - 1]`, so none is ever removed.
  members: List<List<Set<Text>>>,
}

pub fn Catalog.new(dimensions: [Dimension]) -> Catalog {
  var names = Set<Text>(), levels = Map<Text, Level>()
  for index, dimension in dimensions {
    if not names.add(dimension.name) { fail Problem.repeated_dimension(dimension.name) }
    if dimension.levels.is_empty() { fail Problem.no_levels(dimension.name) }
    for position, name in dimension.levels {
      if levels.has(name) { fail Problem.repeated_level(name) }
      levels[name] = Level { dimension: index, depth: position + 1 }
    }
  }

  members = dimensions.map(dimension => List.filled(dimension.levels.size, Set<Text>()))
  Catalog { dimensions: copy dimensions, levels, members }
}

pub fn Catalog.level_counts(self) -> List<Size> {
  @dimensions.map(dimension => dimension.levels.size)
}

// Returns the levels that the names in a path belong to.
pub fn Catalog.levels_of_path(self, dimension: Str, path: [Str]) -> List<Level> {
  index = @dimensions.find_where(each => each.name == dimension)
    else fail Problem.unknown_dimension(dimension)

  if path.size > @dimensions[index].levels.size { fail Problem.path_too_long(dimension) }
  List.filled_by(path.size, position => Level { dimension: index, depth: position + 1 })
}

pub fn Catalog.level(self, name: Str) -> Level {
  @levels.get(name) else fail Problem.unknown_level(name)
}

pub fn Catalog.level_name(self, level: Level) -> Str {
  @dimensions[level.dimension].levels[level.depth - 1]
}

pub fn Catalog.members_of(self, level: Level) -> edit Set<Text> {
  @members[level.dimension][level.depth - 1]
}

pub fn Catalog.find_member(self, level: Level, name: Str) -> Id? {
  Id(try @members_of(level).position(name))
}

pub fn Catalog.member(self, level: Level, name: Str) -> Id {
  @find_member(level, name) else fail Problem.unknown_member(@level_name(level), name)
}

pub fn Catalog.member_name(self, level: Level, member: Id) -> Str {
  @members_of(level).key_at(member)
}

// Looks up a detailed key, which names a member of each dimension's finest level.
pub fn Catalog.key(self, names: [Str]) -> List<Id> {
  if names.size != @dimensions.size { fail Problem.wrong_key_size(@dimensions.size, names.size) }
  var key = List<Id>()
  for index, dimension in @dimensions {
    key.push(@member(Level { dimension: index, depth: dimension.levels.size }, names[index]))
  }

  key
}
