// The shape of one dimension: which member is beneath which. Members are only numbers here.

// A member's position among the members of its level.
pub type Id = u32

// How far down a level is. Depth 0 has just the root, which stands for the whole dimension.
pub type Depth = Size

pub const root: Id = 0

// `parents[depth][member]` is a member of the level above. The root is its own parent.
pub type Hierarchy { parents: List<List<Id>> }
  claim @parents.size > 0 and @parents[0].size == 1
  claim every depth in 1..@parents.size {
    every parent in @parents[depth] { parent < @parents[depth - 1].size }
  }

pub fn Hierarchy.new(level_count: Size) -> Hierarchy {
  claim result.level_count() == level_count
  claim every depth: Depth { depth == 0 or result.parents_at(depth).size == 0 }

  var parents = List.filled(level_count + 1, List<Id>())
  parents[0].push(root)
  Hierarchy { parents }
}

pub fn Hierarchy.has(self, depth: Depth, member: Id) -> Bool {
  depth < @parents.size and member < @parents[depth].size
}

pub fn Hierarchy.member_count(self, depth: Depth) -> Size {
  require depth < @parents.size

  @parents[depth].size
}

pub fn Hierarchy.parent(self, depth: Depth, member: Id) -> Id {
  require @has(depth, member)

  @parents[depth][member]
}

// Returns the member at the depth `to` that's above a member at the depth `from`, or is that
// member.
internal fn Hierarchy.ancestor(self, member: Id, from: Depth, to: Depth) -> Id {
  require to <= from
  proved require @has(from, member)
  claim result == @over(member, from, to)
  claim never panics

  if to == 0 { return root }
  var found = member, depth = from
  while depth > to {
    found = @parents[depth][found]
    depth -= 1
  }

  found
}

// Adds a member, whose id is the next one on its level.
pub fn Hierarchy.add(edit self, depth: Depth, parent: Id) {
  require 0 < depth < @parents.size, @has(depth - 1, parent)
  claim @parents_at(depth) == (old self).parents_at(depth) + [parent]
  claim every other: Depth {
    other == depth or @parents_at(other) == (old self).parents_at(other)
  }

  claim @extends(old self) and @level_count() == (old self).level_count()

  @parents[depth].push(parent)
}

pub fn Hierarchy.set_parent(edit self, depth: Depth, member: Id, parent: Id) {
  require depth > 0, @has(depth, member), @has(depth - 1, parent)
  claim @parent_of(depth, member) == parent
  claim @differs_only_at(old self, depth, member) and @level_count() == (old self).level_count()
  claim every at: Depth { @parents_at(at).size == (old self).parents_at(at).size }

  @parents[depth][member] = parent
}

pub spec fn Hierarchy.level_count(self) -> Int { @parents.size - 1 }

pub spec fn Hierarchy.parents_at(self, depth: Int) -> [Id] { @parents.get(depth) else [] }

// A member that doesn't exist is given the root, so that claims needn't rule it out.
pub spec fn Hierarchy.parent_of(self, depth: Int, member: Id) -> Id {
  @parents_at(depth).get(member) else root
}

// What `ancestor` means: the member that's reached by following parents up to the depth `to`.
pub spec fn Hierarchy.over(self, member: Id, from: Int, to: Int) -> Id {
  decreases from

  if to <= 0 { return root }
  if from <= to { member } else { @over(@parent_of(from, member), from - 1, to) }
}

// Every member of `before` is still here, under the same parent.
pub spec fn Hierarchy.extends(self, before: Hierarchy) -> Bool {
  every depth: Depth, member: Id {
    if before.has(depth, member) {
      @has(depth, member) and @parent_of(depth, member) == before.parent_of(depth, member)
    }
  }
}

// The members are those of `before`, and all but this one have the same parent.
pub spec fn Hierarchy.differs_only_at(self, before: Hierarchy, depth: Int, member: Id) -> Bool {
  every at: Depth, other: Id {
    @has(at, other) == before.has(at, other)
      and ((at, other) == (depth, member) or @parent_of(at, other) == before.parent_of(at, other))
  }
}

pub proof fn climbs_in_stages(tree: Hierarchy, member: Id, from: Depth, middle: Depth, to: Depth) {
  require to <= middle <= from
  claim tree.over(tree.over(member, from, middle), middle, to) == tree.over(member, from, to)
}

pub proof fn adding_moves_nothing(
  before: Hierarchy,
  after: Hierarchy,
  member: Id,
  from: Depth,
  to: Depth,
) {
  require after.extends(before), before.has(from, member)
  claim after.over(member, from, to) == before.over(member, from, to)
}

// A move only changes the ancestors that are above the moved member, of what's beneath it.
pub proof fn others_stay(
  before: Hierarchy,
  after: Hierarchy,
  depth: Depth,
  moved: Id,
  member: Id,
  from: Depth,
  to: Depth,
) {
  require after.differs_only_at(before, depth, moved)
  require not 0 < to < depth <= from or before.over(member, from, depth) != moved
  claim after.over(member, from, to) == before.over(member, from, to)
}

pub proof fn ancestor_exists(tree: Hierarchy, member: Id, from: Depth, to: Depth) {
  require to <= from, tree.has(from, member)
  claim tree.has(to, tree.over(member, from, to))
}
