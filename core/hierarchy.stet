// The shape of one dimension: which member is beneath which. Members are only numbers here.

// A member's position among the members of its level.
pub type Id = u32

// How far down a level is. Depth 0 has just the root, which stands for the whole dimension.
pub type Depth = Size

pub const root: Id = 0

// `parents[depth][member]` is a member of the level above. The root is its own parent.
pub type Hierarchy { parents: List<List<Id>> }

pub fn Hierarchy.new(level_count: Size) -> Hierarchy {
  var parents = List.filled(level_count + 1, List<Id>())
  parents[0].push(root)
  Hierarchy { parents }
}

pub fn Hierarchy.has(self, depth: Depth, member: Id) -> Bool {
  depth < @parents.size and member < @parents[depth].size
}

pub fn Hierarchy.parent(self, depth: Depth, member: Id) -> Id { @parents[depth][member] }

// Returns the member at the depth `to` that's above a member at the depth `from`, or is that
// member.
pub fn Hierarchy.ancestor(self, member: Id, from: Depth, to: Depth) -> Id {
  require to <= from

  if to == 0 { return root }
  var found = member, depth = from
  while depth > to {
    found = @parents[depth][found]
    depth -= 1
  }

  found
}

// Adds a member, whose id is the next one on its level.
pub fn Hierarchy.add(edit self, depth: Depth, parent: Id) {
  require 0 < depth < @parents.size, @has(depth - 1, parent)

  @parents[depth].push(parent)
}

pub fn Hierarchy.set_parent(edit self, depth: Depth, member: Id, parent: Id) {
  require depth > 0, @has(depth, member), @has(depth - 1, parent)

  @parents[depth][member] = parent
}
