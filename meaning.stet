// The words that the public calls' claims use. They describe the map by the names that its callers
// see. Nothing here runs.

part of subtotals

// The entry that these names spell has this amount, or there's no such entry and it's none.
spec fn SubtotalMap.has_amount(self, key: [Str], amount: Int?) -> Bool {
  every ids: List<Id> {
    if @names.spells(ids, key) { amount == @cube.details.rows.get(ids)?.sum }
  }
}

// Every entry but the one that these names spell is as it was.
spec fn SubtotalMap.differs_only_at(self, before: SubtotalMap, key: [Str]) -> Bool {
  every ids: List<Id> {
    @names.spells(ids, key) or @cube.details.rows.get(ids) == before.cube.details.rows.get(ids)
  }
}

// Two keys that are spelled differently never share an entry.
pub proof fn keys_are_distinct(map: SubtotalMap, ids: [Id], key: [Str], other: [Str]) {
  require map.names.spells(ids, key), map.names.spells(ids, other)
  claim key == other
}
