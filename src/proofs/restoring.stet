// Lemmas that the draft has the order that it's given.
part of restoring

// The same wordings can be put in the editor's order in only one way.
proof fn has_one_order(db: State, id: Str, one: [Int], other: [Int]) {
  claim if facts.is_in_order(db, id, one)
      and facts.is_in_order(db, id, other)
      and (every it: Int { one.has(it) == other.has(it) }) {
    one == other
  }

  if facts.is_in_order(db, id, one)
      and facts.is_in_order(db, id, other)
      and (every it: Int { one.has(it) == other.has(it) }) {
    same_members_sorted(one, other, (a, b) => facts.comes_before(db, id, a, b))
  }
}
