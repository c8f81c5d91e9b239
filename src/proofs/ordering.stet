// Lemmas about the editor's order.
part of ordering

// Each paragraph goes by its first wording, and so has that one's place.
proof fn first_wordings_stand_for_all(order: [Int], db: State, id: Str) {
  spec kin = facts.kinship(db, id)

  require facts.is_in_order(db, id, order)
  require every number: Int {
    not facts.is_proposed(db, id, number) or order.has(facts.paragraph(kin, number))
  }

  claim facts.is_whole_order(order, db, id)

  prove every a in order {
    every b in order {
      facts.is_ahead(order, a, b) == facts.comes_before(db, id, a, b)
    }
  }

  prove every a: Int {
    every b: Int {
      if facts.is_proposed(db, id, a)
          and facts.is_proposed(db, id, b)
          and not facts.are_kin(kin, a, b) {
        facts.comes_before(db, id, a, b)
          == facts.is_ahead(order, facts.paragraph(kin, a), facts.paragraph(kin, b))
      }
    }
  } by {
    (first, second) = (facts.paragraph(kin, a), facts.paragraph(kin, b))
    prove facts.paragraph(kin, first) == first and facts.paragraph(kin, second) == second
    prove order.has(first) and order.has(second)
    prove facts.is_ahead(order, first, second) == facts.comes_before(db, id, first, second)
  }
}

// The same wordings can be put in the editor's order in only one way.
pub proof fn has_one_order(db: State, id: Str, one: [Int], other: [Int]) {
  claim if facts.is_in_order(db, id, one)
      and facts.is_in_order(db, id, other)
      and (every it: Int { one.has(it) == other.has(it) }) {
    one == other
  }

  if facts.is_in_order(db, id, one)
      and facts.is_in_order(db, id, other)
      and (every it: Int { one.has(it) == other.has(it) }) {
    same_members_sorted(one, other, (a, b) => facts.comes_before(db, id, a, b))
  }
}
