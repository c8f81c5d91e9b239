// Lemmas that a suggestion's switches are those of the saved rows, and that nothing about a
// draft's support depends on the order that its wordings are listed in.
part of suggestions

proof fn switches_are_the_desks(
  stances: [Stance],
  available: [Int],
  db: State,
  id: Str,
  draft: [Int],
  signers: Int,
) {
  require identical(stances, facts.stances(db, id))
  require every number: Int { available.has(number) == facts.is_on_offer(db, id, number) }
  claim if is_possible(db, id, draft) {
    common_ground.no_switch_beats(stances, facts.kinship(db, id), draft, available, signers)
      == no_switch_beats(db, id, draft, signers)
  }
}

spec fn have_same_wordings(draft: [Int], other: [Int]) -> Bool {
  every number: Int { draft.has(number) == other.has(number) }
}

proof fn signing_ignores_order(stance: Stance, kin: Kinship, draft: [Int], other: [Int]) {
  require have_same_wordings(draft, other)
  claim if facts.signs(stance, kin, draft) { facts.signs(stance, kin, other) }

  prove every number in draft { other.has(number) }
  prove every number in other { draft.has(number) }
}

proof fn a_switch_ignores_order(db: State, id: Str, draft: [Int], other: [Int], number: Int) {
  spec kin = facts.kinship(db, id)
  spec one = facts.with_switch(kin, draft, number)
  spec two = facts.with_switch(kin, other, number)

  require have_same_wordings(draft, other)

  claim likely(db, id, one) == likely(db, id, two) and one.is_empty() == two.is_empty()

  prove every it in one { two.has(it) }
  prove every it in two { one.has(it) }
  prove if one.first() is some(first) { two.has(first) }
  prove if two.first() is some(first) { one.has(first) }
  prove every it in facts.stances(db, id) {
    facts.signs(it, kin, one) == facts.signs(it, kin, two)
  } by {
    prove every wanted, _ in it.marks {
      facts.is_met(it, kin, one, wanted) == facts.is_met(it, kin, two, wanted)
    }
  }

  count_same(
    facts.stances(db, id),
    it => facts.signs(it, kin, one),
    it => facts.signs(it, kin, two),
  )
}

proof fn switches_ignore_order(db: State, id: Str, draft: [Int], other: [Int]) {
  claim if have_same_wordings(draft, other)
      and no_switch_beats(db, id, draft, likely(db, id, draft)) {
    no_switch_beats(db, id, other, likely(db, id, other))
  }

  if not have_same_wordings(draft, other) { return }
  kin = facts.kinship(db, id)
  prove every it in facts.stances(db, id) {
    facts.signs(it, kin, draft) == facts.signs(it, kin, other)
  } by {
    signing_ignores_order(it, kin, draft, other)
    signing_ignores_order(it, kin, other, draft)
  }

  count_same(
    facts.stances(db, id),
    it => facts.signs(it, kin, draft),
    it => facts.signs(it, kin, other),
  )
  prove every number: Int {
    likely(db, id, facts.with_switch(kin, draft, number))
        == likely(db, id, facts.with_switch(kin, other, number))
      and facts.with_switch(kin, draft, number).is_empty()
        == facts.with_switch(kin, other, number).is_empty()
  } by {
    a_switch_ignores_order(db, id, draft, other, number)
  }
}

proof fn figures_ignore_order(shown: Suggestion, db: State, id: Str, draft: [Int], other: [Int]) {
  claim if have_same_wordings(draft, other) {
    draft.is_empty() == other.is_empty()
      and shown.foretells(db, id, draft) == shown.foretells(db, id, other)
  }

  if not have_same_wordings(draft, other) { return }
  prove if draft.first() is some(first) { other.has(first) }
  prove if other.first() is some(first) { draft.has(first) }
  (kin, saved) = (facts.kinship(db, id), facts.draft(db, id))
  prove every it: Stance { facts.signs(it, kin, draft) == facts.signs(it, kin, other) } by {
    signing_ignores_order(it, kin, draft, other)
    signing_ignores_order(it, kin, other, draft)
  }

  count_same(
    facts.stances(db, id),
    it => facts.signs(it, kin, draft),
    it => facts.signs(it, kin, other),
  )
  filter_same(
    facts.named(db, id),
    it => facts.signs(it.stance, kin, draft) and not facts.signs(it.stance, kin, saved),
    it => facts.signs(it.stance, kin, other) and not facts.signs(it.stance, kin, saved),
  )
  filter_same(
    facts.named(db, id),
    it => facts.signs(it.stance, kin, saved) and not facts.signs(it.stance, kin, draft),
    it => facts.signs(it.stance, kin, saved) and not facts.signs(it.stance, kin, other),
  )
}

proof fn holding_ignores_order(shown: Suggestion, db: State, id: Str, draft: [Int]) {
  claim every other: List<Int> {
    if have_same_wordings(other, draft) {
      shown.still_holds(db, id, other) == shown.still_holds(db, id, draft)
    }
  }

  prove every other: List<Int> {
    if have_same_wordings(other, draft) {
      shown.still_holds(db, id, other) == shown.still_holds(db, id, draft)
    }
  } by {
    figures_ignore_order(shown, db, id, other, draft)
    switches_ignore_order(db, id, other, draft)
    switches_ignore_order(db, id, draft, other)
  }
}

// The switches that are listed make up the whole difference between the two drafts.
proof fn changes_lead_there(changes: [Change], kin: Kinship, draft: [Int], suggested: [Int]) {
  require facts.has_one_wording_each(kin, draft), facts.has_one_wording_each(kin, suggested)
  require every it in changes { it.is_addition == suggested.has(it.number) }
  require every number: Int {
    (any it in changes { it.number == number }) == is_listed(kin, draft, suggested, number)
  }

  claim lead_to(changes, kin, draft, suggested)

  prove every number in draft {
    if not suggested.has(number) and not is_listed(kin, draft, suggested, number) {
      any it in changes { swaps_out(it, kin, number) }
    }
  } by {
    prove every other in suggested {
      if facts.are_kin(kin, other, number) { is_listed(kin, draft, suggested, other) }
    }
  }
}

spec fn is_listed(kin: Kinship, draft: [Int], suggested: [Int], number: Int) -> Bool {
  if not draft.has(number) { return suggested.has(number) }
  every other in suggested { not facts.are_kin(kin, other, number) }
}
