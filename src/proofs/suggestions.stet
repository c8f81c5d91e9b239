// Lemmas that a suggestion's count, names and switches are those of the saved rows.
part of suggestions

proof fn movers_are_right(
  everyone: [desk.Named],
  db: State,
  id: Str,
  kin: Kinship,
  draft: [Int],
  other: [Int],
) {
  require is_permutation(everyone, facts.named(db, id)), identical(kin, facts.kinship(db, id))
  claim everyone.count(it => it.stance.would_sign(kin, draft)) == likely(db, id, draft)
  claim facts.are_names_of(
    signing_only(everyone, kin, draft, other),
    db,
    id,
    it => facts.signs(it, kin, draft) and not facts.signs(it, kin, other),
  )

  desk.counts_the_same(everyone, db, id, it => facts.signs(it, kin, draft))
  desk.picks_the_same_names(
    everyone,
    db,
    id,
    it => it.would_sign(kin, draft) and not it.would_sign(kin, other),
    it => facts.signs(it, kin, draft) and not facts.signs(it, kin, other),
  )
}

proof fn switches_are_the_desks(
  stances: [Stance],
  available: [Int],
  db: State,
  id: Str,
  draft: [Int],
  signers: Int,
) {
  require identical(stances, facts.stances(db, id))
  require every number: Int { available.has(number) == facts.is_on_offer(db, id, number) }
  claim if is_possible(db, id, draft) {
    common_ground.no_switch_beats(stances, facts.kinship(db, id), draft, available, signers)
      == no_switch_beats(db, id, draft, signers)
  }
}

spec fn have_same_paragraphs(draft: [Int], other: [Int]) -> Bool {
  every number: Int { draft.has(number) == other.has(number) }
}

proof fn switches_ignore_order(db: State, id: Str, draft: [Int], other: [Int]) {
  claim if have_same_paragraphs(draft, other)
      and no_switch_beats(db, id, draft, likely(db, id, draft)) {
    no_switch_beats(db, id, other, likely(db, id, other))
  }

  if not have_same_paragraphs(draft, other) { return }
  prove likely(db, id, draft) == likely(db, id, other)
  prove every number: Int {
    likely(db, id, facts.with_switch(facts.kinship(db, id), draft, number))
        == likely(db, id, facts.with_switch(facts.kinship(db, id), other, number))
      and (facts.with_switch(facts.kinship(db, id), other, number).is_empty()
        or not facts.with_switch(facts.kinship(db, id), draft, number).is_empty())
  } by {
    prove have_same_paragraphs(
      facts.with_switch(facts.kinship(db, id), draft, number),
      facts.with_switch(facts.kinship(db, id), other, number),
    )
    prove if facts.with_switch(facts.kinship(db, id), other, number).first() is some(first) {
      facts.with_switch(facts.kinship(db, id), draft, number).has(first)
    }
  }
}
