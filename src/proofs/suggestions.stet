// Lemmas that a suggestion's count, names and switches are those of the saved rows.
part of suggestions

proof fn movers_are_right(everyone: [desk.Named], db: State, id: Str, draft: [Int], other: [Int]) {
  require is_permutation(everyone, facts.named(db, id))
  claim everyone.count(it => it.stance.would_sign(draft)) == likely(db, id, draft)
  claim facts.are_names_of(
    signing_only(everyone, draft, other),
    db,
    id,
    it => facts.signs(it, draft) and not facts.signs(it, other),
  )

  desk.counts_the_same(everyone, db, id, it => facts.signs(it, draft))
  desk.picks_the_same_names(
    everyone,
    db,
    id,
    it => it.would_sign(draft) and not it.would_sign(other),
    it => facts.signs(it, draft) and not facts.signs(it, other),
  )
}

proof fn switches_are_the_desks(
  stances: [Stance],
  available: [Int],
  db: State,
  id: Str,
  draft: [Int],
  signers: Int,
) {
  require identical(stances, facts.stances(db, id))
  require every number: Int { available.has(number) == facts.is_on_offer(db, id, number) }
  claim if is_possible(db, id, draft) {
    common_ground.no_switch_beats(stances, draft, available, signers)
      == no_switch_beats(db, id, draft, signers)
  }
}
