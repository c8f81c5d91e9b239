// A lemma that a suggestion's count and names are those of the saved rows.
part of suggestions

proof fn movers_are_right(everyone: [desk.Named], db: State, id: Str, draft: [Int], other: [Int]) {
  require is_permutation(everyone, facts.named(db, id))
  claim everyone.count(it => it.stance.would_sign(draft)) == likely(db, id, draft)
  claim facts.are_names_of(
    signing_only(everyone, draft, other),
    db,
    id,
    it => facts.signs(it, draft) and not facts.signs(it, other),
  )

  desk.counts_the_same(everyone, db, id, it => facts.signs(it, draft))
  desk.picks_the_same_names(
    everyone,
    db,
    id,
    it => it.would_sign(draft) and not it.would_sign(other),
    it => facts.signs(it, draft) and not facts.signs(it, other),
  )
}
