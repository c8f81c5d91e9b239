// Lemmas that sorting the neighbors by name changes no list or count on the desk.
part of desk

// The names that `test` picks from a sorted list are the ones that `meaning` picks from the rows.
pub proof fn picks_the_same_names(
  everyone: [Named],
  db: State,
  id: Str,
  test: fn(Stance) -> Bool,
  meaning: fn(Stance) -> Bool,
) {
  require is_permutation(everyone, facts.named(db, id))
  require every it in everyone { test(it.stance) == meaning(it.stance) }
  claim facts.are_names_of(
    everyone.filter(it => test(it.stance)).map(it => it.name),
    db,
    id,
    meaning,
  )

  permutation_map(
    everyone.filter(it => meaning(it.stance)),
    facts.named(db, id).filter(it => meaning(it.stance)),
    it => it.name,
  )
}

proof fn signers_are_right(everyone: [Named], db: State, id: Str, kin: Kinship, draft: [Int]) {
  require is_permutation(everyone, facts.named(db, id))
  claim facts.are_names_of(
    everyone.filter(it => it.stance.would_sign(kin, draft)).map(it => it.name),
    db,
    id,
    it => facts.signs(it, kin, draft),
  )
  claim facts.are_names_of(
    everyone.filter(it => not it.stance.would_sign(kin, draft)).map(it => it.name),
    db,
    id,
    it => not facts.signs(it, kin, draft),
  )

  picks_the_same_names(
    everyone,
    db,
    id,
    it => it.would_sign(kin, draft),
    it => facts.signs(it, kin, draft),
  )
  picks_the_same_names(
    everyone,
    db,
    id,
    it => not it.would_sign(kin, draft),
    it => not facts.signs(it, kin, draft),
  )
}

pub proof fn counts_the_same(everyone: [Named], db: State, id: Str, test: fn(Stance) -> Bool) {
  require is_permutation(everyone, facts.named(db, id))
  claim everyone.count(it => test(it.stance)) == facts.how_many(db, id, test)
}

proof fn yet_to_answer_is_right(everyone: [Named], db: State, id: Str, kin: Kinship, draft: [Int]) {
  require is_permutation(everyone, facts.named(db, id))
  claim yet_to_answer(everyone, kin, draft)
    == facts.how_many(db, id, it => facts.signs_without_answering(it, kin, draft))

  counts_the_same(everyone, db, id, it => facts.signs_without_answering(it, kin, draft))
}

proof fn switch_is_right(
  everyone: [Named],
  db: State,
  id: Str,
  kin: Kinship,
  draft: [Int],
  number: Int,
  saved: Paragraph,
) {
  require is_permutation(everyone, facts.named(db, id))
  require identical(kin, facts.kinship(db, id))
  require draft == facts.draft(db, id), identical(db.paragraphs.row((id, number)), some(saved))
  claim switch_for(everyone, kin, draft, number, saved).is_right(db, id)

  counts_the_same(everyone, db, id, it => facts.has_marked(it, number, :essential))
  counts_the_same(everyone, db, id, it => facts.has_marked(it, number, :unacceptable))
  picks_the_same_names(
    everyone,
    db,
    id,
    it => it.effect_of_switch(kin, draft, number) == :gained,
    it => facts.is_gained(it, kin, draft, number),
  )
  picks_the_same_names(
    everyone,
    db,
    id,
    it => it.effect_of_switch(kin, draft, number) == :lost,
    it => facts.is_lost(it, kin, draft, number),
  )
  picks_the_same_names(
    everyone,
    db,
    id,
    it => it.owes_answer(kin, number),
    it => facts.awaits(it, kin, number),
  )
}
