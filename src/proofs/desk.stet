// Lemmas that sorting the neighbors by name changes no list or count on the desk.
part of desk

// The names that `test` picks from a sorted list are the ones that `meaning` picks from the rows.
pub proof fn picks_the_same_names(
  everyone: [Named],
  db: State,
  id: Str,
  test: fn(Stance) -> Bool,
  meaning: fn(Stance) -> Bool,
) {
  require is_permutation(everyone, facts.named(db, id))
  require every it in everyone { test(it.stance) == meaning(it.stance) }
  claim facts.are_names_of(
    everyone.filter(it => test(it.stance)).map(it => it.name),
    db,
    id,
    meaning,
  )

  filter_same(everyone, it => test(it.stance), it => meaning(it.stance))
  permutation_filter(everyone, facts.named(db, id), it => meaning(it.stance))
  permutation_map(
    everyone.filter(it => meaning(it.stance)),
    facts.named(db, id).filter(it => meaning(it.stance)),
    it => it.name,
  )
}

proof fn signers_are_right(everyone: [Named], db: State, id: Str, kin: Kinship, draft: [Int]) {
  require is_permutation(everyone, facts.named(db, id))
  claim facts.are_names_of(
    everyone.filter(it => it.stance.would_sign(kin, draft)).map(it => it.name),
    db,
    id,
    it => facts.signs(it, kin, draft),
  )
  claim facts.are_names_of(
    everyone.filter(it => not it.stance.would_sign(kin, draft)).map(it => it.name),
    db,
    id,
    it => not facts.signs(it, kin, draft),
  )

  picks_the_same_names(
    everyone,
    db,
    id,
    it => it.would_sign(kin, draft),
    it => facts.signs(it, kin, draft),
  )
  picks_the_same_names(
    everyone,
    db,
    id,
    it => not it.would_sign(kin, draft),
    it => not facts.signs(it, kin, draft),
  )
}

pub proof fn counts_the_same(everyone: [Named], db: State, id: Str, test: fn(Stance) -> Bool) {
  require is_permutation(everyone, facts.named(db, id))
  claim everyone.count(it => test(it.stance)) == facts.how_many(db, id, test)
}

proof fn yet_to_answer_is_right(everyone: [Named], db: State, id: Str, kin: Kinship, draft: [Int]) {
  require is_permutation(everyone, facts.named(db, id))
  claim yet_to_answer(everyone, kin, draft)
    == facts.how_many(db, id, it => facts.signs_without_answering(it, kin, draft))

  count_same(
    everyone,
    it => it.stance.would_sign(kin, draft) and not it.stance.has_answered(draft),
    it => facts.signs_without_answering(it.stance, kin, draft),
  )
  counts_the_same(everyone, db, id, it => facts.signs_without_answering(it, kin, draft))
}

spec fn picked(everyone: [Named], test: fn(Stance) -> Bool) -> [Text] {
  everyone.filter(it => test(it.stance)).map(it => it.name)
}

// This is `is_right`, in terms of the sorted list.
spec fn Switch.fits(
  self,
  everyone: [Named],
  kin: Kinship,
  draft: [Int],
  saved: WordingRow,
) -> Bool {
  @paragraph == facts.paragraph(kin, @number)
    and @topic == saved.topic
    and @wording == saved.wording
    and @is_in_draft == draft.has(@number)
    and @essential_to == everyone.count(it => facts.has_marked(it.stance, @number, :essential))
    and @unacceptable_to
      == everyone.count(it => facts.has_marked(it.stance, @number, :unacceptable))
    and @gained == picked(everyone, it => facts.is_gained(it, kin, draft, @number))
    and @lost == picked(everyone, it => facts.is_lost(it, kin, draft, @number))
    and @awaited == picked(everyone, it => facts.awaits(it, kin, @number))
}

proof fn names_the_same(
  names: [Text],
  everyone: [Named],
  db: State,
  id: Str,
  test: fn(Stance) -> Bool,
) {
  require is_permutation(everyone, facts.named(db, id)), names == picked(everyone, test)
  claim facts.are_names_of(names, db, id, test)

  picks_the_same_names(everyone, db, id, test, test)
}

proof fn switch_is_right(
  everyone: [Named],
  db: State,
  id: Str,
  kin: Kinship,
  draft: [Int],
  saved: WordingRow,
  shown: Switch,
) {
  require is_permutation(everyone, facts.named(db, id))
  require identical(kin, facts.kinship(db, id)), draft == facts.draft(db, id)
  require identical(db.paragraphs.row((id, shown.number)), some(saved))
  require shown.fits(everyone, kin, draft, saved)
  claim shown.is_right(db, id)

  number = shown.number
  counts_the_same(everyone, db, id, it => facts.has_marked(it, number, :essential))
  counts_the_same(everyone, db, id, it => facts.has_marked(it, number, :unacceptable))
  names_the_same(shown.gained, everyone, db, id, it => facts.is_gained(it, kin, draft, number))
  names_the_same(shown.lost, everyone, db, id, it => facts.is_lost(it, kin, draft, number))
  names_the_same(shown.awaited, everyone, db, id, it => facts.awaits(it, kin, number))
}
