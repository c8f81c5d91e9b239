// Putting the draft back to a version that was frozen.
import calls { Seen }
import server/backend { User }
import ../share/label { label_of }
import ./access
import ./facts
import ./figures { Figures }
import ./ordering
import ./state { State }

// What putting the draft back to version `number` would do, by today's marks.
pub data Outlook {
  number: Int,
  already_matches: Bool,
  likely: Int,
  gained: List<Text>,
  lost: List<Text>,
}

spec fn Outlook.foretells(self, db: State, id: Str, later: [Int]) -> Bool {
  facts.are_figures_of(@likely, @gained, @lost, db, id, later)
}

spec fn is_possible(db: State, id: Str, number: Int) -> Bool {
  db.versions.row((id, number)) is some(version)
    and every it in version.draft { facts.is_on_offer(db, id, it) }
}

spec fn are_wordings_of(wordings: [Int], db: State, id: Str, number: Int) -> Bool {
  db.versions.row((id, number)) is some(version)
    and facts.is_reading_order(wordings, version, db, id)
    and wordings.size == version.contents.paragraphs.size
}

// The draft has just these wordings, and this is the editor's order of them.
spec fn draft_reads(db: State, id: Str, wordings: [Int]) -> Bool {
  facts.is_in_order(db, id, wordings)
    and every it: Int { facts.draft(db, id).has(it) == wordings.has(it) }
}

export query outlook(user: User, db: State, id: Text, number: Int) -> Outlook {
  claim succeeds
    == (facts.is_open(db, id) and facts.is_editor(db, user, id) and is_possible(db, id, number))
  claim if succeeds {
    result.number == number and any later: List<Int> {
      are_wordings_of(later, db, id, number)
        and result.foretells(db, id, later)
        and (not facts.drafts_are_sound(db) or result.already_matches == draft_reads(db, id, later))
    }
  }

  outlook_on(db, user, id, number, wordings_of(db, user, id, number))
}

fn outlook_on(db: State, user: User, id: Str, number: Int, wordings: [Int]) -> Outlook {
  proved require facts.is_open(db, id) and facts.is_editor(db, user, id)
  claim succeeds and result.number == number and result.foretells(db, id, wordings)
  claim if succeeds and facts.drafts_are_sound(db) {
    result.already_matches == draft_reads(db, id, wordings)
  }

  draft = access.letter(db, user, id, :shape).draft
  offered = access.numbers_on_offer(db, user, id)
  in_order = offered.filter(it => draft.has(it))
  prove every it: Int { offered.has(it) == facts.is_on_offer(db, id, it) }
  prove facts.is_in_order(db, id, offered)
  prove facts.is_in_order(db, id, in_order)
  prove if facts.drafts_are_sound(db) { draft_reads(db, id, in_order) }
  proof ordering.has_one_order(db, id, in_order, wordings)
  Figures { likely, gained, lost } = figures.of_draft(db, user, id, wordings)
  Outlook { number, already_matches: in_order == wordings, likely, gained, lost }
}

// Makes all of the switches and moves together, so that nobody sees a draft that's halfway there.
export mutation restore(user: User, edit db: State, id: Text, seen: Seen<Outlook>) {
  claim succeeds
    == (outlook(user, old db, id, seen.value.number) returns current and seen.value == current)

  // The draft then reads word for word as the version does.
  claim if succeeds {
    are_wordings_of(facts.draft(db, id), db, id, seen.value.number)
      and facts.is_in_order(db, id, facts.draft(db, id))
  }

  // However old the editor's screen was, it named just those who join and leave the likely signers.
  claim if succeeds { seen.value.foretells(old db, id, facts.draft(db, id)) }

  // No mark, version or signature changes, and nor does the heading or any other letter.
  claim db.differs_only_in_letters(old db) and db.letters.differs_only_at((old db).letters, id)
  claim db.letters.row(id)?.heading == (old db).letters.row(id)?.heading
  claim if fails { identical(db, old db) }

  number = seen.value.number
  wordings = wordings_of(db, user, id, number)
  seen.check_unchanged(
    outlook_on(db, user, id, number, wordings),
    message: "The marks or the draft have changed, so the draft wasn't put back. Please look again.",
  )

  var letter = access.letter(db, user, id, :shape)
  kin = db.kinship(id)
  order = ordering.of_paragraphs(db, id, letter)
  letter.order = ordering.rearranged(order, wordings.map(it => kin.paragraph(it)))
  letter.draft = wordings
  db.letters.put(id, letter)
}

// The version's wordings in its order, if the user may put them in the draft.
fn wordings_of(db: State, user: User, id: Str, number: Int) -> List<Int> {
  claim succeeds
    == (facts.is_open(db, id) and facts.is_editor(db, user, id) and is_possible(db, id, number))
  claim if succeeds { are_wordings_of(result, db, id, number) }
  claim if succeeds {
    every it in result { facts.is_on_offer(db, id, it) }
  }

  claim if succeeds {
    result.all_distinct(it => facts.paragraph(facts.kinship(db, id), it))
  }

  _ = access.letter(db, user, id, :shape)
  version =
    db.versions.get((id, number)) else fail calls.not_found("This letter has no version {number}.")
  wordings = ordering.of_version(db, id, version)
  prove every it in version.draft { wordings.has(it) }
  kin = db.kinship(id)
  has_no_repeats = kin.paragraphs(wordings) == wordings.map(it => kin.paragraph(it))
  if wordings.size != version.contents.paragraphs.size or not has_no_repeats {
    panic("a version has one wording of each of its paragraphs")
  }

  aside = wordings.filter(it => access.wording(db, user, id, it).set_aside_by is not none)
  if not aside.is_empty() {
    names = aside.map(it => label_of(it, access.wording(db, user, id, it).topic)).join(", ")
    fail calls.invalid(
      "Version {number} has wording that's been set aside: {names}. Whoever set it aside has to bring it back first."
    )
  }

  prove every it in wordings { facts.is_on_offer(db, id, it) }
  wordings
}
