// Putting the draft back to a version that was frozen.
import calls { Seen }
import server/backend { User }
import ./access
import ./desk
import ./signing
import ./state { State }
import ./suggestions { signing_only }

// What putting the draft back to version `number` would do, by today's marks.
pub data Outlook {
  number: Int,
  already_matches: Bool,
  likely: Int,
  gained: List<Text>,
  lost: List<Text>,
}

export query outlook(user: User, db: State, id: Text, number: Int) -> Outlook {
  draft = access.letter(db, user, id, :shape).draft
  wordings = wordings_of(db, user, id, number)
  kin = db.kinship(id)
  everyone = desk.by_name(db, user, id)
  in_order = access.paragraph_numbers(db, user, id).filter(it => draft.has(it))
  Outlook {
    number,
    already_matches: in_order == wordings,
    likely: everyone.count(it => it.stance.would_sign(kin, wordings)),
    gained: signing_only(everyone, kin, wordings, and_not: draft),
    lost: signing_only(everyone, kin, draft, and_not: wordings),
  }
}

// Makes all of the switches and moves together, so that nobody sees a draft that's halfway there.
export mutation restore(user: User, edit db: State, id: Text, seen: Seen<Outlook>) {
  var letter = access.letter(db, user, id, :shape)
  number = seen.value.number
  seen.check_unchanged(
    outlook(user, db, id, number),
    message: "The marks or the draft have changed, so the draft wasn't put back. Please look again.",
  )

  wordings = wordings_of(db, user, id, number)
  kin = db.kinship(id)

  // Those that the editor hasn't placed come last, and have places to keep even if they're set
  // aside.
  proposed = List.filled_by(db.paragraphs.count_under(id), i => i + 1)
  order = kin.paragraphs(letter.order + proposed)
  letter.order = rearranged(order, wordings.map(it => kin.paragraph(it)))
  letter.draft = wordings
  db.letters.put(id, letter)
}

// The `chosen` paragraphs take that order, among the places that they hold.
fn rearranged(order: [Int], chosen: [Int]) -> List<Int> {
  places = chosen.map(it => order.find(it) else panic("each paragraph has a place")).sorted()
  var changed: List<Int> = order
  for i, place in places { changed[place] = chosen[i] }
  changed
}

// The version's wordings in its order, if they can all go in a draft.
fn wordings_of(db: State, user: User, id: Str, number: Int) -> List<Int> {
  version =
    db.versions.get((id, number)) else fail calls.not_found("This letter has no version {number}.")
  wordings = signing.reading_order(db, user, id, version)
  aside = wordings.filter(it => access.paragraph(db, user, id, it).set_aside_by is not none)
  if not aside.is_empty() {
    names = aside.map(it => "¶{it} {access.paragraph(db, user, id, it).topic}").join(", ")
    fail calls.invalid(
      "Version {number} has wording that's been set aside: {names}. Whoever set it aside has to bring it back first."
    )
  }

  wordings
}
