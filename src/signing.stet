// Putting your name on a frozen version, and taking it off.
import calls
import server/backend { Now, User }
import ./access
import ./account { own_name }
import ./state { Signature, State }

pub type SignerDetail = state.SignerDetail

// A paragraph that's in the version though they reject it, or is missing though they insist on it.
pub data Objection { key number: Int, topic: Text, is_included: Bool }

// `signed` has the numbers of the letter's versions that their name is on.
pub data Position { name: Text, signed: List<Int>, objections: List<Objection>, may_strike: Bool }

// Gives none to a visitor.
export query my_position(user: User?, db: State, id: Text, number: Int) -> Position? by anyone {
  neighbor = try user
  draft = access.version(db, id, number).draft
  obstacles = access.own_stance(db, neighbor, id)?.obstacles(draft) else []
  Position {
    name: own_name(db, neighbor),
    signed: List
      .filled_by(db.newest_version(id), i => i + 1)
      .filter(version => db.signatures.has((id, version, neighbor.id))),
    objections: obstacles.map(obstacle => Objection {
      number: obstacle,
      topic: access.paragraph(db, neighbor, id, obstacle).topic,
      is_included: draft.has(obstacle),
    }),
    may_strike: access.may_strike(db, neighbor, id),
  }
}

// `number` is the version that they read, so a freeze meanwhile can't put their name on new words.
export mutation sign(
  user: User,
  edit db: State,
  now: Now,
  id: Text,
  number: Int,
  detail: SignerDetail,
) {
  _ = access.letter(db, user, id, :contribute)
  _ = access.version(db, id, number)
  if number != db.newest_version(id) {
    fail calls.invalid(
      "You haven't signed, because the editor has frozen a newer version. Please read that one."
    )
  }

  if db.signatures.has((id, number, user.id)) {
    fail calls.invalid("You've already signed this version.")
  }

  db.signatures.insert((id, number, user.id), Signature {
    name: own_name(db, user),
    detail,
    signed_at: now,
  })
}

// Nothing about the letter can stop this.
export mutation withdraw(user: User, edit db: State, id: Text, number: Int) {
  claim succeeds and db.signatures.row((id, number, user.id)) is none

  db.signatures.remove((id, number, user.id))
}
