// Proofs that a reply doesn't depend on what its caller may not see. Each makes the reply from two
// States that differ only in the secret. Nothing calls this code, but main.stet imports it so that
// it's proved.
import server/backend { User }
import ./desk
import ./published
import ./restoring
import ./roll
import ./state { State }
import ./suggestions

// A refusal can give a secret away too.
type Outcome<T, E> = replied(T) | refused(E)

fn outcome<T, E>(query: fn() -> T fails E) -> Outcome<T, E> {
  :replied(query() catch failure { return :refused(failure) })
}

// The two may differ in their drafts, headings, proposals, marks and accounts.
spec fn have_published_the_same(a: State, b: State, id: Str) -> Bool {
  identical(a.versions, b.versions)
    and identical(a.signatures, b.signatures)
    and identical(a.taken_down, b.taken_down)
    and a.letters.row(id)?.sent_at == b.letters.row(id)?.sent_at
}

pub fn a_public_page_tells_nothing_more(
  a: State,
  b: State,
  id: Text,
  number: Int,
) -> ProofOnly<Bool> fails nothing {
  claim result

  page_a = outcome(() => published.version(a, id, number))
  page_b = outcome(() => published.version(b, id, number))
  proof_only(not have_published_the_same(a, b, id) or identical(page_a, page_b))
}

// Nobody's marks make a difference to what the editor's queries tell anyone else.
pub fn the_editors_screens_tell_others_nothing(
  edit db: State,
  other: State,
  user: User,
  id: Text,
  number: Int,
) -> ProofOnly<Bool> fails nothing {
  claim result

  if db.letters.get(id)?.editor_id == user.id { return proof_only(true) }
  forecast = outcome(() => desk.forecast(user, db, id))
  entries = outcome(() => roll.list(user, db, id))
  advice = outcome(() => suggestions.advice(user, db, id))
  outlook = outcome(() => restoring.outlook(user, db, id, number))
  db.stances = copy other.stances
  later_forecast = outcome(() => desk.forecast(user, db, id))
  later_entries = outcome(() => roll.list(user, db, id))
  later_advice = outcome(() => suggestions.advice(user, db, id))
  later_outlook = outcome(() => restoring.outlook(user, db, id, number))
  proof_only(
    identical(forecast, later_forecast)
      and identical(entries, later_entries)
      and identical(advice, later_advice)
      and identical(outlook, later_outlook)
  )
}
