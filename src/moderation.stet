// Anyone can join and publish, so there have to be ways to deal with abuse.
import server/backend { Now, Staff, User }
import ./access
import ./facts
import ./state { Signature, State }

export mutation set_taken_down(
  staff: Staff,
  edit db: State,
  now: Now,
  id: Text,
  is_taken_down: Bool,
) {
  _ = access.letter(db, User.of_staff(staff), id, :read)
  if is_taken_down { db.taken_down.put(id, now) } else { db.taken_down.remove(id) }
}

pub data Strikable { key signer_id: Text, name: Text, detail: Text }

export query signatures(user: User, db: State, id: Text, number: Int) -> List<Strikable> {
  claim succeeds == facts.may_strike(db, user, id)

  // Only its place tells one of two equal names from the other, so these are in the letter's order.
  claim if succeeds {
    any listed: List<(Text, Signature)> {
      facts.is_signing_order(listed, db, id, number)
        and result
          == listed.map(it => Strikable { signer_id: it.0, name: it.1.name, detail: it.1.detail })
    }
  }

  access.signatures_to_strike(db, user, id, number)
    .map(it => Strikable { signer_id: it.0, name: it.1.name, detail: it.1.detail })
}

export mutation strike(user: User, edit db: State, id: Text, number: Int, signer_id: Text) {
  claim succeeds == facts.may_strike(old db, user, id)
  claim if succeeds { db.signatures.row((id, number, signer_id)) is none }
  claim db.signatures.differs_only_at((old db).signatures, (id, number, signer_id))

  access.check_may_strike(db, user, id)
  db.remove_signature((id, number, signer_id))
}
