// A neighbor's marks on a letter's wordings.
import calls
import server/backend { User }
import server/private_rows { Private }
import ./access
import ./facts
import ./quotas
import ./stance { Mark, Stance }
import ./state { State }

export mutation set(user: User, edit db: State, id: Text, number: Int, mark: Mark) {
  claim db.stances.differs_only_at((old db).stances, (id, user.id))
  claim succeeds
    == (facts.is_open(old db, id)
      and facts.is_proposed(old db, id, number)
      and (mark != :essential or facts.is_on_offer(old db, id, number)))
  claim if succeeds {
    every other: Int {
      facts.own_mark(db, user, id, other)
        == if other == number { some(mark) } else { facts.own_mark(old db, user, id, other) }
    }
  }

  var stance = stance_to_change(db, user, id, [number])
  if mark == :essential and access.wording(db, user, id, number).set_aside_by is not none {
    fail calls.invalid("That paragraph has been set aside, so it can't go in the letter.")
  }

  stance.marks[number] = mark
  db.stances.put((id, user.id), Private(user.id, stance))
}

// Marks the wordings that they were shown as fine. Their screen may be out of date, so this leaves
// alone any that they've answered, and any that awaits an answer of its own.
export mutation accept_rest(user: User, edit db: State, id: Text, shown: List<Int>) {
  claim db.stances.differs_only_at((old db).stances, (id, user.id))
  claim succeeds
    == (facts.is_open(old db, id)
      and shown.size <= quotas.wordings_on_offer
      and every number in shown { facts.is_proposed(old db, id, number) })
  claim if succeeds {
    every number: Int {
      facts.own_mark(db, user, id, number) == filled_in(old db, user, id, number, shown.has(number))
    }
  }

  quotas.check_wording_count(shown.size)
  var stance = stance_to_change(db, user, id, shown)
  if shown.is_empty() { return }
  kin = db.kinship(id)
  rest =
    shown.filter(number => not stance.marks.has(number) and not stance.owes_answer(kin, number))
  for done, number in rest {
    invariant every other: Int {
      stance.marks.get(other)
        == if rest[..done].has(other) {
          some(Mark.fine)
        } else {
          facts.own_mark(db, user, id, other)
        }
    }

    stance.marks[number] = :fine
  }

  db.stances.put((id, user.id), Private(user.id, stance))
}

spec fn filled_in(db: State, user: User, id: Str, number: Int, is_shown: Bool) -> Mark? {
  mark = facts.own_mark(db, user, id, number)
  if mark is none and is_shown and not facts.awaits_user(db, user, id, number) {
    some(Mark.fine)
  } else {
    mark
  }
}

// Removes all of their marks, which takes them out of the count.
export mutation clear(user: User, edit db: State, id: Text) {
  claim db.stances.differs_only_at((old db).stances, (id, user.id))
  claim succeeds and db.stances.row((id, user.id)) is none

  db.stances.remove((id, user.id))
}

fn stance_to_change(db: State, user: User, id: Str, numbers: [Int]) -> Stance {
  _ = access.letter(db, user, id, :contribute)
  for number in numbers { _ = access.wording(db, user, id, number) }
  access.own_stance(db, user, id) else Stance {}
}
