// A neighbor's marks on a letter's paragraphs.
import calls
import server/backend { User }
import server/private_rows { Private }
import ./access
import ./stance { Mark, Stance }
import ./state { State }

export mutation set(user: User, edit db: State, id: Text, number: Int, mark: Mark) {
  var stance = stance_to_change(db, user, id, [number])
  if mark == :essential and access.paragraph(db, user, id, number).set_aside_by is not none {
    fail calls.invalid("That paragraph has been set aside, so it can't go in the letter.")
  }

  stance.marks[number] = mark
  db.stances.put((id, user.id), Private(user.id, stance))
}

// Marks the paragraphs that they were shown as fine. Their screen may be out of date, so this
// leaves alone any that they've answered.
export mutation accept_rest(user: User, edit db: State, id: Text, shown: List<Int>) {
  var stance = stance_to_change(db, user, id, shown)
  if shown.is_empty() { return }
  for number in shown {
    if not stance.marks.has(number) { stance.marks[number] = :fine }
  }

  db.stances.put((id, user.id), Private(user.id, stance))
}

// Removes all of their marks, which takes them out of the count.
export mutation clear(user: User, edit db: State, id: Text) { db.stances.remove((id, user.id)) }

fn stance_to_change(db: State, user: User, id: Str, numbers: [Int]) -> Stance {
  _ = access.letter(db, user, id, :contribute)
  for number in numbers { _ = access.paragraph(db, user, id, number) }
  access.own_stance(db, user, id) else Stance {}
}
