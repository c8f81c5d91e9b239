// Who may see and do what. Queries and mutations get their rows from these functions, and don't
// test the user themselves.
import calls
import server/backend { User }
import server/private_rows
import ./stance { Stance }
import ./state { Letter, Paragraph, State }

pub fn is_editor(user: User, letter: Letter) -> Bool { letter.editor_id == user.id }

// The letters that a neighbor may read, with their ids, newest first.
pub fn letters(db: State, _user: User) -> List<(Text, Letter)> {
  db.letters.all().reversed().to_list()
}

pub fn letter(db: State, _user: User, id: Str) -> Letter {
  db.letters.get(id) else fail calls.not_found("There's no such letter.")
}

// A letter's paragraphs, with their numbers, in the order that they were proposed.
pub fn paragraphs(db: State, user: User, letter_id: Str) -> List<(Int, Paragraph)> {
  _ = letter(db, user, letter_id)
  db.paragraphs.all().under(letter_id).map(row => (row.key().1, row.value()))
}

// Returns none if they haven't weighed in on this letter.
pub fn own_stance(db: State, user: User, letter_id: Str) -> Stance? {
  claim if result is not none { db.stances.row((letter_id, user.id))?.owner == user.id }

  stored = try db.stances.get((letter_id, user.id))
  stored.read(private_rows.read_as(user.id))
}
