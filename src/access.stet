// Who may see and do what. Queries and mutations get their rows from these functions, and don't
// test the user themselves.
import calls
import server/backend { User }
import ./state { Letter, Paragraph, State }

pub fn is_editor(user: User, letter: Letter) -> Bool { letter.editor_id == user.id }

// The letters that a neighbor may read, with their ids, newest first.
pub fn letters(db: State, _user: User) -> List<(Text, Letter)> {
  db.letters.all().reversed().to_list()
}

pub fn letter(db: State, _user: User, id: Str) -> Letter {
  db.letters.get(id) else fail calls.not_found("There's no such letter.")
}

// A letter's paragraphs, with their numbers, in the order that they were proposed.
pub fn paragraphs(db: State, user: User, letter_id: Str) -> List<(Int, Paragraph)> {
  _ = letter(db, user, letter_id)
  db.paragraphs.all().under(letter_id).map(row => (row.key().1, row.value()))
}
