// Who may see and do what. Queries and mutations get their rows from these functions, and don't
// test the user themselves.
import server/backend { User }
import ./state { Letter, State }

pub fn is_editor(user: User, letter: Letter) -> Bool { letter.editor_id == user.id }

// The letters that a neighbor may read, with their ids, newest first.
pub fn letters(db: State, _user: User) -> List<(Text, Letter)> {
  db.letters.all().reversed().to_list()
}
