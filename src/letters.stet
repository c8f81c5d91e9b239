// Starting a letter, and finding the ones that are being written.
import server/backend { Tx, User }
import ./access
import ./account
import ./state { Letter, State }

pub type Heading = state.Heading

// A letter as one neighbor sees it, in a list or at the top of its screens.
pub data Overview { key id: Text, heading: Heading, editor: Text, is_editor: Bool }

fn overview_of(db: State, user: User, id: Str, letter: Letter) -> Overview {
  Overview {
    id,
    heading: letter.heading,
    editor: account.name_of(db, letter.editor_id),
    is_editor: access.is_editor(user, letter),
  }
}

export query list(user: User, db: State) -> List<Overview> {
  access.letters(db, user).map(((id, letter)) => overview_of(db, user, id, letter))
}

export query overview(user: User, db: State, id: Text) -> Overview {
  overview_of(db, user, id, access.letter(db, user, id, :read))
}

// Whoever starts a letter is its editor. Returns its id.
export mutation start(user: User, edit db: State, edit tx: Tx, heading: Heading) -> Text {
  id = tx.new_id()
  db.letters.insert(id, Letter { editor_id: user.id, heading })
  id
}
