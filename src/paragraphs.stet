// The paragraphs that neighbors propose for a letter.
import calls
import server/backend { User }
import ./access
import ./account
import ./stance { Mark, Stance }
import ./state { Paragraph, State }

pub type Topic = state.Topic
pub type Wording = state.Wording

// Every neighbor is asked to read every paragraph, so a letter can't have very many.
const max_per_letter = 60
const max_per_neighbor = 20

pub data Proposal { key number: Int, topic: Text, wording: Text, author: Text, my_mark: Mark? }

export query list(user: User, db: State, id: Text) -> List<Proposal> {
  mine = access.own_stance(db, user, id) else Stance {}
  access.paragraphs(db, user, id).map(((number, paragraph)) => Proposal {
    number,
    topic: paragraph.topic,
    wording: paragraph.wording,
    author: account.name_of(db, paragraph.author_id),
    my_mark: mine.marks.get(number),
  })
}

// Returns the new paragraph's number.
export mutation propose(
  user: User,
  edit db: State,
  id: Text,
  topic: Topic,
  wording: Wording,
) -> Int {
  letter = access.letter(db, user, id, :contribute)
  earlier = access.paragraphs(db, user, id).map(((_, paragraph)) => paragraph)
  check_room(earlier)
  own_count = earlier.count(paragraph => paragraph.author_id == user.id)
  if own_count >= max_per_neighbor and not access.is_editor(user, letter) {
    fail calls.invalid(
      "You've proposed {max_per_neighbor} paragraphs, which is one neighbor's share."
    )
  }

  number = db.paragraphs.count_under(id) + 1
  db.paragraphs.insert((id, number), Paragraph { author_id: user.id, topic, wording })
  number
}

fn check_room(paragraphs: [Paragraph]) {
  if paragraphs.size >= max_per_letter {
    fail calls.invalid("This letter already has {max_per_letter} paragraphs to choose from.")
  }
}
