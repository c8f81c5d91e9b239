// The paragraphs that neighbors propose for a letter.
import calls
import server/backend { User }
import ./access
import ./account
import ./stance { Mark, Stance }
import ./state { Paragraph, State }

pub type Topic = state.Topic
pub type Wording = state.Wording

// Every neighbor is asked to read every paragraph, so a letter can't have very many.
const max_per_letter = 60
const max_per_neighbor = 20

// How many neighbors feel strongly about a paragraph, and how many switching it would move.
pub data Support { essential: Int, unacceptable: Int, gained: Int, lost: Int }

pub data Proposal {
  key number: Int,
  topic: Text,
  wording: Text,
  author: Text,
  is_in_draft: Bool,
  support: Support,
  my_mark: Mark?,
  is_my_obstacle: Bool,
}

export query list(user: User, db: State, id: Text) -> List<Proposal> {
  letter = access.letter(db, user, id, :read)
  everyone = access.unnamed_stances(db, user, id)
  mine = access.own_stance(db, user, id) else Stance {}
  my_obstacles = mine.obstacles(letter.draft)
  access.paragraphs(db, user, id).map(((number, paragraph)) => Proposal {
    number,
    topic: paragraph.topic,
    wording: paragraph.wording,
    author: account.name_of(db, paragraph.author_id),
    is_in_draft: letter.draft.has(number),
    support: support_for(everyone, letter.draft, number),
    my_mark: mine.marks.get(number),
    is_my_obstacle: my_obstacles.has(number),
  })
}

fn support_for(everyone: [Stance], draft: [Int], number: Int) -> Support {
  Support {
    essential: everyone.count(it => it.marks.get(number) == some(:essential)),
    unacceptable: everyone.count(it => it.marks.get(number) == some(:unacceptable)),
    gained: everyone.count(it => it.effect_of_switch(draft, number) == :gained),
    lost: everyone.count(it => it.effect_of_switch(draft, number) == :lost),
  }
}

// Returns the new paragraph's number.
export mutation propose(
  user: User,
  edit db: State,
  id: Text,
  topic: Topic,
  wording: Wording,
) -> Int {
  letter = access.letter(db, user, id, :contribute)
  earlier = access.paragraphs(db, user, id).map(((_, paragraph)) => paragraph)
  check_room(earlier)
  own_count = earlier.count(paragraph => paragraph.author_id == user.id)
  if own_count >= max_per_neighbor and not access.is_editor(user, letter) {
    fail calls.invalid(
      "You've proposed {max_per_neighbor} paragraphs, which is one neighbor's share."
    )
  }

  number = db.paragraphs.count_under(id) + 1
  db.paragraphs.insert((id, number), Paragraph { author_id: user.id, topic, wording })
  number
}

fn check_room(paragraphs: [Paragraph]) {
  if paragraphs.size >= max_per_letter {
    fail calls.invalid("This letter already has {max_per_letter} paragraphs to choose from.")
  }
}
