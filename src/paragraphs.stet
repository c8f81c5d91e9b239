// The wordings that neighbors propose for a letter, as new paragraphs or in place of others.
import calls
import unicode
import server/backend { User }
import ./access
import ./account
import ./facts
import ./kinship { Kinship }
import ./quotas
import ./stance { Mark, Obstacle, Stance }
import ./state { State, WordingRow }

pub type Topic = state.Topic
pub type Wording = state.Wording

// How many neighbors feel strongly about a wording, and how many switching it would move.
pub data Support { essential: Int, unacceptable: Int, gained: Int, lost: Int }

spec fn Support.is_right(self, db: State, user: User, id: Str, number: Int) -> Bool {
  (kin, draft) = (facts.kinship(db, id), facts.draft(db, id))
  everyone = facts.stances_for(db, user, id)
  @essential == everyone.count(it => facts.has_marked(it, number, :essential))
    and @unacceptable == everyone.count(it => facts.has_marked(it, number, :unacceptable))
    and @gained == everyone.count(it => facts.is_gained(it, kin, draft, number))
    and @lost == everyone.count(it => facts.is_lost(it, kin, draft, number))
}

pub type Place = in_draft | left_out | set_aside

// One wording. Those of one `paragraph` share that number.
pub data Proposal {
  key number: Int,
  paragraph: Int,
  topic: Text,
  wording: Text,
  author: Text,
  place: Place,
  support: Support,
  my_mark: Mark?,
  awaits_me: Bool,
  my_obstacle: Obstacle?,
  may_set_aside: Bool,
  may_bring_back: Bool,
}

spec fn Proposal.is_right(self, db: State, user: User, id: Str) -> Bool {
  draft = facts.draft(db, id)
  saved = db.paragraphs.row((id, @number)) else return false
  @paragraph == facts.paragraph(facts.kinship(db, id), @number)
    and @topic == saved.topic
    and @wording == saved.wording
    and @author == facts.name(db, saved.author_id)
    and (@place == :in_draft) == draft.has(@number)
    and (@place == :in_draft or (@place == :left_out) == (saved.set_aside_by is none))
    and @support.is_right(db, user, id, @number)
    and @my_mark == facts.own_mark(db, user, id, @number)
    and @awaits_me == facts.awaits_user(db, user, id, @number)
    and @my_obstacle == facts.own_obstacle(db, user, id, draft, @number)
}

export query list(user: User, db: State, id: Text) -> List<Proposal> {
  claim succeeds == facts.may_read(db, user, id)
  claim if succeeds {
    every number: Int {
      result.map(it => it.number).has(number)
        == (facts.is_on_offer(db, id, number) or facts.is_shown_aside(db, user, id, number))
    }
  }

  claim if succeeds {
    every shown in result { shown.is_right(db, user, id) }
  }

  letter = access.letter(db, user, id, :read)
  everyone = access.unnamed_stances(db, user, id)
  mine = access.own_stance(db, user, id) else Stance {}
  kin = db.kinship(id)
  visible = access.wordings_on_offer(db, user, id) + access.wordings_set_aside(db, user, id)
  visible.map(((number, saved)) => Proposal {
    number,
    paragraph: kin.paragraph(number),
    topic: saved.topic,
    wording: saved.wording,
    author: account.name_of(db, saved.author_id),
    place: place_of(saved.set_aside_by is not none, letter.draft.has(number)),
    support: support_for(everyone, kin, letter.draft, number),
    my_mark: mine.marks.get(number),
    awaits_me: mine.owes_answer(kin, number),
    my_obstacle: mine.obstacle(kin, letter.draft, number),
    may_set_aside: access.may_set_aside(user, letter, saved),
    may_bring_back: access.may_bring_back(user, letter, saved),
  })
}

table place_of(is_set_aside: Bool, is_in_draft: Bool) -> Place {
  _     | true  => :in_draft
  true  | false => :set_aside
  false | false => :left_out
}

fn support_for(everyone: [Stance], kin: Kinship, draft: [Int], number: Int) -> Support {
  claim result.essential == everyone.count(it => facts.has_marked(it, number, :essential))
  claim result.unacceptable == everyone.count(it => facts.has_marked(it, number, :unacceptable))
  claim result.gained == everyone.count(it => facts.is_gained(it, kin, draft, number))
  claim result.lost == everyone.count(it => facts.is_lost(it, kin, draft, number))

  Support {
    essential: everyone.count(it => it.marks.get(number) == some(:essential)),
    unacceptable: everyone.count(it => it.marks.get(number) == some(:unacceptable)),
    gained: everyone.count(it => it.effect_of_switch(kin, draft, number) == :gained),
    lost: everyone.count(it => it.effect_of_switch(kin, draft, number) == :lost),
  }
}

// Starts a new paragraph, and returns the number of its first wording.
export mutation propose(
  user: User,
  edit db: State,
  id: Text,
  topic: Topic,
  wording: Wording,
) -> Int {
  add_wording(edit db, user, id, topic, wording)
}

// Proposes another wording of the paragraph that `source` is a wording of, and returns its number.
export mutation reword(user: User, edit db: State, id: Text, source: Int, wording: Wording) -> Int {
  claim if succeeds {
    facts.is_open(old db, id) and facts.is_on_offer(old db, id, source)
  }

  claim if succeeds {
    not facts.is_proposed(old db, id, result)
      and facts.kinship(db, id).paragraph(result) == facts.kinship(old db, id).paragraph(source)
      and db.paragraphs.row((id, result)) is some(saved)
      and saved.wording == wording
      and (old db).paragraphs.row((id, source)) is some(original)
      and saved.topic == original.topic
  }

  claim db.kinships.differs_only_at((old db).kinships, id)
  claim every other: Int {
    if succeeds and other != result {
      facts.paragraph(facts.kinship(db, id), other)
        == facts.paragraph(facts.kinship(old db, id), other)
    }
  }

  // No mark carries over, and the draft stays as it is.
  claim identical(db.stances, (old db).stances) and identical(db.letters, (old db).letters)

  _ = access.letter(db, user, id, :contribute)
  original = access.wording(db, user, id, source)
  if original.set_aside_by is not none {
    fail calls.invalid("¶{source} has been set aside, so it can't be reworded.")
  }

  number = add_wording(edit db, user, id, original.topic, wording)
  db.kinships.put(id, db.kinship(id).with_wording(number, source))
  number
}

fn add_wording(edit db: State, user: User, id: Str, topic: Topic, wording: Wording) -> Int {
  letter = access.letter(db, user, id, :contribute)
  check_not_a_copy(db, user, id, wording)
  check_room(db, user, id)
  share = if access.is_editor(user, letter) {
    quotas.proposals_per_editor
  } else {
    quotas.proposals_per_neighbor
  }

  if db.paragraphs.count_by(it => it.letter_and_author, (id, user.id)) >= share {
    fail calls.invalid("You've proposed {share} paragraphs, which is one neighbor's share.")
  }

  number = db.paragraphs.count_under(id) + 1
  db.paragraphs.insert((id, number), WordingRow { author_id: user.id, topic, wording })
  number
}

export mutation set_aside(user: User, edit db: State, id: Text, number: Int) {
  letter = access.letter(db, user, id, :contribute)
  saved = access.wording(db, user, id, number)
  if not access.may_set_aside(user, letter, saved) {
    fail calls.forbidden("Only its author or the editor can set a paragraph aside.")
  }

  if letter.draft.has(number) {
    fail calls.invalid("That paragraph is in the draft. The editor has to cut it first.")
  }

  if saved.set_aside_by is not none { return }
  db.paragraphs.put((id, number), WordingRow { ..saved, set_aside_by: user.id })
}

export mutation bring_back(user: User, edit db: State, id: Text, number: Int) {
  letter = access.letter(db, user, id, :contribute)
  saved = access.wording(db, user, id, number)
  if saved.set_aside_by is none { fail calls.invalid("That paragraph isn't set aside.") }
  if not access.may_bring_back(user, letter, saved) {
    fail calls.forbidden("Only the person who set a paragraph aside can bring it back.")
  }

  check_room(db, user, id)
  db.paragraphs.put((id, number), WordingRow { ..saved, set_aside_by: none })
}

fn check_not_a_copy(db: State, user: User, id: Str, wording: Str) {
  (number, original) = wording_saying(db, user, id, wording) else return
  aside = if original.set_aside_by is none { "" } else { ", and has been set aside" }
  fail calls.invalid("¶{number} already says exactly this{aside}.", field: "wording")
}

// The wording that has these words, apart from the space at their ends, even if it's set aside. An
// earlier release may have saved several, and then one that's on offer comes first.
fn wording_saying(db: State, user: User, id: Str, wording: Str) -> (Int, WordingRow)? {
  claim succeeds == facts.may_read(db, user, id)
  claim if succeeds and result is some((number, it)) {
    identical(db.paragraphs.row((id, number)), some(it)) and facts.says(db, id, number, wording)
  }

  claim if succeeds and result is none {
    every number: Int { not facts.says(db, id, number, wording) }
  }

  _ = access.letter(db, user, id, :read)
  words = unicode.trim(wording)
  db.wordings(id)
    .filter(((_, it)) => unicode.trim(it.wording) == words)
    .min_by(((_, it)) => it.set_aside_by is not none)
}

fn check_room(db: State, user: User, id: Str) {
  if access.wordings_on_offer(db, user, id).size >= quotas.wordings_on_offer {
    fail calls.invalid(
      "This letter already has {quotas.wordings_on_offer} paragraphs to choose from."
    )
  }
}
