// The editor's desk, where paragraphs are switched in and out with the names of who that would
// gain and lose.
import calls
import extra/text_order
import server/backend { User }
import ../share/order { moved }
import ./access
import ./account
import ./stance { Effect, Stance }
import ./state { Paragraph, State }

pub data Switch {
  key number: Int,
  topic: Text,
  wording: Text,
  is_in_draft: Bool,
  essential_to: Int,
  unacceptable_to: Int,
  gained: List<Text>,
  lost: List<Text>,
}

pub data Forecast { signers: List<Text>, holdouts: List<Text>, switches: List<Switch> }

pub data Named { name: Text, stance: Stance }

export query forecast(user: User, db: State, id: Text) -> Forecast {
  draft = access.letter(db, user, id, :oversee).draft
  everyone = by_name(db, user, id)
  Forecast {
    signers: everyone.filter(it => it.stance.would_sign(draft)).map(it => it.name),
    holdouts: everyone.filter(it => not it.stance.would_sign(draft)).map(it => it.name),
    switches: access.paragraphs(db, user, id).map(((number, paragraph)) => Switch {
      number,
      topic: paragraph.topic,
      wording: paragraph.wording,
      is_in_draft: draft.has(number),
      essential_to: everyone.count(it => it.stance.marks.get(number) == some(:essential)),
      unacceptable_to: everyone.count(it => it.stance.marks.get(number) == some(:unacceptable)),
      gained: moved_by(everyone, draft, number, :gained),
      lost: moved_by(everyone, draft, number, :lost),
    }),
  }
}

pub fn by_name(db: State, user: User, id: Str) -> List<Named> {
  neighbors = access.named_stances(db, user, id)
  var everyone = neighbors.map(it => Named { name: account.name_of(db, it.id), stance: it.stance })
  text_order.sort_by(edit everyone, it => it.name)
  everyone
}

fn moved_by(everyone: [Named], draft: [Int], number: Int, effect: Effect) -> List<Text> {
  everyone.filter(it => it.stance.effect_of_switch(draft, number) == effect).map(it => it.name)
}

// This takes the switch's new position, so a screen that's out of date can't flip it back.
export mutation switch(user: User, edit db: State, id: Text, number: Int, is_in_draft: Bool) {
  var letter = access.letter(db, user, id, :shape)
  set_switch(edit letter.draft, number, access.paragraph(db, user, id, number), is_in_draft)
  db.letters.put(id, letter)
}

pub fn set_switch(edit draft: List<Int>, number: Int, paragraph: Paragraph, is_in_draft: Bool) {
  if is_in_draft and paragraph.set_aside_by is not none {
    fail calls.invalid("That paragraph has been set aside, so it can't go in the letter.")
  }

  if draft.has(number) != is_in_draft { draft = stance.switched(draft, number) }
}

// Puts a paragraph just before the one numbered `before`, or else last.
export mutation move(user: User, edit db: State, id: Text, number: Int, before: Int?) {
  var letter = access.letter(db, user, id, :shape)
  _ = access.paragraph(db, user, id, number)
  letter.order = moved(access.paragraph_numbers(db, user, id), number, before)
  db.letters.put(id, letter)
}
