// The editor's desk, where wordings are switched in and out with the names of who that would
// gain and lose.
part proofs/desk

import calls
import extra/text_order
import server/backend { User }
import ../share/order { moved }
import ./access
import ./account
import ./facts
import ./kinship { Kinship }
import ./ordering
import ./stance { Effect, Stance }
import ./state { State, WordingRow }

// There's one for each wording. Those of one `paragraph` share that number, and `awaited` names
// those whose answer this one awaits.
pub data Switch {
  key number: Int,
  paragraph: Int,
  topic: Text,
  wording: Text,
  is_in_draft: Bool,
  essential_to: Int,
  unacceptable_to: Int,
  gained: List<Text>,
  lost: List<Text>,
  awaited: List<Text>,
}

spec fn Switch.is_right(self, db: State, id: Str) -> Bool {
  (kin, draft) = (facts.kinship(db, id), facts.draft(db, id))
  saved = db.paragraphs.row((id, @number)) else return false
  @paragraph == facts.paragraph(kin, @number)
    and @topic == saved.topic
    and @wording == saved.wording
    and @is_in_draft == draft.has(@number)
    and @essential_to == facts.how_many(db, id, it => facts.has_marked(it, @number, :essential))
    and @unacceptable_to
      == facts.how_many(db, id, it => facts.has_marked(it, @number, :unacceptable))
    and facts.are_names_of(@gained, db, id, it => facts.is_gained(it, kin, draft, @number))
    and facts.are_names_of(@lost, db, id, it => facts.is_lost(it, kin, draft, @number))
    and facts.are_names_of(@awaited, db, id, it => facts.awaits(it, kin, @number))
}

// `yet_to_answer` is how many of the `signers` have no mark on some wording in the draft.
pub data Forecast {
  signers: List<Text>,
  yet_to_answer: Int,
  holdouts: List<Text>,
  switches: List<Switch>,
}

pub data Named { name: Text, stance: Stance }

export query forecast(user: User, db: State, id: Text) -> Forecast {
  spec saved_draft = facts.draft(db, id)
  spec saved_kin = facts.kinship(db, id)
  claim succeeds == (facts.is_up(db, id) and facts.is_editor(db, user, id))
  claim if succeeds {
    facts.are_names_of(result.signers, db, id, it => facts.signs(it, saved_kin, saved_draft))
      and facts.are_names_of(
        result.holdouts,
        db,
        id,
        it => not facts.signs(it, saved_kin, saved_draft),
      )
  }

  claim if succeeds {
    result.yet_to_answer
      == facts.how_many(db, id, it => facts.signs_without_answering(it, saved_kin, saved_draft))
  }

  // There's a switch for each wording on offer, in the editor's order.
  claim if succeeds {
    every number: Int {
      result.switches.map(it => it.number).has(number) == facts.is_on_offer(db, id, number)
    }
  }

  claim if succeeds {
    facts.is_in_order(db, id, result.switches.map(it => it.number))
  }

  claim if succeeds {
    every shown in result.switches { shown.is_right(db, id) }
  }

  draft = access.letter(db, user, id, :oversee).draft
  kin = db.kinship(id)
  everyone = by_name(db, user, id)
  offered = access.wordings_on_offer(db, user, id)
  signers = everyone.filter(it => it.stance.would_sign(kin, draft)).map(it => it.name)
  holdouts = everyone.filter(it => not it.stance.would_sign(kin, draft)).map(it => it.name)
  proof signers_are_right(everyone, db, id, kin, draft)
  prove facts.are_names_of(signers, db, id, it => facts.signs(it, saved_kin, saved_draft))
  prove facts.are_names_of(holdouts, db, id, it => not facts.signs(it, saved_kin, saved_draft))
  proof yet_to_answer_is_right(everyone, db, id, kin, draft)
  switches = offered.map(((number, saved)) => switch_for(everyone, kin, draft, number, saved))
  prove every i, shown in switches { shown.is_right(db, id) } by {
    switch_is_right(everyone, db, id, kin, draft, offered[i].1, shown)
  }

  Forecast { signers, yet_to_answer: yet_to_answer(everyone, kin, draft), holdouts, switches }
}

fn yet_to_answer(everyone: [Named], kin: Kinship, draft: [Int]) -> Int {
  everyone.count(it => it.stance.would_sign(kin, draft) and not it.stance.has_answered(draft))
}

fn switch_for(
  everyone: [Named],
  kin: Kinship,
  draft: [Int],
  number: Int,
  saved: WordingRow,
) -> Switch {
  claim result.number == number and result.fits(everyone, kin, draft, saved)

  Switch {
    number,
    paragraph: kin.paragraph(number),
    topic: saved.topic,
    wording: saved.wording,
    is_in_draft: draft.has(number),
    essential_to: everyone.count(it => it.stance.marks.get(number) == some(:essential)),
    unacceptable_to: everyone.count(it => it.stance.marks.get(number) == some(:unacceptable)),
    gained: moved_by(everyone, kin, draft, number, :gained),
    lost: moved_by(everyone, kin, draft, number, :lost),
    awaited: everyone.filter(it => it.stance.owes_answer(kin, number)).map(it => it.name),
  }
}

pub fn by_name(db: State, user: User, id: Str) -> List<Named> {
  claim succeeds == (facts.is_up(db, id) and facts.is_editor(db, user, id))
  claim if succeeds { is_permutation(result, facts.named(db, id)) }

  neighbors = access.named_stances(db, user, id)
  var everyone = neighbors.map(it => Named { name: account.name_of(db, it.id), stance: it.stance })
  spec unsorted = everyone
  prove identical(everyone, facts.named(db, id))
  text_order.sort_by(edit everyone, it => it.name)
  prove is_permutation(everyone, unsorted)
  everyone
}

fn moved_by(
  everyone: [Named],
  kin: Kinship,
  draft: [Int],
  number: Int,
  effect: Effect,
) -> List<Text> {
  claim if effect == :gained {
    result == picked(everyone, it => facts.is_gained(it, kin, draft, number))
  }

  claim if effect == :lost {
    result == picked(everyone, it => facts.is_lost(it, kin, draft, number))
  }

  everyone.filter(it => it.stance.effect_of_switch(kin, draft, number) == effect).map(it => it.name)
}

// This takes the switch's new position, so a screen that's out of date can't flip it back.
export mutation switch(user: User, edit db: State, id: Text, number: Int, is_in_draft: Bool) {
  spec was = facts.draft(old db, id)

  // As the forecast supposes, nothing else goes in or out but a wording that this one replaces, and
  // nobody's marks change.
  claim succeeds
    == (facts.is_open(old db, id)
      and facts.is_editor(old db, user, id)
      and if is_in_draft {
        facts.is_on_offer(old db, id, number)
      } else {
        facts.is_proposed(old db, id, number)
      })

  claim if succeeds {
    every other: Int {
      facts.draft(db, id).has(other)
        == if was.has(number) == is_in_draft {
          was.has(other)
        } else {
          facts.with_switch(facts.kinship(old db, id), was, number).has(other)
        }
    }
  }

  claim db.differs_only_in_letters(old db)

  var letter = access.letter(db, user, id, :shape)
  saved = access.wording(db, user, id, number)
  set_switch(edit letter.draft, db.kinship(id), number, saved, is_in_draft)
  db.letters.put(id, letter)
}

pub fn set_switch(
  edit draft: List<Int>,
  kin: Kinship,
  number: Int,
  saved: WordingRow,
  is_in_draft: Bool,
) {
  if is_in_draft and saved.set_aside_by is not none {
    fail calls.invalid("That paragraph has been set aside, so it can't go in the letter.")
  }

  if draft.has(number) != is_in_draft { draft = stance.switched(kin, draft, number) }
}

// It's a wording of another paragraph than the one that's moving.
spec fn stays(db: State, id: Str, number: Int, moving: Int) -> Bool {
  facts.is_proposed(db, id, number) and not facts.are_kin(facts.kinship(db, id), number, moving)
}

// Puts a paragraph just before another, or else last. Each is given by any of its wordings.
export mutation move(user: User, edit db: State, id: Text, number: Int, before: Int?) {
  spec saved_kin = facts.kinship(old db, id)
  claim succeeds
    == (facts.is_open(old db, id)
      and facts.is_editor(old db, user, id)
      and facts.is_proposed(old db, id, number))

  // All the others keep their order, even those that are set aside.
  claim every a: Int {
    every b: Int {
      if succeeds
          and stays(old db, id, a, moving: number)
          and stays(old db, id, b, moving: number) {
        facts.comes_before(db, id, a, b) == facts.comes_before(old db, id, a, b)
      }
    }
  }

  // It goes directly before the one that it's dropped above, or last.
  claim every other: Int {
    if succeeds and stays(old db, id, other, moving: number) {
      if before is some(next) {
        not stays(old db, id, next, moving: number)
          or facts.comes_before(db, id, number, other)
            == (facts.are_kin(saved_kin, next, other)
              or facts.comes_before(old db, id, next, other))
      } else {
        facts.comes_before(db, id, other, number)
      }
    }
  }

  claim db.differs_only_in_letters(old db) and facts.draft(db, id) == facts.draft(old db, id)

  var letter = access.letter(db, user, id, :shape)
  _ = access.wording(db, user, id, number)
  kin = db.kinship(id)
  order = ordering.of_paragraphs(db, id, letter)
  letter.order = moved(order, kin.paragraph(number), before.map(it => kin.paragraph(it)))
  db.letters.put(id, letter)
}
