// Where one neighbor stands on a letter, and what that means for a draft. A draft is a list of the
// numbers of wordings, and `kin` says which of those are one paragraph.
import ./facts
import ./kinship { Kinship }

pub type Mark = essential | fine | unacceptable

// By number. A wording that they haven't answered has no mark.
pub data Stance { marks: Map<Int, Mark> = Map() }

// Whether they insist on or reject any wording of this one's paragraph.
fn Stance.cares_about(self, kin: Kinship, number: Int) -> Bool {
  claim result == facts.cares_about(self, kin, number)

  if not kin.has_others(number) {
    return @marks.get(number) is some(:essential | :unacceptable)
  }

  @marks.any((other, mark) => mark != :fine and kin.joins(other, number))
}

pub fn Stance.owes_answer(self, kin: Kinship, number: Int) -> Bool {
  claim result == facts.awaits(self, kin, number)

  not @marks.has(number) and @cares_about(kin, number)
}

// Whether they couldn't be counted with this wording in the draft.
pub fn Stance.bars(self, kin: Kinship, number: Int) -> Bool {
  claim result == facts.bars(self, kin, number)

  if @marks.get(number) is some(mark) { mark == :unacceptable } else { @cares_about(kin, number) }
}

// Whether they insist on this wording, and the draft has neither it nor another that will do.
fn Stance.misses(self, kin: Kinship, draft: [Int], number: Int) -> Bool {
  @marks.get(number) == some(:essential)
    and not draft.has(number)
    and not (kin.has_others(number)
      and draft.any(other => kin.joins(other, number) and @marks.get(other) == some(:essential)))
}

pub fn Stance.would_sign(self, kin: Kinship, draft: [Int]) -> Bool {
  claim result == facts.signs(self, kin, draft)

  // Nobody is ever counted behind a wording that they reject.
  claim if result {
    every number in draft { @marks.get(number) != some(:unacceptable) }
  }

  // Nor does rewording a paragraph win over those who reject it, until they accept the new words.
  claim every rejected, mark in @marks {
    every number in draft {
      if result and mark == :unacceptable and kin.joins(number, rejected) {
        @marks.get(number) is some(:essential | :fine)
      }
    }
  }

  @marks.all((number, mark) => mark != :essential or not @misses(kin, draft, number))
    and not draft.any(number => @bars(kin, number))
}

// Whether they could sign a draft that has this paragraph in this wording, or in none.
pub fn Stance.accepts(self, kin: Kinship, paragraph: Int, wording: Int?) -> Bool {
  claim result == facts.accepts(self, kin, paragraph, wording)

  if wording is some(number) {
    if @marks.get(number) == some(:essential) { return true }
    if @bars(kin, number) { return false }
  }

  not @marks.any((other, mark) => mark == :essential and kin.paragraph(other) == paragraph)
}

pub fn Stance.has_answered(self, draft: [Int]) -> Bool { draft.all(number => @marks.has(number)) }

// A wording that's wanted is `to_swap` if the draft has another of its paragraph.
pub type Obstacle = to_cut | to_add | to_swap | awaited

// How this wording keeps them from counting, if it does.
pub fn Stance.obstacle(self, kin: Kinship, draft: [Int], number: Int) -> Obstacle? {
  claim result == facts.obstacle(self, kin, draft, number)

  if @misses(kin, draft, number) {
    return if kin.wording_in(draft, number) is none { :to_add } else { :to_swap }
  }

  if not draft.has(number) or not @bars(kin, number) { return none }
  if @marks.has(number) { :to_cut } else { :awaited }
}

// The wordings that the draft has though they reject them or owe an answer, and each that would do
// for a paragraph that they're missing. Each is listed once.
pub fn Stance.obstacles(self, kin: Kinship, draft: [Int]) -> List<Int> {
  claim result.is_empty() == facts.signs(self, kin, draft)
  claim every number: Int {
    result.has(number) == facts.is_put_off(self, kin, draft, number)
  }

  claim every i in 1..result.size { result[i - 1] < result[i] }

  var found = @marks.keys().filter(number => @misses(kin, draft, number))
  for done, number in draft {
    invariant found.all_distinct(it => it)
    invariant every other: Int {
      found.has(other)
        == (@misses(kin, draft, other) or (draft[..done].has(other) and @bars(kin, other)))
    }

    if @bars(kin, number) and not found.has(number) { found.push(number) }
  }

  found.sorted()
}

// The draft with one wording cut, if it was in, and otherwise added in place of any other wording
// of its paragraph.
pub fn switched(kin: Kinship, draft: [Int], number: Int) -> List<Int> {
  claim result == facts.with_switch(kin, draft, number)

  if draft.has(number) { return draft.filter(other => other != number) }
  draft.filter(other => not kin.joins(other, number)) + [number]
}

pub type Effect = gained | lost | unmoved

// What switching just this wording would do to their place among the likely signers.
pub fn Stance.effect_of_switch(self, kin: Kinship, draft: [Int], number: Int) -> Effect {
  claim (result == :gained) == facts.is_gained(self, kin, draft, number)
  claim (result == :lost) == facts.is_lost(self, kin, draft, number)

  if not @cares_about(kin, number) { return :unmoved }

  // This is quicker than a recount, and most holdouts are held back by some other paragraph.
  is_held_back = @marks.any((other, mark) => {
    stands_in_the_way = match mark {
      :essential => @misses(kin, draft, other)
      :fine => false
      :unacceptable => draft.has(other)
    }

    stands_in_the_way and not kin.joins(other, number)
  })

  if is_held_back { return :unmoved }
  signs_now = @would_sign(kin, draft)
  if signs_now == @would_sign(kin, switched(kin, draft, number)) { return :unmoved }
  if signs_now { :lost } else { :gained }
}

// The editor is never surprised: whoever a switch is said to gain or lose is exactly who it does.
pub proof fn forecast_comes_true(stance: Stance, kin: Kinship, draft: [Int], number: Int) {
  spec signs_now = stance.would_sign(kin, draft)
  spec signs_afterward = stance.would_sign(kin, switched(kin, draft, number))
  spec effect = stance.effect_of_switch(kin, draft, number)
  claim (effect == :gained) == (signs_afterward and not signs_now)
  claim (effect == :lost) == (signs_now and not signs_afterward)
}

// Nobody is misled about what it would take. A draft that wins them has none of the obstacles that
// this one has, and one of the wordings that are listed for each paragraph that they miss. That's
// enough, too, if nothing else is switched.
pub proof fn obstacles_are_what_it_takes(stance: Stance, kin: Kinship, draft: [Int], other: [Int]) {
  spec clears_them = every number: Int {
    if facts.is_put_off(stance, kin, draft, number) {
      if draft.has(number) {
        not other.has(number)
      } else {
        any choice in other { would_do(stance, kin, draft, choice, number) }
      }
    }
  }

  // A swap also takes out the wording that it replaces.
  spec switches_nothing_else = every number: Int {
    other.has(number) == draft.has(number)
      or facts.is_put_off(stance, kin, draft, number)
      or (draft.has(number)
        and any choice in other { would_do(stance, kin, draft, choice, number) })
  }

  claim if facts.signs(stance, kin, other) { clears_them }
  claim if clears_them and switches_nothing_else { facts.signs(stance, kin, other) }

  prove every choice in other {
    every number: Int {
      if facts.are_kin(kin, choice, number) {
        facts.is_met(stance, kin, draft, choice) == facts.is_met(stance, kin, draft, number)
      }
    }
  }

  prove if clears_them and switches_nothing_else { facts.signs(stance, kin, other) } by {
    prove every number in other { not facts.bars(stance, kin, number) }
    prove every number in draft {
      if facts.has_marked(stance, number, :essential) { other.has(number) }
    }

    prove every number, mark in stance.marks {
      mark != :essential or facts.is_met(stance, kin, other, number)
    }
  }
}

// Their obstacles list `choice` as a wording that would do for the paragraph of `number`.
spec fn would_do(stance: Stance, kin: Kinship, draft: [Int], choice: Int, number: Int) -> Bool {
  facts.is_put_off(stance, kin, draft, choice)
    and not draft.has(choice)
    and facts.are_kin(kin, choice, number)
}
