// Where one neighbor stands on a letter, and what that means for a draft. A draft is a list of
// paragraph numbers.
import ./facts

pub type Mark = essential | fine | unacceptable

// By paragraph number. A paragraph that they haven't answered has no mark.
pub data Stance { marks: Map<Int, Mark> = Map() }

// Whether a paragraph with this mark keeps someone from signing.
pub table Mark.objects(self, is_in_draft: Bool) -> Bool {
  :essential    | false => true
  :unacceptable | true  => true
  _             | _     => false
}

pub fn Stance.would_sign(self, draft: [Int]) -> Bool {
  claim result == every number, mark in @marks {
    (mark != :essential or draft.has(number)) and (mark != :unacceptable or not draft.has(number))
  }

  // Nobody is ever counted behind a paragraph that they reject.
  claim if result {
    every number in draft { @marks.get(number) != some(:unacceptable) }
  }

  @marks.all((number, mark) => not mark.objects(draft.has(number)))
}

pub fn Stance.has_answered(self, draft: [Int]) -> Bool { draft.all(number => @marks.has(number)) }

// The draft lacks this paragraph though they insist on it, or has it though they reject it.
pub spec fn Stance.is_put_off_by(self, draft: [Int], number: Int) -> Bool {
  @marks.get(number) == some(if draft.has(number) { Mark.unacceptable } else { Mark.essential })
}

// The paragraphs that would all have to be switched before they'd sign, each listed once.
pub fn Stance.obstacles(self, draft: [Int]) -> List<Int> {
  claim result.is_empty() == @would_sign(draft)
  claim every number: Int { result.has(number) == @is_put_off_by(draft, number) }
  claim every i in 1..result.size { result[i - 1] < result[i] }

  var found = List<Int>()
  for number, mark in @marks {
    invariant found.all_distinct(it => it)
    invariant every other: Int {
      found.has(other) == (not _rest.has(other) and @is_put_off_by(draft, other))
    }

    if mark.objects(draft.has(number)) { found.push(number) }
  }

  found.sorted()
}

// The draft with one paragraph cut, if it was in, and otherwise added.
pub fn switched(draft: [Int], number: Int) -> List<Int> {
  claim result.has(number) != draft.has(number)
  claim every other: Int { other == number or result.has(other) == draft.has(other) }

  if draft.has(number) { draft.filter(other => other != number) } else { draft + [number] }
}

pub type Effect = gained | lost | unmoved

// What switching just this paragraph would do to their place among the likely signers.
pub fn Stance.effect_of_switch(self, draft: [Int], number: Int) -> Effect {
  claim (result == :gained) == facts.is_gained(self, draft, number)
  claim (result == :lost) == facts.is_lost(self, draft, number)

  mark = @marks.get(number) else return :unmoved
  if mark == :fine { return :unmoved }

  accepts_the_rest = @marks.all((other, it) => other == number or not it.objects(draft.has(other)))
  if not accepts_the_rest { return :unmoved }
  if mark.objects(draft.has(number)) { :gained } else { :lost }
}

// The editor is never surprised: whoever a switch is said to gain or lose is exactly who it does.
pub proof fn forecast_comes_true(stance: Stance, draft: [Int], number: Int) {
  spec signs_now = stance.would_sign(draft)
  spec signs_afterward = stance.would_sign(switched(draft, number))
  claim (stance.effect_of_switch(draft, number) == :gained) == (signs_afterward and not signs_now)
  claim (stance.effect_of_switch(draft, number) == :lost) == (signs_now and not signs_afterward)
}

// Nobody is misled about what it would take: switching all of someone's obstacles wins them, and no
// draft that leaves one of those as it is does.
pub proof fn obstacles_are_what_it_takes(stance: Stance, draft: [Int], other: [Int]) {
  spec obstacles = stance.obstacles(draft)
  claim if every number: Int {
    obstacles.has(number) == (other.has(number) != draft.has(number))
  } {
    stance.would_sign(other)
  }

  claim if stance.would_sign(other) {
    every number in obstacles { other.has(number) != draft.has(number) }
  }
}
