// Why the search finds the best letter. A `rival` is any draft that it might have missed.
part of common_ground

spec fn at(everyone: [Stance], i: Int) -> Stance {
  if 0 <= i < everyone.size { everyone[i] } else { Stance {} }
}

spec fn likely_in(everyone: [Stance], group: [Int], draft: [Int]) -> Int {
  group.count(i => facts.signs(at(everyone, i), draft))
}

spec fn all_but(everyone: [Stance], group: [Int], number: Int, mark: Mark) -> [Int] {
  group.filter(i => not facts.has_marked(at(everyone, i), number, mark))
}

// Its members insist only on paragraphs that are available, and nobody is in it twice over.
spec fn is_group(everyone: [Stance], available: [Int], group: [Int]) -> Bool {
  (every i in group {
    every number: Int {
      if facts.has_marked(at(everyone, i), number, :essential) { available.has(number) }
    }
  }) and every rival: List<Int> { likely_in(everyone, group, rival) <= likely(everyone, rival) }
}

spec fn agree(everyone: [Stance], group: [Int], undecided: [Int]) -> Bool {
  every i in group {
    every j in group {
      every number: Int {
        if facts.has_marked(at(everyone, i), number, :essential)
            and facts.has_marked(at(everyone, j), number, :unacceptable) {
          undecided.has(number)
        }
      }
    }
  }
}

// No letter has more than this many signers in the group.
spec fn has_at_most(everyone: [Stance], available: [Int], group: [Int], signers: Int) -> Bool {
  every rival: List<Int> {
    if is_letter(rival, available) { likely_in(everyone, group, rival) <= signers }
  }
}

spec fn Agreement.holds(self, everyone: [Stance], available: [Int]) -> Bool {
  is_group(everyone, available, @group)
    and agree(everyone, @group, [])
    and available.has(@anchor)
    and every i in @group {
      not facts.has_marked(at(everyone, i), @anchor, :unacceptable)
    }
}

// A search only spends effort, and swaps its best agreement for a larger one.
spec fn Search.follows(self, earlier: Search) -> Bool {
  identical(@everyone, earlier.everyone)
    and @anchors == earlier.anchors
    and @effort_left <= earlier.effort_left
    and if @to_beat == earlier.to_beat {
      identical(@best, earlier.best)
    } else {
      @best is some(best)
        and best.holds(@everyone, @anchors)
        and best.group.size == @to_beat
        and @to_beat > earlier.to_beat
    }
}

proof fn only_the_winnable_matter(
  everyone: [Stance],
  available: [Int],
  anchors: [Int],
  positions: [Int],
  winnable: [Int],
) {
  require every number: Int { anchors.has(number) == available.has(number) }
  require positions.size == everyone.size, every i, position in positions { position == i }
  require winnable == positions.filter(i => can_be_won(at(everyone, i), available))
  claim is_group(everyone, anchors, winnable) and agree(everyone, winnable, available)
  claim every rival: List<Int> {
    if is_letter(rival, available) {
      is_letter(rival, anchors) and likely_in(everyone, winnable, rival) == likely(everyone, rival)
    }
  }

  prove every rival: List<Int> {
    likely_in(everyone, positions, rival) == likely(everyone, rival)
  }
}

// Those who gave a paragraph this mark are no loss to a draft that goes against it.
proof fn leaving_out(
  everyone: [Stance],
  available: [Int],
  group: [Int],
  number: Int,
  mark: Mark,
  rest: [Int],
) {
  require is_group(everyone, available, group), rest == all_but(everyone, group, number, mark)
  claim is_group(everyone, available, rest)
  claim every i in rest {
    group.has(i) and not facts.has_marked(at(everyone, i), number, mark)
  }

  claim every rival: List<Int> {
    if mark.objects(rival.has(number)) {
      likely_in(everyone, rest, rival) == likely_in(everyone, group, rival)
    }
  }
}

proof fn a_dispute_has_two_sides(
  everyone: [Stance],
  available: [Int],
  group: [Int],
  undecided: [Int],
  if_in: [Int],
  if_out: [Int],
) {
  require is_group(everyone, available, group),
    agree(everyone, group, undecided),
    undecided.size > 0
  require if_in == all_but(everyone, group, undecided[0], :unacceptable)
  require if_out == all_but(everyone, group, undecided[0], :essential)
  claim is_group(everyone, available, if_in) and agree(everyone, if_in, undecided[1..])
  claim is_group(everyone, available, if_out) and agree(everyone, if_out, undecided[1..])
  claim if if_in.size == group.size or if_out.size == group.size {
    agree(everyone, group, undecided[1..])
  }

  claim every rival: List<Int> {
    likely_in(everyone, group, rival)
      == if rival.has(undecided[0]) {
        likely_in(everyone, if_in, rival)
      } else {
        likely_in(everyone, if_out, rival)
      }
  }

  leaving_out(everyone, available, group, undecided[0], :unacceptable, if_in)
  leaving_out(everyone, available, group, undecided[0], :essential, if_out)
}

proof fn is_satisfied(stance: Stance, draft: [Int]) {
  require every number: Int {
    if facts.has_marked(stance, number, :essential) { draft.has(number) }
  }

  require every number: Int {
    if facts.has_marked(stance, number, :unacceptable) { not draft.has(number) }
  }

  claim facts.signs(stance, draft)
}

// A switch that one member needs can't put off another, since they have no disputes.
proof fn nearest_suits_them_all(
  agreement: Agreement,
  everyone: [Stance],
  draft: [Int],
  available: [Int],
  obstacles: [Int],
  nearest: [Int],
) {
  require agreement.holds(everyone, available)
  require every number: Int {
    obstacles.has(number)
      == any i in agreement.group { at(everyone, i).is_put_off_by(draft, number) }
  }

  require every number: Int {
    nearest.has(number) == (available.has(number) and draft.has(number) != obstacles.has(number))
  }

  claim every i in agreement.group { facts.signs(at(everyone, i), nearest) }

  prove every i in agreement.group {
    every number: Int {
      if facts.has_marked(at(everyone, i), number, :essential)
          or facts.has_marked(at(everyone, i), number, :unacceptable) {
        obstacles.has(number) == at(everyone, i).is_put_off_by(draft, number)
      }
    }
  }

  prove every i in agreement.group {
    every number: Int {
      if facts.has_marked(at(everyone, i), number, :essential) { nearest.has(number) }
    }
  }

  prove every i in agreement.group {
    every number: Int {
      if facts.has_marked(at(everyone, i), number, :unacceptable) { not nearest.has(number) }
    }
  }

  prove every i in agreement.group { facts.signs(at(everyone, i), nearest) } by {
    is_satisfied(at(everyone, i), nearest)
  }
}
