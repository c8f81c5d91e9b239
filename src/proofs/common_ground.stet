// Why the search finds the best letter. A `rival` is any draft that it might have missed.
part of common_ground

spec fn at(everyone: [Stance], i: Int) -> Stance {
  if 0 <= i < everyone.size { everyone[i] } else { Stance {} }
}

spec fn likely_in(everyone: [Stance], kin: Kinship, group: [Int], draft: [Int]) -> Int {
  group.count(i => facts.signs(at(everyone, i), kin, draft))
}

spec fn all_but(everyone: [Stance], group: [Int], number: Int, mark: Mark) -> [Int] {
  group.filter(i => not facts.has_marked(at(everyone, i), number, mark))
}

// Its members insist only on paragraphs that are available, and nobody is in it twice over.
spec fn is_group(everyone: [Stance], kin: Kinship, available: [Int], group: [Int]) -> Bool {
  (every i in group {
    every number: Int {
      if facts.has_marked(at(everyone, i), number, :essential) { available.has(number) }
    }
  })
    and every rival: List<Int> {
      likely_in(everyone, kin, group, rival) <= likely(everyone, kin, rival)
    }
}

spec fn agree(everyone: [Stance], group: [Int], undecided: [Int]) -> Bool {
  every i in group {
    every j in group {
      every number: Int {
        if facts.has_marked(at(everyone, i), number, :essential)
            and facts.has_marked(at(everyone, j), number, :unacceptable) {
          undecided.has(number)
        }
      }
    }
  }
}

// No letter has more than this many signers in the group.
spec fn has_at_most(
  everyone: [Stance],
  kin: Kinship,
  available: [Int],
  group: [Int],
  signers: Int,
) -> Bool {
  every rival: List<Int> {
    if is_letter(rival, available) { likely_in(everyone, kin, group, rival) <= signers }
  }
}

spec fn Agreement.holds(self, everyone: [Stance], kin: Kinship, available: [Int]) -> Bool {
  is_group(everyone, kin, available, @group)
    and agree(everyone, @group, [])
    and available.has(@anchor)
    and every i in @group {
      not facts.has_marked(at(everyone, i), @anchor, :unacceptable)
    }
}

// A search only spends effort, and swaps its best agreement for a larger one.
spec fn Search.follows(self, earlier: Search) -> Bool {
  identical(@everyone, earlier.everyone)
    and @anchors == earlier.anchors
    and @effort_left <= earlier.effort_left
    and if @to_beat == earlier.to_beat {
      identical(@best, earlier.best)
    } else {
      @best is some(best)
        and best.holds(@everyone, @kin, @anchors)
        and best.group.size == @to_beat
        and @to_beat > earlier.to_beat
    }
}

proof fn only_the_winnable_matter(
  everyone: [Stance],
  kin: Kinship,
  available: [Int],
  anchors: [Int],
  positions: [Int],
  winnable: [Int],
) {
  require every number: Int { anchors.has(number) == available.has(number) }
  require positions.size == everyone.size, every i, position in positions { position == i }
  require winnable == positions.filter(i => can_be_won(at(everyone, i), available))
  claim is_group(everyone, kin, anchors, winnable) and agree(everyone, winnable, available)
  claim every rival: List<Int> {
    if is_letter(rival, available) {
      is_letter(rival, anchors)
        and likely_in(everyone, kin, winnable, rival) == likely(everyone, kin, rival)
    }
  }

  prove every rival: List<Int> {
    likely_in(everyone, kin, positions, rival) == likely(everyone, kin, rival)
  }
}

// Those who gave a paragraph this mark are no loss to a draft that goes against it.
proof fn leaving_out(
  everyone: [Stance],
  kin: Kinship,
  available: [Int],
  group: [Int],
  number: Int,
  mark: Mark,
  rest: [Int],
) {
  require is_group(everyone, kin, available, group), rest == all_but(everyone, group, number, mark)
  claim is_group(everyone, kin, available, rest)
  claim every i in rest {
    group.has(i) and not facts.has_marked(at(everyone, i), number, mark)
  }

  claim every rival: List<Int> {
    if mark == if rival.has(number) { Mark.unacceptable } else { Mark.essential } {
      likely_in(everyone, kin, rest, rival) == likely_in(everyone, kin, group, rival)
    }
  }
}

proof fn a_dispute_has_two_sides(
  everyone: [Stance],
  kin: Kinship,
  available: [Int],
  group: [Int],
  undecided: [Int],
  if_in: [Int],
  if_out: [Int],
) {
  require is_group(everyone, kin, available, group),
    agree(everyone, group, undecided),
    undecided.size > 0
  require if_in == all_but(everyone, group, undecided[0], :unacceptable)
  require if_out == all_but(everyone, group, undecided[0], :essential)
  claim is_group(everyone, kin, available, if_in) and agree(everyone, if_in, undecided[1..])
  claim is_group(everyone, kin, available, if_out) and agree(everyone, if_out, undecided[1..])
  claim if if_in.size == group.size or if_out.size == group.size {
    agree(everyone, group, undecided[1..])
  }

  claim every rival: List<Int> {
    likely_in(everyone, kin, group, rival)
      == if rival.has(undecided[0]) {
        likely_in(everyone, kin, if_in, rival)
      } else {
        likely_in(everyone, kin, if_out, rival)
      }
  }

  leaving_out(everyone, kin, available, group, undecided[0], :unacceptable, if_in)
  leaving_out(everyone, kin, available, group, undecided[0], :essential, if_out)
}

proof fn is_satisfied(stance: Stance, kin: Kinship, draft: [Int]) {
  require every number: Int {
    if facts.has_marked(stance, number, :essential) { draft.has(number) }
  }

  require every number: Int {
    if facts.has_marked(stance, number, :unacceptable) { not draft.has(number) }
  }

  claim facts.signs(stance, kin, draft)
}

// A switch that one member needs can't put off another, since they have no disputes.
proof fn nearest_suits_them_all(
  agreement: Agreement,
  everyone: [Stance],
  kin: Kinship,
  draft: [Int],
  available: [Int],
  obstacles: [Int],
  nearest: [Int],
) {
  require agreement.holds(everyone, kin, available)
  require every number: Int {
    obstacles.has(number)
      == any i in agreement.group { facts.is_put_off(at(everyone, i), kin, draft, number) }
  }

  require every number: Int {
    nearest.has(number) == (available.has(number) and draft.has(number) != obstacles.has(number))
  }

  claim every i in agreement.group { facts.signs(at(everyone, i), kin, nearest) }

  prove every i in agreement.group {
    every number: Int {
      if facts.has_marked(at(everyone, i), number, :essential)
          or facts.has_marked(at(everyone, i), number, :unacceptable) {
        obstacles.has(number) == facts.is_put_off(at(everyone, i), kin, draft, number)
      }
    }
  }

  prove every i in agreement.group {
    every number: Int {
      if facts.has_marked(at(everyone, i), number, :essential) { nearest.has(number) }
    }
  }

  prove every i in agreement.group {
    every number: Int {
      if facts.has_marked(at(everyone, i), number, :unacceptable) { not nearest.has(number) }
    }
  }

  prove every i in agreement.group { facts.signs(at(everyone, i), kin, nearest) } by {
    is_satisfied(at(everyone, i), kin, nearest)
  }
}
