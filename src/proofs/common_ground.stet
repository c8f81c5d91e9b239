// Why the search finds the best letter. A `rival` is any draft that it might have missed.
part of common_ground

spec fn at(everyone: [Stance], i: Int) -> Stance {
  if 0 <= i < everyone.size { everyone[i] } else { Stance {} }
}

spec fn likely_in(everyone: [Stance], kin: Kinship, group: [Int], draft: [Int]) -> Int {
  group.count(i => facts.signs(at(everyone, i), kin, draft))
}

// ## Questions

spec fn is_option(kin: Kinship, available: [Int], paragraph: Int, wording: Int?) -> Bool {
  number = wording else return true
  available.has(number) and facts.paragraph(kin, number) == paragraph
}

spec fn Choice.is_right(self, everyone: [Stance], kin: Kinship, paragraph: Int) -> Bool {
  @suits.size == everyone.size and every i in 0..everyone.size {
    @suits[i] == facts.accepts(at(everyone, i), kin, paragraph, @wording)
  }
}

spec fn Question.is_right(self, everyone: [Stance], kin: Kinship, available: [Int]) -> Bool {
  (every choice in @choices {
    choice.is_right(everyone, kin, @paragraph)
      and is_option(kin, available, @paragraph, choice.wording)
  })
    and (any choice in @choices { choice.wording is none })
    and every number in available {
      if facts.paragraph(kin, number) == @paragraph {
        any choice in @choices { choice.wording == some(number) }
      }
    }
}

spec fn asks_about(questions: [Question], paragraph: Int) -> Bool {
  any it in questions { it.paragraph == paragraph }
}

// There's one for each paragraph that has a wording available.
spec fn are_all_questions(
  questions: [Question],
  everyone: [Stance],
  kin: Kinship,
  available: [Int],
) -> Bool {
  (every it in questions { it.is_right(everyone, kin, available) })
    and questions.all_distinct(it => it.paragraph)
    and every number in available { asks_about(questions, facts.paragraph(kin, number)) }
}

// ## Groups

// They insist only on paragraphs that have a wording available.
spec fn is_winnable(stance: Stance, kin: Kinship, available: [Int]) -> Bool {
  every number, mark in stance.marks {
    mark != :essential or any other in available { facts.are_kin(kin, other, number) }
  }
}

// Its members are winnable, and nobody is in it twice over.
spec fn is_group(everyone: [Stance], kin: Kinship, available: [Int], group: [Int]) -> Bool {
  (every i in group {
    0 <= i < everyone.size and is_winnable(at(everyone, i), kin, available)
  })
    and every rival: List<Int> {
      likely_in(everyone, kin, group, rival) <= likely(everyone, kin, rival)
    }
}

spec fn all_accept(
  everyone: [Stance],
  kin: Kinship,
  group: [Int],
  paragraph: Int,
  wording: Int?,
) -> Bool {
  every i in group { facts.accepts(at(everyone, i), kin, paragraph, wording) }
}

spec fn agree_on(
  everyone: [Stance],
  kin: Kinship,
  available: [Int],
  group: [Int],
  paragraph: Int,
) -> Bool {
  any wording: Int? {
    is_option(kin, available, paragraph, wording)
      and all_accept(everyone, kin, group, paragraph, wording)
  }
}

spec fn agree(
  everyone: [Stance],
  kin: Kinship,
  available: [Int],
  group: [Int],
  undecided: [Question],
) -> Bool {
  every number in available {
    asks_about(undecided, facts.paragraph(kin, number))
      or agree_on(everyone, kin, available, group, facts.paragraph(kin, number))
  }
}

spec fn backers(group: [Int], choice: Choice) -> [Int] {
  group.filter(i => choice.suits.get(i) == some(true))
}

// No letter has more than this many signers in the group.
spec fn has_at_most(
  everyone: [Stance],
  kin: Kinship,
  available: [Int],
  group: [Int],
  signers: Int,
) -> Bool {
  every rival: List<Int> {
    if is_letter(kin, rival, available) { likely_in(everyone, kin, group, rival) <= signers }
  }
}

spec fn Agreement.holds(self, everyone: [Stance], kin: Kinship, available: [Int]) -> Bool {
  is_group(everyone, kin, available, @group)
    and agree(everyone, kin, available, @group, [])
    and available.has(@anchor)
    and every i in @group { not facts.bars(at(everyone, i), kin, @anchor) }
}

// ## The search

spec fn Search.is_ready(self) -> Bool {
  every number: Int { @anchors.has(number) == @available.has(number) }
}

// A search only spends effort, and swaps its best agreement for a larger one.
spec fn Search.follows(self, earlier: Search) -> Bool {
  identical(@everyone, earlier.everyone)
    and identical(@kin, earlier.kin)
    and @available == earlier.available
    and @anchors == earlier.anchors
    and @effort_left <= earlier.effort_left
    and if @to_beat == earlier.to_beat {
      identical(@best, earlier.best)
    } else {
      @best is some(best)
        and best.holds(@everyone, @kin, @available)
        and best.group.size == @to_beat
        and @to_beat > earlier.to_beat
    }
}

proof fn only_the_winnable_matter(
  everyone: [Stance],
  kin: Kinship,
  available: [Int],
  positions: [Int],
  winnable: [Int],
) {
  require positions.size == everyone.size, every i, position in positions { position == i }
  require winnable == positions.filter(i => is_winnable(at(everyone, i), kin, available))
  claim is_group(everyone, kin, available, winnable)
  claim every rival: List<Int> {
    if is_letter(kin, rival, available) {
      likely_in(everyone, kin, winnable, rival) == likely(everyone, kin, rival)
    }
  }

  prove every rival: List<Int> {
    likely_in(everyone, kin, positions, rival) == likely(everyone, kin, rival)
  }
}

proof fn backers_agree(
  everyone: [Stance],
  kin: Kinship,
  available: [Int],
  group: [Int],
  undecided: [Question],
  choice: Choice,
) {
  require is_group(everyone, kin, available, group),
    agree(everyone, kin, available, group, undecided)
  require undecided.size > 0, choice.is_right(everyone, kin, undecided[0].paragraph)
  require is_option(kin, available, undecided[0].paragraph, choice.wording)
  claim is_group(everyone, kin, available, backers(group, choice))
  claim agree(everyone, kin, available, backers(group, choice), undecided[1..])

  prove all_accept(everyone, kin, backers(group, choice), undecided[0].paragraph, choice.wording)
}

// A letter has one wording of the paragraph or none, and all of its signers accept that choice.
proof fn every_letter_makes_a_choice(
  everyone: [Stance],
  kin: Kinship,
  available: [Int],
  group: [Int],
  question: Question,
  signers: Int,
) {
  require is_group(everyone, kin, available, group), question.is_right(everyone, kin, available)
  claim if every choice in question.choices {
    has_at_most(everyone, kin, available, backers(group, choice), signers)
  } {
    has_at_most(everyone, kin, available, group, signers)
  }

  prove every rival: List<Int> {
    if is_letter(kin, rival, available) {
      any choice in question.choices {
        likely_in(everyone, kin, group, rival)
          == likely_in(everyone, kin, backers(group, choice), rival)
      }
    }
  } by {
    prove any choice in question.choices { makes(kin, rival, question.paragraph, choice.wording) }
    prove every choice in question.choices {
      if makes(kin, rival, question.paragraph, choice.wording) {
        likely_in(everyone, kin, group, rival)
          == likely_in(everyone, kin, backers(group, choice), rival)
      }
    } by {
      signers_back_its_choice(everyone, kin, group, question.paragraph, choice, rival)
    }
  }
}

spec fn makes(kin: Kinship, draft: [Int], paragraph: Int, wording: Int?) -> Bool {
  number = wording else return every other in draft { facts.paragraph(kin, other) != paragraph }
  draft.has(number) and facts.paragraph(kin, number) == paragraph
}

proof fn signers_back_its_choice(
  everyone: [Stance],
  kin: Kinship,
  group: [Int],
  paragraph: Int,
  choice: Choice,
  rival: [Int],
) {
  require every i in group { 0 <= i < everyone.size }
  require choice.is_right(everyone, kin, paragraph)
  require facts.has_one_wording_each(kin, rival), makes(kin, rival, paragraph, choice.wording)
  claim likely_in(everyone, kin, group, rival)
    == likely_in(everyone, kin, backers(group, choice), rival)

  prove every i in group {
    if facts.signs(at(everyone, i), kin, rival) { choice.suits.get(i) == some(true) }
  } by {
    a_signer_accepts(at(everyone, i), kin, rival, paragraph, choice.wording)
  }
}

proof fn a_signer_accepts(
  stance: Stance,
  kin: Kinship,
  draft: [Int],
  paragraph: Int,
  wording: Int?,
) {
  require facts.signs(stance, kin, draft)
  require facts.has_one_wording_each(kin, draft), makes(kin, draft, paragraph, wording)
  claim facts.accepts(stance, kin, paragraph, wording)
}

// Those who bar a wording are no loss to a draft that has it.
proof fn the_willing_agree(
  everyone: [Stance],
  kin: Kinship,
  available: [Int],
  group: [Int],
  anchor: Int,
  willing: [Int],
) {
  require is_group(everyone, kin, available, group), agree(everyone, kin, available, group, [])
  require willing == group.filter(i => not facts.bars(at(everyone, i), kin, anchor))
  claim is_group(everyone, kin, available, willing) and agree(everyone, kin, available, willing, [])
  claim every rival: List<Int> {
    if rival.has(anchor) {
      likely_in(everyone, kin, willing, rival) == likely_in(everyone, kin, group, rival)
    }
  }
}

proof fn nearest_suits_them_all(
  agreement: Agreement,
  questions: [Question],
  everyone: [Stance],
  kin: Kinship,
  available: [Int],
  nearest: [Int],
) {
  require agreement.holds(everyone, kin, available)
  require are_all_questions(questions, everyone, kin, available)
  require every it in questions { it.common_choice(agreement.group) returns _ }
  require nearest == questions.filter_map(it => it.common_choice(agreement.group)?.wording)
  claim facts.has_one_wording_each(kin, nearest)
    and every number in nearest { available.has(number) }
  claim every i in agreement.group { facts.signs(at(everyone, i), kin, nearest) }

  group = agreement.group
  prove every it in questions {
    if it.common_choice(group) is some(choice) {
      is_option(kin, available, it.paragraph, choice.wording)
        and all_accept(everyone, kin, group, it.paragraph, choice.wording)
    }
  }

  prove every number in nearest {
    all_accept(everyone, kin, group, facts.paragraph(kin, number), some(number))
  }

  prove every number in available {
    all_accept(everyone, kin, group, facts.paragraph(kin, number), none)
      or any other in nearest { facts.are_kin(kin, other, number) }
  } by {
    prove every it in questions {
      if it.paragraph == facts.paragraph(kin, number) {
        it.common_choice(group) is some(choice)
          and (if choice.wording is some(other) { nearest.has(other) })
      }
    } by {
      finds_a_common_choice(it, everyone, kin, available, group)
    }
  }

  prove every i in group { facts.signs(at(everyone, i), kin, nearest) } by {
    is_satisfied(at(everyone, i), kin, available, nearest)
  }
}

proof fn finds_a_common_choice(
  question: Question,
  everyone: [Stance],
  kin: Kinship,
  available: [Int],
  group: [Int],
) {
  require every i in group { 0 <= i < everyone.size }
  require question.is_right(everyone, kin, available)
  require agree_on(everyone, kin, available, group, question.paragraph)
  require question.common_choice(group) returns _
  claim question.common_choice(group) is not none

  prove any choice in question.choices {
    all_accept(everyone, kin, group, question.paragraph, choice.wording)
  }
}

// Someone who accepts a draft's choice on each paragraph would sign it.
proof fn is_satisfied(stance: Stance, kin: Kinship, available: [Int], draft: [Int]) {
  require is_winnable(stance, kin, available)
  require every number in draft {
    facts.accepts(stance, kin, facts.paragraph(kin, number), some(number))
  }

  require every number in available {
    facts.accepts(stance, kin, facts.paragraph(kin, number), none)
      or any other in draft { facts.are_kin(kin, other, number) }
  }

  claim facts.signs(stance, kin, draft)
}
