// Looks for the draft that the most neighbors would sign. One switch at a time can miss it, since
// someone may need two paragraphs changed before they'd sign at all.
//
// A group can share a draft if each paragraph has a choice that they all accept, which is one of
// its wordings or none. So wherever they have no such choice, the search tries each in turn, and
// keeps the largest group that's left.
//
// A blank page offends nobody, but it isn't a letter. So a group also needs a wording that none of
// them bars.
part proofs/common_ground

import ./facts
import ./kinship { Kinship }
import ./stance { Stance, switched }

// `better` is a draft with more likely signers. If the search isn't complete, it ran out of effort.
pub data Finding { better: List<Int>?, is_complete: Bool }

// The search can take exponential time, so it settles for what it has after this many looks at a
// neighbor's mark.
const usual_effort = 1_000_000

pub spec fn likely(everyone: [Stance], kin: Kinship, draft: [Int]) -> Int {
  everyone.count(it => facts.signs(it, kin, draft))
}

pub spec fn is_letter(kin: Kinship, draft: [Int], available: [Int]) -> Bool {
  not draft.is_empty()
    and facts.has_one_wording_each(kin, draft)
    and every number in draft { available.has(number) }
}

// No letter that's one switch away from the draft has more than this many likely signers.
pub spec fn no_switch_beats(
  everyone: [Stance],
  kin: Kinship,
  draft: [Int],
  available: [Int],
  signers: Int,
) -> Bool {
  every number in available {
    if is_letter(kin, facts.with_switch(kin, draft, number), available) {
      likely(everyone, kin, facts.with_switch(kin, draft, number)) <= signers
    }
  }
}

pub spec fn is_better(
  everyone: [Stance],
  kin: Kinship,
  better: [Int],
  draft: [Int],
  available: [Int],
) -> Bool {
  is_letter(kin, better, available) and likely(everyone, kin, better) > likely(everyone, kin, draft)
}

pub spec fn Finding.signers(self, everyone: [Stance], kin: Kinship, draft: [Int]) -> Int {
  if @better is some(better) { likely(everyone, kin, better) } else { likely(everyone, kin, draft) }
}

// Only the wordings that are `available` may be in a draft.
pub fn find(
  everyone: [Stance],
  kin: Kinship,
  draft: [Int],
  available: [Int],
  effort: Int = usual_effort,
) -> Finding {
  claim if result.better is some(better) { is_better(everyone, kin, better, draft, available) }
  claim every rival: List<Int> {
    if result.is_complete and is_letter(kin, rival, available) {
      likely(everyone, kin, rival) <= result.signers(everyone, kin, draft)
    }
  }

  // Even if it gives up, it does as well as any one switch, and no further switch would do better.
  claim no_switch_beats(everyone, kin, draft, available, result.signers(everyone, kin, draft))
  claim if result.better is some(better) {
    no_switch_beats(everyone, kin, better, available, likely(everyone, kin, better))
  }

  var search = Search {
    everyone,
    kin,
    available,
    anchors: available.sorted_by(number => not draft.has(number)),
    to_beat: signer_count(everyone, kin, draft),
    effort_left: effort,
  }

  questions = questions_of(everyone, kin, draft, available)
  positions = List.filled_by(everyone.size, i => i)
  winnable = positions.filter(i => can_be_won(everyone[i], kin, available))
  proof only_the_winnable_matter(everyone, kin, available, positions, winnable)
  search.settle(winnable, questions)
  found = search.best.map(best => draft_for(best, questions, everyone, kin, available))
  Finding {
    better: improved(found else draft, everyone, kin, draft, available),
    is_complete: search.effort_left >= 0,
  }
}

// A search that gave up may never have reconsidered the first paragraphs. So single switches can
// improve on what it found, and may get further still from the editor's own draft.
fn improved(
  found: [Int],
  everyone: [Stance],
  kin: Kinship,
  draft: [Int],
  available: [Int],
) -> List<Int>? {
  proved require found == draft or is_better(everyone, kin, found, draft, available)
  claim likely(everyone, kin, result else draft) >= likely(everyone, kin, found)
  claim no_switch_beats(everyone, kin, draft, available, likely(everyone, kin, result else draft))
  claim if result is some(better) {
    is_better(everyone, kin, better, draft, available)
      and no_switch_beats(everyone, kin, better, available, likely(everyone, kin, better))
  }

  (from_found, from_draft) =
    (climb(everyone, kin, found, available), climb(everyone, kin, draft, available))
  best = if signer_count(everyone, kin, from_found) >= signer_count(everyone, kin, from_draft) {
    from_found
  } else {
    from_draft
  }

  if signer_count(everyone, kin, best) > signer_count(everyone, kin, draft) { best } else { none }
}

// Keeps making the switch that gains the most, until none gains.
fn climb(everyone: [Stance], kin: Kinship, start: [Int], available: [Int]) -> List<Int> {
  claim terminates
  claim result == start or is_better(everyone, kin, result, start, available)
  claim no_switch_beats(everyone, kin, start, available, likely(everyone, kin, result))
  claim no_switch_beats(everyone, kin, result, available, likely(everyone, kin, result))

  var draft = after_best_switch(everyone, kin, start, available) else return start
  loop {
    invariant is_better(everyone, kin, draft, start, available)
    invariant no_switch_beats(everyone, kin, start, available, likely(everyone, kin, draft))
    decreases everyone.size - likely(everyone, kin, draft)

    draft = after_best_switch(everyone, kin, draft, available) else return draft
  }
}

// Returns none if no switch gains more than it loses.
pub fn after_best_switch(
  everyone: [Stance],
  kin: Kinship,
  draft: [Int],
  available: [Int],
) -> List<Int>? {
  claim (result is none)
    == no_switch_beats(everyone, kin, draft, available, likely(everyone, kin, draft))
  claim if result is some(better) { is_better(everyone, kin, better, draft, available) }
  claim no_switch_beats(everyone, kin, draft, available, likely(everyone, kin, result else draft))

  var best: List<Int>? = none
  var best_gain = 0
  for tried, number in available {
    invariant if best is some(better) { is_better(everyone, kin, better, draft, available) }
    invariant best_gain == likely(everyone, kin, best else draft) - likely(everyone, kin, draft)
    invariant every other in available[..tried] {
      if is_letter(kin, facts.with_switch(kin, draft, other), available) {
        likely(everyone, kin, facts.with_switch(kin, draft, other))
          <= likely(everyone, kin, draft) + best_gain
      }
    }

    nearby = switched(kin, draft, number)
    if nearby.is_empty() or not nearby.all(it => available.has(it)) { continue }
    gain = net_gain(everyone, kin, draft, number)
    if gain > best_gain and kin.has_one_wording_each(nearby) {
      best_gain = gain
      best = nearby
    }
  }

  best
}

// This is quicker than a recount, since most neighbors don't feel strongly about most wordings.
fn net_gain(everyone: [Stance], kin: Kinship, draft: [Int], number: Int) -> Int {
  claim result
    == likely(everyone, kin, facts.with_switch(kin, draft, number)) - likely(everyone, kin, draft)

  effects = everyone.map(it => it.effect_of_switch(kin, draft, number))
  effects.count(it => it == :gained) - effects.count(it => it == :lost)
}

fn signer_count(everyone: [Stance], kin: Kinship, draft: [Int]) -> Int {
  claim result == likely(everyone, kin, draft)

  everyone.count(it => it.would_sign(kin, draft))
}

// ## The search

// A group is a list of positions in `everyone`, and `suits` has a place for each of those.
data Choice { wording: Int?, suits: List<Bool> }

// What to do about one paragraph. The editor's own choice comes first, so that it wins a tie, and a
// swap comes before a cut.
data Question { paragraph: Int, choices: List<Choice> }

fn questions_of(
  everyone: [Stance],
  kin: Kinship,
  draft: [Int],
  available: [Int],
) -> List<Question> {
  claim are_all_questions(result, everyone, kin, available)

  kin.paragraphs(available)
    .map(paragraph => question_of(everyone, kin, draft, available, paragraph))
}

fn question_of(
  everyone: [Stance],
  kin: Kinship,
  draft: [Int],
  available: [Int],
  paragraph: Int,
) -> Question {
  claim result.paragraph == paragraph and result.is_right(everyone, kin, available)

  wordings = available.filter(number => kin.paragraph(number) == paragraph)
  drafted = wordings.first_where(number => draft.has(number))
  var options = wordings.map(number => some(number))
  options.push(none)
  choices = options.sorted_by(wording => wording != drafted).map(wording => Choice {
    wording,
    suits: everyone.map(it => it.accepts(kin, paragraph, wording)),
  })

  Question { paragraph, choices }
}

fn Question.common_choice(self, group: [Int]) -> read Choice? {
  @choices.first_where(choice => group.all(i => choice.suits[i]))
}

fn can_be_won(stance: Stance, kin: Kinship, available: [Int]) -> Bool {
  claim result == is_winnable(stance, kin, available)

  stance.marks.all(
    (number, mark) => mark != :essential or available.any(it => kin.joins(it, number))
  )
}

// Its anchor is a wording that none of the group bars.
data Agreement { group: List<Int>, anchor: Int }

// Makes only the switches that the group needs.
fn draft_for(
  agreement: Agreement,
  questions: [Question],
  everyone: [Stance],
  kin: Kinship,
  available: [Int],
) -> List<Int> {
  proved require agreement.holds(everyone, kin, available)
  proved require are_all_questions(questions, everyone, kin, available)
  claim is_letter(kin, result, available) and likely(everyone, kin, result) >= agreement.group.size

  nearest = questions.filter_map(it => it.common_choice(agreement.group)?.wording)
  proof nearest_suits_them_all(agreement, questions, everyone, kin, available, nearest)
  letter = if nearest.is_empty() { [agreement.anchor] } else { nearest }
  prove every i in agreement.group { facts.signs(at(everyone, i), kin, letter) }
  prove likely_in(everyone, kin, agreement.group, letter) == agreement.group.size
  letter
}

type Search {
  everyone: [Stance],
  kin: Kinship,
  available: [Int],
  anchors: List<Int>,  // The draft's own wordings come first, so that they win a tie.
  best: Agreement? = none,
  to_beat: Int,
  effort_left: Int,
}

// `group` has no disputes left, except perhaps over the `undecided` paragraphs.
// allow(deep-input): it goes one level down for each paragraph, and a letter has at most 60.
fn Search.settle(edit self, group: [Int], undecided: [Question]) {
  proved require @is_ready() and is_group(@everyone, @kin, @available, group)
  proved require every it in undecided { it.is_right(@everyone, @kin, @available) }
  proved require agree(@everyone, @kin, @available, group, undecided)
  claim terminates
  claim @follows(old self)
  claim @effort_left < 0 or has_at_most(@everyone, @kin, @available, group, @to_beat)

  if group.size <= @to_beat or @effort_left < 0 { return }
  question = undecided.first() else return @anchor(group)

  @effort_left -= group.size * (question.choices.size - 1)
  if question.common_choice(group) is not none { return @settle(group, undecided[1..]) }
  for tried, choice in question.choices {
    invariant @follows(old self)
    invariant @effort_left < 0 or every earlier in question.choices[..tried] {
      has_at_most(@everyone, @kin, @available, backers(group, earlier), @to_beat)
    }

    proof backers_agree(@everyone, @kin, @available, group, undecided, choice)
    @settle(group.filter(i => choice.suits[i]), undecided[1..])
  }

  proof every_letter_makes_a_choice(@everyone, @kin, @available, group, question, @to_beat)
}

// Keeps the largest part of a settled group that can agree on a wording, if that's the best so far.
fn Search.anchor(edit self, group: [Int]) {
  proved require @is_ready() and is_group(@everyone, @kin, @available, group)
  proved require agree(@everyone, @kin, @available, group, [])
  claim @follows(old self)
  claim has_at_most(@everyone, @kin, @available, group, @to_beat)

  for tried, anchor in @anchors {
    invariant @follows(old self)
    invariant every rival: List<Int> {
      every i in 0..tried {
        if rival.has(@anchors[i]) { likely_in(@everyone, @kin, group, rival) <= @to_beat }
      }
    }

    if group.size <= @to_beat { return }
    @effort_left -= group.size
    willing = group.filter(i => not @everyone[i].bars(@kin, anchor))
    proof the_willing_agree(@everyone, @kin, @available, group, anchor, willing)
    if willing.size > @to_beat {
      @to_beat = willing.size
      @best = Agreement { group: willing, anchor }
    }
  }
}
