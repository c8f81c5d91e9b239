// Looks for the draft that the most neighbors would sign. One switch at a time can miss it, since
// someone may need two paragraphs changed before they'd sign at all.
//
// A group can share a draft unless one of them insists on a paragraph that another rejects. So the
// search tries each side of each such dispute, and keeps the largest group that's left.
//
// A blank page offends nobody, but it isn't a letter. So a group also needs a paragraph that none
// of them rejects.
part proofs/common_ground

import ./facts
import ./kinship { Kinship }
import ./stance { Mark, Stance, switched }

// `better` is a draft with more likely signers. If the search isn't complete, it ran out of effort.
pub data Finding { better: List<Int>?, is_complete: Bool }

// The search can take exponential time, so it settles for what it has after this many looks at a
// neighbor's mark.
const usual_effort = 1_000_000

pub spec fn likely(everyone: [Stance], kin: Kinship, draft: [Int]) -> Int {
  everyone.count(it => facts.signs(it, kin, draft))
}

pub spec fn is_letter(draft: [Int], available: [Int]) -> Bool {
  not draft.is_empty() and every number in draft { available.has(number) }
}

// No letter that's one switch away from the draft has more than this many likely signers.
pub spec fn no_switch_beats(
  everyone: [Stance],
  kin: Kinship,
  draft: [Int],
  available: [Int],
  signers: Int,
) -> Bool {
  every number in available {
    if is_letter(facts.with_switch(kin, draft, number), available) {
      likely(everyone, kin, facts.with_switch(kin, draft, number)) <= signers
    }
  }
}

pub spec fn is_better(
  everyone: [Stance],
  kin: Kinship,
  better: [Int],
  draft: [Int],
  available: [Int],
) -> Bool {
  is_letter(better, available) and likely(everyone, kin, better) > likely(everyone, kin, draft)
}

pub spec fn Finding.signers(self, everyone: [Stance], kin: Kinship, draft: [Int]) -> Int {
  if @better is some(better) { likely(everyone, kin, better) } else { likely(everyone, kin, draft) }
}

// Only the paragraphs that are `available` may be in a draft.
pub fn find(
  everyone: [Stance],
  kin: Kinship,
  draft: [Int],
  available: [Int],
  effort: Int = usual_effort,
) -> Finding {
  claim if result.better is some(better) { is_better(everyone, kin, better, draft, available) }
  claim every rival: List<Int> {
    if result.is_complete and is_letter(rival, available) {
      likely(everyone, kin, rival) <= result.signers(everyone, kin, draft)
    }
  }

  // Even if it gives up, it does as well as any one switch, and no further switch would do better.
  claim no_switch_beats(everyone, kin, draft, available, result.signers(everyone, kin, draft))
  claim if result.better is some(better) {
    no_switch_beats(everyone, kin, better, available, likely(everyone, kin, better))
  }

  var search = Search {
    everyone,
    kin,
    draft,
    anchors: available.sorted_by(number => not draft.has(number)),
    to_beat: signer_count(everyone, kin, draft),
    effort_left: effort,
  }

  positions = List.filled_by(everyone.size, i => i)
  winnable = positions.filter(i => can_be_won(everyone[i], available))
  proof only_the_winnable_matter(everyone, kin, available, search.anchors, positions, winnable)
  search.settle(winnable, available)
  found = search.best.map(best => draft_for(best, everyone, kin, draft, available))
  Finding {
    better: improved(found else draft, everyone, kin, draft, available),
    is_complete: search.effort_left >= 0,
  }
}

// A search that gave up may never have reconsidered the first paragraphs. So single switches can
// improve on what it found, and may get further still from the editor's own draft.
fn improved(
  found: [Int],
  everyone: [Stance],
  kin: Kinship,
  draft: [Int],
  available: [Int],
) -> List<Int>? {
  proved require found == draft or is_better(everyone, kin, found, draft, available)
  claim likely(everyone, kin, result else draft) >= likely(everyone, kin, found)
  claim no_switch_beats(everyone, kin, draft, available, likely(everyone, kin, result else draft))
  claim if result is some(better) {
    is_better(everyone, kin, better, draft, available)
      and no_switch_beats(everyone, kin, better, available, likely(everyone, kin, better))
  }

  (from_found, from_draft) =
    (climb(everyone, kin, found, available), climb(everyone, kin, draft, available))
  best = if signer_count(everyone, kin, from_found) >= signer_count(everyone, kin, from_draft) {
    from_found
  } else {
    from_draft
  }

  if signer_count(everyone, kin, best) > signer_count(everyone, kin, draft) { best } else { none }
}

// Keeps making the switch that gains the most, until none gains.
fn climb(everyone: [Stance], kin: Kinship, start: [Int], available: [Int]) -> List<Int> {
  claim terminates
  claim result == start or is_better(everyone, kin, result, start, available)
  claim no_switch_beats(everyone, kin, start, available, likely(everyone, kin, result))
  claim no_switch_beats(everyone, kin, result, available, likely(everyone, kin, result))

  var draft = after_best_switch(everyone, kin, start, available) else return start
  loop {
    invariant is_better(everyone, kin, draft, start, available)
    invariant no_switch_beats(everyone, kin, start, available, likely(everyone, kin, draft))
    decreases everyone.size - likely(everyone, kin, draft)

    draft = after_best_switch(everyone, kin, draft, available) else return draft
  }
}

// Returns none if no switch gains more than it loses.
pub fn after_best_switch(
  everyone: [Stance],
  kin: Kinship,
  draft: [Int],
  available: [Int],
) -> List<Int>? {
  claim (result is none)
    == no_switch_beats(everyone, kin, draft, available, likely(everyone, kin, draft))
  claim if result is some(better) { is_better(everyone, kin, better, draft, available) }
  claim no_switch_beats(everyone, kin, draft, available, likely(everyone, kin, result else draft))

  var best: List<Int>? = none
  var best_gain = 0
  for tried, number in available {
    invariant if best is some(better) { is_better(everyone, kin, better, draft, available) }
    invariant best_gain == likely(everyone, kin, best else draft) - likely(everyone, kin, draft)
    invariant every other in available[..tried] {
      if is_letter(facts.with_switch(kin, draft, other), available) {
        likely(everyone, kin, facts.with_switch(kin, draft, other))
          <= likely(everyone, kin, draft) + best_gain
      }
    }

    nearby = switched(kin, draft, number)
    if nearby.is_empty() or not nearby.all(it => available.has(it)) { continue }
    gain = net_gain(everyone, kin, draft, number)
    if gain > best_gain {
      best_gain = gain
      best = nearby
    }
  }

  best
}

// This is quicker than a recount, since most neighbors don't feel strongly about most paragraphs.
fn net_gain(everyone: [Stance], kin: Kinship, draft: [Int], number: Int) -> Int {
  claim result
    == likely(everyone, kin, facts.with_switch(kin, draft, number)) - likely(everyone, kin, draft)

  effects = everyone.map(it => it.effect_of_switch(kin, draft, number))
  effects.count(it => it == :gained) - effects.count(it => it == :lost)
}

fn signer_count(everyone: [Stance], kin: Kinship, draft: [Int]) -> Int {
  claim result == likely(everyone, kin, draft)

  everyone.count(it => it.would_sign(kin, draft))
}

// Makes only the switches that the group needs.
fn draft_for(
  agreement: Agreement,
  everyone: [Stance],
  kin: Kinship,
  draft: [Int],
  available: [Int],
) -> List<Int> {
  proved require agreement.holds(everyone, kin, available)
  claim is_letter(result, available) and likely(everyone, kin, result) >= agreement.group.size

  obstacles = agreement.group.flat_map(i => everyone[i].obstacles(kin, draft))
  nearest = available.filter(number => draft.has(number) != obstacles.has(number))
  proof nearest_suits_them_all(agreement, everyone, kin, draft, available, obstacles, nearest)
  letter = if nearest.is_empty() { [agreement.anchor] } else { nearest }
  prove every i in agreement.group { facts.signs(at(everyone, i), kin, letter) }
  prove likely_in(everyone, kin, agreement.group, letter) == agreement.group.size
  letter
}

fn can_be_won(stance: Stance, available: [Int]) -> Bool {
  stance.marks.all((number, mark) => mark != :essential or available.has(number))
}

// A group is a list of positions in `everyone`. Its anchor is a paragraph that none of them
// rejects.
data Agreement { group: List<Int>, anchor: Int }

type Search {
  everyone: [Stance],
  kin: Kinship,
  draft: [Int],
  anchors: List<Int>,  // The draft's own paragraphs come first, so that they win a tie.
  best: Agreement? = none,
  to_beat: Int,
  effort_left: Int,
}

// `group` has no disputes left, except perhaps over the `undecided` paragraphs.
// allow(deep-input): it goes one level down for each paragraph, and a letter has at most 60.
fn Search.settle(edit self, group: [Int], undecided: [Int]) {
  proved require is_group(@everyone, @kin, @anchors, group) and agree(@everyone, group, undecided)
  claim terminates
  claim @follows(old self)
  claim @effort_left < 0 or has_at_most(@everyone, @kin, @anchors, group, @to_beat)

  if group.size <= @to_beat or @effort_left < 0 { return }
  number = undecided.first() else return @anchor(group)

  @effort_left -= group.size
  if_in = @without(group, number, :unacceptable)
  if_out = @without(group, number, :essential)
  proof a_dispute_has_two_sides(@everyone, @kin, @anchors, group, undecided, if_in, if_out)
  if if_in.size == group.size or if_out.size == group.size { return @settle(group, undecided[1..]) }

  // The editor's own choice is tried first, so that it wins a tie.
  (first, second) = if @draft.has(number) { (if_in, if_out) } else { (if_out, if_in) }
  @settle(first, undecided[1..])
  @settle(second, undecided[1..])
}

// Keeps the largest part of a settled group that can agree on a paragraph, if that's the best so
// far.
fn Search.anchor(edit self, group: [Int]) {
  proved require is_group(@everyone, @kin, @anchors, group) and agree(@everyone, group, [])
  claim @follows(old self)
  claim has_at_most(@everyone, @kin, @anchors, group, @to_beat)

  for tried, anchor in @anchors {
    invariant every rival: List<Int> {
      every i in 0..tried {
        if rival.has(@anchors[i]) { likely_in(@everyone, @kin, group, rival) <= @to_beat }
      }
    }

    if group.size <= @to_beat { return }
    @effort_left -= group.size
    willing = @without(group, anchor, :unacceptable)
    proof leaving_out(@everyone, @kin, @anchors, group, anchor, :unacceptable, willing)
    if willing.size > @to_beat {
      @to_beat = willing.size
      @best = Agreement { group: willing, anchor }
    }
  }
}

fn Search.without(self, group: [Int], number: Int, mark: Mark) -> List<Int> {
  claim result == all_but(@everyone, group, number, mark)

  group.filter(i => @everyone[i].marks.get(number) != some(mark))
}
