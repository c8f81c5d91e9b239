// Looks for the draft that the most neighbors would sign. One switch at a time can miss it, since
// someone may need two paragraphs changed before they'd sign at all.
//
// A group can share a draft unless one of them insists on a paragraph that another rejects. So the
// search tries each side of each such dispute, and keeps the largest group that's left.
//
// A blank page offends nobody, but it isn't a letter. So a group also needs a paragraph that none
// of them rejects.
import ./stance { Mark, Stance }

// `better` is a draft with more likely signers. If the search isn't complete, it ran out of effort.
pub data Finding { better: List<Int>?, is_complete: Bool }

// The search can take exponential time, so it settles for what it has after this many looks at a
// neighbor's mark.
const usual_effort = 1_000_000

// Only the paragraphs that are `available` may be in a draft.
pub fn find(
  everyone: [Stance],
  draft: [Int],
  available: [Int],
  effort: Int = usual_effort,
) -> Finding {
  var search = Search {
    everyone,
    draft,
    anchors: available.sorted_by(number => not draft.has(number)),
    to_beat: everyone.count(stance => stance.would_sign(draft)),
    effort_left: effort,
  }

  positions = List.filled_by(everyone.size, i => i)
  search.settle(positions.filter(i => can_be_won(everyone[i], available)), available)
  Finding {
    better: search.best.map(best => draft_for(best, everyone, draft, available)),
    is_complete: search.effort_left >= 0,
  }
}

// Makes only the switches that the group needs.
fn draft_for(
  agreement: Agreement,
  everyone: [Stance],
  draft: [Int],
  available: [Int],
) -> List<Int> {
  obstacles = agreement.group.flat_map(i => everyone[i].obstacles(draft))
  nearest = available.filter(number => draft.has(number) != obstacles.has(number))
  if nearest.is_empty() { [agreement.anchor] } else { nearest }
}

fn can_be_won(stance: Stance, available: [Int]) -> Bool {
  stance.marks.all((number, mark) => mark != :essential or available.has(number))
}

// A group is a list of positions in `everyone`. Its anchor is a paragraph that none of them
// rejects.
data Agreement { group: List<Int>, anchor: Int }

type Search {
  everyone: [Stance],
  draft: [Int],
  anchors: List<Int>,  // The draft's own paragraphs come first, so that they win a tie.
  best: Agreement? = none,
  to_beat: Int,
  effort_left: Int,
}

// `group` has no disputes left, except perhaps over the `undecided` paragraphs.
// allow(deep-input): it goes one level down for each paragraph, and a letter has at most 60.
fn Search.settle(edit self, group: [Int], undecided: [Int]) {
  claim terminates

  if group.size <= @to_beat or @effort_left < 0 { return }
  number = undecided.first() else return @anchor(group)

  @effort_left -= group.size
  if_in = @without(group, number, :unacceptable)
  if_out = @without(group, number, :essential)
  if if_in.size == group.size or if_out.size == group.size { return @settle(group, undecided[1..]) }

  // The editor's own choice is tried first, so that it wins a tie.
  sides = if @draft.has(number) { [if_in, if_out] } else { [if_out, if_in] }
  for side in sides { @settle(side, undecided[1..]) }
}

// Keeps the largest part of a settled group that can agree on a paragraph, if that's the best so
// far.
fn Search.anchor(edit self, group: [Int]) {
  for anchor in @anchors {
    if group.size <= @to_beat { return }
    @effort_left -= group.size
    willing = @without(group, anchor, :unacceptable)
    if willing.size > @to_beat {
      @to_beat = willing.size
      @best = Agreement { group: willing, anchor }
    }
  }
}

fn Search.without(self, group: [Int], number: Int, mark: Mark) -> List<Int> {
  group.filter(i => @everyone[i].marks.get(number) != some(mark))
}
