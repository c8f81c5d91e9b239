// Looks for the draft that the most neighbors would sign. One switch at a time can miss it, since
// someone may need two paragraphs changed before they'd sign at all.
//
// A group can share a draft unless one of them insists on a paragraph that another rejects. So the
// search tries each side of each such dispute, and keeps the largest group that's left.
import ./stance { Mark, Stance }

pub type Finding = better(switches: List<Int>) | already_best | gave_up

// The search can take exponential time, so it settles for what it has after this many looks at a
// neighbor's mark.
const usual_effort = 1_000_000

// Only the paragraphs that are `available` may be in a draft.
pub fn find(
  everyone: [Stance],
  draft: [Int],
  available: [Int],
  effort: Int = usual_effort,
) -> Finding {
  var search = Search {
    everyone,
    draft,
    to_beat: everyone.count(stance => stance.would_sign(draft)),
    effort_left: effort,
  }

  positions = List.filled_by(everyone.size, i => i)
  search.settle(positions.filter(i => can_be_won(everyone[i], available)), available)
  if search.best.is_empty() {
    return if search.effort_left < 0 { :gave_up } else { :already_best }
  }

  obstacles = search.best.flat_map(i => everyone[i].obstacles(draft))
  :better(available.filter(number => obstacles.has(number)))
}

fn can_be_won(stance: Stance, available: [Int]) -> Bool {
  stance.marks.all((number, mark) => mark != :essential or available.has(number))
}

// A group is a list of positions in `everyone`.
type Search {
  everyone: [Stance],
  draft: [Int],
  best: List<Int> = [],
  to_beat: Int,
  effort_left: Int,
}

// `group` has no disputes left, except perhaps over the `undecided` paragraphs.
// allow(deep-input): it goes one level down for each paragraph, and a letter has at most 60.
fn Search.settle(edit self, group: [Int], undecided: [Int]) {
  claim terminates

  if group.size <= @to_beat or @effort_left < 0 { return }
  number = undecided.first() else {
    (@best, @to_beat) = (copy group, group.size)
    return
  }

  @effort_left -= group.size
  if_in = @without(group, number, :unacceptable)
  if_out = @without(group, number, :essential)
  if if_in.size == group.size or if_out.size == group.size { return @settle(group, undecided[1..]) }

  // The editor's own choice is tried first, so that it wins a tie.
  sides = if @draft.has(number) { [if_in, if_out] } else { [if_out, if_in] }
  for side in sides { @settle(side, undecided[1..]) }
}

fn Search.without(self, group: [Int], number: Int, mark: Mark) -> List<Int> {
  group.filter(i => @everyone[i].marks.get(number) != some(mark))
}
