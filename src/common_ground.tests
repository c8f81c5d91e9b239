import random
import ./kinship { kinship_of, no_kin }
import ./stance { Mark, stance_of }

const already_best = Finding { better: none, is_complete: true }

test "it finds two switches that help together, though neither does alone" {
  both = stance_of(essential: [2], unacceptable: [3])
  everyone = [copy both, both, stance_of(essential: [3])]
  expect find(everyone, no_kin, [1, 3], [1, 2, 3, 4])
    == Finding { better: [1, 2], is_complete: true }
  expect find(everyone, no_kin, [1, 2], [1, 2, 3, 4]) == already_best
}

test "a tie is no reason to change the draft" {
  opponents = [stance_of(essential: [1]), stance_of(unacceptable: [1])]
  expect find(opponents, no_kin, [1], [1]) == already_best
  expect find([], no_kin, [], []) == already_best
}

test "a search that runs out of effort doesn't call the draft the best" {
  expect find([stance_of(essential: [2])], no_kin, [1], [1, 2], effort: 0)
    == Finding { better: [1, 2], is_complete: false }
  expect find([stance_of(essential: [2, 3])], no_kin, [1], [1, 2, 3], effort: 0)
    == Finding { better: none, is_complete: false }
}

test "a search that runs out of effort makes each switch that gains, short of a blank page" {
  wishes = [2, 3].map(number => stance_of(essential: [number]))
  expect find(wishes, no_kin, [1], [1, 2, 3], effort: 0).better == some([1, 2, 3])
  objections = [1, 2, 3].map(number => stance_of(unacceptable: [number]))
  expect find(objections, no_kin, [1, 2, 3], [1, 2, 3], effort: 0).better == some([3])
}

test "if only a blank page suits everyone, it finds the letter that suits the most" {
  everyone = [
    stance_of(unacceptable: [1, 2]),
    stance_of(unacceptable: [1, 3]),
    stance_of(unacceptable: [1, 2]),
  ]

  expect find(everyone, no_kin, [1], [1, 2, 3]).better == some([3])
}

test "of letters that suit as many, it prefers one that keeps some of the draft" {
  everyone = [1, 2, 3].map(number => stance_of(unacceptable: [number]))
  expect find(everyone, no_kin, [2, 3], [1, 2, 3]).better == some([2])
}

test "it never prints two wordings of a paragraph, though that would suit everyone" {
  everyone = [stance_of(essential: [1], fine: [2]), stance_of(essential: [2], fine: [1])]
  expect find(everyone, kinship_of([[1, 2]]), [1], [1, 2]) == already_best
}

test "three neighbors can't share a wording just because any two of them could" {
  everyone = [[1, 2], [2, 3], [1, 3]].map(wordings => stance_of(essential: wordings))
  expect find(everyone, kinship_of([[1, 2, 3]]), [each(1, 2, 3)], [1, 2, 3]) == already_best
}

test "where a swap and a cut would suit the same people, it keeps the paragraph" {
  kin = kinship_of([[2, 3]])
  expect find([stance_of(unacceptable: [2], fine: [3])], kin, [1, 2], [1, 2, 3]).better
    == some([1, 3])
  expect find([stance_of(unacceptable: [2])], kin, [1, 2], [1, 2, 3]).better == some([1])
}

test "a search that runs out of effort counts a swap as one switch" {
  everyone = [stance_of(essential: [2], unacceptable: [1])]
  expect find(everyone, kinship_of([[1, 2]]), [1], [1, 2], effort: -1)
    == Finding { better: [2], is_complete: false }
}

type Marks = (Mark?, Mark?, Mark?, Mark?, Mark?)

fn stance_from(marks: Marks) -> Stance {
  var made = Stance {}
  for number, mark in [marks.0, marks.1, marks.2, marks.3, marks.4] {
    if mark is some(given) { made.marks[number] = given }
  }

  made
}

// Wording 4 can be marked, but isn't available.
const on_offer: List<Int> = [0, 1, 2, 3]

fn draft_from(bits: Int) -> List<Int> { on_offer.filter(number => ((bits >> number) & 1) == 1) }

test "it does as well as trying every draft" (marks: List<Marks>, bits: u8) {
  (everyone, draft) = (marks.map(stance_from), draft_from(bits))
  signers =
    List.filled_by(16, other => everyone.count(it => it.would_sign(no_kin, draft_from(other))))
  (now, most) = (signers[bits % 16], signers[1..].max() else 0)  // The first is the blank page.
  finding = find(everyone, no_kin, draft, on_offer)
  expect finding.is_complete and (finding.better is none) == (most <= now)
  if finding.better is some(suggested) {
    expect not suggested.is_empty()
      and everyone.count(it => it.would_sign(no_kin, suggested)) == most
  }
}

// This is the rule under "The forecast" in NOTES.md, and calls none of the code that it checks.
fn would_sign(marks: Marks, paragraphs: [List<Int>], draft: [Int]) -> Bool {
  answers = [marks.0, marks.1, marks.2, marks.3, marks.4]
  paragraphs.all(wordings => {
    insists = wordings.any(it => answers[it] == some(:essential))
    rejects = wordings.any(it => answers[it] == some(:unacceptable))
    drafted = wordings.first_where(it => draft.has(it)) else return not insists
    match answers[drafted] {
      some(:essential) => true
      some(:fine) => not insists
      some(:unacceptable) => false
      none => not insists and not rejects
    }
  })
}

const groupings: List<List<List<Int>>> = [
  [[0, 1], [2, 3], [4]],
  [[0, 2, 3], [1, 4]],
  [[4, 0, 1], [2], [3]],
  [[0, 1, 2, 3, 4]],
]

test "it does as well as trying every mix of wordings" (marks: List<Marks>) {
  everyone = marks.map(stance_from)
  for paragraphs in groupings {
    drafts = List.filled_by(16, draft_from)
      .filter(draft => paragraphs.all(wordings => wordings.count(it => draft.has(it)) <= 1))
    signers = drafts.map(draft => marks.count(it => would_sign(it, paragraphs, draft)))
    most = signers[1..].max() else 0
    for at, draft in drafts {
      finding = find(everyone, kinship_of(paragraphs), draft, on_offer)
      expect finding.is_complete and (finding.better is none) == (most <= signers[at])
      if finding.better is some(suggested) {
        place = drafts.find(suggested.sorted()) else panic("that's no draft")
        expect place > 0 and signers[place] == most
      }
    }
  }
}

test "in a town of 500 with 60 paragraphs, it does at least as well as any one switch" {
  var rng = random.new(7), everyone = List.filled(500, Stance {})
  demands = each(1, 3, 12)
  for edit neighbor in everyone {
    for _ in 0..demands {
      neighbor.marks[rng.below(60)] = if rng.below(2) == 0 { :essential } else { :unacceptable }
    }
  }

  available = List.filled_by(60, number => number)
  draft = available.filter(number => number % 2 == 0)
  suggested = find(everyone, no_kin, draft, available).better else panic("it found nothing")
  likely = everyone.count(it => it.would_sign(no_kin, suggested))
  for number in available {
    nearby = stance.switched(no_kin, draft, number)
    expect likely >= everyone.count(it => it.would_sign(no_kin, nearby))
  }
}

test "a search that runs out of effort still sees the one cut that a quarter of the street wants" {
  var rng = random.new(7), everyone = List.filled(74, Stance {})
  for edit neighbor in everyone {
    neighbor.marks[1 + rng.below(29)] = :essential
    neighbor.marks[1 + rng.below(29)] = :unacceptable
  }

  everyone += List.filled(25, stance_of(unacceptable: [0])) + [stance_of(essential: [0])]
  available = List.filled_by(30, number => number)
  draft = available.filter(number => number % 2 == 0)
  finding = find(everyone, no_kin, draft, available)
  suggested = finding.better else panic("it found nothing")
  expect not finding.is_complete
  expect everyone.count(it => it.would_sign(no_kin, suggested))
    >= everyone.count(it => it.would_sign(no_kin, draft[1..]))
}
