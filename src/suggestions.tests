import calls { Edit }
import random
import tasks
import test_tabs { BrowserTab, css }
import server/backend { fake_user }
import server/scenarios { wait }
import server/scenarios
import ./account { joined }
import ./desk { draft_of }
import ./elm_street { Street, crosswalk, humps, opening, parking }
import ./main { play }
import ./marks
import ./paragraphs
import ./stance { Mark }

with scenarios

test "the editor is offered the two switches that win the most, and makes them" with test_tabs {
  play(() => {
    Street { id, ann, .. } = elm_street.drafted()
    tab = ann.open_tab("/letters/{id}/desk")
    expect tab.texts(css(".advice :is(h2, li, p)"))
      == ["3 would sign if you", "Add ¶3 Humps", "Add ¶4 Parking", "Gains Cy and Di", "Loses Bo"]
    tab.click("Make 2 switches")
    expect tab.texts(css(".signers li")) == ["Ann", "Cy", "Di"]
    expect tab.is_visible("No other mix of these paragraphs would have more likely signers.")
  })
}

test "a blank page is never suggested" with test_tabs {
  play(() => {
    Street { id, ann, bo, .. } = elm_street.proposed()
    ann.send(Server.desk.switch(id, opening, true))
    for number in [opening, crosswalk, humps, parking] {
      bo.send(Server.marks.set(id, number, :unacceptable))
    }

    expect ann.send(Server.suggestions.advice(id)) == :nothing_found
    expect ann.open_tab("/letters/{id}/desk").count(css("aside :is(.advice, .alert)")) == 0
  })
}

test "when the only paragraph has to go, another is suggested in its place" with test_tabs {
  play(() => {
    Street { id, ann, bo, cy, .. } = elm_street.proposed()
    ann.send(Server.desk.switch(id, opening, true))
    for who in [copy bo, copy cy] { who.send(Server.marks.set(id, opening, :unacceptable)) }
    for who in [copy ann, bo, cy] { who.send(Server.marks.set(id, crosswalk, :fine)) }
    tab = ann.open_tab("/letters/{id}/desk")
    expect tab.texts(css(".advice :is(h2, li, p)"))
      == ["3 would sign if you", "Cut ¶1 Opening", "Add ¶2 Crosswalk", "Gains Bo and Cy"]
    expect not tab.screen().contains("mix")
  })
}

fn suggestion_in(given: Advice) -> Suggestion {
  :consider(suggestion) = given else panic("it found nothing")
  suggestion
}

// A card which says that these changes gain and lose nobody.
pub fn card_for(changes: List<Change>, likely: Int = 0) -> Suggestion {
  Suggestion { changes, likely, gained: [], lost: [], may_be_beaten: false }
}

test "only the editor gets advice, or can adopt it" {
  play(() => {
    Street { id, bo, .. } = elm_street.drafted()
    expect bo.send(Server.suggestions.advice(id)) fails e and e.kind is :forbidden
    change = Change { number: humps, topic: "Humps", is_addition: true }
    expect bo.send(Server.suggestions.adopt(id, card_for([change]))) fails e
      and e.kind is :forbidden
  })
}

test "a cut is suggested too" with test_tabs {
  play(() => {
    Street { id, ann, bo, .. } = elm_street.proposed()
    for number in [opening, humps] { ann.send(Server.desk.switch(id, number, true)) }
    bo.send(Server.marks.set(id, humps, :unacceptable))
    tab = ann.open_tab("/letters/{id}/desk")
    expect tab.texts(css(".advice :is(li, p)")) == ["Cut ¶3 Humps", "Gains Bo"]
    tab.click("Make 1 switch")
    expect tab.is_checked("¶1 Opening") and not tab.is_checked("¶3 Humps")
  })
}

test "a suggestion that a new mark has left one switch short is refused, and the next isn't" {
  play(() => {
    Street { id, ann, bo, cy, di } = elm_street.proposed()
    ann.send(Server.desk.switch(id, opening, true))
    bo.send(Server.marks.set(id, crosswalk, :essential))
    stale = suggestion_in(ann.send(Server.suggestions.advice(id)))
    cy.send(Server.marks.set(id, humps, :essential))
    expect ann.send(Server.suggestions.adopt(id, stale)) fails e
      and e.message.contains("out of date")
    expect ann.send(Server.desk.forecast(id)).signers.is_empty()

    // Di's first mark adds her to the count. Once she'd sign neither draft, the card is right
    // again.
    fresh = suggestion_in(ann.send(Server.suggestions.advice(id)))
    di.send(Server.marks.set(id, parking, :unacceptable))
    expect ann.send(Server.suggestions.adopt(id, fresh)) fails e and e.message == refusal
    di.send(Server.marks.set(id, parking, :essential))
    di.send(Server.marks.set(id, humps, :unacceptable))
    ann.send(Server.suggestions.adopt(id, fresh))
    expect ann.send(Server.desk.forecast(id)).signers == ["Bo", "Cy"]
  })
}

// ## A press that's overtaken

const refusal = "That suggestion is out of date, so nothing was switched. Please look again."

// The draft is ¶1. Bo insists on ¶2 and ¶3, and Cy and Di have marked ¶1 fine. Ann has pressed the
// card that adds both, and that's still on its way.
fn press_on_its_way() -> (Street, BrowserTab) {
  street = elm_street.with_topics(["Opening", "Humps", "Parking"])
  Street { id, ann, bo, cy, di } = street
  ann.send(Server.desk.switch(id, 1, true))
  for number in [2, 3] { bo.send(Server.marks.set(id, number, :essential)) }
  for who in [copy cy, copy di] { who.send(Server.marks.set(id, 1, :fine)) }
  tab = ann.open_tab("/letters/{id}/desk")
  expect tab.texts(css(".advice :is(h2, li, p)"))
    == ["3 would sign if you", "Add ¶2 Humps", "Add ¶3 Parking", "Gains Bo"]
  tab.set_network(:late_request(5s))
  tab.click("Make 2 switches")
  (street, tab)
}

test "a suggestion that would now lose signers is refused, and the editor is told" with test_tabs {
  play(() => {
    (Street { id, ann, cy, di, .. }, tab) = press_on_its_way()
    for who in [cy, di] {
      for number in [2, 3] { who.send(Server.marks.set(id, number, :unacceptable)) }
    }

    wait(20s)
    expect draft_of(ann, id) == [1] and tab.texts(css(".signers li")) == ["Cy", "Di"]
    expect tab.has_text(css("body"), refusal)
  })
}

test "a new mark that leaves the card's figures right is no reason to refuse" with test_tabs {
  play(() => {
    (Street { id, ann, cy, .. }, tab) = press_on_its_way()
    cy.send(Server.marks.set(id, 2, :fine))
    wait(20s)
    expect draft_of(ann, id) == [1, 2, 3] and tab.texts(css(".signers li")) == ["Bo", "Cy", "Di"]
    expect not tab.has_text(css("body"), refusal)
  })
}

test "a change of name is a reason to refuse only if the card shows that name" {
  play(() => {
    Street { id, ann, bo, cy, .. } = elm_street.with_topics(["Opening", "Humps"])
    ann.send(Server.desk.switch(id, 1, true))
    bo.send(Server.marks.set(id, 2, :essential))
    cy.send(Server.marks.set(id, 1, :fine))
    card = suggestion_in(ann.send(Server.suggestions.advice(id)))
    expect card.changes == [Change { number: 2, topic: "Humps", is_addition: true }]
    expect card.likely == 2 and card.gained == ["Bo"] and card.lost.is_empty()

    if each(true, false) {
      _ = bo.send(Server.account.rename(Edit.of("Bo", "Bo Diaz")))
      expect ann.send(Server.suggestions.adopt(id, card)) fails e and e.message == refusal
      expect draft_of(ann, id) == [1]
    } else {
      _ = cy.send(Server.account.rename(Edit.of("Cy", "Cy Moore")))
      ann.send(Server.suggestions.adopt(id, card))
      expect draft_of(ann, id) == [1, 2]
    }
  })
}

test "a suggestion that would now leave a blank page is refused" with test_tabs {
  play(() => {
    Street { id, ann, bo, .. } = elm_street.with_topics(["Opening", "Humps"])
    for number in [1, 2] { ann.send(Server.desk.switch(id, number, true)) }
    bo.send(Server.marks.set(id, 2, :unacceptable))
    tab = ann.open_tab("/letters/{id}/desk")
    expect tab.texts(css(".advice :is(h2, li, p)"))
      == ["1 would sign if you", "Cut ¶2 Humps", "Gains Bo"]

    // Her switch arrives first, but too late to change the card that she presses.
    tab.set_network(:late_request(5s))
    tab.click("Make 1 switch")
    ann.send(Server.desk.switch(id, 1, false))
    wait(20s)
    expect draft_of(ann, id) == [2]
    expect tab.has_text(css("body"), refusal)
  })
}

test "of two presses that race new marks, at most one is carried out, and in full" {
  play(() => {
    Street { id, ann, bo, cy, .. } = elm_street.drafted()
    card = suggestion_in(ann.send(Server.suggestions.advice(id)))
    callers = [copy ann, copy ann, cy, bo]
    requests = [
      Server.suggestions.adopt(id, card),
      Server.suggestions.adopt(id, card),
      Server.marks.set(id, parking, :unacceptable),
      Server.marks.set(id, opening, :fine),
    ]

    statuses =
      simulate(only: [], () => tasks.map_index(4, i => callers[i].post_call(requests[i]).status()))
    expect (statuses[..2].sorted() == [200, 400] and draft_of(ann, id) == [1, 2, 3, 4])
      or (statuses[..2] == [400, 400] and draft_of(ann, id) == [1, 2])
  })
}

// ## Other wordings

// The draft is ¶1, and ¶2 to ¶4 are one paragraph. Bo insists on ¶2, Cy on ¶3, and Di on ¶3 and ¶4.
fn three_wordings() -> Street {
  street = elm_street.with_topics(["Opening", "Humps"])
  Street { id, ann, bo, cy, di } = street
  ann.send(Server.desk.switch(id, opening, true))
  _ = cy.send(Server.paragraphs.reword(id, 2, "Build one hump."))
  _ = di.send(Server.paragraphs.reword(id, 3, "Build two humps."))
  bo.send(Server.marks.set(id, 2, :essential))
  cy.send(Server.marks.set(id, 3, :essential))
  for number in [3, 4] { di.send(Server.marks.set(id, number, :essential)) }
  street
}

test "the suggestion chooses among wordings, and shows a swap as one change" with test_tabs {
  play(() => {
    Street { id, ann, .. } = three_wordings()
    tab = ann.open_tab("/letters/{id}/desk")
    expect tab.texts(css(".advice :is(h2, li, p)"))
      == ["2 would sign if you", "Add ¶3 Humps", "Gains Cy and Di"]

    tab.click("¶2 Humps")
    expect tab.texts(css(".advice :is(h2, li, p)"))
      == ["2 would sign if you", "Swap ¶2 for ¶3 Humps", "Gains Cy and Di", "Loses Bo"]
    tab.click("Make 1 switch")
    expect draft_of(ann, id) == [1, 3] and tab.texts(css(".signers li")) == ["Cy", "Di"]
  })
}

test "adopting from an old tab never leaves two wordings of a paragraph in the draft" {
  play(() => {
    Street { id, ann, bo, .. } = three_wordings()
    stale = suggestion_in(ann.send(Server.suggestions.advice(id)))
    ann.send(Server.desk.switch(id, 2, true))

    // The card didn't say that it would lose Bo.
    expect ann.send(Server.suggestions.adopt(id, stale)) fails e and e.message == refusal
    bo.send(Server.marks.clear(id))
    ann.send(Server.suggestions.adopt(id, stale))
    expect draft_of(ann, id) == [1, 3]

    both = [4, 3].map(number => Change { number, topic: "Humps", is_addition: true })
    ann.send(Server.suggestions.adopt(id, card_for(both, likely: 2)))
    expect draft_of(ann, id) == [1, 3]
  })
}

test "a suggestion that one more swap would now improve is refused as out of date" {
  play(() => {
    Street { id, ann, bo, cy, .. } = three_wordings()
    stale = suggestion_in(ann.send(Server.suggestions.advice(id)))
    for who in [bo, cy] { who.send(Server.marks.set(id, 4, :essential)) }
    expect ann.send(Server.suggestions.adopt(id, stale)) fails e
      and e.message.contains("out of date")
    expect draft_of(ann, id) == [1]
  })
}

// ## The desk's advice, against trying every draft

// One neighbor's marks on wordings 1 to 4.
type Marks = [Mark?; 4]

// Wording 4 is set aside once they've marked it.
const every_draft: List<List<Int>> = [[], [1], [2], [3], [1, 2], [1, 3], [2, 3], [1, 2, 3]]

fn unmarked_letter(paragraph_count: Int, draft: [Int]) -> State {
  var db = elm_street.saved_letter([], draft)
  for number in 1..=paragraph_count {
    _ = paragraphs.propose(fake_user("ann"), edit db, "elm", "Speed", "Slow down to {number}0.")
  }

  db
}

fn letter_with(neighbors: [Marks], draft: [Int]) -> State {
  var db = unmarked_letter(4, draft)
  for who, answers in neighbors {
    db.names.insert("{who}", "Neighbor {who}")
    for at, answer in answers {
      if answer is some(mark) { marks.set(fake_user("{who}"), edit db, "elm", at + 1, mark) }
    }
  }

  paragraphs.set_aside(fake_user("ann"), edit db, "elm", 4)
  db
}

// This is the spec's rule, and calls none of the code that it checks.
fn signs(answers: Marks, draft: [Int]) -> Bool {
  answers.any(answer => answer is not none) and [1, 2, 3, 4].all(number => {
    answers[number - 1] != some(if draft.has(number) { Mark.unacceptable } else { Mark.essential })
  })
}

fn signer_count(neighbors: [Marks], draft: [Int]) -> Int {
  neighbors.count(answers => signs(answers, draft))
}

fn expect_best_advice(neighbors: [Marks], draft: [Int]) {
  var db = letter_with(neighbors, draft)
  editor = fake_user("ann")
  (now, if_blank) = (signer_count(neighbors, draft), signer_count(neighbors, []))
  most = every_draft[1..].map(other => signer_count(neighbors, other)).max() else 0
  match advice(editor, db, "elm") {
    :already_best => { expect most <= now and if_blank <= now }
    :nothing_found => { expect most <= now < if_blank }
    :cut_short(_) => panic("the search gave up on a small letter")
    :consider(suggestion) => {
      expect suggestion.likely == most and most > now and not suggestion.may_be_beaten
      expect suggestion.gained.size - suggestion.lost.size == most - now
      adopt(editor, edit db, "elm", suggestion)
      adopted = access.letter(db, editor, "elm", :read).draft
      expect not adopted.is_empty() and signer_count(neighbors, adopted) == most
    }
  }
}

test "adopting the advice wins as many as any letter could" (neighbors: List<Marks>) {
  for draft in every_draft { expect_best_advice(neighbors, draft) }
}

// Generated neighbors usually insist on something, which keeps the blank page from winning.
test "the advice wins as many as any letter could, of any three neighbors who only reject" {
  objectors: List<Marks> = every_draft.map(rejected => {
    var answers: Marks = [none, none, none, some(:fine)]
    for number in rejected { answers[number - 1] = :unacceptable }
    answers
  })

  for i, ann in objectors {
    for j, bo in objectors[..i + 1] {
      for cy in objectors[..j + 1] {
        for draft in every_draft { expect_best_advice([ann, bo, cy], draft) }
      }
    }
  }
}

type Number = Int where 1 <= it <= 3

fn flipped(draft: [Int], number: Int) -> List<Int> {
  [1, 2, 3].filter(it => draft.has(it) != (it == number))
}

fn movers(neighbors: [Marks], signing: [Int], but_not: [Int]) -> List<Text> {
  List
    .filled_by(neighbors.size, who => who)
    .filter(who => signs(neighbors[who], signing) and not signs(neighbors[who], but_not))
    .map(who => "Neighbor {who}")
}

// Presses a card on a letter that has since come to have these marks and this draft.
fn expect_as_shown_or_refused(card: Suggestion, neighbors: [Marks], draft: [Int]) {
  var db = letter_with(neighbors, draft)
  editor = fake_user("ann")
  later = [1, 2, 3].filter(number => {
    card.changes.first_where(it => it.number == number)?.is_addition else draft.has(number)
  })

  is_as_shown = signer_count(neighbors, later) == card.likely
    and movers(neighbors, later, but_not: draft) == card.gained
    and movers(neighbors, draft, but_not: later) == card.lost
  is_one_switch_short = [1, 2, 3]
    .map(number => flipped(later, number))
    .any(next => not next.is_empty() and signer_count(neighbors, next) > card.likely)

  if is_as_shown and not later.is_empty() and not is_one_switch_short {
    adopt(editor, edit db, "elm", card)
    expect access.letter(db, editor, "elm", :read).draft.sorted() == later
  } else {
    expect adopt(editor, edit db, "elm", card) fails calls.CallError(e) and e.message == refusal
    expect access.letter(db, editor, "elm", :read).draft == draft
  }
}

test "an old card does just what it showed, or nothing" (
  neighbors: [Marks; 3],
  meanwhile: [(Number, Number, Mark?); 2],
) {
  var remarked = copy neighbors
  for (who, number, mark) in meanwhile { remarked[who - 1][number - 1] = mark }
  for draft in every_draft {
    :consider(card) = advice(fake_user("ann"), letter_with(neighbors, draft), "elm") else continue
    for since in every_draft {
      expect_as_shown_or_refused(card, neighbors, since)
      expect_as_shown_or_refused(card, remarked, since)
    }
  }
}

// ## Letters that are too tangled to search in full

// 300 neighbors have each marked three of 60 paragraphs, of which the first 29 are in the draft.
fn tangled_letter(seed: u64) -> State {
  var db = unmarked_letter(60, draft: List.filled_by(29, i => i + 1))
  mark_at_random(edit db, seed)
  db
}

// The same, but with 20 paragraphs in three wordings each, and ten of the first in the draft.
fn reworded_letter(seed: u64) -> State {
  var db = unmarked_letter(20, draft: List.filled_by(10, i => i + 1))
  for source in 1..=40 {
    _ = paragraphs.reword(fake_user("ann"), edit db, "elm", source, "Go under {source}0.")
  }

  mark_at_random(edit db, seed)
  db
}

fn mark_at_random(edit db: State, seed: u64) {
  var rng = random.new(seed), numbers = List.filled_by(60, i => i + 1)
  for who in 0..300 {
    rng.shuffle(edit numbers)
    for number in numbers[..3] {
      mark: Mark = if rng.below(2) == 0 { :essential } else { :unacceptable }
      marks.set(fake_user("{who}"), edit db, "elm", number, mark)
    }
  }
}

test "with 300 neighbors, no row gains more than it loses once the suggestion is adopted" {
  var db = tangled_letter(each(1, 2, 3))
  editor = fake_user("ann")
  suggestion = suggestion_in(advice(editor, db, "elm"))
  expect suggestion.may_be_beaten
  adopt(editor, edit db, "elm", suggestion)
  forecast = desk.forecast(editor, db, "elm")
  expect forecast.signers.size == suggestion.likely
  expect forecast.switches.count(row => row.gained.size > row.lost.size) == 0
}

test "with three wordings of each paragraph, a suggestion wins who it named, and no row gains more" {
  var db = reworded_letter(each(1, 2, 3))
  editor = fake_user("ann")
  for who in 0..300 { db.names.insert("{who}", "Neighbor {who}") }
  before = desk.forecast(editor, db, "elm").signers
  suggestion = suggestion_in(advice(editor, db, "elm"))
  adopt(editor, edit db, "elm", suggestion)

  forecast = desk.forecast(editor, db, "elm")
  expect forecast.signers.size == suggestion.likely
  expect forecast.signers.sorted()
    == (before.filter(name => not suggestion.lost.has(name)) + suggestion.gained).sorted()

  drafted = forecast.switches.filter(row => row.is_in_draft).map(row => (row.number - 1) % 20)
  expect Set.of(drafted).size == drafted.size
  expect forecast.switches.all(row => {
    row.gained.size <= row.lost.size or (row.is_in_draft and drafted.size == 1)
  })
}

// The draft is ¶1. Each of 18 other paragraphs has one neighbor for it and one against, so every
// mix has 18 signers, and the search can't rule any out.
fn deadlocked() -> Street {
  street = elm_street.with_topics(["Opening"])
  Street { id, ann, .. } = street
  ann.send(Server.desk.switch(id, opening, true))
  for i in 0..18 {
    number = elm_street.propose_more(ann, id, i)
    joined("Pro{i}").send(Server.marks.set(id, number, :essential))
    joined("Con{i}").send(Server.marks.set(id, number, :unacceptable))
  }

  street
}

test "the desk says when its search was cut short, whether or not it found anything"
    with test_tabs {
  set_time_limit(2m)
  play(() => {
    Street { id, ann, bo, .. } = deadlocked()
    bo.send(Server.marks.set(id, 2, :essential))
    tab = ann.open_tab("/letters/{id}/desk")
    expect tab.is_visible("19 would sign if you")
    expect tab.has_text(
      css(".advice"),
      "There were too many mixes to try, so a better mix may exist.",
    )

    tab.click("Make 1 switch")
    expect tab.texts(css("aside :is(.advice, .alert)"))
      == ["No one switch would gain more than it loses, but a mix of several might."]
  })
}

test "a search that was cut short doesn't deny that emptying the draft would gain" with test_tabs {
  set_time_limit(2m)
  play(() => {
    Street { id, ann, bo, .. } = deadlocked()
    for number in 1..=19 { bo.send(Server.marks.set(id, number, :unacceptable)) }
    expect ann.open_tab("/letters/{id}/desk").texts(css("aside :is(.advice, .alert)")) == [
      "No one switch that leaves a paragraph in would gain more than it loses, but a mix of several might.",
    ]
  })
}
