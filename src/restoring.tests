import calls { Edit }
import tasks
import test_tabs { BrowserTab, css }
import server/backend { fake_user }
import server/scenarios { TestClient, becomes_true, wait }
import server/scenarios
import ./account { joined, signed_in }
import ./desk { draft_of, order_of }
import ./elm_street { Street, sign_as }
import ./freezing
import ./kinship
import ./letters
import ./main { play }
import ./marks
import ./paragraphs
import ./people { id_of }
import ./published
import ./signing { names_on }
import ./state { Heading }

with scenarios

// ¶5 is another wording of ¶2. Bo insists on ¶2, Cy insists on ¶3, Di rejects ¶4, and Ed finds ¶1
// fine. Version 1 is ¶1, ¶2 and ¶4, which Bo signed. Version 2 is ¶5, ¶3 and ¶1, which Cy signed,
// and that's still the draft.
fn frozen_twice() -> Street {
  street = elm_street.with_topics(["Opening", "Humps", "Parking", "Crosswalk"])
  Street { id, ann, bo, cy, di } = street
  _ = cy.send(Server.paragraphs.reword(id, 2, "Build one hump."))
  bo.send(Server.marks.set(id, 2, :essential))
  cy.send(Server.marks.set(id, 3, :essential))
  di.send(Server.marks.set(id, 4, :unacceptable))
  joined("Ed").send(Server.marks.set(id, 1, :fine))
  for number in [1, 2, 4] { ann.send(Server.desk.switch(id, number, true)) }
  sign_as(bo, id, street.freeze())

  ann.send(Server.desk.move(id, 1, none))
  for number in [3, 4, 5] { ann.send(Server.desk.switch(id, number, number != 4)) }
  sign_as(cy, id, street.freeze())
  street
}

fn outlook_for(editor: TestClient, id: Str, number: Int) -> Outlook {
  editor.send(Server.restoring.outlook(id, number))
}

test "the editor is told who going back would gain and lose, by today's marks" {
  play(() => {
    Street { id, ann, bo, di, .. } = frozen_twice()
    first = Outlook {
      number: 1,
      already_matches: false,
      likely: 2,
      gained: ["Bo"],
      lost: ["Cy", "Di"],
    }

    expect outlook_for(ann, id, 1) == first

    di.send(Server.marks.set(id, 4, :fine))
    bo.send(Server.marks.set(id, 5, :essential))
    expect outlook_for(ann, id, 1) == Outlook { ..first, likely: 3, gained: [], lost: ["Cy"] }

    admin = signed_in("admin")
    for name in ["Cy", "Di"] {
      admin.send(Server.people.set_disabled(id_of(admin, name), true))
    }

    expect outlook_for(ann, id, 1) == Outlook { ..first, likely: 2, gained: [], lost: [] }
  })
}

test "a draft matches a version only with just its wordings, in its order" {
  play(() => {
    Street { id, ann, .. } = frozen_twice()

    // Where a paragraph that's left out stands makes no difference.
    ann.send(Server.desk.move(id, 4, 2))
    expect outlook_for(ann, id, 2).already_matches

    ann.send(
      each(
        Server.desk.move(id, 1, 3),
        Server.desk.switch(id, 2, true),
        Server.desk.switch(id, 4, true),
        Server.desk.switch(id, 1, false),
      )
    )
    expect not outlook_for(ann, id, 2).already_matches
  })
}

test "only the editor sees who going back would move, to a version that exists, until it's sent" {
  play(() => {
    Street { id, ann, bo, .. } = frozen_twice()
    for other in [copy bo, signed_in("admin")] {
      expect outlook_for(other, id, 1) fails e
        and e.message == "Only this letter's editor can do that."
    }

    for number in [-1, 0, 3] {
      expect outlook_for(ann, id, number) fails e
        and e.message == "This letter has no version {number}."
    }

    ann.send(Server.letters.mark_sent(id, 2))
    expect outlook_for(ann, id, 1) fails e
      and e.message == "This letter has been sent, so it's closed."
  })
}

test "the editor is told which of a version's wordings have been set aside" {
  play(() => {
    Street { id, ann, .. } = frozen_twice()
    for number in [4, 2] { ann.send(Server.paragraphs.set_aside(id, number)) }
    expect outlook_for(ann, id, 1) fails e
      and e.message.starts_with(
        "Version 1 has wording that's been set aside: ¶2 Humps, ¶4 Crosswalk."
      )
    expect outlook_for(ann, id, 2).already_matches
  })
}

// ## Putting it back

fn put_back(editor: TestClient, id: Str, number: Int) {
  editor.send(Server.restoring.restore(id, Seen.of(outlook_for(editor, id, number))))
}

test "a refusal says why, and changes nothing" {
  play(() => {
    Street { id, ann, bo, .. } = frozen_twice()
    first = outlook_for(ann, id, 1)
    call = Server.restoring.restore(id, Seen.of(first))
    for other in [copy bo, signed_in("admin")] {
      expect other.send(call) fails e and e.message == "Only this letter's editor can do that."
    }

    expect ann.send(Server.restoring.restore(id, Seen.of(Outlook { ..first, number: 4 }))) fails e
      and e.message == "This letter has no version 4."
    ann.send(Server.letters.mark_sent(id, 2))
    expect ann.send(call) fails e and e.message == "This letter has been sent, so it's closed."
    expect draft_of(ann, id) == [5, 3, 1] and order_of(ann, id) == [2, 5, 3, 4, 1]
  })
}

test "going back waits until a wording that was set aside has been brought back" {
  play(() => {
    Street { id, ann, cy, .. } = frozen_twice()
    put_back(ann, id, 1)
    call = Server.restoring.restore(id, Seen.of(outlook_for(ann, id, 2)))
    remover = if each(true, false) { copy ann } else { cy }
    remover.send(Server.paragraphs.set_aside(id, 5))
    expect ann.send(call) fails e and e.message.contains("set aside: ¶5 Humps.")
    expect draft_of(ann, id) == [1, 2, 4] and order_of(ann, id) == [1, 3, 2, 4]

    remover.send(Server.paragraphs.bring_back(id, 5))
    ann.send(call)
    expect draft_of(ann, id) == [5, 3, 1]
  })
}

test "going back is refused if it wouldn't move just those that the editor was shown" {
  play(() => {
    Street { id, ann, di, .. } = frozen_twice()
    call = Server.restoring.restore(id, Seen.of(outlook_for(ann, id, 1)))
    if each(true, false) {
      di.send(Server.marks.set(id, 4, :fine))
    } else {
      ann.send(Server.desk.switch(id, 3, false))
    }

    before = draft_of(ann, id)
    expect ann.send(call) fails e and e.message.contains("the draft wasn't put back")
    expect ann.post_call(call).status() == 400
    expect draft_of(ann, id) == before
  })
}

test "going back is refused if someone that it gains has changed their name, until that's shown" {
  play(() => {
    street = elm_street.with_topics(["Opening", "Humps"])
    Street { id, ann, bo, .. } = street
    for number in [1, 2] { ann.send(Server.desk.switch(id, number, true)) }
    street.freeze()
    ann.send(Server.desk.switch(id, 2, false))
    bo.send(Server.marks.set(id, 2, :essential))
    shown = outlook_for(ann, id, 1)
    expect shown.likely == 1 and shown.gained == ["Bo"] and shown.lost.is_empty()

    _ = bo.send(Server.account.rename(Edit.of("Bo", "Bo Diaz")))
    expect ann.send(Server.restoring.restore(id, Seen.of(shown))) fails e
      and e.message.contains("the draft wasn't put back")
    expect draft_of(ann, id) == [1]

    expect outlook_for(ann, id, 1) == Outlook { ..shown, gained: ["Bo Diaz"] }
    put_back(ann, id, 1)
    expect draft_of(ann, id) == [1, 2]
  })
}

test "going back while a wording is set aside and another is switched in leaves a whole draft" {
  play(() => {
    Street { id, ann, cy, .. } = frozen_twice()
    put_back(ann, id, 1)
    callers = [copy ann, cy, copy ann]
    requests = [
      Server.restoring.restore(id, Seen.of(outlook_for(ann, id, 2))),
      Server.paragraphs.set_aside(id, 5),
      Server.desk.switch(id, 3, true),
    ]

    statuses =
      simulate(only: [], () => tasks.map_index(3, i => callers[i].post_call(requests[i]).status()))
    expect (statuses == [200, 400, 200] and draft_of(ann, id) == [5, 3, 1])
      or (statuses == [400, 200, 200] and draft_of(ann, id) == [1, 3, 2, 4])
  })
}

test "a paragraph that's set aside or newer than the version keeps its place" {
  play(() => {
    street = elm_street.with_topics(["Opening", "Humps", "Parking"])
    Street { id, ann, .. } = street
    for number in [1, 3] { ann.send(Server.desk.switch(id, number, true)) }
    street.freeze()
    is_moved = each(false, true)
    if is_moved {
      ann.send(Server.desk.move(id, 3, 1))
      ann.send(Server.desk.move(id, 1, none))
    }

    ann.send(Server.desk.switch(id, elm_street.propose_more(ann, id, 1), true))
    ann.send(Server.paragraphs.set_aside(id, 2))
    put_back(ann, id, 1)
    ann.send(Server.paragraphs.bring_back(id, 2))
    expect draft_of(ann, id) == [1, 3] and order_of(ann, id) == [1, 2, 3, 4]
  })
}

type Number = Int where 1 <= it <= 5
type Step = flip(Number) | drag(Number, Number?)
type Steps = List<Step> where it.size <= 6

fn paragraphs_of(numbers: [Int]) -> List<Int> { kinship.kinship_of([[2, 5]]).paragraphs(numbers) }

test "from any draft and order, going back does just what was said" (steps: Steps, is_first: Bool) {
  set_time_limit(2m)
  play(() => {
    Street { id, ann, .. } = frozen_twice()
    for step in steps {
      ann.send(match step {
        :flip(number) => Server.desk.switch(id, number, not draft_of(ann, id).has(number))
        :drag(number, before) => Server.desk.move(id, number, before.map(it => Int(it)))
      })
    }

    (number, wanted) = if is_first { (1, [1, 2, 4]) } else { (2, [5, 3, 1]) }
    (said, before) = (outlook_for(ann, id, number), ann.send(Server.desk.forecast(id)))
    expect said.already_matches == (draft_of(ann, id) == wanted)
    put_back(ann, id, number)
    expect draft_of(ann, id) == wanted

    signers = ann.send(Server.desk.forecast(id)).signers
    expect said.likely == signers.size
    expect said.gained == signers.filter(name => not before.signers.has(name))
    expect said.lost == before.signers.filter(name => not signers.has(name))

    order = paragraphs_of(order_of(ann, id))
    for place, paragraph in paragraphs_of(before.switches.map(it => it.number)) {
      expect paragraphs_of(wanted).has(paragraph) or order[place] == paragraph
    }
  })
}

test "a version whose numbers the first release saved out of order comes back as it reads" {
  var db = elm_street.saved_letter(["A", "B", "A", "C"])
  contents = elm_street.save_version(edit db, [2, 3, 4], ["C", "A", "B"])
  ann = fake_user("ann")
  restore(ann, edit db, "elm", Seen.of(outlook(ann, db, "elm", 1)))
  expect freezing.preview(ann, db, "elm").contents == contents
  expect db.letters.get("elm")?.order == [1, 4, 3, 2]
  expect outlook(ann, db, "elm", 1).already_matches
}

// ## Through the page

// Returns the dialog's heading, and what it says of the signers.
fn pick(tab: BrowserTab, number: Int) -> List<Text> {
  tab.click("Put the draft back")
  tab.click("To version {number}")
  tab.texts(css("dialog :is(h2, .outlook p)"))
}

fn draft_on(tab: BrowserTab) -> List<Text> { tab.texts(css(".switch-row:not(.left-out) label")) }

fn order_on(tab: BrowserTab) -> List<Text> { tab.texts(css(".switch-row:not(.other) label")) }

fn ann_goes_back_to_version_1(street: Street, tab: BrowserTab) {
  Street { id, ann, .. } = street
  said: List<Text> = [
    "Put the draft back to version 1?",
    "2 would likely sign, by today's marks.",
    "Gains Bo",
    "Loses Cy and Di",
  ]

  expect pick(tab, 1) == said
  tab.click("Cancel")
  expect draft_on(tab) == ["¶5 Humps", "¶3 Parking", "¶1 Opening"]

  expect pick(tab, 1) == said
  tab.click("Put it back")
  expect tab.count(css("dialog")) == 0
  expect draft_on(tab) == ["¶1 Opening", "¶2 Humps", "¶4 Crosswalk"]
  expect tab.texts(css(".signers li")) == ["Bo", "Ed"]
  expect order_on(tab) == ["¶1 Opening", "¶3 Parking", "¶2 Humps", "¶4 Crosswalk"]
  expect ann.send(Server.published.version(id, 1)).newest == 2
  expect names_on(id, 1) == ["Bo"] and names_on(id, 2) == ["Cy"]

  expect pick(tab, 1) == ["The draft already matches version 1"]
  expect tab.texts(css("dialog button")) == ["Close"]
  tab.click("Close")
}

fn ann_goes_back_to_version_2(street: Street, tab: BrowserTab) {
  Street { id, ann, bo, di, .. } = street
  di.send(Server.marks.set(id, 4, :fine))
  bo.send(Server.marks.set(id, 5, :essential))
  heading = Heading { title: "Safer streets", recipient: "the mayor", background: "By Friday." }
  before = ann.send(Server.letters.overview(id)).heading
  _ = ann.send(Server.letters.edit_heading(id, Edit.of(before, heading)))
  expect pick(tab, 2)[1..] == ["4 would likely sign, by today's marks.", "Gains Cy"]
  tab.click("Put it back")
  expect draft_on(tab) == ["¶5 Humps", "¶3 Parking", "¶1 Opening"]
  expect order_on(tab) == ["¶5 Humps", "¶3 Parking", "¶1 Opening", "¶4 Crosswalk"]
  expect tab.texts(css("h1")) == ["Safer streets"]
  expect ann.send(Server.letters.overview(id)).heading == heading

  ann.send(Server.desk.move(id, 1, 5))
  expect pick(tab, 2)[1..] == ["4 would likely sign, by today's marks.", "Nobody moves"]
  tab.click("Put it back")
  expect draft_on(tab) == ["¶5 Humps", "¶3 Parking", "¶1 Opening"]
}

test "the editor goes back and forth between versions, which keep their own names" with test_tabs {
  set_time_limit(2m)
  play(() => {
    street = frozen_twice()
    Street { id, ann, .. } = street
    tab = ann.open_tab("/letters/{id}/desk")
    ann_goes_back_to_version_1(street, tab)
    expect street.freeze() == 3 and names_on(id, 3).is_empty()
    ann_goes_back_to_version_2(street, tab)

    ann.send(Server.letters.mark_sent(id, 3))
    expect becomes_true(10s, () => tab.is_disabled("Put the draft back"))
  })
}

test "the desk offers each version, and no way back until there is one" with test_tabs {
  play(() => {
    street = elm_street.drafted()
    Street { id, ann, .. } = street
    tab = ann.open_tab("/letters/{id}/desk")
    expect tab.is_visible("Freeze for signing") and not tab.is_visible("Put the draft back")

    street.freeze()
    ann.send(Server.desk.switch(id, 3, true))
    street.freeze()
    wait(10s)
    tab.click("Put the draft back")
    expect tab.texts(css("[role=menuitem]")) == ["To version 2", "To version 1"]
  })
}

test "a change of mind while the editor is deciding is shown before it takes effect"
    with test_tabs {
  play(() => {
    Street { id, ann, di, .. } = frozen_twice()
    tab = ann.open_tab("/letters/{id}/desk")
    _ = pick(tab, 1)
    di.send(Server.marks.set(id, 4, :fine))
    wait(10s)
    tab.click("Put it back")
    expect draft_of(ann, id) == [5, 3, 1]
    expect tab.texts(css(".outlook p"))
      == ["3 would likely sign, by today's marks.", "Gains Bo", "Loses Cy"]

    tab.click("Put it back")
    expect draft_of(ann, id) == [1, 2, 4]
  })
}

const humps_are_aside = "Version 1 has wording that's been set aside: ¶2 Humps. Whoever set it aside has to bring it back first."

test "the desk says why it can't go back, and offers nothing to confirm" with test_tabs {
  play(() => {
    Street { id, ann, .. } = frozen_twice()
    ann.send(Server.paragraphs.set_aside(id, 2))
    tab = ann.open_tab("/letters/{id}/desk")
    _ = pick(tab, 1)
    expect tab.texts(css("dialog :is(h2, p, button)"))
      == ["The draft can't be put back", humps_are_aside, "Close"]
  })
}

test "the editor is told if a wording is set aside while they're deciding" with test_tabs {
  play(() => {
    Street { id, ann, .. } = frozen_twice()
    tab = ann.open_tab("/letters/{id}/desk")
    _ = pick(tab, 1)
    ann.send(Server.paragraphs.set_aside(id, 2))
    expect becomes_true(10s, () => tab.has_text(css("dialog"), humps_are_aside))
    tab.click("Put it back")
    expect tab.has_text(css("dialog form"), humps_are_aside) and draft_of(ann, id) == [5, 3, 1]
  })
}

test "going back is done once, and the dialog closes, even if the reply is lost" with test_tabs {
  play(() => {
    Street { id, ann, .. } = frozen_twice()
    tab = ann.open_tab("/letters/{id}/desk")
    _ = pick(tab, 1)
    tab.set_network(:lost_reply(1))
    tab.click("Put it back")
    wait(1m)
    expect tab.count(css("dialog")) == 0 and draft_of(ann, id) == [1, 2, 4]
  })
}
