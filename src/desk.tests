import calls { Edit }
import tasks
import test_tabs { BrowserTab, css, in_row }
import server/scenarios { TestClient, becomes_true, wait }
import server/scenarios
import ./account { signed_in }
import ./elm_street { Street, humps, opening, parking }
import ./freezing
import ./main { play }
import ./marks
import ./paragraphs

with scenarios

test "each switch gains and loses just who it said it would, from every draft" {
  play(() => {
    Street { id, ann, .. } = elm_street.drafted()

    // These switches visit each of the 16 drafts once.
    for number in [1, 2, 1, 3, 1, 2, 1, 4, 1, 2, 1, 3, 1, 2, 1, 4] {
      before = ann.send(Server.desk.forecast(id))
      foreseen = before.switches[number - 1]
      ann.send(Server.desk.switch(id, number, not foreseen.is_in_draft))
      staying = before.signers.filter(name => not foreseen.lost.has(name))
      expect staying.size == before.signers.size - foreseen.lost.size
      expect ann.send(Server.desk.forecast(id)).signers == (staying + foreseen.gained).sorted()
    }
  })
}

test "someone who hasn't weighed in isn't counted" {
  play(() => {
    Street { id, ann, .. } = elm_street.proposed()
    found = ann.send(Server.desk.forecast(id))
    expect found.signers.is_empty() and found.holdouts.is_empty()
  })
}

test "switches from several tabs at once all count, and a repeated one changes nothing" {
  play(() => {
    Street { id, ann, .. } = elm_street.drafted()
    numbers = [humps, parking, humps]
    _ = tasks.map_index(3, i => ann.send(Server.desk.switch(id, numbers[i], true)))
    expect ann.send(Server.desk.forecast(id)).signers == ["Ann", "Cy", "Di"]
  })
}

test "only the editor has the desk, and not even an admin does" {
  play(() => {
    Street { id, ann, bo, .. } = elm_street.drafted()
    for other in [copy bo, signed_in("admin")] {
      expect other.send(Server.desk.forecast(id)) fails e
        and e.message == "Only this letter's editor can see who marked what."
      expect other.send(Server.desk.switch(id, humps, true)) fails e
        and e.message == "Only this letter's editor can do that."
    }

    expect ann.send(Server.desk.switch(id, 5, true)) fails e and e.kind is :not_found
  })
}

type Number = Int where 1 <= it <= 4
data Move { number: Number, before: Number? }
type Moves = List<Move> where it.size <= 6

test "each move shifts just one paragraph, and every screen has the same order" (moves: Moves) {
  play(() => {
    Street { id, ann, bo, .. } = elm_street.proposed()
    for number in 1..=4 { ann.send(Server.desk.switch(id, number, true)) }
    ann.send(Server.desk.move(id, parking, 1))
    var order: List<Int> = [4, 1, 2, 3]
    for Move { number, before } in moves {
      ann.send(Server.desk.move(id, number, before.map(it => Int(it))))
      switches = ann.send(Server.desk.forecast(id)).switches
      now = switches.map(it => it.number)
      expect now.filter(it => it != number) == order.filter(it => it != number)
      next = now.get((now.find(number) else panic("it has gone")) + 1)
      expect if before is some(other) and other != number { next == other } else { next is none }

      expect bo.send(Server.paragraphs.list(id)).map(it => it.number) == now
      expect ann.send(Server.freezing.preview(id)).contents.paragraphs
        == switches.map(it => it.wording)
      order = now
    }
  })
}

test "a paragraph's wordings share one place, and move together" {
  play(() => {
    Street { id, ann, bo, .. } = elm_street.proposed()
    expect bo.send(Server.paragraphs.reword(id, opening, "Cars go much too fast.")) == 5
    expect order_of(ann, id) == [1, 5, 2, 3, 4]
    ann.send(Server.desk.move(id, each(1, 5), parking))
    expect order_of(ann, id) == [2, 3, 1, 5, 4]
    expect bo.send(Server.paragraphs.reword(id, humps, "Build one hump.")) == 6
    expect order_of(ann, id) == [2, 3, 6, 1, 5, 4]

    // The place outlasts the paragraph's first wording.
    ann.send(Server.paragraphs.set_aside(id, opening))
    ann.send(Server.desk.move(id, parking, 6))
    expect order_of(ann, id) == [2, 4, 3, 6, 5]
    ann.send(Server.desk.move(id, 5, 2))
    ann.send(Server.paragraphs.bring_back(id, opening))
    expect order_of(ann, id) == [1, 5, 2, 4, 3, 6]
  })
}

test "each swap, addition and cut of a wording gains and loses just who it said it would" {
  play(() => {
    Street { id, ann, bo, cy, di } = elm_street.reworded()
    _ = di.send(Server.paragraphs.reword(id, 4, "Build one hump."))
    bo.send(Server.marks.set(id, 4, :essential))
    cy.send(Server.marks.set(id, 4, :fine))
    di.send(Server.marks.set(id, 5, :fine))
    expect ann.send(Server.desk.forecast(id)).switches.map(it => it.awaited)
      == [[], [], ["Di"], ["Bo", "Cy"], []]

    // These go from each wording, and from none, to each of the others.
    for number in [4, 2, 5, 4, 5, 2, 2, 4, 4, 5, 5, 2] {
      before = ann.send(Server.desk.forecast(id))
      foreseen = before.switches.first_where(it => it.number == number) else panic("it has no row")
      ann.send(Server.desk.switch(id, number, not foreseen.is_in_draft))
      expect draft_of(ann, id) == if foreseen.is_in_draft { [1, 3] } else { [1, number, 3] }
      staying = before.signers.filter(name => not foreseen.lost.has(name))
      expect staying.size == before.signers.size - foreseen.lost.size
      expect ann.send(Server.desk.forecast(id)).signers == (staying + foreseen.gained).sorted()
    }
  })
}

test "wordings that are proposed and switched in at the same moment leave one in the draft" {
  play(() => {
    simulate(only: [], () => {
      Street { id, ann, bo, cy, di } = elm_street.reworded()
      authors = [bo, cy, di]
      _ = tasks.map_index(3, i => {
        number = authors[i].send(Server.paragraphs.reword(id, 4, "Build {i} humps."))
        ann.send(Server.desk.switch(id, number, true))
      })

      expect order_of(ann, id) == [1, 2, 4, 5, 6, 7, 3]
      expect draft_of(ann, id) is [1, 5..=7, 3]
    })
  })
}

test "an old screen that cuts a wording which has been swapped out changes nothing" {
  play(() => {
    Street { id, ann, .. } = elm_street.reworded()
    ann.send(Server.desk.switch(id, 4, true))
    ann.send(Server.desk.switch(id, 2, false))
    expect draft_of(ann, id) == [1, 4, 3]
  })
}

pub fn draft_of(editor: TestClient, id: Str) -> List<Int> {
  editor.send(Server.desk.forecast(id)).switches.filter(it => it.is_in_draft).map(it => it.number)
}

pub fn order_of(editor: TestClient, id: Str) -> List<Int> {
  editor.send(Server.desk.forecast(id)).switches.map(it => it.number)
}

// ## Through the page

test "the desk names the likely signers, and who each switch would move" with test_tabs {
  play(() => {
    Street { id, ann, .. } = elm_street.drafted()
    tab = ann.open_tab("/letters/{id}")
    tab.click("Editor's desk")
    expect tab.texts(css(".tally strong")) == ["2 of 4"]
    expect tab.texts(css(".signers li")) == ["Ann", "Bo"]
    expect tab.texts(css(".holdouts li")) == ["Cy", "Di"]
    expect tab.texts(css(".outcome p"))
      == ["Loses Ann", "Loses Bo", "Gains Cy", "Loses Bo", "Nobody moves"]
    expect tab.texts(in_row("¶3 Humps", css(".counts"))) == ["Essential to 2 · Unacceptable to 1"]

    tab.click("¶4 Parking")
    expect tab.texts(css(".outcome small"))
      == ["If you cut it", "If you cut it", "If you add it", "If you cut it"]
    expect tab.texts(in_row("¶3 Humps", css(".outcome :is(span, p)")))
      == ["−1", "+2", "Gains Cy and Di", "Loses Bo"]
    expect tab.attribute(in_row("¶3 Humps", css(".loss")), "style") == "width: 50%;"
    expect tab.attribute(in_row("¶3 Humps", css(".gain")), "style") == "width: 100%;"
    expect tab.attribute(in_row("¶3 Humps", css(".swing")), "aria-label") == "Gains 2 and loses 1"

    tab.click("¶3 Humps")
    expect tab.texts(css(".signers li")) == ["Ann", "Cy", "Di"]
    expect tab.count(css(".dots i")) == 4 and tab.count(css(".dots .filled")) == 3
  })
}

test "the desk says how many likely signers haven't answered all of the draft" with test_tabs {
  play(() => {
    Street { id, ann, bo, cy, .. } = elm_street.proposed()
    for number in [opening, humps] {
      ann.send(Server.desk.switch(id, number, true))
      ann.send(Server.marks.set(id, number, :fine))
    }

    bo.send(Server.marks.set(id, opening, :fine))
    cy.send(Server.marks.set(id, opening, :unacceptable))
    tab = ann.open_tab("/letters/{id}/desk")
    expect tab.texts(css(".tally strong, .unanswered"))
      == ["2 of 3", "1 of them hasn't answered all of the draft."]

    bo.open_tab("/letters/{id}").click("The rest are fine")
    expect becomes_true(10s, () => tab.texts(css(".tally strong, .unanswered")) == ["2 of 3"])

    // It counts people, and not the answers that they owe.
    for i in 0..2 {
      ann.send(Server.desk.switch(id, elm_street.propose_more(ann, id, i), true))
    }

    tab.reload()
    expect tab.texts(css(".tally strong, .unanswered"))
      == ["2 of 3", "2 of them haven't answered all of the draft."]
  })
}

test "two neighbors who have the same name are both shown" with test_tabs {
  play(() => {
    Street { id, ann, bo, .. } = elm_street.drafted()
    _ = bo.send(Server.account.rename(Edit.of("Bo", "Ann")))
    expect ann.open_tab("/letters/{id}/desk").texts(css(".signers li")) == ["Ann", "Ann"]
  })
}

test "the desk follows a neighbor's change of mind" with test_tabs {
  play(() => {
    Street { id, ann, cy, .. } = elm_street.drafted()
    tab = ann.open_tab("/letters/{id}/desk")
    cy.send(Server.marks.set(id, humps, :fine))
    expect becomes_true(10s, () => tab.texts(css(".signers li")) == ["Ann", "Bo", "Cy"])
  })
}

test "a neighbor isn't offered the desk, and is told why if they go there" with test_tabs {
  play(() => {
    Street { id, bo, .. } = elm_street.drafted()
    tab = bo.open_tab("/letters/{id}")
    expect not tab.is_visible("Editor's desk")
    tab.visit("/letters/{id}/desk")
    expect tab.is_visible("Only this letter's editor can see who marked what.")
  })
}

// Moves a row by the keyboard.
fn drag(tab: BrowserTab, row: Str, keys: [Str]) {
  tab.press_in(in_row(row, css("button")), "space")
  for key in keys { tab.press(key) }
  tab.press("space")
}

test "the editor reorders paragraphs, and one that's cut and put back keeps its place"
    with test_tabs {
  play(() => {
    Street { id, ann, bo, .. } = elm_street.drafted()
    tab = ann.open_tab("/letters/{id}/desk")
    drag(tab, "¶2 Crosswalk", ["up"])
    for _ in 0..2 { tab.click("¶2 Crosswalk") }
    _ = bo.send(Server.paragraphs.propose(id, "Trees", "Plant some trees."))
    expect bo.open_tab("/letters/{id}").texts(css(".proposal h3"))
      == ["¶2 Crosswalk", "¶1 Opening", "¶3 Humps", "¶4 Parking", "¶5 Trees"]
    expect bo.send(Server.desk.move(id, humps, none)) fails e and e.kind is :forbidden
  })
}

test "a paragraph that's set aside keeps its place while others are dragged" with test_tabs {
  play(() => {
    Street { id, ann, .. } = elm_street.proposed()
    ann.send(Server.paragraphs.set_aside(id, 1))
    tab = ann.open_tab("/letters/{id}/desk")
    drag(tab, "¶4 Parking", ["up"])
    ann.send(Server.paragraphs.bring_back(id, 1))
    tab.reload()
    expect tab.texts(css(".switch-row label"))
      == ["¶1 Opening", "¶2 Crosswalk", "¶4 Parking", "¶3 Humps"]

    ann.send(Server.paragraphs.set_aside(id, 2))
    tab.reload()
    drag(tab, "¶3 Humps", ["up"])
    drag(tab, "¶1 Opening", ["down", "down"])
    ann.send(Server.paragraphs.bring_back(id, 2))
    tab.reload()
    expect tab.texts(css(".switch-row label"))
      == ["¶2 Crosswalk", "¶3 Humps", "¶4 Parking", "¶1 Opening"]
  })
}

test "a paragraph is dragged with all of its wordings, even if its first is set aside"
    with test_tabs {
  play(() => {
    Street { id, ann, bo, .. } = elm_street.reworded()
    _ = bo.send(Server.paragraphs.reword(id, 4, "Build one hump."))
    ann.send(Server.desk.switch(id, 4, true))
    ann.send(Server.paragraphs.set_aside(id, 2))
    tab = ann.open_tab("/letters/{id}/desk")
    drag(tab, "¶4 Humps", ["up"])
    tab.click("¶5 Humps")
    expect tab.texts(css(".switch-row label"))
      == ["¶5 Humps", "¶4 Humps", "¶1 Opening", "¶3 Parking"]
    expect draft_of(ann, id) == [5, 1, 3]
  })
}

test "a row says when its switch is a swap, and whose answer it awaits" with test_tabs {
  play(() => {
    Street { id, ann, bo, .. } = elm_street.reworded()
    bo.send(Server.marks.set(id, 4, :essential))
    tab = ann.open_tab("/letters/{id}/desk")
    expect tab.texts(css("#switch-4 :is(del, ins, .outcome small, .outcome p)"))
      == ["sped", "speed", "If you swap it in for ¶2", "Loses Cy", "Awaits Cy and Di"]

    // Both switches flip at once, before the swap is saved.
    tab.set_network(:late_request(5s))
    tab.click("¶4 Humps")
    expect tab.is_checked("¶4 Humps") and not tab.is_checked("¶2 Humps")
    wait(20s)
    expect tab.texts(css(".other label")) == ["¶2 Humps"]
    tab.set_network(:ok)
    expect tab.texts(css("#switch-2 .outcome :is(small, p)"))
      == ["If you swap it in for ¶4", "Gains Cy"]

    tab.click("¶4 Humps")
    expect tab.texts(css(".left-out .outcome small")) == ["If you add it", "If you add it"]
  })
}

test "the switches and the paragraphs have room, on a laptop and on a phone" with test_tabs {
  play(() => {
    Street { id, ann, .. } = elm_street.frozen()
    _ = ann.send(Server.paragraphs.reword(id, opening, "Cars go much too fast."))
    (tab, width) = (ann.open_tab("/letters/{id}"), each(1280, 390))
    tab.resize(width, 800)
    for (screen, row) in [("Read and mark", ".proposal"), ("Editor's desk", ".switch-row")] {
      tab.click(screen)
      expect tab.bounding_boxes(css(row)).all(box => box.width > F64(width) / 2.0)
      expect not tab.overflows_horizontally(css("html"))
    }
  })
}
