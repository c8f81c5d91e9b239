// One story through the page, from a typo in a paragraph to a signed letter.
import test_tabs { css, in_row }
import server/scenarios { TestClient, anonymous }
import server/scenarios
import ./account { joined }
import ./desk { draft_of }
import ./elm_street { Street }
import ./main { play }
import ./marks
import ./paragraphs
import ./signing { names_on, warnings_to }

fn on_desk(editor: TestClient, id: Str, selector: Str) -> List<Text> {
  tab = editor.open_tab("/letters/{id}/desk")
  texts = tab.texts(css(selector))
  tab.close()
  texts
}

// Who the row for this wording gains and loses, and whose answers it awaits.
fn outcome(editor: TestClient, id: Str, number: Int) -> List<Text> {
  on_desk(editor, id, "#switch-{number} .outcome :is(small, p)")
}

fn likely(editor: TestClient, id: Str) -> List<Text> { on_desk(editor, id, ".signers li") }

fn reword(author: TestClient, id: Str, source: Int, wording: Str) {
  tab = author.open_tab("/letters/{id}")
  tab.click("More for ¶{source} Humps")
  tab.click("Propose other wording")
  tab.click("Propose it")
  expect tab.is_visible("¶{source} already says exactly this.")
  tab.type("Paragraph", wording)
  tab.click("Propose it")
}

fn cy_mends_the_typo(street: Street) {
  Street { id, ann, cy, .. } = street
  reword(cy, id, 2, "Build speed humps.")
  tab = cy.open_tab("/letters/{id}")
  expect tab.texts(css(".proposal h3")) == ["¶1 Opening", "¶2 Humps", "¶4 Humps", "¶3 Parking"]
  expect tab.texts(css("#paragraph-4 ins")) == ["speed"]
  expect likely(ann, id) == ["Bo", "Cy", "Ed"]
  expect outcome(ann, id, 4)
    == ["If you swap it in for ¶2", "Loses Bo and Cy", "Awaits Bo, Cy, and Di"]
  expect outcome(ann, id, 2) == ["If you cut it", "Gains Di", "Loses Bo and Cy"]
}

fn ann_swaps_it_in(street: Street, ed: TestClient) {
  Street { id, ann, bo, cy, .. } = street
  (bos, eds) = (bo.open_tab("/letters/{id}"), ed.open_tab("/letters/{id}"))
  bos.click("The rest are fine")
  eds.click("The rest are fine")
  expect eds.count(css(".fine[aria-pressed=true]")) == 4
  expect bos.texts(css("[aria-pressed=true]"))
    == ["Fine either way", "Essential", "Fine either way"]
  expect bos.texts(css(".awaiting li")) == ["¶4 Humps"]

  bos.click(css("#paragraph-4 .essential"))
  cy.send(Server.marks.set(id, 4, :fine))
  expect outcome(ann, id, 4) == ["If you swap it in for ¶2", "Loses Cy", "Awaits Di"]
  tab = ann.open_tab("/letters/{id}/desk")
  tab.click("¶4 Humps")
  expect draft_of(ann, id) == [1, 4, 3] and likely(ann, id) == ["Bo", "Ed"]
  tab.click("Who stands where")
  expect tab.texts(in_row("Cy", css("td")))[2..6] == ["", "¶2 Humps", "", ""]
  expect tab.texts(in_row("Di", css("td")))[2..6] == ["", "", "", "¶4 Humps"]
}

fn di_accepts_it(street: Street, ed: TestClient) {
  Street { id, ann, di, .. } = street
  di.send(Server.marks.set(id, 4, :fine))
  expect likely(ann, id) == ["Bo", "Di", "Ed"]
  expect outcome(ann, id, 2) == ["If you swap it in for ¶4", "Gains Cy", "Loses Di"]
  expect outcome(ann, id, 4) == ["If you cut it", "Loses Bo"]
  expect ann.open_tab("/letters/{id}/desk")
    .is_visible("No other mix of these paragraphs would have more likely signers.")

  tab = ed.open_tab("/letters/{id}")
  expect tab.texts(css("#paragraph-2 .forecast :is(small, span)"))
    == ["Signers if swapped in", "−1", "+1"]
  expect not tab.screen().contains("Di") and not tab.has_text(css("#paragraph-2"), "Cy")
}

const unanswered = "You haven't answered “Opening” and “Parking”."

fn cy_signs_anyway(street: Street) {
  Street { id, bo, cy, di, .. } = street
  street.freeze()
  expect warnings_to(bo, id).is_empty() and warnings_to(di, id) == [unanswered]
  expect warnings_to(cy, id)
    == ["“Humps” is worded differently from what you marked essential.", unanswered]
  cy.open_tab("/read/{id}/1").click("Sign version 1")
  expect_version_1(id)
}

fn expect_version_1(id: Str) {
  tab = anonymous().open_tab("/read/{id}/1")
  expect tab.texts(css(".letter-sheet .wording"))[1..]
    == ["About Opening.", "Build speed humps.", "Remove the parking."]
  expect not tab.received_text().contains("sped") and names_on(id, 1) == ["Cy"]
}

fn ed_rewords_it_again(street: Street, ed: TestClient) {
  Street { id, ann, bo, di, .. } = street
  ann.send(Server.paragraphs.set_aside(id, 2))
  expect likely(ann, id) == ["Bo", "Di", "Ed"]
  expect not ed.open_tab("/letters/{id}", browser: "phone").received_text().contains("sped")
  expect ed.send(Server.paragraphs.reword(id, 2, "Build one hump.")) fails e and e.kind is :invalid

  reword(ed, id, 4, "Build one hump.")
  expect outcome(ann, id, 5)
    == ["If you swap it in for ¶4", "Loses Bo and Di", "Awaits Bo, Cy, and Di"]
  ann.send(Server.desk.move(id, 4, 1))
  ann.open_tab("/letters/{id}/desk").click("¶5 Humps")
  expect draft_of(ann, id) == [5, 1, 3]
  expect_version_1(id)
  expect warnings_to(bo, id).is_empty() and warnings_to(di, id) == [unanswered]
}

test "a typo is mended without misplacing anyone who insisted on it or rejected it"
    with scenarios, test_tabs {
  set_time_limit(3m)
  play(() => {
    (street, ed) = (elm_street.with_typo(), joined("Ed"))
    ed.send(Server.marks.set(street.id, 1, :fine))
    cy_mends_the_typo(street)
    ann_swaps_it_in(street, ed)
    di_accepts_it(street, ed)
    cy_signs_anyway(street)
    ed_rewords_it_again(street, ed)
  })
}
