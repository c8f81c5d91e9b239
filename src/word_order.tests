// Which way typed text runs. test/word_order.mjs measures where Chromium then draws each word.
import calls { Edit }
import test_tabs { BrowserTab, css }
import server/scenarios { becomes_true }
import server/scenarios
import ./account
import ./desk
import ./elm_street { Street }
import ./main { play }
import ./marks
import ./paragraphs

with scenarios, test_tabs

const english = "Cars go too fast."
const arabic = "نطلب تركيب 3 مطبات في شارع Elm Street قبل نهاية العام."

fn expect_own_directions(tab: BrowserTab, within: Str) {
  expect tab.texts(css("{within} .wording[dir=rtl]")) == [arabic]
  expect tab.texts(css("{within} .wording[dir=ltr]")) == [english]
}

test "a wording runs in the direction of its first letter, from marking to the public page" {
  play(() => {
    Street { id, ann, .. } = elm_street.with_topics([])
    for wording in [english, arabic] {
      number = ann.send(Server.paragraphs.propose(id, "Speed", wording))
      ann.send(Server.desk.switch(id, number, true))
    }

    tab = ann.open_tab("/letters/{id}")
    expect_own_directions(tab, ".proposal")
    tab.click("Editor's desk")
    expect_own_directions(tab, ".switch-row")
    tab.click("Freeze for signing")
    expect_own_directions(tab, "dialog")
    tab.click("Freeze version 1")
    expect tab.address() == "/read/{id}/1"
    expect_own_directions(tab, ".letter-sheet")
  })
}

test "an override at the end of one name doesn't reach the names after it" {
  play(() => {
    Street { id, ann, bo, cy, di } = elm_street.with_topics(["Opening"])
    ann.send(Server.desk.switch(id, 1, true))
    for (who, was, name) in [
      (di, "Di", "Al\u{202e}"),
      (bo, "Bo", "Bo Diaz"),
      (cy, "Cy", "Cy Moore"),
    ] {
      _ = who.send(Server.account.rename(Edit.of(was, name)))
      who.send(Server.marks.set(id, 1, :essential))
    }

    expect ann.open_tab("/letters/{id}/desk").texts(css(".outcome p"))
      == ["Loses Al, Bo Diaz, and Cy Moore"]
    expect ann.send(Server.desk.forecast(id)).signers[0] == "Al\u{202e}"
  })
}

test "a topic that's isolated in a table can still be searched for" {
  play(() => {
    Street { id, ann, bo, cy, .. } = elm_street.with_topics(["مطبات", "Parking"])
    bo.send(Server.marks.set(id, 1, :essential))
    cy.send(Server.marks.set(id, 2, :essential))
    tab = ann.open_tab("/letters/{id}/neighbors")
    tab.type("Search", "¶1 مطبات")
    expect becomes_true(5s, () => tab.texts(css("td:first-child")) == ["Bo"])
  })
}
