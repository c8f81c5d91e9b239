import test_tabs { css }
import server/scenarios
import ./elm_street { Street, humps, opening }
import ./main { play }
import ./marks

with scenarios

test "the editor is offered the two switches that win the most, and makes them" with test_tabs {
  play(() => {
    Street { id, ann, .. } = elm_street.drafted()
    tab = ann.open_tab("/letters/{id}/desk")
    expect tab.texts(css(".advice :is(h2, li, p)"))
      == ["3 would sign if you", "Add ¶3 Humps", "Add ¶4 Parking", "Gains Cy and Di", "Loses Bo"]
    tab.click("Make 2 switches")
    expect tab.texts(css(".signers li")) == ["Ann", "Cy", "Di"]
    expect tab.is_visible("No other mix of these paragraphs would have more likely signers.")
  })
}

test "a blank page is never suggested" {
  play(() => {
    Street { id, ann, bo, .. } = elm_street.proposed()
    ann.send(Server.desk.switch(id, opening, true))
    bo.send(Server.marks.set(id, opening, :unacceptable))
    expect ann.send(Server.suggestions.advice(id)) == :nothing_found
  })
}

test "only the editor gets advice, or can adopt it" {
  play(() => {
    Street { id, bo, .. } = elm_street.drafted()
    expect bo.send(Server.suggestions.advice(id)) fails e and e.kind is :forbidden
    change = Change { number: humps, topic: "Humps", is_addition: true }
    expect bo.send(Server.suggestions.adopt(id, [change])) fails e and e.kind is :forbidden
  })
}

test "a cut is suggested too" with test_tabs {
  play(() => {
    Street { id, ann, bo, .. } = elm_street.proposed()
    for number in [opening, humps] { ann.send(Server.desk.switch(id, number, true)) }
    bo.send(Server.marks.set(id, humps, :unacceptable))
    tab = ann.open_tab("/letters/{id}/desk")
    expect tab.texts(css(".advice :is(li, p)")) == ["Cut ¶3 Humps", "Gains Bo"]
    tab.click("Make 1 switch")
    expect tab.is_checked("¶1 Opening") and not tab.is_checked("¶3 Humps")
  })
}
