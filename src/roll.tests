import test_tabs { css, in_row }
import server/scenarios
import ./elm_street { Street, crosswalk, sign_as }
import ./main { play }
import ./marks
import ./desk
import ./paragraphs

with scenarios

test "the editor sees what each neighbor needs, and nobody else does" with test_tabs {
  play(() => {
    Street { id, ann, bo, di, .. } = elm_street.frozen()
    di.send(Server.marks.set(id, crosswalk, :unacceptable))
    sign_as(bo, id, 1)
    tab = ann.open_tab("/letters/{id}")
    tab.click("Who stands where")
    expect tab.texts(in_row("Ann", css("td"))) == ["Ann", "Likely", "", "", "", "", "0", "Not yet"]
    expect tab.texts(in_row("Bo", css("td"))) == ["Bo", "Likely", "", "", "", "", "1", "Signed"]
    expect tab.texts(in_row("Di", css("td")))
      == ["Di", "Wouldn't sign", "¶3 Humps, ¶4 Parking", "", "¶2 Crosswalk", "", "1", "Not yet"]
    expect bo.send(Server.roll.list(id)) fails e and e.kind is :forbidden
  })
}

test "someone who signed only an earlier version isn't listed as having signed" {
  play(() => {
    street = elm_street.frozen()
    Street { id, ann, bo, .. } = street
    sign_as(bo, id, 1)
    ann.send(Server.desk.switch(id, crosswalk, false))
    street.freeze()
    expect ann.send(Server.roll.list(id)).map(it => it.has_signed) == [false, false, false, false]
  })
}

test "the editor and each neighbor can tell a cut, an addition, a swap and an awaited answer apart"
    with test_tabs {
  play(() => {
    Street { id, ann, bo, cy, di } = elm_street.reworded()
    _ = cy.send(Server.paragraphs.reword(id, 4, "Build one hump."))
    _ = cy.send(Server.paragraphs.reword(id, 3, "Remove some parking."))
    _ = cy.send(Server.paragraphs.propose(id, "Trees", "Plant some trees."))
    for number in [3, 5, 6, 7] { bo.send(Server.marks.set(id, number, :essential)) }
    bo.send(Server.marks.set(id, 1, :unacceptable))
    cy.send(Server.marks.set(id, 4, :unacceptable))
    ann.send(Server.desk.switch(id, 4, true))
    ann.send(Server.desk.switch(id, 3, false))
    ann.send(Server.paragraphs.set_aside(id, 5))

    tab = ann.open_tab("/letters/{id}/neighbors")
    expect tab.texts(in_row("Bo", css("td")))[1..6] == [
      "Wouldn't sign",
      "¶3 Parking or ¶6 Parking, ¶7 Trees",
      "¶2 Humps or ¶5 Humps (set aside)",
      "¶1 Opening",
      "¶4 Humps",
    ]
    expect tab.texts(in_row("Cy", css("td")))[1..6]
      == ["Wouldn't sign", "", "¶2 Humps", "¶4 Humps", ""]
    expect tab.texts(in_row("Di", css("td")))[1..6] == ["Yet to answer", "", "", "", "¶4 Humps"]

    expect bo.open_tab("/letters/{id}").texts(css("aside h2, .obstacles li")) == [
      "You wouldn't sign this draft",
      "It has ¶1 Opening",
      "It needs a swap to ¶2 Humps or ¶5 Humps (set aside)",
      "It awaits your answer on ¶4 Humps",
      "It lacks ¶3 Parking or ¶6 Parking",
      "It lacks ¶7 Trees",
    ]
    expect di.open_tab("/letters/{id}").texts(css("aside h2, .obstacles li"))
      == ["You aren't a likely signer yet", "It awaits your answer on ¶4 Humps"]
  })
}

test "every column is in view on a laptop" with test_tabs {
  play(() => {
    Street { id, ann, .. } = elm_street.drafted()
    tab = ann.open_tab("/letters/{id}/neighbors")
    tab.resize(1100, 800)
    card = tab.bounding_boxes(css(".card"))[0]
    expect tab.bounding_boxes(css("th")).all(box => box.x + box.width <= card.x + card.width)
  })
}
