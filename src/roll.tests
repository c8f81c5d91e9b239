import test_tabs { css, in_row }
import server/scenarios
import ./elm_street { Street, crosswalk, sign_as }
import ./main { play }
import ./marks
import ./desk

with scenarios

test "the editor sees what each neighbor needs, and nobody else does" with test_tabs {
  play(() => {
    Street { id, ann, bo, di, .. } = elm_street.frozen()
    di.send(Server.marks.set(id, crosswalk, :unacceptable))
    sign_as(bo, id, 1)
    tab = ann.open_tab("/letters/{id}")
    tab.click("Who stands where")
    expect tab.texts(in_row("Ann", css("td"))) == ["Ann", "Likely", "", "", "0", "Not yet"]
    expect tab.texts(in_row("Bo", css("td"))) == ["Bo", "Likely", "", "", "1", "Signed"]
    expect tab.texts(in_row("Di", css("td")))
      == ["Di", "Wouldn't sign", "¶3 Humps, ¶4 Parking", "¶2 Crosswalk", "1", "Not yet"]
    expect bo.send(Server.roll.list(id)) fails e and e.kind is :forbidden
  })
}

test "someone who signed only an earlier version isn't listed as having signed" {
  play(() => {
    street = elm_street.frozen()
    Street { id, ann, bo, .. } = street
    sign_as(bo, id, 1)
    ann.send(Server.desk.switch(id, crosswalk, false))
    street.freeze()
    expect ann.send(Server.roll.list(id)).map(it => it.has_signed) == [false, false, false, false]
  })
}
