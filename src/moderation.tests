import calls { Edit }
import test_tabs { css, open_tab }
import server/scenarios { anonymous, wait }
import ./account { joined, signed_in }
import ./desk
import ./elm_street { Street, humps, opening, sign_as }
import ./letters
import ./main { play }
import ./marks
import ./paragraphs
import ./people { id_of, invited }
import ./published
import ./signing { names_on }

with scenarios

test "staff take a letter down, and put it back with its signatures" with test_tabs {
  play(() => {
    Street { id, ann, bo, .. } = elm_street.frozen()
    sign_as(bo, id, 1)
    office = signed_in("admin").open_tab("/letters/{id}")
    office.click("Take down")
    office.click("Take it down")
    expect open_tab("/read/{id}/1").is_visible("This site's staff have taken that letter down.")
    expect anonymous().send(Server.published.list()).is_empty()
    expect bo.send(Server.letters.list()).is_empty()
    expect bo.send(Server.paragraphs.list(id)) fails e and e.kind is :forbidden
    expect ann.send(Server.moderation.set_taken_down(id, false)) fails e and e.kind is :forbidden

    office.click("Put it back up")
    expect names_on(id, 1) == ["Bo"]
  })
}

test "the editor or staff can remove a false name, and another neighbor can't" with test_tabs {
  play(() => {
    Street { id, ann, bo, cy, .. } = elm_street.frozen()
    for signer in [copy bo, copy cy] { sign_as(signer, id, 1) }
    tab = ann.open_tab("/read/{id}/1")
    tab.click("Remove a false name")
    tab.click("Remove Cy")
    tab.click("Remove the name")
    expect names_on(id, 1) == ["Bo"]

    left = ann.send(Server.moderation.signatures(id, 1))
    strike_bo = Server.moderation.strike(id, 1, left[0].signer_id)
    expect not cy.open_tab("/read/{id}/1").is_visible("Remove a false name")
    expect cy.send(strike_bo) fails e and e.kind is :forbidden
    signed_in("admin").send(strike_bo)
    expect names_on(id, 1).is_empty()
  })
}

test "of two equal names, the one that's removed is the one in that place on the letter"
    with test_tabs {
  play(() => {
    Street { id, ann, bo, di, .. } = elm_street.frozen()
    (false_pat, real_pat) = (joined("Mal"), joined("Pat"))
    _ = false_pat.send(Server.account.rename(Edit.of("Mal", "Pat Lee")))
    _ = real_pat.send(Server.account.rename(Edit.of("Pat", "Pat Lee")))
    for signer in [copy real_pat, di, copy false_pat, bo] {
      sign_as(signer, id, 1)
      wait(1s)
    }

    (office, tab) = (signed_in("admin").open_tab("/read/{id}/1"), ann.open_tab("/read/{id}/1"))
    for remover in [office, tab] {
      remover.click("Remove a false name")
      expect remover.texts(css("dialog li div")) == ["Pat Lee", "Di", "Pat Lee", "Bo"]
    }

    tab.click(css("dialog li:nth-child(3) button"))
    tab.click("Remove the name")
    expect tab.texts(css(".signatures span")) == ["Pat Lee", "Di", "Bo"]
    expect real_pat.send(Server.signing.my_position(id, 1))?.signed == [1]
    expect false_pat.send(Server.signing.my_position(id, 1))?.signed == []
  })
}

test "a false name is removed from just the version that's being read" with test_tabs {
  play(() => {
    street = elm_street.frozen()
    Street { id, ann, bo, cy, .. } = street
    for signer in [copy bo, copy cy] { sign_as(signer, id, 1) }
    ann.send(Server.desk.switch(id, humps, true))
    sign_as(cy, id, street.freeze())
    expect ann.send(Server.moderation.signatures(id, 2)).map(it => it.name) == ["Cy"]

    tab = ann.open_tab("/read/{id}/1")
    tab.click("Remove a false name")
    tab.click("Remove Cy")
    tab.click("Remove the name")
    expect names_on(id, 1) == ["Bo"] and names_on(id, 2) == ["Cy"]
  })
}

test "a removal takes off the account's signature, even one that was made again meanwhile" {
  play(() => {
    Street { id, ann, bo, .. } = elm_street.frozen()
    sign_as(bo, id, 1)
    shown = ann.send(Server.moderation.signatures(id, 1))
    bo.send(Server.signing.withdraw(id, 1))
    _ = bo.send(Server.account.rename(Edit.of("Bo", "Bo Diaz")))
    sign_as(bo, id, 1)
    ann.send(Server.moderation.strike(id, 1, shown[0].signer_id))
    expect names_on(id, 1).is_empty()

    sign_as(bo, id, 1)
    expect names_on(id, 1) == ["Bo Diaz"]
  })
}

test "while a letter is down, only staff can list and remove its names, and it has no public page" {
  play(() => {
    (Street { id, ann, bo, cy, .. }, admin) = (elm_street.frozen(), signed_in("admin"))
    for signer in [bo, cy] {
      sign_as(signer, id, 1)
      wait(1s)
    }

    admin.send(Server.moderation.set_taken_down(id, true))
    listed = admin.send(Server.moderation.signatures(id, 1))
    expect listed.map(it => it.name) == ["Bo", "Cy"]
    refusal = "This site's staff have taken that letter down."
    expect ann.send(Server.moderation.signatures(id, 1)) fails e and e.message == refusal
    expect admin.send(Server.published.version(id, 1)) fails e and e.message == refusal

    strike_cy = Server.moderation.strike(id, 1, listed[1].signer_id)
    expect ann.send(strike_cy) fails e and e.message == refusal
    admin.send(strike_cy)
    admin.send(Server.moderation.set_taken_down(id, false))
    expect names_on(id, 1) == ["Bo"]
  })
}

test "a disabled editor's letter keeps its names and takes more, but can't be marked as sent" {
  play(() => {
    (Street { id, bo, cy, .. }, admin) = (elm_street.frozen(), signed_in("admin"))
    sign_as(bo, id, 1)
    for name in ["Ann", "Bo"] {
      admin.send(Server.people.set_disabled(id_of(admin, name), true))
    }

    wait(1s)
    sign_as(cy, id, 1)
    expect names_on(id, 1) == ["Bo", "Cy"]
    expect admin.send(Server.letters.mark_sent(id, 1)) fails e
      and e.message == "Only this letter's editor can do that."
  })
}

test "the editor's counts leave out a disabled account until it's enabled again" {
  play(() => {
    Street { id, ann, .. } = elm_street.drafted()
    (admin, (ed, ed_id)) = (signed_in("admin"), invited("ed"))
    ed.send(Server.marks.set(id, opening, :fine))
    admin.send(Server.people.set_disabled(ed_id, true))
    expect ann.send(Server.desk.forecast(id)).signers == ["Ann", "Bo"]
    expect ann.send(Server.letters.overview(id)).counted == 4
    admin.send(Server.people.set_disabled(ed_id, false))
    expect ann.send(Server.desk.forecast(id)).signers == ["Ann", "Bo", "ed"]
  })
}

test "staff can't read someone's marks by disabling them and comparing the counts" {
  play(() => {
    (id, admin) = (elm_street.drafted().id, signed_in("admin"))
    before = admin.send(Server.paragraphs.list(id)).map(it => it.support)
    admin.send(Server.people.set_disabled(id_of(admin, "Bo"), true))
    expect admin.send(Server.paragraphs.list(id)).map(it => it.support) == before
  })
}

test "a name can come off a letter that's taken down, before staff put it back" with test_tabs {
  play(() => {
    (Street { id, bo, cy, .. }, admin) = (elm_street.frozen(), signed_in("admin"))
    for signer in [copy bo, cy] { sign_as(signer, id, 1) }
    admin.send(Server.moderation.set_taken_down(id, true))

    // The letter is in no list now, so Bo may have no link to it.
    tab = bo.open_tab("/account")
    expect tab.is_visible("Take my name off") and not tab.received_text().contains("Elm Street")
    tab.click("Take my name off")
    tab.click("Take it off")
    expect not tab.is_visible("Take my name off")
    admin.send(Server.moderation.set_taken_down(id, false))
    expect names_on(id, 1) == ["Cy"]
  })
}
