import tasks
import test_tabs { css, in_row }
import server/backend { fake_user }
import server/scenarios { anonymous, wait }
import ./desk
import ./elm_street { Street, crosswalk, humps, parking, propose_more }
import ./letters { Heading }
import ./main { play }
import ./suggestions
import ./roll
import ./marks

with scenarios

test "a proposal is saved once whatever the network does, and others see it at once"
    with test_tabs {
  play(() => {
    street = elm_street.proposed()
    (bo, cy) = (street.bo.open_tab("/letters"), street.cy.open_tab("/letters/{street.id}"))
    bo.click("Elm Street")
    bo.click("Propose a paragraph")
    bo.type("Short label", "Trees")
    bo.type("Paragraph", "Plant some trees.")
    bo.set_network(each(:lost_request(1), :lost_reply(1), :repeat(5s)))
    bo.click("Propose it")
    wait(45s)
    expect cy.texts(css(".proposal h3"))
      == ["¶1 Opening", "¶2 Crosswalk", "¶3 Humps", "¶4 Parking", "¶5 Trees"]
    expect cy.texts(css("#paragraph-5 :is(.author, .wording)")) == ["by Bo", "Plant some trees."]
    expect not bo.is_visible("Propose it")
  })
}

test "a blank paragraph is refused, and what was typed stays" with test_tabs {
  play(() => {
    street = elm_street.proposed()
    tab = street.bo.open_tab("/letters/{street.id}")
    tab.click("Propose a paragraph")
    tab.type("Short label", "Trees")
    tab.type("Paragraph", " ")
    tab.click("Propose it")
    expect tab.is_visible("Write a paragraph of up to 1,500 characters.")
    expect tab.value("Short label") == "Trees"
  })
}

test "a label's and a wording's limits count characters, and not bytes" with test_tabs {
  play(() => {
    Street { id, bo, .. } = elm_street.with_topics([])
    tab = bo.open_tab("/letters/{id}")
    tab.click("Propose a paragraph")
    for (label_length, wording_length, answer) in [
      (41, 1_500, "Give it a label of up to 40 characters."),
      (40, 1_501, "Write a paragraph of up to 1,500 characters."),
      (40, 1_500, "Your paragraph is up as ¶1."),
    ] {
      tab.type("Short label", "é".repeat(label_length))
      tab.type("Paragraph", "é".repeat(wording_length))
      tab.click("Propose it")
      expect tab.is_visible(answer)
    }

    expect bo.send(Server.paragraphs.list(id)).map(it => (it.topic, it.wording))
      == [("é".repeat(40), "é".repeat(1_500))]
  })
}

test "paragraphs that are proposed at the same moment get different numbers" {
  play(() => {
    street = elm_street.proposed()
    authors = [street.bo, street.cy, street.di]
    expect tasks.map_index(3, i => propose_more(authors[i], street.id, i)).sorted() == [5, 6, 7]
  })
}

test "one neighbor can't fill a letter, and a full one takes no more" {
  play(() => {
    street = elm_street.proposed()
    call = Server.paragraphs.propose(street.id, "More", "And one last thing.")
    for i in 0..19 { propose_more(street.bo, street.id, i) }
    expect street.bo.send(call) fails e and e.message.contains("one neighbor's share")
    for i in 19..56 { propose_more(street.ann, street.id, i) }
    expect street.cy.send(call) fails e and e.message.contains("already has 60 paragraphs")

    // Setting one aside makes room, and it can't come back once that has been taken.
    street.cy.send(Server.paragraphs.set_aside(street.id, humps))
    expect street.cy.send(call) == 61
    expect street.cy.send(Server.paragraphs.bring_back(street.id, humps)) fails e
      and e.message.contains("already has 60 paragraphs")
  })
}

test "proposing takes an account, and a letter that exists" {
  play(() => {
    street = elm_street.proposed()
    expect anonymous().send(Server.paragraphs.propose(street.id, "Ad", "Buy now.")) fails e
      and e.kind is :signed_out
    expect street.bo.send(Server.paragraphs.propose("nope", "Trees", "Plant some.")) fails e
      and e.message == "There's no such letter."
  })
}

test "other wording starts from the original, and takes none of its marks" with test_tabs {
  play(() => {
    Street { id, ann, bo, .. } = elm_street.drafted()
    tab = bo.open_tab("/letters/{id}")
    tab.click("More for ¶3 Humps")
    tab.click("Propose other wording")
    expect tab.value("Paragraph") == "Build speed humps."
    tab.type("Paragraph", "Build one speed hump.")

    // The form has to stay open while its paragraph moves into the draft.
    ann.send(Server.desk.switch(id, humps, true))
    wait(5s)
    tab.click("Propose it")
    expect tab.texts(in_row("¶5 Humps", css(".counts"))) == ["Essential to 0 · Unacceptable to 0"]
    expect tab.is_visible("Build speed humps.")
  })
}

test "setting a paragraph aside doesn't make likely signers of those who insist on it"
    with test_tabs {
  play(() => {
    Street { id, ann, bo, cy, di } = elm_street.drafted()
    editor = ann.open_tab("/letters/{id}")
    editor.click("More for ¶3 Humps")
    editor.click("Set it aside")
    expect ann.send(Server.desk.forecast(id)).signers == ["Ann", "Bo"]
    expect ann.send(Server.suggestions.advice(id)) == :already_best
    expect ann.send(Server.roll.list(id)).any(entry => entry.to_add == "¶3 Humps (set aside)")
    expect not bo.open_tab("/letters/{id}").received_text().contains("Build speed humps.")

    expect di.open_tab("/letters/{id}").is_visible("Build speed humps.")
    insister = cy.open_tab("/letters/{id}")
    insister.click(in_row("Build speed humps.", "Fine either way"))
    expect insister.is_visible("You count as a likely signer")

    editor.click("More for ¶3 Humps")
    editor.click("Bring it back")
    expect bo.send(Server.paragraphs.list(id))[2].my_mark == :unacceptable
  })
}

test "who may set a paragraph aside, and what can't be done with it then" {
  play(() => {
    Street { id, ann, bo, cy, di } = elm_street.drafted()
    expect bo.send(Server.paragraphs.set_aside(id, humps)) fails e and e.kind is :forbidden
    expect bo.send(Server.paragraphs.set_aside(id, crosswalk)) fails e
      and e.message.contains("cut it first")

    cy.send(Server.paragraphs.set_aside(id, humps))
    for number in [humps, parking] { ann.send(Server.paragraphs.set_aside(id, number)) }
    expect ann.send(Server.paragraphs.bring_back(id, humps)) fails e and e.kind is :forbidden
    expect di.send(Server.paragraphs.bring_back(id, parking)) fails e and e.kind is :forbidden
    expect ann.send(Server.desk.switch(id, humps, true)) fails e and e.message.contains("set aside")
    expect bo.send(Server.marks.set(id, humps, :essential)) fails e
      and e.message.contains("set aside")
  })
}

// ## Copies

test "words that were proposed already are refused, and what was typed stays" with test_tabs {
  play(() => {
    Street { id, ann, cy, .. } = elm_street.with_topics(["Opening"])
    _ = cy.send(Server.paragraphs.propose(id, "Humps", "Build speed humps."))
    proposer = if each(true, false) { copy cy } else { ann }
    tab = proposer.open_tab("/letters/{id}")
    tab.click("Propose a paragraph")
    tab.type("Short label", "Safety")
    tab.type("Paragraph", " Build speed humps. ")
    tab.click("Propose it")
    expect tab.is_visible("¶2 already says exactly this.")
    expect tab.value("Short label") == "Safety" and tab.value("Paragraph") == " Build speed humps. "

    cy.send(Server.paragraphs.set_aside(id, 2))
    tab.click("Propose it")
    expect tab.is_visible("¶2 already says exactly this, and has been set aside.")

    tab.type("Paragraph", "Build one speed hump.")
    tab.click("Propose it")
    expect tab.is_visible("Your paragraph is up as ¶3.")
  })
}

test "a near copy is accepted, and so are the same words on another letter" {
  play(() => {
    Street { id, ann, cy, .. } = elm_street.proposed()
    expect cy.send(Server.paragraphs.propose(id, "Humps", "Build speed humps!")) == 5
    expect cy.send(Server.paragraphs.propose(id, "Humps", "build speed humps.")) == 6
    oak = ann.send(Server.letters.start(Heading { title: "Oak Street", recipient: "the council" }))
    expect cy.send(Server.paragraphs.propose(oak, "Humps", "Build speed humps.")) == 1
  })
}

test "a copy that differs only in a space between its words is accepted" {
  play(() => {
    Street { id, bo, .. } = elm_street.with_topics([])
    expect bo.send(Server.paragraphs.propose(id, "Humps", "Build humps.")) == 1
    expect bo.send(Server.paragraphs.propose(id, "Humps", "Build  humps.")) == 2
  })
}

test "no kind of space at the ends of either wording makes it a new one" {
  play(() => {
    Street { id, bo, cy, .. } = elm_street.proposed()
    _ = bo.send(Server.paragraphs.propose(id, "Trees", "\u{2003}Plant some trees.\n"))
    for space in ["", " ", "\t", "\r\n", "\u{b}", "\u{a0}", "\u{3000}"] {
      expect cy.send(
        Server.paragraphs.propose(id, "Shade", "{space}Plant some trees.{space}")
      ) fails e and e.message == "¶5 already says exactly this."
    }
  })
}

test "a refused copy uses none of its proposer's share" {
  play(() => {
    Street { id, bo, .. } = elm_street.proposed()
    for i in 1..20 {
      expect bo.post_call(Server.paragraphs.propose(id, "Humps", "Build speed humps.")).status()
        == 400
      expect propose_more(bo, id, i) == parking + i
    }
  })
}

test "of those who propose the same words at the same moment, just one succeeds" {
  play(() => {
    simulate(only: [], () => {
      Street { id, bo, cy, di, .. } = elm_street.proposed()
      authors = [bo, cy, di]
      call = Server.paragraphs.propose(id, "Trees", "Plant some trees.")
      expect tasks.map_index(3, i => authors[i].post_call(call).status()).sorted()
        == [200, 400, 400]
    })
  })
}

test "of copies that an earlier release saved, a refusal names one that's on offer" {
  var db = elm_street.saved_letter(["Slow down.", "Slow down."])
  ann = fake_user("ann")
  set_aside(ann, edit db, "elm", 1)
  expect propose(ann, edit db, "elm", "Safety", "Slow down.") fails calls.CallError(e)
    and e.message == "¶2 already says exactly this."
}

// ## Other wordings

test "another wording has the same topic, its own number and author, and no marks" {
  play(() => {
    Street { id, bo, di, .. } = elm_street.drafted()
    expect di.send(Server.paragraphs.reword(id, crosswalk, "Raise a crosswalk.")) == 5
    added = bo.send(Server.paragraphs.list(id)).first_where(it => it.number == 5)
      else panic("it's missing")
    expect (added.topic, added.wording, added.author) == ("Crosswalk", "Raise a crosswalk.", "Di")
    expect added.place == :left_out and added.my_mark is none and added.support.essential == 0
  })
}

test "another wording can't be a copy, or come from one that's set aside or missing" {
  play(() => {
    Street { id, bo, cy, .. } = elm_street.proposed()
    expect bo.send(Server.paragraphs.reword(id, humps, " Paint a crosswalk.")) fails e
      and e.message == "¶2 already says exactly this."
    expect bo.send(Server.paragraphs.reword(id, 5, "Build one hump.")) fails e
      and e.kind is :not_found

    one_hump = bo.send(Server.paragraphs.reword(id, humps, "Build one hump."))
    cy.send(Server.paragraphs.set_aside(id, humps))
    expect bo.send(Server.paragraphs.reword(id, humps, "Build two humps.")) fails e
      and e.message == "¶3 has been set aside, so it can't be reworded."
    expect bo.send(Server.paragraphs.reword(id, one_hump, "Build two humps.")) == 6
  })
}

test "each wording counts toward a neighbor's share and a full letter, and a sent one takes none" {
  play(() => {
    Street { id, ann, bo, cy, .. } = elm_street.frozen()
    call = Server.paragraphs.reword(id, humps, "Build one last hump.")
    for i in 0..19 {
      _ = bo.send(Server.paragraphs.reword(id, humps, "Build {i} humps."))
    }

    expect bo.send(call) fails e and e.message.contains("one neighbor's share")
    expect propose_more(bo, id, 0) fails e and e.message.contains("one neighbor's share")

    ann.send(Server.letters.mark_sent(id, 1))
    expect cy.send(call) fails e and e.message == "This letter has been sent, so it's closed."
    ann.send(Server.letters.reopen(id))

    for i in 19..56 {
      _ = ann.send(Server.paragraphs.reword(id, humps, "Build {i} humps."))
    }

    expect cy.send(call) fails e and e.message.contains("already has 60 paragraphs")
    expect propose_more(cy, id, 0) fails e and e.message.contains("already has 60 paragraphs")
  })
}

test "the form for another wording always starts with the words that it was opened from"
    with test_tabs {
  play(() => {
    Street { id, bo, .. } = elm_street.proposed()
    tab = bo.open_tab("/letters/{id}")
    tab.click("More for ¶3 Humps")
    tab.click("Propose other wording")
    tab.type("Paragraph", "Build one hump.")
    if each(false, true) { tab.reload() } else { tab.click("Cancel") }
    tab.click("More for ¶4 Parking")
    tab.click("Propose other wording")
    expect tab.value("Paragraph") == "Remove the parking."
  })
}

test "a wording that's set aside isn't offered for rewording, and an open form is refused"
    with test_tabs {
  play(() => {
    Street { id, ann, di, .. } = elm_street.drafted()
    tab = di.open_tab("/letters/{id}")
    tab.click("More for ¶3 Humps")
    tab.click("Propose other wording")
    tab.type("Paragraph", "Build one hump.")
    ann.send(Server.paragraphs.set_aside(id, humps))
    tab.click("Propose it")
    expect tab.is_visible("¶3 has been set aside, so it can't be reworded.")
    expect tab.value("Paragraph") == "Build one hump."
    tab.click("Cancel")
    expect tab.is_visible("Build speed humps.") and not tab.is_visible("More for ¶3 Humps")

    editor = ann.open_tab("/letters/{id}")
    editor.click("More for ¶3 Humps")
    expect editor.texts(css("[role=menuitem]")) == ["Bring it back"]
  })
}
