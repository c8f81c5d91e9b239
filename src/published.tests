import calls { Edit }
import test_tabs { BrowserTab, css, open_tab }
import server/scenarios { anonymous, becomes_true, wait }
import ./account { join_by_form, signed_in }
import ./desk
import ./elm_street { Street, crosswalk, humps, opening, sign_as }
import ./main { play }
import ./marks
import ./people { id_of }
import ./signing { names_on }
import ./letters

with scenarios, test_tabs

test "the editor freezes the draft, and a visitor finds it and reads it" {
  play(() => {
    street = elm_street.drafted()
    words: List<Text> = ["To the council,", "Cars go too fast.", "Paint a crosswalk."]
    (visitor, ann) = (open_tab("/"), street.ann.open_tab("/letters/{street.id}/desk"))
    expect visitor.is_visible("No letter has been published yet.")

    ann.click("Freeze for signing")
    expect ann.texts(css("dialog .wording")) == words
    ann.click("Freeze version 1")
    expect ann.address() == "/read/{street.id}/1"

    visitor.reload()
    visitor.click("Elm Street")
    expect visitor.texts(css(".letter-sheet > .wording")) == words
    visitor.click("Copy link")
    expect visitor.copied()?.ends_with("/read/{street.id}/1") == true
  })
}

test "a reader keeps the words that they opened, and is told of a newer version" {
  play(() => {
    street = elm_street.drafted()
    street.freeze()
    visitor = open_tab("/read/{street.id}/1")
    street.ann.send(Server.desk.switch(street.id, humps, true))
    street.freeze()
    expect becomes_true(10s, () => visitor.is_visible("Read version 2"))
    expect not visitor.is_visible("Build speed humps.")
    visitor.click("Read version 2")
    expect visitor.is_visible("Build speed humps.")
    expect visitor.texts(css(".history a")) == ["Version 2", "Version 1"]
  })
}

test "a visitor joins from the letter, signs it, and takes their name off again" {
  play(() => {
    Street { id, bo, .. } = elm_street.frozen()
    bo.send(Server.signing.sign(id, 1, "Bo", "Crossing guard"))
    tab = open_tab("/read/{id}/1")
    tab.click("Sign in to add your name")
    join_by_form(tab, "Ed")
    tab.type("Street or role (optional)", "Oak Lane")
    tab.set_network(:lost_reply(1))
    tab.click("Sign version 1")
    wait(45s)
    expect tab.texts(css(".signatures :is(h2, span, small)"))
      == ["Signed by 2 neighbors", "Bo", "Crossing guard", "Ed", "Oak Lane"]

    tab.click("Take my name off")
    tab.click("Take it off")
    expect tab.texts(css(".signatures span")) == ["Bo"]
  })
}

test "a signer is told where the version goes against their marks, whatever the draft is now" {
  play(() => {
    Street { id, ann, cy, .. } = elm_street.frozen()
    ann.send(Server.desk.switch(id, humps, true))
    cy.send(Server.marks.set(id, crosswalk, :unacceptable))
    tab = cy.open_tab("/letters/{id}")
    tab.click("Read and sign version 1")
    expect tab.texts(css(".objections li")) == [
      "It has “Crosswalk”, which you marked unacceptable.",
      "It lacks “Humps”, which you marked essential.",
    ]
    tab.click("Sign version 1")
    tab.click("Go to this letter's draft")
    expect tab.is_visible("1 signature, including yours")
  })
}

test "a signature that a freeze overtakes goes on neither version, and its owner is told" {
  play(() => {
    street = elm_street.frozen()
    tab = street.bo.open_tab("/read/{street.id}/1")
    tab.set_network(:late_request(5s))
    tab.click("Sign version 1")
    street.ann.send(Server.desk.switch(street.id, humps, true))
    street.freeze()
    expect becomes_true(15s, () => tab.has_text(css("body"), "You haven't signed, because"))
    wait(10s)  // The page has sent it twice by now, and the slow one has yet to arrive.
    expect names_on(street.id, each(1, 2)).is_empty()
  })
}

test "a signature that a change of name overtakes doesn't publish the new name" {
  play(() => {
    Street { id, bo, .. } = elm_street.frozen()
    tab = bo.open_tab("/read/{id}/1")
    tab.set_network(:late_request(5s))
    tab.click("Sign version 1")
    _ = bo.send(Server.account.rename(Edit.of("Bo", "Bo Larsen")))
    wait(20s)
    expect names_on(id, 1).is_empty()
    expect tab.has_text(css("body"), "You haven't signed, because your name has changed.")

    tab.set_network(:ok)
    tab.click("Sign version 1")
    expect names_on(id, 1) == ["Bo Larsen"]
  })
}

test "every screen counts a new version's signatures from none" {
  play(() => {
    street = elm_street.frozen()
    Street { id, ann, bo, cy, .. } = street
    for signer in [copy ann, copy bo] { sign_as(signer, id, 1) }
    ann.send(Server.desk.switch(id, humps, true))
    sign_as(cy, id, street.freeze())

    tab = bo.open_tab("/")
    expect tab.texts(css(".badge")) == ["1 signature"]
    tab.click("Drafts")
    expect tab.is_visible("Version 2 is ready to sign")
    tab.click("Elm Street")
    expect tab.texts(css(".version-link small")) == ["1 signature"]
    tab.click("Read and sign version 2")
    expect tab.is_visible("You signed version 1. That doesn't carry over to this one.")
    expect tab.texts(css(".signatures span")) == ["Cy"]
    expect tab.texts(css(".history span")) == ["1 signature", "2 signatures"]
  })
}

test "a reader sees what has changed since the version that they signed" {
  play(() => {
    street = elm_street.frozen()
    Street { id, ann, bo, .. } = street
    sign_as(bo, id, 1)
    ann.send(Server.desk.switch(id, opening, false))
    street.freeze()
    ann.send(Server.desk.switch(id, humps, true))
    street.freeze()
    expect open_tab("/read/{id}/3").is_visible("What changed since version 2?")

    tab = bo.open_tab("/read/{id}/3")
    tab.click("What changed since version 1?")
    expect tab.texts(css("dialog del")) == ["Cars go too fast."]
    expect tab.texts(css("dialog ins")) == ["Build speed humps."]
  })
}

test "only the version that went out says that it was sent" {
  play(() => {
    street = elm_street.frozen()
    Street { id, ann, .. } = street
    ann.send(Server.desk.switch(id, humps, true))
    ann.send(Server.letters.mark_sent(id, street.freeze()))
    expect ann.send(Server.letters.mark_sent(id, 1)) fails e
      and e.message.contains("Only the newest")
    for number in [1, 2] {
      expect open_tab("/read/{id}/{number}").has_text(css("main"), "as sent on") == (number == 2)
    }
  })
}

// ## On paper

const sheet = "Open letter · Version 1 · March 1, 2027 Elm Street To the council, Cars go too fast. Paint a crosswalk. Signed by 2 neighbors Bo Di"

// Bo and Di have signed version 1.
fn signed() -> Street {
  street = elm_street.frozen()
  for signer in [copy street.bo, copy street.di] { sign_as(signer, street.id, 1) }
  street
}

// All that's on the paper. A screen's first line is its address.
fn printed(tab: BrowserTab) -> Text {
  tab.set_printing(true)
  words = tab.screen().lines()[1..].join(" ")
  tab.set_printing(false)
  words
}

test "whoever prints the letter gets it and its signatures, and nothing of the site" {
  play(() => {
    Street { id, ann, bo, .. } = signed()
    for reader in [anonymous(), bo, ann] {
      tab = reader.open_tab("/read/{id}/1")
      expect printed(tab) == sheet
      expect tab.is_visible("A Letter We Can Sign") and tab.is_visible("Print")
    }
  })
}

test "nothing that a reader can open on the letter's page gets onto the paper" {
  set_time_limit(2m)
  play(() => {
    street = signed()
    Street { id, ann, bo, di, .. } = street
    ann.send(Server.desk.switch(id, humps, true))
    street.freeze()
    for signer in [copy bo, copy di] { sign_as(signer, id, 2) }
    second =
      sheet.replace("Version 1", "Version 2").replace("crosswalk.", "crosswalk. Build speed humps.")

    for reader in [anonymous(), bo, ann] {
      for (number, words) in [(1, Text(sheet)), (2, second)] {
        tab = reader.open_tab("/read/{id}/{number}")
        tab.resize(if number == 1 { 390 } else { 1280 }, 800)
        for label in tab.texts(css("main button:not(form *)")) {
          tab.click(label)
          expect printed(tab) == words
          tab.press("escape")
        }
      }
    }
  })
}

test "the letter is still printed once its reader's session has ended" {
  play(() => {
    Street { id, cy, .. } = signed()
    (tab, admin) = (cy.open_tab("/read/{id}/1"), signed_in("admin"))
    tab.set_network(:late_request(5s))
    tab.click("Sign version 1")
    admin.send(Server.people.set_disabled(id_of(admin, "Cy"), true))
    wait(20s)
    expect tab.is_visible("Your session has ended.") and printed(tab) == sheet
  })
}
