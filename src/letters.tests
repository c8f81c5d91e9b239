import test_tabs { BrowserTab, css, in_row, open_tab }
import server/scenarios { anonymous }
import ./account { join_by_form, joined }
import ./elm_street { Street, humps, sign_as }
import ./main { play }
import ./signing
import ./marks
import ./desk
import ./paragraphs

with scenarios

test "a newcomer joins and starts a letter, which needs a title" with test_tabs {
  play(() => {
    tab = open_tab("/")
    tab.click("Join or sign in")
    join_by_form(tab, "ann")
    expect tab.is_visible("Nobody has started a letter yet")

    tab.click("Start a letter")
    tab.type("Title", " ")
    tab.type("Addressed to", "The Town Council")
    tab.click("Start the letter")
    expect tab.is_visible("Enter a title of up to 120 characters.")

    tab.type("Title", "Slow down Elm Street")
    tab.click("Start the letter")
    tab.visit("/letters")
    expect tab.texts(css(".letter-card h2")) == ["Slow down Elm Street"]
    expect tab.is_visible("To The Town Council") and tab.is_visible("Edited by you")
  })
}

test "neighbors see each other's letters, newest first, and visitors don't" with test_tabs {
  play(() => {
    (ann, bo) = (joined("ann"), joined("bo"))
    _ = ann.send(Server.letters.start(Heading { title: "Trees", recipient: "the mayor" }))
    _ = bo.send(Server.letters.start(Heading { title: "Buses", recipient: "the mayor" }))
    tab = bo.open_tab("/letters")
    expect tab.texts(css(".letter-card h2")) == ["Buses", "Trees"]
    expect tab.texts(css(".editor")) == ["Edited by you", "Edited by ann"]
    expect anonymous().send(Server.letters.list()) fails e and e.kind is :signed_out
  })
}

test "a new title doesn't reach a version that's already frozen" with test_tabs {
  play(() => {
    Street { id, ann, bo, .. } = elm_street.frozen()
    tab = ann.open_tab("/letters/{id}")
    tab.click("Manage")
    tab.click("Edit the title and note")
    tab.type("Title", "Close Elm Street")
    tab.click("Save")
    expect tab.texts(css("h1")) == ["Close Elm Street"]
    expect open_tab("/read/{id}/1").texts(css("h1")) == ["Elm Street"]

    heading = bo.send(Server.letters.overview(id)).heading
    change = Edit.of(heading, Heading { ..heading, title: "Mine now" })
    expect bo.send(Server.letters.edit_heading(id, change)) fails e and e.kind is :forbidden
  })
}

test "the editor marks a letter as sent, and can reopen it" with test_tabs {
  play(() => {
    Street { id, ann, bo, .. } = elm_street.frozen()
    tab = ann.open_tab("/letters/{id}")
    tab.click("Manage")
    tab.click("Mark version 1 as sent")
    tab.click("Mark as sent")
    expect tab.is_disabled(in_row("¶3 Humps", "Essential"))
    reader = bo.open_tab("/read/{id}/1")
    expect reader.is_visible("The editor marked this letter as sent on March 1, 2027.")
    expect not reader.is_visible("Sign version 1")

    tab.click("Manage")
    tab.click("Reopen the letter")
    sign_as(bo, id, 1)
  })
}

test "reopening erases that a version was sent, and a new title makes another where a note can't"
    with test_tabs {
  play(() => {
    street = elm_street.frozen()
    Street { id, ann, bo, .. } = street
    sign_as(bo, id, 1)
    ann.send(Server.letters.mark_sent(id, 1))
    expect open_tab("/read/{id}/1").has_text(css("main"), "as sent on")
    ann.send(Server.letters.reopen(id))
    expect not open_tab("/read/{id}/1").has_text(css("main"), "as sent on")

    heading = ann.send(Server.letters.overview(id)).heading
    noted = Heading { ..heading, background: "By Friday." }
    _ = ann.send(Server.letters.edit_heading(id, Edit.of(heading, noted)))
    expect street.freeze() fails e and e.message == "Version 1 already says exactly this."

    retitled = Heading { ..noted, title: "Safer streets" }
    _ = ann.send(Server.letters.edit_heading(id, Edit.of(noted, retitled)))
    expect street.freeze() == 2
    expect signing.names_on(id, 2).is_empty() and signing.names_on(id, 1) == ["Bo"]
  })
}

test "a sent letter refuses changes and signatures, but a name can still come off" {
  play(() => {
    Street { id, ann, bo, cy, .. } = elm_street.frozen()
    sign_as(cy, id, 1)
    expect bo.send(Server.letters.mark_sent(id, 1)) fails e and e.kind is :forbidden
    expect ann.send(Server.letters.mark_sent(id, 2)) fails e
      and e.message.contains("Only the newest")
    ann.send(Server.letters.mark_sent(id, 1))

    for call in [
      Server.signing.sign(id, 1, "Ann", ""),
      Server.marks.set(id, humps, :fine),
      Server.desk.switch(id, humps, true),
    ] {
      expect ann.send(call) fails e and e.message.contains("has been sent")
    }

    expect bo.send(Server.paragraphs.propose(id, "Trees", "Plant some.")) fails e
      and e.message.contains("has been sent")
    expect bo.send(Server.letters.reopen(id)) fails e and e.kind is :forbidden
    cy.send(Server.signing.withdraw(id, 1))
    expect signing.names_on(id, 1).is_empty()
  })
}

test "a neighbor who is sent a letter's link joins, and lands on that letter" with test_tabs {
  play(() => {
    Street { id, ann, .. } = elm_street.proposed()
    sender = ann.open_tab("/letters/{id}")
    sender.click("Copy a link for a neighbor")
    expect sender.copied()?.ends_with("/letters/{id}") == true

    newcomer = open_tab("/letters/{id}")
    join_by_form(newcomer, "Ed")
    expect newcomer.texts(css("h1")) == ["Elm Street"]
    expect newcomer.is_visible("Nobody has marked a paragraph yet.")
  })
}

test "a click outside a form loses nothing that was typed in it, and Cancel closes it"
    with test_tabs {
  set_time_limit(2m)
  play(() => {
    Street { id, ann, .. } = elm_street.frozen()
    tab = ann.open_tab("/letters/{id}")
    expect_typing_kept(tab, ["Propose a paragraph"], "Paragraph")
    expect_typing_kept(tab, ["Manage", "Edit the title and note"], "Title")
    expect_typing_kept(tab, ["Drafts", "Start a letter"], "Title")
    expect_typing_kept(
      open_tab("/read/{id}/1"),
      ["Sign in to add your name", "Create an account"],
      "Name",
    )
  })
}

fn expect_typing_kept(tab: BrowserTab, clicks: [Str], field: Str) {
  for target in clicks { tab.click(target) }
  tab.type(field, "Some words")
  tab.point_at(css("dialog[open]"), -40.0, 30.0)
  tab.pointer_down()
  tab.pointer_up()
  expect tab.count(css("dialog[open]")) == 1 and tab.value(field) == "Some words"
  tab.click("Cancel")
  expect tab.count(css("dialog[open]")) == 0
}
