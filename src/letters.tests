import test_tabs { css, open_tab }
import server/scenarios { anonymous }
import ./account { join_by_form, joined }
import ./main { play }

with scenarios

test "a newcomer joins and starts a letter, which needs a title" with test_tabs {
  play(() => {
    tab = open_tab("/")
    tab.click("Join or sign in")
    join_by_form(tab, "ann")
    expect tab.is_visible("Nobody has started a letter yet")

    tab.click("Start a letter")
    tab.type("Title", " ")
    tab.type("Addressed to", "The Town Council")
    tab.click("Start the letter")
    expect tab.is_visible("Enter a title of up to 120 characters.")

    tab.type("Title", "Slow down Elm Street")
    tab.click("Start the letter")
    tab.visit("/letters")
    expect tab.texts(css(".letter-card h2")) == ["Slow down Elm Street"]
    expect tab.is_visible("To The Town Council") and tab.is_visible("Edited by you")
  })
}

test "neighbors see each other's letters, newest first, and visitors don't" with test_tabs {
  play(() => {
    (ann, bo) = (joined("ann"), joined("bo"))
    _ = ann.send(Server.letters.start(Heading { title: "Trees", recipient: "the mayor" }))
    _ = bo.send(Server.letters.start(Heading { title: "Buses", recipient: "the mayor" }))
    tab = bo.open_tab("/letters")
    expect tab.texts(css(".letter-card h2")) == ["Buses", "Trees"]
    expect tab.texts(css(".editor")) == ["Edited by you", "Edited by ann"]
    expect anonymous().send(Server.letters.list()) fails e and e.kind is :signed_out
  })
}
