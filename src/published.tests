import test_tabs { css, open_tab }
import server/scenarios { becomes_true }
import ./desk
import ./elm_street { humps }
import ./main { play }

with scenarios, test_tabs

test "the editor freezes the draft, and a visitor finds it and reads it" {
  play(() => {
    street = elm_street.drafted()
    words: List<Text> = ["To the council,", "Cars go too fast.", "Paint a crosswalk."]
    (visitor, ann) = (open_tab("/"), street.ann.open_tab("/letters/{street.id}/desk"))
    expect visitor.is_visible("No letter has been published yet.")

    ann.click("Freeze for signing")
    expect ann.texts(css("dialog .wording")) == words
    ann.click("Freeze version 1")
    expect ann.address() == "/read/{street.id}/1"

    visitor.reload()
    visitor.click("Elm Street")
    expect visitor.texts(css(".letter-sheet > .wording")) == words
    visitor.click("Copy link")
    expect visitor.copied()?.ends_with("/read/{street.id}/1") == true
  })
}

test "a reader keeps the words that they opened, and is told of a newer version" {
  play(() => {
    street = elm_street.drafted()
    street.freeze()
    visitor = open_tab("/read/{street.id}/1")
    street.ann.send(Server.desk.switch(street.id, humps, true))
    street.freeze()
    expect becomes_true(10s, () => visitor.is_visible("Read version 2"))
    expect not visitor.is_visible("Build speed humps.")
    visitor.click("Read version 2")
    expect visitor.is_visible("Build speed humps.")
    expect visitor.texts(css(".history a")) == ["Version 2", "Version 1"]
  })
}
