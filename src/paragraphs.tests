import tasks
import test_tabs { css }
import server/scenarios { anonymous, wait }
import ./elm_street
import ./main { play }

with scenarios

test "a proposal is saved once whatever the network does, and others see it at once"
    with test_tabs {
  play(() => {
    street = elm_street.proposed()
    (bo, cy) = (street.bo.open_tab("/letters"), street.cy.open_tab("/letters/{street.id}"))
    bo.click("Elm Street")
    bo.click("Propose a paragraph")
    bo.type("Short label", "Trees")
    bo.type("Paragraph", "Plant some trees.")
    bo.set_network(each(:lost_request(1), :lost_reply(1), :repeat(5s)))
    bo.click("Propose it")
    wait(45s)
    expect cy.texts(css(".proposal h3"))
      == ["¶1 Opening", "¶2 Crosswalk", "¶3 Humps", "¶4 Parking", "¶5 Trees"]
    expect cy.texts(css("#paragraph-5 :is(.author, .wording)")) == ["by Bo", "Plant some trees."]
    expect not bo.is_visible("Propose it")
  })
}

test "a blank paragraph is refused, and what was typed stays" with test_tabs {
  play(() => {
    street = elm_street.proposed()
    tab = street.bo.open_tab("/letters/{street.id}")
    tab.click("Propose a paragraph")
    tab.type("Short label", "Trees")
    tab.type("Paragraph", " ")
    tab.click("Propose it")
    expect tab.is_visible("Write a paragraph of up to 1,500 characters.")
    expect tab.value("Short label") == "Trees"
  })
}

test "paragraphs that are proposed at the same moment get different numbers" {
  play(() => {
    street = elm_street.proposed()
    authors = [street.bo, street.cy, street.di]
    call = Server.paragraphs.propose(street.id, "Trees", "Plant some trees.")
    expect tasks.map_index(3, i => authors[i].send(call)).sorted() == [5, 6, 7]
  })
}

test "one neighbor can't fill a letter, and a full one takes no more" {
  play(() => {
    street = elm_street.proposed()
    call = Server.paragraphs.propose(street.id, "More", "And another thing.")
    for _ in 0..19 { _ = street.bo.send(call) }
    expect street.bo.send(call) fails e and e.message.contains("one neighbor's share")
    for _ in 0..37 { _ = street.ann.send(call) }
    expect street.cy.send(call) fails e and e.message.contains("already has 60 paragraphs")
  })
}

test "proposing takes an account, and a letter that exists" {
  play(() => {
    street = elm_street.proposed()
    expect anonymous().send(Server.paragraphs.propose(street.id, "Ad", "Buy now.")) fails e
      and e.kind is :signed_out
    expect street.bo.send(Server.paragraphs.propose("nope", "Trees", "Plant some.")) fails e
      and e.message == "There's no such letter."
  })
}
