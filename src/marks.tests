import tasks
import test_tabs { css, in_row }
import server/scenarios { TestClient, becomes_true, wait }
import ./elm_street { Street, crosswalk, humps, opening, parking }
import ./letters
import ./main { play }
import ./paragraphs
import ./desk

with scenarios

fn marks_of(neighbor: TestClient, id: Str) -> List<Mark?> {
  neighbor.send(Server.paragraphs.list(id)).map(proposal => proposal.my_mark)
}

test "a neighbor marks paragraphs, changes their mind, and has one mark on each" with test_tabs {
  play(() => {
    street = elm_street.proposed()
    tab = street.bo.open_tab("/letters/{street.id}")
    tab.click(in_row("¶2 Crosswalk", "Essential"))
    tab.click(in_row("¶3 Humps", "Essential"))
    tab.click(in_row("¶3 Humps", "Unacceptable"))
    tab.reload()
    expect tab.texts(css("[aria-pressed=true]")) == ["Essential", "Unacceptable"]
    expect tab.count(css(".badge", text: "Not answered")) == 2
    expect marks_of(street.bo, street.id) == [none, :essential, :unacceptable, none]
    expect marks_of(street.cy, street.id) == [none, none, none, none]
  })
}

test "a mark shows at once, and goes back if it can't be saved" with test_tabs {
  play(() => {
    street = elm_street.proposed()
    tab = street.bo.open_tab("/letters/{street.id}")
    tab.set_network(:offline)
    tab.click(in_row("¶3 Humps", "Unacceptable"))
    expect tab.texts(css("[aria-pressed=true]")) == ["Unacceptable"]
    wait(1m)
    expect tab.count(css("[aria-pressed=true]")) == 0
    expect tab.has_text(css("body"), "The server can't be reached")
  })
}

test "the last mark that's chosen stands, even if an earlier one is slow" with test_tabs {
  play(() => {
    street = elm_street.proposed()
    tab = street.bo.open_tab("/letters/{street.id}")
    tab.set_network(:late_request(5s))
    tab.click(in_row("¶1 Opening", "Essential"))
    tab.click(in_row("¶1 Opening", "Unacceptable"))
    wait(20s)
    expect marks_of(street.bo, street.id)[0] == :unacceptable
  })
}

test "marks that are made at once from several devices are all kept" {
  play(() => {
    street = elm_street.proposed()
    _ = tasks.map_index(4, i => street.bo.send(Server.marks.set(street.id, i + 1, :essential)))
    expect marks_of(street.bo, street.id) == [:essential, :essential, :essential, :essential]
  })
}

test "accepting the rest replaces no mark, and skips what wasn't shown" {
  play(() => {
    street = elm_street.proposed()
    street.bo.send(Server.marks.set(street.id, humps, :unacceptable))
    street.bo.send(Server.marks.accept_rest(street.id, [opening, crosswalk, humps]))
    expect marks_of(street.bo, street.id) == [:fine, :fine, :unacceptable, none]
  })
}

test "accepting the rest skips a wording that awaits an answer, even from an old screen" {
  play(() => {
    Street { id, bo, cy, .. } = elm_street.proposed()
    _ = cy.send(Server.paragraphs.reword(id, humps, "Build one hump."))
    _ = cy.send(Server.paragraphs.reword(id, parking, "Remove some parking."))
    shown = bo.send(Server.letters.overview(id)).unanswered
    mark = each(Mark.essential, Mark.unacceptable)
    bo.send(Server.marks.set(id, humps, mark))
    bo.send(Server.marks.set(id, parking, :fine))
    bo.send(Server.marks.accept_rest(id, shown))
    expect marks_of(bo, id) == [:fine, :fine, mark, none, :fine, :fine]
  })
}

test "a paragraph that hasn't been proposed can't be marked" {
  play(() => {
    street = elm_street.proposed()
    call = each(
      Server.marks.set(street.id, 5, :essential),
      Server.marks.accept_rest(street.id, [parking, 5]),
    )
    expect street.bo.send(call) fails e and e.message == "This letter has no such paragraph."
  })
}

// ## What the marks add up to

test "a neighbor sees each paragraph's counts, in and out of the draft" with test_tabs {
  play(() => {
    Street { id, bo, .. } = elm_street.drafted()
    tab = bo.open_tab("/letters")
    expect tab.texts(css(".letter-card .badge")) == ["2 of 4 would sign", "2 for you to answer"]
    tab.click("Elm Street")
    expect tab.texts(css(".left-out h3")) == ["¶3 Humps", "¶4 Parking"]
    expect tab.texts(css(".counts")) == [
      "Essential to 1 · Unacceptable to 0",
      "Essential to 1 · Unacceptable to 0",
      "Essential to 2 · Unacceptable to 1",
      "Essential to 1 · Unacceptable to 0",
    ]
    expect tab.texts(css(".swing span")) == ["−1", "0", "−1", "0", "−1", "+1", "0", "0"]
    expect tab.texts(css(".left-out .forecast small")) == ["Signers if added", "Signers if added"]

    tab.click("The rest are fine")
    expect marks_of(bo, id) == [:fine, :essential, :unacceptable, :fine]
  })
}

test "a neighbor is told what keeps them from signing, as the draft changes" with test_tabs {
  play(() => {
    Street { id, ann, di, .. } = elm_street.drafted()
    tab = di.open_tab("/letters/{id}")
    tab.click(in_row("¶2 Crosswalk", "Unacceptable"))
    expect tab.is_visible("You wouldn't sign this draft")
    expect tab.texts(css(".obstacles li"))
      == ["It has ¶2 Crosswalk", "It lacks ¶3 Humps", "It lacks ¶4 Parking"]

    for number in [crosswalk, humps, parking] {
      ann.send(Server.desk.switch(id, number, number != crosswalk))
    }

    expect becomes_true(10s, () => tab.is_visible("You count as a likely signer"))
    expect tab.texts(css(".tally strong")) == ["3 of 4"]
  })
}

test "clearing your marks takes you out of the count" with test_tabs {
  play(() => {
    Street { id, bo, .. } = elm_street.drafted()
    tab = bo.open_tab("/letters/{id}")
    tab.click("Stop counting me")
    tab.click("Clear my marks")
    expect tab.is_visible("You aren't counted yet")
      and tab.texts(css(".tally strong")) == ["1 of 3"]
  })
}

// ## Other wordings

test "a paragraph's wordings are shown together, under the one in the draft or else the earliest"
    with test_tabs {
  play(() => {
    Street { id, ann, bo, di, .. } = elm_street.reworded()
    _ = di.send(Server.paragraphs.reword(id, 4, "Build two speed humps."))
    tab = bo.open_tab("/letters/{id}")
    expect tab.texts(css(".proposal h3"))
      == ["¶1 Opening", "¶2 Humps", "¶4 Humps", "¶5 Humps", "¶3 Parking"]
    expect tab.texts(css("#paragraph-4 :is(del, ins)")) == ["sped", "speed"]
    expect tab.texts(css(".any-will-do"))
      == ["If you mark several wordings of this paragraph essential, any one of those will do."]

    ann.send(Server.desk.switch(id, 4, true))
    tab.reload()
    expect tab.texts(css(".other h3")) == ["¶2 Humps", "¶5 Humps"]
    expect tab.texts(css("#paragraph-5 :is(del, ins)")).map(it => it.trim()) == ["two"]
    expect tab.texts(css(".forecast small"))[1..4]
      == ["Signers if cut", "Signers if swapped in", "Signers if swapped in"]

    ann.send(Server.desk.switch(id, 4, false))
    tab.reload()
    expect tab.texts(css(".left-out h3")) == ["¶2 Humps", "¶4 Humps", "¶5 Humps"]
    expect tab.texts(css(".other .forecast small")) == ["Signers if added", "Signers if added"]

    ann.send(Server.paragraphs.set_aside(id, 2))
    tab.reload()
    expect tab.texts(css(".left-out h3")) == ["¶4 Humps", "¶5 Humps", "¶2 Humps"]
    expect tab.texts(css(".other h3")) == ["¶5 Humps"]
  })
}

test "a wording that has little in common with the lead still shows just the words that differ"
    with test_tabs {
  play(() => {
    Street { id, bo, .. } = elm_street.with_typo()
    _ = bo.send(
      Server.paragraphs.reword(id, 2, "Build a raised crossing by the school, and no humps.")
    )
    expect bo.open_tab("/letters/{id}").texts(css("#paragraph-4 :is(del, ins)"))
      == ["sped", "a raised crossing by the school, and no"]
  })
}

test "another wording can be read plainly on a phone, even once the letter is sent" with test_tabs {
  play(() => {
    street = elm_street.reworded()
    if each(false, true) {
      street.ann.send(Server.letters.mark_sent(street.id, street.freeze()))
    }

    tab = street.bo.open_tab("/letters/{street.id}")
    tab.resize(390, 800)
    expect not tab.is_visible("Build speed humps.")
    tab.click("Read it plainly")
    expect tab.is_visible("Build speed humps.") and not tab.overflows_horizontally(css("html"))
  })
}

test "a neighbor's page points out each wording on offer that awaits their answer" with test_tabs {
  play(() => {
    Street { id, cy, di, .. } = elm_street.reworded()
    _ = di.send(Server.paragraphs.reword(id, 4, "Build one hump."))
    tab = di.open_tab("/letters/{id}")
    expect tab.texts(css(".awaiting li")) == ["¶4 Humps", "¶5 Humps"]
    expect tab.count(css(".badge", text: "Awaits your answer")) == 2
    expect tab.is_visible("2 more not answered")

    di.send(Server.paragraphs.set_aside(id, 5))
    tab.click("The rest are fine")
    expect tab.texts(css(".awaiting li")) == ["¶4 Humps"]
      and not tab.is_visible("The rest are fine")
    expect tab.count(css(".badge", text: "Awaits your answer")) == 1

    tab.click(css("#paragraph-4 .fine"))
    expect tab.count(css(".awaiting")) == 0
    expect cy.open_tab("/letters/{id}").texts(css(".awaiting li")) == ["¶4 Humps"]
  })
}

test "a neighbor's standing names a wording once when it's in the draft and awaits their answer"
    with test_tabs {
  play(() => {
    Street { id, ann, cy, di, .. } = elm_street.reworded()
    ann.send(Server.desk.switch(id, 4, true))
    tab = di.open_tab("/letters/{id}")
    expect tab.texts(css("aside li")) == ["It awaits your answer on ¶4 Humps"]
    expect tab.count(css(".awaiting")) == 0 and tab.is_visible("2 more not answered")

    _ = cy.send(Server.paragraphs.reword(id, 4, "Build one hump."))
    tab.reload()
    expect tab.texts(css("aside li")) == ["It awaits your answer on ¶4 Humps", "¶5 Humps"]

    // Answering the draft's wording is enough, even once the one that she rejected is set aside.
    ann.send(Server.paragraphs.set_aside(id, 2))
    tab.click(css("#paragraph-4 .fine"))
    expect tab.is_visible("You count as a likely signer")
    expect tab.texts(css("aside li")) == ["¶5 Humps"]
  })
}

// ## What neighbors are promised

const promise = "Only the editor sees which marks are yours."
const caveat = "But every neighbor sees the counts change, and so may be able to guess."

test "a neighbor reads that others may guess their marks, before they make any" with test_tabs {
  play(() => {
    Street { id, di, .. } = elm_street.proposed()
    tab = di.open_tab("/letters/{id}")
    expect tab.is_visible("You aren't counted yet")
      and tab.has_text(css("aside"), "{promise} {caveat}")
  })
}

test "none of a letter's screens makes the promise without its caveat, to anyone" with test_tabs {
  set_time_limit(2m)
  play(() => {
    Street { id, ann, bo, cy, di } = elm_street.frozen()
    di.send(Server.marks.clear(id))
    if each(false, true) { ann.send(Server.letters.mark_sent(id, 1)) }

    // They are the editor, a likely signer, a holdout and someone who isn't counted.
    for reader in [ann, bo, cy, di] {
      tab = reader.open_tab("/letters/{id}")
      expect tab.has_text(css("aside"), "{promise} {caveat}")
      for address in ["/letters", "/letters/{id}", "/letters/{id}/desk", "/read/{id}/1"] {
        tab.visit(address)
        expect not tab.screen().replace("{promise} {caveat}", "").contains("marks are yours")
      }
    }
  })
}
