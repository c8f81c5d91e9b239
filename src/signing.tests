import tasks
import test_tabs { css }
import server/backend { fake_user }
import server/scenarios { TestClient, anonymous, kill, start, wait }
import ./account { signed_in }
import ./desk
import ./elm_street { Street, humps, sign_as }
import ./letters
import ./main { play }
import ./marks
import ./moderation
import ./paragraphs
import ./published

with scenarios

pub fn names_on(id: Str, number: Int) -> List<Text> {
  anonymous().send(Server.published.version(id, number)).signers.map(signer => signer.name)
}

test "a version has the names of those who signed it, and not of those who were likely to" {
  play(() => {
    Street { id, bo, di, .. } = elm_street.frozen()
    expect names_on(id, 1).is_empty()
    for signer in [copy di, copy bo] {
      sign_as(signer, id, 1)
      wait(1s)
    }

    expect sign_as(bo, id, 1) fails e and e.message == "You've already signed this version."
    expect anonymous().send(Server.signing.sign(id, 1, "Bo", "")) fails e and e.kind is :signed_out
    kill()
    start([])
    expect names_on(id, 1) == ["Di", "Bo"]
  })
}

test "signatures never carry over, even to a version with the same words" {
  play(() => {
    street = elm_street.frozen()
    Street { id, ann, bo, cy, .. } = street
    sign_as(bo, id, 1)
    expect sign_as(bo, id, 2) fails e and e.kind is :not_found
    for has_humps in [true, false] {
      ann.send(Server.desk.switch(id, humps, has_humps))
      expect names_on(id, street.freeze()).is_empty()
    }

    sign_as(cy, id, 3)
    expect names_on(id, 1) == ["Bo"] and names_on(id, 3) == ["Cy"]
    expect sign_as(cy, id, 1) fails e and e.message.contains("a newer version")
  })
}

test "taking your name off one version leaves other names and other versions alone" {
  play(() => {
    street = elm_street.frozen()
    Street { id, ann, bo, .. } = street
    for signer in [copy ann, copy bo] { sign_as(signer, id, 1) }
    ann.send(Server.desk.switch(id, humps, true))
    sign_as(bo, id, street.freeze())
    bo.send(Server.signing.withdraw(id, 1))
    expect names_on(id, 1) == ["Ann"] and names_on(id, 2) == ["Bo"]
  })
}

test "a version that was replaced or sent has no form to sign, but a name can come off"
    with test_tabs {
  play(() => {
    street = elm_street.frozen()
    Street { id, ann, bo, .. } = street
    sign_as(bo, id, 1)
    ann.send(Server.desk.switch(id, humps, true))
    if each(true, false) { street.freeze() } else { ann.send(Server.letters.mark_sent(id, 1)) }

    tab = bo.open_tab("/read/{id}/1")
    tab.click("Take my name off")
    tab.click("Take it off")
    expect names_on(id, 1).is_empty()
    expect tab.is_visible("This version takes no more signatures.")
  })
}

test "whatever has become of a letter, a name comes off at the address where it was signed"
    with test_tabs {
  play(() => {
    street = elm_street.frozen()
    (Street { id, ann, bo, cy, .. }, admin) = (copy street, signed_in("admin"))
    for signer in [copy bo, cy] { sign_as(signer, id, 1) }
    ann.send(Server.desk.switch(id, humps, true))
    newest = if each(false, true) { street.freeze() } else { 1 }
    if each(false, true) { ann.send(Server.letters.mark_sent(id, newest)) }
    admin.send(Server.moderation.set_taken_down(id, each(false, true)))

    tab = bo.open_tab("/read/{id}/1")
    expect tab.is_visible("Take my name off")
    tab.click("Take my name off")
    tab.click("Take it off")
    admin.send(Server.moderation.set_taken_down(id, false))
    expect names_on(id, 1) == ["Cy"]
  })
}

test "neighbors who sign at the same moment each appear once" {
  play(() => {
    simulate(only: [], () => {
      Street { id, bo, cy, di, .. } = elm_street.frozen()
      (signers, names) = ([copy bo, cy, di, copy bo], ["Bo", "Cy", "Di", "Bo"])
      _ = tasks.map_index(4, i => signers[i].post_call(Server.signing.sign(id, 1, names[i], "")))
      expect names_on(id, 1).sorted() == ["Bo", "Cy", "Di"]
    })
  })
}

test "a signature is saved once, even if the server crashes or its disk fails" {
  play(() => {
    Street { id, bo, .. } = elm_street.frozen()
    same_call = bo.with_header("idempotency-key", "signing")
    _ = simulate(() => same_call.post_call(Server.signing.sign(id, 1, "Bo", "")))
    same_call.send(Server.signing.sign(id, 1, "Bo", ""))
    expect names_on(id, 1) == ["Bo"]
  })
}

test "a new name is used from then on, and changes no signature" with test_tabs {
  play(() => {
    street = elm_street.frozen()
    Street { id, ann, bo, .. } = street
    sign_as(bo, id, 1)
    tab = bo.open_tab("/account")
    tab.type("The name you sign with", "Bo Larsen")
    tab.click("Save name")
    ann.send(Server.desk.switch(id, humps, true))
    sign_as(bo, id, street.freeze())
    expect names_on(id, 1) == ["Bo"] and names_on(id, 2) == ["Bo Larsen"]
  })
}

// ## The warning before signing

// Version 1 has ¶4, ¶1 and ¶3, in that order. Bo finds ¶1 fine, and rejects ¶2.
fn partly_answered() -> Street {
  street = elm_street.with_topics(["Opening", "Humps", "Safety", "Parking"])
  Street { id, ann, bo, .. } = street
  bo.send(Server.marks.set(id, 1, :fine))
  bo.send(Server.marks.set(id, 2, :unacceptable))
  for number in [1, 3, 4] { ann.send(Server.desk.switch(id, number, true)) }
  ann.send(Server.desk.move(id, 4, 1))
  street.freeze()
  street
}

test "someone who has marked a letter is told what they haven't answered, and may still sign"
    with test_tabs {
  play(() => {
    Street { id, bo, di, .. } = partly_answered()
    (marker, stranger) = (bo.open_tab("/read/{id}/1"), di.open_tab("/read/{id}/1"))
    expect marker.texts(css("form .alert")) == ["You haven't answered “Parking” and “Safety”."]
    expect stranger.is_visible("Sign version 1") and stranger.count(css("form .alert")) == 0
    marker.click("Sign version 1")
    expect names_on(id, 1) == ["Bo"]
  })
}

test "the warning follows the signer's marks, and not the draft" with test_tabs {
  play(() => {
    Street { id, ann, bo, .. } = partly_answered()
    ann.send(Server.desk.switch(id, 4, false))
    trees = ann.send(Server.paragraphs.propose(id, "Trees", "Plant some trees."))
    ann.send(Server.desk.switch(id, trees, true))
    if each(false, true) {
      ann.send(Server.desk.move(id, 4, none))
      ann.send(Server.paragraphs.set_aside(id, 4))
    }

    tab = bo.open_tab("/read/{id}/1")
    expect tab.texts(css("form .alert")) == ["You haven't answered “Parking” and “Safety”."]

    bo.send(Server.marks.set(id, 3, :unacceptable))
    wait(10s)
    expect tab.texts(css("form .alert"))
      == ["It has “Safety”, which you marked unacceptable.", "You haven't answered “Parking”."]

    bo.send(Server.marks.clear(id))
    wait(10s)
    expect tab.count(css("form .alert")) == 0
  })
}

pub fn warnings_to(reader: TestClient, id: Str) -> List<Text> {
  reader.open_tab("/read/{id}/1").texts(css("form :is(.alert li, p.alert)"))
}

test "someone who insists on several wordings is warned once, and only if it has none of them"
    with test_tabs {
  play(() => {
    street = elm_street.with_topics(["Humps", "Parking"])
    Street { id, ann, bo, cy, di } = street
    _ = cy.send(Server.paragraphs.reword(id, 1, "Build one hump."))
    _ = cy.send(Server.paragraphs.reword(id, 1, "Build two humps."))
    _ = cy.send(Server.paragraphs.reword(id, 2, "Remove some parking."))
    for number in [1, 2, 3, 5] { bo.send(Server.marks.set(id, number, :essential)) }
    for number in [1, 4] { cy.send(Server.marks.set(id, number, :essential)) }
    di.send(Server.marks.set(id, 3, :essential))
    di.send(Server.marks.set(id, 4, :unacceptable))
    ann.send(Server.desk.switch(id, 4, true))
    street.freeze()

    reworded = "“Humps” is worded differently from what you marked essential."
    expect warnings_to(bo, id) == [
      reworded,
      "It lacks “Parking”, which you marked essential.",
      "You haven't answered “Humps”.",
    ]
    expect warnings_to(cy, id).is_empty()
    expect warnings_to(di, id) == [reworded, "It has “Humps”, which you marked unacceptable."]
  })
}

// What Bo hasn't answered, of a version that an earlier release saved with these numbers and words.
// ¶3 is a copy of ¶1, and he has marked only ¶5.
fn unanswered_in(saved_numbers: [Int], wordings: List<Text>) -> List<Int> {
  var db = elm_street.saved_letter(["A", "B", "A", "C", "D"])
  elm_street.save_version(edit db, saved_numbers, wordings)
  bo = fake_user("bo")
  db.names.insert(bo.id, "Bo")
  marks.set(bo, edit db, "elm", 5, :fine)
  position = my_position(bo, db, "elm", 1) else panic("he's signed in")
  position.unanswered.map(it => it.number)
}

test "the warning has a version's order, even with copies, or numbers that were saved out of order" {
  expect unanswered_in([3, 2, 1], ["A", "B", "A"]) == [3, 2, 1]
  expect unanswered_in([1, 2, 5, 4], ["C", "D", "A", "B"]) == [4, 1, 2]
  expect unanswered_in([1, 3, 2], ["A", "B", "A"]) == [1, 2, 3]
}
