import server/scenarios { TestClient }
import server/scenarios
import ./account { joined, signed_in }
import ./desk
import ./elm_street { Street, sign_as }
import ./letters
import ./main { play }
import ./marks
import ./paragraphs
import ./people { id_of }

with scenarios

// ¶5 is another wording of ¶2. Bo insists on ¶2, Cy insists on ¶3, Di rejects ¶4, and Ed finds ¶1
// fine. Version 1 is ¶1, ¶2 and ¶4, which Bo signed. Version 2 is ¶5, ¶3 and ¶1, which Cy signed,
// and that's still the draft.
fn frozen_twice() -> Street {
  street = elm_street.with_topics(["Opening", "Humps", "Parking", "Crosswalk"])
  Street { id, ann, bo, cy, di } = street
  _ = cy.send(Server.paragraphs.reword(id, 2, "Build one hump."))
  bo.send(Server.marks.set(id, 2, :essential))
  cy.send(Server.marks.set(id, 3, :essential))
  di.send(Server.marks.set(id, 4, :unacceptable))
  joined("Ed").send(Server.marks.set(id, 1, :fine))
  for number in [1, 2, 4] { ann.send(Server.desk.switch(id, number, true)) }
  sign_as(bo, id, street.freeze())

  ann.send(Server.desk.move(id, 1, none))
  for number in [3, 4, 5] { ann.send(Server.desk.switch(id, number, number != 4)) }
  sign_as(cy, id, street.freeze())
  street
}

fn outlook_for(editor: TestClient, id: Str, number: Int) -> Outlook {
  editor.send(Server.restoring.outlook(id, number))
}

test "the editor is told who going back would gain and lose, by today's marks" {
  play(() => {
    Street { id, ann, bo, di, .. } = frozen_twice()
    first = Outlook {
      number: 1,
      already_matches: false,
      likely: 2,
      gained: ["Bo"],
      lost: ["Cy", "Di"],
    }

    expect outlook_for(ann, id, 1) == first

    di.send(Server.marks.set(id, 4, :fine))
    bo.send(Server.marks.set(id, 5, :essential))
    expect outlook_for(ann, id, 1) == Outlook { ..first, likely: 3, gained: [], lost: ["Cy"] }

    admin = signed_in("admin")
    for name in ["Cy", "Di"] {
      admin.send(Server.people.set_disabled(id_of(admin, name), true))
    }

    expect outlook_for(ann, id, 1) == Outlook { ..first, likely: 2, gained: [], lost: [] }
  })
}

test "a draft matches a version only with just its wordings, in its order" {
  play(() => {
    Street { id, ann, .. } = frozen_twice()

    // Where a paragraph that's left out stands makes no difference.
    ann.send(Server.desk.move(id, 4, 2))
    expect outlook_for(ann, id, 2).already_matches

    ann.send(
      each(
        Server.desk.move(id, 1, 3),
        Server.desk.switch(id, 2, true),
        Server.desk.switch(id, 4, true),
        Server.desk.switch(id, 1, false),
      )
    )
    expect not outlook_for(ann, id, 2).already_matches
  })
}

test "only the editor sees who going back would move, to a version that exists, until it's sent" {
  play(() => {
    Street { id, ann, bo, .. } = frozen_twice()
    for other in [copy bo, signed_in("admin")] {
      expect outlook_for(other, id, 1) fails e
        and e.message == "Only this letter's editor can do that."
    }

    for number in [-1, 0, 3] {
      expect outlook_for(ann, id, number) fails e
        and e.message == "This letter has no version {number}."
    }

    ann.send(Server.letters.mark_sent(id, 2))
    expect outlook_for(ann, id, 1) fails e
      and e.message == "This letter has been sent, so it's closed."
  })
}

test "the editor is told which of a version's wordings have been set aside" {
  play(() => {
    Street { id, ann, .. } = frozen_twice()
    for number in [4, 2] { ann.send(Server.paragraphs.set_aside(id, number)) }
    expect outlook_for(ann, id, 1) fails e
      and e.message.starts_with(
        "Version 1 has wording that's been set aside: ¶2 Humps, ¶4 Crosswalk."
      )
    expect outlook_for(ann, id, 2).already_matches
  })
}
