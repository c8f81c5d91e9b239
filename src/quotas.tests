// What one account can make everyone else load, or wait for.
import server/scenarios
import ./desk
import ./elm_street { Street, humps, propose_more, sign_as }
import ./letters { Heading }
import ./main { play }
import ./marks
import ./paragraphs
import ./suggestions { Change, card_for }

with scenarios

test "one account can start 50 letters and no more, which doesn't stop anyone else" {
  play(() => {
    Street { bo, cy, .. } = elm_street.proposed()
    call = Server.letters.start(Heading { title: "Trees", recipient: "the mayor" })
    for _ in 0..50 { _ = bo.send(call) }
    expect bo.send(call) fails e and e.message.contains("You've started 50 letters")
    expect cy.send(call) succeeds
  })
}

test "an editor can propose 200 paragraphs and no more, even if they set them aside" {
  play(() => {
    Street { id, ann, bo, .. } = elm_street.proposed()
    call = Server.paragraphs.propose(id, "More", "And another thing.")
    for i in 1..200 {
      ann.send(Server.paragraphs.set_aside(id, propose_more(ann, id, i)))
    }

    expect ann.send(call) fails e and e.message.contains("You've proposed 200 paragraphs")
    expect bo.send(call) succeeds
  })
}

test "a letter can have 50 versions and no more, and the last can still be signed" {
  play(() => {
    street = elm_street.drafted()
    for number in 1..=50 {
      expect street.freeze() == number
      street.ann.send(Server.desk.switch(street.id, humps, number % 2 == 1))
    }

    expect street.freeze() fails e and e.message.contains("already has 50 versions")
    expect sign_as(street.bo, street.id, 50) succeeds
  })
}

test "accepting the rest doesn't work through a list of any length" {
  play(() => {
    Street { id, bo, .. } = elm_street.proposed()
    expect bo.send(Server.marks.accept_rest(id, List.filled(10_000, humps))) fails e
      and e.kind is :invalid
  })
}

test "each change that takes a list accepts one as long as a full letter, and no longer" {
  play(() => {
    Street { id, ann, .. } = elm_street.proposed()
    for i in 4..60 { propose_more(ann, id, i) }
    ann.send(Server.marks.set(id, humps, :fine))

    for size in [1, 60, 61, 1_000] {
      numbers = List.filled_by(size, i => i % 60 + 1)
      changes = numbers.map(number => Change { number, topic: "More", is_addition: true })
      for call in [
        Server.suggestions.adopt(id, card_for(changes, likely: 1)),
        Server.marks.accept_rest(id, numbers),
      ] {
        expect ann.post_call(call).status() == if size <= 60 { 200 } else { 400 }
      }
    }
  })
}
