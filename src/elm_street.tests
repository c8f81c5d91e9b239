// The neighborhood that most scenes take place in.
import calls { Seen }
import server/backend { fake_user }
import server/scenarios { TestClient }
import ./account { joined }
import ./desk
import ./freezing
import ./letters { Heading }
import ./marks
import ./paragraphs
import ./signing
import ./state { Contents, Letter, State, Version, WordingRow }

// The numbers of the letter's first four wordings.
pub const opening = 1
pub const crosswalk = 2
pub const humps = 3
pub const parking = 4

pub data Street { id: Text, ann: TestClient, bo: TestClient, cy: TestClient, di: TestClient }

// Ann is the editor of a letter for which she has proposed a paragraph on each of these topics.
pub fn with_topics(topics: [Str]) -> Street {
  (ann, bo, cy, di) = (joined("Ann"), joined("Bo"), joined("Cy"), joined("Di"))
  id = ann.send(Server.letters.start(Heading { title: "Elm Street", recipient: "the council" }))
  for topic in topics {
    _ = ann.send(Server.paragraphs.propose(id, topic, "About {topic}."))
  }

  Street { id, ann, bo, cy, di }
}

// Ann is the editor of a letter for which each of the four has proposed a paragraph.
pub fn proposed() -> Street {
  Street { id, ann, bo, cy, di } = with_topics([])
  _ = ann.send(Server.paragraphs.propose(id, "Opening", "Cars go too fast."))
  _ = bo.send(Server.paragraphs.propose(id, "Crosswalk", "Paint a crosswalk."))
  _ = cy.send(Server.paragraphs.propose(id, "Humps", "Build speed humps."))
  _ = di.send(Server.paragraphs.propose(id, "Parking", "Remove the parking."))
  Street { id, ann, bo, cy, di }
}

// The same, once they've made these marks and Ann has switched in the opening and the crosswalk. So
// Ann and Bo would sign.
//
//          opening     crosswalk   humps          parking
//     Ann  essential   fine        fine           fine
//     Bo               essential   unacceptable
//     Cy   fine                    essential
//     Di                           essential      essential
pub fn drafted() -> Street {
  street = proposed()
  Street { id, ann, bo, cy, di } = street
  ann.send(Server.marks.set(id, opening, :essential))
  ann.send(Server.marks.accept_rest(id, [crosswalk, humps, parking]))
  bo.send(Server.marks.set(id, crosswalk, :essential))
  bo.send(Server.marks.set(id, humps, :unacceptable))
  cy.send(Server.marks.set(id, opening, :fine))
  cy.send(Server.marks.set(id, humps, :essential))
  for number in [humps, parking] { di.send(Server.marks.set(id, number, :essential)) }
  for number in [opening, crosswalk] { ann.send(Server.desk.switch(id, number, true)) }
  street
}

// Ann's draft is ¶1 to ¶3, and ¶2 has a typo. Bo and Cy insist on it, and Di rejects it.
pub fn with_typo() -> Street {
  Street { id, ann, bo, cy, di } = with_topics(["Opening"])
  _ = ann.send(Server.paragraphs.propose(id, "Humps", "Build sped humps."))
  _ = ann.send(Server.paragraphs.propose(id, "Parking", "Remove the parking."))
  for number in 1..=3 { ann.send(Server.desk.switch(id, number, true)) }
  for who in [copy bo, copy cy] { who.send(Server.marks.set(id, 2, :essential)) }
  di.send(Server.marks.set(id, 2, :unacceptable))
  Street { id, ann, bo, cy, di }
}

// The same, once Cy has proposed ¶4 as another wording of ¶2.
pub fn reworded() -> Street {
  street = with_typo()
  _ = street.cy.send(Server.paragraphs.reword(street.id, 2, "Build speed humps."))
  street
}

// Has Ann freeze the draft as it is, and returns the version's number.
pub fn Street.freeze(self) -> ignorable Int {
  preview = @ann.send(Server.freezing.preview(@id))
  @ann.send(Server.freezing.freeze(@id, Seen.of(preview)))
}

// The same as `drafted`, once Ann has frozen that as version 1.
pub fn frozen() -> Street {
  street = drafted()
  street.freeze()
  street
}

// Proposes a paragraph to fill a letter. Each `serial` gives different words.
pub fn propose_more(author: TestClient, id: Str, serial: Int) -> ignorable Int {
  author.send(Server.paragraphs.propose(id, "More", "And another thing, no. {serial}."))
}

// Signs with their account's name, and nothing under it.
pub fn sign_as(signer: TestClient, id: Str, number: Int) {
  name = signer.send(Server.account.my_name()) else panic("they aren't signed in")
  signer.send(Server.signing.sign(id, number, name, ""))
}

// ## With no server

// Ann's letter "elm", with a paragraph for each of these wordings. It writes the rows itself, so it
// can have copies, as an earlier release could.
pub fn saved_letter(wordings: [Str], draft: [Int] = []) -> State {
  var db = state.empty_state()
  editor_id = fake_user("ann").id
  heading = Heading { title: "Elm Street", recipient: "the council" }
  db.letters.insert("elm", Letter { editor_id, heading, draft })
  for at, words in wordings {
    wording = state.Wording.of(words) else panic("that's no wording")
    db.paragraphs.insert(("elm", at + 1), WordingRow {
      author_id: editor_id,
      topic: "Speed",
      wording,
    })
  }

  db
}

// Gives that letter a version 1 which reads as the `paragraphs` do, whatever order the `numbers`
// are in. Returns its contents.
pub fn save_version(edit db: State, numbers: [Int], paragraphs: List<Text>) -> ignorable Contents {
  contents = Contents { title: "Elm Street", recipient: "the council", paragraphs }
  db.versions.insert(("elm", 1), Version { contents, draft: numbers, frozen_at: Moment.epoch() })
  contents
}
