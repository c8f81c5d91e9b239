// The neighborhood that most scenes take place in.
import server/scenarios { TestClient }
import ./account { joined }
import ./letters { Heading }
import ./paragraphs

// The numbers of the letter's paragraphs.
pub const opening = 1
pub const crosswalk = 2
pub const humps = 3
pub const parking = 4

pub data Street { id: Text, ann: TestClient, bo: TestClient, cy: TestClient, di: TestClient }

// Ann is the editor of a letter for which each of the four has proposed a paragraph.
pub fn proposed() -> Street {
  (ann, bo, cy, di) = (joined("Ann"), joined("Bo"), joined("Cy"), joined("Di"))
  id = ann.send(Server.letters.start(Heading { title: "Elm Street", recipient: "the council" }))
  _ = ann.send(Server.paragraphs.propose(id, "Opening", "Cars go too fast."))
  _ = bo.send(Server.paragraphs.propose(id, "Crosswalk", "Paint a crosswalk."))
  _ = cy.send(Server.paragraphs.propose(id, "Humps", "Build speed humps."))
  _ = di.send(Server.paragraphs.propose(id, "Parking", "Remove the parking."))
  Street { id, ann, bo, cy, di }
}
