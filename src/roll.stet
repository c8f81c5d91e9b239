// The editor's list of neighbors, for deciding whose door to knock on.
import fields
import server/backend { User }
import ./access
import ./account
import ./state { State }

// `unanswered` counts only the paragraphs that are in the draft, and `has_signed` is about the
// newest version.
pub data Entry {
  id: Text,
  name: Text,
  is_likely: Bool,
  to_add: Text,
  to_cut: Text,
  unanswered: Int,
  has_signed: Bool,
}

pub Entry is fields.Fields

export query list(user: User, db: State, id: Text) -> List<Entry> {
  draft = access.letter(db, user, id, :oversee).draft
  var labels = Map<Int, Text>()
  for (number, it) in access.paragraphs(db, user, id) { labels[number] = "¶{number} {it.topic}" }
  for (number, it) in access.set_aside_paragraphs(db, user, id) {
    labels[number] = "¶{number} {it.topic} (set aside)"
  }

  access.named_stances(db, user, id).map(neighbor => {
    obstacles = neighbor.stance.obstacles(draft)
    Entry {
      id: neighbor.id,
      name: account.name_of(db, neighbor.id),
      is_likely: obstacles.is_empty(),
      to_add: listed(obstacles.filter(number => not draft.has(number)), labels),
      to_cut: listed(obstacles.filter(number => draft.has(number)), labels),
      unanswered: draft.count(number => not neighbor.stance.marks.has(number)),
      has_signed: db.signatures.has((id, db.newest_version(id), neighbor.id)),
    }
  })
}

fn listed(numbers: [Int], labels: Map<Int, Text>) -> Text {
  numbers.map(number => labels[number]).join(", ")
}
