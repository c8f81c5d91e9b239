// The editor's list of neighbors, for deciding whose door to knock on.
import fields
import server/backend { User }
import ./access { Neighbor }
import ./account
import ./facts
import ./kinship { Kinship }
import ./state { State }

// `unanswered` counts only the paragraphs that are in the draft, and `has_signed` is about the
// newest version.
pub data Entry {
  id: Text,
  name: Text,
  is_likely: Bool,
  to_add: Text,
  to_cut: Text,
  unanswered: Int,
  has_signed: Bool,
}

pub Entry is fields.Fields

spec fn Entry.describes(self, db: State, id: Str, neighbor: Neighbor) -> Bool {
  letter = db.letters.row(id) else return false
  (kin, draft, stance) = (facts.kinship(db, id), letter.draft, neighbor.stance)
  obstacles = stance.obstacles(kin, draft)  // Its own claims leave it just one answer.
  @id == neighbor.id
    and @name == facts.name(db, neighbor.id)
    and @is_likely == facts.signs(stance, kin, draft)
    and @to_add
      == spelled_out(db, id, obstacles.filter(it => facts.has_marked(stance, it, :essential)))
    and @to_cut
      == spelled_out(db, id, obstacles.filter(it => facts.has_marked(stance, it, :unacceptable)))
    and @unanswered == draft.count(number => not stance.marks.has(number))
    and @has_signed == facts.has_signed(db, id, facts.newest_version(db, id), neighbor.id)
}

spec fn spelled_out(db: State, id: Str, numbers: [Int]) -> [u8] {
  numbers.map(number => label(db, id, number)).join(", ")
}

spec fn label(db: State, id: Str, number: Int) -> Text {
  saved = db.paragraphs.row((id, number)) else return ""
  if saved.set_aside_by is none {
    "¶{number} {saved.topic}"
  } else {
    "¶{number} {saved.topic} (set aside)"
  }
}

export query list(user: User, db: State, id: Text) -> List<Entry> {
  spec counted = facts.counted(db, id)
  claim succeeds == (facts.is_up(db, id) and facts.is_editor(db, user, id))
  claim if succeeds {
    result.size == counted.size and every i, entry in result { entry.describes(db, id, counted[i]) }
  }

  draft = access.letter(db, user, id, :oversee).draft
  (kin, labels) = (db.kinship(id), labels_of(db, user, id))
  access.named_stances(db, user, id).map(neighbor => entry_for(db, id, neighbor, kin, draft, labels))
}

spec fn are_right(labels: Map<Int, Text>, db: State, id: Str) -> Bool {
  every number, text in labels { text == label(db, id, number) }
}

fn labels_of(db: State, user: User, id: Str) -> Map<Int, Text> {
  claim succeeds == facts.may_read(db, user, id)
  claim if succeeds { are_right(result, db, id) }

  var labels = Map<Int, Text>()
  for (number, it) in access.paragraphs(db, user, id) { labels[number] = "¶{number} {it.topic}" }
  for (number, it) in access.set_aside_paragraphs(db, user, id) {
    labels[number] = "¶{number} {it.topic} (set aside)"
  }

  labels
}

fn entry_for(
  db: State,
  id: Str,
  neighbor: Neighbor,
  kin: Kinship,
  draft: [Int],
  labels: Map<Int, Text>,
) -> Entry {
  proved require facts.is_up(db, id) and draft == facts.draft(db, id) and are_right(labels, db, id)
  proved require identical(kin, facts.kinship(db, id))
  claim result.describes(db, id, neighbor)

  obstacles = neighbor.stance.obstacles(kin, draft)
  (to_add, to_cut) =
    (obstacles.filter(it => not draft.has(it)), obstacles.filter(it => draft.has(it)))
  proof filter_same(
    obstacles,
    it => not draft.has(it),
    it => facts.has_marked(neighbor.stance, it, :essential),
  )
  proof filter_same(
    obstacles,
    it => draft.has(it),
    it => facts.has_marked(neighbor.stance, it, :unacceptable),
  )
  Entry {
    id: neighbor.id,
    name: account.name_of(db, neighbor.id),
    is_likely: obstacles.is_empty(),
    to_add: listed(to_add, labels),
    to_cut: listed(to_cut, labels),
    unanswered: draft.count(number => not neighbor.stance.marks.has(number)),
    has_signed: db.signatures.has((id, db.newest_version(id), neighbor.id)),
  }
}

fn listed(numbers: [Int], labels: Map<Int, Text>) -> Text {
  claim every db: State {
    every id: Text {
      if are_right(labels, db, id) { result == spelled_out(db, id, numbers) }
    }
  }

  numbers.map(number => labels[number]).join(", ")
}
