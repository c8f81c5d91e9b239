// The editor's list of neighbors, for deciding whose door to knock on.
import fields
import server/backend { User }
import ../share/direction { isolated }
import ../share/label { label_of }
import ./access { Neighbor }
import ./account
import ./facts
import ./kinship { Kinship }
import ./stance { Obstacle, Stance }
import ./state { State }

// `unanswered` counts only the wordings that are in the draft, and `has_signed` is about the
// newest version.
pub data Entry {
  id: Text,
  name: Text,
  is_likely: Bool,
  to_add: Text,
  to_swap: Text,
  to_cut: Text,
  awaited: Text,
  unanswered: Int,
  has_signed: Bool,
}

pub Entry is fields.Fields

spec fn Entry.describes(self, db: State, id: Str, neighbor: Neighbor) -> Bool {
  letter = db.letters.row(id) else return false
  (kin, draft, stance) = (facts.kinship(db, id), letter.draft, neighbor.stance)
  @id == neighbor.id
    and @name == facts.name(db, neighbor.id)
    and @is_likely == facts.signs(stance, kin, draft)
    and @to_add == spelled_out(db, id, of_kind(stance, kin, draft, :to_add))
    and @to_swap == spelled_out(db, id, of_kind(stance, kin, draft, :to_swap))
    and @to_cut == spelled_out(db, id, of_kind(stance, kin, draft, :to_cut))
    and @awaited == spelled_out(db, id, of_kind(stance, kin, draft, :awaited))
    and @unanswered == draft.count(number => not stance.marks.has(number))
    and @has_signed == facts.has_signed(db, id, facts.newest_version(db, id), neighbor.id)
}

// The claims on `obstacles` leave it just one answer.
spec fn of_kind(stance: Stance, kin: Kinship, draft: [Int], kind: Obstacle) -> [Int] {
  stance.obstacles(kin, draft).filter(it => facts.obstacle(stance, kin, draft, it) == some(kind))
}

spec fn spelled_out(db: State, id: Str, numbers: [Int]) -> [u8] {
  numbers
    .filter(number => facts.is_earliest(facts.kinship(db, id), numbers, number))
    .map(first => spelled_choice(db, id, numbers, first))
    .join(", ")
}

spec fn spelled_choice(db: State, id: Str, numbers: [Int], first: Int) -> [u8] {
  numbers
    .filter(number => facts.are_kin(facts.kinship(db, id), number, first))
    .map(number => label(db, id, number))
    .join(" or ")
}

// This is spelled out apart from `label_of`, which it checks.
spec fn label(db: State, id: Str, number: Int) -> Text {
  // The proof of `choice` only needs the labels to match, and gets lost if it opens `isolated`.
  opaque

  saved = db.paragraphs.row((id, number)) else return ""
  if saved.set_aside_by is none {
    "¶{number} {isolated(saved.topic)}"
  } else {
    "¶{number} {isolated(saved.topic)} (set aside)"
  }
}

export query list(user: User, db: State, id: Text) -> List<Entry> {
  spec counted = facts.counted(db, id)
  claim succeeds == (facts.is_up(db, id) and facts.is_editor(db, user, id))
  claim if succeeds {
    result.size == counted.size and every i, entry in result { entry.describes(db, id, counted[i]) }
  }

  draft = access.letter(db, user, id, :oversee).draft
  (kin, labels) = (db.kinship(id), labels_of(db, user, id))
  access.named_stances(db, user, id)
    .map(neighbor => entry_for(db, id, neighbor, kin, draft, labels))
}

spec fn are_right(labels: Map<Int, Text>, db: State, id: Str) -> Bool {
  every number, text in labels { text == label(db, id, number) }
}

fn labels_of(db: State, user: User, id: Str) -> Map<Int, Text> {
  claim succeeds == facts.may_read(db, user, id)
  claim if succeeds { are_right(result, db, id) }

  var labels = Map<Int, Text>()
  for (number, it) in access.wordings_on_offer(db, user, id) {
    labels[number] = label_of(number, it.topic)
  }

  for (number, it) in access.wordings_set_aside(db, user, id) {
    labels[number] = "{label_of(number, it.topic)} (set aside)"
  }

  labels
}

fn entry_for(
  db: State,
  id: Str,
  neighbor: Neighbor,
  kin: Kinship,
  draft: [Int],
  labels: Map<Int, Text>,
) -> Entry {
  proved require facts.is_up(db, id) and draft == facts.draft(db, id) and are_right(labels, db, id)
  proved require identical(kin, facts.kinship(db, id))
  claim result.describes(db, id, neighbor)

  stance = neighbor.stance
  obstacles = stance.obstacles(kin, draft)
  Entry {
    id: neighbor.id,
    name: account.name_of(db, neighbor.id),
    is_likely: obstacles.is_empty(),
    to_add: listed(only(:to_add, obstacles, stance, kin, draft), kin, labels),
    to_swap: listed(only(:to_swap, obstacles, stance, kin, draft), kin, labels),
    to_cut: listed(only(:to_cut, obstacles, stance, kin, draft), kin, labels),
    awaited: listed(only(:awaited, obstacles, stance, kin, draft), kin, labels),
    unanswered: draft.count(number => not stance.marks.has(number)),
    has_signed: db.signatures.has((id, db.newest_version(id), neighbor.id)),
  }
}

// The wordings that stand in the way for this reason.
fn only(kind: Obstacle, obstacles: [Int], stance: Stance, kin: Kinship, draft: [Int]) -> List<Int> {
  obstacles.filter(it => stance.obstacle(kin, draft, it) == some(kind))
}

fn listed(numbers: [Int], kin: Kinship, labels: Map<Int, Text>) -> Text {
  claim every db: State {
    every id: Text {
      if are_right(labels, db, id) and identical(kin, facts.kinship(db, id)) {
        result == spelled_out(db, id, numbers)
      }
    }
  }

  kin.earliest(numbers).map(first => choice(numbers, first, kin, labels)).join(", ")
}

// Any one of a paragraph's wordings would do.
fn choice(numbers: [Int], first: Int, kin: Kinship, labels: Map<Int, Text>) -> Text {
  claim every db: State {
    every id: Text {
      if are_right(labels, db, id) and identical(kin, facts.kinship(db, id)) {
        result == spelled_choice(db, id, numbers, first)
      }
    }
  }

  numbers.filter(number => kin.joins(number, first)).map(number => labels[number]).join(" or ")
}
