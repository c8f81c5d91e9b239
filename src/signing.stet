// Putting your name on a frozen version, and taking it off.
import calls
import server/backend { Now, User }
import ./access
import ./account { own_name }
import ./facts
import ./kinship { Kinship }
import ./ordering
import ./stance { Stance }
import ./state { Signature, State }

pub type SignerDetail = state.SignerDetail

// The version has a wording that they reject, or lacks a paragraph that they insist on, or has that
// in none of the wordings that they marked essential.
pub type Reason = rejected | missing | reworded

pub data Objection { key number: Int, topic: Text, reason: Reason }

// A wording in the version that they haven't marked, though they've marked the letter.
pub data Unanswered { key number: Int, topic: Text }

// `signed` has the numbers of the letter's versions that their name is on.
pub data Position {
  name: Text,
  signed: List<Int>,
  objections: List<Objection>,
  unanswered: List<Unanswered>,
  may_strike: Bool,
}

// A paragraph that they're missing is mentioned once, under the earliest wording that would do.
spec fn reason_to_warn(stance: Stance, kin: Kinship, numbers: [Int], number: Int) -> Reason? {
  is_earliest = every other: Int {
    other >= number
      or not facts.are_kin(kin, other, number)
      or not facts.has_marked(stance, other, :essential)
  }

  match facts.obstacle(stance, kin, numbers, number) {
    some(:to_cut) => :rejected
    some(:to_add) if is_earliest => :missing
    some(:to_swap) if is_earliest => :reworded
    else => none
  }
}

spec fn Position.warns_rightly(self, db: State, user: User, id: Str, number: Int) -> Bool {
  frozen = db.versions.row((id, number)) else return false
  (mine, kin) = (facts.own_stance(db, user, id) else Stance {}, facts.kinship(db, id))
  has_just_obstacles = every wording: Int {
    @objections.map(it => it.number).has(wording)
      == (reason_to_warn(mine, kin, frozen.draft, wording) is not none)
  }

  has_just_obstacles and every it in @objections {
    some(it.reason) == reason_to_warn(mine, kin, frozen.draft, it.number)
      and db.paragraphs.row((id, it.number)) is some(saved)
      and it.topic == saved.topic
  }
}

// `order` has the numbers of the version's wordings.
spec fn Position.lists_unanswered(self, db: State, user: User, id: Str, order: [Int]) -> Bool {
  if not facts.has_any_mark(db, user, id) { return @unanswered.is_empty() }
  @unanswered.map(it => it.number) == order.filter(it => facts.own_mark(db, user, id, it) is none)
    and every it in @unanswered {
      db.paragraphs.row((id, it.number)) is some(saved) and it.topic == saved.topic
    }
}

// Gives none to a visitor.
export query my_position(user: User?, db: State, id: Text, number: Int) -> Position? by anyone {
  claim if user is none { succeeds and result is none }

  // The warning lists just their obstacles to this version, whatever the draft has become.
  claim if succeeds and user is some(reader) {
    result is some(position) and position.warns_rightly(db, reader, id, number)
  }

  claim if succeeds and user is some(reader) and result is some(position) {
    db.versions.row((id, number)) is some(frozen) and any order: List<Int> {
      facts.is_reading_order(order, frozen, db, id)
        and position.lists_unanswered(db, reader, id, order)
    }
  }

  // Someone who has marked the letter has accepted each wording that they aren't told of.
  claim if succeeds
      and user is some(reader)
      and result is some(position)
      and facts.has_any_mark(db, reader, id) {
    db.versions.row((id, number)) is some(frozen) and every wording in frozen.draft {
      facts.own_mark(db, reader, id, wording) is some(:essential | :fine)
        or position.objections.map(it => it.number).has(wording)
        or position.unanswered.map(it => it.number).has(wording)
    }
  }

  // Nobody signs without a paragraph that they insist on, or with other words for it, unwarned.
  claim if succeeds
      and user is some(reader)
      and result is some(position)
      and facts.own_stance(db, reader, id) is some(own) {
    db.versions.row((id, number)) is some(frozen) and every wanted, mark in own.marks {
      mark != :essential
        or facts.is_met(own, facts.kinship(db, id), frozen.draft, wanted)
        or any it in position.objections { facts.are_kin(facts.kinship(db, id), it.number, wanted) }
    }
  }

  claim if succeeds and user is some(reader) and result is some(position) {
    every version: Int {
      position.signed.has(version)
        == (1 <= version <= facts.newest_version(db, id)
          and facts.has_signed(db, id, version, reader.id))
    }
  }

  neighbor = try user
  version = access.version(db, id, number)
  mine = access.own_stance(db, neighbor, id) else Stance {}
  order = ordering.of_version(db, id, version)
  unmarked = if mine.marks.is_empty() { [] } else { order.filter(it => not mine.marks.has(it)) }
  Position {
    name: own_name(db, neighbor),
    signed: signed_versions(db, id, neighbor.id),
    objections: objections_to(version.draft, mine, db.kinship(id))
      .map(((wording, reason)) => Objection {
        number: wording,
        topic: access.wording(db, neighbor, id, wording).topic,
        reason,
      }),
    unanswered: unmarked.map(it => Unanswered {
      number: it,
      topic: access.wording(db, neighbor, id, it).topic,
    }),
    may_strike: access.may_strike(db, neighbor, id),
  }
}

// A wording that awaits their answer is left to the list of those that they haven't answered.
fn objections_to(numbers: [Int], mine: Stance, kin: Kinship) -> List<(Int, Reason)> {
  claim every (number, reason) in result {
    some(reason) == reason_to_warn(mine, kin, numbers, number)
  }

  claim every number: Int {
    reason_to_warn(mine, kin, numbers, number) is none or any it in result { it.0 == number }
  }

  claim every number, mark in mine.marks {
    mark != :essential
      or facts.is_met(mine, kin, numbers, number)
      or any it in result { facts.are_kin(kin, it.0, number) }
  }

  obstacles = mine.obstacles(kin, numbers)
  lacking = obstacles.filter(number => not numbers.has(number))
  wanted = kin.earliest(lacking)
  prove every number: Int {
    wanted.has(number) == (reason_to_warn(mine, kin, numbers, number) is some(:missing | :reworded))
  } by {
    prove every other: Int {
      lacking.has(other)
        == (facts.has_marked(mine, other, :essential)
          and not facts.is_met(mine, kin, numbers, other))
    }

    prove every other: Int {
      if facts.are_kin(kin, other, number) {
        facts.is_met(mine, kin, numbers, other) == facts.is_met(mine, kin, numbers, number)
      }
    }

    prove wanted.has(number) == (lacking.has(number) and facts.is_earliest(kin, lacking, number))
  }

  warned = obstacles.filter(it => wanted.has(it) or mine.marks.get(it) == some(:unacceptable))
  prove every number: Int {
    warned.has(number) == (reason_to_warn(mine, kin, numbers, number) is not none)
  }

  prove every number in lacking {
    any it in warned { facts.are_kin(kin, it, number) }
  } by {
    prove lacking.filter(it => facts.are_kin(kin, it, number)).min() is some(least)
      and facts.is_earliest(kin, lacking, least)
      and warned.has(least)
  }

  warned.map(it => (it, reason_of(numbers.has(it), kin.wording_in(numbers, it) is not none)))
}

table reason_of(has_wording: Bool, has_paragraph: Bool) -> Reason {
  true  | _     => :rejected
  false | true  => :reworded
  false | false => :missing
}

fn signed_versions(db: State, id: Str, user_id: Str) -> List<Int> {
  claim every number: Int {
    result.has(number)
      == (1 <= number <= facts.newest_version(db, id) and facts.has_signed(db, id, number, user_id))
  }

  numbers = List.filled_by(db.newest_version(id), i => i + 1)
  prove every number in 1..=numbers.size { numbers[number - 1] == number and numbers.has(number) }
  numbers.filter(number => db.signatures.has((id, number, user_id)))
}

// A signature on a letter that's taken down. It has none of that letter's words.
pub data Hidden { id: Text, number: Int, signed_at: Moment }

export query my_hidden(user: User?, db: State) -> List<Hidden> by anyone {
  signer = user else return []
  db.taken_down.all().keys().flat_map(id => {
    signed_versions(db, id, signer.id).map(number => {
      signature = db.signatures.get((id, number, signer.id)) else panic("they signed that version")
      Hidden { id, number, signed_at: signature.signed_at }
    })
  })
}

// `number` is the version that they read, so a freeze meanwhile can't put their name on new words.
// Likewise, `name` is the one that they were shown.
export mutation sign(
  user: User,
  edit db: State,
  now: Now,
  id: Text,
  number: Int,
  name: Text,
  detail: SignerDetail,
) {
  claim succeeds
    == (facts.is_open(old db, id)
      and facts.is_public(old db, id, number)
      and number == facts.newest_version(old db, id)
      and name == facts.name(old db, user.id)
      and not facts.has_signed(old db, id, number, user.id))
  claim if succeeds {
    db.signatures.row((id, number, user.id)) is some(it)
      and it.name == name
      and it.detail == detail
      and it.signed_at == now
      and db.signatures.differs_only_at((old db).signatures, (id, number, user.id))
  }

  _ = access.letter(db, user, id, :contribute)
  _ = access.version(db, id, number)
  if number != db.newest_version(id) {
    fail calls.invalid(
      "You haven't signed, because the editor has frozen a newer version. Please read that one."
    )
  }

  if db.signatures.has((id, number, user.id)) {
    fail calls.invalid("You've already signed this version.")
  }

  if name != own_name(db, user) {
    fail calls.invalid("You haven't signed, because your name has changed. Please check it.")
  }

  db.add_signature((id, number, user.id), Signature {
    name: own_name(db, user),
    detail,
    signed_at: now,
  })
}

// Nothing about the letter can stop this.
export mutation withdraw(user: User, edit db: State, id: Text, number: Int) {
  claim succeeds and db.signatures.row((id, number, user.id)) is none
  claim db.signatures.differs_only_at((old db).signatures, (id, number, user.id))

  db.remove_signature((id, number, user.id))
}
