// What the saved rows say about a letter, worked out in the plainest way. The claims on what people
// are shown are written in these terms. Nothing here runs, and nothing here may call the code that
// it checks, or one slip would change both.
import unicode
import server/backend { User }
import server/private_rows { Private }
import ./access { Neighbor }
import ./desk { Named }
import ./kinship { Kinship }
import ./roles { Role }
import ./stance { Mark, Obstacle, Stance }
import ./state { Contents, Signature, State, Version }

// ## Who is asking

pub spec fn is_up(db: State, id: Str) -> Bool {
  db.letters.row(id) is not none and db.taken_down.row(id) is none
}

pub spec fn is_open(db: State, id: Str) -> Bool {
  is_up(db, id) and db.letters.row(id) is some(letter) and letter.sent_at is none
}

// Staff can still read a letter that they've taken down.
pub spec fn may_read(db: State, user: User, id: Str) -> Bool {
  is_up(db, id) or (db.letters.row(id) is not none and user.role >= Role.staff.rank())
}

pub spec fn is_editor(db: State, user: User, id: Str) -> Bool {
  db.letters.row(id)?.editor_id == user.id
}

pub spec fn may_strike(db: State, user: User, id: Str) -> Bool {
  may_read(db, user, id) and (is_editor(db, user, id) or user.role >= Role.staff.rank())
}

pub spec fn name(db: State, user_id: Str) -> Text { db.names.row(user_id) else "" }

// ## Wordings and paragraphs

pub spec fn draft(db: State, id: Str) -> [Int] { db.letters.row(id)?.draft else [] }

pub spec fn kinship(db: State, id: Str) -> Kinship { db.kinships.row(id) else Kinship {} }

// The number of the first wording of this one's paragraph.
pub spec fn paragraph(kin: Kinship, number: Int) -> Int { kin.firsts.get(number) else number }

pub spec fn are_kin(kin: Kinship, a: Int, b: Int) -> Bool { paragraph(kin, a) == paragraph(kin, b) }

pub spec fn has_one_wording_each(kin: Kinship, numbers: [Int]) -> Bool {
  every a in numbers {
    every b in numbers { a == b or not are_kin(kin, a, b) }
  }
}

// No earlier wording of this one's paragraph is among the `numbers`.
pub spec fn is_earliest(kin: Kinship, numbers: [Int], number: Int) -> Bool {
  every other in numbers { other >= number or not are_kin(kin, other, number) }
}

pub spec fn is_proposed(db: State, id: Str, number: Int) -> Bool {
  db.paragraphs.row((id, number)) is not none
}

pub spec fn is_on_offer(db: State, id: Str, number: Int) -> Bool {
  db.paragraphs.row((id, number)) is some(saved) and saved.set_aside_by is none
}

pub spec fn says(db: State, id: Str, number: Int, wording: Str) -> Bool {
  db.paragraphs.row((id, number)) is some(saved)
    and unicode.trim(saved.wording) == unicode.trim(wording)
}

// No draft has a wording that's missing or set aside, or two of one paragraph. `State.invariants`
// keeps this true.
pub spec fn drafts_are_sound(db: State) -> Bool {
  every id: Text {
    if db.letters.row(id) is some(letter) {
      has_one_wording_each(kinship(db, id), letter.draft)
        and every number in letter.draft { is_on_offer(db, id, number) }
    }
  }
}

pub spec fn is_shown_aside(db: State, user: User, id: Str, number: Int) -> Bool {
  saved = db.paragraphs.row((id, number)) else return false
  saved.set_aside_by is not none
    and (is_editor(db, user, id)
      or saved.author_id == user.id
      or own_mark(db, user, id, number) == some(:essential))
}

// A paragraph's wordings share its place. Those that the editor hasn't placed come last.
pub spec fn place(db: State, id: Str, number: Int) -> Int {
  letter = db.letters.row(id) else return 0
  letter.order.find(paragraph(kinship(db, id), number)) else letter.order.size
}

pub spec fn comes_before(db: State, id: Str, first: Int, second: Int) -> Bool {
  kin = kinship(db, id)
  if place(db, id, first) != place(db, id, second) {
    place(db, id, first) < place(db, id, second)
  } else if not are_kin(kin, first, second) {
    paragraph(kin, first) < paragraph(kin, second)
  } else {
    first < second
  }
}

// This also means that none comes twice.
pub spec fn is_in_order(db: State, id: Str, numbers: [Int]) -> Bool {
  every j in 0..numbers.size {
    every i in 0..j { comes_before(db, id, numbers[i], numbers[j]) }
  }
}

// It has every paragraph that was proposed, by its first wording, in the editor's order.
pub spec fn is_whole_order(order: [Int], db: State, id: Str) -> Bool {
  kin = kinship(db, id)
  every a: Int {
    not is_proposed(db, id, a)
      or (order.has(paragraph(kin, a)) and every b: Int {
        not is_proposed(db, id, b)
          or are_kin(kin, a, b)
          or comes_before(db, id, a, b) == is_ahead(order, paragraph(kin, a), paragraph(kin, b))
      })
  }
}

pub spec fn is_ahead(order: [Int], first: Int, second: Int) -> Bool {
  (order.find(first) else order.size) < (order.find(second) else order.size)
}

// ## Who would sign

pub spec fn opened(stored: Private<Stance>) -> Stance {
  stored.read(private_rows.read_as(stored.owner)) else Stance {}
}

pub spec fn own_stance(db: State, user: User, id: Str) -> Stance? {
  stored = db.stances.row((id, user.id)) else return none
  if stored.owner == user.id { some(opened(stored)) } else { none }
}

pub spec fn own_mark(db: State, user: User, id: Str, number: Int) -> Mark? {
  mine = own_stance(db, user, id) else return none
  mine.marks.get(number)
}

pub spec fn has_any_mark(db: State, user: User, id: Str) -> Bool {
  own_stance(db, user, id) is some(mine) and mine.marks.size > 0
}

pub spec fn awaits_user(db: State, user: User, id: Str, number: Int) -> Bool {
  own_stance(db, user, id) is some(mine) and awaits(mine, kinship(db, id), number)
}

pub spec fn own_obstacle(db: State, user: User, id: Str, numbers: [Int], number: Int) -> Obstacle? {
  mine = own_stance(db, user, id) else return none
  obstacle(mine, kinship(db, id), numbers, number)
}

// Everyone who has marked this letter, unless their account is disabled.
pub spec fn counted(db: State, id: Str) -> [Neighbor] {
  db.stances.entries()
    .filter(row => row.0.0 == id)
    .map(row => row.1)
    .filter(stored => db.disabled.row(stored.owner) is none)
    .map(stored => Neighbor { id: stored.owner, stance: opened(stored) })
}

pub spec fn stances(db: State, id: Str) -> [Stance] { counted(db, id).map(it => it.stance) }

pub spec fn how_many(db: State, id: Str, test: fn(Stance) -> Bool) -> Int {
  stances(db, id).count(test)
}

// Only the editor's leave out disabled accounts. If disabling someone moved a neighbor's counts,
// staff could read their marks from a second account.
pub spec fn stances_for(db: State, user: User, id: Str) -> [Stance] {
  if is_editor(db, user, id) { return stances(db, id) }
  db.stances.entries().filter(row => row.0.0 == id).map(row => row.1).map(stored => opened(stored))
}

pub spec fn named(db: State, id: Str) -> [Named] {
  counted(db, id).map(it => Named { name: name(db, it.id), stance: it.stance })
}

// If two of them have the same name, it has to be there twice.
pub spec fn are_names_of(names: [Text], db: State, id: Str, test: fn(Stance) -> Bool) -> Bool {
  is_permutation(names, named(db, id).filter(it => test(it.stance)).map(it => it.name))
}

pub spec fn has_marked(stance: Stance, number: Int, mark: Mark) -> Bool {
  stance.marks.get(number) == some(mark)
}

pub spec fn cares_about(stance: Stance, kin: Kinship, number: Int) -> Bool {
  any other, mark in stance.marks { mark != :fine and are_kin(kin, other, number) }
}

pub spec fn awaits(stance: Stance, kin: Kinship, number: Int) -> Bool {
  stance.marks.get(number) is none and cares_about(stance, kin, number)
}

pub spec fn bars(stance: Stance, kin: Kinship, number: Int) -> Bool {
  has_marked(stance, number, :unacceptable) or awaits(stance, kin, number)
}

// `first` is a paragraph, here and in `accepts`.
pub spec fn insists_on(stance: Stance, kin: Kinship, first: Int) -> Bool {
  any number, mark in stance.marks { mark == :essential and paragraph(kin, number) == first }
}

pub spec fn accepts(stance: Stance, kin: Kinship, first: Int, wording: Int?) -> Bool {
  number = wording else return not insists_on(stance, kin, first)
  has_marked(stance, number, :essential)
    or (not bars(stance, kin, number) and not insists_on(stance, kin, first))
}

// The `numbers` have this wording's paragraph, in a wording that they marked essential.
pub spec fn is_met(stance: Stance, kin: Kinship, numbers: [Int], number: Int) -> Bool {
  any other in numbers {
    are_kin(kin, other, number) and has_marked(stance, other, :essential)
  }
}

pub spec fn signs(stance: Stance, kin: Kinship, numbers: [Int]) -> Bool {
  (every number, mark in stance.marks {
    mark != :essential or is_met(stance, kin, numbers, number)
  }) and every number in numbers { not bars(stance, kin, number) }
}

pub spec fn is_put_off(stance: Stance, kin: Kinship, numbers: [Int], number: Int) -> Bool {
  if numbers.has(number) {
    bars(stance, kin, number)
  } else {
    has_marked(stance, number, :essential) and not is_met(stance, kin, numbers, number)
  }
}

pub spec fn obstacle(stance: Stance, kin: Kinship, numbers: [Int], number: Int) -> Obstacle? {
  if not is_put_off(stance, kin, numbers, number) { return none }
  if has_marked(stance, number, :unacceptable) { return :to_cut }
  if awaits(stance, kin, number) { return :awaited }
  if any other in numbers { are_kin(kin, other, number) } { :to_swap } else { :to_add }
}

pub spec fn signs_without_answering(stance: Stance, kin: Kinship, numbers: [Int]) -> Bool {
  signs(stance, kin, numbers) and any number in numbers { stance.marks.get(number) is none }
}

pub spec fn with_switch(kin: Kinship, numbers: [Int], number: Int) -> [Int] {
  claim result.has(number) != numbers.has(number)
  claim every other: Int {
    other == number
      or result.has(other)
        == (numbers.has(other) and (numbers.has(number) or not are_kin(kin, other, number)))
  }

  if numbers.has(number) { return numbers.filter(other => other != number) }
  numbers.filter(other => not are_kin(kin, other, number)) + [number]
}

pub spec fn is_gained(stance: Stance, kin: Kinship, numbers: [Int], number: Int) -> Bool {
  signs(stance, kin, with_switch(kin, numbers, number)) and not signs(stance, kin, numbers)
}

pub spec fn is_lost(stance: Stance, kin: Kinship, numbers: [Int], number: Int) -> Bool {
  signs(stance, kin, numbers) and not signs(stance, kin, with_switch(kin, numbers, number))
}

pub spec fn likely(db: State, id: Str, numbers: [Int]) -> Int {
  how_many(db, id, it => signs(it, kinship(db, id), numbers))
}

// The count and the names are those of a change from the saved draft to `later`.
pub spec fn are_figures_of(
  count: Int,
  gained: [Text],
  lost: [Text],
  db: State,
  id: Str,
  later: [Int],
) -> Bool {
  (kin, saved) = (kinship(db, id), draft(db, id))
  count == likely(db, id, later)
    and are_names_of(gained, db, id, it => signs(it, kin, later) and not signs(it, kin, saved))
    and are_names_of(lost, db, id, it => signs(it, kin, saved) and not signs(it, kin, later))
}

// ## Versions and signatures

pub spec fn newest_version(db: State, id: Str) -> Int { db.versions.count_in(:under(id)) }

// It has the letter's heading, and the words of just these wordings, in this order.
pub spec fn has_words_of(contents: Contents, db: State, id: Str, numbers: [Int]) -> Bool {
  letter = db.letters.row(id) else return false
  contents.title == letter.heading.title
    and contents.recipient == letter.heading.recipient
    and contents.paragraphs.size == numbers.size
    and every i, number in numbers {
      db.paragraphs.row((id, number)) is some(saved) and contents.paragraphs[i] == saved.wording
    }
}

pub spec fn is_the_draft(version: Version, db: State, id: Str) -> Bool {
  has_words_of(version.contents, db, id, version.draft)
    and is_in_order(db, id, version.draft)
    and not version.draft.is_empty()
    and has_one_wording_each(kinship(db, id), version.draft)
    and every number: Int { version.draft.has(number) == draft(db, id).has(number) }
}

pub spec fn line_up(numbers: [Int], wordings: [Text], db: State, id: Str) -> Bool {
  every i, number in numbers {
    db.paragraphs.row((id, number)) is some(saved) and wordings.get(i) == saved.wording
  }
}

// These are the version's wordings, in the order that it's read. Words can't tell two copies
// apart, so the saved order stands if it fits them.
pub spec fn is_reading_order(numbers: [Int], version: Version, db: State, id: Str) -> Bool {
  wordings = version.contents.paragraphs
  is_permutation(numbers, version.draft)
    and line_up(numbers, wordings, db, id)
    and (numbers == version.draft or not line_up(version.draft, wordings, db, id))
}

pub spec fn has_signed(db: State, id: Str, number: Int, user_id: Str) -> Bool {
  db.signatures.row((id, number, user_id)) is not none
}

pub spec fn is_public(db: State, id: Str, number: Int) -> Bool {
  db.versions.row((id, number)) is not none and db.taken_down.row(id) is none
}

// These are all of the version's signatures, earliest first, each with its owner's id. Ties go by
// those ids, so there's only one such list.
pub spec fn is_signing_order(listed: [(Text, Signature)], db: State, id: Str, number: Int) -> Bool {
  saved = db.signatures.entries().filter(row => row.0.0 == id and row.0.1 == number)
  is_permutation(listed, saved.map(row => (row.0.2, row.1))) and listed.strictly_sorted((a, b) => {
    a.1.signed_at < b.1.signed_at or (a.1.signed_at == b.1.signed_at and a.0 < b.0)
  })
}

pub spec fn signature_count(db: State, id: Str, number: Int) -> Int {
  db.signatures.count_in(:under((id, number)))
}
