// Who may see and do what. Queries and mutations get their rows from these functions, and don't
// test the user themselves.
import calls
import unicode
import server/backend { User }
import server/private_rows { Private }
import ./facts
import ./roles { Role }
import ./rows
import ./stance { Stance }
import ./state { Letter, Signature, State, Version, WordingRow }

// ## Letters

pub fn is_editor(user: User, letter: Letter) -> Bool { letter.editor_id == user.id }

pub fn is_staff(user: User) -> Bool { user.role >= Role.staff.rank() }

fn check_not_taken_down(db: State, id: Str) {
  if db.taken_down.has(id) {
    fail calls.forbidden("This site's staff have taken that letter down.")
  }
}

// The letters that a neighbor may read, with their ids, newest first.
pub fn letters(db: State, user: User) -> List<(Text, Letter)> {
  db.letters.all()
    .reversed()
    .to_list()
    .filter(((id, _)) => is_staff(user) or not db.taken_down.has(id))
}

// To `contribute` is to propose, mark or sign, and to `oversee` is to see who marked what.
pub type Action = read | contribute | oversee | shape | send

table refusal(action: Action, as_editor: Bool, is_sent: Bool) -> Str? {
  :oversee              | false | _    => "Only this letter's editor can see who marked what."
  :shape or :send       | false | _    => "Only this letter's editor can do that."
  :contribute or :shape | _     | true => "This letter has been sent, so it's closed."
  _                     | _     | _    => none
}

// Returns the letter if the user may do `action` to it. Otherwise the page shows why they may not.
pub fn letter(db: State, user: User, id: Str, action: Action) -> Letter {
  claim if succeeds { identical(db.letters.row(id), some(result)) }
  claim succeeds == match action {
    :read => facts.may_read(db, user, id)
    :contribute => facts.is_open(db, id)
    :oversee | :send => facts.is_up(db, id) and facts.is_editor(db, user, id)
    :shape => facts.is_open(db, id) and facts.is_editor(db, user, id)
  }

  saved = db.letters.get(id) else fail calls.not_found("There's no such letter.")
  if not is_staff(user) or action != :read { check_not_taken_down(db, id) }
  if refusal(action, is_editor(user, saved), saved.sent_at is not none) is some(reason) {
    fail calls.forbidden(reason)
  }

  saved
}

// ## Wordings

// The wordings that haven't been set aside, with their numbers, in the editor's order of their
// paragraphs. Paragraphs that the editor hasn't placed yet come last.
pub fn wordings_on_offer(db: State, user: User, letter_id: Str) -> List<(Int, WordingRow)> {
  claim succeeds == facts.may_read(db, user, letter_id)
  claim if succeeds {
    every (number, it) in result { identical(db.paragraphs.row((letter_id, number)), some(it)) }
  }

  claim if succeeds {
    every number: Int {
      result.map(it => it.0).has(number) == facts.is_on_offer(db, letter_id, number)
    }
  }

  claim if succeeds { facts.is_in_order(db, letter_id, result.map(it => it.0)) }

  order = letter(db, user, letter_id, :read).order
  open = all_wordings(db, letter_id).filter(((_, it)) => it.set_aside_by is none)
  kin = db.kinship(letter_id)
  open.sorted_by(((number, _)) => {
    first = kin.paragraph(number)
    (order.find(first) else order.size, first)
  })
}

// Every paragraph by its first wording, in the editor's order. Those that are set aside have places
// to keep too, so a new order has to start from this.
pub fn paragraph_order(db: State, user: User, letter_id: Str) -> List<Int> {
  claim succeeds == facts.may_read(db, user, letter_id)
  claim if succeeds { result.all_distinct(it => it) }
  claim if succeeds { facts.is_whole_order(result, db, letter_id) }

  order = letter(db, user, letter_id, :read).order
  kin = db.kinship(letter_id)
  firsts = kin.paragraphs(all_wordings(db, letter_id).map(it => it.0))
  prove every number: Int {
    not facts.is_proposed(db, letter_id, number) or firsts.has(facts.paragraph(kin, number))
  }

  by_place(firsts, order)
}

// Those that the `order` lacks come last, earliest first.
fn by_place(firsts: [Int], order: [Int]) -> List<Int> {
  proved require firsts.all_distinct(it => it)
  claim result.all_distinct(it => it)
  claim every first in firsts { result.has(first) }
  claim every a in firsts {
    every b in firsts {
      facts.is_ahead(result, a, b)
        == (facts.is_ahead(order, a, b) or (not facts.is_ahead(order, b, a) and a < b))
    }
  }

  // Thousands may be set aside, so this looks up each place just once.
  placed = firsts.map(first => (order.find(first) else order.size, first)).sorted()
  placed.map(it => it.1)
}

// One that's set aside is shown only to the editor, its author, and those who still insist on it.
pub fn wordings_set_aside(db: State, user: User, letter_id: Str) -> List<(Int, WordingRow)> {
  claim succeeds == facts.may_read(db, user, letter_id)
  claim if succeeds {
    every (number, it) in result { identical(db.paragraphs.row((letter_id, number)), some(it)) }
  }

  claim if succeeds {
    every number: Int {
      result.map(it => it.0).has(number) == facts.is_shown_aside(db, user, letter_id, number)
    }
  }

  parent = letter(db, user, letter_id, :read)
  mine = own_stance(db, user, letter_id) else Stance {}
  all_wordings(db, letter_id).filter(((number, it)) => {
    concerns_them = may_set_aside(user, parent, it) or mine.marks.get(number) == some(:essential)
    it.set_aside_by is not none and concerns_them
  })
}

// The wording that has these words, apart from the space at their ends, even if it's set aside. An
// earlier release may have saved several, and then one that's on offer comes first.
pub fn wording_saying(db: State, user: User, letter_id: Str, wording: Str) -> (Int, WordingRow)? {
  claim succeeds == facts.may_read(db, user, letter_id)
  claim if succeeds and result is some((number, it)) {
    identical(db.paragraphs.row((letter_id, number)), some(it))
      and facts.says(db, letter_id, number, wording)
  }

  claim if succeeds and result is none {
    every number: Int { not facts.says(db, letter_id, number, wording) }
  }

  _ = letter(db, user, letter_id, :read)
  words = unicode.trim(wording)
  all_wordings(db, letter_id)
    .filter(((_, it)) => unicode.trim(it.wording) == words)
    .min_by(((_, it)) => it.set_aside_by is not none)
}

fn all_wordings(db: State, letter_id: Str) -> List<(Int, WordingRow)> {
  claim every (number, it) in result { identical(db.paragraphs.row((letter_id, number)), some(it)) }
  claim every number: Int {
    db.paragraphs.row((letter_id, number)) is none or any it in result { it.0 == number }
  }

  claim result.strictly_sorted((a, b) => a.0 < b.0)

  rows.under(db.paragraphs, letter_id).map(((key, saved)) => (key.1, saved))
}

pub fn may_set_aside(user: User, parent: Letter, saved: WordingRow) -> Bool {
  is_editor(user, parent) or saved.author_id == user.id
}

// So an author can't undo the editor's decision, and the editor can't undo an author's.
pub fn may_bring_back(user: User, parent: Letter, saved: WordingRow) -> Bool {
  may_set_aside(user, parent, saved) and saved.set_aside_by == user.id
}

pub fn numbers_on_offer(db: State, user: User, letter_id: Str) -> List<Int> {
  wordings_on_offer(db, user, letter_id).map(((number, _)) => number)
}

pub fn wording(db: State, user: User, letter_id: Str, number: Int) -> WordingRow {
  _ = letter(db, user, letter_id, :read)
  db.paragraphs.get((letter_id, number))
    else fail calls.not_found("This letter has no such paragraph.")
}

// ## Marks

// Returns none if they haven't weighed in on this letter.
pub fn own_stance(db: State, user: User, letter_id: Str) -> Stance? {
  claim if result is not none { db.stances.row((letter_id, user.id))?.owner == user.id }
  claim identical(result, facts.own_stance(db, user, letter_id))

  stored = try db.stances.get((letter_id, user.id))
  stored.read(private_rows.read_as(user.id))
}

// Everyone's stances, with nothing to say whose they are, for the counts that all neighbors see.
// Only the editor's leave out disabled accounts, or staff could read someone's marks by disabling
// them.
pub fn unnamed_stances(db: State, user: User, letter_id: Str) -> List<Stance> {
  claim succeeds == facts.may_read(db, user, letter_id)
  claim if succeeds { identical(result, facts.stances_for(db, user, letter_id)) }

  if is_editor(user, letter(db, user, letter_id, :read)) {
    counted_neighbors(db, letter_id).map(neighbor => neighbor.stance)
  } else {
    rows.under(db.stances, letter_id).map(row => row.1).map(stored => opened(stored))
  }
}

pub data Neighbor { id: Text, stance: Stance }

pub fn named_stances(db: State, user: User, letter_id: Str) -> List<Neighbor> {
  claim if succeeds { db.letters.row(letter_id)?.editor_id == user.id }
  claim if succeeds { identical(result, facts.counted(db, letter_id)) }

  _ = letter(db, user, letter_id, :oversee)
  counted_neighbors(db, letter_id)
}

fn counted_neighbors(db: State, letter_id: Str) -> List<Neighbor> {
  claim identical(result, facts.counted(db, letter_id))

  stances = rows.under(db.stances, letter_id).map(row => row.1)
  stances
    .filter(stored => not db.disabled.has(stored.owner))
    .map(stored => Neighbor { id: stored.owner, stance: opened(stored) })
}

fn opened(stored: Private<Stance>) -> Stance {
  stored.read(private_rows.read_as(stored.owner)) else panic("its owner can read a row")
}

// ## What's public

// The ids of the letters that anyone may read a version of, newest first.
pub fn published(db: State) -> List<Text> {
  db.letters.all()
    .reversed()
    .keys()
    .filter(id => db.newest_version(id) > 0 and not db.taken_down.has(id))
}

pub fn version(db: State, letter_id: Str, number: Int) -> Version {
  claim succeeds == facts.is_public(db, letter_id, number)
  claim if succeeds {
    identical(db.versions.row((letter_id, number)), some(result))
  }

  check_not_taken_down(db, letter_id)
  db.versions.get((letter_id, number)) else fail calls.not_found("There's no such letter.")
}

// A version's signatures with their owners' ids, in the order that they were made.
pub fn signatures(db: State, letter_id: Str, number: Int) -> List<(Text, Signature)> {
  claim succeeds == facts.is_public(db, letter_id, number)
  claim if succeeds { facts.is_signing_order(result, db, letter_id, number) }
  claim if succeeds {
    is_permutation(result.map(it => it.1), facts.signatures(db, letter_id, number))
  }

  _ = version(db, letter_id, number)
  in_signing_order(db, letter_id, number)
}

// The same list, for someone who may remove a name from it.
pub fn signatures_to_strike(
  db: State,
  user: User,
  letter_id: Str,
  number: Int,
) -> List<(Text, Signature)> {
  check_may_strike(db, user, letter_id)
  in_signing_order(db, letter_id, number)
}

fn in_signing_order(db: State, letter_id: Str, number: Int) -> List<(Text, Signature)> {
  claim facts.is_signing_order(result, db, letter_id, number)
  claim is_permutation(result.map(it => it.1), facts.signatures(db, letter_id, number))

  found = rows.under(db.signatures, (letter_id, number))
  prove identical(
    found,
    db.signatures.entries().filter(row => row.0.0 == letter_id and row.0.1 == number),
  )

  saved = found.map(row => (row.0.2, row.1))
  prove identical(saved.map(it => it.1), facts.signatures(db, letter_id, number))
  prove saved.strictly_sorted((a, b) => a.0 < b.0)
  saved.sorted_by(it => it.1.signed_at)
}

// Names aren't verified, so someone has to be able to remove a false or abusive one.
pub fn may_strike(db: State, user: User, letter_id: Str) -> Bool {
  is_editor(user, letter(db, user, letter_id, :read)) or is_staff(user)
}

pub fn check_may_strike(db: State, user: User, letter_id: Str) {
  if not may_strike(db, user, letter_id) {
    fail calls.forbidden("Only the editor or this site's staff can remove someone else's name.")
  }
}
