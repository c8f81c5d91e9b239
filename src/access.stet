// Who may see and do what. Queries and mutations get their rows from these functions, and don't
// test the user themselves.
import calls
import server/backend { User }
import server/private_rows { Private }
import ./facts
import ./ordering
import ./roles { Role }
import ./rows
import ./stance { Stance }
import ./state { Letter, Signature, State, Version, WordingRow }

// ## Letters

pub fn is_editor(user: User, letter: Letter) -> Bool { letter.editor_id == user.id }

pub fn is_staff(user: User) -> Bool { user.role >= Role.staff.rank() }

fn check_not_taken_down(db: State, id: Str) {
  if db.taken_down.has(id) {
    fail calls.forbidden("This site's staff have taken that letter down.")
  }
}

// The letters that a neighbor may read, with their ids, newest first.
pub fn letters(db: State, user: User) -> List<(Text, Letter)> {
  db.letters.all()
    .reversed()
    .to_list()
    .filter(((id, _)) => is_staff(user) or not db.taken_down.has(id))
}

// To `contribute` is to propose, mark or sign, and to `oversee` is to see who marked what.
pub type Action = read | contribute | oversee | shape | send

table refusal(action: Action, as_editor: Bool, is_sent: Bool) -> Str? {
  :oversee              | false | _    => "Only this letter's editor can see who marked what."
  :shape or :send       | false | _    => "Only this letter's editor can do that."
  :contribute or :shape | _     | true => "This letter has been sent, so it's closed."
  _                     | _     | _    => none
}

// Returns the letter if the user may do `action` to it. Otherwise the page shows why they may not.
pub fn letter(db: State, user: User, id: Str, action: Action) -> Letter {
  claim if succeeds { identical(db.letters.row(id), some(result)) }
  claim succeeds == match action {
    :read => facts.may_read(db, user, id)
    :contribute => facts.is_open(db, id)
    :oversee | :send => facts.is_up(db, id) and facts.is_editor(db, user, id)
    :shape => facts.is_open(db, id) and facts.is_editor(db, user, id)
  }

  saved = db.letters.get(id) else fail calls.not_found("There's no such letter.")
  if not is_staff(user) or action != :read { check_not_taken_down(db, id) }
  if refusal(action, is_editor(user, saved), saved.sent_at is not none) is some(reason) {
    fail calls.forbidden(reason)
  }

  saved
}

// ## Wordings

// The wordings that haven't been set aside, with their numbers, in the editor's order.
pub fn wordings_on_offer(db: State, user: User, letter_id: Str) -> List<(Int, WordingRow)> {
  claim succeeds == facts.may_read(db, user, letter_id)
  claim if succeeds {
    every (number, it) in result { identical(db.paragraphs.row((letter_id, number)), some(it)) }
  }

  claim if succeeds {
    every number: Int {
      result.map(it => it.0).has(number) == facts.is_on_offer(db, letter_id, number)
    }
  }

  claim if succeeds { facts.is_in_order(db, letter_id, result.map(it => it.0)) }

  parent = letter(db, user, letter_id, :read)
  offered = db.wordings(letter_id).filter(((_, it)) => it.set_aside_by is none)
  ordering.of_wordings(db, letter_id, parent, offered.map(it => it.0))
    .map(number => offered.first_where(it => it.0 == number) else panic("sorting adds none"))
}

pub fn numbers_on_offer(db: State, user: User, letter_id: Str) -> List<Int> {
  wordings_on_offer(db, user, letter_id).map(((number, _)) => number)
}

// One that's set aside is shown only to the editor, its author, and those who still insist on it.
pub fn wordings_set_aside(db: State, user: User, letter_id: Str) -> List<(Int, WordingRow)> {
  claim succeeds == facts.may_read(db, user, letter_id)
  claim if succeeds {
    every (number, it) in result { identical(db.paragraphs.row((letter_id, number)), some(it)) }
  }

  claim if succeeds {
    every number: Int {
      result.map(it => it.0).has(number) == facts.is_shown_aside(db, user, letter_id, number)
    }
  }

  parent = letter(db, user, letter_id, :read)
  mine = own_stance(db, user, letter_id) else Stance {}
  db.wordings(letter_id).filter(((number, it)) => {
    concerns_them = may_set_aside(user, parent, it) or mine.marks.get(number) == some(:essential)
    it.set_aside_by is not none and concerns_them
  })
}

pub fn may_set_aside(user: User, parent: Letter, saved: WordingRow) -> Bool {
  is_editor(user, parent) or saved.author_id == user.id
}

// So an author can't undo the editor's decision, and the editor can't undo an author's.
pub fn may_bring_back(user: User, parent: Letter, saved: WordingRow) -> Bool {
  may_set_aside(user, parent, saved) and saved.set_aside_by == user.id
}

pub fn wording(db: State, user: User, letter_id: Str, number: Int) -> WordingRow {
  _ = letter(db, user, letter_id, :read)
  db.paragraphs.get((letter_id, number))
    else fail calls.not_found("This letter has no such paragraph.")
}

// ## Marks

// Returns none if they haven't weighed in on this letter.
pub fn own_stance(db: State, user: User, letter_id: Str) -> Stance? {
  claim if result is not none { db.stances.row((letter_id, user.id))?.owner == user.id }
  claim identical(result, facts.own_stance(db, user, letter_id))

  stored = try db.stances.get((letter_id, user.id))
  stored.read(private_rows.read_as(user.id))
}

// Everyone's stances, with nothing to say whose they are, for the counts that all neighbors see.
// Only the editor's leave out disabled accounts, or staff could read someone's marks by disabling
// them.
pub fn unnamed_stances(db: State, user: User, letter_id: Str) -> List<Stance> {
  claim succeeds == facts.may_read(db, user, letter_id)
  claim if succeeds { identical(result, facts.stances_for(db, user, letter_id)) }

  if is_editor(user, letter(db, user, letter_id, :read)) {
    counted_neighbors(db, letter_id).map(neighbor => neighbor.stance)
  } else {
    rows.under(db.stances, letter_id).map(row => row.1).map(stored => opened(stored))
  }
}

pub data Neighbor { id: Text, stance: Stance }

pub fn named_stances(db: State, user: User, letter_id: Str) -> List<Neighbor> {
  claim if succeeds { db.letters.row(letter_id)?.editor_id == user.id }
  claim if succeeds { identical(result, facts.counted(db, letter_id)) }

  _ = letter(db, user, letter_id, :oversee)
  counted_neighbors(db, letter_id)
}

fn counted_neighbors(db: State, letter_id: Str) -> List<Neighbor> {
  claim identical(result, facts.counted(db, letter_id))

  stances = rows.under(db.stances, letter_id).map(row => row.1)
  stances
    .filter(stored => not db.disabled.has(stored.owner))
    .map(stored => Neighbor { id: stored.owner, stance: opened(stored) })
}

fn opened(stored: Private<Stance>) -> Stance {
  stored.read(private_rows.read_as(stored.owner)) else panic("its owner can read a row")
}

// ## What's public

// The ids of the letters that anyone may read a version of, newest first.
pub fn published(db: State) -> List<Text> {
  db.letters.all()
    .reversed()
    .keys()
    .filter(id => db.newest_version(id) > 0 and not db.taken_down.has(id))
}

pub fn version(db: State, letter_id: Str, number: Int) -> Version {
  claim succeeds == facts.is_public(db, letter_id, number)
  claim if succeeds {
    identical(db.versions.row((letter_id, number)), some(result))
  }

  check_not_taken_down(db, letter_id)
  db.versions.get((letter_id, number)) else fail calls.not_found("There's no such letter.")
}

// A version's signatures with their owners' ids, in the order that they were made.
pub fn signatures(db: State, letter_id: Str, number: Int) -> List<(Text, Signature)> {
  claim succeeds == facts.is_public(db, letter_id, number)
  claim if succeeds { facts.is_signing_order(result, db, letter_id, number) }

  _ = version(db, letter_id, number)
  ordering.of_signatures(db, letter_id, number)
}

// The same list, for someone who may remove a name from it.
pub fn signatures_to_strike(
  db: State,
  user: User,
  letter_id: Str,
  number: Int,
) -> List<(Text, Signature)> {
  check_may_strike(db, user, letter_id)
  ordering.of_signatures(db, letter_id, number)
}

// Names aren't verified, so someone has to be able to remove a false or abusive one.
pub fn may_strike(db: State, user: User, letter_id: Str) -> Bool {
  is_editor(user, letter(db, user, letter_id, :read)) or is_staff(user)
}

pub fn check_may_strike(db: State, user: User, letter_id: Str) {
  if not may_strike(db, user, letter_id) {
    fail calls.forbidden("Only the editor or this site's staff can remove someone else's name.")
  }
}
