// Starting a letter, finding the ones that are being written, and recording that one was sent.
import calls { Edit }
import server/backend { Now, Tx, User }
import ./access
import ./account
import ./facts
import ./quotas
import ./state { Letter, State }

pub type Heading = state.Heading

pub type Standing = not_counted | likely | holding_out

pub data NewestVersion { number: Int, signature_count: Int, is_signed_by_me: Bool }

// A letter as one neighbor sees it, in a list or at the top of its screens. `unanswered` has the
// numbers of the wordings on offer that they haven't marked.
pub data Overview {
  key id: Text,
  heading: Heading,
  editor: Text,
  is_editor: Bool,
  counted: Int,
  likely: Int,
  my_standing: Standing,
  unanswered: List<Int>,
  newest: NewestVersion?,
  sent_at: Moment?,
  is_taken_down: Bool,
  may_take_down: Bool,
}

spec fn Overview.has_right_counts(self, db: State, user: User) -> Bool {
  (kin, draft) = (facts.kinship(db, @id), facts.draft(db, @id))
  standing: Standing = match facts.own_stance(db, user, @id) {
    none => :not_counted
    some(mine) => if facts.signs(mine, kin, draft) { :likely } else { :holding_out }
  }

  lists_unanswered = every it: Int {
    @unanswered.has(it)
      == (facts.is_on_offer(db, @id, it) and facts.own_mark(db, user, @id, it) is none)
  }

  number = facts.newest_version(db, @id)
  everyone = facts.stances_for(db, user, @id)
  @counted == everyone.size
    and @likely == everyone.count(it => facts.signs(it, kin, draft))
    and @my_standing == standing
    and lists_unanswered
    and match @newest {
      none => number == 0
      some(newest) => newest.number == number
        and newest.signature_count == facts.signature_count(db, @id, newest.number)
        and newest.is_signed_by_me == facts.has_signed(db, @id, newest.number, user.id)
    }
}

fn overview_of(db: State, user: User, id: Str, letter: Letter) -> Overview {
  proved require identical(db.letters.row(id), some(letter))
  claim succeeds == facts.may_read(db, user, id)
  claim if succeeds { result.id == id and result.has_right_counts(db, user) }

  everyone = access.unnamed_stances(db, user, id)
  mine = access.own_stance(db, user, id)
  kin = db.kinship(id)
  numbers = access.numbers_on_offer(db, user, id)
  Overview {
    id,
    heading: letter.heading,
    editor: account.name_of(db, letter.editor_id),
    is_editor: access.is_editor(user, letter),
    counted: everyone.size,
    likely: everyone.count(stance => stance.would_sign(kin, letter.draft)),
    my_standing: match mine {
      none => :not_counted
      some(stance) => if stance.would_sign(kin, letter.draft) { :likely } else { :holding_out }
    },
    unanswered: numbers.filter(number => mine?.marks.has(number) != true),
    newest: newest_of(db, user, id),
    sent_at: letter.sent_at,
    is_taken_down: db.taken_down.has(id),
    may_take_down: access.is_staff(user),
  }
}

fn newest_of(db: State, user: User, id: Str) -> NewestVersion? {
  number = db.newest_version(id)
  if number == 0 { return none }
  NewestVersion {
    number,
    signature_count: db.signatures.count_under((id, number)),
    is_signed_by_me: db.signatures.has((id, number, user.id)),
  }
}

export query list(user: User, db: State) -> List<Overview> {
  claim succeeds and every shown in result { shown.has_right_counts(db, user) }
  claim succeeds and every id: Text {
    result.any(it => it.id == id) == facts.may_read(db, user, id)
  }

  access.letters(db, user).map(((id, letter)) => overview_of(db, user, id, letter))
}

export query overview(user: User, db: State, id: Text) -> Overview {
  claim succeeds == facts.may_read(db, user, id)
  claim if succeeds { result.id == id and result.has_right_counts(db, user) }

  overview_of(db, user, id, access.letter(db, user, id, :read))
}

// Whoever starts a letter is its editor. Returns its id.
export mutation start(user: User, edit db: State, edit tx: Tx, heading: Heading) -> Text {
  if db.letters.count_by(it => it.editor, user.id) >= quotas.letters_per_account {
    fail calls.invalid(
      "You've started {quotas.letters_per_account} letters, which is one neighbor's share."
    )
  }

  id = tx.new_id()
  db.letters.insert(id, Letter { editor_id: user.id, heading })
  id
}

// Versions that are already frozen keep the title and the recipient that they were signed with.
export mutation edit_heading(
  user: User,
  edit db: State,
  id: Text,
  heading: Edit<Heading>,
) -> Heading {
  var letter = access.letter(db, user, id, :shape)
  letter.heading = heading.over(letter.heading)
  db.letters.put(id, letter)
  letter.heading
}

// The editor delivers the letter themselves. `number` is the version that they say they delivered.
export mutation mark_sent(user: User, edit db: State, now: Now, id: Text, number: Int) {
  letter = access.letter(db, user, id, :send)
  if number == 0 or number != db.newest_version(id) {
    fail calls.invalid("Only the newest frozen version can be marked as sent.")
  }

  if letter.sent_at is none { db.letters.put(id, Letter { ..letter, sent_at: now }) }
}

export mutation reopen(user: User, edit db: State, id: Text) {
  letter = access.letter(db, user, id, :send)
  db.letters.put(id, Letter { ..letter, sent_at: none })
}
