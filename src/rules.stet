// What each rule in `State.rules` means. Each function compares the State before a change with the
// State after it, and `user_id` is the person who made the change.
import unicode
import ./quotas
import ./rows
import ./state { State }

pub fn only_own_name(before: State, after: State, user_id: Str) -> Bool {
  after.names.all_changes(before.names, (id, _, _) => id == user_id)
}

// A letter is never deleted and never changes hands, since its editor can see people's marks.
pub fn only_own_letters(before: State, after: State, user_id: Str) -> Bool {
  after.letters.all_changes(before.letters, (_, old_letter, new_letter) => {
    letter = new_letter else return false
    if old_letter is some(previous) and previous.editor_id != user_id { return false }
    letter.editor_id == user_id
  })
}

pub fn wordings_keep_their_words(before: State, after: State, user_id: Str) -> Bool {
  after.paragraphs.all_changes(before.paragraphs, ((letter_id, _), old_row, new_row) => {
    row = new_row else return false
    previous = old_row else return row.author_id == user_id
    may_set_aside =
      previous.author_id == user_id or before.letters.get(letter_id)?.editor_id == user_id
    may_set_aside
      and row.author_id == previous.author_id
      and row.topic == previous.topic
      and row.wording == previous.wording
  })
}

// A mark goes by a wording's number, so a copy would shed the marks of the original. This tests
// only new rows, since an earlier release may have saved copies.
pub fn new_wordings_are_not_copies(before: State, after: State) -> Bool {
  after.paragraphs.all_changes(before.paragraphs, ((id, number), old_row, new_row) => {
    (none, some(row)) = (old_row, new_row) else return true
    words = unicode.trim(row.wording)
    rows.under(after.paragraphs, id)
      .all(((key, other)) => { key.1 == number or unicode.trim(other.wording) != words })
  })
}

// Only the change that adds a wording can say which paragraph it belongs to.
pub fn wordings_keep_their_paragraph(before: State, after: State) -> Bool {
  after.kinships.all_changes(before.kinships, (id, _, _) => {
    (was, now) = (before.kinship(id), after.kinship(id))
    (was.firsts.keys() + now.firsts.keys()).all(number => {
      now.paragraph(number) == was.paragraph(number)
        or (after.paragraphs.has((id, number)) and not before.paragraphs.has((id, number)))
    })
  })
}

pub fn only_own_marks(before: State, after: State, user_id: Str) -> Bool {
  after.stances.all_changes(before.stances, ((_, neighbor_id), _, stance) => {
    neighbor_id == user_id and (stance is none or stance?.owner == user_id)
  })
}

pub fn versions_stay_frozen(before: State, after: State, user_id: Str) -> Bool {
  after.versions.all_changes(before.versions, ((letter_id, _), old_version, _) => {
    old_version is none and before.letters.get(letter_id)?.editor_id == user_id
  })
}

pub fn only_own_signature(before: State, after: State, user_id: Str) -> Bool {
  after.signatures.all_changes(before.signatures, ((_, _, signer_id), _, new_signature) => {
    signature = new_signature else return true
    signer_id == user_id and before.names.get(user_id) == signature.name
  })
}

// The version has to be there before the change, so the one that freezes it can't bring any along.
pub fn signatures_follow_the_freeze(before: State, after: State) -> Bool {
  after.signatures.all_changes(before.signatures, ((letter_id, number, _), _, signature) => {
    if signature is none { return true }
    letter = before.letters.get(letter_id) else return false
    before.versions.has((letter_id, number))
      and number == before.newest_version(letter_id)
      and letter.sent_at is none
  })
}

pub fn signatures_stay(before: State, after: State, user_id: Str) -> Bool {
  after.signatures.all_changes(before.signatures, ((letter_id, _, signer_id), _, signature) => {
    if signature is not none { return true }
    signer_id == user_id or before.letters.get(letter_id)?.editor_id == user_id
  })
}

pub fn nothing_is_moderated(before: State, after: State) -> Bool {
  after.taken_down.all_changes(before.taken_down, (_, _, _) => false)
    and after.disabled.all_changes(before.disabled, (_, _, _) => false)
}

// This tests only new rows, so a letter that's over a quota that was lowered can still be edited.
pub fn additions_are_within_quotas(before: State, after: State) -> Bool {
  letters_fit = after.letters.all_changes(before.letters, (_, old_letter, new_letter) => {
    (none, some(letter)) = (old_letter, new_letter) else return true
    after.letters.count_by(it => it.editor, letter.editor_id) <= quotas.letters_per_account
  })

  wordings_fit = after.paragraphs.all_changes(before.paragraphs, ((id, _), old_row, new_row) => {
    (none, some(row)) = (old_row, new_row) else return true
    after.paragraphs.count_by(it => it.letter_and_author, (id, row.author_id))
      <= quotas.proposals_per_editor
  })

  versions_fit = after.versions.all_changes(
    before.versions,
    ((_, number), _, _) => number <= quotas.versions_per_letter,
  )

  letters_fit and wordings_fit and versions_fit
}

// ## Invariants

// The forecast counts every number in a draft, but only wordings on offer are shown and frozen.
// These two keep those the same.
pub fn additions_are_on_offer(before: State, after: State) -> Bool {
  after.letters.all_changes(before.letters, (id, old_letter, new_letter) => {
    letter = new_letter else return true
    letter.draft.all(
      number => old_letter?.draft.has(number) == true or is_on_offer(after, id, number)
    )
  })
}

pub fn drafted_wordings_stay(before: State, after: State) -> Bool {
  after.paragraphs.all_changes(before.paragraphs, ((id, number), _, _) => {
    is_on_offer(after, id, number) or after.letters.get(id)?.draft.has(number) != true
  })
}

// Every draft is tested at a start, so this needn't ask a change to mend one that was unsound.
pub fn drafts_have_one_wording_each(before: State, after: State) -> Bool {
  after.letters.all_changes(before.letters, (id, _, _) => keeps_one_wording_each(before, after, id))
    and after.kinships.all_changes(
      before.kinships,
      (id, _, _) => keeps_one_wording_each(before, after, id),
    )
}

fn keeps_one_wording_each(before: State, after: State, id: Str) -> Bool {
  has_one_wording_each(after, id)
    or not has_one_wording_each(before, id)
    or (before.letters.get(id) is some(earlier)
      and not earlier.draft.all(number => is_on_offer(before, id, number)))
}

fn has_one_wording_each(db: State, id: Str) -> Bool {
  letter = db.letters.get(id) else return true
  kin = db.kinships.get(id) else return true
  letter.draft.all(a => letter.draft.all(b => a == b or not kin.joins(a, b)))
}

fn is_on_offer(db: State, letter_id: Str, number: Int) -> Bool {
  db.paragraphs.get((letter_id, number)) is some(row) and row.set_aside_by is none
}
