// Turning the draft into a version that can be signed.
import calls { Seen }
import server/backend { Now, User }
import ./access
import ./facts
import ./quotas
import ./state { State, Version }

pub type Contents = state.Contents

// The version that freezing would make now.
pub data Preview { number: Int, contents: Contents }

export query preview(user: User, db: State, id: Text) -> Preview {
  claim succeeds == (facts.is_open(db, id) and facts.is_editor(db, user, id))

  (_, contents) = draft_in_full(db, user, id)
  Preview { number: db.newest_version(id) + 1, contents }
}

// The numbers of the draft's wordings, and its words.
fn draft_in_full(db: State, user: User, id: Str) -> (List<Int>, Contents) {
  claim succeeds == (facts.is_open(db, id) and facts.is_editor(db, user, id))
  claim if succeeds { facts.has_words_of(result.1, db, id, result.0) }
  claim if succeeds { facts.is_in_order(db, id, result.0) }
  claim if succeeds {
    every number: Int {
      result.0.has(number)
        == (facts.draft(db, id).has(number) and facts.is_on_offer(db, id, number))
    }
  }

  letter = access.letter(db, user, id, :shape)
  included =
    access.wordings_on_offer(db, user, id).filter(((number, _)) => letter.draft.has(number))
  contents = Contents {
    title: letter.heading.title,
    recipient: letter.heading.recipient,
    paragraphs: included.map(((_, saved)) => Text(saved.wording)),
  }

  (included.map(((number, _)) => number), contents)
}

// Returns the new version's number.
export mutation freeze(user: User, edit db: State, now: Now, id: Text, seen: Seen<Preview>) -> Int {
  // The version is the one that the editor saw. `State.rules` has the proof that it's the draft.
  claim if succeeds {
    result == seen.value.number and db.versions.row((id, result))?.contents == seen.value.contents
  }

  // Nobody's signature is left behind for the sake of the very same words.
  claim if succeeds {
    db.versions.row((id, result - 1))?.contents != seen.value.contents
  }

  // The editor can freeze any other draft that has a paragraph, until the letter has all its
  // versions.
  claim if preview(user, old db, id) returns current
      and seen.value == current
      and current.number <= quotas.versions_per_letter
      and not current.contents.paragraphs.is_empty()
      and (old db).versions.row((id, current.number - 1))?.contents != current.contents {
    succeeds
  }

  (draft, contents) = draft_in_full(db, user, id)
  number = db.newest_version(id) + 1
  seen.check_unchanged(
    Preview { number, contents },
    message: "The draft has changed since you read it. Read it again before you freeze it.",
  )
  if contents.paragraphs.is_empty() {
    fail calls.invalid("Switch in at least one paragraph first.")
  }

  if db.versions.get((id, number - 1))?.contents == contents {
    fail calls.invalid("Version {number - 1} already says exactly this.")
  }

  if number > quotas.versions_per_letter {
    fail calls.invalid(
      "This letter already has {quotas.versions_per_letter} versions, and can't have more."
    )
  }

  db.versions.insert((id, number), Version { contents, draft, frozen_at: now })
  number
}
