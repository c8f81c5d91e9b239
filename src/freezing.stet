// Turning the draft into a version that can be signed.
import calls { Seen }
import server/backend { Now, User }
import ./access
import ./state { State, Version }

pub type Contents = state.Contents

// The version that freezing would make now.
pub data Preview { number: Int, contents: Contents }

export query preview(user: User, db: State, id: Text) -> Preview {
  letter = access.letter(db, user, id, :shape)
  included = access.paragraphs(db, user, id).filter(((number, _)) => letter.draft.has(number))
  contents = Contents {
    title: letter.heading.title,
    recipient: letter.heading.recipient,
    paragraphs: included.map(((_, paragraph)) => Text(paragraph.wording)),
  }

  Preview { number: db.newest_version(id) + 1, contents }
}

// Returns the new version's number.
export mutation freeze(user: User, edit db: State, now: Now, id: Text, seen: Seen<Preview>) -> Int {
  draft = access.letter(db, user, id, :shape).draft
  next = preview(user, db, id)
  seen.check_unchanged(
    next,
    message: "The draft has changed since you read it. Read it again before you freeze it.",
  )
  Preview { number, contents } = next
  if contents.paragraphs.is_empty() {
    fail calls.invalid("Switch in at least one paragraph first.")
  }

  if db.versions.get((id, number - 1))?.contents == contents {
    fail calls.invalid("Version {number - 1} already says exactly this.")
  }

  db.versions.insert((id, number), Version { contents, draft, frozen_at: now })
  number
}
