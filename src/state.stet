// What the server saves, and the rules that it follows. Rows are held in memory, and each change is
// synced to a log on disk before the reply is sent.
import server/members
import server/private_rows { Private }
import server/saved_state
import server/store
import ./facts
import ./kinship { Kinship }
import ./roles { Role }
import ./rows
import ./rules
import ./stance { Stance }

// A form shows the message that follows each `where`.
pub type UserName = Text
  where not it.is_blank() and it.char_count() <= 100, "Enter a name of up to 100 characters."

pub type Title = Text
  where not it.is_blank() and it.char_count() <= 120, "Enter a title of up to 120 characters."

pub type Recipient = Text
  where not it.is_blank() and it.char_count() <= 120, "Say who it's to, in up to 120 characters."

pub type Background = Text where it.char_count() <= 1_000, "Keep this to 1,000 characters."

// `background` is a note for the neighbors, and is no part of the letter itself.
pub data Heading { title: Title, recipient: Recipient, background: Background = "" }

// `draft` has the numbers of the wordings that are switched in. The `order` is kept apart from
// that, so that a paragraph which is switched out and back in returns to its place. It lists each
// paragraph by its first wording.
pub data Letter {
  editor_id: Text,
  heading: Heading,
  draft: List<Int> = [],
  order: List<Int> = [],
  sent_at: Moment? = none,
}

pub data LetterIndexes { editor: store.Index<Text> }

pub LetterIndexes is store.Indexes<Text, Letter> {
  fn add_keys(edit self, _id: Text, letter: Letter) { @editor.add(letter.editor_id) }
}

pub type Topic = Text
  where not it.is_blank() and it.char_count() <= 40, "Give it a label of up to 40 characters."

pub type Wording = Text
  where not it.is_blank() and it.char_count() <= 1_500,
    "Write a paragraph of up to 1,500 characters."

// One wording of a paragraph. `topic` is what neighbors call it, and only `wording` goes in the
// letter. People's marks refer to it, so one that's unwanted is set aside instead of deleted.
pub type WordingRow = Paragraph

// These two and their table keep the names that they were first saved under, when a paragraph had
// just one wording.
pub data Paragraph { author_id: Text, topic: Topic, wording: Wording, set_aside_by: Text? = none }

pub data ParagraphIndexes { letter_and_author: store.Index<(Text, Text)> }

pub ParagraphIndexes is store.Indexes<(Text, Int), Paragraph> {
  fn add_keys(edit self, key: (Text, Int), paragraph: Paragraph) {
    @letter_and_author.add((key.0, paragraph.author_id))
  }
}

// All the words that a signer puts their name to.
pub data Contents { title: Text, recipient: Text, paragraphs: List<Text> }

// `draft` has the numbers of the wordings in `contents`, in the same order. The first release
// saved them in the order that they were switched in, so don't rely on the order in an older row.
pub data Version { contents: Contents, draft: List<Int>, frozen_at: Moment }

pub type SignerDetail = Text where it.char_count() <= 60, "Keep this to 60 characters."

// This has the name as it was when they signed, and whatever they put under it, such as a street.
pub data Signature { name: UserName, detail: SignerDetail, signed_at: Moment }

pub type State {
  // By user id. Show these to others, and not email addresses.
  pub names: store.Table<Text, UserName> = store.Table(),
  pub letters: store.Table<Text, Letter, store.InMemory, LetterIndexes> = store.Table(),  // by id

  // The wordings, by letter and number. A letter's are numbered from 1 as they're proposed.
  pub paragraphs: store.Table<(Text, Int), Paragraph, store.InMemory, ParagraphIndexes> =
    store.Table(),

  // By letter. One has a row here once any of its paragraphs has a second wording.
  pub kinships: store.Table<Text, Kinship> = store.Table(),

  // By letter and user id. Someone is part of a letter's count once they have a row here.
  pub stances: store.Table<(Text, Text), Private<Stance>> = store.Table(),

  // By letter and number. A letter's versions are numbered from 1 as they're frozen.
  pub versions: store.Table<(Text, Int), Version> = store.Table(),

  // By letter, version and user id, so that a signature belongs to just one version. It's changed
  // only by the two methods below, and main.stet lists who may call those.
  pub readonly signatures: store.Table<(Text, Int, Text), Signature> = store.Table(),

  // When staff took a letter down, by its id, and when they disabled an account, by user id.
  pub taken_down: store.Table<Text, Moment> = store.Table(),
  pub disabled: store.Table<Text, Moment> = store.Table(),
}

pub State is store.Tables

// This is 0 if none has been frozen.
pub fn State.newest_version(self, letter_id: Str) -> Int { @versions.count_under(letter_id) }

// All that were proposed for the letter, even those that are set aside, by number.
pub fn State.wordings(self, letter_id: Str) -> List<(Int, WordingRow)> {
  claim every (number, it) in result { identical(@paragraphs.row((letter_id, number)), some(it)) }
  claim every number: Int {
    @paragraphs.row((letter_id, number)) is none or any it in result { it.0 == number }
  }

  claim result.strictly_sorted((a, b) => a.0 < b.0)

  rows.under(@paragraphs, letter_id).map(((key, saved)) => (key.1, saved))
}

pub fn State.kinship(self, letter_id: Str) -> Kinship {
  claim identical(result, facts.kinship(self, letter_id))

  @kinships.get(letter_id) else Kinship {}
}

pub fn State.add_signature(edit self, key: (Text, Int, Text), signature: Signature) {
  @signatures.insert(key, signature)
}

pub fn State.remove_signature(edit self, key: (Text, Int, Text)) { @signatures.remove(key) }

pub spec fn State.differs_only_in_letters(self, other: State) -> Bool {
  identical(self, State { ..other, letters: @letters })
}

pub const database = saved_state.Database<State>.new()

// Users sign in with an email address that they've shown is theirs. Their session is in a cookie.
pub const store_options: saved_state.Options = saved_state.Options {
  members: members.Options {
    token_transport: :cookie,
    names: :confirmed_emails,
    // So that an admin who leaves can be removed by another. Any admin can then demote or disable
    // the rest, so say that in your README.
    top_role: Role.admin.rank(),
  },
}

pub State is saved_state.Stored {
  keeps_members = true
  keeps_jobs = true
  staff_role = Role.staff.rank()  // The lowest rank for an export that takes `Staff`.

  // This runs after every change, and nothing is saved if a rule is broken. Each `proved require`
  // also has `stet prove` show that no mutation can break that rule. rules.stet spells them out.
  fn rules(before: State, after: State, edit tx: saved_state.Tx) {
    // A new table won't compile until it's listed here, as a reminder to give it a rule.
    State {
      names: _,
      letters: _,
      paragraphs: _,
      kinships: _,
      stances: _,
      versions: _,
      signatures: _,
      taken_down: _,
      disabled: _,
    } = after

    is_staff = tx.role >= Role.staff.rank()

    kept_names = tx.keeps_rule(
      "only staff can set someone else's name",
      is_staff or rules.only_own_name(before, after, tx.user_id),
    )
    proved require kept_names

    kept_moderation = tx.keeps_rule(
      "only staff take a letter down or leave a neighbor out of the count",
      is_staff or rules.nothing_is_moderated(before, after),
    )
    proved require kept_moderation

    kept_letters = tx.keeps_rule(
      "only its editor starts or changes a letter",
      rules.only_own_letters(before, after, tx.user_id),
    )
    proved require kept_letters

    kept_wordings = tx.keeps_rule(
      "a wording is its author's own, and its words never change",
      rules.wordings_keep_their_words(before, after, tx.user_id),
    )
    proved require kept_wordings

    kept_copies_out = tx.keeps_rule(
      "a new wording doesn't have the words of another of its letter's",
      rules.new_wordings_are_not_copies(before, after),
    )
    proved require kept_copies_out

    kept_kinships = tx.keeps_rule(
      "a wording belongs to one paragraph for good",
      rules.wordings_keep_their_paragraph(before, after),
    )
    proved require kept_kinships

    kept_marks = tx.keeps_rule(
      "nobody makes, changes or removes another's marks",
      rules.only_own_marks(before, after, tx.user_id),
    )
    proved require kept_marks

    kept_versions = tx.keeps_rule(
      "only the editor freezes a version, and then it never changes",
      rules.versions_stay_frozen(before, after, tx.user_id),
    )
    proved require kept_versions

    kept_signers = tx.keeps_rule(
      "only its owner puts a name on a letter",
      rules.only_own_signature(before, after, tx.user_id),
    )
    proved require kept_signers

    kept_apart = tx.keeps_rule(
      "a version starts with no signatures, and only the newest takes any, until it's sent",
      rules.signatures_follow_the_freeze(before, after),
    )
    proved require kept_apart

    kept_signatures = tx.keeps_rule(
      "only its owner, the editor or staff take a name off",
      is_staff or rules.signatures_stay(before, after, tx.user_id),
    )
    proved require kept_signatures

    kept_quotas = tx.keeps_rule(
      "nobody adds letters, wordings or versions past their quota",
      rules.additions_are_within_quotas(before, after),
    )
    proved require kept_quotas

    // Whichever change adds a version, it's the next one, and it's the draft word for word.
    if not tx.skips_proof {
      proved require every id: Text {
        every number: Int {
          if facts.drafts_are_sound(before)
              and before.versions.row((id, number)) is none
              and after.versions.row((id, number)) is some(version) {
            number == facts.newest_version(before, id) + 1
              and facts.is_the_draft(version, before, id)
          }
        }
      }
    }
  }

  // These run after every change too, and a new release tests them on the rows that it starts with.
  fn invariants(before: State, after: State, edit checks: saved_state.Checks) {
    kept_additions = checks.keeps_rule(
      "only a wording that's on offer goes in a draft",
      rules.additions_are_on_offer(before, after),
    )
    proved require kept_additions

    kept_drafts = checks.keeps_rule(
      "a wording that's in a draft stays on offer",
      rules.drafted_wordings_stay(before, after),
    )
    proved require kept_drafts

    kept_one_each = checks.keeps_rule(
      "a draft has at most one wording of a paragraph",
      rules.drafts_have_one_wording_each(before, after),
    )
    proved require kept_one_each

    // These are steps toward the last line.
    proved require every id: Text {
      every number in facts.draft(after, id) {
        if checks.have_passed() {
          facts.draft(before, id).has(number) or facts.is_on_offer(after, id, number)
        }
      }
    }

    proved require every id: Text {
      if facts.drafts_are_sound(before) and checks.have_passed() {
        facts.has_one_wording_each(facts.kinship(after, id), facts.draft(after, id))
      }
    }

    proved require if facts.drafts_are_sound(before) and checks.have_passed() {
      facts.drafts_are_sound(after)
    }
  }
}

pub proof fn drafts_start_sound() { claim facts.drafts_are_sound(State {}) }
