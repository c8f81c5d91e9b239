// These tests break each rule in `State.rules` on purpose. The mutations never do, so nothing else
// would notice if a rule were weakened or removed.
import ./kinship { kinship_of }
import ./stance { stance_of }

pub fn empty_state() -> State { State {} }

// Ann edits the letter "elm" and has frozen a version. Bo has proposed and marked its wording,
// and signed it.
fn sample_state() -> State {
  var sample = State {}
  sample.names.insert("ann", "Ann")
  sample.names.insert("bo", "Bo")
  sample.letters.insert("elm", letter_by("ann"))
  sample.paragraphs.insert(("elm", 1), wording_by("bo"))
  sample.stances.insert(("elm", "bo"), Private("bo", stance_of(essential: [1])))
  sample.versions.insert(("elm", 1), version_saying("Slow down."))
  sample.signatures.insert(("elm", 1, "bo"), signed("Bo"))
  sample
}

fn letter_by(editor_id: Str, title: Title = "Elm Street") -> Letter {
  Letter { editor_id, heading: Heading { title, recipient: "the council" } }
}

fn wording_by(author_id: Str, wording: Wording = "Slow down.") -> WordingRow {
  WordingRow { author_id, topic: "Speed", wording }
}

fn version_saying(wording: Text) -> Version {
  contents = Contents { title: "Elm Street", recipient: "the council", paragraphs: [wording] }
  Version { contents, draft: [1], frozen_at: Moment.epoch() }
}

fn signed(name: UserName, detail: SignerDetail = "") -> Signature {
  Signature { name, detail, signed_at: Moment.epoch() }
}

fn is_allowed(user_id: Str, role: Role = :member, make_edit: fn(edit State)) -> Bool {
  is_allowed_from(sample_state(), user_id, role, make_edit)
}

fn is_allowed_from(before: State, user_id: Str, role: Role, make_edit: fn(edit State)) -> Bool {
  var after = copy before, tx = saved_state.fake_tx(user_id, Moment.epoch(), role.rank())
  make_edit(edit after)
  saved_state.run_rules(before, after, edit tx)
  tx.broken_rule is none
}

test "only staff can set someone else's name" {
  expect is_allowed("ann", db => db.names.put("ann", "Annie"))
  expect not is_allowed("bo", db => db.names.put("ann", "Annie"))
  expect is_allowed("bo", :staff, db => db.names.put("ann", "Annie"))
}

test "only its editor starts or changes a letter" {
  expect is_allowed("bo", db => db.letters.put("oak", letter_by("bo")))
  expect is_allowed("ann", db => db.letters.put("elm", letter_by("ann", "Oak Street")))
  expect not is_allowed("bo", db => db.letters.put("oak", letter_by("ann")))
  expect not is_allowed("bo", :admin, db => db.letters.put("elm", letter_by("ann", "Oak Street")))
  expect not is_allowed(each("ann", "bo"), db => db.letters.put("elm", letter_by("bo")))
  expect not is_allowed("ann", db => db.letters.remove("elm"))
}

test "a wording is its author's own, and its words never change" {
  expect is_allowed("cy", db => db.paragraphs.put(("elm", 2), wording_by("cy", "Hurry.")))
  expect not is_allowed("ann", db => db.paragraphs.put(("elm", 2), wording_by("cy", "Hurry.")))

  anyone = each("ann", "bo")
  expect not is_allowed(anyone, db => db.paragraphs.put(("elm", 1), wording_by("bo", "Hurry.")))
  expect not is_allowed(anyone, db => db.paragraphs.put(("elm", 1), wording_by("ann")))
  expect not is_allowed(anyone, db => db.paragraphs.remove(("elm", 1)))
}

test "a new wording doesn't have the words of another of its letter's" {
  var before = sample_state()
  original = wording_by("bo", each("Slow down.", "Slow down.\n"))
  before.paragraphs.put(("elm", 1), WordingRow { ..original, set_aside_by: each(none, "bo") })
  wording: Wording = each("Slow down.", " Slow down. ", "\u{a0}Slow down.\u{3000}")
  again = WordingRow { author_id: "cy", topic: "Safety", wording }
  expect not is_allowed_from(before, "cy", :admin, db => db.paragraphs.put(("elm", 2), again))
  expect is_allowed_from(before, "cy", :member, db => db.paragraphs.put(("oak", 1), again))
  expect not is_allowed("cy", db => {
    for number in [1, 2] { db.paragraphs.put(("oak", number), again) }
  })
}

test "a copy that an earlier release saved can still be set aside and brought back" {
  var before = sample_state()
  (offered, aside) = (wording_by("cy"), WordingRow { ..wording_by("cy"), set_aside_by: "cy" })
  before.paragraphs.put(("elm", 2), offered)
  expect is_allowed_from(before, "cy", :member, db => db.paragraphs.put(("elm", 2), aside))
  before.paragraphs.put(("elm", 2), aside)
  expect is_allowed_from(before, "cy", :member, db => db.paragraphs.put(("elm", 2), offered))
}

test "a wording belongs to one paragraph for good" {
  var before = sample_state()
  before.paragraphs.put(("elm", 2), wording_by("bo", "Hurry."))
  before.paragraphs.put(("elm", 3), wording_by("bo", "Stop."))
  before.kinships.put("elm", kinship_of([[1, 2]]))
  expect is_allowed_from(before, "cy", :member, db => {
    db.paragraphs.put(("elm", 4), wording_by("cy", "Wait."))
    db.kinships.put("elm", kinship_of([[1, 2], [3, 4]]))
  })

  // These part two wordings, join two paragraphs, and lay claim to a wording that's yet to come.
  changed = each(kinship_of([]), kinship_of([[1, 2, 3]]), kinship_of([[1, 2, 4]]))
  expect not is_allowed_from(before, "ann", :admin, db => db.kinships.put("elm", changed))
  expect not is_allowed_from(before, "ann", :admin, db => db.kinships.remove("elm"))
}

test "only its author or the editor sets a wording aside" {
  user_id = each("ann", "bo", "cy")
  aside = WordingRow { ..wording_by("bo"), set_aside_by: user_id }
  expect is_allowed(user_id, db => db.paragraphs.put(("elm", 1), aside)) == (user_id != "cy")
}

test "nobody makes, changes or removes another's marks" {
  easy = stance_of(fine: [1])
  expect is_allowed("bo", db => db.stances.put(("elm", "bo"), Private("bo", easy)))
  expect is_allowed("bo", db => db.stances.remove(("elm", "bo")))
  expect not is_allowed("ann", :admin, db => db.stances.remove(("elm", "bo")))

  (neighbor, owner) = each(("bo", "bo"), ("cy", "cy"), ("bo", "ann"), ("ann", "bo"))
  expect not is_allowed("ann", db => db.stances.put(("elm", neighbor), Private(owner, easy)))
}

test "only the editor freezes a version, and then it never changes" {
  other = version_saying("Hurry.")
  expect is_allowed("ann", db => db.versions.put(("elm", 2), other))
  expect not is_allowed("bo", :admin, db => db.versions.put(("elm", 2), other))
  expect not is_allowed("ann", db => db.versions.put(("elm", 1), other))
  expect not is_allowed("ann", db => db.versions.remove(("elm", 1)))
}

test "only its owner puts a name on a letter" {
  expect is_allowed("ann", db => db.signatures.put(("elm", 1, "ann"), signed("Ann")))
  expect not is_allowed("ann", :admin, db => db.signatures.put(("elm", 1, "ann"), signed("Bo")))
  expect not is_allowed("ann", :admin, db => db.signatures.put(("elm", 1, "cy"), signed("Ann")))
  expect not is_allowed("ann", db => db.signatures.put(("elm", 1, "bo"), signed("Bo", "Mayor")))
}

test "a version starts with no signatures, not even its editor's" {
  expect not is_allowed("ann", db => db.signatures.put(("elm", 2, "ann"), signed("Ann")))
  expect not is_allowed("ann", db => {
    db.versions.put(("elm", 2), version_saying("Hurry."))
    db.signatures.put(("elm", 2, "ann"), signed("Ann"))
  })
}

test "a version that has been replaced or sent takes no signatures" {
  var before = sample_state()
  if each(true, false) {
    before.versions.insert(("elm", 2), version_saying("Hurry."))
  } else {
    before.letters.put("elm", Letter { ..letter_by("ann"), sent_at: Moment.epoch() })
  }

  expect not is_allowed_from(before, "ann", :member, db => {
    db.signatures.put(("elm", 1, "ann"), signed("Ann"))
  })
}

test "another neighbor can't take a name off" {
  expect is_allowed("bo", db => db.signatures.remove(("elm", 1, "bo")))
  expect not is_allowed("cy", db => db.signatures.remove(("elm", 1, "bo")))
}

test "only staff take a letter down or leave a neighbor out of the count" {
  role = each(Role.member, Role.staff)
  expect is_allowed("ann", role, db => db.taken_down.put("elm", Moment.epoch())) == (role == :staff)
  expect is_allowed("ann", role, db => db.disabled.put("bo", Moment.epoch())) == (role == :staff)
}

test "a draft never has a wording that's missing or set aside" {
  drafted = Letter { ..letter_by("ann"), draft: [1] }
  aside = WordingRow { ..wording_by("bo"), set_aside_by: "ann" }
  expect is_allowed("ann", db => db.letters.put("elm", drafted))
  expect not is_allowed("ann", db => db.letters.put("elm", Letter { ..drafted, draft: [1, 2] }))

  var with_aside = sample_state(), with_draft = sample_state()
  with_aside.paragraphs.put(("elm", 1), aside)
  expect not is_allowed_from(with_aside, "ann", :member, db => db.letters.put("elm", drafted))
  with_draft.letters.put("elm", drafted)
  expect not is_allowed_from(with_draft, "ann", :member, db => db.paragraphs.put(("elm", 1), aside))
}

test "a draft never has two wordings of one paragraph" {
  var before = sample_state()
  before.paragraphs.put(("elm", 2), wording_by("bo", "Hurry."))
  are_kin = each(false, true)
  if are_kin { before.kinships.put("elm", kinship_of([[1, 2]])) }
  (one, both) =
    (Letter { ..letter_by("ann"), draft: [2] }, Letter { ..letter_by("ann"), draft: [1, 2] })
  expect is_allowed_from(before, "ann", :member, db => db.letters.put("elm", one))
  before.letters.put("elm", one)
  expect is_allowed_from(before, "ann", :member, db => db.letters.put("elm", both)) != are_kin
}

test "nobody adds letters, wordings or versions past their quota" {
  extra = each(0, 1)
  expect is_allowed("bo", db => {
    for i in 0..50 + extra { db.letters.put("oak {i}", letter_by("bo")) }
  }) == (extra == 0)

  expect is_allowed("ann", db => {
    for i in 0..200 + extra {
      db.paragraphs.put(("elm", i + 2), wording_by("ann", "No. {i}"))
    }
  }) == (extra == 0)

  expect is_allowed("ann", db => db.versions.put(("elm", 50 + extra), version_saying("Hurry.")))
    == (extra == 0)
}

test "someone who is over their quota can still edit their letters" {
  var before = sample_state()
  for i in 0..60 { before.letters.put("oak {i}", letter_by("ann")) }
  expect is_allowed_from(
    before,
    "ann",
    :member,
    db => db.letters.put("elm", letter_by("ann", "Elm")),
  )
}
