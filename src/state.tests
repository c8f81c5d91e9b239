// These tests break each rule in `State.rules` on purpose. The mutations never do, so nothing else
// would notice if a rule were weakened or removed.

// Ann edits the letter "elm".
fn sample_state() -> State {
  var sample = State {}
  sample.letters.insert("elm", letter_by("ann"))
  sample
}

fn letter_by(editor_id: Str, title: Title = "Elm Street") -> Letter {
  Letter { editor_id, heading: Heading { title, recipient: "the council" } }
}

fn is_allowed(user_id: Str, role: Role = :member, make_edit: fn(edit State)) -> Bool {
  before = sample_state()
  var after = copy before, tx = saved_state.fake_tx(user_id, Moment.epoch(), role.rank())
  make_edit(edit after)
  saved_state.run_rules(before, after, edit tx)
  tx.broken_rule is none
}

test "only staff can set someone else's name" {
  expect is_allowed("ann", db => db.names.put("ann", "Annie"))
  expect not is_allowed("bo", db => db.names.put("ann", "Annie"))
  expect is_allowed("bo", :staff, db => db.names.put("ann", "Annie"))
}

test "only its editor starts or changes a letter" {
  expect is_allowed("bo", db => db.letters.put("oak", letter_by("bo")))
  expect is_allowed("ann", db => db.letters.put("elm", letter_by("ann", "Oak Street")))
  expect not is_allowed("bo", db => db.letters.put("oak", letter_by("ann")))
  expect not is_allowed("bo", :admin, db => db.letters.put("elm", letter_by("ann", "Oak Street")))
  expect not is_allowed(each("ann", "bo"), db => db.letters.put("elm", letter_by("bo")))
  expect not is_allowed("ann", db => db.letters.remove("elm"))
}
