// These tests break each rule in `State.rules` on purpose. The mutations never do, so nothing else
// would notice if a rule were weakened or removed.

fn sample_state() -> State {
  var sample = State {}
  sample.facts.insert("dead", Fact { wording: "Mara is dead", is_secret: false })
  sample
}

// Returns the name of the first rule that this edit breaks, or none if it's allowed.
fn broken_by(user_id: Str, role: Role, make_edit: fn(edit State)) -> Text? {
  before = sample_state()
  var after = copy before, tx = saved_state.fake_tx(user_id, Moment.epoch(), role.rank())
  make_edit(edit after)
  saved_state.run_rules(before, after, edit tx)
  tx.broken_rule.map(error => "{error.text()}")
}

test "only an editor can set someone else's name" {
  expect broken_by("ann", :reader, db => db.names.put("ann", "Ann")) is none
  expect broken_by("ed", :editor, db => db.names.put("ann", "Ann")) is none
  expect broken_by("bo", each(:reader, :author), db => db.names.put("ann", "Ann"))
    == "only an editor can set someone else's name"
}

test "only authors add or change facts" {
  (id, lost) = (each("dead", "lost"), Fact { wording: "Mara is lost", is_secret: false })
  expect broken_by("ann", :author, db => db.facts.put(id, lost)) is none
  expect broken_by("rae", :reader, db => db.facts.put(id, lost))
    == "only authors add or change facts"
}
