// These tests break each rule on purpose. The mutations never do, so nothing else would notice if a
// rule were weakened or removed.
import ../share/conditions { Conditions }
import ./scene { Choice, Scene, Script, Version }
import ./state { Fact }

fn version(title: Str) -> Version {
  choices: List<Choice> = [
    Choice { id: 0, label: "Let go", makes_true: ["dead"] },
    Choice { id: 1, label: "Hold on" },
  ]

  Version {
    script: Script { title, choices },
    byline: "Ann",
    saved_by: "Ann",
    saved_at: Moment.epoch(),
  }
}

fn add_scene(edit db: State, id: Str, place: Int?, conditions: Conditions = Conditions {}) {
  db.scenes.put(id, Scene { author_id: "ann", conditions, place })
  db.versions.put((id, 1), version(id))
}

fn sample_state() -> State {
  var sample = State {}
  sample.facts.insert("dead", Fact { wording: "Mara is dead", is_secret: false })
  add_scene(edit sample, "sketch", none)
  sample
}

// Returns the name of the first rule that this edit breaks, or none if it's allowed.
fn broken_by(user_id: Str, role: Role, make_edit: fn(edit State)) -> Text? {
  before = sample_state()
  var after = copy before, tx = saved_state.fake_tx(user_id, Moment.epoch(), role.rank())
  make_edit(edit after)
  saved_state.run_rules(before, after, edit tx)
  tx.broken_rule.map(error => "{error.text()}")
}

fn edit_scene(edit db: State, id: Str, make_edit: fn(edit Scene)) {
  expect db.scenes.update(id, saved => make_edit(edit saved))
}

test "only an editor can set someone else's name" {
  expect broken_by("ann", :reader, db => db.names.put("ann", "Ann")) is none
  expect broken_by("ed", :editor, db => db.names.put("ann", "Ann")) is none
  expect broken_by("bo", each(:reader, :author), db => db.names.put("ann", "Ann"))
    == "only an editor can set someone else's name"
}

test "only authors write facts and scenes" {
  rule = "only authors write facts and scenes"
  (id, lost) = (each("dead", "lost"), Fact { wording: "Mara is lost", is_secret: false })
  expect broken_by("ann", :author, db => db.facts.put(id, lost)) is none
  expect broken_by("ann", :reader, db => db.facts.put(id, lost)) == rule
  expect broken_by("ann", :reader, db => db.scenes.remove("sketch")) == rule
  expect broken_by("ann", :reader, db => db.versions.put(("sketch", 2), version("Mine"))) == rule
}

test "only its author or an editor changes a scene" {
  rule = "only its author or an editor changes a scene"
  expect broken_by("ann", :author, db => add_scene(edit db, "new", none)) is none
  expect broken_by("bo", :author, db => add_scene(edit db, "new", none)) == rule
  expect broken_by("bo", :author, db => db.scenes.remove("sketch")) == rule
  expect broken_by("ed", :editor, db => db.scenes.remove("sketch")) is none
  expect broken_by("ed", :editor, db => edit_scene(edit db, "sketch", it => it.author_id = "ed"))
    == rule
}

test "a version never changes" {
  expect broken_by("ann", :author, db => db.versions.put(("sketch", 2), version("New"))) is none
  expect broken_by("ann", :author, db => db.versions.put(("sketch", 1), version("New")))
    == "a version never changes"
}
