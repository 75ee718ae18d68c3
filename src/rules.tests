// These tests break each rule on purpose. The mutations never do, so nothing else would notice if a
// rule were weakened or removed.
import ./conditions { Conditions }
import ./scene { Choice, Scene, Script, Version }
import ./state { Alert, Fact }

fn version(title: Str) -> Version {
  choices: List<Choice> = [
    Choice { id: 0, label: "Let go", makes_true: ["dead"], makes_false: ["dry"] },
    Choice { id: 1, label: "Hold on" },
  ]

  Version {
    script: Script { title, choices },
    byline: "Ann",
    saved_by: "Ann",
    saved_at: Moment.epoch(),
  }
}

pub fn add_scene(edit db: State, id: Str, place: Int?, conditions: Conditions = Conditions {}) {
  db.scenes.put(id, Scene { author_id: "ann", conditions, place })
  db.versions.put((id, 1), version(id))
}

fn sample_state() -> State {
  var sample = State {}
  for id in ["dead", "dry", "lamp", "spare"] {
    sample.facts.insert(id, Fact { wording: id, is_secret: false })
  }

  add_scene(edit sample, "sketch", none, Conditions { rules_out: ["lamp"] })
  add_scene(edit sample, "ferry", 1)
  sample.last_place = 1
  sample
}

// Returns the name of the first rule that this edit breaks, or none if it's allowed.
pub fn broken_between(before: State, user_id: Str, role: Role, make_edit: fn(edit State)) -> Text? {
  var after = copy before, tx = saved_state.fake_tx(user_id, Moment.epoch(), role.rank())
  make_edit(edit after)
  saved_state.run_rules(before, after, edit tx)
  tx.broken_rule.map(error => "{error.text()}")
}

fn broken_by(user_id: Str, role: Role, make_edit: fn(edit State)) -> Text? {
  broken_between(sample_state(), user_id, role, db => make_edit(edit db))
}

pub fn edit_scene(edit db: State, id: Str, make_edit: fn(edit Scene)) {
  expect db.scenes.update(id, saved => make_edit(edit saved))
}

fn delete_sketch(edit db: State) {
  db.versions.remove(("sketch", 1))
  db.scenes.remove("sketch")
}

test "only an editor can set someone else's name" {
  expect broken_by("ann", :reader, db => db.names.put("ann", "Ann")) is none
  expect broken_by("ed", :editor, db => db.names.put("ann", "Ann")) is none
  expect broken_by("bo", each(:reader, :author), db => db.names.put("ann", "Ann"))
    == "only an editor can set someone else's name"
}

test "only a reader turns her emails on or off" {
  expect broken_by("rae", :reader, db => db.alerts.put("rae", Alert {})) is none
  expect broken_by("ed", :editor, db => db.alerts.put("rae", Alert {}))
    == "only a reader turns her emails on or off"
}

test "only an editor changes the title page" {
  rule = "only an editor changes the title page"
  expect broken_by("ed", :editor, db => db.title = "Mine") is none
  expect broken_by("ann", :author, db => db.title = "Mine") == rule
  expect broken_by("ann", :author, db => db.introduction = "Mine") == rule
}

test "only authors write facts and scenes" {
  rule = "only authors write facts and scenes"
  (id, lost) = (each("dead", "lost"), Fact { wording: "Mara is lost", is_secret: false })
  expect broken_by("ann", :author, db => db.facts.put(id, lost)) is none
  expect broken_by("ann", :reader, db => db.facts.put(id, lost)) == rule
  expect broken_by("ann", :reader, db => db.scenes.remove("sketch")) == rule
  expect broken_by("ann", :reader, db => db.versions.put(("sketch", 2), version("Mine"))) == rule
}

test "only its author or an editor changes a scene" {
  rule = "only its author or an editor changes a scene"
  expect broken_by("ann", :author, db => add_scene(edit db, "new", none)) is none
  expect broken_by("bo", :author, db => add_scene(edit db, "new", none)) == rule
  expect broken_by("bo", :author, db => db.scenes.remove("sketch")) == rule
  expect broken_by("ed", :editor, db => db.scenes.remove("sketch")) is none
  expect broken_by("ed", :editor, db => edit_scene(edit db, "sketch", it => it.author_id = "ed"))
    == rule
}

test "only its author or an editor adds or removes a scene's versions" {
  rule = "only its author or an editor changes a scene"
  for (user_id, role, broken) in [("bo", Role.author, some(rule)), ("ed", :editor, none)] {
    expect broken_by(user_id, role, db => db.versions.put(("ferry", 2), version("New"))) == broken
    expect broken_by(user_id, role, db => delete_sketch(edit db)) == broken
  }

  expect broken_by("bo", :author, db => db.versions.remove(("sketch", 1))) == rule
  expect broken_by("ann", :author, db => db.versions.put(("nowhere", 1), version("New"))) == rule
}

test "a version never changes, and only a draft's is removed" {
  rule = "a version never changes, and only a draft's is removed"
  id = each("sketch", "ferry")
  expect broken_by("ann", :author, db => db.versions.put((id, 2), version("New"))) is none
  expect broken_by("ann", :author, db => db.versions.put((id, 1), version("New"))) == rule
  expect broken_by("ann", :author, db => delete_sketch(edit db)) is none
  expect broken_by("ann", :author, db => db.versions.remove(("ferry", 1))) == rule
}

fn broken_by_placing(id: Str, place: Int?) -> Text? {
  broken_by("ann", :author, db => {
    edit_scene(edit db, id, it => it.place = place)
    db.last_place = 2
  })
}

test "scenes stay in the order of publication" {
  rule = "scenes stay in the order of publication"
  expect broken_by_placing("sketch", 2) is none
  expect broken_by_placing("sketch", each(1, 3)) == rule
  expect broken_by_placing("ferry", 2) == rule and broken_by_placing("ferry", none) == rule
  expect broken_by("ann", :author, db => db.scenes.remove("ferry")) == rule
  expect broken_by("ann", :author, db => db.last_place = 0) == rule
}

fn broken_by_publishing_two(first: Int, second: Int) -> Text? {
  broken_by("ann", :author, db => {
    edit_scene(edit db, "sketch", it => it.place = first)
    add_scene(edit db, "wake", second)
    db.last_place = 3
  })
}

test "two scenes that are published in one change can't share a place" {
  expect broken_by_publishing_two(2, 3) is none and broken_by_publishing_two(3, 2) is none
  place = each(2, 3)
  expect broken_by_publishing_two(place, place) == "scenes stay in the order of publication"
}

fn broken_by_dropping_choices(id: Str) -> Text? {
  broken_by("ann", :author, db => {
    db.versions.put((id, 2), Version { ..version(id), script: Script { title: "Dead end" } })
    edit_scene(edit db, id, it => it.version = 2)
  })
}

test "a published scene offers a choice" {
  expect broken_by_dropping_choices("sketch") is none
  expect broken_by_dropping_choices("ferry") == "a published scene offers a choice"
}

test "a scene has its versions until it's deleted" {
  rule = "a scene has its versions until it's deleted"
  expect broken_by("ann", :author, db => db.versions.remove(("sketch", 1))) == rule
  expect broken_by("ann", :author, db => edit_scene(edit db, "sketch", it => it.version = 2))
    == rule
}

test "no two facts read alike, but a pair that was saved earlier can be told apart" {
  twin = Fact { wording: " DEAD", is_secret: false }
  expect broken_by("ann", :author, db => db.facts.put(each("twin", "spare"), twin))
    == "no two facts read alike"

  var earlier = sample_state()
  earlier.facts.insert("twin", twin)
  reworded = Fact { ..twin, wording: "drowned" }
  expect broken_between(earlier, "ann", :author, db => db.facts.put("twin", reworded)) is none
}

test "a scene's facts exist" {
  rule = "a scene's facts exist"
  expect broken_by("ann", :author, db => db.facts.remove("spare")) is none
  expect broken_by("ann", :author, db => db.facts.remove(each("dead", "dry", "lamp"))) == rule
  expect broken_by("ann", :author, db => add_scene(edit db, "new", none, Conditions {
    needs: ["lost"],
  })) == rule

  var lost = version("Lost")
  lost.script.choices[1].makes_true = ["lost"]
  expect broken_by("ann", :author, db => db.versions.put(("sketch", 2), lost)) == rule
}
