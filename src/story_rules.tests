// These tests break each rule about stories on purpose, as rules.tests does for the others.
import server/private_rows { Private }
import ./conditions { Conditions }
import ./rules { add_scene, broken_between, edit_scene }
import ./story { Decision, Page }

fn page(scene_id: Str, version: Int = 1) -> Page {
  Page { scene_id, version, opened_at: Moment.epoch() }
}

// In every scene, the first choice makes "dead" true and "dry" false, and the second does nothing.
fn story(pages: List<Text>, picks: List<Size>, facts: List<Text>) -> Story {
  Story {
    began_at: Moment.epoch(),
    facts: Set.of(facts),
    pages: pages.map(id => page(id)),
    decisions: picks.map(choice => Decision { choice, made_at: Moment.epoch() }),
  }
}

// Rae has read "quay", and has yet to choose on "ferry".
fn sample_state() -> State {
  var sample = State { last_place: 6 }
  add_scene(edit sample, "quay", 1)
  add_scene(edit sample, "ferry", 2)
  add_scene(edit sample, "cut", 3)
  edit_scene(edit sample, "cut", it => it.is_withdrawn = true)
  add_scene(edit sample, "supper", 4, Conditions { rules_out: ["dead"] })
  add_scene(edit sample, "wake", 5, Conditions { needs: ["dead"] })
  add_scene(edit sample, "dawn", 6)
  add_scene(edit sample, "sketch", none)
  sample.stories.put(("rae", 1), Private("rae", story(["quay", "ferry"], [1], ["dry", "lamp"])))
  sample
}

fn save(edit db: State, new: Story) { db.stories.put(("rae", 1), Private("rae", new)) }

fn broken_by_saving(new: Story, user_id: Str = "rae", owner: Str = "rae") -> Text? {
  broken_between(
    sample_state(),
    user_id,
    :editor,
    db => db.stories.put(("rae", 1), Private(owner, new)),
  )
}

fn drowned_then(id: Str) -> Story { story(["quay", "ferry", Text(id)], [1, 0], ["lamp", "dead"]) }
fn saved_then(id: Str) -> Story { story(["quay", "ferry", Text(id)], [1, 1], ["dry", "lamp"]) }

test "either choice may be made, with the scene that follows it" {
  expect broken_by_saving(drowned_then("wake")) is none
  expect broken_by_saving(saved_then("supper")) is none
}

test "only its reader adds to a story" {
  rule = "only its reader adds to a story"
  expect broken_by_saving(drowned_then("wake"), user_id: "ed") == rule
  expect broken_by_saving(drowned_then("wake"), owner: "ed") == rule
  expect broken_between(sample_state(), "rae", :reader, db => db.stories.remove(("rae", 1))) == rule
}

test "her books are numbered from 1, with no gaps" {
  (number, begun) = (each(-1, 0, 2, 3), Private("rae", story(["quay"], [], [])))
  expect broken_between(
    sample_state(),
    "rae",
    :reader,
    db => db.stories.put(("rae", number), begun),
  ) == if number == 2 { none } else { some("her books are numbered from 1, with no gaps") }
}

test "only she changes which of her books is open" {
  rule = "only she changes which of her books is open"
  before = sample_state()
  expect broken_between(before, "rae", :reader, db => db.current_books.put("rae", 1)) is none
  expect broken_between(before, "ed", :editor, db => db.current_books.put("rae", 1)) == rule
  expect broken_between(before, "rae", :reader, db => db.current_books.put("rae", 2)) == rule
}

test "a page stays in her book as it is" {
  rule = "a page stays in her book as it is"
  var revised = drowned_then("wake")
  revised.pages[each(0, 1)].version = 2
  expect broken_by_saving(revised) == rule
  expect broken_by_saving(story(["quay"], [1], ["dry", "lamp"])) == rule
}

test "each choice is made only once" {
  rule = "each choice is made only once"
  expect broken_by_saving(story(["quay", "ferry"], [0], ["dry", "lamp"])) == rule
  expect broken_by_saving(story(["quay", "ferry", "supper"], [0, 1], ["dry", "lamp"])) == rule
}

test "her facts change only as her choices say" {
  rule = "her facts change only as her choices say"
  expect broken_by_saving(story(["quay", "ferry"], [1], ["dry", "lamp", "dead"])) == rule

  wrong: List<List<Text>> = [["lamp"], ["dead"], ["lamp", "dead", "dry"], ["lamp", "dead", "rich"]]
  for facts in wrong {
    expect broken_by_saving(story(["quay", "ferry", "dawn"], [1, 0], facts)) == rule
  }
}

test "a new page is an unread scene that fits" {
  rule = "a new page is an unread scene that fits"
  expect broken_by_saving(drowned_then(each("supper", "quay", "cut", "sketch", "none"))) == rule
  expect broken_by_saving(saved_then("wake")) == rule

  var outdated = drowned_then("wake")
  outdated.pages[2].version = 0
  expect broken_by_saving(outdated) == rule
}

test "a new page has a choice to make" {
  var dead_end = sample_state()
  expect dead_end.versions.update(("wake", 1), it => it.script.choices = [])
  saving = Private("rae", drowned_then("wake"))
  expect broken_between(dead_end, "rae", :reader, db => db.stories.put(("rae", 1), saving))
    == "a new page has a choice to make"
}

test "she gets the earliest scene that she can" {
  rule = "she gets the earliest scene that she can"
  expect broken_by_saving(drowned_then("dawn")) == rule
}

test "she only waits if no scene is available" {
  rule = "she only waits if no scene is available"
  expect broken_by_saving(story(["quay", "ferry"], [1, 0], ["lamp", "dead"])) == rule
}

test "a book is finished just when she has made an ending" {
  rule = "a book is finished just when she has made an ending"
  drowned = story(["quay", "ferry"], [1, 0], ["lamp", "dead"])
  finished = Story { ..drowned, is_finished: true }
  expect broken_by_saving(finished) == rule

  var deadly = sample_state()
  expect deadly.versions.update(("ferry", 1), it => it.script.choices[0].is_ending = true)
  expect broken_between(deadly, "rae", :reader, db => save(edit db, finished)) is none
  expect broken_between(deadly, "rae", :reader, db => save(edit db, drowned_then("wake"))) == rule

  // Nor can it be opened again.
  save(edit deadly, finished)
  for reopened in [drowned, drowned_then("wake")] {
    expect broken_between(deadly, "rae", :reader, db => save(edit db, reopened)) == rule
  }
}
