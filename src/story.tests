import ./conditions { Conditions }

const now = Moment.epoch()

fn entry(id: Str, place: Int?, conditions: Conditions = Conditions {}) -> (SceneId, Scene) {
  (Text(id), Scene { author_id: "ann", conditions, place })
}

fn titles(story: Story) -> List<Text> { story.pages.map(page => page.scene_id) }

test "she gets the earliest published scene that fits, and then waits for another" {
  var scenes: List<(SceneId, Scene)> = [
    entry("wake", 4, Conditions { needs: ["dead"] }),
    entry("draft", none),
    entry("supper", 3, Conditions { rules_out: ["dead"] }),
    entry("ferry", 2),
  ]

  drown = Choice { id: 0, label: "Let go", makes_true: ["dead"] }
  revive = Choice { id: 0, label: "Ring the bell", makes_false: ["dead"] }
  var story = Story { began_at: now }
  for choice in [drown, revive, drown] {
    story.turn_page(scenes, now)
    story.choose([choice], 0, now)
  }

  story.turn_page(scenes, now)
  expect titles(story) == ["ferry", "wake", "supper"] and story.open_page() is none

  scenes.push(entry("grave", 5))
  story.turn_page(scenes, now)
  expect story.open_page()?.scene_id == "grave"
}

test "she can't pass a page without choosing" {
  var story = Story { began_at: now }
  for _ in 0..2 {
    story.turn_page([entry("ferry", 1), entry("supper", 2)], now)
  }

  expect titles(story) == ["ferry"]
}

test "an ending changes her facts, and no page comes after it" {
  scenes = [entry("ferry", 1), entry("supper", 2)]
  var story = Story { began_at: now }
  story.turn_page(scenes, now)
  story.choose([Choice { id: 0, label: "Swim", makes_true: ["dead"], is_ending: true }], 0, now)
  story.turn_page(scenes, now)
  expect titles(story) == ["ferry"] and story.is_finished and story.facts.keys() == ["dead"]
  expect not story.is_waiting(scenes) and not story.is_waiting([])
}

// ## Against a plain model, which keeps a story's facts as bits

type Bits = u8 where it < 8

data DrawnScene {
  place: u8?,
  is_withdrawn: Bool,
  needs: Bits,
  rules_out: Bits,
  makes_true: Bits,
  makes_false: Bits,
  luck: u8,
}

// Endings are rare, so that most stories are still long.
fn DrawnScene.is_ending(self) -> Bool { @luck % 8 == 7 }

fn ids(bits: u8) -> List<FactId> {
  masks: List<u8> = [1, 2, 4]
  masks.filter(mask => (bits & mask) != 0).map(mask => "{mask}")
}

fn read_by_model(drawn: [DrawnScene]) -> List<Text> {
  var unread = List.filled_by(drawn.size, i => i), facts: u8 = 0, read = List<Text>()
  unread.retain(i => drawn[i].place is not none and not drawn[i].is_withdrawn)
  unread.sort_by(i => drawn[i].place else 0)
  loop {
    at = unread.find_where(
      i => (drawn[i].needs & ~facts) == 0 and (drawn[i].rules_out & facts) == 0
    ) else return read
    i = unread.remove(at)
    read.push("{i}")
    if drawn[i].is_ending() { return read }
    facts = (facts & ~drawn[i].makes_false) | drawn[i].makes_true
  }
}

test "any pool of scenes is read in the same order as by the model" (drawn: List<DrawnScene>) {
  var scenes = List<(SceneId, Scene)>(), story = Story { began_at: now }
  for i, one in drawn {
    conditions = Conditions { needs: ids(one.needs), rules_out: ids(one.rules_out) }
    scenes.push(entry("{i}", one.place.map(place => Int(place)), conditions))
    scenes[i].1.is_withdrawn = one.is_withdrawn
  }

  loop {
    story.turn_page(scenes, now)
    page = story.open_page() else break
    one = drawn[page.scene_id.to_int() else never]
    (makes_true, makes_false) = (ids(one.makes_true), ids(one.makes_false))
    only = Choice { id: 0, label: "Go on", makes_true, makes_false, is_ending: one.is_ending() }
    story.choose([only], 0, now)
  }

  expect titles(story) == read_by_model(drawn)
}
