import ./rules { add_scene, edit_scene }

// Two drafts share the place none, and the sketch has no choices yet.
fn sample_state() -> State {
  var sample = State { last_place: 3 }
  for (id, place) in [("quay", some(1)), ("wake", some(3)), ("notes", none), ("sketch", none)] {
    add_scene(edit sample, id, place)
  }

  drop_choices(edit sample, "sketch")
  sample
}

fn drop_choices(edit db: State, id: Str) {
  expect db.versions.update((id, 1), it => it.script.choices = [])
}

test "saved scenes are refused if two share a place, or one is beyond the last" {
  for (place, is_allowed) in [(1, false), (2, true), (3, false), (4, false)] {
    var db = sample_state()
    add_scene(edit db, "ferry", place)
    expect is_found_sound(db) == is_allowed

    // A withdrawn scene may come back to its place.
    edit_scene(edit db, "ferry", it => it.is_withdrawn = true)
    expect is_found_sound(db) == is_allowed
  }
}

test "saved scenes are refused if a published one has no choice" {
  var db = sample_state()
  drop_choices(edit db, "wake")
  expect not is_found_sound(db)
  edit_scene(edit db, "wake", it => it.is_withdrawn = true)
  expect is_found_sound(db) and is_found_sound(State {})
}
