// What has to be true of all the saved scenes at once. `State.invariants` tests it before a new
// release starts serving, and `State.rules` has `stet prove` show that every change keeps it true.
import ./scene { Scene, SceneId }
import ./state { State }

// No two scenes share a place, so "the earliest" has one answer. No place is beyond the last one
// that was given out, so the next comes after them all. And every published scene offers a choice.
pub spec fn is_sound(db: State) -> Bool {
  (every id: SceneId {
    if db.scenes.row(id)?.place is some(place) {
      place <= db.last_place
        and (every other: SceneId { other == id or db.scenes.row(other)?.place != place })
    }
  })
    and (every id: SceneId {
      if db.scenes.row(id) is some(scene) and scene.place is not none and not scene.is_withdrawn {
        db.versions.row((id, scene.version)) is some(latest) and latest.script.choices.size > 0
      }
    })
}

pub proof fn a_new_world_is_sound() { claim is_sound(State {}) }

pub fn is_found_sound(db: State) -> Bool {
  claim if result { is_sound(db) }

  scenes = db.all_scenes()
  are_in_one_order(scenes, db.last_place) and scenes.all(((id, scene)) => {
    if scene.place is none or scene.is_withdrawn { return true }
    db.versions.get((id, scene.version)) is some(latest) and latest.script.choices.size > 0
  })
}

fn are_in_one_order(scenes: [(SceneId, Scene)], last_place: Int) -> Bool {
  claim if result {
    every entry in scenes {
      if entry.1.place is some(place) {
        place <= last_place
          and (every other in scenes { other.0 == entry.0 or other.1.place != place })
      }
    }
  }

  var holders = Map<Int, SceneId>()
  for at, (id, scene) in scenes {
    invariant every earlier in scenes[..at] {
      if earlier.1.place is some(place) { place <= last_place and holders.get(place) == earlier.0 }
    }

    place = scene.place else continue
    if place > last_place or holders.has(place) { return false }
    holders[place] = id
  }

  true
}
