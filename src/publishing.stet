// Publishing a scene, withdrawing it, and deleting a draft.
import calls { Seen }
import server/backend { Staff, Tx }
import ./conditions { Conditions }
import ./access
import ./scene { Scene, SceneId, Status }
import ./state { State }

// What each of these decisions depends on. The page passes back the one that it showed.
pub data Standing { id: SceneId, status: Status, version: Int, conditions: Conditions }

pub fn Standing.new(id: SceneId, saved: Scene) -> Standing {
  Standing { id, status: saved.status(), version: saved.version, conditions: saved.conditions }
}

fn scene_as_seen(db: State, tx: Tx, seen: Seen<Standing>) -> Scene {
  saved = access.scene_to_change(db, tx.user_id, tx.role, seen.value.id)
  seen.check_unchanged(Standing(seen.value.id, saved))
  saved
}

// The scene is as they saw it.
spec fn is_as_seen(db: State, seen: Standing) -> Bool {
  db.scenes.row(seen.id) is some(saved)
    and saved.version == seen.version
    and saved.conditions == seen.conditions
    and (saved.place is none) == (seen.status is :draft)
    and (saved.place is none or saved.is_withdrawn == (seen.status is :withdrawn))
}

// That scene alone has changed, and it still has the words and the conditions that they saw.
spec fn only_changes_status(
  before: State,
  after: State,
  seen: Standing,
  is_withdrawn: Bool,
) -> Bool {
  identical(after.versions, before.versions)
    and after.scenes.differs_only_at(before.scenes, seen.id)
    and after.scenes.row(seen.id) is some(saved)
    and saved.version == seen.version
    and saved.conditions == seen.conditions
    and saved.place is not none
    and saved.is_withdrawn == is_withdrawn
}

export mutation publish(_: Staff, edit db: State, edit tx: Tx, seen: Seen<Standing>) {
  claim if succeeds { is_as_seen(old db, seen.value) }
  claim if succeeds { only_changes_status(old db, db, seen.value, false) }

  saved = scene_as_seen(db, tx, seen)
  put_in_print(edit db, seen.value.id, saved)
}

// A scene that was withdrawn goes back to the place that it had.
pub fn put_in_print(edit db: State, id: SceneId, take saved: Scene) {
  db.latest_script(id, saved).check_is_complete()
  if saved.place is none {
    db.last_place += 1
    saved.place = db.last_place
  }

  saved.is_withdrawn = false
  db.scenes.put(id, saved)
}

// Nobody else is given the scene, but it stays in the books that have it.
export mutation withdraw(_: Staff, edit db: State, edit tx: Tx, seen: Seen<Standing>) {
  claim if succeeds { is_as_seen(old db, seen.value) }
  claim if succeeds { only_changes_status(old db, db, seen.value, true) }

  var saved = scene_as_seen(db, tx, seen)
  if saved.status() is :draft { fail calls.invalid("This scene hasn't been published.") }
  saved.is_withdrawn = true
  db.scenes.put(seen.value.id, saved)
}

export mutation delete_draft(_: Staff, edit db: State, edit tx: Tx, seen: Seen<Standing>) {
  claim if succeeds { is_as_seen(old db, seen.value) }
  claim if succeeds {
    db.scenes.differs_only_at(old db.scenes, seen.value.id) and db.scenes.row(seen.value.id) is none
  }

  // Every other scene keeps its versions.
  claim every key: (SceneId, Int) {
    key.0 == seen.value.id or identical(db.versions.row(key), (old db).versions.row(key))
  }

  (id, saved) = (seen.value.id, scene_as_seen(db, tx, seen))
  if saved.status() is not :draft {
    fail calls.invalid("This scene may be in readers' books, so it can only be withdrawn.")
  }

  _ = db.versions.remove_range(:under(id))
  db.scenes.remove(id)
}
