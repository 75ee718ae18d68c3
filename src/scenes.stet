// Writing scenes.
import calls { Edit }
import server/backend { Staff, Tx }
import ./access
import ./account
import ./manuscript { Manuscript }
import ./scene { Scene, SceneId, Script, Version }
import ./state { State }

export query to_edit(staff: Staff, db: State, id: SceneId) -> Manuscript {
  manuscript.of_scene(db, id, access.scene_to_change(db, staff.id, staff.role, id))
}

export mutation add(_: Staff, edit db: State, edit tx: Tx, written: Manuscript) -> SceneId {
  // It's saved whole, as a new draft that no reader can get, and no other scene is touched.
  claim if succeeds {
    (old db).scenes.row(result) is none
      and saved_manuscript(db, result) == written
      and db.scenes.row(result)?.place is none
      and leaves_others_alone(old db, db, result)
  }

  add_draft(edit db, edit tx, written)
}

pub fn add_draft(edit db: State, edit tx: Tx, written: Manuscript) -> SceneId {
  written.check_makes_sense(db)
  id = tx.new_id()
  added = Scene { author_id: tx.user_id, conditions: written.conditions }
  save_version(edit db, tx, id, added, written.script)
  db.scenes.insert(id, added)
  id
}

export mutation update(
  _: Staff,
  edit db: State,
  edit tx: Tx,
  id: SceneId,
  change: Edit<Manuscript>,
) -> Manuscript {
  // An edit is only saved over the scene that its form began with, and it's saved whole.
  claim if succeeds {
    saved_manuscript(old db, id) is some(was)
      and change.over(was) == result
      and saved_manuscript(db, id) == result
  }

  // It never publishes or withdraws the scene, and no other scene is touched.
  claim if succeeds {
    db.scenes.row(id)?.place == (old db).scenes.row(id)?.place
      and db.scenes.row(id)?.is_withdrawn == (old db).scenes.row(id)?.is_withdrawn
      and leaves_others_alone(old db, db, id)
  }

  var saved = access.scene_to_change(db, tx.user_id, tx.role, id)
  previous = manuscript.of_scene(db, id, saved)
  written = change.over(previous)
  written.check_makes_sense(db)
  if saved.status() is :published { written.script.check_is_complete() }

  saved.conditions = written.conditions
  if written.script != previous.script {
    saved.version += 1
    save_version(edit db, tx, id, saved, written.script)
  }

  db.scenes.put(id, saved)
  written
}

spec fn saved_manuscript(db: State, id: SceneId) -> Manuscript? {
  saved = try db.scenes.row(id)
  latest = try db.versions.row((id, saved.version))
  Manuscript { script: latest.script, conditions: saved.conditions }
}

spec fn leaves_others_alone(before: State, after: State, id: SceneId) -> Bool {
  after.scenes.differs_only_at(before.scenes, id)
    and (every key: (SceneId, Int) {
      key.0 == id or identical(after.versions.row(key), before.versions.row(key))
    })
}

fn save_version(edit db: State, tx: Tx, id: SceneId, saved: Scene, script: Script) {
  (byline, saved_by) = (account.name_of(db, saved.author_id), account.name_of(db, tx.user_id))
  db.versions.insert((id, saved.version), Version { script, byline, saved_by, saved_at: tx.now })
}
