// Loading the sample world.
import calls
import server/backend { Staff, Tx }
import ./conditions { FactId, FactIds }
import ./access
import ./manuscript { Manuscript }
import ./publishing
import ./sample_world
import ./scenes
import ./state { Fact, State }

fn is_empty(db: State) -> Bool { db.scenes.size() == 0 and db.facts.size() == 0 }

export query is_offered(staff: Staff, db: State) -> Bool {
  access.is_editor(staff.role) and is_empty(db)
}

// The scenes are published as the editor's own. A serial that has been named keeps its title page.
export mutation load(staff: Staff, edit db: State, edit tx: Tx) {
  // It writes over nothing that anyone has written.
  claim if succeeds {
    (db.title == old db.title or old db.title == state.first_title)
      and (db.introduction == old db.introduction
        or old db.introduction == state.first_introduction)
      and (old db).scenes.entries().is_empty()
      and (old db).facts.entries().is_empty()
  }

  access.check_editor(staff)
  if not is_empty(db) {
    fail calls.invalid("The sample can only be loaded into an empty world.")
  }

  if db.title == state.first_title {
    db.title = sample_world.title
    if db.introduction == state.first_introduction { db.introduction = sample_world.introduction }
  }

  fact_ids = add_facts(edit db, edit tx)
  publish_all(
    edit db,
    edit tx,
    sample_world.scenes.map(written => with_fact_ids(written, fact_ids)),
  )
}

// Returns their ids, by wording.
fn add_facts(edit db: State, edit tx: Tx) -> Map<Text, FactId> {
  claim every id: FactId {
    (old db).facts.row(id) is none or db.facts.row(id) is not none
  }

  var ids = Map<Text, FactId>()
  for wording in sample_world.facts {
    id = tx.new_id()
    db.facts.insert(id, Fact { wording, is_secret: sample_world.secret_facts.has(wording) })
    ids[wording] = id
  }

  ids
}

fn publish_all(edit db: State, edit tx: Tx, manuscripts: [Manuscript]) {
  claim if succeeds { only_gains_scenes(old db, db, tx.user_id) }

  for written in manuscripts {
    invariant only_gains_scenes(old db, db, tx.user_id)

    id = scenes.add_draft(edit db, edit tx, written)
    publishing.put_in_print(edit db, id, access.scene(db, id))
  }
}

// What the rules need to know of that loop: it leaves what was there, and adds complete scenes,
// each in a place of its own, that name only facts that exist.
spec fn only_gains_scenes(before: State, after: State, author_id: Str) -> Bool {
  after.last_place >= before.last_place
    and (every key: (Text, Int) {
      identical(after.versions.row(key), before.versions.row(key))
        or (before.versions.row(key) is none
          and before.scenes.row(key.0) is none
          and after.scenes.row(key.0)?.author_id == author_id
          and after.versions.row(key) is some(added)
          and added.script.changed_facts().all(fact => after.facts.row(fact) is not none))
    })
    and (every id: Text {
      identical(after.scenes.row(id), before.scenes.row(id))
        or (before.scenes.row(id) is none
          and after.scenes.row(id) is some(added)
          and added.author_id == author_id
          and added.conditions.tested_facts().all(fact => after.facts.row(fact) is not none)
          and added.place is some(place)
          and before.last_place < place <= after.last_place
          and after.versions.row((id, added.version)) is some(version)
          and version.script.choices.size > 0)
    })
    and (every id: Text {
      every other: Text {
        if id != other and before.scenes.row(id) is none and before.scenes.row(other) is none {
          after.scenes.row(id) is none
            or after.scenes.row(id)?.place != after.scenes.row(other)?.place
        }
      }
    })
}

fn with_fact_ids(take written: Manuscript, ids: Map<Text, FactId>) -> Manuscript {
  replace_wordings(edit written.conditions.needs, ids)
  replace_wordings(edit written.conditions.rules_out, ids)
  for edit choice in written.script.choices {
    replace_wordings(edit choice.makes_true, ids)
    replace_wordings(edit choice.makes_false, ids)
  }

  written
}

fn replace_wordings(edit facts: FactIds, ids: Map<Text, FactId>) {
  facts = facts.map(wording => Text(ids.get(wording) else panic("the sample lists its facts")))
}
