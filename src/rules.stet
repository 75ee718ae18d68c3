// The rules that every change to the saved data has to follow. `State.rules` applies them. They say
// what must hold in their own terms, and don't call the code that makes the changes.
import server/saved_state { Tx }
import ../share/wording { wording_key }
import ./roles { Role }
import ./state { State }

fn is_by_author(tx: Tx) -> Bool { tx.role >= Role.author.rank() }
fn is_by_editor(tx: Tx) -> Bool { tx.role >= Role.editor.rank() }

pub fn names_are_own(before: State, after: State, tx: Tx) -> Bool {
  after.names.all_changes(before.names, (id, _, _) => id == tx.user_id or is_by_editor(tx))
}

pub fn alerts_are_own(before: State, after: State, tx: Tx) -> Bool {
  after.alerts.all_changes(before.alerts, (id, _, _) => id == tx.user_id)
}

pub fn only_editors_name_the_serial(before: State, after: State, tx: Tx) -> Bool {
  (after.title == before.title and after.introduction == before.introduction) or is_by_editor(tx)
}

pub fn only_authors_write(before: State, after: State, tx: Tx) -> Bool {
  after.facts.all_changes(before.facts, (_, _, _) => is_by_author(tx))
    and after.scenes.all_changes(before.scenes, (_, _, _) => is_by_author(tx))
    and after.versions.all_changes(before.versions, (_, _, _) => is_by_author(tx))
}

pub fn scenes_are_own(before: State, after: State, tx: Tx) -> Bool {
  after.scenes.all_changes(before.scenes, (_, old_scene, new_scene) => {
    previous = old_scene else return new_scene?.author_id == tx.user_id
    if new_scene is some(current) and current.author_id != previous.author_id { return false }
    previous.author_id == tx.user_id or is_by_editor(tx)
  })
}

// Its words are its versions, which are in another table.
pub fn versions_are_own(before: State, after: State, tx: Tx) -> Bool {
  after.versions.all_changes(before.versions, ((id, _), _, _) => {
    scene = before.scenes.get(id) else return after.scenes.get(id)?.author_id == tx.user_id
    scene.author_id == tx.user_id or is_by_editor(tx)
  })
}

// A page's words and choices are those of the version that it points to.
pub fn versions_are_fixed(before: State, after: State) -> Bool {
  after.versions.all_changes(before.versions, ((id, _), old_version, new_version) => {
    is_draft = before.scenes.get(id) is some(scene) and scene.place is none
    old_version is none or (new_version is none and is_draft)
  })
}

// The studio reads every scene's latest version, so one that's missing would break it for everyone.
pub fn scenes_keep_their_words(before: State, after: State) -> Bool {
  after.versions.all_changes(
    before.versions,
    ((id, _), _, version) => version is not none or not after.scenes.has(id),
  )
    and after.scenes.all_changes(before.scenes, (id, old_scene, new_scene) => {
      scene = new_scene else return true
      old_scene?.version == scene.version or after.versions.has((id, scene.version))
    })
}

// A scene that has a place keeps it, so it can't be deleted either. A new place comes last, and
// scenes that are published in one change each get their own.
pub fn places_are_fixed(before: State, after: State) -> Bool {
  after.last_place >= before.last_place
    and after.scenes.all_changes(before.scenes, (id, old_scene, new_scene) => {
      if old_scene?.place is some(place) { return new_scene?.place == place }
      new_place = new_scene?.place else return true
      before.last_place < new_place <= after.last_place
        and after.scenes.all_changes(before.scenes, (other_id, old_other, other) => {
          other_id == id or old_other?.place is not none or other?.place != new_place
        })
    })
}

pub fn published_scenes_offer_choices(before: State, after: State) -> Bool {
  after.scenes.all_changes(before.scenes, (id, _, new_scene) => {
    scene = new_scene else return true
    if scene.place is none or scene.is_withdrawn { return true }
    after.versions.get((id, scene.version)) is some(latest) and latest.script.choices.size > 0
  })
}

// Otherwise authors couldn't tell which fact a scene means.
pub fn new_wordings_are_distinct(before: State, after: State) -> Bool {
  after.facts.all_new_values(
    before.facts,
    fact => wording_key(fact.wording),
    key => after.facts.count_by(it => it.wording, key) == 1,
  )
}

// Removing a fact is rare, so that can afford to look through every scene and version.
pub fn mentioned_facts_exist(before: State, after: State) -> Bool {
  after.scenes.all_new_values(
    before.scenes,
    scene => scene.conditions.tested_facts(),
    ids => ids.all(id => after.facts.has(id)),
  )
    and after.versions.all_new_values(
      before.versions,
      version => version.script.changed_facts(),
      ids => ids.all(id => after.facts.has(id)),
    )
    and after.facts.all_changes(
      before.facts,
      (id, _, fact) => fact is not none or not is_mentioned(after, id),
    )
}

pub spec fn mentions(db: State, id: Str) -> Bool {
  (any entry in db.scenes.entries() { entry.1.conditions.tested_facts().has(id) })
    or (any entry in db.versions.entries() { entry.1.script.changed_facts().has(id) })
}

fn is_mentioned(db: State, id: Str) -> Bool {
  claim result == mentions(db, id)

  db.scenes.all().values().any(scene => scene.conditions.tested_facts().has(id))
    or db.versions.all().values().any(version => version.script.changed_facts().has(id))
}
