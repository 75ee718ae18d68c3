// How many books have each scene, version, choice and fact. These are queries of their own so that
// the screens which show them still work when there are too many books to count.
//
// Each Map is in the order of the world's own tables, so that says nothing of whose a book is.
import server/backend { Staff }
import ./access
import ./conditions { FactId }
import ./scene { SceneId }
import ./state { State }

export query of_scenes(staff: Staff, db: State) -> Map<SceneId, Int> {
  var books = Map.of(db.scenes.all().keys(), id => (copy id, 0))
  access.each_unnamed_story(db, staff, (_, story) => {
    for page in story.pages { books[page.scene_id] += 1 }
  })

  books
}

// It counts the books in which each fact holds, finished or not.
export query of_facts(staff: Staff, db: State) -> Map<FactId, Int> {
  var books = Map.of(db.facts.all().keys(), id => (copy id, 0))
  access.each_unnamed_story(db, staff, (_, story) => {
    for id in story.facts { books[id] += 1 }
  })

  books
}

// `by_version` has every version's number. `by_choice` has the id of each choice that the scene now
// offers, and counts the books in which it was made in any version.
pub data SceneCounts { books: Int, by_version: Map<Int, Int>, by_choice: Map<Int, Int> }

export query of_scene(staff: Staff, db: State, id: SceneId) -> SceneCounts {
  saved = access.scene(db, id)
  var by_version = Map.of(db.versions.all().under(id).keys(), ((_, number)) => (number, 0))
  var by_choice = Map.of(db.latest_script(id, saved).choices, choice => (choice.id, 0))
  access.each_unnamed_story(db, staff, (_, story) => {
    at = story.pages.find_where(page => page.scene_id == id) else return
    version = story.pages[at].version
    by_version[version] += 1
    decision = story.decisions.get(at) else return
    made = db.versions.read((id, version), it => it.script.choices[decision.choice].id)
      else panic("a version that's pointed to is never removed")
    if by_choice.has(made) { by_choice[made] += 1 }
  })

  SceneCounts { books: by_version.values().sum(), by_version, by_choice }
}
