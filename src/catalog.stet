// What authors see of the collective's scenes.
import fields
import server/backend { Staff }
import ./access
import ./conditions { Conditions }
import ./publishing { Standing }
import ./scene { SceneId, Script, Status }
import ./state { State }

// `readers` counts the books that the scene is in.
pub data ListedScene {
  id: SceneId,
  place: Int?,
  title: Text,
  byline: Text,
  status: Status,
  conditions: Conditions,
  readers: Int,
}

pub ListedScene is fields.Fields

export query list(staff: Staff, db: State) -> List<ListedScene> {
  var readers = Map<SceneId, Int>()
  for story in access.unnamed_stories(db, staff) {
    for page in story.pages { readers.get_or_insert(page.scene_id, 0) += 1 }
  }

  db.all_scenes().map(((id, saved)) => {
    latest = db.version(id, saved.version)
    ListedScene {
      id,
      place: saved.place,
      title: latest.script.title,
      byline: latest.byline,
      status: saved.status(),
      conditions: saved.conditions,
      readers: readers.get(id) else 0,
    }
  })
}

pub data Details {
  standing: Standing,
  script: Script,
  byline: Text,
  place: Int?,
  saved_at: Moment,
  may_change: Bool,
}

export query details(staff: Staff, db: State, id: SceneId) -> Details {
  saved = access.scene(db, id)
  latest = db.version(id, saved.version)
  Details {
    standing: Standing(id, saved),
    script: latest.script,
    byline: latest.byline,
    place: saved.place,
    saved_at: latest.saved_at,
    may_change: access.may_change(staff.id, staff.role, saved),
  }
}
