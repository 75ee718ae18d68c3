// What authors see of the collective's scenes.
import server/backend { Staff }
import ./access
import ./publishing { Standing }
import ./scene { SceneId, Script }
import ./state { State }

pub data Details {
  standing: Standing,
  script: Script,
  byline: Text,
  place: Int?,
  saved_at: Moment,
  may_change: Bool,
}

export query details(staff: Staff, db: State, id: SceneId) -> Details {
  saved = access.scene(db, id)
  latest = db.version(id, saved.version)
  Details {
    standing: Standing(id, saved),
    script: latest.script,
    byline: latest.byline,
    place: saved.place,
    saved_at: latest.saved_at,
    may_change: access.may_change(staff.id, staff.role, saved),
  }
}
