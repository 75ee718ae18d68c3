// What authors see of the collective's scenes.
import fields
import server/backend { Staff }
import ./access
import ./conditions { Conditions, FactId }
import ./publishing { Standing }
import ./scene { SceneId, Script, Status }
import ./state { State }

pub data ListedScene {
  id: SceneId,
  place: Int?,
  title: Text,
  byline: Text,
  status: Status,
  conditions: Conditions,
}

pub ListedScene is fields.Fields

export query list(_: Staff, db: State) -> List<ListedScene> {
  db.all_scenes().map(((id, saved)) => {
    latest = db.version(id, saved.version)
    ListedScene {
      id,
      place: saved.place,
      title: latest.script.title,
      byline: latest.byline,
      status: saved.status(),
      conditions: saved.conditions,
    }
  })
}

// `never_made_true` has the facts that it needs and that no other published scene can make true
// without ending the story.
pub data Details {
  standing: Standing,
  script: Script,
  byline: Text,
  place: Int?,
  may_change: Bool,
  never_made_true: List<FactId>,
}

export query details(staff: Staff, db: State, id: SceneId) -> Details {
  saved = access.scene(db, id)
  latest = db.version(id, saved.version)
  attainable = made_true_in_print(db, apart_from: id)
  Details {
    standing: Standing(id, saved),
    script: latest.script,
    byline: latest.byline,
    place: saved.place,
    may_change: access.may_change(staff.id, staff.role, saved),
    never_made_true: saved.conditions.needs.filter(fact => not attainable.has(fact)),
  }
}

// The facts that a choice of a published scene makes true, as that scene now stands. An ending
// doesn't count, since no scene comes after it.
pub fn made_true_in_print(db: State, apart_from: SceneId? = none) -> Set<FactId> {
  var facts = Set<FactId>()
  for (id, saved) in db.all_scenes() {
    if id == apart_from or saved.status() is not :published { continue }
    for choice in db.latest_script(id, saved).choices {
      if not choice.is_ending { facts.extend(choice.makes_true) }
    }
  }

  facts
}
