// The versions of a scene, so that authors can see what earlier readers have in their books.
import calls
import server/backend { Staff }
import ./access
import ./scene { SceneId, Script }
import ./state { State }

pub data ListedVersion { key number: Int, saved_by: Text, saved_at: Moment }

// `versions` has the newest first. `previous` is the script before the one that's shown.
pub data History { versions: List<ListedVersion>, number: Int, shown: Script, previous: Script? }

// With no `number`, it shows the latest.
export query of_scene(_: Staff, db: State, id: SceneId, number: Int?) -> History {
  latest = access.scene(db, id).version
  wanted = number else latest
  if not (1 <= wanted <= latest) { fail calls.not_found("This scene has no such version.") }

  versions = db.versions.all().under(id).reversed().map(row => {
    ((_, each_number), version) = (row.key(), row.value())
    ListedVersion { number: each_number, saved_by: version.saved_by, saved_at: version.saved_at }
  })

  History {
    versions,
    number: wanted,
    shown: db.version(id, wanted).script,
    previous: db.versions.get((id, wanted - 1))?.script,
  }
}
