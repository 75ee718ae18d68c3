// Scenes run the real main on a simulated network, disk and clock.
import server/rules as server_rules
import server/scenarios
import server/store
import ./account { joined, signed_in }  // so that stet eval has them
import ./conditions { Conditions }
import ./scene { Choice, Scene, SceneId, Script, Version }

// Starts the server and runs a scene. Put any settings that the server needs here, as in "LIMIT=5".
pub fn play(scene: fn()) { play_beside(no_other_program, scene) }

fn no_other_program(_name: Str) -> u8 { panic("this scene has no other program") }

// The same, for a scene that also runs another program on the server's disk.
pub fn play_beside(other_program: concurrent fn(Str) -> u8, autostart: Bool = true, scene: fn()) {
  settings: [Str] = [
    "ADMIN_EMAIL=admin@example.com",
    "ADMIN_PASSWORD=a-password",
    "SMTP={scenarios.mail_relay_address("smtp")}",
    "MAIL_FROM=app@example.com",
    "SITE_URL=https://app.example",
  ]

  scenarios.run(
    main,
    autostart: autostart,
    settings: settings,
    other_programs: other_program,
    scene,
  )
}

// Another release, which has the same tables and none of the rules.
type Unruled {
  scenes: store.Table<SceneId, Scene> = store.Table(),
  versions: store.Table<(SceneId, Int), Version> = store.Table(),
  last_place: Int = 0,
}

Unruled is store.Tables

Unruled is saved_state.Stored {
  fn rules(_before: Unruled, _after: Unruled, edit _tx: saved_state.Tx) {}
}

// Saves two published scenes, of which the second has the place that it's given.
fn other_release(place: Str) -> u8 {
  unruled = saved_state.Database<Unruled>.new()
  script = Script { title: "Ferry", choices: [Choice { id: 0, label: "Row" }] }
  version = Version { script, byline: "Ann", saved_by: "Ann", saved_at: Moment.epoch() }
  {
    with saved_state.Store = unruled.open() {
      unruled.change(server_rules.no_caller(), (db, _) => {
        for (id, given) in [("ferry", some(1)), ("wake", place.to_int())] {
          db.scenes.insert(id, Scene { author_id: "ann", conditions: Conditions {}, place: given })
          db.versions.insert((id, 1), version)
        }

        db.last_place = 2
      })
    }
  } catch e {
    panic("the other release couldn't save: {e}")
  }

  0
}

test "the server doesn't start on another release's scenes if two share a place" with scenarios {
  place = each("1", "2")
  scenarios.run(main, autostart: false, other_programs: other_release, () => {
    expect scenarios.run_command("", program: place).exit_code == 0
    since = scenarios.checkpoint()
    scenarios.start([])
    scenarios.wait(5s)
    expect scenarios.program_is_running() == (place == "2")
    expect since.exit_codes().has(2) == (place == "1")
    expect since.was_logged("no two scenes share a place") == (place == "1")
  })
}
