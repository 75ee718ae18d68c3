// Lets an author play through the world as a new reader would. Nothing is saved.
import server/backend { Now, Staff }
import ./access
import ./conditions { FactId }
import ./prefill { Prefill }
import ./scene { Scene, SceneId, Script, Status }
import ./state { State }
import ./story { Story }

pub data Step { title: Text, label: Text, outcome: Text }
pub data OpenScene { id: SceneId, script: Script, byline: Text, status: Status }

// If a reader would be waiting here, it has no `open` scene and isn't finished.
pub data Rehearsal { steps: List<Step>, open: OpenScene?, facts: List<FactId>, is_finished: Bool }

// Makes each of `picks` in turn. It stops early at one that's no longer offered.
export query play_through(
  _: Staff,
  db: State,
  now: Now,
  picks: List<Size>,
  with_drafts: Bool,
) -> Rehearsal {
  claim if succeeds and result.is_finished { result.open is none }

  scenes = if with_drafts { as_if_published(db) } else { db.all_scenes() }
  var story = Story { began_at: now }, steps = List<Step>()
  story.turn_page(scenes, now)
  for picked in picks {
    page = story.open_page() else break
    script = db.version(page.scene_id, page.version).script
    choice = script.choices.get(picked) else break
    steps.push(Step { title: script.title, label: choice.label, outcome: choice.outcome })
    story.choose(script.choices, picked, now)
    story.turn_page(scenes, now)
  }

  Rehearsal {
    steps,
    open: open_scene(db, story),
    facts: story.facts.keys(),
    is_finished: story.is_finished,
  }
}

// What "Write her scene" fills in, if a reader would be waiting after those picks. It goes through
// every book, so it's a query of its own.
export query prefill_after(
  staff: Staff,
  db: State,
  now: Now,
  picks: List<Size>,
  with_drafts: Bool,
) -> Prefill? {
  spec end = play_through(staff, db, now, picks, with_drafts)
  claim if succeeds {
    (result is none) == (end.open is not none or end.is_finished)
  }

  claim if succeeds and result is some(it) { it.is_just_for(end.facts, db) }

  played = play_through(staff, db, now, picks, with_drafts)
  if played.open is not none or played.is_finished { return none }
  prefill.for_story(played.facts, prefill.facts_in_play(db, staff))
}

// The drafts come after all that's been published, with the oldest first.
fn as_if_published(db: State) -> List<(SceneId, Scene)> {
  var scenes = db.all_scenes()
  for i in 0..scenes.size {
    if scenes[i].1.place is none { scenes[i].1.place = db.last_place + 1 + i }
  }

  scenes
}

fn open_scene(db: State, story: Story) -> OpenScene? {
  page = try story.open_page()
  (version, saved) = (db.version(page.scene_id, page.version), access.scene(db, page.scene_id))
  OpenScene {
    id: page.scene_id,
    script: version.script,
    byline: version.byline,
    status: saved.status(),
  }
}
