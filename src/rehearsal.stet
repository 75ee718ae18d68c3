// Lets an author play through the world as a new reader would. Nothing is saved.
import server/backend { Now, Staff }
import ./access
import ./conditions { FactId }
import ./prefill { Prefill }
import ./scene { Scene, SceneId, Script, Status }
import ./state { State }
import ./story { Story }

pub data Step { title: Text, label: Text, outcome: Text }
pub data OpenScene { id: SceneId, script: Script, byline: Text, status: Status }

// If a reader would be waiting here, it has a `prefill` for her scene in place of an `open` one.
// After an ending it has neither.
pub data Rehearsal {
  steps: List<Step>,
  open: OpenScene?,
  prefill: Prefill?,
  facts: List<FactId>,
  is_finished: Bool,
}

// Makes each of `picks` in turn. It stops early at one that's no longer offered.
export query play_through(
  staff: Staff,
  db: State,
  now: Now,
  picks: List<Size>,
  with_drafts: Bool,
) -> Rehearsal {
  claim if succeeds and result.prefill is some(it) { it.is_just_for(result.facts, db) }
  claim if succeeds and result.is_finished { result.open is none and result.prefill is none }

  scenes = if with_drafts { as_if_published(db) } else { db.all_scenes() }
  var story = Story { began_at: now }, steps = List<Step>()
  story.turn_page(scenes, now)
  for picked in picks {
    page = story.open_page() else break
    script = db.version(page.scene_id, page.version).script
    choice = script.choices.get(picked) else break
    steps.push(Step { title: script.title, label: choice.label, outcome: choice.outcome })
    story.choose(script.choices, picked, now)
    story.turn_page(scenes, now)
  }

  (open, facts, is_finished) = (open_scene(db, story), story.facts.keys(), story.is_finished)
  if open is not none or is_finished {
    return Rehearsal { steps, open, prefill: none, facts, is_finished }
  }

  in_play = prefill.facts_in_play(db, access.unnamed_stories(db, staff))
  Rehearsal { steps, open, prefill: prefill.for_story(facts, in_play), facts, is_finished }
}

// The drafts come after all that's been published, with the oldest first.
fn as_if_published(db: State) -> List<(SceneId, Scene)> {
  var scenes = db.all_scenes()
  for i in 0..scenes.size {
    if scenes[i].1.place is none { scenes[i].1.place = db.last_place + 1 + i }
  }

  scenes
}

fn open_scene(db: State, story: Story) -> OpenScene? {
  page = try story.open_page()
  (version, saved) = (db.version(page.scene_id, page.version), access.scene(db, page.scene_id))
  OpenScene {
    id: page.scene_id,
    script: version.script,
    byline: version.byline,
    status: saved.status(),
  }
}
