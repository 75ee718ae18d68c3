// The situations where readers are waiting for a scene that nobody has published.
import server/backend { Staff }
import ./access
import ./conditions { Conditions, FactId }
import ./scene { SceneId }
import ./state { State }
import ./story { Story }

// How some readers came to be waiting: the last scene that they read, and what they chose there.
pub data Arrival { scene_id: SceneId, title: Text, choice: Text, readers: Int }

pub data FittingDraft { key id: SceneId, title: Text, byline: Text }

// Waiting readers whose stories have the same facts are in one situation, since a new scene would
// reach all of them or none. `since` is when the first of them began to wait.
pub data Situation {
  key facts: List<FactId>,
  readers: Int,
  since: Moment,
  arrivals: List<Arrival>,
  drafts: List<FittingDraft>,
}

// `readers` counts everyone who has begun. The most crowded situation comes first.
pub data Board { readers: Int, situations: List<Situation> }

export query board(staff: Staff, db: State) -> Board {
  stories = access.unnamed_stories(db, staff)
  var groups = Map<List<FactId>, List<Story>>()
  for story in only_waiting(db, stories) {
    groups.get_or_insert(story.facts.keys().sorted(), []).push(story)
  }

  situations = groups.map((facts, group) => Situation {
    facts,
    readers: group.size,
    since: group.map(story => story.last_chose_at()).min() else panic("a group has a story"),
    arrivals: arrivals_of(db, group),
    drafts: drafts_for(db, Set.of(facts)),
  })

  Board {
    readers: stories.size,
    situations: situations.sorted_by(it => (-it.readers, it.since, it.facts.join(" "))),
  }
}

fn only_waiting(db: State, stories: [Story]) -> List<Story> {
  scenes = db.all_scenes()
  stories.filter(story => story.is_waiting(scenes))
}

// A reader who is waiting for her first page has no arrival.
fn arrivals_of(db: State, group: [Story]) -> List<Arrival> {
  var counts = Map<(SceneId, Text), Int>()
  for story in group {
    page = story.pages.last() else continue
    choice = db.choice_made(story, story.pages.size - 1) else panic("she has chosen")
    counts.get_or_insert((page.scene_id, Text(choice.label)), 0) += 1
  }

  arrivals = counts.map(((scene_id, choice), readers) => {
    title = db.latest_script(scene_id, access.scene(db, scene_id)).title
    Arrival { scene_id, title, choice, readers }
  })

  arrivals.sorted_by(it => (-it.readers, it.scene_id[..], it.choice[..]))
}

fn drafts_for(db: State, facts: Set<FactId>) -> List<FittingDraft> {
  db.all_scenes().filter_map(((id, saved)) => {
    if saved.status() is not :draft or not saved.conditions.are_met_by(facts) { return none }
    latest = db.version(id, saved.version)
    FittingDraft { id, title: latest.script.title, byline: latest.byline }
  })
}

pub data Reach { reached: Int, waiting: Int }

// How many waiting readers would get a scene with these conditions. If it has been saved, pass its
// id, since some of them may have read it.
export query reach(staff: Staff, db: State, id: SceneId?, conditions: Conditions) -> Reach {
  waiting = only_waiting(db, access.unnamed_stories(db, staff))
  reached = waiting.count(story => {
    conditions.are_met_by(story.facts) and not story.pages.any(page => page.scene_id == id)
  })

  Reach { reached, waiting: waiting.size }
}
