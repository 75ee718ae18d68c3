// The situations where readers are waiting for a scene that nobody has published.
import calls { Edit, Seen }
import server/backend { Staff, Tx }
import ./access
import ./conditions { Conditions, FactId }
import ./manuscript { Manuscript }
import ./prefill { Prefill }
import ./publishing { Standing }
import ./scenes
import ./scene { SceneId }
import ./state { State }
import ./story { Story }

// How some readers came to be waiting: the last scene that they read, and what they chose there.
pub data Arrival { scene_id: SceneId, title: Text, choice: Text, readers: Int }

pub data FittingDraft { key id: SceneId, title: Text, byline: Text }

// Waiting readers whose stories have the same facts are in one situation, since a new scene would
// reach all of them or none. `since` is when the first of them began to wait.
pub data Situation {
  key facts: List<FactId>,
  readers: Int,
  since: Moment,
  arrivals: List<Arrival>,
  drafts: List<FittingDraft>,
  prefill: Prefill,
}

// `readers` counts everyone who has begun. The most crowded situation comes first.
pub data Board { readers: Int, situations: List<Situation> }

export query board(staff: Staff, db: State) -> Board {
  claim succeeds and result.readers == db.stories.entries().size

  // Each waiting reader is in exactly one situation: the one that has just her facts.
  claim succeeds and every entry in db.stories.entries() {
    if access.story_of(db, entry.0) is some(story) and waits(db, story) {
      result.situations.count(it => has_just(story, it.facts)) == 1
    }
  }

  // A situation counts those readers and nobody else, and none is empty.
  claim succeeds and every it in result.situations {
    0 < it.readers == readers_who(db, story => waits(db, story) and has_just(story, it.facts))
  }

  claim succeeds
    and result.situations.sum(it => it.readers) == readers_who(db, story => waits(db, story))

  // However many readers and drafts there are, it has ten situations that name three drafts each.
  claim succeeds and result.situations.size <= 10
  claim succeeds and every it in result.situations { it.drafts.size <= 3 }

  stories = access.unnamed_stories(db, staff)
  Board { readers: stories.size, situations: situations_of(db, only_waiting(db, stories)) }
}

fn situations_of(db: State, stories: [Story]) -> List<Situation> {
  claim every story in stories { result.count(it => has_just(story, it.facts)) == 1 }
  claim every it in result {
    0 < it.readers == stories.count(story => has_just(story, it.facts))
  }

  claim result.sum(it => it.readers) == stories.size

  groups = group_by_facts(stories)
  situations = groups.map((facts, group) => situation(db, facts, group))
  prove every i, it in groups.entry_list() {
    situations[i].facts == it.key and situations[i].readers == it.value.size
  }

  situations.sorted_by(it => (-it.readers, it.since, it.facts.join(" ")))
}

fn situation(db: State, facts: [FactId], group: [Story]) -> Situation {
  claim result.facts == facts and result.readers == group.size

  Situation {
    facts,
    readers: group.size,
    since: group.map(story => story.last_chose_at()).min() else panic("a group has a story"),
    arrivals: arrivals_of(db, group),
    drafts: drafts_for(db, Set.of(facts)),
    prefill: prefill.for_story(facts),
  }
}

fn group_by_facts(stories: [Story]) -> Map<List<FactId>, List<Story>> {
  claim every story in stories {
    result.entry_list().count(it => has_just(story, it.key)) == 1
  }

  claim every facts, group in result {
    0 < group.size == stories.count(story => has_just(story, facts))
  }

  claim result.values().sum(group => group.size) == stories.size

  // A set of facts has only one sorted list, so stories share a key just if they share their facts.
  var groups = Map<List<FactId>, List<Story>>()
  for at, story in stories {
    invariant every facts, _ in groups { facts.strictly_sorted((a, b) => a < b) }
    invariant every earlier in stories[..at] {
      groups.entry_list().count(it => has_just(earlier, it.key)) == 1
    }

    invariant every facts, group in groups {
      0 < group.size == stories[..at].count(earlier => has_just(earlier, facts))
    }

    invariant groups.values().sum(group => group.size) == at

    facts = sorted_facts(story)
    prove every other, _ in groups { has_just(story, other) == (other == facts) } by {
      sorts_one_way(story, facts, other)
    }

    prove every earlier in stories[..at] {
      if has_just(earlier, facts) { groups.has(facts) }
    }

    groups.get_or_insert(facts, []).push(story)
  }

  groups
}

fn sorted_facts(story: Story) -> List<FactId> {
  claim has_just(story, result) and result.strictly_sorted((a, b) => a < b)

  story.facts.keys().sorted()
}

proof fn sorts_one_way(story: Story, these: [FactId], those: [FactId]) {
  require these.strictly_sorted((a, b) => a < b) and those.strictly_sorted((a, b) => a < b)
  claim if has_just(story, these) and has_just(story, those) { these == those }

  if has_just(story, these) and has_just(story, those) {
    same_members_sorted(these, those, (a, b) => a < b)
  }
}

fn only_waiting(db: State, stories: [Story]) -> List<Story> {
  claim identical(result, stories.filter(story => waits(db, story)))

  scenes = db.all_scenes()
  stories.filter(story => story.is_waiting(scenes))
}

// A reader who is waiting for her first page has no arrival.
fn arrivals_of(db: State, group: [Story]) -> List<Arrival> {
  var counts = Map<(SceneId, Text), Int>()
  for story in group {
    page = story.pages.last() else continue
    choice = db.choice_made(story, story.pages.size - 1) else panic("she has chosen")
    counts.get_or_insert((page.scene_id, Text(choice.label)), 0) += 1
  }

  arrivals = counts.map(((scene_id, choice), readers) => {
    saved = db.scenes.get(scene_id) else panic("a scene that has been read is never deleted")
    Arrival { scene_id, title: db.latest_script(scene_id, saved).title, choice, readers }
  })

  arrivals.sorted_by(it => (-it.readers, it.scene_id[..], it.choice[..]))
}

fn drafts_for(db: State, facts: Set<FactId>) -> List<FittingDraft> {
  db.all_scenes().filter_map(((id, saved)) => {
    if saved.status() is not :draft or not saved.conditions.are_met_by(facts) { return none }
    latest = db.version(id, saved.version)
    FittingDraft { id, title: latest.script.title, byline: latest.byline }
  })
}

pub data Reach { reached: Int, waiting: Int }

// How many waiting readers would get a scene with these conditions. If it has been saved, pass its
// id, since some of them may have read it.
export query reach(staff: Staff, db: State, id: SceneId?, conditions: Conditions) -> Reach {
  claim succeeds and result.waiting == readers_who(db, story => waits(db, story))
  claim succeeds
    and result.reached
      == readers_who(db, story => waits(db, story) and would_get(story, id, conditions))

  waiting = only_waiting(db, access.unnamed_stories(db, staff))
  reached = waiting.count(story => {
    conditions.are_met_by(story.facts) and not story.pages.any(page => page.scene_id == id)
  })

  Reach { reached, waiting: waiting.size }
}

// ## "It would reach N" is how many can go on afterward
// Nothing calls these two. `stet prove` shows that they return true, whatever is saved.

pub fn publishing_reaches_that_many(
  staff: Staff,
  edit db: State,
  edit tx: Tx,
  seen: Seen<Standing>,
) -> ProofOnly<Bool> fails nothing {
  claim result

  before = copy db
  promised = reach(staff, db, seen.value.id, seen.value.conditions) catch _ {
    return proof_only(false)
  }

  publishing.publish(staff, edit db, edit tx, seen) catch _ { return proof_only(true) }
  proof_only(promised.reached == readers_freed(before, db))
}

// An edit to a published scene takes effect as soon as it's saved.
pub fn editing_reaches_that_many(
  staff: Staff,
  edit db: State,
  edit tx: Tx,
  id: SceneId,
  change: Edit<Manuscript>,
) -> ProofOnly<Bool> fails nothing {
  claim result

  before = copy db
  if db.scenes.get(id)?.status() != :published { return proof_only(true) }
  saved = scenes.update(staff, edit db, edit tx, id, change) catch _ { return proof_only(true) }
  promised = reach(staff, before, id, saved.conditions) catch _ { return proof_only(false) }
  proof_only(promised.reached == readers_freed(before, db))
}

// ## What the claims above mean

spec fn readers_freed(before: State, after: State) -> Int {
  readers_who(after, story => waits(before, story) and story.could_go_on(after.scenes.entries()))
}

spec fn readers_who(db: State, test: fn(Story) -> Bool) -> Int {
  db.stories.entries().count(entry => access.story_of(db, entry.0) is some(story) and test(story))
}

spec fn waits(db: State, story: Story) -> Bool { story.is_stuck(db.scenes.entries()) }

spec fn has_just(story: Story, facts: [FactId]) -> Bool {
  every fact: FactId { story.facts.has(fact) == facts.has(fact) }
}

spec fn would_get(story: Story, id: SceneId?, conditions: Conditions) -> Bool {
  (every fact in conditions.needs { story.facts.has(fact) })
    and (every fact in conditions.rules_out { not story.facts.has(fact) })
    and (every page in story.pages { page.scene_id != id })
}
