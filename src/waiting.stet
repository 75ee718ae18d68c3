// The situations where books are waiting for a scene that nobody has published.
import calls { Edit, Seen }
import server/backend { Staff, Tx }
import ./access
import ./conditions { Conditions, FactId }
import ./manuscript { Manuscript }
import ./prefill { Prefill }
import ./publishing { Standing }
import ./scenes
import ./scene { Scene, SceneId }
import ./state { State }
import ./story { Story }

// How some books came to be waiting: their last scene, and what was chosen there.
pub data Arrival { scene_id: SceneId, title: Text, choice: Text, books: Int }

pub data FittingDraft { key id: SceneId, title: Text, byline: Text }

// Waiting books that have the same facts are in one situation, since a new scene would reach all of
// them or none. `since` is when the first of them began to wait. `drafts` are the closest of those
// that would fit, and `more_drafts` the rest.
pub data Situation {
  key facts: List<FactId>,
  books: Int,
  since: Moment,
  arrivals: List<Arrival>,
  drafts: List<FittingDraft>,
  more_drafts: List<FittingDraft>,
  prefill: Prefill,
}

// `books` counts the waiting books in which the fact holds.
pub data CommonFact { key id: FactId, books: Int }

// `situations` are those on one page, and the rest covers every page. `readers` counts everyone who
// has begun. Each of their books has a page `to_read`, is `waiting` or is `finished`.
pub data Board {
  readers: Int,
  to_read: Int,
  waiting: Int,
  finished: Int,
  situation_count: Int,
  common_ground: List<CommonFact>,
  page: Int,
  page_count: Int,
  situations: List<Situation>,
}

// As much of a situation as it takes to find its page.
data Crowd { facts: List<FactId>, books: Int, since: Moment }

const page_size = 10

// If there's no such page, it gives the nearest.
export query board(staff: Staff, db: State, page: Int) -> Board {
  claim succeeds and result.readers == db.stories.entries().count(entry => entry.0.1 == 1)
  claim succeeds
    and result.to_read == books_that(db, story => story.has_page_to_read(db.scenes.entries()))
  claim succeeds and result.waiting == books_that(db, story => waits(db, story))
  claim succeeds and result.finished == books_that(db, story => story.is_finished)

  // It's one page of all the situations. `every_page`, below, says what the pages add up to.
  spec all = all_crowds(staff, db)
  claim succeeds and result.situation_count == all.size
  claim succeeds and result.page_count == max(1, (all.size + 9) / 10)
  claim succeeds and result.page == max(1, min(page, result.page_count))
  claim succeeds and result.situations.size == min(10, all.size - (result.page - 1) * 10)
  claim succeeds and every i, it in result.situations {
    it.facts == all[(result.page - 1) * 10 + i].facts
      and it.books == all[(result.page - 1) * 10 + i].books
  }

  // However many books and drafts there are, it has ten situations that name three drafts each.
  claim succeeds and result.situations.size <= 10
  claim succeeds and every it in result.situations { it.drafts.size <= 3 }

  // "Write their scene" fits those books. If it leaves nothing out, it fits no other that's
  // unfinished.
  claim succeeds and every it in result.situations { it.prefill.is_just_for(it.facts, db) }

  stories = access.unnamed_stories(db, staff)
  waiting = only_waiting(db, stories)
  finished = stories.count(story => story.is_finished)
  crowds = crowds_of(waiting)
  page_count = max(1, crowds.size.ceil_div(page_size))
  shown = page.clamp(1, page_count)
  on_page = crowds[(shown - 1) * page_size..min(shown * page_size, crowds.size)]
  (drafts, in_play) = (closest_drafts_first(db), prefill.facts_in_play(db, stories))
  prove every entry in db.stories.entries() {
    if access.story_of(db, entry.0.0, entry.0.1) is some(story) and not story.is_finished {
      story.facts.all(id => in_play.has(id))
    }
  }

  Board {
    readers: access.reader_count(db, staff),
    to_read: stories.size - waiting.size - finished,
    waiting: waiting.size,
    finished,
    situation_count: crowds.size,
    common_ground: common_ground(crowds),
    page: shown,
    page_count,
    situations: on_page.map(crowd => situation(db, crowd, waiting, drafts, in_play)),
  }
}

// The most crowded comes first.
fn crowds_of(stories: [Story]) -> List<Crowd> {
  claim every story in stories { result.count(it => has_just(story, it.facts)) == 1 }
  claim every it in result {
    0 < it.books == stories.count(story => has_just(story, it.facts))
  }

  claim result.sum(it => it.books) == stories.size

  groups = group_by_facts(stories)
  crowds = groups.map((facts, group) => crowd_of(facts, group))
  prove every i, it in groups.entry_list() {
    crowds[i].facts == it.key and crowds[i].books == it.value.size
  }

  crowds.sorted_by(it => (-it.books, it.since, it.facts.join(" ")))
}

fn crowd_of(facts: [FactId], group: [Story]) -> Crowd {
  claim result.facts == facts and result.books == group.size

  since = group.map(story => story.last_chose_at()).min() else panic("a group has a story")
  Crowd { facts, books: group.size, since }
}

// When there are many small situations, these are the single facts that would reach the most.
fn common_ground(crowds: [Crowd]) -> List<CommonFact> {
  var counts = Map<FactId, Int>()
  for crowd in crowds {
    for id in crowd.facts { counts.get_or_insert(id, 0) += crowd.books }
  }

  var ranked = counts.map((id, books) => CommonFact { id, books }).sorted_by(it => -it.books)
  ranked.truncate(10)
  ranked
}

fn situation(
  db: State,
  crowd: Crowd,
  waiting: [Story],
  drafts: [(SceneId, Scene)],
  in_play: [FactId],
) -> Situation {
  claim result.facts == crowd.facts and result.books == crowd.books and result.drafts.size <= 3
  claim identical(result.prefill, prefill.for_story(crowd.facts, in_play))

  facts = Set.of(crowd.facts)
  fitting = drafts_for(db, drafts, facts)
  named = min(3, fitting.size)
  Situation {
    facts: crowd.facts,
    books: crowd.books,
    since: crowd.since,
    arrivals: arrivals_of(db, waiting.filter(story => story.facts.same_as(facts))),
    drafts: fitting[..named],
    more_drafts: fitting[named..],
    prefill: prefill.for_story(crowd.facts, in_play),
  }
}

fn group_by_facts(stories: [Story]) -> Map<List<FactId>, List<Story>> {
  claim every story in stories {
    result.entry_list().count(it => has_just(story, it.key)) == 1
  }

  claim every facts, group in result {
    0 < group.size == stories.count(story => has_just(story, facts))
  }

  claim result.values().sum(group => group.size) == stories.size

  // A set of facts has only one sorted list, so stories share a key just if they share their facts.
  var groups = Map<List<FactId>, List<Story>>()
  for at, story in stories {
    invariant every facts, _ in groups { facts.strictly_sorted((a, b) => a < b) }
    invariant every earlier in stories[..at] {
      groups.entry_list().count(it => has_just(earlier, it.key)) == 1
    }

    invariant every facts, group in groups {
      0 < group.size == stories[..at].count(earlier => has_just(earlier, facts))
    }

    invariant groups.values().sum(group => group.size) == at

    facts = sorted_facts(story)
    prove every other, _ in groups { has_just(story, other) == (other == facts) } by {
      sorts_one_way(story, facts, other)
    }

    prove every earlier in stories[..at] {
      if has_just(earlier, facts) { groups.has(facts) }
    }

    groups.get_or_insert(facts, []).push(story)
  }

  groups
}

fn sorted_facts(story: Story) -> List<FactId> {
  claim has_just(story, result) and result.strictly_sorted((a, b) => a < b)

  story.facts.keys().sorted()
}

proof fn sorts_one_way(story: Story, these: [FactId], those: [FactId]) {
  require these.strictly_sorted((a, b) => a < b) and those.strictly_sorted((a, b) => a < b)
  claim if has_just(story, these) and has_just(story, those) { these == those }

  if has_just(story, these) and has_just(story, those) {
    same_members_sorted(these, those, (a, b) => a < b)
  }
}

fn only_waiting(db: State, stories: [Story]) -> List<Story> {
  claim identical(result, stories.filter(story => waits(db, story)))

  scenes = db.all_scenes()
  stories.filter(story => story.is_waiting(scenes))
}

// A book that's waiting for its first page has no arrival.
fn arrivals_of(db: State, group: [Story]) -> List<Arrival> {
  var counts = Map<(SceneId, Text), Int>()
  for story in group {
    page = story.pages.last() else continue
    choice = db.choice_made(story, story.pages.size - 1) else panic("she has chosen")
    counts.get_or_insert((page.scene_id, Text(choice.label)), 0) += 1
  }

  arrivals = counts.map(((scene_id, choice), books) => {
    saved = db.scenes.get(scene_id) else panic("a scene that has been read is never deleted")
    Arrival { scene_id, title: db.latest_script(scene_id, saved).title, choice, books }
  })

  arrivals.sorted_by(it => (-it.books, it.scene_id[..], it.choice[..]))
}

// Those that test the most facts come first, and among equals the most recently added.
fn closest_drafts_first(db: State) -> List<(SceneId, Scene)> {
  newest_first = db.all_scenes().filter(((_, saved)) => saved.status() is :draft).reversed()
  newest_first.sorted_by(((_, saved)) => -Set.of(saved.conditions.tested_facts()).size)
}

fn drafts_for(db: State, drafts: [(SceneId, Scene)], facts: Set<FactId>) -> List<FittingDraft> {
  drafts.filter_map(((id, saved)) => {
    if not saved.conditions.are_met_by(facts) { return none }
    latest = db.version(id, saved.version)
    FittingDraft { id, title: latest.script.title, byline: latest.byline }
  })
}

pub data Reach { reached: Int, waiting: Int }

// How many waiting books would get a scene with these conditions. If it has been saved, pass its
// id, since some of them may have it already.
export query reach(staff: Staff, db: State, id: SceneId?, conditions: Conditions) -> Reach {
  claim succeeds and result.waiting == books_that(db, story => waits(db, story))
  claim succeeds
    and result.reached
      == books_that(db, story => waits(db, story) and would_get(story, id, conditions))

  waiting = only_waiting(db, access.unnamed_stories(db, staff))
  reached = waiting.count(story => {
    conditions.are_met_by(story.facts) and not story.pages.any(page => page.scene_id == id)
  })

  Reach { reached, waiting: waiting.size }
}

// ## The pages add up to the whole board
// Nothing calls this. It's all that an author would see by going through the pages.

pub fn every_page(staff: Staff, db: State) -> List<Situation> {
  // Each waiting book is in exactly one situation, on one page: the one that has just its facts.
  claim succeeds and every entry in db.stories.entries() {
    if access.story_of(db, entry.0.0, entry.0.1) is some(story) and waits(db, story) {
      result.count(it => has_just(story, it.facts)) == 1
    }
  }

  // A situation counts those books and no others, and none is empty.
  claim succeeds and every it in result {
    0 < it.books == books_that(db, story => waits(db, story) and has_just(story, it.facts))
  }

  claim succeeds and result.sum(it => it.books) == books_that(db, story => waits(db, story))

  spec crowds = all_crowds(staff, db)
  var seen = List<Situation>()
  for at in 0..board(staff, db, 1).page_count {
    invariant seen.size == min(at * 10, crowds.size)
    invariant every i, it in seen { it.facts == crowds[i].facts and it.books == crowds[i].books }

    seen.append(board(staff, db, at + 1).situations)
  }

  // They match item for item, so they have the same sums and counts.
  prove identical(seen.map(it => it.facts), crowds.map(it => it.facts))
  prove identical(seen.map(it => it.books), crowds.map(it => it.books))
  prove seen.map(it => it.books).sum() == crowds.sum(it => it.books)
  prove every story: Story {
    seen.count(it => has_just(story, it.facts)) == crowds.count(it => has_just(story, it.facts))
  }

  seen
}

// ## "It would reach N" is how many can go on afterward
// Nothing calls these two. `stet prove` shows that they return true, whatever is saved.

pub fn publishing_reaches_that_many(
  staff: Staff,
  edit db: State,
  edit tx: Tx,
  seen: Seen<Standing>,
) -> ProofOnly<Bool> fails nothing {
  claim result

  before = copy db
  promised = reach(staff, db, seen.value.id, seen.value.conditions) catch _ {
    return proof_only(false)
  }

  publishing.publish(staff, edit db, edit tx, seen) catch _ { return proof_only(true) }
  proof_only(promised.reached == books_freed(before, db))
}

// An edit to a published scene takes effect as soon as it's saved.
pub fn editing_reaches_that_many(
  staff: Staff,
  edit db: State,
  edit tx: Tx,
  id: SceneId,
  change: Edit<Manuscript>,
) -> ProofOnly<Bool> fails nothing {
  claim result

  before = copy db
  if db.scenes.get(id)?.status() != :published { return proof_only(true) }
  saved = scenes.update(staff, edit db, edit tx, id, change) catch _ { return proof_only(true) }
  promised = reach(staff, before, id, saved.conditions) catch _ { return proof_only(false) }
  proof_only(promised.reached == books_freed(before, db))
}

// ## What the claims above mean

spec fn all_crowds(staff: Staff, db: State) -> [Crowd] {
  crowds_of(only_waiting(db, access.unnamed_stories(db, staff)))
}

spec fn books_freed(before: State, after: State) -> Int {
  books_that(after, story => waits(before, story) and story.could_go_on(after.scenes.entries()))
}

spec fn books_that(db: State, test: fn(Story) -> Bool) -> Int {
  db.stories.entries()
    .count(entry => access.story_of(db, entry.0.0, entry.0.1) is some(story) and test(story))
}

spec fn waits(db: State, story: Story) -> Bool { story.is_stuck(db.scenes.entries()) }

spec fn has_just(story: Story, facts: [FactId]) -> Bool {
  every fact: FactId { story.facts.has(fact) == facts.has(fact) }
}

spec fn would_get(story: Story, id: SceneId?, conditions: Conditions) -> Bool {
  (every fact in conditions.needs { story.facts.has(fact) })
    and (every fact in conditions.rules_out { not story.facts.has(fact) })
    and (every page in story.pages { page.scene_id != id })
}
