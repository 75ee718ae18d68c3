// The situations where books are waiting for a scene that nobody has published.
import calls { Edit, Seen }
import server/backend { Staff, Tx }
import ./access
import ./conditions { Conditions, FactId }
import ./manuscript { Manuscript }
import ./prefill { Prefill }
import ./publishing { Standing }
import ./scenes
import ./scene { Scene, SceneId }
import ./state { State }
import ./story { Story }

// How some books came to be waiting: their last scene, and what was chosen there.
pub data Arrival { scene_id: SceneId, title: Text, choice: Text, books: Int }

pub data FittingDraft { key id: SceneId, title: Text, byline: Text }

// Waiting books that have the same facts are in one situation, since a new scene would reach all of
// them or none. `since` is when the first of them began to wait. `drafts` are the closest of those
// that would fit, and `more_drafts` the rest.
pub data Situation {
  key facts: List<FactId>,
  books: Int,
  since: Moment,
  arrivals: List<Arrival>,
  drafts: List<FittingDraft>,
  more_drafts: List<FittingDraft>,
  prefill: Prefill,
}

// `books` counts the waiting books in which the fact holds.
pub data CommonFact { key id: FactId, books: Int }

// `situations` are those on one page, and the rest covers every page. `readers` counts everyone who
// has begun. Each of their books has a page `to_read`, is `waiting` or is `finished`.
pub data Board {
  readers: Int,
  to_read: Int,
  waiting: Int,
  finished: Int,
  situation_count: Int,
  common_ground: List<CommonFact>,
  page: Int,
  page_count: Int,
  situations: List<Situation>,
}

// A position among the choices of one version of a scene.
data LastChoice { scene_id: SceneId, version: Int, choice: Size }

// What's kept of the waiting books that have the same facts.
data Tally { books: Int = 0, since: Moment, last_choices: Map<LastChoice, Int> = Map() }

// As much of a situation as it takes to find its page. Each may have thousands of facts, so the
// board holds only one copy of them.
data Crowd { facts: List<FactId>, tally: Tally }

const page_size = 10

// If there's no such page, it gives the nearest.
export query board(staff: Staff, db: State, page: Int) -> Board {
  claim succeeds and result.readers == db.stories.entries().count(entry => entry.0.1 == 1)
  claim succeeds
    and result.to_read == books_that(db, story => story.has_page_to_read(db.scenes.entries()))
  claim succeeds and result.waiting == books_that(db, story => waits(db, story))
  claim succeeds and result.finished == books_that(db, story => story.is_finished)

  // It's one page of all the situations. `every_page`, below, says what the pages add up to.
  spec all = all_crowds(db, staff)
  claim succeeds and result.situation_count == all.size
  claim succeeds and result.page_count == max(1, (all.size + 9) / 10)
  claim succeeds and result.page == max(1, min(page, result.page_count))
  claim succeeds and result.situations.size == min(10, all.size - (result.page - 1) * 10)
  claim succeeds and every i, it in result.situations {
    it.facts == all[(result.page - 1) * 10 + i].facts
      and it.books == all[(result.page - 1) * 10 + i].tally.books
  }

  // However many books and drafts there are, it has ten situations that name three drafts each.
  claim succeeds and result.situations.size <= 10
  claim succeeds and every it in result.situations { it.drafts.size <= 3 }

  // "Write their scene" fits those books. If it leaves nothing out, it fits no other that's
  // unfinished.
  claim succeeds and every it in result.situations { it.prefill.is_just_for(it.facts, db) }

  crowds = all_crowds(db, staff)
  waiting = crowds.sum(it => it.tally.books)
  finished = finished_books(db, staff)
  prove db.stories.entries().size
    == waiting + finished + books_that(db, story => story.has_page_to_read(db.scenes.entries()))
  page_count = max(1, crowds.size.ceil_div(page_size))
  shown = page.clamp(1, page_count)
  on_page = crowds[(shown - 1) * page_size..min(shown * page_size, crowds.size)]
  (drafts, in_play) = (closest_drafts_first(db), prefill.facts_in_play(db, staff))
  Board {
    readers: access.reader_count(db, staff),
    to_read: db.stories.size() - waiting - finished,
    waiting,
    finished,
    situation_count: crowds.size,
    common_ground: common_ground(crowds),
    page: shown,
    page_count,
    situations: on_page.map(crowd => situation(db, crowd, drafts, in_play)),
  }
}

fn finished_books(db: State, staff: Staff) -> Int {
  claim result == books_that(db, story => story.is_finished)
  claim every entry in db.stories.entries() {
    access.story_of(db, entry.0.0, entry.0.1) is not none
  }

  var finished = 0
  access.each_unnamed_story(db, staff, (done, story) => {
    invariant finished == first_books_that(db, done, it => it.is_finished)

    if story.is_finished { finished += 1 }
  })

  finished
}

// The most crowded comes first.
fn all_crowds(db: State, staff: Staff) -> List<Crowd> {
  claim every entry in db.stories.entries() {
    if access.story_of(db, entry.0.0, entry.0.1) is some(story) and waits(db, story) {
      result.count(it => has_just(story, it.facts)) == 1
    }
  }

  claim every it in result {
    0 < it.tally.books == books_that(db, story => waits(db, story) and has_just(story, it.facts))
  }

  claim result.sum(it => it.tally.books) == books_that(db, story => waits(db, story))

  groups = group_by_facts(db, staff)
  spec listed = groups.entry_list()
  var crowds = List<Crowd>()
  for facts, tally in take groups { crowds.push(Crowd { facts, tally }) }
  prove identical(crowds, listed.map(it => Crowd { facts: it.key, tally: it.value }))

  crowds.sort_by(it => (-it.tally.books, it.tally.since, it.facts[..]))
  crowds
}

// When there are many small situations, these are the single facts that would reach the most.
fn common_ground(crowds: [Crowd]) -> List<CommonFact> {
  var counts = Map<FactId, Int>()
  for crowd in crowds {
    for id in crowd.facts { counts.get_or_insert(id, 0) += crowd.tally.books }
  }

  var ranked = counts.map((id, books) => CommonFact { id, books }).sorted_by(it => -it.books)
  ranked.truncate(10)
  ranked
}

fn situation(db: State, crowd: Crowd, drafts: [(SceneId, Scene)], in_play: [FactId]) -> Situation {
  claim result.facts == crowd.facts and result.books == crowd.tally.books
  claim result.drafts.size <= 3
  claim identical(result.prefill, prefill.for_story(crowd.facts, in_play))

  fitting = drafts_for(db, drafts, Set.of(crowd.facts))
  named = min(3, fitting.size)
  Situation {
    facts: crowd.facts,
    books: crowd.tally.books,
    since: crowd.tally.since,
    arrivals: arrivals_of(db, crowd.tally.last_choices),
    drafts: fitting[..named],
    more_drafts: fitting[named..],
    prefill: prefill.for_story(crowd.facts, in_play),
  }
}

fn group_by_facts(db: State, staff: Staff) -> Map<List<FactId>, Tally> {
  claim every entry in db.stories.entries() {
    if access.story_of(db, entry.0.0, entry.0.1) is some(story) and waits(db, story) {
      result.entry_list().count(it => has_just(story, it.key)) == 1
    }
  }

  claim every facts, tally in result {
    0 < tally.books == books_that(db, story => waits(db, story) and has_just(story, facts))
  }

  claim result.values().sum(tally => tally.books) == books_that(db, story => waits(db, story))

  scenes = db.all_scenes()

  // A set of facts has only one sorted list, so stories share a key just if they share their facts.
  var groups = Map<List<FactId>, Tally>()
  access.each_unnamed_story(db, staff, (done, story) => {
    invariant every facts, _ in groups { facts.strictly_sorted((a, b) => a < b) }
    invariant every at in 0..done {
      if access.story_at(db, at) is some(earlier) and waits(db, earlier) {
        groups.entry_list().count(it => has_just(earlier, it.key)) == 1
      }
    }

    invariant every facts, tally in groups {
      0 < tally.books == first_books_that(db, done, it => waits(db, it) and has_just(it, facts))
    }

    invariant groups.values().sum(tally => tally.books)
      == first_books_that(db, done, it => waits(db, it))

    prove every other, _ in groups {
      first_books_that(db, done + 1, it => waits(db, it) and has_just(it, other))
        == first_books_that(db, done, it => waits(db, it) and has_just(it, other))
          + if waits(db, story) and has_just(story, other) { 1 } else { 0 }
    }

    if not story.is_waiting(scenes) { return }
    facts = sorted_facts(story)
    prove every other, _ in groups { has_just(story, other) == (other == facts) } by {
      sorts_one_way(story, facts, other)
    }

    prove every at in 0..done {
      if access.story_at(db, at) is some(earlier)
          and waits(db, earlier)
          and has_just(earlier, facts) {
        groups.has(facts)
      }
    }

    prove groups.has(facts)
      or first_books_that(db, done, it => waits(db, it) and has_just(it, facts)) == 0
    prove groups.has(facts)
      or first_books_that(db, done + 1, it => waits(db, it) and has_just(it, facts)) == 1
    spec before = copy groups
    groups.get_or_insert(facts, Tally { since: story.last_chose_at() }).add(story)
    prove every any_story: Story {
      groups.entry_list().count(it => has_just(any_story, it.key))
        == before.entry_list().count(it => has_just(any_story, it.key))
          + if not before.has(facts) and has_just(any_story, facts) { 1 } else { 0 }
    }

    prove groups.entry_list().count(it => has_just(story, it.key)) == 1
  })

  groups
}

fn Tally.add(edit self, story: Story) {
  claim @books == old @books + 1

  @books += 1
  @since = min(@since, story.last_chose_at())

  // A book that's waiting for its first page has made no choice.
  if story.pages.last() is some(page) and story.decisions.last() is some(made) {
    last = LastChoice { scene_id: page.scene_id, version: page.version, choice: made.choice }
    @last_choices.get_or_insert(last, 0) += 1
  }
}

fn sorted_facts(story: Story) -> List<FactId> {
  claim has_just(story, result) and result.strictly_sorted((a, b) => a < b)

  story.facts.keys().sorted()
}

proof fn sorts_one_way(story: Story, these: [FactId], those: [FactId]) {
  require these.strictly_sorted((a, b) => a < b) and those.strictly_sorted((a, b) => a < b)
  claim if has_just(story, these) and has_just(story, those) { these == those }

  if has_just(story, these) and has_just(story, those) {
    same_members_sorted(these, those, (a, b) => a < b)
  }
}

// Choices that have the same words in one scene are one arrival.
fn arrivals_of(db: State, last_choices: Map<LastChoice, Int>) -> List<Arrival> {
  var counts = Map<(SceneId, Text), Int>()
  for last, books in last_choices {
    label = db.version(last.scene_id, last.version).script.choices[last.choice].label
    counts.get_or_insert((last.scene_id, Text(label)), 0) += books
  }

  arrivals = counts.map(((scene_id, choice), books) => {
    saved = db.scenes.get(scene_id) else panic("a scene that has been read is never deleted")
    Arrival { scene_id, title: db.latest_script(scene_id, saved).title, choice, books }
  })

  arrivals.sorted_by(it => (-it.books, it.scene_id[..], it.choice[..]))
}

// Those that test the most facts come first, and among equals the most recently added.
fn closest_drafts_first(db: State) -> List<(SceneId, Scene)> {
  newest_first = db.all_scenes().filter(((_, saved)) => saved.status() is :draft).reversed()
  newest_first.sorted_by(((_, saved)) => -Set.of(saved.conditions.tested_facts()).size)
}

fn drafts_for(db: State, drafts: [(SceneId, Scene)], facts: Set<FactId>) -> List<FittingDraft> {
  drafts.filter_map(((id, saved)) => {
    if not saved.conditions.are_met_by(facts) { return none }
    latest = db.version(id, saved.version)
    FittingDraft { id, title: latest.script.title, byline: latest.byline }
  })
}

pub data Reach { reached: Int, waiting: Int }

// How many waiting books would get a scene with these conditions. If it has been saved, pass its
// id, since some of them may have it already.
export query reach(staff: Staff, db: State, id: SceneId?, conditions: Conditions) -> Reach {
  claim succeeds and result.waiting == books_that(db, story => waits(db, story))
  claim succeeds
    and result.reached
      == books_that(db, story => waits(db, story) and would_get(story, id, conditions))

  scenes = db.all_scenes()
  var reached = 0, waiting = 0
  access.each_unnamed_story(db, staff, (done, story) => {
    invariant waiting == first_books_that(db, done, it => waits(db, it))
    invariant reached
      == first_books_that(db, done, it => waits(db, it) and would_get(it, id, conditions))

    if not story.is_waiting(scenes) { return }
    waiting += 1
    if conditions.are_met_by(story.facts) and not story.pages.any(page => page.scene_id == id) {
      reached += 1
    }
  })

  Reach { reached, waiting }
}

// ## The pages add up to the whole board
// Nothing calls this. It's all that an author would see by going through the pages.

pub fn every_page(staff: Staff, db: State) -> List<Situation> {
  // Each waiting book is in exactly one situation, on one page: the one that has just its facts.
  claim succeeds and every entry in db.stories.entries() {
    if access.story_of(db, entry.0.0, entry.0.1) is some(story) and waits(db, story) {
      result.count(it => has_just(story, it.facts)) == 1
    }
  }

  // A situation counts those books and no others, and none is empty.
  claim succeeds and every it in result {
    0 < it.books == books_that(db, story => waits(db, story) and has_just(story, it.facts))
  }

  claim succeeds and result.sum(it => it.books) == books_that(db, story => waits(db, story))

  spec crowds = all_crowds(db, staff)
  var seen = List<Situation>()
  for at in 0..board(staff, db, 1).page_count {
    invariant seen.size == min(at * 10, crowds.size)
    invariant every i, it in seen {
      it.facts == crowds[i].facts and it.books == crowds[i].tally.books
    }

    seen.append(board(staff, db, at + 1).situations)
  }

  // They match item for item, so they have the same sums and counts.
  prove identical(seen.map(it => it.facts), crowds.map(it => it.facts))
  prove identical(seen.map(it => it.books), crowds.map(it => it.tally.books))
  prove seen.map(it => it.books).sum() == crowds.sum(it => it.tally.books)
  prove every story: Story {
    seen.count(it => has_just(story, it.facts)) == crowds.count(it => has_just(story, it.facts))
  }

  seen
}

// ## "It would reach N" is how many can go on afterward
// Nothing calls these two. `stet prove` shows that they return true, whatever is saved.

pub fn publishing_reaches_that_many(
  staff: Staff,
  edit db: State,
  edit tx: Tx,
  seen: Seen<Standing>,
) -> ProofOnly<Bool> fails nothing {
  claim result

  before = copy db
  promised = reach(staff, db, seen.value.id, seen.value.conditions) catch _ {
    return proof_only(false)
  }

  publishing.publish(staff, edit db, edit tx, seen) catch _ { return proof_only(true) }
  proof_only(promised.reached == books_freed(before, db))
}

// An edit to a published scene takes effect as soon as it's saved.
pub fn editing_reaches_that_many(
  staff: Staff,
  edit db: State,
  edit tx: Tx,
  id: SceneId,
  change: Edit<Manuscript>,
) -> ProofOnly<Bool> fails nothing {
  claim result

  before = copy db
  if db.scenes.get(id)?.status() != :published { return proof_only(true) }
  saved = scenes.update(staff, edit db, edit tx, id, change) catch _ { return proof_only(true) }
  promised = reach(staff, before, id, saved.conditions) catch _ { return proof_only(false) }
  proof_only(promised.reached == books_freed(before, db))
}

// ## What the claims above mean

spec fn books_freed(before: State, after: State) -> Int {
  books_that(after, story => waits(before, story) and story.could_go_on(after.scenes.entries()))
}

spec fn books_that(db: State, test: fn(Story) -> Bool) -> Int {
  db.stories.entries()
    .count(entry => access.story_of(db, entry.0.0, entry.0.1) is some(story) and test(story))
}

spec fn first_books_that(db: State, count: Int, test: fn(Story) -> Bool) -> Int {
  db.stories.entries()[..count]
    .count(entry => access.story_of(db, entry.0.0, entry.0.1) is some(story) and test(story))
}

spec fn waits(db: State, story: Story) -> Bool { story.is_stuck(db.scenes.entries()) }

spec fn has_just(story: Story, facts: [FactId]) -> Bool {
  every fact: FactId { story.facts.has(fact) == facts.has(fact) }
}

spec fn would_get(story: Story, id: SceneId?, conditions: Conditions) -> Bool {
  (every fact in conditions.needs { story.facts.has(fact) })
    and (every fact in conditions.rules_out { not story.facts.has(fact) })
    and (every page in story.pages { page.scene_id != id })
}
