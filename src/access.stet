// Who may see and do what. An export that takes `Staff` is for authors and editors, who share one
// world. Every other test of who the user is belongs here.
import calls
import server/backend { Staff, Tx, User }
import server/private_rows
import ./roles { Role }
import ./scene { Scene, SceneId }
import ./state { State }
import ./story { Story }

pub fn is_author(rank: Int) -> Bool { rank >= Role.author.rank() }
pub fn is_editor(rank: Int) -> Bool { rank >= Role.editor.rank() }

pub fn check_editor(staff: Staff) {
  if not is_editor(staff.role) { fail calls.forbidden("Only an editor can do that.") }
}

// ## Scenes

// Every author may read every scene, including the others' drafts.
pub fn scene(db: State, id: SceneId) -> Scene {
  db.scenes.get(id) else fail calls.not_found("There's no such scene. It may have been deleted.")
}

pub fn may_change(user_id: Str, rank: Int, saved: Scene) -> Bool {
  saved.author_id == user_id or is_editor(rank)
}

pub fn scene_to_change(db: State, user_id: Str, rank: Int, id: SceneId) -> Scene {
  saved = scene(db, id)
  if not may_change(user_id, rank, saved) {
    fail calls.forbidden("Only its author or an editor can change a scene.")
  }

  saved
}

// ## Stories
// Stories are private, and main.stet claims that only these six functions and the rules open one.

// How a claim names the story in one of someone's books. No code can call it.
pub spec fn story_of(db: State, reader_id: Str, number: Int) -> Story? {
  stored = try db.stories.row((reader_id, number))
  stored.read(private_rows.read_as(reader_id))
}

// Returns none if she hasn't begun that book.
pub fn own_story(db: State, user: User, number: Int) -> Story? {
  claim if result is not none { db.stories.row((user.id, number))?.owner == user.id }

  open_story(db, user.id, number)
}

pub fn story_to_change(db: State, tx: Tx, number: Int) -> Story? {
  claim if result is not none { db.stories.row((tx.user_id, number))?.owner == tx.user_id }

  open_story(db, tx.user_id, number)
}

// They're all of her books, in order. The rules leave no gap in their numbers.
pub spec fn are_books_of(db: State, reader_id: Str, stories: [Story]) -> Bool {
  (every i, story in stories { identical(story_of(db, reader_id, i + 1), some(story)) })
    and db.stories.row((reader_id, stories.size + 1)) is none
}

pub fn own_stories(db: State, user: User) -> List<Story> {
  claim are_books_of(db, user.id, result)

  open_stories(db, user.id)
}

pub fn stories_before_change(db: State, tx: Tx) -> List<Story> {
  claim are_books_of(db, tx.user_id, result)

  open_stories(db, tx.user_id)
}

// How a claim names the story that `each_unnamed_story` visits after this many others.
pub spec fn story_at(db: State, position: Int) -> Story? {
  entry = try db.stories.entries().get(position)
  story_of(db, entry.0.0, entry.0.1)
}

// Visits every book's story, with its position for invariants to count by, and no name on it. It
// makes no copies, since a few thousand long ones would fill a request's memory. It takes a `Staff`
// so that only an author's call can get here. One reader's books are side by side, so that call
// should send totals, and never this order.
pub fn each_unnamed_story(db: State, _: Staff, visit: fn(Int, Story)) {
  for at, key in db.stories.all().keys() {
    prove key == db.stories.entries()[at].0

    reader = private_rows.read_as(key.0)
    _ = db.stories.read(key, stored => {
      story = stored.read(reader) else panic("a story is saved under its reader's id")
      prove identical(story_at(db, at), some(story))
      visit(at, story)
    })
  }
}

// Everyone who has begun to read has a Book 1.
pub fn reader_count(db: State, _: Staff) -> Int {
  db.stories.all().keys().count(((_, number)) => number == 1)
}

// For her email alert: the numbers of her books that would be waiting with the scenes as they
// `were`, and can go on with them as they `are`.
pub fn waits_ended(
  db: State,
  reader_id: Str,
  were: [(SceneId, Scene)],
  are: [(SceneId, Scene)],
) -> List<Int> {
  claim every number: Int {
    result.has(number)
      == (story_of(db, reader_id, number) is some(story)
        and story.is_stuck(were)
        and story.could_go_on(are))
  }

  numbers = db.stories.all().under(reader_id).keys().map(((_, number)) => number)
  numbers.filter(number => {
    open_story(db, reader_id, number) is some(story)
      and story.is_waiting(were)
      and not story.is_waiting(are)
  })
}

fn open_story(db: State, reader_id: Str, number: Int) -> Story? {
  stored = try db.stories.get((reader_id, number))
  stored.read(private_rows.read_as(reader_id)) else panic("a story is saved under its reader's id")
}

fn open_stories(db: State, reader_id: Str) -> List<Story> {
  claim are_books_of(db, reader_id, result)

  var stories = List<Story>()
  while open_story(db, reader_id, stories.size + 1) is some(story) { stories.push(story) }
  stories
}

// Every fact of her story that isn't secret, in the order in which they came to hold.
pub spec fn told_facts(db: State, own: Story) -> [Text] {
  facts = own.facts.keys().filter_map(id => db.facts.row(id))
  facts.filter(fact => not fact.is_secret).map(fact => Text(fact.wording))
}

pub fn facts_for_reader(db: State, own: Story) -> List<Text> {
  claim result == told_facts(db, own)

  facts = own.facts.keys().filter_map(id => db.facts.get(id))
  facts.filter(fact => not fact.is_secret).map(fact => Text(fact.wording))
}
