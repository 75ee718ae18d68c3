// All of a reader's books, and beginning another.
import calls
import server/backend { Tx, User }
import server/private_rows { Private }
import ./access
import ./reading
import ./scene { Scene, SceneId }
import ./state { State }
import ./story { Story }

const max_unfinished = 3

// What can keep her from beginning another book.
pub table Obstacle | reason: Str {
  page_to_read     | "You have a page to read. Each of your books has to be finished or waiting first."
  three_unfinished | "Three of your books are unfinished. One has to reach its end first."
  no_opening       | "No scene can open a new book yet."
}

// A book has a page `to_read` as soon as a scene fits, even before she has turned to it.
pub type Standing = to_read | waiting | finished(at: Moment)

// A first book has no last page until some scene has fitted it.
pub data ShelvedBook { key number: Int, page_count: Int, last_title: Text?, standing: Standing }

// The newest book comes first.
pub data Shelf { books: List<ShelvedBook>, obstacles: List<Obstacle> }

export query look(user: User, db: State) -> Shelf {
  spec hers = access.own_stories(db, user)
  claim succeeds and result.books.size == hers.size
  claim succeeds and every i, book in result.books {
    book.number == hers.size - i and describes(db, hers[book.number - 1], book)
  }

  claim succeeds and result.obstacles == reasons_why_not(hers, db.scenes.entries())

  (stories, scenes) = (access.own_stories(db, user), db.all_scenes())
  numbers = List.filled_by(stories.size, i => stories.size - i)
  Shelf {
    books: numbers.map(number => shelved(db, scenes, number, stories[number - 1])),
    obstacles: obstacles(stories, scenes),
  }
}

fn shelved(db: State, scenes: [(SceneId, Scene)], number: Int, story: Story) -> ShelvedBook {
  standing: Standing = if story.is_finished {
    :finished(story.last_chose_at())
  } else if story.is_waiting(scenes) {
    :waiting
  } else {
    :to_read
  }

  last_title =
    story.pages.last().map(page => Text(db.version(page.scene_id, page.version).script.title))
  ShelvedBook { number, page_count: story.pages.size, last_title, standing }
}

fn obstacles(stories: [Story], scenes: [(SceneId, Scene)]) -> List<Obstacle> {
  claim result == reasons_why_not(stories, scenes)

  unfinished = stories.filter(story => not story.is_finished)
  var found = List<Obstacle>()
  if not unfinished.all(story => story.is_waiting(scenes)) { found.push(:page_to_read) }
  if unfinished.size >= max_unfinished { found.push(:three_unfinished) }
  can_open = scenes.any(((_, it)) => it.status() is :published and it.conditions.needs.is_empty())
  if not can_open { found.push(:no_opening) }
  found
}

// Returns the new book's number.
export mutation begin_book(_: User, edit db: State, edit tx: Tx) -> Int {
  spec had = access.stories_before_change(old db, old tx)
  claim succeeds == reasons_why_not(had, (old db).scenes.entries()).is_empty()

  // It's her next book, with no facts and just a first page, and it's the one that "Read" opens.
  claim if succeeds {
    result == had.size + 1
      and access.story_of(db, tx.user_id, result) is some(new)
      and new.facts.is_empty()
      and new.pages.size == 1
      and new.decisions.is_empty()
      and db.current_books.row(tx.user_id) == result
  }

  // That page is the earliest scene that fits.
  claim if succeeds {
    access.story_of(db, tx.user_id, result) is some(new)
      and reading.got_one_that_fits(db, [], new)
      and reading.got_earliest(db, [], new)
  }

  // It replaces no book, and changes no other.
  claim if succeeds {
    (old db).stories.row((tx.user_id, result)) is none
      and db.stories.differs_only_at(old db.stories, (tx.user_id, result))
  }

  (stories, scenes) = (access.stories_before_change(db, tx), db.all_scenes())
  in_the_way = obstacles(stories, scenes)
  if not in_the_way.is_empty() {
    fail calls.invalid(in_the_way.map(it => Text(it.reason)).join(" "))
  }

  var begun = Story { began_at: tx.now }
  begun.turn_page(scenes, tx.now)
  number = stories.size + 1
  db.stories.insert((tx.user_id, number), Private(tx.user_id, begun))
  db.current_books.put(tx.user_id, number)
  number
}

// ## What the claims above mean

pub spec fn describes(db: State, story: Story, book: ShelvedBook) -> Bool {
  book.page_count == story.pages.size
    and (if story.pages.last() is some(page) {
      db.versions.row((page.scene_id, page.version)) is some(version)
        and book.last_title == Text(version.script.title)
    } else {
      book.last_title is none
    })
    and match book.standing {
      :to_read => story.has_page_to_read(db.scenes.entries())
      :waiting => story.is_stuck(db.scenes.entries())
      :finished(at) => story.is_finished and story.decisions.last()?.made_at == at
    }
}

// Some published scene fits a story with no facts.
pub spec fn has_opening(scenes: [(SceneId, Scene)]) -> Bool {
  any entry in scenes {
    entry.1.place is not none and not entry.1.is_withdrawn and entry.1.conditions.needs.is_empty()
  }
}

pub spec fn reasons_why_not(stories: [Story], scenes: [(SceneId, Scene)]) -> [Obstacle] {
  are_at_rest = every story in stories { story.is_finished or story.is_stuck(scenes) }
  has_room = stories.count(story => not story.is_finished) < 3
  (if are_at_rest { [] } else { [Obstacle.page_to_read] })
    + (if has_room { [] } else { [Obstacle.three_unfinished] })
    + (if has_opening(scenes) { [] } else { [Obstacle.no_opening] })
}
