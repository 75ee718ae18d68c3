// Marks the choices that a reader has already made in her other books.
import ./scene { Choice, SceneId }
import ./state { State }
import ./story { Page, Story }

// `books` has the numbers of those in which she made the choice, lowest first. The rest is what
// came of it in one of them, and not what it would do now, which she isn't allowed to know.
pub data Mark { books: List<Int>, outcome: Text, is_ending: Bool }

// Where she once made a choice. `at` is a position among that book's pages.
data Occasion { book: Int, at: Size, opened_at: Moment }

// `stories` are all of her books, in order. This has an item for each choice on the page that she
// has open in one of them, which is none if she hasn't made it in another.
pub fn on_page(db: State, stories: [Story], book_number: Int, page: Page) -> List<Mark?> {
  claim are_right(db, stories, book_number, page, result)

  choices = db.version(page.scene_id, page.version).script.choices
  choices.map(choice => mark_for(db, stories, book_number, page.scene_id, choice.label))
}

fn mark_for(db: State, stories: [Story], book_number: Int, id: SceneId, label: Str) -> Mark? {
  claim is_right(db, stories, book_number, id, label, result)

  var books = List<Int>(), found: Occasion? = none
  for i, story in stories {
    invariant books == range_list(1, i + 1)
      .filter(book => book != book_number and has_made(db, stories[book - 1], id, label))
    invariant (found is none) == books.is_empty()
    invariant if found is some(it) {
      is_latest(db, stories[..i], book_number, id, label, it.book, it.at)
        and it.opened_at == stories[it.book - 1].pages[it.at].opened_at
    }

    if i + 1 == book_number { continue }
    occasion = occasion_in(db, i + 1, story, id, label) else continue
    books.push(i + 1)

    // The page that she was given last has the newest wording.
    if found is some(earlier) and earlier.opened_at > occasion.opened_at { continue }
    found = occasion
  }

  latest = try found
  made = db.choice_made(stories[latest.book - 1], latest.at) else panic("she chose on that page")
  Mark { books, outcome: made.outcome, is_ending: made.is_ending }
}

// An edit can move a choice or give its id to another, so it's known only by its scene and words.
fn occasion_in(db: State, book: Int, story: Story, id: SceneId, label: Str) -> Occasion? {
  claim (result is not none) == has_made(db, story, id, label)
  claim if result is some(it) {
    it.book == book
      and first_made_on(db, story, it.at, id, label)
      and it.opened_at == story.pages[it.at].opened_at
  }

  for at, decision in story.decisions {
    page = story.pages[at]
    if page.scene_id != id { continue }

    // This runs for each of her books, so it doesn't copy the scene.
    has_same_words =
      db.versions.read((id, page.version), it => it.script.choices[decision.choice].label == label)
    if has_same_words == true { return Occasion { book, at, opened_at: page.opened_at } }
  }

  none
}

// ## What the claims above mean

// The choice that she made on a page, in the version that the page points to.
spec fn choice_on(db: State, story: Story, at: Int) -> Choice? {
  (page, decision) = (try story.pages.get(at), try story.decisions.get(at))
  version = try db.versions.row((page.scene_id, page.version))
  version.script.choices.get(decision.choice)
}

pub spec fn made_on(db: State, story: Story, at: Int, id: SceneId, label: Str) -> Bool {
  story.pages.get(at)?.scene_id == id and choice_on(db, story, at) is some(it) and it.label == label
}

pub spec fn has_made(db: State, story: Story, id: SceneId, label: Str) -> Bool {
  any at in 0..story.decisions.size { made_on(db, story, at, id, label) }
}

// A book has a scene only once, but these claims don't rest on that.
spec fn first_made_on(db: State, story: Story, at: Int, id: SceneId, label: Str) -> Bool {
  made_on(db, story, at, id, label)
    and (every earlier in 0..at { not made_on(db, story, earlier, id, label) })
}

spec fn other_books_with(
  db: State,
  stories: [Story],
  book_number: Int,
  id: SceneId,
  label: Str,
) -> [Int] {
  range_list(1, stories.size + 1)
    .filter(book => book != book_number and has_made(db, stories[book - 1], id, label))
}

// Of the pages where she made it in her other books, this is the one that she was given last.
spec fn is_latest(
  db: State,
  stories: [Story],
  book_number: Int,
  id: SceneId,
  label: Str,
  book: Int,
  at: Int,
) -> Bool {
  1 <= book <= stories.size
    and book != book_number
    and first_made_on(db, stories[book - 1], at, id, label)
    and (every i, story in stories {
      every j, page in story.pages {
        if i + 1 != book_number and first_made_on(db, story, j, id, label) {
          (page.opened_at, i + 1) <= (stories[book - 1].pages[at].opened_at, book)
        }
      }
    })
}

// There's a mark just when she has made the choice in another book. It has just those books, and
// tells her only what she has already read in one of them.
pub spec fn is_right(
  db: State,
  stories: [Story],
  book_number: Int,
  id: SceneId,
  label: Str,
  shown: Mark?,
) -> Bool {
  books = other_books_with(db, stories, book_number, id, label)
  mark = shown else return books.is_empty()
  mark.books == books
    and not books.is_empty()
    and (any it: Occasion {
      is_latest(db, stories, book_number, id, label, it.book, it.at)
        and choice_on(db, stories[it.book - 1], it.at) is some(made)
        and mark.outcome == made.outcome
        and mark.is_ending == made.is_ending
    })
}

pub spec fn are_right(
  db: State,
  stories: [Story],
  book_number: Int,
  page: Page,
  shown: [Mark?],
) -> Bool {
  db.versions.row((page.scene_id, page.version)) is some(version)
    and shown.size == version.script.choices.size
    and (every i, choice in version.script.choices {
      is_right(db, stories, book_number, page.scene_id, choice.label, shown[i])
    })
}
