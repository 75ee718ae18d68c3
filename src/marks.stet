// Marks the choices that a reader has already made in her other books.
import ./scene { SceneId }
import ./state { State }
import ./story { Page, Story }

// `books` has the numbers of those in which she made the choice, lowest first. The rest is what
// came of it in one of them. She may not know what it would do now, so that's never taken from her
// page.
pub data Mark { books: List<Int>, outcome: Text, is_ending: Bool }

// Where she once made a choice. `at` is a position among that book's pages.
data Occasion { book: Int, at: Size, opened_at: Moment }

// `stories` are all of her books, in order. This has an item for each choice on the page that she
// has open in one of them, which is none if she hasn't made it in another.
pub fn on_page(db: State, stories: [Story], book_number: Int, page: Page) -> List<Mark?> {
  choices = db.version(page.scene_id, page.version).script.choices
  choices.map(choice => mark_for(db, stories, book_number, page.scene_id, choice.label))
}

fn mark_for(db: State, stories: [Story], book_number: Int, id: SceneId, label: Str) -> Mark? {
  others = List.filled_by(stories.size, i => i + 1).filter(book => book != book_number)
  occasions = others.filter_map(book => occasion_in(db, book, stories[book - 1], id, label))

  // The page that she was given last has the newest wording.
  latest = try occasions.max_by(it => (it.opened_at, it.book))
  made = db.choice_made(stories[latest.book - 1], latest.at) else panic("she chose on that page")
  Mark { books: occasions.map(it => it.book), outcome: made.outcome, is_ending: made.is_ending }
}

// An edit can move a choice or give its id to another, so it's known only by its scene and words.
fn occasion_in(db: State, book: Int, story: Story, id: SceneId, label: Str) -> Occasion? {
  for at, decision in story.decisions {
    page = story.pages[at]
    if page.scene_id != id { continue }

    // This runs for each of her books, so it doesn't copy the scene.
    has_same_words =
      db.versions.read((id, page.version), it => it.script.choices[decision.choice].label == label)
    if has_same_words == true { return Occasion { book, at, opened_at: page.opened_at } }
  }

  none
}
