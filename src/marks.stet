// Marks the choices that a reader has already made in her other books.
import ./scene { SceneId }
import ./state { State }
import ./story { Story }

// `books` has the numbers of those in which she made the choice, lowest first.
pub data Mark { books: List<Int> }

// `stories` are all of her books, in order. This has an item for each choice on the page that
// awaits one in that book, which is none if she hasn't made it in another.
pub fn on_open_page(db: State, stories: [Story], book_number: Int) -> List<Mark?> {
  page = stories[book_number - 1].open_page() else return []
  choices = db.version(page.scene_id, page.version).script.choices
  choices.map(choice => mark_for(db, stories, book_number, page.scene_id, choice.label))
}

fn mark_for(db: State, stories: [Story], book_number: Int, id: SceneId, label: Str) -> Mark? {
  others = List.filled_by(stories.size, i => i + 1).filter(number => number != book_number)
  books = others.filter(number => page_where_made(db, stories[number - 1], id, label) is not none)
  if books.is_empty() { none } else { Mark { books } }
}

// An edit can move a choice or give its id to another, so it's known only by its scene and words.
fn page_where_made(db: State, story: Story, id: SceneId, label: Str) -> Size? {
  for at, decision in story.decisions {
    page = story.pages[at]
    if page.scene_id != id { continue }

    // This runs for each of her books, so it doesn't copy the scene.
    has_same_words =
      db.versions.read((id, page.version), it => it.script.choices[decision.choice].label == label)
    if has_same_words == true { return at }
  }

  none
}
