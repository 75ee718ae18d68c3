// One of a reader's books: where she is in it, its pages so far, and going on.
import calls
import server/backend { Tx, User }
import server/private_rows { Private }
import ./access
import ./marks { Mark }
import ./state { State }
import ./story { Decision, Page, Story }

// A choice that she has made, and what came of it.
pub data Chosen { label: Text, outcome: Text, is_ending: Bool }

// Pages are numbered from 1. Of the choices that she hasn't made, she only ever gets the labels.
pub data ShownPage {
  key number: Int,
  title: Text,
  byline: Text,
  body: Text,
  labels: List<Text>,
  chosen: Chosen?,
  opened_at: Moment,
}

// With `ready`, a scene has become available since she began to wait.
pub type Stage = not_begun | choosing | waiting | ready | finished

// `page` is her latest page, and `last_chosen` her latest choice, which is on the page before that
// while she's choosing. `so_far` has the facts of her story that aren't secret. While she's
// choosing, `marks` has an item for each of the page's labels.
pub data Bookmark {
  book_number: Int,
  stage: Stage,
  page: ShownPage? = none,
  last_chosen: Chosen? = none,
  so_far: List<Text> = [],
  marks: List<Mark?> = [],
}

// With no `number`, this and `book` give the one that she last began or chose in.
export query bookmark(user: User, db: State, number: Int? = none) -> Bookmark {
  spec wanted = book_meant(db, user.id, number)
  claim succeeds == is_hers(db, user.id, wanted)
  claim if succeeds {
    result.book_number == wanted
      and if access.story_of(db, user.id, wanted) is some(own) {
        marks_her_place(db, own, result)
      } else {
        result.stage is :not_begun
          and result.page is none
          and result.last_chosen is none
          and result.so_far.is_empty()
      }
  }

  // Only a page that awaits her choice has marks, and they go by her own books.
  claim if succeeds {
    if access.story_of(db, user.id, wanted) is some(own)
        and own.pages.get(own.decisions.size) is some(page) {
      marks.are_right(db, access.own_stories(db, user), wanted, page, result.marks)
    } else {
      result.marks.is_empty()
    }
  }

  book_number = number else current_book(db, user)
  own = access.own_story(db, user, book_number) else {
    check_is_first(book_number)
    return Bookmark { book_number, stage: :not_begun }
  }

  Bookmark {
    book_number,
    stage: stage_of(db, own),
    page: shown_page(db, own, own.pages.size),
    last_chosen: chosen_on(db, own, own.decisions.size),
    so_far: access.facts_for_reader(db, own),
    marks: if own.open_page() is some(page) {
      marks.on_page(db, access.own_stories(db, user), book_number, page)
    } else {
      []
    },
  }
}

fn current_book(db: State, user: User) -> Int { db.current_books.get(user.id) else 1 }

// Her first book is there to be opened before she has begun it, and no other is.
fn check_is_first(book_number: Int) {
  if book_number != 1 { fail calls.not_found("You have no such book.") }
}

fn stage_of(db: State, own: Story) -> Stage {
  if own.is_finished { return :finished }
  if own.open_page() is not none { return :choosing }
  if own.is_waiting(db.all_scenes()) { :waiting } else { :ready }
}

pub data Book { number: Int, pages: List<ShownPage> }

export query book(user: User, db: State, number: Int? = none) -> Book {
  // It has each of that book's pages, in order, and nothing else.
  spec wanted = book_meant(db, user.id, number)
  claim succeeds == is_hers(db, user.id, wanted)
  claim if succeeds {
    result.number == wanted
      and if access.story_of(db, user.id, wanted) is some(own) {
        result.pages.size == own.pages.size
          and (every i, shown in result.pages { shows_page(db, own, i, shown) })
      } else {
        result.pages.is_empty()
      }
  }

  book_number = number else current_book(db, user)
  own = access.own_story(db, user, book_number) else {
    check_is_first(book_number)
    return Book { number: book_number, pages: [] }
  }

  pages = List.filled_by(own.pages.size, i => i + 1).filter_map(page => shown_page(db, own, page))
  Book { number: book_number, pages }
}

fn shown_page(db: State, own: Story, number: Int) -> ShownPage? {
  page = try own.pages.get(number - 1)
  version = db.version(page.scene_id, page.version)
  script = version.script
  ShownPage {
    number,
    title: script.title,
    byline: version.byline,
    body: script.body,
    labels: script.choices.map(choice => choice.label),
    chosen: chosen_on(db, own, number),
    opened_at: page.opened_at,
  }
}

fn chosen_on(db: State, own: Story, page_number: Int) -> Chosen? {
  choice = try db.choice_made(own, page_number - 1)
  Chosen { label: choice.label, outcome: choice.outcome, is_ending: choice.is_ending }
}

// Begins her first book, or takes one up again after a wait. If no scene fits, she keeps her place.
export mutation turn_page(_: User, edit db: State, edit tx: Tx, book_number: Int) {
  // It's never refused for a book of hers. She then has a page to choose on, unless the book is
  // finished or no scene is available.
  claim succeeds == is_hers(old db, tx.user_id, book_number)
  claim if succeeds {
    access.story_of(db, tx.user_id, book_number) is some(now)
      and not now.could_go_on(db.scenes.entries())
  }

  // It makes no choice for her.
  claim if succeeds {
    access.story_of(db, tx.user_id, book_number)?.decisions
      == (access.story_of(old db, tx.user_id, book_number)?.decisions else [])
  }

  // It leaves the scenes and every other book alone, and gives her the earliest that she can get.
  claim identical(db.scenes, old db.scenes)
  claim db.stories.differs_only_at(old db.stories, (tx.user_id, book_number))
  claim if succeeds {
    access.story_of(db, tx.user_id, book_number) is some(now)
      and got_earliest(db, access.story_of(old db, tx.user_id, book_number)?.pages else [], now)
  }

  saved = access.story_to_change(db, tx, book_number)
  if saved is none { check_is_first(book_number) }
  var own = saved else Story { began_at: tx.now }
  give_next_page(db, edit own, tx.now)
  db.stories.put((tx.user_id, book_number), Private(tx.user_id, own))
}

// The two numbers keep a choice from a screen that's behind from landing on another book or page.
export mutation choose(
  _: User,
  edit db: State,
  edit tx: Tx,
  book_number: Int,
  page_number: Size,
  picked: Size,
) {
  // A choice is accepted just if the page that she names is waiting for one, and offers this one.
  claim succeeds
    == (access.story_of(old db, tx.user_id, book_number) is some(was)
      and offers(old db, was, page_number, picked))

  // What's saved is the choice that she picked, on the page that she named, and no other.
  claim if succeeds {
    access.story_of(old db, tx.user_id, book_number) is some(was)
      and access.story_of(db, tx.user_id, book_number) is some(now)
      and now.decisions.size == page_number
      and now.decisions == was.decisions + [Decision { choice: picked, made_at: tx.now }]
  }

  // It's now the book that "Read" opens, and every other stays as it was.
  claim if succeeds { db.current_books.row(tx.user_id) == book_number }
  claim db.stories.differs_only_at(old db.stories, (tx.user_id, book_number))

  // Any page that she gets next fits her story as that choice has left it, and is the earliest that
  // does. She's only left without one at the end, or if there's none.
  claim if succeeds {
    access.story_of(old db, tx.user_id, book_number) is some(was)
      and access.story_of(db, tx.user_id, book_number) is some(now)
      and got_one_that_fits(db, was.pages, now)
      and got_earliest(db, was.pages, now)
      and not now.could_go_on(db.scenes.entries())
  }

  var own = access.story_to_change(db, tx, book_number) else fail not_reached()
  if chosen_on(db, own, page_number) is some(chosen) {
    fail calls.invalid("You've already chosen “{chosen.label}” on that page, and that stands.")
  }

  page = own.open_page() else fail not_reached()
  if page_number != own.pages.size { fail not_reached() }

  choices = db.version(page.scene_id, page.version).script.choices
  if picked >= choices.size { fail calls.invalid("That isn't one of this page's choices.") }

  own.choose(choices, picked, tx.now)
  give_next_page(db, edit own, tx.now)
  db.stories.put((tx.user_id, book_number), Private(tx.user_id, own))
  db.current_books.put(tx.user_id, book_number)
}

fn give_next_page(db: State, edit own: Story, now: Moment) {
  claim got_one_that_fits(db, old own.pages, own) and got_earliest(db, old own.pages, own)
  claim not own.could_go_on(db.scenes.entries())

  own.turn_page(db.all_scenes(), now)
}

fn not_reached() -> calls.CallError { calls.invalid("You haven't reached that page.") }

// ## What the claims above mean
// These read the rows themselves, so that a slip in one of the code's helpers can't be in them too.

pub spec fn book_meant(db: State, reader_id: Str, number: Int?) -> Int {
  number else (db.current_books.row(reader_id) else 1)
}

// Everyone has a first book, even before she has begun it.
spec fn is_hers(db: State, reader_id: Str, book_number: Int) -> Bool {
  book_number == 1 or access.story_of(db, reader_id, book_number) is not none
}

// It has the words of the version that her page points to, whatever has become of the scene since.
spec fn shows_page(db: State, own: Story, at: Int, shown: ShownPage) -> Bool {
  own.pages.get(at) is some(page)
    and db.versions.row((page.scene_id, page.version)) is some(version)
    and shown.number == at + 1
    and shown.title == version.script.title
    and shown.byline == version.byline
    and shown.body == version.script.body
    and shown.labels == version.script.choices.map(choice => choice.label)
    and shown.opened_at == page.opened_at
    and shows_choice(db, own, at, shown.chosen)
}

// It has the choice that she made on that page, and is none until she has made one.
spec fn shows_choice(db: State, own: Story, at: Int, shown: Chosen?) -> Bool {
  decision = own.decisions.get(at) else return shown is none
  own.pages.get(at) is some(page)
    and db.versions.row((page.scene_id, page.version)) is some(version)
    and version.script.choices.get(decision.choice) is some(choice)
    and shown?.label == choice.label
    and shown?.outcome == choice.outcome
    and shown?.is_ending == choice.is_ending
}

spec fn marks_her_place(db: State, own: Story, mark: Bookmark) -> Bool {
  stage: Stage = if own.is_finished {
    :finished
  } else if own.decisions.size < own.pages.size {
    :choosing
  } else if own.could_go_on(db.scenes.entries()) {
    :ready
  } else {
    :waiting
  }

  mark.stage == stage
    and (if mark.page is some(shown) {
      shows_page(db, own, own.pages.size - 1, shown)
    } else {
      own.pages.is_empty()
    })
    and shows_choice(db, own, own.decisions.size - 1, mark.last_chosen)
    and mark.so_far == access.told_facts(db, own)
}

// If she has a new page, it's the latest version of a scene that's open to her.
pub spec fn got_one_that_fits(db: State, had_read: [Page], now: Story) -> Bool {
  given = now.pages.get(had_read.size) else return true
  db.scenes.row(given.scene_id) is some(scene)
    and given.version == scene.version
    and scene.place is not none
    and not scene.is_withdrawn
    and had_read.all(page => page.scene_id != given.scene_id)
    and scene.conditions.needs.all(fact => now.facts.has(fact))
    and scene.conditions.rules_out.all(fact => not now.facts.has(fact))
}

// If she has a new page, every scene that was published before it is closed to her.
pub spec fn got_earliest(db: State, had_read: [Page], now: Story) -> Bool {
  given = now.pages.get(had_read.size) else return true
  db.scenes.row(given.scene_id)?.place is some(place)
    and (every entry in db.scenes.entries() {
      if entry.1.place is some(earlier) and earlier < place {
        entry.1.is_withdrawn
          or (any page in had_read { page.scene_id == entry.0 })
          or (any fact in entry.1.conditions.needs { not now.facts.has(fact) })
          or (any fact in entry.1.conditions.rules_out { now.facts.has(fact) })
      }
    })
}

spec fn offers(db: State, own: Story, page_number: Int, picked: Int) -> Bool {
  page_number == own.decisions.size + 1
    and own.pages.get(page_number - 1) is some(page)
    and db.versions.row((page.scene_id, page.version)) is some(version)
    and picked < version.script.choices.size
}
