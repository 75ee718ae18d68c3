// Proves that the reading screens tell a reader nothing but what she may know. Nothing calls this
// code: `stet prove` shows that each function returns true, for any two worlds at all.
import server/backend { Tx, User }
import ./access { told_facts }
import ./marks { Mark }
import ./reading { Bookmark }
import ./scene { SceneId }
import ./shelf
import ./state { State }
import ./story { Page, Story }

// This lists all that she may know of a book. So the worlds may differ in drafts, scenes that she
// hasn't reached, later versions, every other book, what her other choices would have done, and
// secret facts, both in what they say and in whether they hold for her.
spec fn look_alike(one: State, other: State, reader_id: Str, number: Int) -> Bool {
  here = access.story_of(one, reader_id, number)
    else return access.story_of(other, reader_id, number) is none
  there = access.story_of(other, reader_id, number) else return false
  stories_alike(one, here, other, there)
}

spec fn stories_alike(one: State, here: Story, other: State, there: Story) -> Bool {
  here.pages.size == there.pages.size
    and here.decisions == there.decisions
    and here.is_finished == there.is_finished
    and (every at in 0..here.pages.size { read_alike(one, here, other, there, at) })
    and told_facts(one, here) == told_facts(other, there)
    and here.could_go_on(one.scenes.entries()) == there.could_go_on(other.scenes.entries())
}

// The same book is meant in both worlds, and it looks alike.
spec fn asks_for_alike(one: State, other: State, reader_id: Str, number: Int?) -> Bool {
  meant = reading.book_meant(one, reader_id, number)
  meant == reading.book_meant(other, reader_id, number) and look_alike(one, other, reader_id, meant)
}

// Marks come from her other books, and tell her which of their pages are the scene that she's on.
// Other readers' books may still differ in any way, so their choices have no effect on her marks.
spec fn other_books_look_alike(one: State, other: State, reader_id: Str, number: Int?) -> Bool {
  meant = reading.book_meant(one, reader_id, number)
  page = access.story_of(one, reader_id, meant)?.open_page() else return true
  twin = access.story_of(other, reader_id, meant)?.open_page() else return true
  every book: Int {
    look_alike(one, other, reader_id, book)
      and (if access.story_of(one, reader_id, book) is some(here)
          and access.story_of(other, reader_id, book) is some(there) {
            repeats_alike(here, page.scene_id, there, twin.scene_id)
          })
  }
}

spec fn repeats_alike(here: Story, id: SceneId, there: Story, twin_id: SceneId) -> Bool {
  every at in 0..here.decisions.size {
    (here.pages.get(at)?.scene_id == id) == (there.pages.get(at)?.scene_id == twin_id)
  }
}

// Beyond her books, she may know only whether some scene could open a new one.
spec fn shelves_look_alike(one: State, other: State, reader_id: Str) -> Bool {
  (every number: Int { look_alike(one, other, reader_id, number) })
    and shelf.has_opening(one.scenes.entries()) == shelf.has_opening(other.scenes.entries())
}

// A page has the same words and labels. The choice that she made there has the same passage, and is
// an ending in both worlds or in neither.
spec fn read_alike(one: State, here: Story, other: State, there: Story, at: Int) -> Bool {
  page = here.pages.get(at) else return false
  twin = there.pages.get(at) else return false
  a = one.versions.row((page.scene_id, page.version)) else return false
  b = other.versions.row((twin.scene_id, twin.version)) else return false
  page.opened_at == twin.opened_at
    and a.byline == b.byline
    and a.script.title == b.script.title
    and a.script.body == b.script.body
    and a.script.choices.map(choice => choice.label) == b.script.choices.map(choice => choice.label)
    and (if here.decisions.get(at) is some(made) {
      a.script.choices.get(made.choice)?.outcome == b.script.choices.get(made.choice)?.outcome
        and a.script.choices.get(made.choice)?.is_ending
          == b.script.choices.get(made.choice)?.is_ending
    })
}

type Outcome<T, E> = replied(T) | refused(E)

fn outcome<T, E>(call: fn() -> T fails E) -> Outcome<T, E> {
  :replied(call() catch refusal { return :refused(refusal) })
}

fn without_marks(bookmark: Bookmark) -> Bookmark { Bookmark { ..bookmark, marks: [] } }

// Apart from its marks, a bookmark goes by that one book.
pub fn bookmark_tells_no_more(user: User, one: State, other: State, number: Int?) -> ProofOnly<Bool>
    fails nothing {
  claim result

  (here, there) = (
    outcome(() => without_marks(reading.bookmark(user, one, number))),
    outcome(() => without_marks(reading.bookmark(user, other, number))),
  )
  proof_only(not asks_for_alike(one, other, user.id, number) or identical(here, there))
}

pub fn marks_tell_no_more(user: User, one: State, other: State, number: Int?) -> ProofOnly<Bool>
    fails nothing {
  claim result

  spec are_alike = asks_for_alike(one, other, user.id, number)
    and other_books_look_alike(one, other, user.id, number)
  spec meant = reading.book_meant(one, user.id, number)
  spec these = access.own_stories(one, user)
  spec those = access.own_stories(other, user)
  (here, there) = (
    outcome(() => reading.bookmark(user, one, number)),
    outcome(() => reading.bookmark(user, other, number)),
  )
  proof if are_alike
      and here is :replied(a)
      and there is :replied(b)
      and access.story_of(one, user.id, meant)?.open_page() is some(page)
      and access.story_of(other, user.id, meant)?.open_page() is some(twin) {
    books_match(one, other, user.id, these, those)
    marks_match(one, these, page, a.marks, other, those, twin, b.marks, meant)
  }

  prove if are_alike and here is :replied(a) and there is :replied(b) {
    identical(a.marks, b.marks)
  }

  proof_only(not are_alike or identical(here, there))
}

// The marks on a page match one for one.
proof fn marks_match(
  one: State,
  these: [Story],
  page: Page,
  shown: [Mark?],
  other: State,
  those: [Story],
  twin: Page,
  twin_shown: [Mark?],
  meant: Int,
) {
  require these.size == those.size
  require every i in 0..these.size {
    stories_alike(one, these[i], other, those[i])
      and repeats_alike(these[i], page.scene_id, those[i], twin.scene_id)
  }

  require one.versions.row((page.scene_id, page.version))?.script.choices
      .map(choice => choice.label)
    == other.versions.row((twin.scene_id, twin.version))?.script.choices.map(choice => choice.label)
  require marks.are_right(one, these, meant, page, shown)
    and marks.are_right(other, those, meant, twin, twin_shown)
  claim identical(shown, twin_shown)

  version = one.versions.row((page.scene_id, page.version)) else return
  prove every i, choice in version.script.choices { identical(shown[i], twin_shown[i]) } by {
    mark_matches(
      one,
      these,
      page.scene_id,
      shown[i],
      other,
      those,
      twin.scene_id,
      twin_shown[i],
      meant,
      choice.label,
    )
  }
}

// She made the choice on the same pages in both worlds, so the same one gives its reminder.
proof fn mark_matches(
  one: State,
  these: [Story],
  id: SceneId,
  shown: Mark?,
  other: State,
  those: [Story],
  twin_id: SceneId,
  twin_shown: Mark?,
  meant: Int,
  label: Str,
) {
  require these.size == those.size
  require every i in 0..these.size {
    stories_alike(one, these[i], other, those[i]) and repeats_alike(these[i], id, those[i], twin_id)
  }

  require marks.is_right(one, these, meant, id, label, shown)
    and marks.is_right(other, those, meant, twin_id, label, twin_shown)
  claim identical(shown, twin_shown)

  prove every i in 0..these.size {
    every at: Int {
      marks.made_on(one, these[i], at, id, label)
        == marks.made_on(other, those[i], at, twin_id, label)
    }
  }

  filter_same(
    range_list(1, these.size + 1),
    book => book != meant and marks.has_made(one, these[book - 1], id, label),
    book => book != meant and marks.has_made(other, those[book - 1], twin_id, label),
  )
}

pub fn book_tells_no_more(user: User, one: State, other: State, number: Int?) -> ProofOnly<Bool>
    fails nothing {
  claim result

  (here, there) = (
    outcome(() => reading.book(user, one, number)),
    outcome(() => reading.book(user, other, number)),
  )
  proof_only(not asks_for_alike(one, other, user.id, number) or identical(here, there))
}

pub fn shelf_tells_no_more(user: User, one: State, other: State) -> ProofOnly<Bool> fails nothing {
  claim result

  spec are_alike = shelves_look_alike(one, other, user.id)
  spec these = access.own_stories(one, user)
  spec those = access.own_stories(other, user)
  proof if are_alike { shelves_match(one, other, user.id, these, those) }
  (here, there) = (outcome(() => shelf.look(user, one)), outcome(() => shelf.look(user, other)))
  proof_only(not are_alike or identical(here, there))
}

proof fn shelves_match(one: State, other: State, reader_id: Str, these: [Story], those: [Story]) {
  require shelves_look_alike(one, other, reader_id)
  require access.are_books_of(one, reader_id, these)
    and access.are_books_of(other, reader_id, those)
  claim these.size == those.size
  claim shelf.reasons_why_not(these, one.scenes.entries())
    == shelf.reasons_why_not(those, other.scenes.entries())
  claim every i in 0..these.size { stories_alike(one, these[i], other, those[i]) }

  books_match(one, other, reader_id, these, those)
}

// She has as many books in both worlds, since a first number that's missing from one is missing
// from the other. They then match one for one.
proof fn books_match(one: State, other: State, reader_id: Str, these: [Story], those: [Story]) {
  require every number: Int { look_alike(one, other, reader_id, number) }
  require access.are_books_of(one, reader_id, these)
    and access.are_books_of(other, reader_id, those)
  claim these.size == those.size
  claim every i in 0..these.size { stories_alike(one, these[i], other, those[i]) }

  prove every i in 0..these.size {
    look_alike(one, other, reader_id, i + 1) and stories_alike(one, these[i], other, those[i])
  }
}

// A choice is accepted in both worlds, or refused in the same words.
pub fn choosing_tells_no_more(
  user: User,
  edit tx: Tx,
  edit one: State,
  edit other: State,
  book_number: Int,
  page_number: Size,
  picked: Size,
) -> ProofOnly<Bool> fails nothing {
  claim result

  spec were_alike = look_alike(one, other, tx.user_id, book_number)
  here = outcome(() => reading.choose(user, edit one, edit tx, book_number, page_number, picked))
  there = outcome(() => reading.choose(user, edit other, edit tx, book_number, page_number, picked))
  proof_only(not were_alike or identical(here, there))
}
