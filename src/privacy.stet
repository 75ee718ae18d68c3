// Proves that the reading screens tell a reader nothing but what she may know. Nothing calls this
// code: `stet prove` shows that each function returns true, for any two worlds at all.
import server/backend { Tx, User }
import ./access { told_facts }
import ./reading
import ./shelf
import ./state { State }
import ./story { Story }

// This lists all that she may know of a book. So the worlds may differ in drafts, scenes that she
// hasn't reached, later versions, every other book, what her other choices would have done, and
// secret facts, both in what they say and in whether they hold for her.
spec fn look_alike(one: State, other: State, reader_id: Str, number: Int) -> Bool {
  here = access.story_of(one, reader_id, number)
    else return access.story_of(other, reader_id, number) is none
  there = access.story_of(other, reader_id, number) else return false
  stories_alike(one, here, other, there)
}

spec fn stories_alike(one: State, here: Story, other: State, there: Story) -> Bool {
  here.pages.size == there.pages.size
    and here.decisions == there.decisions
    and here.is_finished == there.is_finished
    and (every at in 0..here.pages.size { read_alike(one, here, other, there, at) })
    and told_facts(one, here) == told_facts(other, there)
    and here.could_go_on(one.scenes.entries()) == there.could_go_on(other.scenes.entries())
}

// The same book is meant in both worlds, and it looks alike.
spec fn asks_for_alike(one: State, other: State, reader_id: Str, number: Int?) -> Bool {
  meant = reading.book_meant(one, reader_id, number)
  meant == reading.book_meant(other, reader_id, number) and look_alike(one, other, reader_id, meant)
}

// Beyond her books, she may know only whether some scene could open a new one.
spec fn shelves_look_alike(one: State, other: State, reader_id: Str) -> Bool {
  (every number: Int { look_alike(one, other, reader_id, number) })
    and shelf.has_opening(one.scenes.entries()) == shelf.has_opening(other.scenes.entries())
}

// A page has the same words and labels. The choice that she made there has the same passage, and is
// an ending in both worlds or in neither.
spec fn read_alike(one: State, here: Story, other: State, there: Story, at: Int) -> Bool {
  page = here.pages.get(at) else return false
  twin = there.pages.get(at) else return false
  a = one.versions.row((page.scene_id, page.version)) else return false
  b = other.versions.row((twin.scene_id, twin.version)) else return false
  page.opened_at == twin.opened_at
    and a.byline == b.byline
    and a.script.title == b.script.title
    and a.script.body == b.script.body
    and a.script.choices.map(choice => choice.label) == b.script.choices.map(choice => choice.label)
    and (if here.decisions.get(at) is some(made) {
      a.script.choices.get(made.choice)?.outcome == b.script.choices.get(made.choice)?.outcome
        and a.script.choices.get(made.choice)?.is_ending
          == b.script.choices.get(made.choice)?.is_ending
    })
}

type Outcome<T, E> = replied(T) | refused(E)

fn outcome<T, E>(call: fn() -> T fails E) -> Outcome<T, E> {
  :replied(call() catch refusal { return :refused(refusal) })
}

pub fn bookmark_tells_no_more(user: User, one: State, other: State, number: Int?) -> ProofOnly<Bool>
    fails nothing {
  claim result

  (here, there) = (
    outcome(() => reading.bookmark(user, one, number)),
    outcome(() => reading.bookmark(user, other, number)),
  )
  proof_only(not asks_for_alike(one, other, user.id, number) or identical(here, there))
}

pub fn book_tells_no_more(user: User, one: State, other: State, number: Int?) -> ProofOnly<Bool>
    fails nothing {
  claim result

  (here, there) = (
    outcome(() => reading.book(user, one, number)),
    outcome(() => reading.book(user, other, number)),
  )
  proof_only(not asks_for_alike(one, other, user.id, number) or identical(here, there))
}

pub fn shelf_tells_no_more(user: User, one: State, other: State) -> ProofOnly<Bool> fails nothing {
  claim result

  spec are_alike = shelves_look_alike(one, other, user.id)
  spec these = access.own_stories(one, user)
  spec those = access.own_stories(other, user)
  proof if are_alike { shelves_match(one, other, user.id, these, those) }
  (here, there) = (outcome(() => shelf.look(user, one)), outcome(() => shelf.look(user, other)))
  proof_only(not are_alike or identical(here, there))
}

// She has as many books in both worlds, since a first number that's missing from one is missing
// from the other. They then match one for one.
proof fn shelves_match(one: State, other: State, reader_id: Str, these: [Story], those: [Story]) {
  require shelves_look_alike(one, other, reader_id)
  require access.are_books_of(one, reader_id, these)
    and access.are_books_of(other, reader_id, those)
  claim these.size == those.size
  claim shelf.reasons_why_not(these, one.scenes.entries())
    == shelf.reasons_why_not(those, other.scenes.entries())
  claim every i in 0..these.size { stories_alike(one, these[i], other, those[i]) }

  prove every i in 0..these.size {
    look_alike(one, other, reader_id, i + 1) and stories_alike(one, these[i], other, those[i])
  }
}

// A choice is accepted in both worlds, or refused in the same words.
pub fn choosing_tells_no_more(
  user: User,
  edit tx: Tx,
  edit one: State,
  edit other: State,
  book_number: Int,
  page_number: Size,
  picked: Size,
) -> ProofOnly<Bool> fails nothing {
  claim result

  spec were_alike = look_alike(one, other, tx.user_id, book_number)
  here = outcome(() => reading.choose(user, edit one, edit tx, book_number, page_number, picked))
  there = outcome(() => reading.choose(user, edit other, edit tx, book_number, page_number, picked))
  proof_only(not were_alike or identical(here, there))
}
