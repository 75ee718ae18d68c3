// The rules that every change to a book's story has to follow. `State.rules` applies them. They
// don't call the code in story.stet, so that a slip there can't be in them too.
import server/private_rows
import server/saved_state { Tx }
import ./scene { Scene, SceneId }
import ./state { State }
import ./story { Story }

pub fn stories_are_own(before: State, after: State, tx: Tx) -> Bool {
  after.stories.all_changes(
    before.stories,
    ((id, _), _, row) => id == tx.user_id and row?.owner == id,
  )
}

pub fn books_are_numbered_in_order(before: State, after: State) -> Bool {
  after.stories.all_changes(before.stories, ((id, number), old_row, _) => {
    old_row is not none or number == 1 or (number > 1 and before.stories.has((id, number - 1)))
  })
}

pub fn current_books_are_own(before: State, after: State, tx: Tx) -> Bool {
  after.current_books.all_changes(before.current_books, (id, _, current) => {
    id == tx.user_id and current is some(number) and after.stories.has((id, number))
  })
}

// Tests each story that has changed, as it was and as it is. A new one was empty.
fn each_change(before: State, after: State, rule: fn(Story, Story) -> Bool) -> Bool {
  after.stories.all_changes(before.stories, ((id, _), old_row, new_row) => {
    reader = private_rows.read_as(id)
    stored = new_row else return false
    now = stored.read(reader) else return false
    previous = old_row else return rule(Story { began_at: now.began_at, is_finished: false }, now)
    previous.read(reader) is some(was) and rule(was, now)
  })
}

fn gains_at_most_one<T: Equal>(was: [T], now: [T]) -> Bool {
  was.size <= now.size <= was.size + 1 and now[..was.size] == was
}

pub fn pages_stay(before: State, after: State) -> Bool {
  each_change(before, after, (was, now) => gains_at_most_one(was.pages, now.pages))
}

pub fn choices_stay(before: State, after: State) -> Bool {
  each_change(before, after, (was, now) => gains_at_most_one(was.decisions, now.decisions))
}

pub fn facts_follow_choices(before: State, after: State) -> Bool {
  each_change(before, after, (was, now) => {
    decision = now.decisions.get(was.decisions.size) else return now.facts == was.facts
    page = was.pages.get(was.decisions.size) else return false
    version = after.versions.get((page.scene_id, page.version)) else return false
    choice = version.script.choices.get(decision.choice) else return false

    choice.makes_true.all(fact => now.facts.has(fact))
      and was.facts.all(fact => now.facts.has(fact) or choice.makes_false.has(fact))
      and now.facts.all(fact => {
        choice.makes_true.has(fact) or (was.facts.has(fact) and not choice.makes_false.has(fact))
      })
  })
}

// A book is finished by the change that makes an ending in it, and by no other. It then stays so,
// with the pages that it had.
pub fn only_endings_finish(before: State, after: State) -> Bool {
  each_change(before, after, (was, now) => {
    if was.is_finished { return now.is_finished and now.pages == was.pages }
    decision = now.decisions.get(was.decisions.size) else return not now.is_finished
    page = was.pages.get(was.decisions.size) else return false
    version = after.versions.get((page.scene_id, page.version)) else return false
    choice = version.script.choices.get(decision.choice) else return false
    now.is_finished == choice.is_ending
  })
}

// Whether a scene is in print, is new to her, and fits her story now that she has chosen.
fn is_available(id: SceneId, candidate: Scene, was: Story, now: Story) -> Bool {
  candidate.place is not none
    and not candidate.is_withdrawn
    and was.pages.all(page => page.scene_id != id)
    and candidate.conditions.needs.all(fact => now.facts.has(fact))
    and candidate.conditions.rules_out.all(fact => not now.facts.has(fact))
}

pub fn new_pages_fit(before: State, after: State) -> Bool {
  each_change(before, after, (was, now) => {
    page = now.pages.get(was.pages.size) else return true
    given = after.scenes.get(page.scene_id) else return false
    page.version == given.version and is_available(page.scene_id, given, was, now)
  })
}

// She could never get past a page that had none.
pub fn new_pages_offer_choices(before: State, after: State) -> Bool {
  each_change(before, after, (was, now) => {
    page = now.pages.get(was.pages.size) else return true
    version = after.versions.get((page.scene_id, page.version)) else return false
    version.script.choices.size > 0
  })
}

pub fn no_scene_is_passed_over(before: State, after: State) -> Bool {
  each_change(before, after, (was, now) => {
    page = now.pages.get(was.pages.size) else return true
    place = after.scenes.get(page.scene_id)?.place else return false
    not has_available(after, was, now, place)
  })
}

// Until the end, she's left without a page only if no scene is available.
pub fn no_wait_is_needless(before: State, after: State) -> Bool {
  each_change(before, after, (_, now) => {
    now.is_finished
      or now.decisions.size < now.pages.size
      or not has_available(after, now, now, none)
  })
}

// With `ahead_of`, only a scene that was published before that place counts.
fn has_available(db: State, was: Story, now: Story, ahead_of: Int?) -> Bool {
  claim if result {
    any entry in db.scenes.entries() {
      entry.1.place is some(place)
        and (if ahead_of is some(given) { place < given })
        and not entry.1.is_withdrawn
        and (every page in was.pages { page.scene_id != entry.0 })
        and (every fact in entry.1.conditions.needs { now.facts.has(fact) })
        and (every fact in entry.1.conditions.rules_out { not now.facts.has(fact) })
    }
  }

  db.scenes.all().to_list().any(((id, other)) => {
    if ahead_of is some(place) and place <= (other.place else 0) { return false }
    is_available(id, other, was, now)
  })
}
