// The conditions that a new scene's form starts with, when it's written for a story.
import server/backend { Staff }
import ./access
import ./catalog
import ./conditions { Conditions, FactId, FactIds }
import ./state { State }

// `left_out` counts the facts that its lists had no room for.
pub data Prefill { conditions: Conditions, left_out: Int }

// It fits every unfinished book that has just these facts. Unless some were left out, it fits no
// other that's unfinished.
pub spec fn Prefill.is_just_for(self, holding: [FactId], db: State) -> Bool {
  every entry in db.stories.entries() {
    if access.story_of(db, entry.0.0, entry.0.1) is some(story) and not story.is_finished {
      is_alike = every fact: FactId { story.facts.has(fact) == holding.has(fact) }
      fits = @conditions.are_met_by(story.facts)
      if is_alike { fits } else { not fits or @left_out > 0 }
    }
  }
}

// The facts that hold in some unfinished story, or that a published scene can make true. Those that
// hold in the most of those stories come last, and among equals the most recently added.
pub fn facts_in_play(db: State, staff: Staff) -> List<FactId> {
  claim every entry in db.stories.entries() {
    if access.story_of(db, entry.0.0, entry.0.1) is some(story) and not story.is_finished {
      story.facts.all(id => result.has(id))
    }
  }

  var holders = Map.of(catalog.made_true_in_print(db).keys(), id => (copy id, 0))
  access.each_unnamed_story(db, staff, (done, story) => {
    invariant every at in 0..done {
      if access.story_at(db, at) is some(earlier) and not earlier.is_finished {
        earlier.facts.all(id => holders.has(id))
      }
    }

    if not story.is_finished { count_holder(edit holders, story.facts) }
  })

  holders.keys().sorted_by(id => (holders[id], id[..]))
}

fn count_holder(edit holders: Map<FactId, Int>, facts: Set<FactId>) {
  claim every id: FactId { holders.has(id) == ((old holders).has(id) or facts.has(id)) }

  for id in facts { holders.get_or_insert(id, 0) += 1 }
}

// It needs the facts that hold, and rules out the others that are in play. Where there are more
// than a scene may have, it takes those that come last.
pub fn for_story(holding: [FactId], in_play: [FactId]) -> Prefill {
  claim every id in result.conditions.needs { holding.has(id) }
  claim every id in result.conditions.rules_out { not holding.has(id) }
  claim result.left_out >= 0
  claim if result.left_out == 0 {
    (every id in holding { result.conditions.needs.has(id) })
      and (every id in in_play { holding.has(id) or result.conditions.rules_out.has(id) })
  }

  held = Set.of(holding)
  failing = in_play.filter(id => not held.has(id))
  (needs, rules_out) = (last_that_fit(holding), last_that_fit(failing))
  Prefill {
    conditions: Conditions { needs, rules_out: rules_out.sorted() },
    left_out: holding.size - needs.size + failing.size - rules_out.size,
  }
}

fn last_that_fit(ids: [FactId]) -> FactIds { copy ids[max(0, ids.size - 50)..] }
