// The conditions that a new scene's form starts with, when it's written for a story.
import ./access
import ./conditions { Conditions, FactId, FactIds }
import ./state { State }

// `left_out` counts the facts that its lists had no room for.
pub data Prefill { conditions: Conditions, left_out: Int }

// It fits every reader who has just these facts. Unless some were left out, it fits no other.
pub spec fn Prefill.is_just_for(self, holding: [FactId], db: State) -> Bool {
  every entry in db.stories.entries() {
    if access.story_of(db, entry.0) is some(story) {
      is_alike = every fact: FactId { story.facts.has(fact) == holding.has(fact) }
      fits = @conditions.are_met_by(story.facts)
      if is_alike { fits } else { not fits or @left_out > 0 }
    }
  }
}

// If more facts hold than a scene may need, it takes those that come last.
pub fn for_story(holding: [FactId]) -> Prefill {
  needs = last_that_fit(holding)
  Prefill { conditions: Conditions { needs }, left_out: holding.size - needs.size }
}

fn last_that_fit(ids: [FactId]) -> FactIds { copy ids[max(0, ids.size - 50)..] }
