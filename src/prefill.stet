// The conditions that a new scene's form starts with, when it's written for a story.
import ./conditions { Conditions, FactId, FactIds }

// `left_out` counts the facts that its lists had no room for.
pub data Prefill { conditions: Conditions, left_out: Int }

// If more facts hold than a scene may need, it takes those that come last.
pub fn for_story(holding: [FactId]) -> Prefill {
  needs = last_that_fit(holding)
  Prefill { conditions: Conditions { needs }, left_out: holding.size - needs.size }
}

fn last_that_fit(ids: [FactId]) -> FactIds { copy ids[max(0, ids.size - 50)..] }
