// What a scene asks of a reader's story.

// Scenes and stories hold a fact's id, so that it can be reworded without changing them.
pub type FactId = Text

pub type FactIds = List<FactId> where it.size <= 50, "Choose up to 50 facts."

// The facts that must hold, and those that must not.
pub data Conditions { needs: FactIds = [], rules_out: FactIds = [] }

pub fn Conditions.tested_facts(self) -> List<FactId> {
  claim every id: FactId { result.has(id) == (@needs.has(id) or @rules_out.has(id)) }

  @needs + @rules_out
}

pub fn Conditions.are_met_by(self, facts: Set<FactId>) -> Bool {
  claim result
    == ((every id in @needs { facts.has(id) }) and (every id in @rules_out { not facts.has(id) }))

  @needs.all(id => facts.has(id)) and not @rules_out.any(id => facts.has(id))
}

test "a story has to have every fact that's needed, and none that's ruled out" {
  conditions = Conditions { needs: ["key", "lamp"], rules_out: ["dead", "lost"] }
  expect conditions.are_met_by(Set.of(["lamp", "key", "wet"]))
  expect not conditions.are_met_by(Set.of(["key"]))
  expect not conditions.are_met_by(Set.of(["key", "lamp", "lost"]))
  expect Conditions {}.are_met_by(Set())
}
