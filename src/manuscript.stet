// What an author writes for a scene, and the mistakes that are refused.
import calls
import ./conditions { Conditions, FactId }
import ./scene { Scene, SceneId, Script }
import ./state { State }

pub data Manuscript { script: Script, conditions: Conditions = Conditions {} }

pub fn of_scene(db: State, id: SceneId, saved: Scene) -> Manuscript {
  Manuscript { script: db.latest_script(id, saved), conditions: saved.conditions }
}

pub fn Manuscript.mentioned_facts(self) -> List<FactId> {
  @conditions.tested_facts() + @script.changed_facts()
}

// A draft may be unfinished, but it has to make sense.
pub fn Manuscript.check_makes_sense(self, db: State) {
  if not @mentioned_facts().all(id => db.facts.has(id)) {
    fail calls.invalid("One of this scene's facts has been deleted. Take it out, and save again.")
  }

  if fact_in_both(db, @conditions.needs, @conditions.rules_out) is some(wording) {
    fail calls.invalid("“{wording}” can't be both true and false, so nobody would get this scene.")
  }

  for choice in @script.choices {
    if fact_in_both(db, choice.makes_true, choice.makes_false) is some(wording) {
      fail calls.invalid("The choice “{choice.label}” can't make “{wording}” both true and false.")
    }

    if @script.choices.count(other => other.id == choice.id) > 1 {
      fail calls.invalid("Two of these choices have the same id. Remove one, and add it again.")
    }
  }
}

fn fact_in_both(db: State, these: [FactId], those: [FactId]) -> Text? {
  id = try these.first_where(id => those.has(id))
  db.facts.get(id)?.wording
}
