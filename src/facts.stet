// The facts that the collective's scenes can test and change.
import calls { Edit }
import unicode
import server/backend { Staff, Tx }
import ./conditions { FactId }
import ./state { Fact, State, Wording }

pub data Details { wording: Wording, is_secret: Bool = false }
pub data ListedFact { key id: FactId, details: Details }

fn Details.new(fact: Fact) -> Details {
  Details { wording: fact.wording, is_secret: fact.is_secret }
}

fn Details.to_fact(self) -> Fact { Fact { wording: @wording, is_secret: @is_secret } }

export query list(_: Staff, db: State) -> List<ListedFact> {
  facts = db.facts.all().map(row => ListedFact { id: row.key(), details: Details(row.value()) })
  facts.sorted_by(listed => unicode.lower(listed.details.wording))
}

export mutation add(_: Staff, edit db: State, edit tx: Tx, details: Details) -> FactId {
  id = tx.new_id()
  check_is_distinct(db, id, details.wording)
  db.facts.insert(id, details.to_fact())
  id
}

export mutation update(_: Staff, edit db: State, id: FactId, change: Edit<Details>) -> Details {
  saved = db.facts.get(id) else fail calls.not_found("That fact has been deleted.")
  details = change.over(Details(saved))
  check_is_distinct(db, id, details.wording)
  db.facts.put(id, details.to_fact())
  details
}

fn check_is_distinct(db: State, id: FactId, wording: Wording) {
  (other_id, other) = db.facts.find(it => it.wording, state.wording_key(wording)) else return
  if other_id != id {
    fail calls.invalid("There's already a fact “{other.wording}”.", field: "wording")
  }
}
