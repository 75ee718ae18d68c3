// The facts that the collective's scenes can test and change.
import calls { Edit, Seen }
import fields
import unicode
import server/backend { Staff, Tx }
import ../share/wording { wording_key }
import ./conditions { FactId }
import ./rules
import ./scene { SceneId, Status }
import ./state { Fact, State, Wording }

pub data Details { wording: Wording, is_secret: Bool = false }
pub Details is fields.Fields

pub data ListedFact { key id: FactId, details: Details }

fn Details.new(fact: Fact) -> Details {
  Details { wording: fact.wording, is_secret: fact.is_secret }
}

fn Details.to_fact(self) -> Fact { Fact { wording: @wording, is_secret: @is_secret } }

export query list(_: Staff, db: State) -> List<ListedFact> {
  facts = db.facts.all().map(row => ListedFact { id: row.key(), details: Details(row.value()) })
  facts.sorted_by(listed => unicode.lower(listed.details.wording))
}

// A scene that changes or tests a fact. With `is_by_ending`, only its endings make that change.
pub data Mention { key id: SceneId, title: Text, status: Status, is_by_ending: Bool = false }

pub data Usage {
  id: FactId,
  details: Details,
  may_delete: Bool,
  made_true_by: List<Mention> = [],
  made_false_by: List<Mention> = [],
  needed_by: List<Mention> = [],
  ruled_out_by: List<Mention> = [],
}

pub Usage is fields.Fields

export query usages(staff: Staff, db: State) -> List<Usage> {
  in_use = facts_in_use(db)
  var by_id = Map<FactId, Usage>()
  for ListedFact { id, details } in list(staff, db) {
    by_id[id] = Usage { id, details, may_delete: not in_use.has(id) }
  }

  for (id, saved) in db.all_scenes() {
    script = db.latest_script(id, saved)
    mention = Mention { id, title: script.title, status: saved.status() }
    for fact in Set.of(script.choices.flat_map(choice => copy choice.makes_true)) {
      is_by_ending = script.choices.all(it => it.is_ending or not it.makes_true.has(fact))
      by_id[fact].made_true_by.push(Mention { ..mention, is_by_ending })
    }

    for fact in Set.of(script.choices.flat_map(choice => copy choice.makes_false)) {
      is_by_ending = script.choices.all(it => it.is_ending or not it.makes_false.has(fact))
      by_id[fact].made_false_by.push(Mention { ..mention, is_by_ending })
    }

    for fact in Set.of(saved.conditions.needs) { by_id[fact].needed_by.push(mention) }
    for fact in Set.of(saved.conditions.rules_out) { by_id[fact].ruled_out_by.push(mention) }
  }

  by_id.values()
}

// Earlier versions count too, since a reader may have one open, or have its facts in her story.
fn facts_in_use(db: State) -> Set<FactId> {
  claim every id: FactId { result.has(id) == rules.mentions(db, id) }

  var in_use = Set.of(db.all_scenes().flat_map(entry => entry.1.conditions.tested_facts()))
  spec tested = copy in_use

  // This holds only one version's text at a time.
  for row in db.versions.all() {
    invariant every id: FactId {
      if in_use.has(id) { rules.mentions(db, id) }
    }

    invariant every id: FactId {
      if tested.has(id) { in_use.has(id) }
    }

    invariant every entry in db.versions.entries() {
      _rest.rows_left().has(entry.0) or entry.1.script.changed_facts().all(id => in_use.has(id))
    }

    in_use.extend(row.value().script.changed_facts())
  }

  in_use
}

export mutation add(_: Staff, edit db: State, edit tx: Tx, details: Details) -> FactId {
  // A fact that's added as a secret is saved as one, and no other fact is touched.
  claim if succeeds {
    (old db).facts.row(result) is none
      and db.facts.row(result) == Fact { wording: details.wording, is_secret: details.is_secret }
      and db.facts.differs_only_at(old db.facts, result)
  }

  id = tx.new_id()
  check_is_distinct(db, id, details.wording)
  db.facts.insert(id, details.to_fact())
  id
}

export mutation update(_: Staff, edit db: State, id: FactId, change: Edit<Details>) -> Details {
  // An edit is only saved over the fact that its form began with, and it's saved whole.
  claim if succeeds {
    (old db).facts.row(id) is some(was)
      and change.over(Details { wording: was.wording, is_secret: was.is_secret }) == result
      and db.facts.row(id) == Fact { wording: result.wording, is_secret: result.is_secret }
  }

  // No other fact is touched, so none stops being a secret.
  claim db.facts.differs_only_at(old db.facts, id)

  saved = db.facts.get(id) else fail calls.not_found("That fact has been deleted.")
  details = change.over(Details(saved))
  check_is_distinct(db, id, details.wording)
  db.facts.put(id, details.to_fact())
  details
}

export mutation delete(_: Staff, edit db: State, seen: Seen<ListedFact>) {
  // Only that fact goes, and only if it's as they saw it.
  claim db.facts.differs_only_at(old db.facts, seen.value.id)
  claim if succeeds and (old db).facts.row(seen.value.id) is some(was) {
    seen.value.details == Details { wording: was.wording, is_secret: was.is_secret }
      and db.facts.row(seen.value.id) is none
  }

  id = seen.value.id
  saved = db.facts.get(id) else return
  seen.check_unchanged(ListedFact { id, details: Details(saved) })
  if facts_in_use(db).has(id) {
    fail calls.invalid("A scene uses this fact, or once did, so it can't be deleted.")
  }

  db.facts.remove(id)
}

fn check_is_distinct(db: State, id: FactId, wording: Wording) {
  for row in db.facts.all_with_key(it => it.wording, wording_key(wording)) {
    if row.key() != id {
      fail calls.invalid("There's already a fact “{row.value().wording}”.", field: "wording")
    }
  }
}
