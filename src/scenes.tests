import server/scenarios { TestClient }
import ./conditions { Conditions, FactId }
import ./account { joined, signed_in }
import ./facts { add_fact }
import ./main { play }
import ./people { invited }
import ./scene { Choice }

pub fn author(name: Str) -> TestClient { invited(name, :author).0 }

pub fn choice(label: Str, makes_true: List<FactId> = [], makes_false: List<FactId> = []) -> Choice {
  Choice { id: 0, label, outcome: "After: {label}", makes_true, makes_false }
}

pub fn written(
  title: Str,
  needs: List<FactId> = [],
  rules_out: List<FactId> = [],
  choices: List<Choice> = [choice("Go on")],
) -> Manuscript {
  var numbered = copy choices
  for i in 0..numbered.size { numbered[i].id = i }
  Manuscript {
    script: Script { title, body: "The text of {title}.", choices: numbered },
    conditions: Conditions { needs, rules_out },
  }
}

pub fn rewrite(writer: TestClient, id: SceneId, new: Manuscript) {
  _ = writer.send(Server.scenes.update(id, Edit.of(writer.send(Server.scenes.to_edit(id)), new)))
}

test "a scene is changed by its author or an editor, and by nobody else" with scenarios {
  play(() => {
    (ann, bo, rae) = (author("ann"), author("bo"), joined("rae"))
    id = ann.send(Server.scenes.add(written("Ferry")))
    change = Server.scenes.update(id, Edit.of(written("Ferry"), written("Raft")))
    expect bo.send(change) fails e
      and e.message == "Only its author or an editor can change a scene."
    expect rae.send(change) fails e and e.kind is :forbidden
    expect rae.send(Server.scenes.add(written("Mine"))) fails e and e.kind is :forbidden

    rewrite(signed_in("admin"), id, written("Barge"))
    expect ann.send(Server.scenes.to_edit(id)) == written("Barge")
  })
}

test "an edit from a screen that's behind doesn't undo another" with scenarios {
  play(() => {
    ann = author("ann")
    id = ann.send(Server.scenes.add(written("Ferry")))
    rewrite(signed_in("admin"), id, written("Barge"))
    expect ann.send(Server.scenes.update(id, Edit.of(written("Ferry"), written("Raft")))) fails e
      and e.code == "changed_elsewhere"
  })
}

test "a scene that makes no sense is refused, whether it's new or edited" with scenarios {
  play(() => {
    ann = author("ann")
    (dead, id) = (add_fact(ann, "Mara is dead"), ann.send(Server.scenes.add(written("Ferry"))))
    twins = Manuscript { script: Script { title: "A", choices: [choice("Row"), choice("Swim")] } }
    mistakes = [
      (written("A", needs: [dead], rules_out: [dead]), "“Mara is dead” can't be both"),
      (written("A", choices: [choice("Row", [dead], [dead])]), "“Row” can't make “Mara is dead”"),
      (written("A", rules_out: ["unknown"]), "has been deleted"),
      (written("A", choices: [choice("Row", makes_false: ["unknown"])]), "has been deleted"),
      (twins, "the same id"),
    ]

    for (mistake, reason) in mistakes {
      expect ann.send(Server.scenes.add(mistake)) fails e and e.message.contains(reason)
      expect rewrite(ann, id, mistake) fails e and e.message.contains(reason)
    }
  })
}
