import test_tabs { css }
import server/scenarios { TestClient }
import ./account { joined }
import ./main { play }
import ./people { invited }

pub fn add_fact(author: TestClient, wording: Wording, is_secret: Bool = false) -> FactId {
  author.send(Server.facts.add(Details { wording, is_secret }))
}

test "no two facts read alike, whatever their capitals and spaces" with scenarios {
  play(() => {
    (ann, _) = invited("ann", :author)
    _ = add_fact(ann, "Mara is dead")
    lost = add_fact(ann, "Mara is lost")
    refusal = "There's already a fact “Mara is dead”."
    expect add_fact(ann, " mara  is DEAD") fails e and e.message == refusal

    change = Edit.of(Details { wording: "Mara is lost" }, Details { wording: "Mara is dead" })
    expect ann.send(Server.facts.update(lost, change)) fails e and e.message == refusal
  })
}

test "a reader can't see or add facts" with scenarios {
  play(() => {
    rae = joined("rae")
    expect rae.send(Server.facts.list()) fails e and e.kind is :forbidden
    expect add_fact(rae, "I win") fails e and e.kind is :forbidden
  })
}

test "an author adds facts, sees them in order, and rewords one" with scenarios, test_tabs {
  play(() => {
    tab = invited("ann", :author).0.open_tab("/studio/facts")
    for wording in ["Mara is ded", "a bell has rung"] {
      tab.type("New fact", wording)
      tab.click("Add")
    }

    expect tab.texts(css(".wording")) == ["a bell has rung", "Mara is ded"]
    tab.click("Edit Mara is ded")
    tab.type("Wording", "Mara is dead")
    tab.click("Keep it secret from readers")
    tab.click("Save")
    expect tab.texts(css(".wording")) == ["a bell has rung", "Mara is dead Secret"]
  })
}
