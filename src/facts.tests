import test_tabs { css }
import server/scenarios { TestClient }
import ./account { joined }
import ./main { play }
import ./people { invited }
import ./publishing { published }
import ./reading { read_on, reader, small_world }
import ./scenes { author, choice, ending, rewrite, written }

pub fn add_fact(author: TestClient, wording: Wording, is_secret: Bool = false) -> FactId {
  author.send(Server.facts.add(Details { wording, is_secret }))
}

test "no two facts read alike, whatever their capitals and spaces" with scenarios {
  play(() => {
    (ann, _) = invited("ann", :author)
    _ = add_fact(ann, "Mara is dead")
    lost = add_fact(ann, "Mara is lost")
    refusal = "There's already a fact “Mara is dead”."
    expect add_fact(ann, " mara  is DEAD") fails e and e.message == refusal

    change = Edit.of(Details { wording: "Mara is lost" }, Details { wording: "Mara is dead" })
    expect ann.send(Server.facts.update(lost, change)) fails e and e.message == refusal
  })
}

type Gap = space | two_spaces | tab | line_break | no_break | thin | ideographic
data TypedWord { is_other: Bool, is_capital: Bool, gap: Gap }
type TypedWords = List<TypedWord> where 1 <= it.size <= 2

fn typed(words: [TypedWord]) -> Text {
  gaps = [" ", "  ", "\t", "\n", "\u{a0}", "\u{2009}", "\u{3000}"]
  spellings = [["éva", "Éva"], ["left", "LEFT"]]
  words.map(it => "{spellings[Int(it.is_other)][Int(it.is_capital)]}{gaps[Int(it.gap)]}").join("")
}

test "two wordings read alike just if they have the same words" (
  these: TypedWords,
  those: TypedWords,
) {
  expect (wording_key(typed(these)) == wording_key(typed(those)))
    == (these.map(it => it.is_other) == those.map(it => it.is_other))
}

test "a fact that's pasted with a no-break space is found, and isn't added again"
    with scenarios, test_tabs {
  play(() => {
    ann = author("ann")
    _ = add_fact(ann, "Mara is\u{a0}dead")
    expect add_fact(ann, "Mara is dead") fails e and e.message.contains("There's already a fact")

    tab = ann.open_tab("/studio/scenes/new")
    tab.type("Must not be true", "mara  is dead")
    expect tab.count(css("[role=option]")) == 1 and not tab.screen().contains("Add the fact")
  })
}

test "a fact can't be deleted while a scene tests it or any version changes it" with scenarios {
  play(() => {
    ann = author("ann")
    (dead, lamp) = (add_fact(ann, "Mara is dead"), add_fact(ann, "The lamp is lit"))
    id = published(ann, written("Ferry", choices: [choice("Let go", [dead])]))
    rewrite(ann, id, written("Ferry", rules_out: [lamp]))
    expect not ann.send(Server.facts.usages()).any(usage => usage.may_delete)
    for listed in ann.send(Server.facts.list()) {
      expect ann.send(Server.facts.delete(Seen.of(listed))) fails e
        and e.message.contains("A scene uses")
    }
  })
}

test "a fact that has been reworded isn't deleted from a screen that's behind" with scenarios {
  play(() => {
    ann = author("ann")
    id = add_fact(ann, "Mara is dead")
    as_it_was = ann.send(Server.facts.list())[0]
    _ = ann.send(Server.facts.update(id, Edit.of(as_it_was.details, Details { wording: "Ivo is" })))
    expect ann.send(Server.facts.delete(Seen.of(as_it_was))) fails e
      and e.code == "changed_elsewhere"
  })
}

test "a reader can't see or add facts" with scenarios {
  play(() => {
    rae = joined("rae")
    expect rae.send(Server.facts.list()) fails e and e.kind is :forbidden
    expect add_fact(rae, "I win") fails e and e.kind is :forbidden
  })
}

test "an author adds facts, rewords one and deletes another" with scenarios, test_tabs {
  play(() => {
    tab = invited("ann", :author).0.open_tab("/studio/facts")
    for wording in ["Mara is ded", "a bell has rung"] {
      tab.type("New fact", wording)
      tab.click("Add")
    }

    expect tab.texts(css(".wording")) == ["a bell has rung", "Mara is ded"]
    tab.click("Edit Mara is ded")
    tab.type("Wording", "Mara is dead")
    tab.click("Keep it secret from readers")
    tab.click("Save")
    expect tab.texts(css(".wording")) == ["a bell has rung", "Mara is dead Secret"]

    tab.click("Edit a bell has rung")
    tab.click("Delete")
    expect tab.texts(css(".wording")) == ["Mara is dead Secret"]
      and not tab.is_visible("Edit a fact")
  })
}

test "each fact is listed with its scenes and its books" with scenarios, test_tabs {
  play(() => {
    ann = author("ann")
    dead = small_world(ann).dead
    reviving = [choice("Ring", makes_false: [dead]), choice("Sing", makes_false: [dead])]
    _ = ann.send(Server.scenes.add(written("Bell", choices: reviving)))
    for i, name in ["rae", "sam", "tam"] { read_on(reader(name), [i % 2]) }

    tab = ann.open_tab("/studio/facts")
    expect tab.texts(css("td li"))
      == ["true in Ferry", "false in Bell (draft)", "needed by Wake", "ruled out by Supper"]
    expect tab.is_visible("2 books")
  })
}

test "a change that only a scene's endings make is marked" with scenarios, test_tabs {
  play(() => {
    ann = author("ann")
    [cold, dry, wet] = ["Cold", "Dry", "Wet"].map(it => add_fact(ann, it)) else never
    var swim = ending("Swim", [cold, wet])
    swim.makes_false = [dry]
    _ = published(ann, written("Ferry", choices: [swim, choice("Wade", [wet])]))
    expect ann.open_tab("/studio/facts").texts(css("td li"))
      == ["true in Ferry, by an ending", "false in Ferry, by an ending", "true in Ferry"]
  })
}
