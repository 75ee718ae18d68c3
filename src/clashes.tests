// What a scene's form shows when two people have changed the same list of facts.
import test_tabs { BrowserTab, css }
import server/scenarios { wait }
import ./account { signed_in }
import ./facts { add_fact }
import ./main { play }
import ./publishing { published }
import ./scenes { author, choice, pick, rewrite, written }

// What the form says is saved, beside one of its fact fields.
fn shown_at(tab: BrowserTab, field: Str) -> List<Text> {
  tab.texts(css(".picker:has([aria-label='{field}']) .theirs :is(p, li)"))
}

test "she's shown the condition that an editor saved before she keeps hers"
    with scenarios, test_tabs {
  play(() => {
    ann = author("ann")
    (mara, ivo) = (add_fact(ann, "Mara is dead"), add_fact(ann, "Ivo is dead"))
    id = published(ann, written("Supper"))
    tab = ann.open_tab("/studio/scenes/{id}/edit")
    pick(tab, "Must not be true", "mara", "Mara is dead")
    rewrite(signed_in("admin"), id, written("Supper", rules_out: [ivo]))
    wait(5s)
    tab.click("Save")
    expect ann.send(Server.scenes.to_edit(id)).conditions.rules_out == [ivo]
    expect shown_at(tab, "Must not be true") == ["The saved list has:", "Ivo is dead"]

    keeps_hers = each(false, true)
    tab.click(if keeps_hers { "Keep mine" } else { "Use theirs" })
    expect shown_at(tab, "Must not be true").is_empty()
    if not keeps_hers { pick(tab, "Must not be true", "mara", "Mara is dead") }
    tab.click("Save")
    wanted: List<Text> = if keeps_hers { [mara] } else { [ivo, mara] }
    expect ann.send(Server.scenes.to_edit(id)).conditions.rules_out == wanted
  })
}

test "she's shown that an editor has emptied a choice's list" with scenarios, test_tabs {
  play(() => {
    ann = author("ann")
    lamp = add_fact(ann, "The lamp is lit")
    id = published(ann, written("Tower", choices: [choice("Climb", [lamp])]))
    tab = ann.open_tab("/studio/scenes/{id}/edit")
    pick(tab, "Choice 1: Makes true", "It has rung", "Add the fact “It has rung”")
    rewrite(signed_in("admin"), id, written("Tower", choices: [choice("Climb")]))
    wait(10s)
    tab.click("Save")
    expect tab.is_visible("Keep mine")
    expect shown_at(tab, "Choice 1: Makes true") == ["The saved list is empty."]
  })
}
