// What a scene's form shows when two people have changed the same list of facts.
import test_tabs { BrowserTab, css }
import server/scenarios { wait }
import ./account { signed_in }
import ./conditions { FactId }
import ./facts { add_fact }
import ./main { play }
import ./manuscript { Manuscript }
import ./publishing { published }
import ./scenes { Picker, author, choice, pick, rewrite, written }

fn picker_with(field: Str) -> Text { ".picker:has([aria-label='{field}'])" }

// What the form says is saved, beside one of its fact fields.
fn shown_at(tab: BrowserTab, field: Str) -> List<Text> {
  tab.texts(css("{picker_with(field)} .theirs :is(p, li)"))
}

test "she's shown the condition that an editor saved before she keeps hers"
    with scenarios, test_tabs {
  play(() => {
    ann = author("ann")
    (mara, ivo) = (add_fact(ann, "Mara is dead"), add_fact(ann, "Ivo is dead"))
    id = published(ann, written("Supper"))
    tab = ann.open_tab("/studio/scenes/{id}/edit")
    pick(tab, "Must not be true", "mara", "Mara is dead")
    rewrite(signed_in("admin"), id, written("Supper", rules_out: [ivo]))
    wait(5s)
    tab.click("Save")
    expect ann.send(Server.scenes.to_edit(id)).conditions.rules_out == [ivo]
    expect shown_at(tab, "Must not be true") == ["The saved list has:", "Ivo is dead"]

    keeps_hers = each(false, true)
    tab.click(if keeps_hers { "Keep mine" } else { "Use theirs" })
    expect shown_at(tab, "Must not be true").is_empty()
    if not keeps_hers { pick(tab, "Must not be true", "mara", "Mara is dead") }
    tab.click("Save")
    wanted: List<Text> = if keeps_hers { [mara] } else { [ivo, mara] }
    expect ann.send(Server.scenes.to_edit(id)).conditions.rules_out == wanted
  })
}

test "she's shown that an editor has emptied a choice's list" with scenarios, test_tabs {
  play(() => {
    ann = author("ann")
    lamp = add_fact(ann, "The lamp is lit")
    id = published(ann, written("Tower", choices: [choice("Climb", [lamp])]))
    tab = ann.open_tab("/studio/scenes/{id}/edit")
    pick(tab, "Choice 1: Makes true", "It has rung", "Add the fact “It has rung”")
    rewrite(signed_in("admin"), id, written("Tower", choices: [choice("Climb")]))
    wait(10s)
    tab.click("Save")
    expect tab.is_visible("Keep mine")
    expect shown_at(tab, "Choice 1: Makes true") == ["The saved list is empty."]
  })
}

// Each list begins with one fact of its own, and each of them may add another.
type Change = left_alone | emptied | added_to | replaced
type Changes = [Change; 4]

// How the form comes to know of the editor's save.
type News = followed | by_refusal | by_reload

fn Change.applied_to<T: Copy>(self, was: T, new: T) -> List<T> {
  match self {
    :left_alone => [was]
    :emptied => []
    :added_to => [was, new]
    :replaced => [new]
  }
}

fn with_lists(lists: [List<FactId>]) -> Manuscript {
  written("Ferry", lists[0], lists[1], [choice("Row", lists[2], lists[3]), choice("Swim")])
}

fn lists_of(saved: Manuscript) -> List<List<FactId>?> {
  row = saved.script.choices.first_where(it => it.label == "Row")
  [saved.conditions.needs, saved.conditions.rules_out, row?.makes_true, row?.makes_false]
}

test "no list that another person has changed is overwritten without being shown" (
  hers: Changes,
  theirs: Changes,
  removes_the_choice: Bool,
  news: News,
) with scenarios, test_tabs {
  set_time_limit(5m)
  play(() => {
    (ann, editor) = (author("ann"), signed_in("admin"))
    first = [0, 1, 2, 3].map(i => add_fact(ann, "First {i}"))
    for i in 0..4 { _ = add_fact(ann, "Hers {i}") }
    id = published(ann, with_lists(first.map(it => [it])))
    address: Text = "/studio/scenes/{id}/edit"
    tab = ann.open_tab(address)
    for i, picker in Picker.all {
      if hers[i] is :emptied | :replaced { tab.click("Remove: First {i}") }
      if hers[i] is :added_to | :replaced { pick(tab, picker.label, "Hers {i}", "Hers {i}") }
    }

    if removes_the_choice { tab.click("Remove Choice 1") }
    wait(2s)
    if news is :by_refusal {
      tab.set_network(:late_request(1s), only: "scenes/update")
      tab.press_in("Title", "enter")
    }

    saved = [0, 1, 2, 3].map(i => theirs[i].applied_to(first[i], add_fact(editor, "Theirs {i}")))
    rewrite(editor, id, with_lists(saved))
    if news is :by_reload { tab.reload() }
    wait(2s)

    // She keeps hers each time that she's asked.
    var shown = List.filled(4, List<Text>())
    for _ in 0..3 {
      if tab.address() == address and not tab.is_visible("Keep mine") {
        tab.press_in("Title", "enter")
      }

      for i, picker in Picker.all {
        shown[i].append(
          if removes_the_choice and i >= 2 {
            tab.texts(css(".removed .theirs:nth-child({i - 1}) :is(p, li)"))
          } else {
            shown_at(tab, picker.label)
          }
        )
      }

      for place in Picker.all.map(it => picker_with(it.label)) + [".form-error"] {
        keep_mine = css("{place} button", text: "Keep mine")
        if tab.count(keep_mine) > 0 { tab.click(keep_mine) }
      }

      wait(2s)
    }

    expect tab.address() != address
    for i, now in lists_of(ann.send(Server.scenes.to_edit(id))) {
      if theirs[i] is :left_alone or now == saved[i] { continue }
      wordings = theirs[i].applied_to(Text("First {i}"), Text("Theirs {i}"))
      heading = shown[i].first() else ""
      expect heading.ends_with(if wordings.is_empty() { "is empty." } else { "has:" })
      expect shown[i][1..] == wordings
    }
  })
}
