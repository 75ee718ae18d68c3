import test_tabs { BrowserTab, css }
import server/scenarios { TestClient, wait }
import ./conditions { Conditions, FactId }
import ./account { joined, signed_in }
import ./facts { add_fact }
import ./main { play }
import ./people { invited }
import ./publishing { published }
import ./reading { read_on, reader, stage }
import ./scene { Choice }
import ./state { Wording }
import ./catalog

pub fn author(name: Str) -> TestClient { invited(name, :author).0 }

pub fn choice(label: Str, makes_true: List<FactId> = [], makes_false: List<FactId> = []) -> Choice {
  Choice { id: 0, label, outcome: "After: {label}", makes_true, makes_false }
}

pub fn ending(label: Str, makes_true: List<FactId> = []) -> Choice {
  Choice { ..choice(label, makes_true), is_ending: true }
}

pub fn written(
  title: Str,
  needs: List<FactId> = [],
  rules_out: List<FactId> = [],
  choices: List<Choice> = [choice("Go on")],
) -> Manuscript {
  var numbered = copy choices
  for i in 0..numbered.size { numbered[i].id = i }
  Manuscript {
    script: Script { title, body: "The text of {title}.", choices: numbered },
    conditions: Conditions { needs, rules_out },
  }
}

pub fn rewrite(writer: TestClient, id: SceneId, new: Manuscript) {
  _ = writer.send(Server.scenes.update(id, Edit.of(writer.send(Server.scenes.to_edit(id)), new)))
}

test "a scene is changed by its author or an editor, and by nobody else" with scenarios {
  play(() => {
    (ann, bo, rae) = (author("ann"), author("bo"), joined("rae"))
    id = ann.send(Server.scenes.add(written("Ferry")))
    change = Server.scenes.update(id, Edit.of(written("Ferry"), written("Raft")))
    expect bo.send(change) fails e
      and e.message == "Only its author or an editor can change a scene."
    expect rae.send(change) fails e and e.kind is :forbidden
    expect rae.send(Server.scenes.add(written("Mine"))) fails e and e.kind is :forbidden

    rewrite(signed_in("admin"), id, written("Barge"))
    expect ann.send(Server.scenes.to_edit(id)) == written("Barge")
  })
}

test "an edit from a screen that's behind doesn't undo another" with scenarios {
  play(() => {
    ann = author("ann")
    id = ann.send(Server.scenes.add(written("Ferry")))
    rewrite(signed_in("admin"), id, written("Barge"))
    expect ann.send(Server.scenes.update(id, Edit.of(written("Ferry"), written("Raft")))) fails e
      and e.code == "changed_elsewhere"
  })
}

test "a scene that makes no sense is refused, whether it's new or edited" with scenarios {
  play(() => {
    ann = author("ann")
    (dead, id) = (add_fact(ann, "Mara is dead"), ann.send(Server.scenes.add(written("Ferry"))))
    twins = Manuscript { script: Script { title: "A", choices: [choice("Row"), choice("Swim")] } }
    mistakes = [
      (written("A", needs: [dead], rules_out: [dead]), "“Mara is dead” can't be both"),
      (written("A", choices: [choice("Row", [dead], [dead])]), "“Row” can't make “Mara is dead”"),
      (written("A", rules_out: ["unknown"]), "has been deleted"),
      (written("A", choices: [choice("Row", makes_false: ["unknown"])]), "has been deleted"),
      (twins, "the same id"),
    ]

    for (mistake, reason) in mistakes {
      expect ann.send(Server.scenes.add(mistake)) fails e and e.message.contains(reason)
      expect rewrite(ann, id, mistake) fails e and e.message.contains(reason)
    }
  })
}

// ## Through the page

pub fn pick(tab: BrowserTab, field: Str, typed: Str, option: Str) {
  tab.type(field, typed)
  tab.click(css("[role=option]", text: option))
}

test "an author writes a scene, picking one fact and coining another" with scenarios, test_tabs {
  play(() => {
    ann = author("ann")
    (dead, lamp) = (add_fact(ann, "Mara is dead"), add_fact(ann, "The lamp is lit"))
    tab = ann.open_tab("/studio/scenes")
    tab.click("New scene")
    tab.type("Title", "Tower")
    tab.type("Text", "The text of Tower.")
    pick(tab, "Must be true", "lamp", "The lamp is lit")
    pick(tab, "Must not be true", "mara", "Mara is dead")
    for _ in 0..2 { tab.click("Add a choice") }
    tab.type("Choice 2: What the reader does", "Ring")
    tab.click("Remove Choice 1")
    tab.type("Choice 1: What she reads next", "After: Ring")
    pick(tab, "Choice 1: Makes true", "It has rung", "Add the fact “It has rung”")
    pick(tab, "Choice 1: Makes false", "lamp", "The lamp is lit")
    is_ending = each(false, true)
    if is_ending { tab.click("Choice 1: This ends the story") }
    tab.click("Save draft")

    rung = ann.send(Server.facts.list())[0]
    expect rung.details.wording == "It has rung"
    var saved = ann.send(Server.scenes.to_edit(tab.address().cut_last('/').1 else never))
    saved.script.choices[0].id = 0
    ring = Choice { ..choice("Ring", [rung.id], [lamp]), is_ending }
    expect saved == written("Tower", [lamp], [dead], [ring])
  })
}

fn offered(tab: BrowserTab) -> List<Text> { tab.texts(css("[role=option]")) }

test "a fact that's typed in full is offered first, and Enter picks it" with scenarios, test_tabs {
  play(() => {
    ann = author("ann")
    for wording in ["Ivo thinks Mara is dead", "Mara is dead", "War"] { _ = add_fact(ann, wording) }
    for i in 0..100 { _ = add_fact(ann, "Edward has met villager {i}") }
    tab = ann.open_tab("/studio/scenes/new")
    tab.type("Must not be true", "mara  IS dead")
    tab.press("enter")
    expect tab.texts(css(".chip")) == ["Mara is dead ×"]

    tab.type("Must be true", "War")
    expect offered(tab)[..2] == ["War", "Edward has met villager 0"]
    expect not offered(tab).any(option => option.starts_with("Add the fact"))
    tab.press("enter")
    expect tab.texts(css(".chip")) == ["War ×", "Mara is dead ×"]

    tab.click("Add a choice")
    tab.type("Choice 1: Makes true", "Mara")
    expect offered(tab) == ["Ivo thinks Mara is dead", "Mara is dead", "Add the fact “Mara”"]
  })
}

// These have no word but "war" and "dwarf", so many of them contain one another.
type Words = List<Bool> where 1 <= it.size <= 3
type Wordings = List<Words> where 1 <= it.size <= 5

fn spell(words: Words, gap: Str = " ") -> Text {
  words.map(is_long => if is_long { "dwarf" } else { "war" }).join(gap)
}

// Each of `typings` picks one of the facts, which may be in the list already.
test "typing any fact in full, and then Enter, adds that fact and no other" (
  wordings: Wordings,
  typings: [u8; 3],
  is_shouted: Bool,
) with scenarios, test_tabs {
  set_time_limit(5m)
  play(() => {
    ann = author("ann")
    all = Set.of(wordings.map(words => spell(words))).keys().sorted()
    for wording in all { _ = add_fact(ann, Wording.of(wording) else never) }
    tab = ann.open_tab("/studio/scenes/new")
    var picked = List<Text>()
    for number in typings {
      words = wordings[Int(number) % wordings.size]
      wanted = spell(words)
      typed = if is_shouted { " {spell(words, "  ").upper_ascii()} " } else { wanted }
      tab.paste("Must be true", typed)  // Typing it key by key would need Chromium.
      others = all.filter(it => it != wanted and it.contains(wanted) and not picked.has(it))
      expect offered(tab) == [wanted] + others

      tab.press("enter")
      if not picked.has(wanted) { picked.push(wanted) }
      expect tab.texts(css(".chip")) == picked.map(it => "{it} ×")
        and tab.value("Must be true") == ""
    }
  })
}

fn coin_slowly(tab: BrowserTab, field: Str, wording: Str) {
  tab.set_network(:late_request(5s), only: "facts/add")
  pick(tab, field, wording, "Add the fact “{wording}”")
}

// Enter is sent from the title, since a test can't click a button that's disabled.
fn try_to_save(tab: BrowserTab) { tab.press_in("Title", "enter") }

test "a scene isn't saved without a fact that's still being coined" with scenarios, test_tabs {
  play(() => {
    ann = author("ann")
    id = published(ann, written("Supper"))
    address = each("/studio/scenes/new", "/studio/scenes/{id}/edit")
    tab = ann.open_tab(address)
    tab.type("Title", "Breakfast")
    coin_slowly(tab, "Must not be true", "Mara is dead")
    try_to_save(tab)
    wait(10s)
    expect tab.address() == address

    try_to_save(tab)
    expect tab.texts(css("h1")) == ["Breakfast"]
    expect tab.texts(css(".panel > .facts li")) == ["not Mara is dead"]
  })
}

test "picking a fact doesn't lose one that's still being coined" with scenarios, test_tabs {
  play(() => {
    ann = author("ann")
    _ = add_fact(ann, "Ivo has left")
    tab = ann.open_tab("/studio/scenes/new")
    coin_slowly(tab, "Must not be true", "Mara is dead")
    pick(tab, "Must not be true", "ivo", "Ivo has left")
    wait(10s)
    expect tab.texts(css(".chip")).sorted() == ["Ivo has left ×", "Mara is dead ×"]
  })
}

const pick_or_clear = "Pick a fact, or clear this field."

// What the form says at one of its fact fields.
fn messages_at(tab: BrowserTab, field: Str) -> List<Text> {
  tab.texts(css(".picker:has([aria-label='{field}']) .field-error"))
}

test "an edit isn't saved while a fact is typed but not picked" with scenarios, test_tabs {
  play(() => {
    ann = author("ann")
    dead = add_fact(ann, "Mara is dead")
    _ = published(ann, written("Ferry", choices: [choice("Let go", [dead])]))
    id = published(ann, written("Supper"))
    tab = ann.open_tab("/studio/scenes/{id}/edit")
    tab.type("Text", "Mara pours the wine.")
    tab.type("Must not be true", "Mara is dead")
    tab.press("tab")
    tab.click("Save")
    expect ann.send(Server.scenes.to_edit(id)) == written("Supper")
    expect messages_at(tab, "Must not be true") == [pick_or_clear]
    expect tab.value("Text") == "Mara pours the wine."
    expect tab.value("Must not be true") == "Mara is dead"

    tab.click("Must not be true")
    tab.click(css("[role=option]", text: "Mara is dead"))
    tab.click("Save")
    saved = ann.send(Server.scenes.to_edit(id))
    expect saved.script.body == "Mara pours the wine." and saved.conditions.rules_out == [dead]
    rae = reader("rae")
    read_on(rae, [0])
    expect stage(rae) is :waiting
  })
}

test "a new scene isn't saved while a choice has a fact that wasn't added"
    with scenarios, test_tabs {
  play(() => {
    ann = author("ann")
    tab = ann.open_tab("/studio/scenes/new")
    tab.type("Title", "Supper")
    for number, label in ["Fast", "Eat"] {
      tab.click("Add a choice")
      tab.type("Choice {number + 1}: What the reader does", label)
    }

    tab.type("Choice 2: Makes true", "You have eaten")
    tab.click("Save draft")
    try_to_save(tab)
    expect ann.send(Server.catalog.list()).is_empty() and ann.send(Server.facts.list()).is_empty()
    expect messages_at(tab, "Choice 2: Makes true") == [pick_or_clear]

    tab.click("Remove Choice 2")
    tab.type("Must be true", "  ")
    tab.click("Save draft")
    saved = ann.send(Server.scenes.to_edit(ann.send(Server.catalog.list())[0].id))
    expect saved.script.choices.map(it => it.label) == ["Fast"]
    expect saved.mentioned_facts().is_empty()
  })
}

pub table Picker | label: Str {
  needs          | "Must be true"
  rules_out      | "Must not be true"
  makes_true     | "Choice 1: Makes true"
  makes_false    | "Choice 1: Makes false"
}

type Delay = none_at_all | request | reply | new_list

// What's left in a field with nothing picked, and the key that she then presses.
type Typed = known_fact | part_of_one | new_fact | spaces | nothing
type LastKey = tab | escape | end

type Picking =
  | known(Picker)
  | coined(Picker, Delay)
  | only_typed(Picker, Typed, LastKey)
  | take_out_a_known_one
  | pause

type Pickings = List<Picking> where it.size <= 5

table Typed.text(self) -> Str {
  :known_fact  => "Mara is dead"
  :part_of_one => "mara"
  :new_fact    => "Ivo has left"
  :spaces      => " \u{a0} "
  :nothing     => ""
}

// What the author has left in a picker: the wordings that she picked, and any words besides.
data Filled { picked: List<Text> = [], words: Text? = none }

// Each step that picks has a fact of its own.
fn pick_facts(tab: BrowserTab, steps: [Picking]) -> List<Filled> {
  var fields = List.filled(4, Filled {}), removable = List<(Picker, Text)>()
  for i, step in steps {
    wording: Text = "Fact {i}"
    match step {
      :known(picker) => {
        pick(tab, picker.label, wording, wording)
        fields[Int(picker)] = Filled { picked: fields[Int(picker)].picked + [wording] }
        removable.push((picker, wording))
      }
      :coined(picker, delay) => {
        if delay is :request { tab.set_network(:late_request(5s), only: "facts/add") }
        if delay is :reply { tab.set_network(:late_reply(5s), only: "facts/add") }
        if delay is :new_list { tab.set_network(:late_reply(5s), only: "facts/list") }
        pick(tab, picker.label, wording, "Add the fact “{wording}”")
        fields[Int(picker)] = Filled { picked: fields[Int(picker)].picked + [wording] }
      }
      :only_typed(picker, typed, key) => {
        tab.type(picker.label, typed.text())
        tab.press(key.name)
        fields[Int(picker)].words = if typed is :spaces | :nothing {
          none
        } else {
          Text(typed.text())
        }
      }
      :take_out_a_known_one => {
        (picker, unwanted) = removable.pop() else continue
        tab.click("Remove: {unwanted}")
        fields[Int(picker)].picked.retain(other => other != unwanted)
      }
      :pause => wait(3s)
    }
  }

  fields
}

// Tries until it's saved, or for as long as any slow call could hold that up.
fn is_saved_in_the_end(tab: BrowserTab, form_address: Str) -> Bool {
  for _ in 0..8 {
    try_to_save(tab)
    wait(4s)
    if tab.address() != form_address { return true }
  }

  false
}

test "a scene is saved with all the facts that its form shows, or not at all" (
  steps: Pickings,
  is_new: Bool,
) with scenarios, test_tabs {
  set_time_limit(5m)
  play(() => {
    ann = author("ann")
    _ = add_fact(ann, "Mara is dead")
    for i, step in steps {
      if step is :known(_) { _ = add_fact(ann, "Fact {i}") }
    }

    address: Text = if is_new {
      "/studio/scenes/new"
    } else {
      "/studio/scenes/{published(ann, written("Ferry"))}/edit"
    }

    tab = ann.open_tab(address)
    if is_new { tab.click("Add a choice") }
    tab.type("Title", "Supper")
    tab.type("Choice 1: What the reader does", "Eat")
    fields = pick_facts(tab, steps)

    // Each field that has words stops the save, says so, and keeps them until she clears it.
    for picker in Picker.all {
      words = fields[Int(picker)].words else continue
      expect not is_saved_in_the_end(tab, address)
      expect ann.send(Server.catalog.list()).all(it => it.title != "Supper")
      expect messages_at(tab, picker.label) == [pick_or_clear] and tab.value(picker.label) == words
      tab.type(picker.label, "")
    }

    expect is_saved_in_the_end(tab, address)
    wait(10s)  // A late request may have been overtaken by the page's next try.
    (listed, known) = (ann.send(Server.catalog.list()), ann.send(Server.facts.list()))
    expect listed.map(it => it.title) == ["Supper"]
    expect known.size == 1 + steps.count(step => step is :known(_) | :coined(_, _))
    saved = ann.send(Server.scenes.to_edit(listed[0].id))
    (tested, only) = (saved.conditions, saved.script.choices[0])
    wordings = [tested.needs, tested.rules_out, only.makes_true, only.makes_false].map(
      ids => known.filter(it => ids.has(it.id)).map(it => Text(it.details.wording))
    )
    expect wordings == fields.map(it => it.picked)
  })
}

test "a mistake is explained, and the writing survives it and a reload" with scenarios, test_tabs {
  play(() => {
    ann = author("ann")
    _ = add_fact(ann, "Mara is dead")
    tab = ann.open_tab("/studio/scenes/new")
    tab.type("Title", "Tower")
    tab.type("Text", "An evening's work.")
    for field in ["Must be true", "Must not be true"] { pick(tab, field, "mara", "Mara is dead") }
    tab.click("Save draft")
    expect tab.screen().contains("“Mara is dead” can't be both true and false")

    wait(2s)
    tab.reload()
    expect tab.value("Text") == "An evening's work." and tab.count(css(".chip")) == 2
  })
}

test "two people's edits to different parts of a scene are both kept" with scenarios, test_tabs {
  play(() => {
    ann = author("ann")
    id = ann.send(Server.scenes.add(written("Ferry")))
    address = "/studio/scenes/{id}/edit"
    (hers, editors) = (ann.open_tab(address), signed_in("admin").open_tab(address))
    hers.type("Text", "A better text.")
    editors.type("Title", "Raft")
    editors.click("Save")
    wait(5s)
    hers.click("Save")
    expect hers.address() == address and hers.value("Title") == "Raft"

    hers.click("Save")
    script = ann.send(Server.scenes.to_edit(id)).script
    expect script.title == "Raft" and script.body == "A better text."
  })
}

test "Cancel asks before it throws writing away" with scenarios, test_tabs {
  play(() => {
    tab = author("ann").open_tab("/studio/scenes/new")
    tab.type("Text", "An evening's work.")
    tab.click("Cancel")
    tab.click("Keep writing")
    expect tab.value("Text") == "An evening's work."
    tab.click("Cancel")
    tab.click("Discard it")
    tab.click("New scene")
    expect tab.value("Text") == ""
    tab.click("Cancel")
    expect tab.address() == "/studio/scenes"
  })
}
