// What "Write their scene" fills in.
import test_tabs { BrowserTab, css }
import server/scenarios { TestClient, becomes_true, wait }
import ./account { signed_in }
import ./conditions { FactId }
import ./facts { add_fact }
import ./main { play }
import ./publishing { published, seen }
import ./reading { crossing, read_on, reader, stage, stay, swim }
import ./sample
import ./scenes { author, choice, ending, rewrite, written }

fn numbered(first: Int, last: Int) -> List<Text> {
  List.filled_by(last - first + 1, i => "Fact {first + i}")
}

fn add_facts(writer: TestClient, count: Int) -> List<FactId> {
  numbered(1, count).map(wording => add_fact(writer, wording))
}

// Publishes scenes that each make the next 50 of the facts true, and has a reader take them all.
fn read_long_story(writer: TestClient, facts: [FactId]) {
  rae = reader("rae")
  for some_facts in facts.chunks(50) {
    _ = published(writer, written("Day", choices: [choice("Go on", some_facts)]))
    rae.send(Server.reading.turn_page(1))
    read_on(rae, [0])
  }
}

// The wordings in the form's two lists.
fn needed(tab: BrowserTab) -> List<Text> { picked(tab, "Must be true") }
fn ruled_out(tab: BrowserTab) -> List<Text> { picked(tab, "Must not be true") }

fn picked(tab: BrowserTab, label: Str) -> List<Text> {
  chips = tab.texts(css(".picker:has([aria-label='{label}']) .chip"))
  chips.map(chip => Text(chip.strip_suffix(" ×") else panic("a chip ends with its button")))
}

// What the form says was left out, as in "3 facts were".
fn left_out(tab: BrowserTab) -> Text? {
  warning = try tab.texts(css("form .warning")).first()
  expect warning.ends_with("So this scene may reach other books too.")
  Text(warning.cut_text(" left out").0)
}

// The first choice changes nothing.
fn publish_ferry(writer: TestClient) {
  drowned = add_fact(writer, "Mara has drowned")
  _ = published(writer, written("Ferry", choices: [choice("Hold on"), choice("Let go", [drowned])]))
}

fn write_and_publish(tab: BrowserTab, title: Str) {
  tab.type("Title", title)
  tab.type("Text", "The text of {title}.")
  tab.click("Add a choice")
  tab.type("Choice 1: What the reader does", "Go on")
  tab.click("Save draft")
  tab.click("Publish")
  tab.click("Publish it")
}

test "breakfast with Mara doesn't reach a reader who lets her drown" with scenarios, test_tabs {
  play(() => {
    ann = author("ann")
    publish_ferry(ann)
    rae = reader("rae")
    read_on(rae, [0])
    tab = ann.open_tab("/studio")
    tab.click("Write their scene")
    filled_in = (needed(tab), ruled_out(tab), left_out(tab))
    write_and_publish(tab, "Breakfast with Mara")
    expect stage(rae) is :ready

    sam = reader("sam")
    read_on(sam, [1])
    expect stage(sam) is :waiting
    expect filled_in == ([], ["Mara has drowned"], none)
  })
}

// Opens the form for the situation that comes first on the board.
fn write_for_first(writer: TestClient) -> BrowserTab {
  tab = writer.open_tab("/studio")
  tab.click(css(".situation:first-child .button"))
  tab
}

fn comes_to_reach(tab: BrowserTab, readers: Str) -> Bool {
  becomes_true(15s, () => tab.texts(css(".reach b")) == [readers])
}

// Both save Mara. The first then ties up the rope, and the second rings the bell.
fn sample_with_two_waiting() -> TestClient {
  editor = signed_in("admin")
  editor.send(Server.sample.load())
  read_on(reader("rae"), [1, 0, 1, 1])
  read_on(reader("sam"), [1, 0, 1, 0])
  editor
}

test "in the sample, it rules out every other fact, even a secret one" with scenarios, test_tabs {
  play(() => {
    tab = write_for_first(sample_with_two_waiting())
    expect needed(tab) == ["Mara owes you her life"]
    expect ruled_out(tab) == [
      "Ivo knows whose child you are",
      "Mara has drowned",
      "You carry the parish ledger",
      "The bell has been rung",
      "The town knows who signed",
      "Ivo saw what you did on the ferry",
    ]

    expect comes_to_reach(tab, "1 of 2")
    tab.click("Remove: The bell has been rung")
    expect comes_to_reach(tab, "2 of 2")
  })
}

test "one press empties what's ruled out, and leaves what's needed" with scenarios, test_tabs {
  play(() => {
    tab = write_for_first(sample_with_two_waiting())
    tab.click("Empty “Must not be true”")
    expect comes_to_reach(tab, "2 of 2")
    wait(2s)
    tab.reload()
    expect needed(tab) == ["Mara owes you her life"] and ruled_out(tab).is_empty()

    write_and_publish(tab, "Morning")
    expect tab.texts(css(".panel > .facts li")) == ["Mara owes you her life"]
  })
}

test "unsaved writing for one situation doesn't change another's form" with scenarios, test_tabs {
  play(() => {
    tab = write_for_first(sample_with_two_waiting())
    tab.type("Title", "Silence")
    wait(2s)
    tab.click("Waiting")
    tab.click(css(".situation:nth-child(2) .button"))
    expect needed(tab) == ["Mara owes you her life", "The bell has been rung"]
    expect ruled_out(tab).size == 5 and tab.value("Title") == ""

    tab.click("Continue here")
    expect needed(tab) == ["Mara owes you her life"]
    expect ruled_out(tab).size == 6 and tab.value("Title") == "Silence"
  })
}

test "it rules out only what a story has, or a published scene now gives"
    with scenarios, test_tabs {
  play(() => {
    ann = author("ann")
    [_, b, c, edited_out, unchosen] =
      ["A", "B", "C", "D", "E"].map(it => add_fact(ann, it)) else never
    _ = ann.send(Server.scenes.add(written("Draft", choices: [choice("Go on", [b])])))
    quay =
      published(ann, written("Quay", choices: [choice("Left", [c]), choice("Right", [unchosen])]))
    sam = reader("sam")
    read_on(sam, [0])
    ann.send(Server.publishing.withdraw(seen(ann, quay)))
    publish_ferry(ann)
    attic = published(ann, written("Attic", needs: [c], choices: [choice("Go on", [edited_out])]))
    rewrite(ann, attic, written("Attic", needs: [c]))
    read_on(reader("rae"), [0])

    expect stage(sam) is :ready
    expect ruled_out(write_for_first(ann)) == ["C", "Mara has drowned"]
  })
}

test "a fact that only an ending or a finished book has isn't ruled out" with scenarios, test_tabs {
  play(() => {
    ann = author("ann")
    _ = crossing(ann)
    read_on(reader("rae"), [swim])
    read_on(reader("sam"), [stay])
    tab = write_for_first(ann)
    expect needed(tab).is_empty() and ruled_out(tab) == ["You are across"]

    tab.visit("/studio/rehearsal?picks={stay}")
    tab.click("Write her scene")
    expect needed(tab).is_empty() and ruled_out(tab) == ["You are across"]
  })
}

test "a finished book doesn't make a fact one of the commonest" with scenarios, test_tabs {
  play(() => {
    ann = author("ann")
    facts = add_facts(ann, 60)
    ways = [choice("None"), choice("Few", facts[..10]), choice("Many", facts[10..])]
    _ = published(ann, written("Fork", choices: ways + [ending("Last", facts[..10])]))
    read_on(reader("rae"), [0])
    read_on(reader("sam"), [3])
    expect ruled_out(write_for_first(ann)) == numbered(11, 60)
  })
}

test "of over 50 facts, it rules out the commonest and then the newest" with scenarios, test_tabs {
  play(() => {
    ann = author("ann")
    facts = add_facts(ann, 60)
    ways = [choice("None"), choice("Few", facts[..10]), choice("Many", facts[10..])]
    _ = published(ann, written("Fork", choices: ways))
    read_on(reader("rae"), [0])
    read_on(reader("sam"), [1])
    tab = write_for_first(ann)
    expect needed(tab).is_empty() and ruled_out(tab) == numbered(1, 10) + numbered(21, 60)
    expect left_out(tab) == "10 facts were"
  })
}

// Proxies commonly allow an address 8 KB, or 4 KB at the least.
test "with both lists cut, the form survives its readers moving on" with scenarios, test_tabs {
  play(() => {
    ann = author("ann")
    facts = add_facts(ann, 103)
    read_long_story(ann, facts[..51])
    ways = [choice("Left", facts[51..101]), choice("Right", facts[101..])]
    _ = published(ann, written("Fork", rules_out: [facts[0]], choices: ways))
    tab = write_for_first(ann)
    expect tab.address().size < 4_000

    _ = published(ann, written("Anywhere"))
    tab.reload()
    expect needed(tab) == numbered(2, 51) and ruled_out(tab) == numbered(54, 103)
    expect left_out(tab) == "3 facts were"

    write_and_publish(tab, "Theirs")
    saved = ann.send(Server.scenes.to_edit(tab.address().cut_last('/').1 else never))
    expect saved.conditions == Conditions { needs: facts[1..51], rules_out: facts[53..] }
  })
}

test "a scene that's written from a rehearsal rules out the same facts" with scenarios, test_tabs {
  play(() => {
    ann = author("ann")
    publish_ferry(ann)
    tab = ann.open_tab("/studio/rehearsal")
    tab.click("Hold on")
    tab.click("Write her scene")
    expect needed(tab).is_empty() and ruled_out(tab) == ["Mara has drowned"]
  })
}

test "the form for a story of 1,000 facts is the same after a reload" with scenarios, test_tabs {
  set_time_limit(5m)
  play(() => {
    ann = author("ann")
    read_long_story(ann, add_facts(ann, 1_000))
    tab = ann.open_tab("/studio")
    tab.click("Write their scene")
    expect needed(tab) == numbered(951, 1_000) and ruled_out(tab).is_empty()
    expect left_out(tab) == "950 facts were"

    before = tab.screen()
    tab.reload()
    expect tab.screen() == before
  })
}

// These are the two links that fill in a form from a story.
test "a filled-in form can be reloaded, however long the story" with scenarios, test_tabs {
  set_time_limit(5m)
  (length, is_rehearsal) = (each(0, 50, 51, 1_000), each(false, true))
  play(() => {
    ann = author("ann")
    read_long_story(ann, add_facts(ann, length))
    picks = "0".repeat(length.ceil_div(50))
    tab = ann.open_tab(if is_rehearsal { "/studio/rehearsal?picks={picks}" } else { "/studio" })
    tab.click(if is_rehearsal { "Write her scene" } else { "Write their scene" })
    expect needed(tab) == numbered(max(1, length - 49), length)
    expect left_out(tab) == match length {
      51 => some("1 fact was")
      1_000 => some("950 facts were")
      else => none
    }

    before = tab.screen()
    tab.reload()
    expect tab.screen() == before
  })
}
