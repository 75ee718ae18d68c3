// What "Write their scene" fills in.
import test_tabs { BrowserTab, css }
import server/scenarios { TestClient }
import ./conditions { FactId }
import ./facts { add_fact }
import ./main { play }
import ./publishing { published }
import ./reading { read_on, reader, stage }
import ./scenes { author, choice, written }

fn numbered(first: Int, last: Int) -> List<Text> {
  List.filled_by(last - first + 1, i => "Fact {first + i}")
}

fn add_facts(writer: TestClient, count: Int) -> List<FactId> {
  numbered(1, count).map(wording => add_fact(writer, wording))
}

// Publishes scenes that each make the next 50 of the facts true, and has a reader take them all.
fn read_long_story(writer: TestClient, facts: [FactId]) {
  rae = reader("rae")
  for some_facts in facts.chunks(50) {
    _ = published(writer, written("Day", choices: [choice("Go on", some_facts)]))
    rae.send(Server.reading.turn_page())
    read_on(rae, [0])
  }
}

// The wordings in the form's two lists.
fn needed(tab: BrowserTab) -> List<Text> { picked(tab, "Must be true") }
fn ruled_out(tab: BrowserTab) -> List<Text> { picked(tab, "Must not be true") }

fn picked(tab: BrowserTab, label: Str) -> List<Text> {
  chips = tab.texts(css(".picker:has([aria-label='{label}']) .chip"))
  chips.map(chip => Text(chip.strip_suffix(" ×") else panic("a chip ends with its button")))
}

// What the form says was left out, as in "3 facts were".
fn left_out(tab: BrowserTab) -> Text? {
  warning = try tab.texts(css("form .warning")).first()
  expect warning.ends_with("So this scene may reach other readers too.")
  Text(warning.cut_text(" left out").0)
}

// The first choice changes nothing.
fn publish_ferry(writer: TestClient) {
  drowned = add_fact(writer, "Mara has drowned")
  _ = published(writer, written("Ferry", choices: [choice("Hold on"), choice("Let go", [drowned])]))
}

fn write_and_publish(tab: BrowserTab, title: Str) {
  tab.type("Title", title)
  tab.type("Text", "The text of {title}.")
  tab.click("Add a choice")
  tab.type("Choice 1: What the reader does", "Go on")
  tab.click("Save draft")
  tab.click("Publish")
  tab.click("Publish it")
}

test "breakfast with Mara doesn't reach a reader who lets her drown" with scenarios, test_tabs {
  play(() => {
    ann = author("ann")
    publish_ferry(ann)
    rae = reader("rae")
    read_on(rae, [0])
    tab = ann.open_tab("/studio")
    tab.click("Write their scene")
    filled_in = (needed(tab), ruled_out(tab), left_out(tab))
    write_and_publish(tab, "Breakfast with Mara")
    expect stage(rae) is :ready

    sam = reader("sam")
    read_on(sam, [1])
    expect stage(sam) is :waiting
    expect filled_in == ([], ["Mara has drowned"], none)
  })
}

test "the form for a story of 1,000 facts is the same after a reload" with scenarios, test_tabs {
  set_time_limit(5m)
  play(() => {
    ann = author("ann")
    read_long_story(ann, add_facts(ann, 1_000))
    tab = ann.open_tab("/studio")
    tab.click("Write their scene")
    expect needed(tab) == numbered(951, 1_000) and ruled_out(tab).is_empty()
    expect left_out(tab) == "950 facts were"

    before = tab.screen()
    tab.reload()
    expect tab.screen() == before
  })
}

// These are the two links that fill in a form from a story.
test "a filled-in form can be reloaded, however long the story" with scenarios, test_tabs {
  set_time_limit(5m)
  (length, is_rehearsal) = (each(0, 50, 51, 1_000), each(false, true))
  play(() => {
    ann = author("ann")
    read_long_story(ann, add_facts(ann, length))
    picks = "0".repeat(length.ceil_div(50))
    tab = ann.open_tab(if is_rehearsal { "/studio/rehearsal?picks={picks}" } else { "/studio" })
    tab.click(if is_rehearsal { "Write her scene" } else { "Write their scene" })
    expect needed(tab) == numbered(max(1, length - 49), length)
    expect left_out(tab) == match length {
      51 => some("1 fact was")
      1_000 => some("950 facts were")
      else => none
    }

    before = tab.screen()
    tab.reload()
    expect tab.screen() == before
  })
}
