import test_tabs { css }
import server/scenarios { TestClient, becomes_true, wait }
import ./facts { add_fact }
import ./main { play }
import ./publishing { published, seen }
import ./reading { crossing, read_on, reader, small_world, stage, swim }
import ./scenes { author, choice, written }

test "authors see where readers wait, the most crowded place first" with scenarios, test_tabs {
  play(() => {
    ann = author("ann")
    world = small_world(ann)
    _ = author("bo").send(Server.scenes.add(written("Grave", needs: [world.dead])))
    read_on(reader("rae"), [1, 0])
    wait(1h)
    read_on(reader("sam"), [0, 0])
    wait(2h)
    read_on(reader("tam"), [0, 0])
    read_on(reader("uma"), [0])

    tab = ann.open_tab("/studio")
    expect tab.texts(css(".stats dd")) == ["4", "1", "3", "0", "2"]
    expect tab.texts(css(".situation h2")) == ["2 books", "1 book"]
    expect tab.texts(css(".situation time")) == ["2 hours ago", "3 hours ago"]
    expect tab.texts(css(".situation .badge")) == ["Mara is dead"]
    expect tab.texts(css(".notes li")) == [
      "2 books stopped after “Go on” in Wake",
      "A draft by bo would fit: Grave",
      "1 book stopped after “Go on” in Supper",
    ]

    expect tab.texts(css(".common > *")) == ["Mara is dead", "2", ""]
    expect tab.attribute(css(".bar"), "style")?.contains("66%") == true
  })
}

test "a scene that's written for a situation lets its readers go on" with scenarios, test_tabs {
  play(() => {
    ann = author("ann")
    _ = small_world(ann)
    (rae, sam) = (reader("rae"), reader("sam"))
    read_on(rae, [0, 0])
    tab = ann.open_tab("/studio")
    tab.click("Write their scene")
    read_on(sam, [1, 0])
    expect becomes_true(15s, () => tab.has_text(css(".reach"), "It would reach 1 of 2 books."))

    tab.type("Title", "Grave")
    tab.type("Text", "Earth.")
    tab.click("Add a choice")
    tab.type("Choice 1: What the reader does", "Leave")
    tab.click("Save draft")
    expect tab.has_text(css(".reach"), "It would reach 1 of 2 books.")
    tab.click("Publish")
    tab.click("Publish it")
    expect stage(rae) is :ready and stage(sam) is :waiting

    // Rae hasn't turned her page, but it has been written, so she's no longer listed.
    tab.click("Waiting")
    expect tab.texts(css(".stats dd")) == ["2", "1", "1", "0", "1"]
  })
}

test "a reader who came before the first scene is shown waiting too" with scenarios, test_tabs {
  play(() => {
    _ = reader("rae")
    tab = author("ann").open_tab("/studio")
    expect tab.texts(css(".stats dd")) == ["1", "0", "1", "0", "1"]
    expect tab.is_visible("No facts hold in their stories.") and tab.count(css(".notes li")) == 0
  })
}

test "a finished book isn't waiting, but counts for its scenes and facts"
    with scenarios, test_tabs {
  play(() => {
    ann = author("ann")
    world = crossing(ann)
    read_on(reader("rae"), [swim])
    if each(false, true) { _ = published(ann, written("Anywhere")) }
    tab = ann.open_tab("/studio")
    expect tab.texts(css(".stats dt"))
      == ["Readers", "Books with a page to read", "Waiting books", "Finished books", "Situations"]
    expect tab.texts(css(".stats dd")) == ["1", "0", "0", "1", "0"]

    tab.visit("/studio/scenes/{world.ferry}")
    expect tab.is_visible("It's in 1 book.")
    expect tab.texts(css(".picks")) == ["1 book", "0 books", "0 books"]
    tab.click("1 version")
    expect tab.texts(css(".books")) == ["1 book"]
    tab.click("Facts")
    expect tab.texts(css("tbody :is(.wording, td.wide-only)"))
      == ["You are across", "0 books", "You drowned", "1 book"]
  })
}

test "the same facts are one situation, whatever order they came in" with scenarios {
  play(() => {
    ann = author("ann")
    (key, lamp) = (add_fact(ann, "Has the key"), add_fact(ann, "Has the lamp"))
    choices = [choice("Key first", [key, lamp]), choice("Lamp first", [lamp, key])]
    _ = published(ann, written("Cellar", choices: choices))
    for i, name in ["rae", "sam", "tam"] { read_on(reader(name), [min(i, 1)]) }

    [only] = ann.send(Server.waiting.board(1)).situations else panic("there should be one")
    expect only.arrivals.map(it => "{it.books} {it.choice}") == ["2 Lamp first", "1 Key first"]
  })
}

// The lamp is in two situations, which are each smaller than the key's. The last reader has it
// too, but isn't waiting.
test "common ground is how many a scene that needs one fact would reach" with scenarios, test_tabs {
  play(() => {
    ann = author("ann")
    [key, lamp, wet, lost] = ["Key", "Lamp", "Wet", "Lost"].map(it => add_fact(ann, it)) else never
    ways = [
      choice("Door", [key]),
      choice("Stair", [lamp]),
      choice("Well", [lamp, wet]),
      choice("Maze", [lamp, lost]),
    ]
    _ = published(ann, written("Cellar", choices: ways))
    _ = published(ann, written("Maze", needs: [lost]))
    picks: List<Size> = [0, 0, 0, 1, 1, 2, 2, 3]
    for i, picked in picks { read_on(reader("reader{i}"), [picked]) }

    tab = ann.open_tab("/studio")
    expect tab.texts(css(".common > *")) == ["Lamp", "4", "", "Key", "3", "", "Wet", "2", ""]
    tab.click(css(".common span", text: "Lamp"))
    expect becomes_true(15s, () => tab.has_text(css(".reach"), "It would reach 4 of 7 books."))
    expect tab.texts(css(".chip")) == ["Lamp ×"]
  })
}

test "a withdrawn scene wouldn't reach those who have read it" with scenarios {
  play(() => {
    ann = author("ann")
    id = published(ann, written("Ferry"))
    read_on(reader("rae"), [0])
    ann.send(Server.publishing.withdraw(seen(ann, id)))
    _ = reader("sam")
    expect ann.send(Server.waiting.reach(id, Conditions {})) == Reach { reached: 1, waiting: 2 }
    expect ann.send(Server.waiting.reach(none, Conditions {})) == Reach { reached: 2, waiting: 2 }
  })
}

test "many situations are shown ten at a time, and none as none" with scenarios, test_tabs {
  play(() => {
    ann = author("ann")
    expect ann.open_tab("/studio").is_visible("No book is waiting")
    _ = eleven_situations(ann)
    expect ann.open_tab("/studio").count(css(".situation")) == 10
    expect ann.open_tab("/studio?page=9").texts(css(".situation .badge")) == ["Door 2", "Stair 2"]
  })
}

// Reader i waits with "Door {i / 4}" and "Stair {i % 4}". Returns those facts' ids, by wording.
fn eleven_situations(writer: TestClient) -> Map<Text, FactId> {
  var ids = Map<Text, FactId>()
  for title in ["Door", "Stair"] {
    for i in 0..4 { ids["{title} {i}"] = add_fact(writer, "{title} {i}") }
    ways = List.filled_by(4, i => choice("Way {i}", [ids["{title} {i}"]]))
    _ = published(writer, written(title, choices: ways))
  }

  for i in 0..11 { read_on(reader("reader{i}"), [i / 4, i % 4]) }
  ids
}

test "a browser is sent only the situations on its page" with scenarios, test_tabs {
  play(() => {
    ann = author("ann")
    _ = eleven_situations(ann)

    // The one reader on the second page last chose "Way 2".
    received = ann.open_tab("/studio?page=2").received_text()
    expect received.contains("Way 2") and [0, 1, 3].all(i => not received.contains("Way {i}"))
  })
}

test "the totals cover every page, and a page that goes gives way to the last"
    with scenarios, test_tabs {
  play(() => {
    ann = author("ann")
    ids = eleven_situations(ann)
    tab = ann.open_tab("/studio")
    common = tab.texts(css(".common > :not(.bar)")).join(" ")
    expect common == "Door 0 4 Door 1 4 Stair 0 3 Stair 1 3 Stair 2 3 Door 2 3 Stair 3 2"
    expect tab.count(css(".situation")) == 10
    expect tab.texts(css(".stats dd")) == ["11", "0", "11", "0", "11"]
    first_page = tab.texts(css(".situation .badge"))

    tab.click("Next page")
    expect tab.texts(css(".situation .badge")) == ["Door 2", "Stair 2"]
    expect tab.texts(css(".stats dd")) == ["11", "0", "11", "0", "11"]
    expect tab.texts(css(".common > :not(.bar)")).join(" ") == common

    _ = published(ann, written("Attic", needs: [ids["Door 0"], ids["Stair 0"]]))
    expect becomes_true(15s, () => tab.count(css(".situation")) == 10)
    expect tab.texts(css(".situation .badge")) == first_page[2..] + ["Door 2", "Stair 2"]
    expect tab.texts(css(".stats dd")) == ["11", "1", "10", "0", "10"]
      and not tab.is_visible("Next page")
  })
}

test "a situation names three drafts, and opens the rest" with scenarios, test_tabs {
  play(() => {
    ann = author("ann")
    (drowned, left) = (add_fact(ann, "Mara has drowned"), add_fact(ann, "Ivo has left"))
    _ = published(ann, written("Ferry", choices: [choice("Let go", [drowned])]))
    read_on(reader("rae"), [0])
    drafts = [
      written("Wake", needs: [drowned], rules_out: [left]),
      written("Grave", needs: [drowned]),
      written("Wedding", rules_out: [drowned]),
    ]
    for draft in drafts + List.filled_by(30, i => written("Idea {i + 1}")) {
      _ = ann.send(Server.scenes.add(draft))
    }

    tab = ann.open_tab("/studio")
    named: List<Text> = ["Ferry", "Wake", "Grave", "Idea 30"]
    expect tab.texts(css(".notes a")) == named
    tab.click("and 29 more")
    expect tab.texts(css(".notes a")) == named + List.filled_by(29, i => "Idea {29 - i}")
  })
}

test "words of 110 letters wrap on a phone's board" with scenarios, test_tabs {
  set_time_limit(2m)
  play(() => {
    ann = author("ann")
    [fact, title, label, draft] = ["f", "s", "c", "d"].map(it => it.repeat(110)) else never
    _ = published(ann, written(title, choices: [choice(label, [add_fact(ann, fact)])]))
    _ = ann.send(Server.scenes.add(written(draft)))
    read_on(reader("rae"), [0])
    tab = ann.open_tab("/studio")
    tab.resize(390, 800)
    words = css(".situation :is(.badge span, .notes em, .notes a)")
    expect tab.texts(words) == [fact, "“{label}”", title, draft]
    expect tab.bounding_boxes(words).all(box => box.x >= 0.0 and box.x + box.width <= 390.0)
    expect not tab.overflows_horizontally(css("html, .situation, .badge"))
  })
}
