import test_tabs { BrowserTab, css }
import server/scenarios { TestClient, becomes_true, wait }
import ./main { play }
import ./publishing { published }
import ./reading {
  Crossing, choose_by_form, crossing, read_on, reader, row, small_world, stage, stay, swim,
}
import ./scene { Choice }
import ./scenes { author, choice, ending, rewrite, written }
import ./shelf { reader_of_books }

fn telling(way: Choice, outcome: Text) -> Choice { Choice { ..way, outcome } }

// The crossing, where "Stay" has no passage.
fn ferry(writer: TestClient) -> Crossing {
  world = crossing(writer)
  rewrite(writer, world.ferry, written("Ferry", choices: [
    telling(ending("Swim"), "The water closes over you."),
    telling(choice("Row", [world.across]), "The far bank comes up."),
    telling(choice("Stay"), ""),
  ]))

  world
}

// The lines of each reminder that's open.
fn reminders(tab: BrowserTab) -> List<Text> { tab.texts(css(".reminder p")) }

// Each choice, followed by its mark if it has one.
fn offered(tab: BrowserTab) -> List<Text> { tab.texts(css(".option, .mark")) }

fn open_new_book(someone: TestClient) -> BrowserTab {
  someone.open_tab("/read/{someone.send(Server.shelf.begin_book())}")
}

test "a choice from her first book is marked in her second, and for nobody else"
    with scenarios, test_tabs {
  play(() => {
    _ = ferry(author("ann"))
    tab = reader("rae").open_tab("/")
    expect offered(tab) == ["Swim", "Row", "Stay"]
    choose_by_form(tab, "Swim")
    wait(1s)
    tab.click("Begin another book")
    expect offered(tab) == ["Swim", "You chose this in Book 1", "Row", "Stay"]
    expect tab.attribute("Swim", "aria-describedby") == tab.attribute(css(".mark"), "id")
    expect reminders(tab) == [] and not tab.screen().contains("The water")

    tab.click("What happens")
    expect reminders(tab) == ["The water closes over you.", "The End"]
    expect not tab.is_checked("Swim") and tab.is_disabled("Make this choice")
    expect offered(reader("sam").open_tab("/")) == ["Swim", "Row", "Stay"]
  })
}

test "unfinished books give marks too, which stay out of her book and its download"
    with scenarios, test_tabs {
  play(() => {
    _ = ferry(author("ann"))
    rae = reader_of_books("rae", [row, stay])
    tab = open_new_book(rae)
    expect offered(tab)
      == ["Swim", "Row", "You chose this in Book 1", "Stay", "You chose this in Book 2"]
    expect tab.count(css("summary")) == 1
    tab.click("What happens")
    expect reminders(tab) == ["The far bank comes up."]

    tab.click("Your book")
    expect tab.is_visible("You have yet to choose.") and not tab.screen().contains("chose this")
    expect not tab.screen().contains("What happens")
    tab.click("Download")
    expect tab.downloads()[0].text()
      == "An Untitled Serial\nBook 3\nas it happened to rae\n\n\n1. Ferry\nby ann\n\nThe text of Ferry.\n"

    tab.click("Read")
    choose_by_form(tab, "Row")
    expect stage(rae) is :waiting and tab.texts(css(".recap .label")) == ["You chose: Row"]
    expect offered(tab) == []
  })
}

test "a mark names the three highest books, and counts the rest" with scenarios, test_tabs {
  play(() => {
    _ = ferry(author("ann"))
    tab = reader_of_books("rae", [swim]).open_tab("/")
    endings: List<Text> = [
      "Book 1",
      "Books 1 and 2",
      "Books 1, 2 and 3",
      "Books 2, 3, 4 and 1 more",
      "Books 3, 4, 5 and 2 more",
    ]

    for named in endings {
      tab.click("Begin another book")
      expect offered(tab) == ["Swim", "You chose this in {named}", "Row", "Stay"]
      choose_by_form(tab, "Swim")
      wait(1s)
    }
  })
}

test "the same words in another scene aren't marked, and a later book marks an earlier one"
    with scenarios, test_tabs {
  play(() => {
    ann = author("ann")
    (world, rae) = (ferry(ann), reader_of_books("rae", [row, row]))
    ways = [choice("Row"), choice("Rest")]
    _ = published(ann, written("Shore", needs: [world.across], choices: ways))
    tabs = [1, 2].map(number => rae.open_tab("/read/{number}"))
    for tab in tabs { tab.click("Turn the page") }
    for tab in tabs { expect offered(tab) == ["Row", "Rest"] }

    choose_by_form(tabs[1], "Rest")
    expect becomes_true(15s, () => offered(tabs[0]) == ["Row", "Rest", "You chose this in Book 2"])
  })
}

test "a mark follows a choice that has moved, but not one that's reworded"
    with scenarios, test_tabs {
  reworded = each("Wait", "stay", "Stay ")
  play(() => {
    ann = author("ann")
    (world, rae) = (ferry(ann), reader_of_books("rae", [row, stay]))
    ways = [choice("Row", [world.across]), choice(reworded)]
    rewrite(ann, world.ferry, written("Ferry", choices: ways))
    expect offered(open_new_book(rae)) == ["Row", "You chose this in Book 1", reworded.trim()]
  })
}

test "with no passage, only an ending has a reminder" with scenarios, test_tabs {
  blank = each("", " \n", "\u{a0}")
  play(() => {
    ways = [telling(ending("Swim"), blank), telling(choice("Row"), blank)]
    _ = published(author("ann"), written("Ferry", choices: ways))
    tab = open_new_book(reader_of_books("rae", [swim, row]))
    expect tab.count(css(".mark")) == 2 and tab.count(css("summary")) == 1
    tab.click("What happens")
    expect reminders(tab) == ["The End"]
  })
}

test "a reminder is closed again on the next page" with scenarios, test_tabs {
  play(() => {
    _ = small_world(author("ann"))
    rae = reader("rae")
    read_on(rae, [0, 0])
    tab = open_new_book(rae)
    tab.click("What happens")
    choose_by_form(tab, "Let go")
    expect offered(tab) == ["Go on", "You chose this in Book 1"] and reminders(tab) == []
  })
}

test "a reminder has what she got, and not what an edit has made of it" with scenarios, test_tabs {
  play(() => {
    ann = author("ann")
    (world, rae) = (ferry(ann), reader_of_books("rae", [row]))
    rewrite(ann, world.ferry, written("Ferry", choices: [telling(ending("Row"), "You sink.")]))
    tab = open_new_book(rae)
    tab.click("What happens")
    expect reminders(tab) == ["The far bank comes up."]
    expect not tab.received_text().contains("You sink.")

    choose_by_form(tab, "Row")
    wait(1s)
    tab.click("Begin another book")
    tab.click("What happens")
    expect reminders(tab) == ["You sink.", "The End"]
  })
}

// Book 2 is the highest, and the one where she chose last, but it has the older page.
test "a reminder has the newest wording in which she has made the choice" with scenarios {
  play(() => {
    ann = author("ann")
    _ = ferry(ann)
    rae = reader_of_books("rae", [row, row])
    shore = published(ann, written("Shore", choices: [telling(ending("Rest"), "Old")]))
    rae.send(Server.reading.turn_page(2))
    wait(1m)
    rewrite(ann, shore, written("Shore", choices: [telling(ending("Rest"), "New")]))
    rae.send(Server.reading.turn_page(1))
    for number in [1, 2] { rae.send(Server.reading.choose(number, 2, 0)) }

    _ = rae.send(Server.shelf.begin_book())
    read_on(rae, [row])
    expect rae.send(Server.reading.bookmark()).marks
      == [Mark { books: [1, 2], outcome: "New", is_ending: true }]
  })
}

test "two choices with the same words are both marked, with the passage that she got"
    with scenarios {
  play(() => {
    ways = [telling(ending("Open it"), "A tiger."), telling(choice("Open it"), "A garden.")]
    _ = published(author("ann"), written("Door", choices: ways))
    rae = reader_of_books("rae", [1])
    _ = rae.send(Server.shelf.begin_book())
    mark = Mark { books: [1], outcome: "A garden.", is_ending: false }
    expect rae.send(Server.reading.bookmark()).marks == [mark, mark]
  })
}

test "an author's own books leave no marks in her rehearsal" with scenarios, test_tabs {
  play(() => {
    ann = author("ann")
    _ = ferry(ann)
    ann.send(Server.reading.turn_page(1))
    read_on(ann, [swim])
    tab = ann.open_tab("/studio/rehearsal")
    expect offered(tab) == ["Swim", "Row", "Stay"] and not tab.screen().contains("chose this")
  })
}
