import test_tabs { BrowserTab, css }
import server/scenarios { TestClient, becomes_true, wait }
import ./main { play }
import ./publishing { published }
import ./reading { choose_by_form, crossing, read_on, reader, row, stage, stay, swim }
import ./scenes { author, choice, ending, rewrite, written }
import ./shelf { reader_of_books }

// Each choice, followed by its mark if it has one.
fn offered(tab: BrowserTab) -> List<Text> { tab.texts(css(".option, .mark")) }

fn open_new_book(someone: TestClient) -> BrowserTab {
  someone.open_tab("/read/{someone.send(Server.shelf.begin_book())}")
}

test "a choice from her first book is marked in her second, and for nobody else"
    with scenarios, test_tabs {
  play(() => {
    _ = crossing(author("ann"))
    tab = reader("rae").open_tab("/")
    expect offered(tab) == ["Swim", "Row", "Stay"]
    choose_by_form(tab, "Swim")
    wait(1s)
    tab.click("Begin another book")
    expect offered(tab) == ["Swim", "You chose this in Book 1", "Row", "Stay"]
    expect tab.attribute("Swim", "aria-describedby") == tab.attribute(css(".mark"), "id")
    expect offered(reader("sam").open_tab("/")) == ["Swim", "Row", "Stay"]
  })
}

test "unfinished books give marks too, which stay out of her book and its download"
    with scenarios, test_tabs {
  play(() => {
    _ = crossing(author("ann"))
    rae = reader_of_books("rae", [row, stay])
    tab = open_new_book(rae)
    expect offered(tab)
      == ["Swim", "Row", "You chose this in Book 1", "Stay", "You chose this in Book 2"]

    tab.click("Your book")
    expect tab.is_visible("You have yet to choose.") and not tab.screen().contains("chose this")
    tab.click("Download")
    expect tab.downloads()[0].text()
      == "An Untitled Serial\nBook 3\nas it happened to rae\n\n\n1. Ferry\nby ann\n\nThe text of Ferry.\n"

    tab.click("Read")
    choose_by_form(tab, "Row")
    expect stage(rae) is :waiting and tab.texts(css(".recap .label")) == ["You chose: Row"]
    expect offered(tab) == []
  })
}

test "a mark names the three highest books, and counts the rest" with scenarios, test_tabs {
  play(() => {
    _ = crossing(author("ann"))
    tab = reader_of_books("rae", [swim]).open_tab("/")
    endings: List<Text> = [
      "Book 1",
      "Books 1 and 2",
      "Books 1, 2 and 3",
      "Books 2, 3, 4 and 1 more",
      "Books 3, 4, 5 and 2 more",
    ]

    for named in endings {
      tab.click("Begin another book")
      expect offered(tab) == ["Swim", "You chose this in {named}", "Row", "Stay"]
      choose_by_form(tab, "Swim")
      wait(1s)
    }
  })
}

test "the same words in another scene aren't marked, and a later book marks an earlier one"
    with scenarios, test_tabs {
  play(() => {
    ann = author("ann")
    (world, rae) = (crossing(ann), reader_of_books("rae", [row, row]))
    ways = [choice("Row"), choice("Rest")]
    _ = published(ann, written("Shore", needs: [world.across], choices: ways))
    tabs = [1, 2].map(number => rae.open_tab("/read/{number}"))
    for tab in tabs { tab.click("Turn the page") }
    for tab in tabs { expect offered(tab) == ["Row", "Rest"] }

    choose_by_form(tabs[1], "Rest")
    expect becomes_true(15s, () => offered(tabs[0]) == ["Row", "Rest", "You chose this in Book 2"])
  })
}

test "a mark follows a choice that has moved, but not one that's reworded"
    with scenarios, test_tabs {
  reworded = each("Wait", "stay", "Stay ")
  play(() => {
    ann = author("ann")
    (world, rae) = (crossing(ann), reader_of_books("rae", [row, stay]))
    ways = [choice("Row", [world.across]), choice(reworded)]
    rewrite(ann, world.ferry, written("Ferry", choices: ways))
    expect offered(open_new_book(rae)) == ["Row", "You chose this in Book 1", reworded.trim()]
  })
}

test "an author's own books leave no marks in her rehearsal" with scenarios, test_tabs {
  play(() => {
    ann = author("ann")
    _ = crossing(ann)
    ann.send(Server.reading.turn_page(1))
    read_on(ann, [swim])
    tab = ann.open_tab("/studio/rehearsal")
    expect offered(tab) == ["Swim", "Row", "Stay"] and not tab.screen().contains("chose this")
  })
}
