import tasks
import test_tabs { BrowserTab, css }
import server/scenarios { TestClient, becomes_true, kill, start, wait }
import ./account { joined, signed_in }
import ./main { play }
import ./publishing { published, seen }
import ./reading { choose_by_form, crossing, read_on, reader, row, stage, stay, swim, titles }
import ./scenes { author, choice, ending, rewrite, written }

// Someone who has a book for each of these choices on the ferry.
pub fn reader_of_books(name: Str, picks: [Size]) -> TestClient {
  someone = reader(name)
  for i, picked in picks {
    if i > 0 { expect someone.send(Server.shelf.begin_book()) == i + 1 }
    read_on(someone, [picked])
  }

  someone
}

fn is_refused(someone: TestClient, why: [Obstacle]) -> Bool {
  expect someone.send(Server.shelf.begin_book()) fails e
    and e.message == why.map(it => Text(it.reason)).join(" ")
  someone.send(Server.shelf.look()).obstacles == why
}

fn has_book(someone: TestClient, number: Int) -> Bool {
  someone.post_call(Server.reading.book(number)).status() == 200
}

test "she begins up to three unfinished books, and the studio counts each"
    with scenarios, test_tabs {
  play(() => {
    ann = author("ann")
    (world, rae) = (crossing(ann), reader_of_books("rae", [row]))
    tab = rae.open_tab("/")
    tab.click("Begin another book")
    expect tab.texts(css(".current header > *")) == ["Page 1", "Ferry", "by ann"]
    expect tab.count(css(".so-far li")) == 0 and tab.count(css(".recap")) == 0
    expect is_refused(rae, [:page_to_read])

    choose_by_form(tab, "Row")
    wait(1s)
    tab.click("Begin another book")
    expect tab.address() == "/read/3" and is_refused(rae, [:page_to_read, :three_unfinished])
    choose_by_form(tab, "Stay")
    expect tab.is_disabled("Begin another book") and is_refused(rae, [:three_unfinished])
    expect tab.texts(css(".another-book small")) == [Obstacle.three_unfinished.reason]

    studio = ann.open_tab("/studio")
    expect studio.texts(css(".stats dd")) == ["1", "0", "3", "0", "2"]
    expect studio.texts(css(".situation h2")) == ["2 books", "1 book"]
    expect studio.texts(css(".common > :not(.bar)")) == ["You are across", "2"]
    studio.visit("/studio/scenes/{world.ferry}")
    expect studio.is_visible("It's in 3 books.")
    shore = written("Shore", needs: [world.across], choices: [ending("Rest")])
    studio.visit("/studio/scenes/{ann.send(Server.scenes.add(shore))}")
    expect studio.has_text(css(".reach"), "It would reach 2 of 3 books.")
  })
}

test "another book isn't offered beside one that has a page to read" with scenarios, test_tabs {
  play(() => {
    ann = author("ann")
    (world, tab) = (crossing(ann), reader("rae").open_tab("/"))
    expect tab.is_visible("Ferry") and tab.count(css(".another-book")) == 0
    choose_by_form(tab, "Row")
    wait(1s)
    tab.click("Begin another book")
    expect tab.address() == "/read/2" and tab.count(css(".another-book")) == 0
    for address in ["/shelf", "/read/1"] {
      tab.visit(address)
      expect tab.is_disabled("Begin another book")
      expect tab.texts(css(".another-book small")) == [Obstacle.page_to_read.reason]
    }

    // Book 1 has a page to read as soon as a scene fits, before she has turned to it.
    _ = published(ann, written("Shore", needs: [world.across]))
    expect becomes_true(15s, () => tab.is_visible("Turn the page"))
    expect tab.count(css(".another-book")) == 0
  })
}

test "a new book gets a scene as it now stands, and leaves the old one as it was" with scenarios {
  play(() => {
    ann = author("ann")
    (world, rae) = (crossing(ann), reader("rae"))
    rewrite(ann, world.ferry, written("Ferry", choices: [choice("Swim"), ending("Row")]))
    read_on(rae, [swim])
    expect stage(rae) is :finished
    first = (rae.send(Server.reading.book(1)), rae.send(Server.reading.bookmark(1)))

    expect rae.send(Server.shelf.begin_book()) == 2
    read_on(rae, [swim])
    kill()
    start([])
    expect stage(rae) is :waiting
    expect (rae.send(Server.reading.book(1)), rae.send(Server.reading.bookmark(1))) == first
  })
}

test "no book is begun while no scene can open one" with scenarios, test_tabs {
  play(() => {
    ann = author("ann")
    (world, rae) = (crossing(ann), reader_of_books("rae", [swim]))
    ann.send(Server.publishing.withdraw(seen(ann, world.ferry)))
    _ = published(ann, written("Wake", needs: [world.drowned]))
    _ = ann.send(Server.scenes.add(written("Attic")))
    tab = rae.open_tab("/")
    expect tab.is_disabled("Begin another book")
    expect tab.is_visible("No scene can open a new book yet.")
    expect is_refused(rae, [:no_opening]) and not has_book(rae, 2)

    ann.send(Server.publishing.publish(seen(ann, world.ferry)))
    expect becomes_true(15s, () => tab.is_enabled("Begin another book"))
    expect rae.send(Server.shelf.begin_book()) == 2
  })
}

test "a choice from a tab that's behind doesn't land in her new book" with scenarios, test_tabs {
  play(() => {
    _ = crossing(author("ann"))
    rae = reader("rae")
    (ahead, behind) = (rae.open_tab("/"), rae.open_tab("/"))
    behind.set_network(:late_request(5s), only: "reading/choose")
    choose_by_form(behind, "Row")
    choose_by_form(ahead, "Swim")
    wait(1s)
    ahead.double_click("Begin another book")
    expect has_book(rae, 2) and not has_book(rae, 3)

    expect becomes_true(15s, () => behind.screen().contains("You've already chosen “Swim”"))
    wait(10s)  // A late request may have been overtaken by the page's next try.
    expect rae.send(Server.reading.book(2)).pages.map(page => page.chosen) == [none]
  })
}

test "what she had picked in one book isn't picked in the next" with scenarios, test_tabs {
  play(() => {
    _ = crossing(author("ann"))
    rae = reader("rae")
    tab = rae.open_tab("/")
    tab.click("Row")
    tab.hide()
    read_on(rae, [swim])
    _ = rae.send(Server.shelf.begin_book())
    tab.show()
    wait(5s)
    expect not tab.is_checked("Row") and tab.is_disabled("Make this choice")
    tab.reload()
    expect not tab.is_checked("Row") and tab.is_disabled("Make this choice")
  })
}

test "of two books that are begun at once, exactly one is" with scenarios {
  play(() => {
    _ = crossing(author("ann"))
    rae = reader_of_books("rae", [swim])
    simulate(only: [], () => {
      replies = tasks.map_index(2, _ => rae.post_call(Server.shelf.begin_book()))
      expect replies.count(reply => reply.status() == 200) == 1
      expect has_book(rae, 2) and not has_book(rae, 3)
    })
  })
}

test "each book has its own addresses, which show nobody else's" with scenarios, test_tabs {
  play(() => {
    ann = author("ann")
    (world, rae) = (crossing(ann), reader_of_books("rae", [row, swim]))
    _ = published(ann, written("Shore", needs: [world.across]))
    tab = rae.open_tab("/book/1")
    expect tab.texts(css(".made-choice .label")) == ["You chose: Row"]
    tab.click("Go on with your story")
    tab.click("Turn the page")
    expect tab.address() == "/read/1" and tab.texts(css(".current h2")) == ["Shore"]

    // It's only by choosing there that she makes it the one that "Read" and "Your book" open.
    expect stage(rae) is :finished and titles(rae) == ["Ferry"]
    choose_by_form(tab, "Go on")
    expect stage(rae) is :waiting and titles(rae) == ["Ferry", "Shore"]

    editor = signed_in("admin").open_tab(each("/read/2", "/book/2"))
    expect editor.texts(css("h1")) == ["You have no such book."]
    expect not editor.received_text().contains("Ferry")
  })
}

fn shelf_lines(tab: BrowserTab) -> List<Text> {
  tab.texts(css(".about > *")).chunks(3).map(line => line.join(" | "))
}

test "her shelf has each book as it stands, and she's told of pages in the others"
    with scenarios, test_tabs {
  play(() => {
    ann = author("ann")
    (world, rae) = (crossing(ann), reader_of_books("rae", [row, row, stay]))
    shore = published(ann, written("Shore", needs: [world.across], choices: [ending("Rest")]))
    tab = rae.open_tab("/book")
    expect tab.texts(css(".others")) == ["Other books have a page to read: Book 1 and Book 2"]
    tab.click("Read")
    expect tab.texts(css(".shelf-bar .caption")) == ["Book 3"]
    expect tab.is_visible("Your next scene hasn't been written yet")
    expect tab.texts(css(".others")) == ["Other books have a page to read: Book 1 and Book 2"]

    tab.click("Book 1")
    tab.click("Turn the page")
    tab.click("Make this choice")
    tab.click("Read")
    expect tab.texts(css(".shelf-bar .caption")) == ["Book 1"] and tab.is_visible("The End")
    expect tab.texts(css(".others")) == ["Another book has a page to read: Book 2"]
    tab.click("Your shelf")
    expect shelf_lines(tab) == [
      "Book 3 | 1 page, Ferry | Waiting for its next scene",
      "Book 2 | 1 page, Ferry | Has a page to read",
      "Book 1 | 2 pages, ending with Shore | Finished on Mar 1, 2027",
    ]

    expect tab.is_disabled("Begin another book") and is_refused(rae, [:page_to_read])
    tab.click("Read on in Book 2")
    tab.click("Turn the page")
    wait(24h)
    tab.click("Make this choice")
    wait(1s)
    tab.click("Begin another book")
    expect tab.count(css(".others")) == 0

    rewrite(ann, shore, written("Strand", needs: [world.across]))
    tab.click("Your book")
    tab.click("Your shelf")
    expect shelf_lines(tab) == [
      "Book 4 | 1 page, Ferry | Has a page to read",
      "Book 3 | 1 page, Ferry | Waiting for its next scene",
      "Book 2 | 2 pages, ending with Shore | Finished on Mar 2, 2027",
      "Book 1 | 2 pages, ending with Shore | Finished on Mar 1, 2027",
    ]
  })
}

test "a book is downloaded by itself, with its number once she has two" with scenarios, test_tabs {
  play(() => {
    _ = crossing(author("ann"))
    rae = reader_of_books("rae", [swim])
    tab = rae.open_tab("/")
    expect not tab.is_visible("Your shelf")
    tab.click("Your book")
    expect not tab.is_visible("Your shelf") and not tab.is_visible("Book 1")
    tab.click("Download")
    tab.click("Begin another book")
    choose_by_form(tab, "Row")
    for number in [1, 2] {
      tab.click("Your shelf")
      tab.click("Book {number}")
      expect tab.texts(css(".cover p")) == ["Book {number}", "as it happened to rae"]
      tab.click("Download")
    }

    ferry = "as it happened to rae\n\n\n1. Ferry\nby ann\n\nThe text of Ferry.\n"
    expect tab.downloads().map(file => (file.name, file.text())) == [
      ("my-book.txt", "An Untitled Serial\n{ferry}\n> Swim\n\nAfter: Swim\n\n\nThe End\n"),
      (
        "my-book-1.txt",
        "An Untitled Serial\nBook 1\n{ferry}\n> Swim\n\nAfter: Swim\n\n\nThe End\n",
      ),
      ("my-book-2.txt", "An Untitled Serial\nBook 2\n{ferry}\n> Row\n\nAfter: Row\n"),
    ]
  })
}

test "the shelf's address works before she has a book, or a page" with scenarios, test_tabs {
  play(() => {
    tab = joined("rae").open_tab("/shelf")
    tab.click("Begin your first book")
    tab.click("Begin reading")
    tab.visit("/shelf")
    expect shelf_lines(tab) == ["Book 1 | 0 pages | Waiting for its next scene"]
  })
}
