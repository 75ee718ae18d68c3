import calls { Edit }
import tasks
import test_tabs { BrowserTab, css, open_tab }
import server/scenarios { TestClient, becomes_true, kill, start, wait }
import ./account { join_by_form, joined }
import ./facts { add_fact }
import ./main { play }
import ./publishing { published, seen }
import ./scenes { author, choice, ending, rewrite, written }
import ./alerts

// Someone who has joined and begun to read.
pub fn reader(name: Str) -> TestClient {
  newcomer = joined(name)
  newcomer.send(Server.reading.turn_page(1))
  newcomer
}

pub fn titles(someone: TestClient) -> List<Text> {
  someone.send(Server.reading.book()).pages.map(page => page.title)
}

pub fn stage(someone: TestClient) -> Stage { someone.send(Server.reading.bookmark()).stage }

// Makes these choices, one to a page, in the book that "Read" opens.
pub fn read_on(someone: TestClient, picks: [Size]) {
  for picked in picks {
    open = someone.send(Server.reading.book())
    someone.send(Server.reading.choose(open.number, open.pages.size, picked))
  }
}

pub data SmallWorld { dead: Text, ferry: Text, supper: Text, wake: Text }

// On the ferry, the first choice drowns Mara and the second saves her. Then comes her wake, or
// supper with her.
pub fn small_world(writer: TestClient) -> SmallWorld {
  dead = add_fact(writer, "Mara is dead")
  choices = [choice("Let go", [dead]), choice("Hold on")]
  SmallWorld {
    dead,
    ferry: published(writer, written("Ferry", choices: choices)),
    supper: published(writer, written("Supper", rules_out: [dead])),
    wake: published(writer, written("Wake", needs: [dead])),
  }
}

pub data Crossing { drowned: Text, across: Text, ferry: Text }

pub const swim = 0
pub const row = 1
pub const stay = 2

// The only scene is a ferry, where "Swim" is an ending.
pub fn crossing(writer: TestClient) -> Crossing {
  (drowned, across) = (add_fact(writer, "You drowned"), add_fact(writer, "You are across"))
  choices = [ending("Swim", [drowned]), choice("Row", [across]), choice("Stay")]
  Crossing { drowned, across, ferry: published(writer, written("Ferry", choices: choices)) }
}

test "each reader gets the scenes that fit her own choices" with scenarios {
  play(() => {
    _ = small_world(author("ann"))
    (rae, sam) = (reader("rae"), reader("sam"))
    read_on(rae, [0, 0])
    read_on(sam, [1, 0])
    expect titles(rae) == ["Ferry", "Wake"] and titles(sam) == ["Ferry", "Supper"]
  })
}

test "she keeps her place until a scene that fits is published" with scenarios {
  play(() => {
    ann = author("ann")
    (world, rae) = (small_world(ann), reader("rae"))
    read_on(rae, [0, 0])
    _ = published(ann, written("Breakfast", rules_out: [world.dead]))
    grave = ann.send(Server.scenes.add(written("Grave", needs: [world.dead])))
    kill()
    start([])
    rae.send(Server.reading.turn_page(1))
    expect stage(rae) is :waiting and titles(rae) == ["Ferry", "Wake"]

    ann.send(Server.publishing.publish(seen(ann, grave)))
    expect stage(rae) is :ready
    rae.send(Server.reading.turn_page(1))
    expect stage(rae) is :choosing and titles(rae) == ["Ferry", "Wake", "Grave"]
  })
}

test "an edit changes neither a page that she has read nor the one she's on" with scenarios {
  play(() => {
    ann = author("ann")
    (world, rae, sam) = (small_world(ann), reader("rae"), reader("sam"))
    read_on(rae, [0])
    books = [rae.send(Server.reading.book()).pages, sam.send(Server.reading.book()).pages]
    rewrite(ann, world.ferry, written("Bridge", choices: [choice("Cross")]))
    ann.send(Server.publishing.withdraw(seen(ann, world.wake)))
    expect [rae.send(Server.reading.book()).pages, sam.send(Server.reading.book()).pages] == books

    // Sam's choice still does what it did when his page was opened, so he doesn't get the supper.
    read_on(sam, [0])
    expect titles(sam) == ["Ferry"] and stage(sam) is :waiting
    expect titles(reader("tam")) == ["Bridge"]
  })
}

test "a choice that has been made stands, and one that isn't offered is refused" with scenarios {
  play(() => {
    _ = small_world(author("ann"))
    (rae, not_reached) = (reader("rae"), "You haven't reached that page.")
    expect joined("sam").send(Server.reading.choose(1, 1, 0)) fails e and e.message == not_reached
    expect rae.send(Server.reading.choose(1, 1, 2)) fails e and e.message.contains("isn't one of")
    read_on(rae, [0])
    for picked in 0..2 {
      expect rae.send(Server.reading.choose(1, 1, picked)) fails e
        and e.message == "You've already chosen “Let go” on that page, and that stands."
    }

    for number in [0, 3] {
      expect rae.send(Server.reading.choose(1, number, 0)) fails e and e.message == not_reached
    }

    expect titles(rae) == ["Ferry", "Wake"] and stage(rae) is :choosing
  })
}

test "a book that she hasn't begun can't be read, turned or chosen in" with scenarios {
  play(() => {
    _ = small_world(author("ann"))
    rae = reader("rae")
    for number in [-1, 0, 2, Int.max_value()] {
      expect rae.send(Server.reading.book(number)) fails e and e.kind is :not_found
      expect rae.send(Server.reading.bookmark(number)) fails e and e.kind is :not_found
      expect rae.send(Server.reading.turn_page(number)) fails e and e.kind is :not_found
      expect rae.send(Server.reading.choose(number, 1, 0)) fails e and e.kind is :invalid
    }
  })
}

test "of two choices that are sent at once, exactly one is made" with scenarios {
  play(() => {
    _ = small_world(author("ann"))
    rae = reader("rae")
    simulate(only: [], () => {
      replies = tasks.map_index(2, picked => rae.post_call(Server.reading.choose(1, 1, picked)))
      expect replies.count(reply => reply.status() == 200) == 1
      expect titles(rae) == ["Ferry", if replies[0].status() == 200 { "Wake" } else { "Supper" }]
    })
  })
}

test "a reader who arrives as a scene is edited gets it whole, or not at all" with scenarios {
  play(() => {
    ann = author("ann")
    (world, rae) = (small_world(ann), reader("rae"))
    was = written("Wake", needs: [world.dead])
    editing =
      Server.scenes.update(world.wake, Edit.of(was, written("Feast", rules_out: [world.dead])))
    simulate(only: [], () => {
      replies = tasks.map_index(2, i => {
        if i == 0 { ann.post_call(editing) } else { rae.post_call(Server.reading.choose(1, 1, 0)) }
      })

      expect replies.all(reply => reply.status() == 200)
      expect (titles(rae) == ["Ferry", "Wake"] and stage(rae) is :choosing)
        or (titles(rae) == ["Ferry"] and stage(rae) is :waiting)
    })
  })
}

test "a choice is made once, even if the server crashes or its disk fails" with scenarios {
  play(() => {
    _ = small_world(author("ann"))
    rae = reader("rae")
    same_call = rae.with_header("idempotency-key", "first-choice")
    _ = simulate(() => same_call.post_call(Server.reading.choose(1, 1, 0)))
    same_call.send(Server.reading.choose(1, 1, 0))
    expect titles(rae) == ["Ferry", "Wake"] and stage(rae) is :choosing
  })
}

// ## Through the page

pub fn choose_by_form(tab: BrowserTab, label: Str) {
  tab.click(label)
  tab.click("Make this choice")
}

test "a newcomer joins, reads, chooses, and sees what her story remembers"
    with scenarios, test_tabs {
  play(() => {
    ann = author("ann")
    (world, grudge) = (small_world(ann), add_fact(ann, "Ivo saw it", is_secret: true))
    choices = [choice("Hold on"), choice("Let go", [world.dead, grudge])]
    rewrite(ann, world.ferry, written("Ferry", choices: choices))

    tab = open_tab("/")
    join_by_form(tab, "rae")
    tab.click("Begin reading")
    expect tab.texts(css(".current header > *")) == ["Page 1", "Ferry", "by ann"]
    expect tab.is_visible("The text of Ferry.") and tab.is_disabled("Make this choice")
    expect tab.texts(css(".option")) == ["Hold on", "Let go"]

    choose_by_form(tab, "Let go")
    expect tab.texts(css(".recap p")) == ["You chose: Let go", "After: Let go"]
    expect tab.texts(css(".current header > *")) == ["Page 2", "Wake", "by ann"]
    expect tab.texts(css(".so-far li")) == ["Mara is dead"]
  })
}

test "a waiting reader's screen tells her when her scene is published" with scenarios, test_tabs {
  play(() => {
    ann = author("ann")
    (world, rae) = (small_world(ann), reader("rae"))
    read_on(rae, [0, 0])
    tab = rae.open_tab("/")
    expect tab.has_text(css(".pause"), "Your place is kept after page 2, “Wake”.")
    expect tab.texts(css(".recap .label")) == ["You chose: Go on"]

    _ = published(ann, written("Grave", needs: [world.dead]))
    expect becomes_true(15s, () => tab.is_visible("Turn the page"))
    tab.click("Turn the page")
    expect tab.texts(css(".current h2")) == ["Grave"]
  })
}

test "a reader who comes before the first scene waits at the beginning" with scenarios, test_tabs {
  play(() => {
    tab = joined("rae").open_tab("/")
    tab.click("Begin reading")
    expect tab.has_text(css(".pause"), "Your place is kept at the very beginning.")
  })
}

test "a choice is made once, whatever the network does" with scenarios, test_tabs {
  play(() => {
    _ = small_world(author("ann"))
    rae = reader("rae")
    tab = rae.open_tab("/")
    tab.set_network(each(:lost_request(1), :lost_reply(1), :repeat(5s)))
    choose_by_form(tab, "Let go")
    wait(45s)
    expect titles(rae) == ["Ferry", "Wake"] and stage(rae) is :choosing
    expect tab.texts(css(".current h2")) == ["Wake"] and not tab.screen().contains("already chosen")
  })
}

test "a choice from a second device is refused, and she's told why" with scenarios, test_tabs {
  play(() => {
    _ = small_world(author("ann"))
    rae = reader("rae")
    (laptop, phone) = (rae.open_tab("/"), rae.open_tab("/", browser: "phone"))
    phone.set_network(:late_request(2s))
    choose_by_form(phone, "Hold on")
    choose_by_form(laptop, "Let go")
    expect becomes_true(10s, () => phone.screen().contains("You've already chosen “Let go”"))
    expect becomes_true(10s, () => phone.texts(css(".current h2")) == ["Wake"])
  })
}

test "her book has her pages and her choices, to read or to download" with scenarios, test_tabs {
  play(() => {
    world = small_world(author("ann"))
    _ = published(author("bo"), written("Grave", needs: [world.dead]))
    rae = reader("rae")
    read_on(rae, [0])
    wait(24h)
    read_on(rae, [0])
    tab = rae.open_tab("/book")
    expect tab.texts(css("article .caption"))
      == ["Page 1 · Mar 1, 2027", "Page 2 · Mar 1, 2027", "Page 3 · Mar 2, 2027"]
    expect tab.is_visible("as it happened to rae")
      and tab.is_visible("3 pages so far, by 2 authors")
    expect tab.texts(css("ol a")) == ["Ferry", "Wake", "Grave"]
    expect tab.texts(css(".byline")) == ["by ann", "by ann", "by bo"]
    expect tab.texts(css(".made-choice .label")) == ["You chose: Let go", "You chose: Go on"]
    expect tab.has_text(css("#page-3"), "You have yet to choose.")

    tab.click("Download")
    text = tab.downloads()[0].text()
    expect text.contains("1. Ferry\nby ann\n\nThe text of Ferry.\n\n> Let go\n\nAfter: Let go\n")
    expect text.ends_with("3. Grave\nby bo\n\nThe text of Grave.\n")

    empty = joined("sam").open_tab("/book")
    expect empty.is_visible("Each page that you read will be bound here.")
  })
}

test "an ending closes her book, and no page or email follows it" with scenarios, test_tabs {
  play(() => {
    ann = author("ann")
    _ = crossing(ann)
    (rae, since) = (reader("rae"), scenarios.checkpoint())
    rae.send(Server.alerts.set_on(true))
    tab = rae.open_tab("/")
    expect tab.texts(css(".option")) == ["Swim", "Row", "Stay"]
    expect not tab.received_text().contains("is_ending")

    choose_by_form(tab, "Swim")
    _ = published(ann, written("Anywhere"))
    rae.send(Server.reading.turn_page(1))
    wait(1m)
    expect tab.texts(css(".recap :is(p, h2)")) == ["You chose: Swim", "After: Swim", "The End"]
    expect tab.texts(css(".so-far li")) == ["You drowned"] and tab.count(css(".pause")) == 0
    expect stage(rae) is :finished and titles(rae) == ["Ferry"]
    expect since.outgoing_calls("MAIL rae@example.com").is_empty()

    tab.click("Your book")
    expect tab.texts(css("#page-1 > :last-child")) == ["The End"]
    expect tab.is_visible("1 page, by 1 author") and not tab.is_visible("Go on with your story")
    tab.click("Download")
    expect tab.downloads()[0].text().ends_with("> Swim\n\nAfter: Swim\n\n\nThe End\n")
  })
}
