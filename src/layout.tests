// These need a real browser, since the simulated one has no layout.
import calls { Edit }
import test_tabs { BrowserTab, css }
import server/scenarios
import ./account { signed_in }
import ./facts { add_fact }
import ./main { play }
import ./publishing { published }
import ./reading { crossing, read_on, reader, row, swim }
import ./scenes { author, choice, written }
import ./serial { TitlePage }
import ./shelf { reader_of_books }

// The page can't be scrolled sideways, and nothing spills out of a box that holds people's words.
// A table's icon buttons are meant to hang over the edge of their cells.
fn is_all_inside(tab: BrowserTab) -> Bool {
  cells = ":has(> table), td:not(:has(button.icon))"
  not tab.overflows_horizontally(
    css("html, .panel, .paper, .badge, .chip, .option, .volume, dialog, {cells}")
  )
}

test "the longest title, choice, name and fact wrap on every screen" with scenarios, test_tabs {
  set_time_limit(5m)
  width = each(390, 1_280)
  play(() => {
    editor = signed_in("admin")
    _ = editor.send(
      Server.account.rename(Edit.of(editor.send(Server.account.me()).name, "N".repeat(100)))
    )
    named = TitlePage { title: "T".repeat(80), introduction: "I".repeat(200) }
    _ = editor.send(Server.serial.update(Edit.of(editor.send(Server.serial.title_page()), named)))
    (held, other) = (add_fact(editor, "F".repeat(120)), add_fact(editor, "G".repeat(120)))
    ways = [choice("C".repeat(200), [held], [other])]
    id = published(editor, written("S".repeat(120), rules_out: [other], choices: ways))
    _ = published(editor, written("R".repeat(120), needs: [held], choices: ways))
    _ = published(editor, written("U".repeat(120), needs: [other]))
    draft = editor.send(Server.scenes.add(written("D".repeat(120), choices: ways)))
    read_on(reader("rae"), [0, 0])
    editor.send(Server.reading.turn_page(1))
    read_on(editor, [0, 0])
    _ = editor.send(Server.shelf.begin_book())
    read_on(editor, [0])

    addresses: List<Text> = [
      "/",
      "/book",
      "/shelf",
      "/read/1",
      "/account",
      "/people",
      "/studio",
      "/studio/facts",
      "/studio/serial",
      "/studio/rehearsal?picks=0",
      "/studio/scenes",
      "/studio/scenes/new?needs={held}",
      "/studio/scenes/{id}",
      "/studio/scenes/{id}/edit",
      "/studio/scenes/{id}/history",
      "/studio/scenes/{draft}",
    ]

    tab = editor.open_tab("/")
    tab.resize(width, 800)
    var spilling = List<Text>()
    tab.click("What happens")
    if not is_all_inside(tab) { spilling.push("a reminder") }
    for address in addresses {
      tab.visit(address)
      if not is_all_inside(tab) { spilling.push(address) }
    }

    tab.click("Publish")
    if not is_all_inside(tab) { spilling.push("a dialog") }
    expect spilling == []
  })
}

test "a finished book is printed by itself, and closes with its end" with scenarios, test_tabs {
  set_time_limit(2m)
  play(() => {
    _ = crossing(author("ann"))
    tab = reader_of_books("rae", [swim, row]).open_tab("/book/1")
    tab.set_printing(true)
    expect tab.is_visible("The End") and tab.texts(css(".cover p"))[0] == "Book 1"
    expect not tab.is_visible("Your shelf") and not tab.is_visible("Begin another book")
  })
}

test "a page that awaits her choice is printed without its marks" with scenarios, test_tabs {
  set_time_limit(2m)
  play(() => {
    _ = crossing(author("ann"))
    rae = reader_of_books("rae", [swim])
    tab = rae.open_tab("/read/{rae.send(Server.shelf.begin_book())}")
    tab.click("What happens")
    parts = ["You chose this in Book 1", "What happens", "After: Swim", "The End"]
    expect parts.all(part => tab.is_visible(part))
    tab.set_printing(true)
    expect tab.is_visible("The text of Ferry.") and not parts.any(part => tab.is_visible(part))
  })
}
