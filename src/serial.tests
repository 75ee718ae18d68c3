import test_tabs { css, open_tab }
import server/scenarios
import ./account { signed_in }
import ./main { play }
import ./scenes { author }

test "an editor names the serial, and a visitor sees that" with scenarios, test_tabs {
  play(() => {
    tab = signed_in("admin").open_tab("/studio/serial")
    tab.type("Title", "Low Water")
    tab.type("Introduction", "A town comes back.")
    tab.click("Save")

    visitor = open_tab("/", browser: "visitor")
    expect visitor.texts(css("h1")) == ["Low Water"] and visitor.is_visible("A town comes back.")
  })
}

test "an author can't rename the serial" with scenarios {
  play(() => {
    ann = author("ann")
    saved = ann.send(Server.serial.title_page())
    renaming = Server.serial.update(Edit.of(saved, TitlePage { ..saved, title: "Mine" }))
    expect ann.send(renaming) fails e and e.message == "Only an editor can do that."
  })
}
