import test_tabs { css }
import server/scenarios
import ./account { signed_in }
import ./facts { add_fact }
import ./main { play }
import ./publishing { published, seen }
import ./reading { crossing, read_on, reader, small_world, swim }
import ./scenes { author, choice, rewrite, written }

test "scenes are listed in order, with their conditions and books" with scenarios, test_tabs {
  play(() => {
    (ann, bo) = (author("ann"), author("bo"))
    _ = bo.send(Server.scenes.add(written("Attic")))
    world = small_world(ann)
    for name in ["rae", "sam"] { read_on(reader(name), [0]) }
    _ = reader("tam")
    ann.send(Server.publishing.withdraw(seen(ann, world.wake)))

    tab = bo.open_tab("/studio/scenes")
    expect tab.texts(css("tbody td")).chunks(6).map(row => row.join("|")) == [
      "Ferry|1|Published|ann|Any story|3",
      "Supper|2|Published|ann|not Mara is dead|0",
      "Wake|3|Withdrawn|ann|Mara is dead|2",
      "Attic||Draft|bo|Any story|0",
    ]
  })
}

test "an empty world offers the sample, but only to an editor" with scenarios, test_tabs {
  play(() => {
    expect not author("ann").open_tab("/studio/scenes").is_visible("Load a sample world")
    tab = signed_in("admin").open_tab("/studio/scenes")
    tab.click("Load a sample world")
    expect tab.count(css("tbody tr")) == 7
  })
}

test "a scene shows how many made each choice, even once they've moved" with scenarios, test_tabs {
  play(() => {
    ann = author("ann")
    world = small_world(ann)
    for name in ["rae", "sam"] { read_on(reader(name), [0]) }
    var swapped = ann.send(Server.scenes.to_edit(world.ferry))
    swapped.script.choices.reverse()
    rewrite(ann, world.ferry, swapped)
    read_on(reader("tam"), [0])
    _ = reader("uma")

    tab = ann.open_tab("/studio/scenes/{world.ferry}")
    expect tab.texts(css(".choice h3")) == ["Hold on", "Let go"]
    expect tab.texts(css(".picks")) == ["1 book", "2 books"]
    expect tab.texts(css(".choice .badge")) == ["Mara is dead"]
    expect tab.is_visible("It's in 4 books.")
  })
}

test "a scene shows which way each fact is tested and changed" with scenarios, test_tabs {
  play(() => {
    ann = author("ann")
    (dead, lamp) = (add_fact(ann, "Mara is dead"), add_fact(ann, "The lamp is lit"))
    id = published(ann, written("Night", [lamp], [dead], [choice("Let go", [dead], [lamp])]))
    tab = ann.open_tab("/studio/scenes/{id}")
    expect tab.texts(css(".panel > .facts li")) == ["The lamp is lit", "not Mara is dead"]
    expect tab.texts(css(".choice .badge")) == ["Mara is dead", "not The lamp is lit"]
  })
}

test "an author is warned of a fact that nothing else makes true" with scenarios, test_tabs {
  play(() => {
    ann = author("ann")
    (world, rung) = (small_world(ann), add_fact(ann, "The bell has rung"))
    ringing = [choice("Ring", [rung])]
    _ = ann.send(Server.scenes.add(written("Tower", choices: ringing)))
    id = published(ann, written("Echo", needs: [world.dead, rung], choices: ringing))
    expect ann.open_tab("/studio/scenes/{id}").texts(css(".alert .badge")) == ["The bell has rung"]
  })
}

test "new readers can't reach a scene that needs what only an ending gives"
    with scenarios, test_tabs {
  play(() => {
    ann = author("ann")
    world = crossing(ann)
    read_on(reader("rae"), [swim])
    id = published(ann, written("Wake", needs: [world.drowned, world.across]))
    tab = ann.open_tab("/studio/scenes/{id}")
    expect tab.has_text(css(".alert"), "New readers can't reach it yet.")
    expect tab.texts(css(".alert .badge")) == ["You drowned"]
  })
}

test "its author publishes, withdraws and deletes, and others only read" with scenarios, test_tabs {
  play(() => {
    ann = author("ann")
    ids = ["Ferry", "Attic"].map(title => ann.send(Server.scenes.add(written(title))))
    onlooker = author("bo").open_tab("/studio/scenes/{ids[0]}")
    expect onlooker.is_visible("The text of Ferry.") and not onlooker.is_visible("Publish")

    tab = ann.open_tab("/studio/scenes/{ids[0]}")
    for (button, answer, status) in [
      ("Publish", "Publish it", "Published"),
      ("Withdraw", "Withdraw it", "Withdrawn"),
      ("Publish again", "Publish it", "Published"),
    ] {
      tab.click(button)
      tab.click(answer)
      expect tab.texts(css("hgroup .status")) == [status]
    }

    tab.visit("/studio/scenes/{ids[1]}")
    tab.click("Delete")
    tab.click("Delete it")
    expect tab.address() == "/studio/scenes" and tab.texts(css(".row-link")) == ["Ferry"]
  })
}
