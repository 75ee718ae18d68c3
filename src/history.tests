import test_tabs { css }
import server/scenarios
import ./account { signed_in }
import ./main { play }
import ./publishing { published }
import ./reading { crossing, read_on, reader, row, stage, swim }
import ./scenes { author, rewrite, written }

test "authors see what each version changed, and how many have it" with scenarios, test_tabs {
  play(() => {
    ann = author("ann")
    id = published(ann, written("Ferry"))
    for name in ["rae", "sam"] { _ = reader(name) }
    var edited = written("Ferry")
    edited.script.body = "The tale of Ferry."
    for _ in 0..2 { rewrite(signed_in("admin"), id, edited) }
    tam = reader("tam")

    tab = ann.open_tab("/studio/scenes/{id}")
    tab.click("2 versions")
    expect tab.texts(css(".books")) == ["1 book", "2 books"]
    expect tab.texts(css("aside small")) == ["The Editor, now", "ann, now"]
    expect tab.texts(css("del")) == ["text"] and tab.texts(css("ins")) == ["tale"]
    tab.click("Version 1")
    expect tab.has_text(css(".changes"), "The text of Ferry.") and tab.count(css("ins")) == 0

    expect ann.send(Server.history.of_scene(id, 3)) fails e and e.kind is :not_found
    expect tam.send(Server.reading.book()).pages[0].byline == "ann"
  })
}

test "an ending is marked by its author, and fixed on a page once that's given"
    with scenarios, test_tabs {
  play(() => {
    ann = author("ann")
    (world, rae, sam) = (crossing(ann), reader("rae"), reader("sam"))
    read_on(sam, [row])
    tab = ann.open_tab("/studio/scenes/{world.ferry}")
    expect tab.texts(css(".choice:has(.ending) h3")) == ["Swim"]
    tab.click("Edit")
    for number in [1, 2] { tab.click("Choice {number}: This ends the story") }
    tab.click("Save")
    expect tab.texts(css(".choice:has(.ending) h3")) == ["Row"]

    tab.click("2 versions")
    expect tab.texts(css("del")) == ["This ends the story"]
    expect tab.texts(css("ins")) == ["This ends the story"]

    expect stage(sam) is :waiting
    read_on(rae, [swim])
    expect stage(rae) is :finished
  })
}
