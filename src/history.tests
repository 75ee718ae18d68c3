import test_tabs { css }
import server/scenarios
import ./account { signed_in }
import ./main { play }
import ./publishing { published }
import ./reading { reader }
import ./scenes { author, rewrite, written }

test "authors see what each version changed, and how many have it" with scenarios, test_tabs {
  play(() => {
    ann = author("ann")
    id = published(ann, written("Ferry"))
    for name in ["rae", "sam"] { _ = reader(name) }
    var edited = written("Ferry")
    edited.script.body = "The tale of Ferry."
    for _ in 0..2 { rewrite(signed_in("admin"), id, edited) }
    tam = reader("tam")

    tab = ann.open_tab("/studio/scenes/{id}")
    tab.click("2 versions")
    expect tab.texts(css(".readers")) == ["1 reader", "2 readers"]
    expect tab.texts(css("aside small")) == ["The Editor, now", "ann, now"]
    expect tab.texts(css("del")) == ["text"] and tab.texts(css("ins")) == ["tale"]
    tab.click("Version 1")
    expect tab.has_text(css(".changes"), "The text of Ferry.") and tab.count(css("ins")) == 0

    expect ann.send(Server.history.of_scene(id, 3)) fails e and e.kind is :not_found
    expect tam.send(Server.reading.book())[0].byline == "ann"
  })
}
