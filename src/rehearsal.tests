import test_tabs { css }
import server/scenarios
import ./main { play }
import ./publishing { published }
import ./reading { crossing, small_world, stage }
import ./scenes { author, written }

test "an author tries both ways, and her own story isn't touched" with scenarios, test_tabs {
  play(() => {
    ann = author("ann")
    _ = small_world(ann)
    tab = ann.open_tab("/studio/rehearsal")
    tab.click("Let go")
    expect tab.texts(css(".current header > *")) == ["Page 2", "Wake", "by ann"]
    expect tab.texts(css(".holding .badge")) == ["Mara is dead"]
    tab.click("Go on")
    expect tab.is_visible("A reader would wait here")
    expect tab.texts(css("ol small")) == ["Let go", "Go on"]

    tab.click("Go back to Ferry")
    tab.click("Hold on")
    expect tab.texts(css(".current h2")) == ["Supper"] and tab.count(css(".holding .badge")) == 0
    expect stage(ann) is :not_begun
  })
}

test "drafts come after every published scene, and only if asked for" with scenarios, test_tabs {
  play(() => {
    ann = author("ann")
    _ = ann.send(Server.scenes.add(written("Attic")))
    _ = published(ann, written("Ferry"))
    tab = ann.open_tab("/studio/rehearsal?picks=0")
    expect tab.is_visible("A reader would wait here")
    tab.click("Include drafts")
    expect tab.texts(css(".current h2")) == ["Attic"] and tab.is_visible("Draft")
  })
}

test "a link with a choice that's no longer offered stops at that page" with scenarios, test_tabs {
  play(() => {
    ann = author("ann")
    _ = small_world(ann)
    tab = ann.open_tab("/studio/rehearsal?picks=150")
    expect tab.texts(css(".current h2")) == ["Supper"]
    tab.click("Go on")
    expect tab.address() == "/studio/rehearsal?picks=10"
  })
}

test "a rehearsal marks an ending, and stops there" with scenarios, test_tabs {
  play(() => {
    ann = author("ann")
    _ = crossing(ann)
    if each(false, true) { _ = published(ann, written("Anywhere")) }
    tab = ann.open_tab("/studio/rehearsal")
    expect tab.texts(css(".offer:has(.ending) > *"))
      == ["Swim", "You drowned", "This ends the story"]
    tab.click("Swim")
    expect tab.texts(css(".recap :is(p, h2)")) == ["You chose: Swim", "After: Swim", "The End"]
    expect tab.texts(css(".holding .badge")) == ["You drowned"]
    expect not tab.is_visible("Write her scene") and tab.count(css(".current")) == 0

    tab.visit("/studio/rehearsal?picks=00")
    expect tab.is_visible("The End") and tab.texts(css("ol small")) == ["Swim"]
  })
}
