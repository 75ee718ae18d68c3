import test_tabs { css }
import server/scenarios
import ./account { signed_in }
import ./main { play }
import ./publishing { seen }
import ./reading { read_on, reader, small_world }
import ./scenes { author, written }

test "scenes are listed in order, with their conditions and readers" with scenarios, test_tabs {
  play(() => {
    (ann, bo) = (author("ann"), author("bo"))
    _ = bo.send(Server.scenes.add(written("Attic")))
    world = small_world(ann)
    for name in ["rae", "sam"] { read_on(reader(name), [0]) }
    _ = reader("tam")
    ann.send(Server.publishing.withdraw(seen(ann, world.wake)))

    tab = bo.open_tab("/studio/scenes")
    expect tab.texts(css("tbody td")).chunks(6).map(row => row.join("|")) == [
      "Ferry|1|Published|ann|Any story|3",
      "Supper|2|Published|ann|not Mara is dead|0",
      "Wake|3|Withdrawn|ann|Mara is dead|2",
      "Attic||Draft|bo|Any story|0",
    ]
  })
}

test "an empty world offers the sample, but only to an editor" with scenarios, test_tabs {
  play(() => {
    expect not author("ann").open_tab("/studio/scenes").is_visible("Load a sample world")
    tab = signed_in("admin").open_tab("/studio/scenes")
    tab.click("Load a sample world")
    expect tab.count(css("tbody tr")) == 7
  })
}
