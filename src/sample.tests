import calls { Edit }
import server/scenarios
import ./account { signed_in }
import ./main { play }
import ./reading { read_on, reader, stage, titles }
import ./scenes { author }
import ./serial { TitlePage }

test "an editor loads the sample once, and its choices lead different ways" with scenarios {
  play(() => {
    editor = signed_in("admin")
    expect author("ann").send(Server.sample.load()) fails e and e.kind is :forbidden
    editor.send(Server.sample.load())
    expect editor.send(Server.sample.load()) fails e and e.message.contains("an empty world")

    expect editor.send(Server.serial.title_page())
      == TitlePage { title: "Low Water", introduction: sample_world.introduction }

    (rae, sam) = (reader("rae"), reader("sam"))
    read_on(rae, [0, 0, 1, 1])
    expect titles(rae)[2..] == ["Supper at the Lock House", "The Tower at St. Anne's"]
    expect stage(rae) is :waiting

    // Sam lets Mara drown, and then calls her back, so an early scene comes to fit him.
    read_on(sam, [1, 1, 0, 0, 0])
    expect titles(sam)[4..] == ["Who Answers the Bell", "Supper at the Lock House"]
  })
}

test "the sample doesn't rename a serial that has been named" with scenarios {
  play(() => {
    (editor, named) = (signed_in("admin"), TitlePage { title: "Ours", introduction: "" })
    _ = editor.send(Server.serial.update(Edit.of(editor.send(Server.serial.title_page()), named)))
    editor.send(Server.sample.load())
    expect editor.send(Server.serial.title_page()) == named
  })
}

test "the sample doesn't replace an introduction that an editor has written" with scenarios {
  play(() => {
    editor = signed_in("admin")
    untitled = editor.send(Server.serial.title_page())
    introduced = TitlePage { ..untitled, introduction: "We haven't agreed on a name yet." }
    _ = editor.send(Server.serial.update(Edit.of(untitled, introduced)))
    editor.send(Server.sample.load())
    expect editor.send(Server.serial.title_page()) == TitlePage { ..introduced, title: "Low Water" }
  })
}
