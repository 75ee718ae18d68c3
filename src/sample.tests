import calls { Edit }
import server/scenarios
import ./account { signed_in }
import ./main { play }
import ./reading { read_on, reader, stage, titles }
import ./scenes { author }
import ./serial { TitlePage }

test "an editor loads the sample once, and its choices lead different ways" with scenarios {
  play(() => {
    editor = signed_in("admin")
    expect author("ann").send(Server.sample.load()) fails e and e.kind is :forbidden
    editor.send(Server.sample.load())
    expect editor.send(Server.sample.load()) fails e and e.message.contains("an empty world")

    expect editor.send(Server.serial.title_page())
      == TitlePage { title: "Low Water", introduction: sample_world.introduction }

    rae = reader("rae")
    read_on(rae, [0, 0, 1, 1])
    expect titles(rae)[2..] == ["Supper at the Lock House", "The Tower at St. Anne's"]
    expect stage(rae) is :waiting

    // They let Mara drown, and then ring for her. Either answer is an ending, though opening the
    // door makes the supper fit.
    for answer, name in ["sam", "tam"] {
      mourner = reader(name)
      read_on(mourner, [0, 1, 0, 0, answer])
      expect titles(mourner)[4..] == ["Who Answers the Bell"] and stage(mourner) is :finished
    }
  })
}

test "the sample doesn't rename a serial that has been named" with scenarios {
  play(() => {
    (editor, named) = (signed_in("admin"), TitlePage { title: "Ours", introduction: "" })
    _ = editor.send(Server.serial.update(Edit.of(editor.send(Server.serial.title_page()), named)))
    editor.send(Server.sample.load())
    expect editor.send(Server.serial.title_page()) == named
  })
}

test "the sample doesn't replace an introduction that an editor has written" with scenarios {
  play(() => {
    editor = signed_in("admin")
    untitled = editor.send(Server.serial.title_page())
    introduced = TitlePage { ..untitled, introduction: "We haven't agreed on a name yet." }
    _ = editor.send(Server.serial.update(Edit.of(untitled, introduced)))
    editor.send(Server.sample.load())
    expect editor.send(Server.serial.title_page()) == TitlePage { ..introduced, title: "Low Water" }
  })
}
