import test_tabs
import server/rules as server_rules
import server/saved_state
import server/scenarios { Checkpoint, checkpoint, last_as_reply, wait }
import ./account { signed_in }
import ./facts { add_fact }
import ./main { play, play_beside }
import ./people { invited }
import ./publishing { published, seen }
import ./reading { crossing, read_on, reader, row, small_world, stage, stay, swim }
import ./scenes { author, rewrite, written }
import ./shelf { reader_of_books }

pub fn mails_to(name: Str, since: Checkpoint) -> Int {
  wait(1m)
  since.outgoing_calls("MAIL {name}@example.com").size
}

test "a reader who asks gets one email when her wait is over" with scenarios, test_tabs {
  play(() => {
    ann = author("ann")
    (world, rae, sam) = (small_world(ann), reader("rae"), reader("sam"))
    read_on(rae, [0, 0])
    read_on(sam, [0, 0])
    rae.open_tab("/").click("Email me when my story can go on")

    since = checkpoint()
    id = published(ann, written("Breakfast", rules_out: [world.dead]))
    expect mails_to("rae", since) == 0

    // An edit can end a wait too, and a second scene doesn't bring a second email.
    rewrite(ann, id, written("Breakfast"))
    expect mails_to("rae", since) == 1
    _ = published(ann, written("Grave"))
    expect mails_to("rae", since) == 1 and mails_to("sam", since) == 0
    mail = last_as_reply(since.outgoing_calls("MAIL rae@example.com"))
    expect mail.body.contains("https://app.example")

    rae.send(Server.reading.turn_page(1))
    read_on(rae, [0, 0])
    _ = published(ann, written("Spring"))
    expect mails_to("rae", since) == 2
  })
}

// The lines of her latest email that name a book.
fn books_named(name: Str, since: Checkpoint) -> List<Text> {
  body = last_as_reply(since.outgoing_calls("MAIL {name}@example.com")).body
  body.lines().filter(line => line.starts_with("Book ")).map(line => Text(line.trim()))
}

test "one email names each book whose wait a change has ended" with scenarios {
  play(() => {
    ann = author("ann")
    world = crossing(ann)
    (rae, sam) = (reader_of_books("rae", [row, row, stay]), reader_of_books("sam", [swim, row]))
    for someone in [rae, sam] { someone.send(Server.alerts.set_on(true)) }
    since = checkpoint()
    _ = published(ann, written("Shore", needs: [world.across]))
    expect mails_to("rae", since) == 1 and mails_to("sam", since) == 1
    expect books_named("rae", since)
      == ["Book 1: https://app.example/read/1", "Book 2: https://app.example/read/2"]
    expect books_named("sam", since) == ["Book 2: https://app.example/read/2"]

    // Her first two books have a page to read already, and his first is finished.
    _ = published(ann, written("Anywhere"))
    expect mails_to("rae", since) == 2 and mails_to("sam", since) == 1
    expect books_named("rae", since) == ["Book 3: https://app.example/read/3"]
  })
}

// Queues a mail as the release before books did.
fn earlier_release(reader_id: Str) -> u8 {
  {
    with saved_state.Store = database.open(state.store_options) {
      database.change(server_rules.no_caller(), (_, tx) => {
        AlertMails {}.add(edit tx, "readers", Text(reader_id))
      })
    }
  } catch e {
    panic("the earlier release couldn't save: {e}")
  }

  0
}

test "an email that was queued before there were books is sent, for Book 1" with scenarios {
  play_beside(earlier_release, () => {
    (rae, id) = invited("rae")
    rae.send(Server.alerts.set_on(true))
    since = checkpoint()
    scenarios.kill()
    expect scenarios.run_command("", program: id).exit_code == 0
    scenarios.start([])
    expect mails_to("rae", since) == 1
    expect books_named("rae", since) == ["Book 1: https://app.example/read/1"]
  })
}

test "she's emailed again if the scene was withdrawn before she came back" with scenarios {
  play(() => {
    (ann, rae, since) = (author("ann"), reader("rae"), checkpoint())
    rae.send(Server.alerts.set_on(true))
    id = published(ann, written("Ferry"))
    expect mails_to("rae", since) == 1

    ann.send(Server.publishing.withdraw(seen(ann, id)))
    expect stage(rae) is :waiting
    _ = published(ann, written("Raft"))
    expect mails_to("rae", since) == 2
  })
}

test "turning her emails off and on doesn't bring a second for the same wait" with scenarios {
  play(() => {
    (ann, rae, since) = (author("ann"), reader("rae"), checkpoint())
    rae.send(Server.alerts.set_on(true))
    _ = published(ann, written("Ferry"))
    expect mails_to("rae", since) == 1

    for is_on in [false, true] { rae.send(Server.alerts.set_on(is_on)) }
    _ = published(ann, written("Wake"))
    expect mails_to("rae", since) == 1
  })
}

// A step's Bool picks one of two scenes, apart from the switch's.
type Step = publish(Bool) | withdraw(Bool) | set_fits(Bool, Bool) | set_on(Bool) | go_on
type Steps = List<Step> where it.size <= 10

test "she gets one email each time that a wait ends with her switch on, and no others" (
  steps: Steps,
) with scenarios {
  set_time_limit(5m)
  play(() => {
    (ann, rae, since) = (author("ann"), reader("rae"), checkpoint())
    never_true = add_fact(ann, "Pigs fly")
    ids = ["Ferry", "Wake"].map(title => ann.send(Server.scenes.add(written(title))))
    var is_on = false, due = 0
    for step in [Step.set_on(true), :publish(false)] + steps {
      was_waiting = stage(rae) is :waiting
      match step {
        :publish(which) => ann.send(Server.publishing.publish(seen(ann, ids[Int(which)])))
        :withdraw(which) =>
          _ = ann.post_call(Server.publishing.withdraw(seen(ann, ids[Int(which)])))
        :set_fits(which, fits) => rewrite(
          ann,
          ids[Int(which)],
          written("Raft", needs: if fits { [] } else { [never_true] }),
        )
        :set_on(wanted) => {
          rae.send(Server.alerts.set_on(wanted))
          is_on = wanted
        }
        :go_on => if stage(rae) is :choosing {
          read_on(rae, [0])
        } else {
          rae.send(Server.reading.turn_page(1))
        }
      }

      if is_on and was_waiting and stage(rae) is :ready { due += 1 }
      expect mails_to("rae", since) == due
    }
  })
}

test "nobody is emailed who has a page open, has opted out or is disabled"
    with scenarios, test_tabs {
  play(() => {
    ann = author("ann")
    _ = published(ann, written("Ferry"))
    (rae, sam, (tam, tam_id)) = (reader("rae"), reader("sam"), invited("tam"))
    tam.send(Server.reading.turn_page(1))
    for someone in [copy rae, copy sam, copy tam] { someone.send(Server.alerts.set_on(true)) }
    read_on(sam, [0])
    read_on(tam, [0])
    sam.open_tab("/account").click("Email me when my story can go on")
    signed_in("admin").send(Server.people.set_disabled(tam_id, true))

    since = checkpoint()
    _ = published(ann, written("Wake"))
    for name in ["rae", "sam", "tam"] { expect mails_to(name, since) == 0 }
  })
}
