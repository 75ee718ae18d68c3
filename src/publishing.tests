import tasks
import server/scenarios { TestClient, kill, start }
import ./account { joined, signed_in }
import ./catalog
import ./main { play }
import ./manuscript { Manuscript }
import ./scenes { author, rewrite, written }

pub fn seen(writer: TestClient, id: SceneId) -> Seen<Standing> {
  Seen.of(writer.send(Server.catalog.details(id)).standing)
}

pub fn published(writer: TestClient, new: Manuscript) -> SceneId {
  id = writer.send(Server.scenes.add(new))
  writer.send(Server.publishing.publish(seen(writer, id)))
  id
}

fn place_of(writer: TestClient, id: SceneId) -> Int? {
  writer.send(Server.catalog.details(id)).place
}

test "a scene's place comes from when it was first published, and lasts" with scenarios {
  play(() => {
    ann = author("ann")
    written_first = ann.send(Server.scenes.add(written("Slow")))
    published_first = published(ann, written("Quick"))
    kill()
    start([])
    ann.send(Server.publishing.publish(seen(ann, written_first)))

    rewrite(ann, published_first, written("Quicker"))
    ann.send(Server.publishing.withdraw(seen(ann, published_first)))
    ann.send(Server.publishing.publish(seen(ann, published_first)))
    expect (place_of(ann, published_first), place_of(ann, written_first)) == (some(1), some(2))
  })
}

test "scenes that are published at the same moment each get a place of their own" with scenarios {
  play(() => {
    writers = ["ann", "bo", "cy"].map(name => author(name))
    ids = writers.map(writer => writer.send(Server.scenes.add(written("Ferry"))))
    publishing = ids.map(id => Server.publishing.publish(seen(writers[0], id)))
    simulate(only: [], () => {
      _ = tasks.map_index(3, i => writers[i].post_call(publishing[i]))
      expect ids.filter_map(id => place_of(writers[0], id)).sorted() == [1, 2, 3]
    })
  })
}

test "an unfinished scene can't be published, nor a published one made unfinished" with scenarios {
  play(() => {
    ann = author("ann")
    var blank = written("Blank")
    blank.script.body = " \n"
    live_id = published(ann, written("Ferry"))
    for (unfinished, reason) in [(blank, "some text"), (written("A", choices: []), "one choice")] {
      expect published(ann, unfinished) fails e and e.message.contains(reason)
      expect rewrite(ann, live_id, unfinished) fails e and e.message.contains(reason)
    }
  })
}

test "a draft can be deleted, but not a scene that has ever been published" with scenarios {
  play(() => {
    ann = author("ann")
    (draft, ferry) =
      (ann.send(Server.scenes.add(written("Draft"))), published(ann, written("Ferry")))
    rewrite(ann, draft, written("Second draft"))
    expect ann.send(Server.publishing.withdraw(seen(ann, draft))) fails e and e.kind is :invalid
    ann.send(Server.publishing.delete_draft(seen(ann, draft)))
    expect seen(ann, draft) fails e and e.kind is :not_found

    ann.send(Server.publishing.withdraw(seen(ann, ferry)))
    expect ann.send(Server.publishing.delete_draft(seen(ann, ferry))) fails e
      and e.message.contains("can only be withdrawn")
  })
}

test "nobody decides on another's scene, or on one that has changed unseen" with scenarios {
  play(() => {
    (ann, editor) = (author("ann"), signed_in("admin"))
    id = ann.send(Server.scenes.add(written("Ferry")))
    as_it_was = seen(editor, id)
    rewrite(ann, id, written("Raft"))
    outsiders = [author("bo"), joined("rae")]
    for call in [
      Server.publishing.publish(as_it_was),
      Server.publishing.withdraw(as_it_was),
      Server.publishing.delete_draft(as_it_was),
    ] {
      expect editor.send(call) fails e and e.code == "changed_elsewhere"
      for outsider in outsiders { expect outsider.send(call) fails e and e.kind is :forbidden }
    }
  })
}
