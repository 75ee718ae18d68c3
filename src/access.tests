import calls { Edit, ExportCall, Seen }
import server/access_test { Customer }
import server/scenarios { Reply, TestClient, anonymous }
import server/two_worlds
import ./account { joined, signed_in }
import ./facts { add_fact }
import ./main { play }
import ./people { invited }
import ./publishing { Standing, published, seen }
import ./reading { crossing, read_on, reader, row, small_world, stage, stay, swim }
import ./scenes { author, choice, rewrite, written }
import ./sample
import ./catalog
import ./shelf

// This fails if a user can see or change what's another's, or use what's only for authors. It finds
// each export by itself, so list here only what the app is meant to share.
test "each route keeps users apart" with scenarios {
  set_time_limit(5m)
  access_test.run(play, set_up_users, [
    :shared("/_calls/account/join"),
    :shared("/_calls/reset/*"), :shared("/_calls/serial/title_page"),
  ])
}

// The test above lets a `:shared` route send anything. This one plays a scene twice, changing only
// a secret, and fails if any route then sends an outsider something different.
test "only editors can tell what a member's email address is" with scenarios {
  set_time_limit(5m)
  two_worlds.run(play, worlds => {
    (admin, (bo, _)) = (signed_in("admin"), invited("bo", :author))
    admin.send(Server.sample.load())
    id = published(bo, written("Ferry"))
    _ = worlds.secretly_either(
      owner: admin,
      outsiders: [bo, anonymous()],
      () => admin.post_call(Server.people.invite("Ann", "ann@example.com", :reader)),
      () => admin.post_call(Server.people.invite("Ann", "amy@example.com", :reader)),
    )

    bo.send(Server.reading.turn_page(1))
    read_on(bo, [0])
    bo.send(Server.publishing.withdraw(seen(bo, id)))
    begin_another(bo)
  })
}

test "one reader can't tell what another has chosen" with scenarios {
  set_time_limit(5m)
  two_worlds.run(play, worlds => {
    _ = small_world(author("ann"))
    (rae, sam) = (reader("rae"), reader("sam"))
    _ = worlds.secretly_either(
      owner: rae,
      outsiders: [sam, anonymous()],
      () => rae.post_call(Server.reading.choose(1, 1, 0)),
      () => rae.post_call(Server.reading.choose(1, 1, 1)),
    )

    read_on(sam, [0])
    begin_another(sam)
  })
}

// The tests can't find a moment when that's allowed, so this reads on until there is one.
fn begin_another(outsider: TestClient) {
  while stage(outsider) is :choosing { read_on(outsider, [0]) }
  _ = outsider.send(Server.shelf.begin_book())
}

// In both worlds one reader lets go and the other holds on. The secret is who did which.
test "not even an editor can tell which reader is in which situation" with scenarios {
  set_time_limit(5m)
  two_worlds.run(play, worlds => {
    // The sample is loaded so that the test tries that too, and withdrawn so that both readers
    // wait.
    (ann, admin) = (author("ann"), signed_in("admin"))
    admin.send(Server.sample.load())
    for listed in admin.send(Server.catalog.list()) {
      admin.send(Server.publishing.withdraw(seen(admin, listed.id)))
    }

    id = published(ann, written("Ferry", choices: [
      choice("Let go", [add_fact(ann, "Dead")]),
      choice("Hold"),
    ]))
    (rae, sam) = (reader("rae"), reader("sam"))
    _ = worlds.secretly_either(
      owner: rae,
      outsiders: [ann, admin],
      () => choose_apart(rae, sam),
      () => choose_apart(sam, rae),
    )

    for writer in [copy ann, copy admin] {
      writer.send(Server.publishing.withdraw(seen(writer, id)))
      writer.send(Server.publishing.publish(seen(writer, id)))
    }
  })
}

fn choose_apart(first: TestClient, second: TestClient) -> Reply {
  first.send(Server.reading.choose(1, 1, 0))
  second.post_call(Server.reading.choose(1, 1, 1))
}

// The same four books are begun in both worlds, at the same moments. The secret is who has which.
test "not even an editor can tell which books share a reader" with scenarios {
  set_time_limit(5m)
  two_worlds.run(play, worlds => {
    (ann, admin) = (author("ann"), signed_in("admin"))
    admin.send(Server.sample.load())
    for listed in admin.send(Server.catalog.list()) {
      admin.send(Server.publishing.withdraw(seen(admin, listed.id)))
    }

    id = crossing(ann).ferry
    (rae, sam) = (reader("rae"), reader("sam"))
    read_on(rae, [row])
    read_on(sam, [swim])
    _ = worlds.secretly_either(
      owner: rae,
      outsiders: [ann, admin],
      () => begin_two(rae, sam),
      () => begin_two(sam, sam),
    )

    for writer in [copy ann, copy admin] {
      writer.send(Server.publishing.withdraw(seen(writer, id)))
      writer.send(Server.publishing.publish(seen(writer, id)))
      begin_another(writer)
    }
  })
}

fn begin_two(first: TestClient, second: TestClient) -> Reply {
  first.send(Server.reading.choose(first.send(Server.shelf.begin_book()), 1, stay))
  second.post_call(Server.reading.choose(second.send(Server.shelf.begin_book()), 1, row))
}

// The test can't make up a scene's standing, so this hands the outsider a real one.
fn try_to_withdraw(outsider: TestClient, standing: Seen<Standing>) {
  expect outsider.send(Server.publishing.withdraw(standing)) fails e and e.kind is :forbidden
}

test "a reader can't tell what another choice would have done" with scenarios {
  set_time_limit(5m)
  two_worlds.run(play, worlds => {
    ann = author("ann")
    dead = add_fact(ann, "Mara is dead")
    harmless = written("Ferry", choices: [choice("Row"), choice("Swim")])
    var deadly = copy harmless
    deadly.script.choices[1].outcome = "She drowns."
    deadly.script.choices[1].makes_true = [dead]
    deadly.script.choices[1].is_ending = true
    (id, rae) = (published(ann, written("Quay")), joined("rae"))
    _ = worlds.secretly_either(
      owner: ann,
      outsiders: [rae],
      () => ann.post_call(Server.scenes.update(id, Edit.of(written("Quay"), harmless))),
      () => ann.post_call(Server.scenes.update(id, Edit.of(written("Quay"), deadly))),
    )

    rae.send(Server.reading.turn_page(1))
    _ = rae.send(Server.reading.bookmark())
    read_on(rae, [0])
    try_to_withdraw(rae, seen(ann, id))

    // She rows in all the books that she may have, or the test would begin one and swim in it.
    for _ in 0..2 {
      begin_another(rae)
      read_on(rae, [0])
    }
  })
}

// She has rowed in Book 1, so "Row" is marked in Book 2. The secret is what it would do there.
test "a reminder doesn't tell her what a choice has been changed to do" with scenarios {
  set_time_limit(5m)
  two_worlds.run(play, worlds => {
    ann = author("ann")
    was = written("Ferry", choices: [choice("Row"), choice("Stay")])
    var harmless = copy was, deadly = copy was
    harmless.script.choices[0].outcome = "She lands."
    deadly.script.choices[0].outcome = "She drowns."
    deadly.script.choices[0].is_ending = true
    (id, rae) = (published(ann, was), reader("rae"))
    read_on(rae, [0])
    _ = worlds.secretly_either(
      owner: ann,
      outsiders: [rae],
      () => ann.post_call(Server.scenes.update(id, Edit.of(was, harmless))),
      () => ann.post_call(Server.scenes.update(id, Edit.of(was, deadly))),
    )

    try_to_withdraw(rae, seen(ann, id))

    // She stays in all the books that she may have, or the test would row in one.
    for _ in 0..2 {
      begin_another(rae)
      expect rae.send(Server.reading.bookmark()).marks[0]?.books == [1]
      read_on(rae, [1])
    }
  })
}

test "a reader can't tell what a secret fact of her own story says" with scenarios {
  set_time_limit(5m)
  two_worlds.run(play, worlds => {
    ann = author("ann")
    id = add_fact(ann, "Somebody did it", is_secret: true)
    ferry = published(ann, written("Ferry", choices: [choice("Row", [id])]))
    rae = reader("rae")
    read_on(rae, [0])
    _ = worlds.secretly_either(
      owner: ann,
      outsiders: [rae],
      () => ann.post_call(name_culprit(id, "The ferryman did it")),
      () => ann.post_call(name_culprit(id, "The verger did it")),
    )

    try_to_withdraw(rae, seen(ann, ferry))
    begin_another(rae)
  })
}

fn name_culprit(id: Str, wording: Str) -> ExportCall<facts.Details> {
  vague = facts.Details { wording: "Somebody did it", is_secret: true }
  Server.facts.update(id, Edit.of(vague, facts.Details { wording, is_secret: true }))
}

// Both worlds have the same page and the same passage. Her choice makes one secret fact true in
// one of them, and makes another false in the other, among facts that she's shown.
test "a reader can't tell whether a secret fact holds for her" with scenarios {
  set_time_limit(5m)
  two_worlds.run(play, worlds => {
    ann = author("ann")
    [followed, cursed] =
      ["She is followed", "She is cursed"].map(it => add_fact(ann, it, is_secret: true)) else never
    [key, lamp, wet] =
      ["Has the key", "Has the lamp", "Is wet"].map(it => add_fact(ann, it)) else never
    _ = published(ann, written("Quay", choices: [choice("Board", [followed, key, lamp])]))
    id = published(ann, written("Ferry"))
    _ = published(ann, written("Shore"))
    ill_fated = written("Ferry", choices: [choice("Row", [cursed, wet])])
    lucky = written("Ferry", choices: [choice("Row", [wet], [followed])])
    rae = joined("rae")
    _ = worlds.secretly_either(
      owner: ann,
      outsiders: [rae],
      () => ann.post_call(Server.scenes.update(id, Edit.of(written("Ferry"), ill_fated))),
      () => ann.post_call(Server.scenes.update(id, Edit.of(written("Ferry"), lucky))),
    )

    rae.send(Server.reading.turn_page(1))
    read_on(rae, [0, 0])
    expect rae.send(Server.reading.bookmark()).so_far == ["Has the key", "Has the lamp", "Is wet"]
    try_to_withdraw(rae, seen(ann, id))
    begin_another(rae)
  })
}

// It would fit both of them. Rae is waiting, and Sam comes to wait after it has been written.
test "a reader can't tell that there's a draft" with scenarios {
  set_time_limit(5m)
  two_worlds.run(play, worlds => {
    ann = author("ann")
    (id, rae, sam) = (published(ann, written("Ferry")), reader("rae"), reader("sam"))
    read_on(rae, [0])
    _ = worlds.secretly(
      owner: ann,
      outsiders: [rae, sam, anonymous()],
      () => ann.post_call(Server.scenes.add(written("Grave"))),
    )

    rae.send(Server.reading.turn_page(1))
    expect sam.send(Server.reading.choose(1, 2, 0)) fails e and e.kind is :invalid
    read_on(sam, [0])
    for outsider in [rae, sam] {
      try_to_withdraw(outsider, seen(ann, id))
      begin_another(outsider)
    }
  })
}

// It doesn't fit Rae, who is waiting. It fits Sam, but he still has an earlier scene to read.
test "a reader can't tell that a scene which she hasn't reached is published" with scenarios {
  set_time_limit(5m)
  two_worlds.run(play, worlds => {
    ann = author("ann")
    (world, rae, sam) = (small_world(ann), reader("rae"), reader("sam"))
    _ = published(ann, written("Grave", needs: [world.dead]))
    read_on(rae, [1, 0])
    standing = seen(ann, ann.send(Server.scenes.add(written("Spring", needs: [world.dead]))))
    _ = worlds.secretly(
      owner: ann,
      outsiders: [rae, sam, anonymous()],
      () => ann.post_call(Server.publishing.publish(standing)),
    )

    rae.send(Server.reading.turn_page(1))
    read_on(sam, [0])
    for outsider in [rae, sam] { try_to_withdraw(outsider, standing) }
    begin_another(rae)
  })
}

// The ferry is in her book already, and the wake is on the path that she didn't take.
test "a reader can't tell that a scene was rewritten, behind her or off her path" with scenarios {
  set_time_limit(5m)
  is_behind_her = each(true, false)
  two_worlds.run(play, worlds => {
    ann = author("ann")
    (world, rae) = (small_world(ann), reader("rae"))
    read_on(rae, [1])
    id = if is_behind_her { world.ferry } else { world.wake }
    change = Edit.of(ann.send(Server.scenes.to_edit(id)), written("Storm", needs: [world.dead]))
    standing = seen(ann, id)
    _ = worlds.secretly(
      owner: ann,
      outsiders: [rae],
      () => ann.post_call(Server.scenes.update(id, change)),
    )

    read_on(rae, [0])
    _ = (rae.send(Server.reading.book()), rae.send(Server.reading.bookmark()))
    try_to_withdraw(rae, standing)

    // A new book would rightly open with the ferry as it now stands, or could take the other path.
    if is_behind_her { ann.send(Server.publishing.withdraw(seen(ann, id))) }
    begin_another(rae)
    if not is_behind_her { read_on(rae, [1]) }
  })
}

// This lists what a reader may use after `except`, so that a route that's added later is refused.
const only_for_authors = """
  /_calls/* except /_calls/account/* /_calls/reset/* /_calls/session /_calls/sign_out
  /_calls/alerts/* /_calls/reading/* /_calls/shelf/* /_calls/serial/title_page
  """

const only_for_editors =
  "/_calls/people/* /_calls/sample/load /_calls/serial/* except /_calls/serial/title_page"

// This is called for each of two users, on one server. If the test can't make an export work, it
// prints a line to add here, and a release waits for that.
fn set_up_users(name: Str) -> Customer {
  (user, signed_out, admin) = (joined(name), joined("old-{name}"), signed_in("admin"))
  expect signed_out.post("/_calls/sign_out", "").status() == 204
  ((writer, _), (leaver, leaver_id)) =
    (invited("author-{name}", :author), invited("left-{name}", :author))
  read_own_scenes(writer, user, name)
  Customer {
    people: [user],
    staff: [copy admin, copy writer],
    staff_only: [only_for_authors],
    refused: [(signed_out, "/_calls/account/me"), (writer, only_for_editors)],
    leavers: [(leaver, admin.new_call(Server.people.set_disabled(leaver_id, true)))],
  }
}

// Gives the user two books with her name on their pages, and withdraws those before the other user
// begins.
fn read_own_scenes(writer: TestClient, user: TestClient, name: Str) {
  choices = [choice("Left"), choice("Right")]
  ids = ["Quay", "Ferry"].map(
    place => published(writer, written("{place} of {name}", choices: choices))
  )
  rewrite(writer, ids[1], written("Raft of {name}", choices: choices))
  user.send(Server.reading.turn_page(1))
  begin_another(user)
  read_on(user, [0])
  for id in ids { writer.send(Server.publishing.withdraw(seen(writer, id))) }
}
