// The studio in worlds with thousands of books. Reading them all would take a scene too long, so
// another release saves them as they would stand.
import random
import test_server
import test_tabs { BrowserTab, css }
import server/private_rows { Private }
import server/rules as server_rules
import server/saved_state
import server/scenarios { becomes_true }
import server/store
import ./alerts { mails_to }
import ./account { signed_in }
import ./conditions { Conditions, FactId, FactIds }
import ./main { play, play_beside }
import ./publishing { published }
import ./reading { read_on, reader, small_world }
import ./scenes { author, written }
import ./scene { Choice, Scene, SceneId, Script, Version }
import ./state { Alert, Fact }
import ./story { Story }

// It has the same tables, and none of the rules.
type Unruled {
  facts: store.Table<FactId, Fact> = store.Table(),
  scenes: store.Table<SceneId, Scene> = store.Table(),
  versions: store.Table<(SceneId, Int), Version> = store.Table(),
  last_place: Int = 0,
  alerts: store.Table<Text, Alert> = store.Table(),
  stories: store.Table<(Text, Int), Private<Story>> = store.Table(),
}

Unruled is store.Tables { stories as store.key_version(2, by: first_book_of) }

fn first_book_of(reader_id: Text) -> (Text, Int)? { (reader_id, 1) }

Unruled is saved_state.Stored {
  fn rules(_before: Unruled, _after: Unruled, edit _tx: saved_state.Tx) {}
}

// Each has ten scenes with no conditions, and each choice makes 50 of its scene's own facts true.
// Its `near_misses` are further scenes, each of which a book fails by just its last condition.
table World   | readers: Int | books_each: Int | choices: Int | near_misses: Int {
  finished    | 50           | 160             | 1            | 0
  waiting     | 800          | 3               | 6            | 0
  many_scenes | 1_500        | 3               | 1            | 3_000
}

// It's as long as the server's own ids.
fn id_of(number: Int) -> Text { number.zero_pad(32) }

fn World.choices_in(self, scene: Int) -> List<Choice> {
  List.filled_by(@choices, id => Choice {
    id,
    label: "Way {id}",
    makes_true: FactIds.of(List.filled_by(50, i => id_of(100 * scene + id + i))) else never,
    is_ending: self is :finished and scene == 10,
  })
}

fn World.write_scenes(self, edit db: Unruled) {
  for scene in 1..=10 {
    for number in 100 * scene..100 * scene + 49 + @choices {
      db.facts.insert(id_of(number), Fact { wording: "Fact {number}", is_secret: false })
    }

    script = Script { title: "Scene {scene}", body: "Text.", choices: @choices_in(scene) }
    version = Version { script, byline: "Ann", saved_by: "Ann", saved_at: Moment.epoch() }
    db.versions.insert((id_of(scene), 1), version)
    db.scenes.insert(id_of(scene), Scene {
      author_id: "ann",
      conditions: Conditions {},
      place: scene,
    })

    db.last_place = scene
  }

  conditions = Conditions { needs: @choices_in(1)[0].makes_true, rules_out: [id_of(200)] }
  for scene in 11..11 + @near_misses {
    db.versions.insert((id_of(scene), 1), db.versions.get((id_of(1), 1)) else never)
    db.scenes.insert(id_of(scene), Scene { author_id: "ann", conditions, place: scene })
    db.last_place = scene
  }
}

fn World.read_books(self, edit db: Unruled, reader_number: Int) {
  (scenes, choices) =
    (db.scenes.all().limit(10).to_list(), List.filled_by(10, i => @choices_in(i + 1)))
  db.alerts.put(id_of(reader_number), Alert {})
  var chance = random.new(reader_number)
  for number in 1..=@books_each {
    var story = Story { began_at: Moment.epoch() }
    for offered in choices {
      story.turn_page(scenes, Moment.epoch())
      story.choose(offered, chance.below(@choices), Moment.epoch())
    }

    db.stories.insert((id_of(reader_number), number), Private(id_of(reader_number), story))
  }
}

fn other_release(name: Str) -> u8 {
  (world, unruled) = (World.from_name(name) else never, saved_state.Database<Unruled>.new())
  {
    with saved_state.Store = unruled.open() {
      unruled.change(server_rules.no_caller(), (db, _) => world.write_scenes(edit db))
      for number in 0..world.readers {
        unruled.change(server_rules.no_caller(), (db, _) => world.read_books(edit db, number))
      }
    }
  } catch e {
    panic("the other release couldn't save: {e}")
  }

  0
}

// The server starts on what the other release has saved, as it would after a restart.
fn play_in(world: World, scene: fn()) {
  play_beside(other_release, autostart: false, () => {
    expect scenarios.run_command("", program: world.name).exit_code == 0
    scenarios.start([])
    scene()
  })
}

fn column(tab: BrowserTab, number: Int) -> Set<Text> {
  Set.of(tab.texts(css("tbody td:nth-child({number})")))
}

test "the studio opens with 8,000 finished books of 500 facts" with scenarios, test_tabs {
  set_time_limit(5m)
  play_in(:finished, () => {
    tab = signed_in("admin").open_tab("/studio")
    expect tab.texts(css(".stats dd")) == ["50", "0", "0", "8,000", "0"]
    tab.click("Facts")
    expect column(tab, 4).keys() == ["8,000 books"]
    tab.click("Scenes")
    expect column(tab, 6).keys() == ["8000"]
    tab.click("Scene 3")
    expect tab.is_visible("It's in 8,000 books.") and tab.texts(css(".picks")) == ["8,000 books"]
    edit_and_withdraw(tab)
    expect tab.texts(css(".books")) == ["0 books", "8,000 books"]
    publish_a_new_scene(tab)
  })
}

// It begins on the scene's screen, and ends on its versions.
fn edit_and_withdraw(tab: BrowserTab) {
  tab.click("Edit")
  tab.type("Text", "New.")
  tab.click("Save")
  tab.click("Withdraw")
  tab.click("Withdraw it")
  expect tab.texts(css("hgroup .status")) == ["Withdrawn"]
  tab.click("2 versions")
}

fn publish_a_new_scene(tab: BrowserTab) {
  tab.click("Scenes")
  tab.click("New scene")
  tab.type("Title", "Spring")
  tab.type("Text", "Thaw.")
  tab.click("Add a choice")
  tab.type("Choice 1: What the reader does", "Go")
  tab.click("Save draft")
  tab.click("Publish")
  tab.click("Publish it")
  expect tab.texts(css("hgroup .status")) == ["Published"]
}

// This stands for a world of any size, in which a count takes too long or is refused.
test "an author can do all her work while a count never comes" with scenarios, test_tabs {
  unanswered = each("counts/", "rehearsal/prefill_after", "waiting/board", "waiting/reach")
  play(() => {
    ann = author("ann")
    _ = small_world(ann)
    tab = ann.open_tab("/account")
    tab.set_network(:lost_request(test_server.every_time), only: unanswered)
    tab.click("Studio")
    tab.click("Rehearsal")
    for label in ["Let go", "Go on"] { tab.click(label) }
    expect tab.is_visible("A reader would wait here")
    tab.click("Facts")
    tab.type("New fact", "The lamp is lit")
    tab.click("Add")
    expect tab.count(css("tbody tr")) == 2

    tab.click("Scenes")
    tab.click("Wake")
    edit_and_withdraw(tab)
    expect tab.count(css("aside li")) == 2
    publish_a_new_scene(tab)
  })
}

test "if a count never comes, only that part of its screen says so" with scenarios, test_tabs {
  play(() => {
    ann = author("ann")
    world = small_world(ann)
    screens: List<(Text, Text, Text)> = [
      ("waiting/board", "/studio", "Waiting books"),
      ("waiting/reach", "/studio/scenes/new", "New scene"),
      ("rehearsal/prefill_after", "/studio/rehearsal?picks=00", "Rehearsal"),
      ("counts/", "/studio/facts", "Facts"),
      ("counts/", "/studio/scenes", "Scenes"),
      ("counts/", "/studio/scenes/{world.ferry}", "Ferry"),
      ("counts/", "/studio/scenes/{world.ferry}/history", "Version 1"),
    ]

    tab = ann.open_tab("/account")
    for (unanswered, address, heading) in screens {
      tab.set_network(:lost_request(test_server.every_time), only: unanswered)
      tab.visit(address)
      expect becomes_true(1m, () => tab.has_text(css(".alert"), "couldn't be"))
      expect tab.texts(css("h1")) == [heading] and not tab.screen().contains("0 books")

      tab.set_network(:ok)
      expect becomes_true(1m, () => tab.count(css(".alert")) == 0)
    }
  })
}

test "the board opens with 2,400 waiting books of 500 facts" with scenarios, test_tabs {
  set_time_limit(5m)
  play_in(:waiting, () => {
    tab = signed_in("admin").open_tab("/studio")
    expect tab.texts(css(".stats dd")) == ["800", "0", "2,400", "0", "2,400"]
    tab.visit("/studio?page=240")
    expect tab.texts(css(".situation h2")) == List.filled(10, Text("1 book"))
    tab.visit("/studio/rehearsal?picks=0000000000")
    expect tab.is_visible("Write her scene")
  })
}

// Finding whose waits have ended takes longer here than one change may.
test "a scene is published, and its emails sent, with 4,500 books to look through" with scenarios {
  set_time_limit(10m)
  play_in(:many_scenes, () => {
    rae = reader("rae")
    read_on(rae, List.filled(10, Size(0)))
    rae.send(Server.alerts.set_on(true))
    since = scenarios.checkpoint()
    _ = published(signed_in("admin"), written("Spring"))
    expect mails_to("rae", since) == 1
  })
}
