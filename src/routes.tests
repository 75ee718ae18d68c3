// Generated steps by an author and three readers, taken both on the server and in a plain model.
// The model is written from NOTES.md and calls none of the server's code. Each of its pages is a
// whole copy of the scene, and its order of publication is a list.
import server/scenarios { TestClient, kill, start, wait }
import ./account { joined }
import ./facts { add_fact }
import ./main { play }
import ./manuscript { Manuscript }
import ./marks { Mark }
import ./publishing { published, seen }
import ./scene { Choice }
import ./scenes { author, choice, rewrite, written }
import ./shelf { Obstacle }

// There are two facts, and the second is secret. A scene tests them, and a choice sets them.
type Sign = left_alone | yes | no
type Signs = [Sign; 2]

// A choice has words of its own, or ones that other choices, versions and scenes may have too.
type Words = left | right | own

data Plot {
  tests: Signs,
  choices: [Signs; 2],
  ends: [Bool; 2] = [false, false],
  words: [Words; 2] = [:left, :right],
}

fn Plot.label(self, title: Str, way: Int) -> Text {
  if @words[way] is :own { "{title}, way {way}" } else { Text(@words[way].name) }
}

type Who = rae | sam | tam

// A step's number picks one of the scenes that there are, or one of that reader's books.
type Step =
  | draft(Plot)
  | publish_new(Plot)
  | revise(u8, Plot)
  | publish(u8)
  | withdraw(u8)
  | turn(Who, u8)
  | choose(Who, u8, Bool)
  | read_to_end(Who, u8, Bool)
  | choose_again(Who, u8)
  | begin(Who)
  | restart

type Steps = List<Step> where it.size <= 12

// ## The model

data ModelScene { id: Text, title: Text, plot: Plot, is_in_print: Bool = false }
data ModelPage { scene: ModelScene, given_at: Moment, picked: Size? = none }

data ModelStory {
  last_chose_at: Moment,  // or when she began
  holds: [Bool; 2] = [false, false],
  pages: List<ModelPage> = [],
}

// `open` is the number of the book that she last began or chose in.
data ModelReader { books: List<ModelStory> = [], open: Int = 1 }

data Model {
  scenes: List<ModelScene> = [],
  order: List<Size> = [],  // positions in `scenes`
  readers: List<ModelReader> = List.filled(3, ModelReader {}),
}

fn Model.stories(self) -> List<ModelStory> { @readers.flat_map(reader => copy reader.books) }

fn ModelStory.is_finished(self) -> Bool {
  @pages.any(page => page.picked is some(way) and page.scene.plot.ends[way])
}

fn ModelStory.is_choosing(self) -> Bool { @pages.any(page => page.picked is none) }

fn ModelStory.fits(self, plot: Plot) -> Bool {
  [0, 1].all(i => plot.tests[i] != if @holds[i] { Sign.no } else { Sign.yes })
}

fn ModelStory.page_of(self, id: Str) -> ModelPage? {
  @pages.first_where(page => page.scene.id == id)
}

fn Model.next_for(self, story: ModelStory) -> ModelScene? {
  in_order = @order.map(at => @scenes[at])
  in_order.first_where(
    it => it.is_in_print and story.fits(it.plot) and story.page_of(it.id) is none
  )
}

fn Model.stage(self, story: ModelStory) -> reading.Stage {
  if story.is_finished() { return :finished }
  if story.is_choosing() { return :choosing }
  if @next_for(story) is none { :waiting } else { :ready }
}

fn Model.obstacles(self, who: Who) -> List<Obstacle> {
  stages = @readers[Int(who)].books.map(story => @stage(story))
  Obstacle.all.filter(obstacle => match obstacle {
    :page_to_read => stages.has(:choosing) or stages.has(:ready)
    :three_unfinished => stages.size - stages.count(it => it is :finished) >= 3
    :no_opening => not @scenes.any(it => it.is_in_print and not it.plot.tests.has(:yes))
  })
}

// Returns a position among her books. It's that of her first, if she has yet to begin it.
fn Model.book_at(self, who: Who, number: u8) -> Int {
  Int(number) % max(1, @readers[Int(who)].books.size)
}

fn Model.book(self, who: Who, at: Int) -> ModelStory? { @readers[Int(who)].books.get(at) }

fn Model.begin(edit self, who: Who) {
  edit reader = @readers[Int(who)]
  reader.books.push(ModelStory { last_chose_at: Clock.now() })
  reader.open = reader.books.size
  @turn(who, @readers[Int(who)].open - 1)
}

fn Model.turn(edit self, who: Who, at: Int) {
  story = @readers[Int(who)].books[at]
  if @stage(story) is :ready and @next_for(story) is some(scene) {
    @readers[Int(who)].books[at].pages.push(ModelPage { scene, given_at: Clock.now() })
  }
}

fn Model.choose(edit self, who: Who, at: Int, picked: Size) {
  @readers[Int(who)].open = at + 1
  edit story = @readers[Int(who)].books[at]
  last = story.pages.size - 1
  (story.pages[last].picked, story.last_chose_at) = (picked, Clock.now())
  for i, sign in copy story.pages[last].scene.plot.choices[picked] {
    if sign is not :left_alone { story.holds[i] = sign is :yes }
  }

  @turn(who, at)
}

fn Model.publish(edit self, at: Size) {
  @scenes[at].is_in_print = true
  if not @order.has(at) { @order.push(at) }
}

// ## Taking a step in both

data Cast { ann: TestClient, readers: List<TestClient>, facts: List<Text> }

fn Cast.facts_with(self, signs: Signs, sign: Sign) -> List<Text> {
  [0, 1].filter(i => signs[i] == sign).map(i => @facts[i])
}

fn Cast.manuscript(self, title: Str, plot: Plot) -> Manuscript {
  choices = [0, 1].map(i => {
    signs = plot.choices[i]
    way = choice(plot.label(title, i), @facts_with(signs, :yes), @facts_with(signs, :no))
    Choice { ..way, outcome: "After {title}, way {i}", is_ending: plot.ends[i] }
  })

  written(title, @facts_with(plot.tests, :yes), @facts_with(plot.tests, :no), choices)
}

// Each step has its own title, so that no two versions read alike.
fn take_step(cast: Cast, edit model: Model, step: Step, title: Str) {
  match step {
    :draft(plot) => {
      id = cast.ann.send(Server.scenes.add(cast.manuscript(title, plot)))
      model.scenes.push(ModelScene { id, title, plot })
    }
    :publish_new(plot) => {
      id = published(cast.ann, cast.manuscript(title, plot))
      model.scenes.push(ModelScene { id, title, plot })
      model.publish(model.scenes.size - 1)
    }
    :revise(number, plot) => {
      edit scene = model.scenes[Int(number) % model.scenes.size]
      rewrite(cast.ann, scene.id, cast.manuscript(title, plot))
      (scene.title, scene.plot) = (Text(title), plot)
    }
    :publish(number) => {
      at = Int(number) % model.scenes.size
      cast.ann.send(Server.publishing.publish(seen(cast.ann, model.scenes[at].id)))
      model.publish(at)
    }
    :withdraw(number) => {
      at = Int(number) % model.scenes.size
      reply = cast.ann.post_call(Server.publishing.withdraw(seen(cast.ann, model.scenes[at].id)))
      expect (reply.status() == 200) == model.order.has(at)
      model.scenes[at].is_in_print = false
    }
    :turn(who, number) => {
      at = model.book_at(who, number)
      cast.readers[Int(who)].send(Server.reading.turn_page(at + 1))
      if model.book(who, at) is none { model.begin(who) } else { model.turn(who, at) }
    }
    :choose(who, number, is_second) =>
      choose(cast, edit model, who, model.book_at(who, number), is_second)
    :read_to_end(who, number, is_second) => {
      at = model.book_at(who, number)
      while model.book(who, at)?.is_choosing() == true {
        choose(cast, edit model, who, at, is_second)
      }
    }
    :choose_again(who, number) => {
      at = model.book_at(who, number)
      made = model.book(who, at)?.pages.count(page => page.picked is not none) else 0
      expect cast.readers[Int(who)].send(Server.reading.choose(at + 1, made, 0)) fails e
        and e.kind is :invalid
    }
    :begin(who) => {
      is_allowed = model.obstacles(who).is_empty()
      reply = cast.readers[Int(who)].post_call(Server.shelf.begin_book())
      expect reply.status() == if is_allowed { 200 } else { 400 }
      if is_allowed { model.begin(who) }
    }
    :restart => {
      kill()
      start([])
    }
  }
}

fn choose(cast: Cast, edit model: Model, who: Who, at: Int, is_second: Bool) {
  (story, picked) = (model.book(who, at), Size(Int(is_second)))
  (page_number, is_choosing) = (story?.pages.size else 0, story?.is_choosing() == true)
  reply = cast.readers[Int(who)].post_call(Server.reading.choose(at + 1, page_number, picked))
  expect (reply.status() == 200) == is_choosing
  if is_choosing { model.choose(who, at, picked) }
}

// ## Comparing them

fn ModelPage.label(self) -> Text? { @picked.map(way => @scene.plot.label(@scene.title, way)) }

fn ModelReader.marks(self, at: Int) -> List<Mark?> {
  open = @books[at].pages.first_where(page => page.picked is none) else return []
  [0, 1].map(way => {
    var books = List<Int>(), newest: ModelPage? = none
    for i, story in @books {
      page = story.page_of(open.scene.id) else continue
      if i == at or page.label() != open.scene.plot.label(open.scene.title, way) { continue }
      books.push(i + 1)
      if page.given_at >= (newest?.given_at else page.given_at) { newest = page }
    }

    (scene, picked) = (try newest?.scene, try newest?.picked)
    Mark { books, outcome: "After {scene.title}, way {picked}", is_ending: scene.plot.ends[picked] }
  })
}

fn expect_same_books(someone: TestClient, model: Model, who: Who) {
  (reader, open) = (model.readers[Int(who)], someone.send(Server.reading.bookmark()))
  expect open.book_number == reader.open and (open.stage is :not_begun) == reader.books.is_empty()
  expect someone.send(Server.reading.book()).number == reader.open

  seen_shelf = someone.send(Server.shelf.look())
  expect seen_shelf.obstacles == model.obstacles(who) and seen_shelf.books.size == reader.books.size
  for at, story in reader.books {
    book = someone.send(Server.reading.book(at + 1)).pages
    expect book.map(page => (page.title, page.chosen?.label))
      == story.pages.map(page => (page.scene.title, page.label()))
    expect (book.last()?.chosen?.is_ending == true) == story.is_finished()

    mark = someone.send(Server.reading.bookmark(at + 1))
    expect mark.stage == model.stage(story) and mark.page == book.last()
    expect mark.marks == reader.marks(at)
    expect mark.so_far.join("") == if story.holds[0] { "Mara is dead" } else { "" }

    shelved = seen_shelf.books.reversed()[at]
    expect shelved.number == at + 1 and shelved.page_count == book.size
    expect shelved.last_title == book.last()?.title
    expect match shelved.standing {
      :to_read => mark.stage is :choosing | :ready
      :waiting => mark.stage is :waiting
      :finished(on) => story.is_finished() and story.last_chose_at - 1m < on <= story.last_chose_at
    }
  }
}

fn Model.waiting(self) -> List<ModelStory> { @stories().filter(story => @stage(story) is :waiting) }

// Those that test the most facts come first, and among equals the most recently added.
fn Model.drafts_for(self, story: ModelStory) -> List<Text> {
  drafts =
    @scenes.filter(it => not @order.any(at => @scenes[at].id == it.id) and story.fits(it.plot))
  [2, 1, 0].flat_map(tested => {
    equals = drafts.filter(it => it.plot.tests.count(sign => sign is not :left_alone) == tested)
    equals.reversed().map(it => it.title)
  })
}

// What "Write their scene" asks of a fact.
fn Model.filled_in(self, theirs: ModelStory, fact: Int) -> Sign {
  if theirs.holds[fact] { return :yes }
  is_in_play = @stories().any(story => story.holds[fact] and not story.is_finished())
    or @scenes.any(
      it => it.is_in_print
        and [0, 1].any(i => it.plot.choices[i][fact] is :yes and not it.plot.ends[i])
    )
  if is_in_play { :no } else { :left_alone }
}

fn expect_same_board(cast: Cast, model: Model) {
  board = cast.ann.send(Server.waiting.board(1))
  expect board.readers == model.readers.count(reader => not reader.books.is_empty())
  expect board.to_read == model.stories().count(story => model.stage(story) is :choosing | :ready)
  expect board.finished == model.stories().count(story => story.is_finished())
  crowds = board.situations.map(it => it.books)
  expect crowds.sum() == model.waiting().size and crowds == crowds.sorted().reversed()
  expect Set.of(board.situations.map(it => it.facts.sorted())).size == crowds.size
  expect board.waiting == model.waiting().size and board.situation_count == crowds.size
  for i, id in cast.facts {
    expect board.common_ground.filter(it => it.id == id).sum(it => it.books)
      == model.waiting().count(story => story.holds[i])
  }

  for situation in board.situations {
    group = model.waiting()
      .filter(story => [0, 1].all(i => story.holds[i] == situation.facts.has(cast.facts[i])))
    expect situation.books == group.size

    // The steps are two minutes apart.
    first_came = group.map(story => story.last_chose_at).min() else panic("a situation has a book")
    expect first_came - 1m < situation.since <= first_came

    last_pages = group.filter_map(story => story.pages.last())
    expect situation.arrivals.sum(it => it.books) == last_pages.size
    for arrival in situation.arrivals {
      expect arrival.books == last_pages.count(
        page => page.scene.id == arrival.scene_id and page.label() == arrival.choice
      )
      expect model.scenes.any(it => it.id == arrival.scene_id and it.title == arrival.title)
    }

    tests: Signs = [model.filled_in(group[0], 0), model.filled_in(group[0], 1)]
    filled_in = situation.prefill.conditions
    expect filled_in.needs == cast.facts_with(tests, :yes) and situation.prefill.left_out == 0
    expect filled_in.rules_out == cast.facts_with(tests, :no)

    fitting = model.drafts_for(group[0])
    expect situation.drafts.map(it => it.title) == fitting[..min(3, fitting.size)]
    expect situation.more_drafts.map(it => it.title) == fitting[min(3, fitting.size)..]
  }
}

// This publishes the scene in a copy of the model, and sees who can then go on.
fn expect_same_reach(cast: Cast, model: Model, at: Size) {
  var later = copy model
  later.publish(at)
  (scene, waiting) = (model.scenes[at], model.waiting())
  conditions = cast.manuscript(scene.title, scene.plot).conditions
  reach = cast.ann.send(Server.waiting.reach(scene.id, conditions))
  expect reach.waiting == waiting.size and reach.reached == waiting.size - later.waiting().size

  // A new scene with the same conditions would also reach those who have read this one.
  later.scenes[at].id = "new"
  reach_if_new = cast.ann.send(Server.waiting.reach(none, conditions))
  expect reach_if_new.reached == waiting.count(story => later.stage(story) is :ready)
}

fn expect_same_counts(cast: Cast, model: Model) {
  listed = cast.ann.send(Server.catalog.list())
  expect listed.map(it => it.id) == model.scenes.map(it => it.id)
  for at, scene in model.scenes {
    pages = model.stories().filter_map(story => story.page_of(scene.id))
    expect cast.ann.send(Server.counts.of_scenes())[scene.id] == pages.size
      and listed[at].place == model.order.find(at).map(i => i + 1)

    counted = cast.ann.send(Server.counts.of_scene(scene.id))
    expect counted.books == pages.size
    for way in 0..2 {
      expect counted.by_choice[way] == pages.count(page => page.picked == way)
    }

    latest = cast.ann.send(Server.history.of_scene(scene.id, none)).number
    expect counted.by_version[latest] == pages.count(page => page.scene.title == scene.title)
    expect counted.by_version.values().sum() == pages.size
  }

  for i, id in cast.facts {
    expect cast.ann.send(Server.counts.of_facts())[id]
      == model.stories().count(story => story.holds[i])
  }
}

// Few generated steps would get a reader far from nothing, so each run begins with these.
const opening: List<Step> = [
  :publish_new(Plot {
    tests: [:left_alone, :left_alone],
    choices: [[:yes, :left_alone], [:left_alone, :yes]],
  }),
  :publish_new(Plot {
    tests: [:yes, :left_alone],
    choices: [[:left_alone, :yes], [:no, :yes]],
    ends: [true, false],
  }),
  :turn(:rae, 0),
  :turn(:sam, 0),
  :choose(:rae, 0, false),
  :choose(:sam, 0, true),
  :begin(:sam),
  :read_to_end(:sam, 1, false),
  :begin(:sam),
  :choose(:sam, 2, true),
]

test "the server agrees with a plain model, for readers and in the studio" (steps: Steps)
    with scenarios {
  set_time_limit(5m)
  play(() => {
    ann = author("ann")
    facts = [add_fact(ann, "Mara is dead"), add_fact(ann, "Ivo saw it", is_secret: true)]
    cast = Cast { ann, readers: Who.all.map(who => joined(who.name)), facts }
    var model = Model {}
    for i, step in opening + steps {
      take_step(cast, edit model, step, "Scene {i}")
      wait(2m)
      for who in Who.all { expect_same_books(cast.readers[Int(who)], model, who) }
      if i < opening.size - 1 { continue }
      expect_same_board(cast, model)
      for at in 0..model.scenes.size { expect_same_reach(cast, model, at) }
    }

    expect_same_counts(cast, model)
  })
}
