// What the server saves. Rows are held in memory, and each change is synced to a log on disk before
// the reply is sent. rules.stet and story_rules.stet spell out the rules for every change.
import server/members
import server/private_rows { Private }
import server/saved_state
import server/store
import ../share/wording { wording_key }
import ./alerts
import ./conditions { FactId }
import ./pool_rules
import ./roles { Role }
import ./rules
import ./scene { Choice, Scene, SceneId, Script, Version }
import ./serial
import ./story { Story }
import ./story_rules

// A form shows the message that follows each `where`.
pub type UserName = Text
  where not it.is_blank() and it.char_count() <= 100, "Enter a name of up to 100 characters."

pub type Wording = Text
  where not it.is_blank() and it.char_count() <= 120, "State the fact in up to 120 characters."

// Something that may have happened in a story, such as "Mara has drowned". A reader is shown the
// facts of her own story, apart from those that are secret.
pub data Fact { wording: Wording, is_secret: Bool }

// A rule keeps new wordings distinct. A unique index would stop the server from starting if two
// facts that an earlier release saved read alike.
pub data FactIndexes { wording: store.Index<Text> }

pub FactIndexes is store.Indexes<FactId, Fact> {
  fn add_keys(edit self, _id: FactId, saved: Fact) { @wording.add(wording_key(saved.wording)) }
}

// A reader has one of these while she wants to be emailed.
pub data Alert {}
pub Alert is store.Row { removed = ["last_page_announced"] }

pub const first_title = "An Untitled Serial"
pub const first_introduction = "One world, many authors, and a book that's yours alone."

pub type State {
  // By user id. Show these to others, and not email addresses.
  pub names: store.Table<Text, UserName> = store.Table(),
  pub facts: store.Table<FactId, Fact, store.InMemory, FactIndexes> = store.Table(),
  pub scenes: store.Table<SceneId, Scene> = store.Table(),
  pub versions: store.Table<(SceneId, Int), Version> = store.Table(),  // by scene and number
  pub last_place: Int = 0,  // in the order of publication
  pub stories: store.Table<(Text, Int), Private<Story>> = store.Table(),  // by reader and book
  // By reader, the book that she last began or chose in. With no row, it's her first.
  pub current_books: store.Table<Text, Int> = store.Table(),
  pub alerts: store.Table<Text, Alert> = store.Table(),  // by reader
  pub title: serial.Title = first_title,
  pub introduction: serial.Introduction = first_introduction,
}

pub State is store.Tables { stories as store.key_version(2, by: first_book_of) }

// A reader used to have one story, which was saved under her id.
fn first_book_of(reader_id: Text) -> (Text, Int)? { (reader_id, 1) }

pub fn State.version(self, id: SceneId, number: Int) -> Version {
  @versions.get((id, number)) else panic("a version that's pointed to is never removed")
}

pub fn State.latest_script(self, id: SceneId, saved: Scene) -> Script {
  @version(id, saved.version).script
}

// Returns the choice that was made on a story's page, as it was worded there.
pub fn State.choice_made(self, story: Story, page_index: Int) -> Choice? {
  (page, decision) = (try story.pages.get(page_index), try story.decisions.get(page_index))
  @version(page.scene_id, page.version).script.choices[decision.choice]
}

pub fn State.all_scenes(self) -> List<(SceneId, Scene)> { @scenes.all().to_list() }

pub const database = saved_state.Database<State>.new()

// Users sign in with an email address that they've shown is theirs. Their session is in a cookie.
pub const store_options: saved_state.Options = saved_state.Options {
  members: members.Options {
    token_transport: :cookie,
    names: :confirmed_emails,
    top_role: Role.editor.rank(),  // so that an editor who leaves can be removed by another
  },
}

pub State is saved_state.Stored {
  keeps_members = true
  keeps_jobs = true
  staff_role = Role.author.rank()  // The lowest rank for an export that takes `Staff`.

  // Publishing, editing and restoring a scene can each end someone's wait.
  fn add_to_change(before: State, edit after: State, edit tx: saved_state.Tx) {
    // It opens no book, or enough of them would stop authors from saving.
    claim never uses private_rows.read_as

    is_same_pool =
      after.scenes.all_changes(before.scenes, (_, _, scene) => scene?.status() != :published)
    if not is_same_pool { alerts.note_change(before, after, edit tx) }
  }

  // This runs after every change, whichever mutation, job or sign-up made it. If a rule is broken,
  // nothing is saved. Each `proved require` has `stet prove` show that no change can break one.
  fn rules(before: State, after: State, edit tx: saved_state.Tx) {
    // A new table won't compile until it's listed here.
    State {
      names: _,
      facts: _,
      scenes: _,
      versions: _,
      last_place: _,
      stories: _,
      current_books: _,
      alerts: _,
      title: _,
      introduction: _,
    } = after

    own_names = rules.names_are_own(before, after, tx)
    kept_own_names = tx.keeps_rule("only an editor can set someone else's name", own_names)
    proved require kept_own_names

    same_title_page = rules.only_editors_name_the_serial(before, after, tx)
    kept_title_page = tx.keeps_rule("only an editor changes the title page", same_title_page)
    proved require kept_title_page

    own_alerts = rules.alerts_are_own(before, after, tx)
    kept_own_alerts = tx.keeps_rule("only a reader turns her emails on or off", own_alerts)
    proved require kept_own_alerts

    by_authors = rules.only_authors_write(before, after, tx)
    kept_by_authors = tx.keeps_rule("only authors write facts and scenes", by_authors)
    proved require kept_by_authors

    own_scenes =
      rules.scenes_are_own(before, after, tx) and rules.versions_are_own(before, after, tx)
    kept_own_scenes = tx.keeps_rule("only its author or an editor changes a scene", own_scenes)
    proved require kept_own_scenes

    fixed_versions = rules.versions_are_fixed(before, after)
    kept_versions =
      tx.keeps_rule("a version never changes, and only a draft's is removed", fixed_versions)
    proved require kept_versions

    fixed_places = rules.places_are_fixed(before, after)
    kept_places = tx.keeps_rule("scenes stay in the order of publication", fixed_places)
    proved require kept_places

    have_choices = rules.published_scenes_offer_choices(before, after)
    kept_choices = tx.keeps_rule("a published scene offers a choice", have_choices)
    proved require kept_choices

    have_words = rules.scenes_keep_their_words(before, after)
    kept_words = tx.keeps_rule("a scene has its versions until it's deleted", have_words)
    proved require kept_words

    facts_exist = rules.mentioned_facts_exist(before, after)
    kept_facts_exist = tx.keeps_rule("a scene's facts exist", facts_exist)
    proved require kept_facts_exist

    tx.guard_rule("no two facts read alike", rules.new_wordings_are_distinct(before, after))

    own_stories = story_rules.stories_are_own(before, after, tx)
    kept_own_stories = tx.keeps_rule("only its reader adds to a story", own_stories)
    proved require kept_own_stories

    in_order = story_rules.books_are_numbered_in_order(before, after)
    kept_in_order = tx.keeps_rule("her books are numbered from 1, with no gaps", in_order)
    proved require kept_in_order

    own_current = story_rules.current_books_are_own(before, after, tx)
    kept_own_current = tx.keeps_rule("only she changes which of her books is open", own_current)
    proved require kept_own_current

    pages_stay = story_rules.pages_stay(before, after)
    kept_pages_stay = tx.keeps_rule("a page stays in her book as it is", pages_stay)
    proved require kept_pages_stay

    choices_stay = story_rules.choices_stay(before, after)
    kept_choices_stay = tx.keeps_rule("each choice is made only once", choices_stay)
    proved require kept_choices_stay

    facts_follow = story_rules.facts_follow_choices(before, after)
    kept_facts_follow = tx.keeps_rule("her facts change only as her choices say", facts_follow)
    proved require kept_facts_follow

    endings = story_rules.only_endings_finish(before, after)
    kept_endings = tx.keeps_rule("a book is finished just when she has made an ending", endings)
    proved require kept_endings

    pages_fit = story_rules.new_pages_fit(before, after)
    kept_pages_fit = tx.keeps_rule("a new page is an unread scene that fits", pages_fit)
    proved require kept_pages_fit

    earliest = story_rules.no_scene_is_passed_over(before, after)
    kept_earliest = tx.keeps_rule("she gets the earliest scene that she can", earliest)
    proved require kept_earliest

    must_wait = story_rules.no_wait_is_needless(before, after)
    kept_must_wait = tx.keeps_rule("she only waits if no scene is available", must_wait)
    proved require kept_must_wait

    can_go_on = story_rules.new_pages_offer_choices(before, after)
    tx.guard_rule("a new page has a choice to make", can_go_on)

    // A new world is sound, and every change keeps it so.
    if not tx.skips_proof {
      proved require if pool_rules.is_sound(before) { can_go_on and pool_rules.is_sound(after) }
    }
  }

  // Another release may have saved the rows, so a new one runs this before it starts serving.
  // `before` is empty then. After that it needn't look through the scenes, by the proof above.
  fn invariants(before: State, after: State, edit checks: saved_state.Checks) {
    is_sound = before.scenes.size() > 0 or pool_rules.is_found_sound(after)
    checks.guard_rule("no two scenes share a place, and each published one has a choice", is_sound)
  }
}
