// The page that a reader has reached.
import icons { Icon }
import /src/marks { Mark }
import /src/reading { Bookmark, ShownPage }
import /src/serial { TitlePage }
import /src/shelf { Shelf }
import ./alert_switch { AlertSwitch }
import ./choice_mark { ChoiceMark }
import ./cover { Cover }
import ./page_parts { MadeChoice, Paper, SceneText, SoFar, TheEnd }
import ./prose { Prose }
import ./shelf_parts { AnotherBook, ShelfBar }
import ./shell { Shell }

view ReadingScreen() at "/" in Shell {
  live title_page = await Server.serial.title_page()
  live bookmark = await Server.reading.bookmark()
  live shelf = await Server.shelf.look()

  <Reading title_page={@title_page} bookmark={@bookmark} shelf={@shelf}/>
}

view NumberedReadingScreen(number: Int) at "/read/{number}" in Shell {
  live title_page = await Server.serial.title_page()
  live bookmark = await Server.reading.bookmark(number)
  live shelf = await Server.shelf.look()

  <Reading title_page={@title_page} bookmark={@bookmark} shelf={@shelf}/>
}

view Reading(title_page: TitlePage, bookmark: Bookmark, shelf: Shelf) {
  // This brings news of a scene to a reader who is waiting, and keeps her devices in step.
  task live { await Server.follow_changes() }

  <title>{title_page.title}</title>
  <main id="story" tabindex="-1" class="desk">
    if bookmark.stage is :not_begun {
      <Cover title={title_page.title}>
        <Prose text={title_page.introduction}/>
        <button class="primary" on.click={await turn_page(bookmark.book_number)}>
          "Begin reading"
        </button>
        <small>"Each choice is made once, and your story remembers it."</small>
      </Cover>
    } else {
      <div class="pages">
        <ShelfBar shelf={shelf} number={bookmark.book_number}/>
        <Pages bookmark={bookmark}/>
        if bookmark.stage is :waiting | :finished { <AnotherBook shelf={shelf}/> }
      </div>
      <aside>
        <SoFar heading="So far in your story" facts={bookmark.so_far}/>
      </aside>
    }
  </main>
}

fn go_to_top() {
  Window.focus("story")
  Window.scroll_to("story")
}

fn turn_page(book_number: Int) {
  await Server.reading.turn_page(book_number)
  go_to_top()
}

view Pages(bookmark: Bookmark) {
  if bookmark.last_chosen is some(chosen) {
    <Paper class="recap">
      <MadeChoice label={chosen.label} outcome={chosen.outcome}/>
      if bookmark.stage is :finished { <TheEnd/> }
    </Paper>
  }
  if bookmark.stage is :choosing and bookmark.page is some(page) {
    <Paper class="current" key={(bookmark.book_number, page.number)}>
      <SceneText
        caption="Page {page.number}"
        title={page.title}
        byline={page.byline}
        body={page.body}
      />
      <ChoiceForm book_number={bookmark.book_number} page={page} marks={bookmark.marks}/>
    </Paper>
  } else if bookmark.stage is not :finished {
    <Pause bookmark={bookmark}/>
  }
}

// A choice can't be taken back, so it takes two presses: one to pick it, and one to make it.
view ChoiceForm(book_number: Int, page: ShownPage, marks: [Mark?]) {
  var picked: Size? = if page.labels.size == 1 { 0 } else { none }

  <form
    key={(book_number, page.number)}
    on.submit={
      await Server.reading.choose(book_number, page.number, @picked else return)
      go_to_top()
    }
  >
    <fieldset>
      <legend class="caption">"What do you do?"</legend>
      for i, label in page.labels key i {
        <div>
          <label class="option">
            <input
              type="radio"
              name="choice"
              aria-describedby={if marks[i] is not none { "mark-{i}" }}
              checked={@picked == i}
              on.change={@picked = i}
            />
            <span>{label}</span>
          </label>
          if marks[i] is some(mark) { <ChoiceMark id="mark-{i}" mark={mark}/> }
        </div>
      }
    </fieldset>
    <footer>
      <small class="muted">"There's no going back."</small>
      <button class="primary" disabled={@picked is none}>"Make this choice"</button>
    </footer>
  </form>
}

view Pause(bookmark: Bookmark) {
  <Paper class="pause" aria-live="polite">
    if bookmark.stage is :ready {
      <Icon name={icons.book_open}/>
      <h2>"Your story goes on"</h2>
      <p>"A scene that fits it has been published."</p>
      <button class="primary" on.click={await turn_page(bookmark.book_number)}>
        "Turn the page"
      </button>
    } else {
      <Icon name={icons.bookmark}/>
      <h2>"Your next scene hasn't been written yet"</h2>
      <p>
        if bookmark.page is some(page) {
          "Your place is kept after page {page.number}, “{page.title}”. "
        } else {
          "Your place is kept at the very beginning. "
        }
        "The authors can see that someone is waiting here, though not who."
      </p>
      <AlertSwitch/>
    }
  </Paper>
}
