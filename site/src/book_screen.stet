// A reader's book: every page that she has been given, with the choices that she made.
import browser
import icons { Icon }
import locale
import /src/account
import /src/reading { Book, ShownPage }
import /src/serial
import /src/shelf { Shelf }
import ./cover { Cover }
import ./page_parts { MadeChoice, Paper, SceneText, TheEnd }
import ./shelf_parts { AnotherBook, ShelfBar }
import ./shell { Shell }

view BookScreen() at "/book" in Shell {
  live title_page = await Server.serial.title_page()
  live me = await Server.account.me()
  live book = await Server.reading.book()
  live shelf = await Server.shelf.look()

  <BoundBook title={@title_page.title} reader={@me.name} book={@book} shelf={@shelf}/>
}

view NumberedBookScreen(number: Int) at "/book/{number}" in Shell {
  live title_page = await Server.serial.title_page()
  live me = await Server.account.me()
  live book = await Server.reading.book(number)
  live shelf = await Server.shelf.look()

  <BoundBook title={@title_page.title} reader={@me.name} book={@book} shelf={@shelf}/>
}

view BoundBook(title: Str, reader: Str, book: Book, shelf: Shelf) {
  // Her only book needs no number.
  live is_numbered = shelf.books.size > 1

  fn download() {
    heading: Text = if @is_numbered { "{title}\nBook {book.number}" } else { Text(title) }
    name: Text = if @is_numbered { "my-book-{book.number}.txt" } else { "my-book.txt" }
    Files.download(File([as_text(heading, reader, book.pages)], name))
  }

  <title>"Your book"</title>
  <main class="desk">
    <div class="pages">
      <ShelfBar shelf={shelf} number={book.number}/>
      <Cover title={title}>
        if @is_numbered { <p class="number-of-book">"Book {book.number}"</p> }
        <p class="dedication">"as it happened to {reader}"</p>
        <small>{extent(book.pages)}</small>
      </Cover>
      for page in book.pages { <BookPage page={page}/> }
      if is_finished(book.pages) {
        <AnotherBook shelf={shelf}/>
      } else {
        <a class="button primary onward" href="/read/{book.number}">
          if book.pages.is_empty() { "Go to the first page" } else { "Go on with your story" }
        </a>
      }
    </div>
    if not book.pages.is_empty() {
      <aside>
        <Contents pages={book.pages}/>
        <div class="row">
          <button class="small" on.click={Window.print()}>
            <Icon name={icons.printer}/>"Print"
          </button>
          <button class="small" on.click={download()}>
            <Icon name={icons.download}/>"Download"
          </button>
        </div>
      </aside>
    }
  </main>
}

fn is_finished(pages: [ShownPage]) -> Bool { pages.last()?.chosen?.is_ending == true }

fn extent(pages: [ShownPage]) -> Text {
  if pages.is_empty() { return "Each page that you read will be bound here." }
  authors = Set.of(pages.map(page => page.byline)).size
  so_far = if is_finished(pages) { "" } else { " so far" }
  "{pages.size.with_noun("page", "pages")}{so_far}, by {authors.with_noun("author", "authors")}"
}

view Contents(pages: [ShownPage]) {
  <section aria-label="Contents">
    <h2 class="caption">"Contents"</h2>
    <ol>
      for page in pages {
        <li><a href="#page-{page.number}">{page.title}</a></li>
      }
    </ol>
  </section>
}

fn caption_of(page: ShownPage) -> Text {
  day = locale.local_date(page.opened_at) else return "Page {page.number}"
  "Page {page.number} · {locale.date(day)}"
}

view BookPage(page: ShownPage) {
  <Paper id="page-{page.number}">
    <SceneText caption={caption_of(page)} title={page.title} byline={page.byline} body={page.body}/>
    if page.chosen is some(chosen) {
      <MadeChoice label={chosen.label} outcome={chosen.outcome}/>
      if chosen.is_ending { <TheEnd/> }
    } else {
      <p class="undecided">"You have yet to choose."</p>
    }
  </Paper>
}

fn as_text(heading: Str, reader: Str, pages: [ShownPage]) -> Text {
  var text = "{heading}\nas it happened to {reader}\n"
  for page in pages {
    text.add("\n\n{page.number}. {page.title}\nby {page.byline}\n\n{page.body.trim()}\n")
    chosen = page.chosen else continue
    text.add("\n> {chosen.label}\n")
    if not chosen.outcome.is_blank() { text.add("\n{chosen.outcome.trim()}\n") }
    if chosen.is_ending { text.add("\n\nThe End\n") }
  }

  text
}
