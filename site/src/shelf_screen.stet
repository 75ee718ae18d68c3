// A reader's books, newest first.
import icons { Icon }
import locale
import /src/serial
import /src/shelf { ShelvedBook }
import ./shelf_parts { AnotherBook }
import ./shell { Shell }

view ShelfScreen() at "/shelf" in Shell {
  live title_page = await Server.serial.title_page()
  live shelf = await Server.shelf.look()

  task live { await Server.follow_changes() }

  <title>"Your shelf"</title>
  <main class="desk">
    <div class="pages">
      <header>
        <p class="caption">{@title_page.title}</p>
        <h1>"Your shelf"</h1>
      </header>
      if @shelf.books.is_empty() {
        <p class="empty"><a href="/">"Begin your first book"</a></p>
      } else {
        <ul class="books">
          for book in @shelf.books { <Volume book={book}/> }
        </ul>
        <AnotherBook shelf={@shelf}/>
      }
    </div>
  </main>
}

view Volume(book: ShelvedBook) {
  <li class="volume">
    // The title beside it is the same link.
    <a class="cloth" href="/book/{book.number}" tabindex="-1" aria-hidden="true">
      <Icon name={icons.feather}/>
      <span>{book.number}</span>
    </a>
    <div class="about">
      <h2><a href="/book/{book.number}">"Book {book.number}"</a></h2>
      <p class="extent">
        {book.page_count.with_noun("page", "pages")}
        if book.last_title is some(title) {
          if book.page_count == 1 {
            ", "
          } else if book.standing is :finished(_) {
            ", ending with "
          } else {
            ", as far as "
          }
          <cite>{title}</cite>
        }
      </p>
      <p class="standing" class.to-read={book.standing is :to_read}>
        match book.standing {
          :to_read => { <Icon name={icons.book_open}/> "Has a page to read" }
          :waiting => { <Icon name={icons.bookmark}/> "Waiting for its next scene" }
          :finished(at) => { <Icon name={icons.check}/> {finished_on(at)} }
        }
      </p>
    </div>
    if book.standing is :to_read {
      <a
        class="button primary"
        href="/read/{book.number}"
        aria-label="Read on in Book {book.number}"
      >
        "Read on"
      </a>
    }
  </li>
}

fn finished_on(at: Moment) -> Text {
  day = locale.local_date(at) else return "Finished"
  "Finished on {locale.date(day)}"
}
