// What a reader's screens say about her other books.
import icons { Icon }
import router
import /src/shelf { Shelf }

// Goes above the book that has this number, once she has more than one.
pub view ShelfBar(shelf: Shelf, number: Int) {
  if shelf.books.size < 2 { return }

  others = shelf.books.filter(book => book.number != number and book.standing is :to_read)

  <nav class="shelf-bar" aria-label="Your books">
    <span class="caption">"Book {number}"</span>
    <a class="button ghost small" href="/shelf"><Icon name={icons.library}/>"Your shelf"</a>
    if not others.is_empty() {
      <p class="others">
        if others.size == 1 {
          "Another book has a page to read: "
        } else {
          "Other books have a page to read: "
        }
        for i, book in others.reversed() {
          if i > 0 and i == others.size - 1 { " and " } else if i > 0 { ", " }
          <a href="/read/{book.number}">"Book {book.number}"</a>
        }
      </p>
    }
  </nav>
}

// If she can't begin one, it says why.
pub view AnotherBook(shelf: Shelf) {
  <div class="another-book">
    <button
      class.primary={shelf.obstacles.is_empty()}
      disabled={not shelf.obstacles.is_empty()}
      on.click={
        number = await Server.shelf.begin_book()
        router.push("/read/{number}")
      }
    >
      <Icon name={icons.book_plus}/>
      "Begin another book"
    </button>
    for obstacle in shelf.obstacles { <small class="muted">{obstacle.reason}</small> }
  </div>
}
