// What a reader's screens say about her other books.
import icons { Icon }
import router
import /src/shelf { Shelf }

// If she can't begin one, it says why.
pub view AnotherBook(shelf: Shelf) {
  <div class="another-book">
    <button
      class.primary={shelf.obstacles.is_empty()}
      disabled={not shelf.obstacles.is_empty()}
      on.click={
        number = await Server.shelf.begin_book()
        router.push("/read/{number}")
      }
    >
      <Icon name={icons.book_plus}/>
      "Begin another book"
    </button>
    for obstacle in shelf.obstacles { <small class="muted">{obstacle.reason}</small> }
  </div>
}
