// What goes under a choice that she has made in another of her books.
import /src/marks { Mark }
import ./prose { Prose }

const max_named = 3

// `books` is in order, lowest first, and isn't empty.
fn naming(books: [Int]) -> Text {
  unnamed = max(0, books.size - max_named)
  var parts = books[unnamed..].map(number => "{number}")
  if unnamed > 0 { parts.push("{unnamed.with_commas()} more") }
  last = parts.pop() else panic("a mark has a book")
  if parts.is_empty() { "Book {last}" } else { "Books {parts.join(", ")} and {last}" }
}

test naming {
  [7]               => "Book 7"
  [1, 2, 4]         => "Books 1, 2 and 4"
  [2, 5, 9, 10, 12] => "Books 9, 10, 12 and 2 more"
}

// `id` goes on the mark's words, so that they can describe the choice.
pub view ChoiceMark(id: HtmlName, mark: Mark) {
  has_passage = not prose.blocks(mark.outcome).is_empty()

  <div class="choice-mark">
    <p id={id} class="mark">"You chose this in {naming(mark.books)}"</p>
    if has_passage or mark.is_ending {
      <details>
        <summary>"What happens"</summary>
        <div class="reminder">
          if has_passage { <Prose text={mark.outcome}/> }
          if mark.is_ending { <p class="ends">"The End"</p> }
        </div>
      </details>
    }
  </div>
}
