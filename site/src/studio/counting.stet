// Counts of books come after the rest of their screen, and in a large enough world may not come.
import calls { CallError }

// Stands in for a count until it has come.
pub fn books_or_dash(count: Int?) -> Text { count?.with_noun("book", "books") else "–" }

pub view CountFailure(failure: CallError?) {
  if failure is not none {
    <p class="alert warning">"The books couldn't be counted just now."</p>
  }
}
