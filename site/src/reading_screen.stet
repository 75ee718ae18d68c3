// The page that a reader has reached.
import ./shell { Shell }

view ReadingScreen() at "/" in Shell {
  <main class="flow narrow"><p class="empty">"Nothing has been published yet."</p></main>
}
