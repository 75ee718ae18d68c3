// How many of the waiting books a scene would reach.
import /src/conditions { Conditions }
import /src/waiting

pub view ReachPanel(id: Text?, conditions: Conditions) {
  live reach = Server.waiting.reach(id, conditions)

  <section class="panel reach" aria-live="polite">
    <h2>"Waiting books"</h2>
    match @reach {
      none => <p class="muted">"Counting…"</p>
      some(counted) if counted.waiting == 0 => <p>"No book is waiting just now."</p>
      some(counted) => {
        <p>
          "It would reach "
          <b>"{counted.reached} of {counted.waiting}"</b> if counted.waiting == 1 {
            " book."
          } else {
            " books."
          }
        </p>
        <progress
          aria-label="Waiting books reached"
          value={counted.reached}
          max={counted.waiting}
        ></progress>
      }
    }
  </section>
}
