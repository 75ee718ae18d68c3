// How many of the waiting books a scene would reach.
import calls { CallError }
import tab
import /src/conditions { Conditions }
import /src/waiting { Reach }
import ./counting { CountFailure }

pub view ReachPanel(id: Text?, conditions: Conditions) {
  var reach: Reach? = none
  var failure: CallError? = none

  // A form can't be sent while a live query is loading, and this one may take long or never come.
  // So a task asks for it, and keeps it up to date.
  task count {
    run while tab.visible
    restart on id, conditions

    (@reach, @failure) = (none, none)
    loop {
      counted = await Server.waiting.reach(id, conditions) catch e {
        (@reach, @failure) = (none, e)
        await sleep(15s)
        continue
      }

      (@reach, @failure) = (counted, none)
      await sleep(3s)
    }
  }

  <section class="panel reach" aria-live="polite">
    <h2>"Waiting books"</h2>
    match @reach {
      none if @failure is not none => <CountFailure failure={@failure}/>
      none => <p class="muted">"Counting…"</p>
      some(counted) if counted.waiting == 0 => <p>"No book is waiting just now."</p>
      some(counted) => {
        <p>
          "It would reach "
          <b>"{counted.reached} of {counted.waiting}"</b> if counted.waiting == 1 {
            " book."
          } else {
            " books."
          }
        </p>
        <progress
          aria-label="Waiting books reached"
          value={counted.reached}
          max={counted.waiting}
        ></progress>
      }
    }
  </section>
}
