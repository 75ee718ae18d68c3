// Whether a reader gets an email when her wait is over.
import /src/alerts

pub view AlertSwitch() {
  live saved = Server.alerts.is_on()

  // The switch shows the value that's being saved until the server replies.
  live is_on = Server.alerts.set_on.pending.last()?.args.is_on else (@saved == true)

  <label>
    <input
      type="checkbox"
      role="switch"
      checked={@is_on}
      on.change={Server.alerts.set_on(checked)}
    />
    "Email me when my story can go on"
  </label>
}
