// A user's own account.
import editing { Draft }
import widgets/toasts
import ../../src/account
import ./alert_switch { AlertSwitch }
import ./layout { Field }
import ./shell { Shell }

view AccountScreen() at "/account" in Shell {
  live me = await Server.account.me()
  var is_changed = false

  <title>"Your account"</title>
  <main class="flow narrow">
    <h1>"Your account"</h1>
    <NameForm name={@me.name} is_author={@me.is_author}/>
    <div class="card"><AlertSwitch/></div>
    <form
      class="card"
      on.submit={
        @is_changed = false
        await Server.account.change_password(form)
        form.reset()
        @is_changed = true
      }
    >
      <Field
        label="Current password"
        name="old_password"
        type="password"
        required
        autocomplete="current-password"
      />
      <Field
        label="New password"
        name="new_password"
        type="password"
        required
        autocomplete="new-password"
      />
      <button>"Change password"</button>
      <p role="status">
        if @is_changed { "Your password has been changed." }
      </p>
    </form>
  </main>
}

view NameForm(name: account.UserName, is_author: Bool) {
  var draft = Draft.of(name)

  <form
    class="card"
    edits={edit @draft}
    key={1}
    on.submit={
      await Server.account.rename(form)
      toasts.show("Your name has been changed.", kind: :success)
    }
  >
    <Field label="Name" value={edit @draft} required autocomplete="nickname"/>
    <small class="muted">
      "It goes on the cover of your book"
      if is_author {
        ", and on each scene of yours that's written or reworded from now on."
      } else {
        "."
      }
    </small>
    <button>"Change name"</button>
  </form>
}
