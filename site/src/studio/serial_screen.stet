// Where an editor names the serial and introduces it.
import editing { Draft }
import widgets/toasts
import /src/serial
import ../cover { Cover }
import ../layout { Field }
import ../prose { Prose }
import ./frame { Studio }

view SerialScreen() at "/studio/serial" in Studio {
  live saved = await Server.serial.to_edit()
  var draft = Draft.of(@saved)

  <title>"Title page"</title>
  <div class="columns">
    <form
      edits={edit @draft}
      key={1}
      on.submit={
        await Server.serial.update(form)
        toasts.show("The title page is saved.", kind: :success)
      }
    >
      <hgroup>
        <h1>"Title page"</h1>
        <p>"This is all that visitors see, and it opens every reader's book."</p>
      </hgroup>
      <Field label="Title" value={edit @draft.title} required/>
      <div>
        <label>"Introduction" <textarea value={edit @draft.introduction}></textarea></label>
      </div>
      <footer><button class="primary">"Save"</button></footer>
    </form>
    <div aria-hidden="true">
      <Cover title={@draft.title.text()}><Prose text={@draft.introduction.text()}/></Cover>
    </div>
  </div>
}
