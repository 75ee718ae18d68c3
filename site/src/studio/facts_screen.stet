// The collective's list of facts.
import editing { Draft }
import widgets/dialog
import /src/facts { Details, ListedFact }
import ../layout { Field }
import ./frame { Studio }

view FactsScreen() at "/studio/facts" in Studio {
  live listed = await Server.facts.list()

  <title>"Facts"</title>
  <h1>"Facts"</h1>
  <NewFactForm/>
  <ul class="list">
    for entry in @listed { <FactRow entry={entry}/> }
  </ul>
}

view NewFactForm() {
  <form
    class="row"
    key={1}
    on.submit={
      _ = await Server.facts.add(form)
      form.reset()
    }
  >
    <div><input name="wording" aria-label="New fact" placeholder="Mara has drowned" required/></div>
    <label><input type="checkbox" name="is_secret"/> "Secret"</label>
    <button class="primary">"Add"</button>
  </form>
}

view FactRow(entry: ListedFact) {
  var is_editing = false

  <li>
    <div class="wording">
      {entry.details.wording}
      if entry.details.is_secret { " " <span class="badge">"Secret"</span> }
    </div>
    <button aria-label="Edit {entry.details.wording}" on.click={@is_editing = true}>"Edit"</button>
    if @is_editing {
      <FactEditor id={entry.id} saved={entry.details} on.close={@is_editing = false}/>
    }
  </li>
}

view FactEditor(id: Text, saved: Details, on.close) {
  var draft = Draft.of(saved)

  <dialog.Dialog aria-label="Edit a fact" on.close={on.close()}>
    <form
      edits={edit @draft}
      key={id}
      on.submit={
        await Server.facts.update(id, form)
        on.close()
      }
    >
      <h2>"Edit a fact"</h2>
      <Field label="Wording" value={edit @draft.wording} required autofocus/>
      <label>
        <input type="checkbox" checked={edit @draft.is_secret}/>
        "Keep it secret from readers"
      </label>
      <p class="muted">"Every scene that uses this fact will follow, so keep its meaning."</p>
      <footer>
        <button type="button" on.click={on.close()}>"Cancel"</button>
        <button class="primary">"Save"</button>
      </footer>
    </form>
  </dialog.Dialog>
}
