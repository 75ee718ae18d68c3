// Adding a fact, and rewording or deleting one.
import calls
import editing { Draft }
import widgets/dialog
import /src/facts { ListedFact, Usage }
import ../layout { Field }

pub view NewFactForm() {
  <form
    class="row"
    key={1}
    on.submit={
      _ = await Server.facts.add(form)
      form.reset()
    }
  >
    <div>
      <input
        name="wording"
        aria-label="New fact"
        placeholder="A new fact, such as “The bridge is down”"
        required
      />
    </div>
    <label><input type="checkbox" name="is_secret"/> "Secret"</label>
    <button class="primary">"Add"</button>
  </form>
}

pub view FactEditor(usage: Usage, on.close) {
  var draft = Draft.of(usage.details)
  live decision = calls.deciding_on(ListedFact { id: usage.id, details: usage.details })

  <dialog.Dialog aria-label="Edit a fact" on.close={on.close()}>
    <form
      edits={edit @draft}
      key={usage.id}
      on.submit={
        await Server.facts.update(usage.id, form)
        on.close()
      }
    >
      <h2>"Edit a fact"</h2>
      <Field label="Wording" value={edit @draft.wording} required autofocus/>
      <label>
        <input type="checkbox" checked={edit @draft.is_secret}/>
        "Keep it secret from readers"
      </label>
      <p class="muted">
        "Every scene and story that has this fact will follow, so keep its meaning."
      </p>
      <footer>
        if usage.may_delete {
          <button type="button" class="ghost" on.click={await Server.facts.delete(@decision.seen)}>
            "Delete"
          </button>
        }
        <button type="button" on.click={on.close()}>"Cancel"</button>
        <button class="primary">"Save"</button>
      </footer>
    </form>
  </dialog.Dialog>
}
