// Writing a new scene, and editing one.
import drafts
import editing { Draft }
import form_state
import router
import widgets/dialog
import /src/catalog
import /src/conditions { Conditions, FactIds }
import /src/facts
import /src/manuscript { Manuscript }
import /src/scenes
import ./clashes { RemovedChoices }
import ./fact_picker { SaveButton }
import ./frame { Studio }
import ./manuscript_fields { ManuscriptFields }
import ./reach { ReachPanel }

// `needs` and `rules_out` have the ids of the facts to start with, between commas. `left_out`
// counts the facts that there was no room for.
view NewScene(
  needs: Text = "",
  rules_out: Text = "",
  left_out: Int = 0,
) at "/studio/scenes/new" in Studio {
  live known = await Server.facts.list()
  var draft = Draft<Manuscript>.blank().preset((edit new) => {
    new.conditions.set(Conditions { needs: ids_in(needs), rules_out: ids_in(rules_out) })
  })

  <title>"New scene"</title>
  <form
    id="scene-form"
    edits={edit @draft}
    key={1}
    on.submit={
      id = await Server.scenes.add(form)
      form.reset()
      router.replace("/studio/scenes/{id}")
    }
  >
    <hgroup>
      <h1>"New scene"</h1>
      <p>"Only authors can see it until it's published."</p>
    </hgroup>
    <drafts.Autosave name="new scene"/>
    if left_out > 0 {
      <p class="alert warning">
        "{left_out.with_noun("fact was", "facts were")} left out, since each list under “Who gets it” can have only 50. So this scene may reach other books too."
      </p>
    }
    <ManuscriptFields draft={edit @draft} saved={none} known={@known}>
      if @draft.conditions.value() is some(conditions) {
        <ReachPanel id={none} conditions={conditions}/>
      }
    </ManuscriptFields>
    <footer>
      <button
        type="button"
        on.click={
          if await may_discard() {
            form.reset()
            router.push("/studio/scenes")
          }
        }
      >
        "Cancel"
      </button>
      <SaveButton label="Save draft"/>
    </footer>
  </form>
}

// If an address has more than a scene may, this takes those that come last.
fn ids_in(list: Str) -> FactIds {
  ids = list.split(',').list().filter(id => not id.is_empty()).map(id => Text(id))
  copy ids[max(0, ids.size - 50)..]
}

view EditScene(id: Text) at "/studio/scenes/{id}/edit" in Studio {
  live saved = await Server.scenes.to_edit(id)
  live details = await Server.catalog.details(id)
  live known = await Server.facts.list()
  var draft = Draft.of(@saved)

  <title>"Edit “{@saved.script.title}”"</title>
  <form
    id="scene-form"
    edits={edit @draft}
    key={id}
    on.submit={
      await Server.scenes.update(id, form)
      router.push("/studio/scenes/{id}")
    }
  >
    <hgroup>
      <h1>"Edit a scene"</h1>
      <p>
        if @details.standing.status is :draft {
          "Only authors can see it until it's published."
        } else {
          "Books that already have this scene keep it as it was. Your changes are for those that come to it later."
        }
      </p>
    </hgroup>
    <drafts.Autosave name="scene {id}"/>
    <ManuscriptFields draft={edit @draft} saved={@saved} known={@known}>
      if @draft.conditions.value() is some(conditions) {
        <ReachPanel id={id} conditions={conditions}/>
      }
    </ManuscriptFields>
    <footer>
      <button
        type="button"
        on.click={
          if await may_discard() {
            form.reset()
            router.push("/studio/scenes/{id}")
          }
        }
      >
        "Cancel"
      </button>
      <SaveButton label="Save"/>
    </footer>
    <RemovedChoices
      saved={@saved.script.choices}
      kept={@draft.script.choices.filter_map(choice => choice.id.value())}
      known={@known}
    />
  </form>
}

fn may_discard() -> Bool {
  if not form_state.is_dirty("scene-form") { return true }
  await dialog.confirm(
    "Discard what you haven't saved?",
    accept: "Discard it",
    decline: "Keep writing",
    is_destructive: true,
  )
}
