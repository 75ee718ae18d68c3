// The fields of a scene, for the form that adds one and the form that edits one.
import editing { Draft }
import icons { Icon }
import /src/facts { ListedFact }
import /src/manuscript { Manuscript }
import /src/scene { Choice }
import ../layout { Field }
import ./badges { ending_mark }
import ./fact_picker { FactPicker }

const max_choices = 6

// `saved` is none for a new scene. `children` go below the conditions.
pub view ManuscriptFields(
  edit draft: Draft<Manuscript>,
  saved: read Manuscript?,
  known: [ListedFact],
  children: view(),
) {
  <div class="workbench">
    <div class="stack">
      <section class="panel">
        <Field label="Title" class="title" value={edit @draft.script.title} required/>
        <div>
          <label>"Text" <textarea class="body" value={edit @draft.script.body}></textarea></label>
        </div>
        <small class="muted">
          "Each line is a paragraph. Use *asterisks* for italics, and *** for a break."
        </small>
      </section>
      for i, choice in @draft.script.choices {
        <ChoiceFields
          name="Choice {i + 1}"
          choice={edit @draft.script.choices[i]}
          saved={saved?.script.choices.first_where(it => it.id == choice.id.value())}
          known={known}
          on.remove={@draft.script.choices.retain(other => other.id.value() != choice.id.value())}
        />
      }
      if @draft.script.choices.size < max_choices {
        <button
          type="button"
          class="add-choice"
          on.click={@draft.script.choices.add().id.set(Random.below(1 << 50))}
        >
          <Icon name={icons.plus}/>
          "Add a choice"
        </button>
      }
    </div>
    <aside>
      <section class="panel">
        <h2>"Who gets it"</h2>
        <FactPicker
          label="Must be true"
          ids={edit @draft.conditions.needs}
          saved={saved?.conditions.needs}
          known={known}
        />
        <FactPicker
          label="Must not be true"
          ids={edit @draft.conditions.rules_out}
          saved={saved?.conditions.rules_out}
          known={known}
        />
        <button
          type="button"
          class="small clear"
          disabled={@draft.conditions.rules_out.is_empty()}
          on.click={@draft.conditions.rules_out.set([])}
        >
          "Empty “Must not be true”"
        </button>
        <small class="muted">
          "Any other fact may be either way. If someone in this scene could be dead by now, rule that out."
        </small>
      </section>
      children()
    </aside>
  </div>
}

view ChoiceFields(
  name: Str,
  edit choice: Draft<Choice>,
  saved: read Choice?,
  known: [ListedFact],
  on.remove,
) {
  <section class="panel">
    <div class="row">
      <h2>{name}</h2>
      <button
        type="button"
        class="ghost small end"
        aria-label="Remove {name}"
        on.click={on.remove()}
      >
        "Remove"
      </button>
    </div>
    <Field
      label="What the reader does"
      aria-label="{name}: What the reader does"
      value={edit @choice.label}
      required
    />
    <div>
      <label>
        "What she reads next, if anything"
        <textarea aria-label="{name}: What she reads next" value={edit @choice.outcome}></textarea>
      </label>
    </div>
    <div class="columns">
      <FactPicker
        label="Makes true"
        context="{name}: "
        ids={edit @choice.makes_true}
        saved={saved?.makes_true}
        known={known}
      />
      <FactPicker
        label="Makes false"
        context="{name}: "
        ids={edit @choice.makes_false}
        saved={saved?.makes_false}
        known={known}
      />
    </div>
    <label>
      <input type="checkbox" aria-label="{name}: {ending_mark}" checked={edit @choice.is_ending}/>
      {ending_mark}
    </label>
  </section>
}
