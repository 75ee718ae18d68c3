// A field for choosing facts, where an author can also coin one without leaving the scene.
import calls
import editing { Draft }
import text_search
import unicode
import widgets/combobox { MultiSelect, Option }
import widgets/toasts
import /share/wording { wording_key }
import /src/conditions { FactIds }
import /src/facts { Details, ListedFact }
import /src/state { Wording }
import ./badges { wording_of }
import ./clashes { SavedList }

// The value of the option that adds what was typed as a fact. Its label is that wording.
const new_fact = "new"

// The value of the option for a fact that's typed in full when the field has it already. The list
// would leave it out under its own id, and Enter would then pick another.
const already_chosen = "chosen"

// `context` tells a screen reader which choice the field belongs to, if any. `saved` is the list
// as the server has it, if it does.
pub view FactPicker(
  label: Str,
  context: Str = "",
  edit ids: Draft<FactIds>,
  saved: read FactIds?,
  known: [ListedFact],
) {
  var search = ""

  // This view is drawn again at each key in the form. So whatever goes through `known` has to be a
  // live value, and to read `chosen_ids` in place of the draft.
  live chosen_ids = @ids.value() else []
  live chosen = @chosen_ids.map(id => Option { value: id, label: wording_of(id, known) })
  live options = options_for(@search, known, @chosen)

  // Words in the field look like a fact that the scene has, so they stop the form.
  live has_words = not unicode.trim(@search).is_empty()

  fn set_ids(take wanted: List<Text>) {
    @ids.set(FactIds.of(wanted) else fail calls.invalid("Choose up to 50 facts."))
  }

  // The author can go on picking while a new fact waits for its id, so that joins whatever the
  // field has by then.
  action choose(picked: List<Option>) {
    overlap if running

    set_ids(picked.map(it => it.value).filter(id => id != new_fact and id != already_chosen))
    typed = picked.first_where(option => option.value == new_fact)?.label else return
    id = await coin(typed)
    set_ids((@ids.value() else []) + [id])
  }

  <div class="picker">
    <span aria-hidden="true">{label}</span>
    if saved is some(theirs) and @chosen_ids != theirs {
      <SavedList name="The saved list" ids={theirs} known={known}/>
    }
    <MultiSelect
      aria-label="{context}{label}"
      form-part={edit @ids}
      form-problem={if @has_words { "Pick a fact, or clear this field." }}
      placeholder="Find or add a fact"
      no_options="Type a fact to add it."
      chosen={@chosen}
      options={@options}
      on.search={@search = value}
      on.change={choose(value)}
    >
      view row(option) {
        if option.value == new_fact { "Add the fact “{option.label}”" } else { {option.label} }
      }
    </MultiSelect>
    if choose.running { <small class="muted">"Adding the fact…"</small> }
  </div>
}

// Submits a form that has pickers. It waits for any new fact, or the scene would be saved without
// it.
pub view SaveButton(label: Str) {
  <button class="primary" disabled={not Server.facts.add.pending.is_empty()}>{label}</button>
}

fn coin(typed: Text) -> Text {
  wording = Wording.of(typed) else fail calls.invalid("State the fact in up to 120 characters.")
  id = await Server.facts.add(Details { wording })
  toasts.show("Fact added. Readers will see it when it holds, unless you make it secret in Facts.")
  id
}

// The fact that's just what was typed comes first, since Enter picks the first.
fn options_for(search: Str, known: [ListedFact], chosen: [Option]) -> List<Option> {
  (typed, key) = (unicode.trim(search), wording_key(search))
  var exact = List<Option>(), others = List<Option>()
  for listed in known {
    option = Option { value: listed.id, label: listed.details.wording }
    its_key = wording_key(option.label)
    if its_key == key {
      value = if chosen.has(option) { Text(already_chosen) } else { option.value }
      exact.push(Option { value, label: option.label })
    } else if others.size < 100 and text_search.contains(its_key, key) {
      others.push(option)
    }
  }

  if exact.is_empty() and not typed.is_empty() {
    others.push(Option { value: new_fact, label: typed })
  }

  exact + others
}
