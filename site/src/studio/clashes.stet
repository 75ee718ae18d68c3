// The facts that "Keep mine" would overwrite. The form's own question doesn't quote a list.
// It doesn't tell the page when it's asking either, so clashes.css shows these while it is.
import /src/facts { ListedFact }
import /src/scene { Choice }
import ./badges { wording_of }

pub view SavedList(name: Str, ids: [Text], known: [ListedFact]) {
  <div class="theirs">
    if ids.is_empty() {
      <p>"{name} is empty."</p>
    } else {
      <p>"{name} has:"</p>
      <ul>
        for i, id in ids key i { <li>{wording_of(id, known)}</li> }
      </ul>
    }
  </div>
}

// A choice that she has removed has no fields, so the form asks about it at its end. Put this
// there.
pub view RemovedChoices(saved: [Choice], kept: [Int], known: [ListedFact]) {
  for choice in saved if not kept.has(choice.id) {
    name = "In the saved choice “{choice.label}”,"
    <div class="removed">
      <SavedList name="{name} “Makes true”" ids={choice.makes_true} known={known}/>
      <SavedList name="{name} “Makes false”" ids={choice.makes_false} known={known}/>
    </div>
  }
}
