// A scene, and the versions of what it says.
import calls
import ./conditions { Conditions, FactId, FactIds }

pub type SceneId = Text

pub type Title = Text
  where not it.is_blank() and it.char_count() <= 120, "Give it a title of up to 120 characters."

pub type Body = Text where it.char_count() <= 20_000, "Keep a scene to 20,000 characters."

pub type Label = Text
  where not it.is_blank() and it.char_count() <= 200, "Word the choice in up to 200 characters."

pub type Outcome = Text where it.char_count() <= 2_000, "Keep this to 2,000 characters."

// `outcome` is the passage that a reader gets once she has chosen. `id` only tells a scene's
// choices apart while it's being edited. An ending finishes her book.
pub data Choice {
  key id: Int,
  label: Label,
  outcome: Outcome = "",
  makes_true: FactIds = [],
  makes_false: FactIds = [],
  is_ending: Bool = false,
}

pub type Choices = List<Choice> where it.size <= 6, "A scene can have up to six choices."

// All that goes on a reader's page.
pub data Script { title: Title, body: Body = "", choices: Choices = [] }

pub fn Script.changed_facts(self) -> List<FactId> {
  claim every id: FactId {
    result.has(id) == (any it in @choices { it.makes_true.has(id) or it.makes_false.has(id) })
  }

  @choices.flat_map(choice => choice.makes_true + choice.makes_false)
}

// A reader who got a page with no choice could never go on.
pub fn Script.check_is_complete(self) {
  if @body.is_blank() { fail calls.invalid("A published scene needs some text.") }
  if @choices.is_empty() {
    fail calls.invalid("A published scene needs at least one choice.")
  }
}

// Each edit of a script saves a new version, and a reader's page points to the one that she was
// given. `byline` is the name of the scene's author, and `saved_by` that of whoever made the edit.
pub data Version { script: Script, byline: Text, saved_by: Text, saved_at: Moment }

// `version` is the number of its latest version. `place` is where it comes in the order of
// publication, and is none until it's first published.
pub data Scene {
  author_id: Text,
  conditions: Conditions,
  version: Int = 1,
  place: Int? = none,
  is_withdrawn: Bool = false,
}

pub type Status = draft | published | withdrawn

pub fn Scene.status(self) -> Status {
  if @place is none { :draft } else if @is_withdrawn { :withdrawn } else { :published }
}
