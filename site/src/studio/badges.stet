// How the studio shows facts, what a choice does, and a scene's status.
import icons { Icon }
import /src/facts { ListedFact }
import /src/scene { Choice, Status }

pub fn wording_of(id: Str, known: [ListedFact]) -> Text {
  known.first_where(listed => listed.id == id)?.details.wording else "(a deleted fact)"
}

// A tick for each of the facts in `holding`, and then "not" for each of those in `failing`.
pub view FactBadges(holding: [Text], failing: [Text] = [], known: [ListedFact]) {
  <ul class="facts">
    for i, id in holding key i {
      <li class="badge success"><Icon name={icons.check}/><span>{wording_of(id, known)}</span></li>
    }
    for i, id in failing key i {
      <li class="badge danger"><span><b>"not "</b>{wording_of(id, known)}</span></li>
    }
  </ul>
}

pub const ending_mark = "This ends the story"

pub view ChoiceEffects(choice: Choice, known: [ListedFact]) {
  <FactBadges holding={choice.makes_true} failing={choice.makes_false} known={known}/>
  if choice.is_ending {
    <p class="badge ending"><Icon name={icons.flag}/>{ending_mark}</p>
  }
}

pub view StatusBadge(status: Status) {
  match status {
    :draft => <span class="status warning">"Draft"</span>
    :published => <span class="status success">"Published"</span>
    :withdrawn => <span class="status">"Withdrawn"</span>
  }
}
