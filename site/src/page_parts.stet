// The parts of a page, as they're drawn wherever a scene is read.
import icons { Icon }
import ./prose { Prose }

pub view Paper(children: view(), ...article) {<article class="paper" ...>children()</article>}

// `caption` goes above the title, as in "Page 3".
pub view SceneText(caption: Str, title: Str, byline: Str, body: Str) {
  <header>
    <p class="caption">{caption}</p>
    <h2>{title}</h2>
    <p class="byline">"by {byline}"</p>
  </header>
  <Prose class="scene-text" text={body}/>
}

// A choice that has been made, and what came of it.
pub view MadeChoice(label: Str, outcome: Str) {
  <div class="made-choice">
    <p class="label">
      <Icon name={icons.corner_down_right}/>
      <span class="sr-only">"You chose: "</span>
      {label}
    </p>
    if not outcome.is_blank() { <Prose text={outcome}/> }
  </div>
}

// What follows an ending's passage.
pub view TheEnd() { <h2 class="the-end">"The End"</h2> }

// The facts that hold in a story.
pub view SoFar(heading: Str, facts: [Text]) {
  <section class="so-far" aria-label={heading}>
    <h2 class="caption">{heading}</h2>
    if facts.is_empty() {
      <p class="muted">"Nothing is settled yet."</p>
    }
    <ul>
      for fact in facts { <li>{fact}</li> }
    </ul>
  </section>
}
