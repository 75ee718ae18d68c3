// An author's trial read, in which choices can be taken back.
import icons { Icon }
import /src/facts { ListedFact }
import /src/rehearsal { OpenScene, Step }
import ../page_parts { MadeChoice, Paper, SceneText, TheEnd }
import ./badges { ChoiceEffects, FactBadges, StatusBadge }
import ./counting { CountFailure }
import ./frame { Studio }
import ./write_link { WriteLink }

// `picks` has a digit for each choice so far, so that a rehearsal can be shared as a link.
view RehearsalScreen(
  edit picks: Text = "",
  edit drafts: Bool = false,
) at "/studio/rehearsal" in Studio {
  live played = await Server.rehearsal.play_through(digits_of(@picks), @drafts)
  live known = await Server.facts.list()

  fn go_to(next_picks: Text) {
    @picks = next_picks
    Window.scroll_to("rehearsal")
  }

  <title>"Rehearsal"</title>
  <header id="rehearsal">
    <hgroup>
      <h1>"Rehearsal"</h1>
      <p>"Read as a newcomer would. Nothing is saved, and you can take any choice back."</p>
    </hgroup>
    <label><input type="checkbox" role="switch" checked={edit @drafts}/> "Include drafts"</label>
  </header>
  <div class="workbench">
    <div class="pages">
      if @played.steps.last() is some(step) {
        <Paper class="recap">
          <MadeChoice label={step.label} outcome={step.outcome}/>
          if @played.is_finished { <TheEnd/> }
        </Paper>
      }
      if @played.open is some(open) {
        made = @picks.first_bytes(@played.steps.size)
        <OpenPage
          open={open}
          number={@played.steps.size + 1}
          known={@known}
          on.pick={go_to("{made}{value}")}
        />
      }
      if @played.open is none and not @played.is_finished {
        <WouldWait picks={digits_of(@picks)} with_drafts={@drafts}/>
      }
    </div>
    <aside>
      <section class="panel holding">
        <h2>"Facts that hold"</h2>
        if @played.facts.is_empty() { <p class="muted">"None yet."</p> }
        <FactBadges holding={@played.facts} known={@known}/>
      </section>
      if not @played.steps.is_empty() {
        <Trail steps={@played.steps} on.rewind={go_to(Text(@picks.first_bytes(value)))}/>
      }
    </aside>
  </div>
}

fn digits_of(picks: Str) -> List<Size> {
  picks.bytes.filter_map(digit => Size.of(try digit.to_digit(10)))
}

view WouldWait(picks: List<Size>, with_drafts: Bool) {
  live filled_in = Server.rehearsal.prefill_after(picks, with_drafts)

  <div class="empty">
    <Icon name={icons.bookmark}/>
    <h2>"A reader would wait here"</h2>
    if @filled_in is some(some(prefill)) {
      <WriteLink class="button primary" prefill={prefill}>"Write her scene"</WriteLink>
    }
    <CountFailure failure={@filled_in.failure}/>
  </div>
}

view OpenPage(open: OpenScene, number: Int, known: [ListedFact], on.pick: Int) {
  <Paper class="current">
    <SceneText
      caption="Page {number}"
      title={open.script.title}
      byline={open.byline}
      body={open.script.body}
    />
    <div class="stack">
      for i, choice in open.script.choices key (open.id, i) {
        <div class="offer">
          <button class="plain option" on.click={on.pick(i)}>{choice.label}</button>
          <ChoiceEffects choice={choice} known={known}/>
        </div>
      }
      if open.script.choices.is_empty() { <p class="muted">"This draft has no choices yet."</p> }
    </div>
    <div class="row">
      <StatusBadge status={open.status}/>
      <a class="end" href="/studio/scenes/{open.id}">"Open this scene"</a>
    </div>
  </Paper>
}

// `on.rewind` is given the number of choices to keep.
view Trail(steps: [Step], on.rewind: Int) {
  <section class="panel">
    <h2>"The way here"</h2>
    <ol class="list">
      for i, step in steps key i {
        <li>
          <div>{step.title} <small>{step.label}</small></div>
          <button class="ghost icon" aria-label="Go back to {step.title}" on.click={on.rewind(i)}>
            <Icon name={icons.undo_2}/>
          </button>
        </li>
      }
    </ol>
  </section>
}
