// Where readers are waiting, so that authors know what to write next.
import icons { Icon }
import extra/data_table/pagination { Pagination }
import widgets/relative_time { RelativeTime }
import /src/facts { ListedFact }
import /src/waiting { Situation }
import ./badges { FactBadges, wording_of }
import ./frame { Studio }
import ./write_link { WriteLink }

const page_size = 10

view WaitingScreen(edit page: Int = 1) at "/studio" in Studio {
  live board = await Server.waiting.board()
  live known = await Server.facts.list()
  live waiting = @board.situations.sum(situation => situation.readers)
  live page_count = @board.situations.size.ceil_div(page_size)
  live shown_page = @page.clamp(1, max(1, @page_count))

  <title>"Waiting readers"</title>
  <header>
    <hgroup>
      <h1>"Waiting readers"</h1>
      <p>"No published scene fits these stories. Write one, and they can go on."</p>
    </hgroup>
  </header>
  <dl class="stats">
    <div><dt>"Readers"</dt><dd>{@board.readers.with_commas()}</dd></div>
    <div><dt>"Have a page to read"</dt><dd>{(@board.readers - @waiting).with_commas()}</dd></div>
    <div><dt>"Waiting"</dt><dd>{@waiting.with_commas()}</dd></div>
    <div><dt>"Situations"</dt><dd>{@board.situations.size.with_commas()}</dd></div>
  </dl>
  if @page_count > 0 {
    <div class="workbench">
      <div class="stack">
        for i, situation in @board.situations if i / page_size == @shown_page - 1 {
          <SituationCard situation={situation} known={@known}/>
        }
        if @page_count > 1 {
          <Pagination page={@shown_page} page_count={@page_count} on.change={@page = value}/>
        }
      </div>
      <aside>
        <CommonGround situations={@board.situations} waiting={@waiting} known={@known}/>
      </aside>
    </div>
  } else {
    <div class="empty">
      <Icon name={icons.coffee}/>
      <h2>"Nobody is waiting"</h2>
      <p>"When a reader runs out of scenes, her situation will show here."</p>
      <a class="button" href="/studio/scenes">"Go to the scenes"</a>
    </div>
  }
}

view SituationCard(situation: Situation, known: [ListedFact]) {
  <article class="panel situation">
    <div class="row">
      <hgroup>
        <h2>{situation.readers.with_noun("reader", "readers")}</h2>
        <small class="muted">
          "First arrived " <RelativeTime at={situation.since} is_past={true}/>
        </small>
      </hgroup>
      <WriteLink class="button end" prefill={situation.prefill}>
        <Icon name={icons.pen_line}/>
        "Write their scene"
      </WriteLink>
    </div>
    if situation.facts.is_empty() { <p class="muted">"No facts hold in their stories."</p> }
    <FactBadges holding={situation.facts} known={known}/>
    <ul class="notes">
      for i, arrival in situation.arrivals key i {
        <li>
          "{arrival.readers} last chose " <em>"“{arrival.choice}”"</em> " in "
          <a href="/studio/scenes/{arrival.scene_id}">{arrival.title}</a>
        </li>
      }
      for draft in situation.drafts {
        <li>
          "A draft by {draft.byline} would fit: "
          <a href="/studio/scenes/{draft.id}">{draft.title}</a>
        </li>
      }
    </ul>
  </article>
}

// When there are many small situations, this shows which single facts would reach the most readers.
view CommonGround(situations: [Situation], waiting: Int, known: [ListedFact]) {
  live counts = readers_by_fact(situations)

  if not @counts.is_empty() {
    <section class="panel">
      <h2>"Common ground"</h2>
      <small class="muted">
        "A scene that needs just one of these facts would reach this many."
      </small>
      for (id, readers) in @counts key id {
        <a class="common" href="/studio/scenes/new?needs={id}">
          <span>{wording_of(id, known)}</span>
          <b>{readers}</b>
          <span class="bar" style.width="{100 * readers / max(waiting, 1)}%"></span>
        </a>
      }
    </section>
  }
}

fn readers_by_fact(situations: [Situation]) -> List<(Text, Int)> {
  var counts = Map<Text, Int>()
  for situation in situations {
    for id in situation.facts { counts.get_or_insert(id, 0) += situation.readers }
  }

  var ranked = counts.map((id, readers) => (copy id, readers)).sorted_by(entry => -entry.1)
  ranked.truncate(10)
  ranked
}
