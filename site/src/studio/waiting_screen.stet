// Where books are waiting, so that authors know what to write next.
import calls
import icons { Icon }
import extra/data_table/pagination { Pagination }
import widgets/relative_time { RelativeTime }
import /src/facts { ListedFact }
import /src/waiting { Board, CommonFact, FittingDraft, Situation }
import ./badges { FactBadges, wording_of }
import ./frame { Studio }
import ./write_link { WriteLink }

view WaitingScreen(edit page: Int = 1) at "/studio" in Studio {
  // It isn't awaited, since this screen is the way into the studio.
  live latest = Server.waiting.board(@page)
  live shown = calls.keep_previous(@latest)
  live known = await Server.facts.list()

  <title>"Waiting books"</title>
  <header>
    <hgroup>
      <h1>"Waiting books"</h1>
      <p>"No published scene fits these stories. Write one, and they can go on."</p>
    </hgroup>
  </header>
  if @latest.failure is not none {
    <p class="alert warning">
      "The board couldn't be made just now. You can still write and publish under Scenes."
    </p>
  } else if @shown.value is some(board) {
    <Situations board={board} known={@known} on.turn={@page = value}/>
  } else {
    <p class="muted">"Counting…"</p>
  }
}

view Situations(board: Board, known: [ListedFact], on.turn: Int) {
  <dl class="stats">
    <div><dt>"Readers"</dt><dd>{board.readers.with_commas()}</dd></div>
    <div>
      <dt>"Books with a page to read"</dt><dd>{board.to_read.with_commas()}</dd>
    </div>
    <div><dt>"Waiting books"</dt><dd>{board.waiting.with_commas()}</dd></div>
    <div><dt>"Finished books"</dt><dd>{board.finished.with_commas()}</dd></div>
    <div><dt>"Situations"</dt><dd>{board.situation_count.with_commas()}</dd></div>
  </dl>
  if board.waiting > 0 {
    <div class="workbench">
      <div class="stack">
        for situation in board.situations {
          <SituationCard situation={situation} known={known}/>
        }
        if board.page_count > 1 {
          <Pagination page={board.page} page_count={board.page_count} on.change={on.turn(value)}/>
        }
      </div>
      <aside>
        <CommonGround facts={board.common_ground} waiting={board.waiting} known={known}/>
      </aside>
    </div>
  } else {
    <div class="empty">
      <Icon name={icons.coffee}/>
      <h2>"No book is waiting"</h2>
      <p>"When a book runs out of scenes, its situation will show here."</p>
      <a class="button" href="/studio/scenes">"Go to the scenes"</a>
    </div>
  }
}

view SituationCard(situation: Situation, known: [ListedFact]) {
  <article class="panel situation">
    <div class="row">
      <hgroup>
        <h2>{situation.books.with_noun("book", "books")}</h2>
        <small class="muted">
          "First arrived " <RelativeTime at={situation.since} is_past={true}/>
        </small>
      </hgroup>
      <WriteLink class="button end" prefill={situation.prefill}>
        <Icon name={icons.pen_line}/>
        "Write their scene"
      </WriteLink>
    </div>
    if situation.facts.is_empty() { <p class="muted">"No facts hold in their stories."</p> }
    <FactBadges holding={situation.facts} known={known}/>
    <ul class="notes">
      for i, arrival in situation.arrivals key i {
        <li>
          "{arrival.books.with_noun("book", "books")} stopped after "
          <em>"“{arrival.choice}”"</em>
          " in "
          <a href="/studio/scenes/{arrival.scene_id}">{arrival.title}</a>
        </li>
      }
      for draft in situation.drafts { <DraftNote draft={draft}/> }
    </ul>
    if not situation.more_drafts.is_empty() {
      <details>
        <summary>"and {situation.more_drafts.size.with_commas()} more"</summary>
        <ul class="notes">
          for draft in situation.more_drafts { <DraftNote draft={draft}/> }
        </ul>
      </details>
    }
  </article>
}

view DraftNote(draft: FittingDraft) {
  <li>
    "A draft by {draft.byline} would fit: "
    <a href="/studio/scenes/{draft.id}">{draft.title}</a>
  </li>
}

view CommonGround(facts: [CommonFact], waiting: Int, known: [ListedFact]) {
  if not facts.is_empty() {
    <section class="panel">
      <h2>"Common ground"</h2>
      <small class="muted">
        "A scene that needs just one of these facts would reach this many books."
      </small>
      for CommonFact { id, books } in facts key id {
        <a class="common" href="/studio/scenes/new?needs={id}">
          <span>{wording_of(id, known)}</span>
          <b>{books}</b>
          <span class="bar" style.width="{100 * books / max(waiting, 1)}%"></span>
        </a>
      }
    </section>
  }
}
