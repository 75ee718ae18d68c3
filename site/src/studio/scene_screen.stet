// One scene as a reader would see it, with what it needs and what its choices do.
import calls
import icons { Icon }
import router
import widgets/dialog
import widgets/toasts
import /src/catalog { Details }
import /src/counts
import /src/facts { ListedFact }
import /src/publishing { Standing }
import /src/scene { Choice }
import ../page_parts { Paper, SceneText }
import ../prose { Prose }
import ./badges { ChoiceEffects, FactBadges, StatusBadge }
import ./counting { CountFailure }
import ./frame { Studio }
import ./reach { ReachPanel }

view SceneScreen(id: Text) at "/studio/scenes/{id}" in Studio {
  live details = await Server.catalog.details(id)
  live known = await Server.facts.list()
  live counted = Server.counts.of_scene(id)
  live script = @details.script

  <title>{@script.title}</title>
  <header>
    <hgroup>
      <h1>{@script.title}</h1>
      <p class="row">
        <StatusBadge status={@details.standing.status}/>
        if @details.place is some(place) { <span>"Number {place} in the order"</span> }
        <a href="/studio/scenes/{id}/history">
          {@details.standing.version.with_noun("version", "versions")}
        </a>
      </p>
    </hgroup>
    if @details.may_change {
      <Actions standing={@details.standing} title={@script.title}/>
    }
  </header>
  <div class="workbench">
    <Paper>
      <SceneText
        caption="Preview"
        title={@script.title}
        byline={@details.byline}
        body={@script.body}
      />
      for choice in @script.choices {
        picks = if @details.place is not none { @counted?.by_choice.get(choice.id) } else { none }
        <ChoiceDetails choice={choice} picks={picks} known={@known}/>
      }
      if @script.choices.is_empty() {
        <p class="empty">"It has no choices yet, and needs one before it can be published."</p>
      }
    </Paper>
    <aside>
      <Audience details={@details} books={@counted?.books} known={@known}/>
      if @details.place is not none { <CountFailure failure={@counted.failure}/> }
      if @details.standing.status is not :published {
        <ReachPanel id={id} conditions={@details.standing.conditions}/>
      }
    </aside>
  </div>
}

view ChoiceDetails(choice: Choice, picks: Int?, known: [ListedFact]) {
  <section class="choice">
    <h3>{choice.label}</h3>
    if picks is some(count) {
      <small class="picks muted">{count.with_noun("book", "books")}</small>
    }
    if not choice.outcome.is_blank() { <Prose text={choice.outcome}/> }
    <ChoiceEffects choice={choice} known={known}/>
  </section>
}

view Audience(details: Details, books: Int?, known: [ListedFact]) {
  (needs, rules_out) = (details.standing.conditions.needs, details.standing.conditions.rules_out)

  <section class="panel">
    <h2>"Who gets it"</h2>
    if needs.is_empty() and rules_out.is_empty() {
      <p>"It has no conditions, so it fits every story, whatever has happened there."</p>
    }
    <FactBadges holding={needs} failing={rules_out} known={known}/>
    if not details.never_made_true.is_empty() {
      <div class="alert warning">
        <div class="stack">
          <p>
            "New readers can't reach it yet. No other published scene makes this true without ending the story:"
          </p>
          <FactBadges holding={details.never_made_true} known={known}/>
        </div>
      </div>
    }
    if details.place is not none and books is some(count) {
      <p>"It's in {count.with_noun("book", "books")}."</p>
    }
  </section>
}

view Actions(standing: Standing, title: Str) {
  live decision = calls.deciding_on(standing)

  fn publish() {
    detail = "Readers can get it at once, and they keep the page as it is when they do."
    if await dialog.confirm("Publish “{title}”?", detail, accept: "Publish it") {
      await Server.publishing.publish(@decision.seen)
      toasts.show("The scene is published.", kind: :success)
    }
  }

  fn withdraw() {
    detail = "Nobody else will get it. It stays in the books that already have it."
    if await dialog.confirm("Withdraw “{title}”?", detail, accept: "Withdraw it") {
      await Server.publishing.withdraw(@decision.seen)
    }
  }

  fn delete() {
    detail = "The draft and all of its versions will be gone for good."
    if await dialog.confirm(
      "Delete “{title}”?",
      detail,
      accept: "Delete it",
      is_destructive: true,
    ) {
      await Server.publishing.delete_draft(@decision.seen)
      router.replace("/studio/scenes")
    }
  }

  <div class="row">
    if standing.status is :draft {
      <button class="ghost" on.click={await delete()}>"Delete"</button>
    }
    <a class="button" href="/studio/scenes/{standing.id}/edit">
      <Icon name={icons.pen_line}/>"Edit"
    </a>
    match standing.status {
      :draft => <button class="primary" on.click={await publish()}>"Publish"</button>
      :published => <button on.click={await withdraw()}>"Withdraw"</button>
      :withdrawn => <button class="primary" on.click={await publish()}>"Publish again"</button>
    }
  </div>
}
