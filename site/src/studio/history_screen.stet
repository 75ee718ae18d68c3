// A scene's versions, each compared with the one before it.
import extra/diff_view
import extra/prose_diff { Paragraph, Span }
import widgets/relative_time { RelativeTime }
import /src/counts
import /src/facts { ListedFact }
import /src/history { ListedVersion }
import /src/scene { Script }
import ./badges { ending_mark, wording_of }
import ./counting { CountFailure, books_or_dash }
import ./frame { Studio }

view HistoryScreen(id: Text, version: Int? = none) at "/studio/scenes/{id}/history" in Studio {
  live history = await Server.history.of_scene(id, version)
  live known = await Server.facts.list()
  live counted = Server.counts.of_scene(id)

  <title>"Versions of “{@history.shown.title}”"</title>
  <header>
    <hgroup>
      <h1>"Version {@history.number}"</h1>
      <p>"Each book keeps the version that it was given. What this one changed is marked."</p>
    </hgroup>
    <a class="button" href="/studio/scenes/{id}">"Back to the scene"</a>
  </header>
  <div class="workbench">
    <section class="panel changes">
      <diff_view.Prose
        before={paragraphs(@history.previous else @history.shown, @known)}
        after={paragraphs(@history.shown, @known)}
        whole_text={true}
      />
    </section>
    <aside>
      <section class="panel">
        <h2>"Versions"</h2>
        <CountFailure failure={@counted.failure}/>
        <ul class="list">
          for listed in @history.versions {
            <VersionRow
              id={id}
              listed={listed}
              books={@counted?.by_version.get(listed.number)}
              is_shown={listed.number == @history.number}
            />
          }
        </ul>
      </section>
    </aside>
  </div>
}

view VersionRow(id: Text, listed: ListedVersion, books: Int?, is_shown: Bool) {
  <li>
    <div>
      <a
        href="/studio/scenes/{id}/history?version={listed.number}"
        aria-current={if is_shown { "true" }}
      >
        "Version {listed.number}"
      </a>
      <small>"{listed.saved_by}, " <RelativeTime at={listed.saved_at} is_past={true}/></small>
    </div>
    <span class="books muted">{books_or_dash(books)}</span>
  </li>
}

fn paragraphs(script: Script, known: [ListedFact]) -> List<Paragraph> {
  var all = [heading(script.title, 2)] + lines_of(script.body)
  for choice in script.choices {
    all.push(heading(choice.label, 3))
    all.append(lines_of(choice.outcome))
    for id in choice.makes_true { all.push(effect("Makes true: {wording_of(id, known)}")) }
    for id in choice.makes_false { all.push(effect("Makes false: {wording_of(id, known)}")) }
    if choice.is_ending { all.push(effect(ending_mark)) }
  }

  all
}

fn heading(text: Str, level: prose_diff.Level) -> Paragraph {
  Paragraph { kind: :heading(level), spans: [Span { text }] }
}

fn effect(text: Str) -> Paragraph { Paragraph { kind: :bullet(1), spans: [Span { text }] } }

fn lines_of(text: Str) -> List<Paragraph> {
  text.lines()
    .filter(line => not line.is_blank())
    .map(line => Paragraph { spans: [Span { text: line }] })
}
