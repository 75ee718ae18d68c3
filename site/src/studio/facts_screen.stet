// The collective's facts, and the scenes that change and test each.
import fields
import icons { Icon }
import extra/data_table { DataTable }
import /src/counts
import /src/facts { Mention, Usage }
import ./counting { CountFailure, books_or_dash }
import ./fact_forms { FactEditor, NewFactForm }
import ./frame { Studio }

data FactRow { usage: Usage, books: Int? }
FactRow is fields.Fields

view FactsScreen() at "/studio/facts" in Studio {
  live usages = await Server.facts.usages()
  live counted = Server.counts.of_facts()
  live rows = @usages.map(usage => FactRow { usage, books: @counted?.get(usage.id) })
  var editing_id: Text? = none
  live columns = [
    data_table.column("usage.details.wording", "Fact", cell_class: "wrap"),
    data_table.column("changed", "Changed by", cell_class: "wrap", has_data: false),
    data_table.column("tested", "Tested by", cell_class: "wrap", has_data: false),
    data_table.column("books", "True for", cell_class: "wide-only"),
    data_table.actions_column("Edit"),
  ]

  live table = data_table.table(@rows, row => row.usage.id, @columns)

  <title>"Facts"</title>
  <header>
    <hgroup>
      <h1>"Facts"</h1>
      <p>
        "Each is false when a story begins. Readers see those that hold for them, unless they're secret."
      </p>
    </hgroup>
  </header>
  <NewFactForm/>
  <CountFailure failure={@counted.failure}/>
  <DataTable
    table={@table}
    label="Facts"
    empty="There are no facts yet. Add one here, or as you write a scene."
  >
    view cell(row, field) {
      usage = row.usage
      match field {
        "changed" => <Mentions
          ups={usage.made_true_by}
          downs={usage.made_false_by}
          up="true in"
          down="false in"
        />
        "tested" => <Mentions
          ups={usage.needed_by}
          downs={usage.ruled_out_by}
          up="needed by"
          down="ruled out by"
        />
        "books" => "{books_or_dash(row.books)}"
        "actions" => <button
          class="ghost icon"
          aria-label="Edit {usage.details.wording}"
          on.click={@editing_id = usage.id}
        >
          <Icon name={icons.pencil}/>
        </button>
        else => <span class="wording">
          {usage.details.wording}
          if usage.details.is_secret { " " <span class="badge">"Secret"</span> }
        </span>
      }
    }
  </DataTable>
  if @usages.first_where(usage => usage.id == @editing_id) is some(usage) {
    <FactEditor key={usage.id} usage={usage} on.close={@editing_id = none}/>
  }
}

view Mentions(ups: [Mention], downs: [Mention], up: Str, down: Str) {
  <ul>
    for scene in ups { <MentionRow verb={up} scene={scene}/> }
    for scene in downs { <MentionRow verb={down} scene={scene}/> }
  </ul>
}

view MentionRow(verb: Str, scene: Mention) {
  <li>
    <span class="muted">"{verb} "</span>
    <a href="/studio/scenes/{scene.id}">{scene.title}</a>
    if scene.is_by_ending { <span class="muted">", by an ending"</span> }
    if scene.status is not :published { <span class="muted">" ({scene.status.name})"</span> }
  </li>
}
