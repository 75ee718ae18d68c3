// All of the collective's scenes, in the order in which readers are offered them.
import fields
import icons { Icon }
import extra/data_table { DataTable }
import /src/catalog { ListedScene }
import /src/counts
import /src/facts { ListedFact }
import /src/sample
import ./badges { FactBadges, StatusBadge }
import ./counting { CountFailure }
import ./frame { Studio }

view ScenesScreen() at "/studio/scenes" in Studio {
  live scenes = await Server.catalog.list()
  live known = await Server.facts.list()

  <title>"Scenes"</title>
  <header>
    <hgroup>
      <h1>"Scenes"</h1>
      <p>
        "A reader gets the first scene in this order that fits her story and that she hasn't read."
      </p>
    </hgroup>
    <a class="button primary" href="/studio/scenes/new"><Icon name={icons.plus}/>"New scene"</a>
  </header>
  if @scenes.is_empty() { <EmptyWorld/> } else { <SceneTable scenes={@scenes} known={@known}/> }
}

view EmptyWorld() {
  live is_sample_offered = Server.sample.is_offered()

  <div class="empty">
    <Icon name={icons.feather}/>
    <h2>"The world is still a blank page"</h2>
    <p>"Publish a scene with no conditions, and every story will open with it."</p>
    if @is_sample_offered == true {
      <button on.click={await Server.sample.load()}>"Load a sample world"</button>
      <small>
        "Its seven scenes are published at once. You can withdraw them later, but they stay in the books of those who have read them."
      </small>
    }
  </div>
}

data SceneRow { scene: ListedScene, books: Int? }
SceneRow is fields.Fields

view SceneTable(scenes: List<ListedScene>, known: [ListedFact]) {
  live counted = Server.counts.of_scenes()
  live rows = scenes.map(scene => SceneRow { scene, books: @counted?.get(scene.id) })
  live columns = [
    data_table.column("scene.title", "Title", cell_class: "wrap"),
    data_table.column("scene.place", "Order"),
    data_table.column("scene.status", "Status", filter: true, cell_class: "card-top"),
    data_table.column("scene.byline", "Author", filter: true, cell_class: "wrap"),
    data_table.column("when", "Conditions", cell_class: "wrap", has_data: false),
    data_table.column("books", "Books"),
  ]

  live table = data_table.table(@rows, row => row.scene.id, @columns, default_sort: "scene.place")

  <CountFailure failure={@counted.failure}/>
  <DataTable table={@table} label="Scenes">
    view cell(row, field) {
      scene = row.scene
      (needs, rules_out) = (scene.conditions.needs, scene.conditions.rules_out)
      match field {
        "scene.title" => <a class="row-link" href="/studio/scenes/{scene.id}">{scene.title}</a>
        "scene.status" => <StatusBadge status={scene.status}/>
        "when" if needs.is_empty() and rules_out.is_empty() => <span class="muted">
          "Any story"
        </span>
        "when" => <FactBadges holding={needs} failing={rules_out} known={known}/>
        else => "{@table.cell_text(row, field)}"
      }
    }
  </DataTable>
}
