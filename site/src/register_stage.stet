// The stage where the register is read through and exported.
import icons { Icon }
import extra/data_table { DataTable, column }
import ./attention
import ./dig
import ./line_link { LineLink }
import ./marker_button { MarkerButton }
import ./register { Entry }

pub view RegisterStage() {
  live point_count = dig.entries.sum(entry => entry.points.size)

  <section class="stack">
    <header class="row">
      <h2>"Find register"</h2>
      <div class="row end">
        <button
          class="primary"
          disabled={dig.entries.is_empty()}
          on.click={download("find-register.csv", register.to_csv(dig.entries))}
        >
          <Icon name={icons.download}/>
          "Export {dig.entries.size.with_noun("find", "finds")} as CSV"
        </button>
        <button
          disabled={dig.entries.is_empty()}
          on.click={download("find-points.csv", register.points_to_csv(dig.entries))}
        >
          <Icon name={icons.download}/>
          "Export {@point_count.with_noun("point", "points")} for GIS"
        </button>
      </div>
    </header>
    if not dig.held.is_empty() {
      <div class="diagnosis">
        <p>"{dig.held.size.with_noun("find is", "finds are")} held back, and won't be exported."</p>
        <button class="small" on.click={Window.scroll_to("held")}>"See why"</button>
      </div>
    }
    <ReleasedTable/>
    <p class="muted">
      "A find is marked “edge” if an error as large as its setup's worst miss would take it to a boundary of its square or layer."
      " It's marked “spans” if one of its points is in another square or layer, or outside the grid."
      " It's marked “unclosed” if no marker shot that's in use comes after its last shot in its setup, so a knock to the instrument would have gone unseen. A shot to a bolt that the setup placed doesn't count."
    </p>
  </section>
  if not dig.held.is_empty() {
    <section class="stack" id="held"><h2>"Held back"</h2><HeldTable/></section>
  }
  <button class="to-drawings" on.click={Window.scroll_to("drawings")}>
    <Icon name={icons.arrow_down}/>
    "See the drawings"
  </button>
}

fn download(name: Str, contents: Str) {
  Files.download(Files.from_bytes(name, "text/csv", contents))
}

view ReleasedTable() {
  live columns = [
    column("find", "Find", cell_class: "wrap", also_shows: ["note"]),
    column("square", "Square", filter: true),
    column("layer", "Layer"),
    column("at.east", "East"),
    column("at.north", "North"),
    column("at.height", "Height"),
    column("depth", "Depth", hidden: true),
    column("setup", "Setup", filter: true, hidden: true),
  ]
  live table = data_table.table(dig.entries, entry => entry.find, @columns)

  <DataTable
    table={@table}
    label="Released finds"
    empty="No finds have been released yet."
    class="released"
  >
    view cell(entry, field) {
      if field == "find" { <FindName entry={entry}/> } else { "{@table.cell_text(entry, field)}" }
    }
  </DataTable>
}

view FindName(entry: Entry) {
  <button
    class="link"
    aria-pressed={attention.find?.line == entry.line}
    on.click={attention.toggle_find(entry.find)}
  >
    {entry.find}
  </button>
  if entry.is_near_edge { " " <span class="badge warning">"edge"</span> }
  if entry.spans { " " <span class="badge">"spans"</span> }
  if entry.is_unclosed { " " <span class="badge">"unclosed"</span> }
  <small class="muted">" {entry.note}"</small>
}

view HeldTable() {
  live columns = [
    column("find", "Find"),
    column("setup", "Setup", filter: true),
    column("reason", "Why", cell_class: "wrap"),
    column("line", "Line"),
    data_table.actions_column("Actions", width: 150),
  ]
  live table = data_table.table(dig.held, held => "{held.line}", @columns)

  <DataTable table={@table} label="Held finds" class="held">
    view cell(held, field) {
      match field {
        "line" => <LineLink line={held.line}/>
        "actions" => if held.offer is some(offer) { <MarkerButton offer={offer}/> }
        else => "{@table.cell_text(held, field)}"
      }
    }
  </DataTable>
}
