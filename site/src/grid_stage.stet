// The stage where the squares and the layers are laid out.
import ./dig
import ./frame
import ./grid { Count, Grid, Step }
import ./number_field { NumberField }
import ./space { Coordinate, Meters }

pub view GridStage() {
  live layout = dig.current.grid

  <section class="stack">
    <h2>"Squares and layers"</h2>
    <div class="fields">
      <EdgeField
        label="West edge"
        current={@layout.west}
        on.edit={dig.set_grid(Grid { ..@layout, west: value })}
      />
      <EdgeField
        label="South edge"
        current={@layout.south}
        on.edit={dig.set_grid(Grid { ..@layout, south: value })}
      />
      <EdgeField
        label="Datum height"
        current={@layout.datum}
        on.edit={dig.set_grid(Grid { ..@layout, datum: value })}
      />
      <CountField
        label="Columns"
        current={@layout.columns}
        on.edit={dig.set_grid(Grid { ..@layout, columns: value })}
      />
      <CountField
        label="Rows"
        current={@layout.rows}
        on.edit={dig.set_grid(Grid { ..@layout, rows: value })}
      />
      <CountField
        label="Layers"
        current={@layout.layers}
        on.edit={dig.set_grid(Grid { ..@layout, layers: value })}
      />
      <StepField
        label="Square size"
        current={@layout.square_size}
        on.edit={dig.set_grid(Grid { ..@layout, square_size: value })}
      />
      <StepField
        label="Layer thickness"
        current={@layout.layer_thickness}
        on.edit={dig.set_grid(Grid { ..@layout, layer_thickness: value })}
      />
    </div>
    <p class="muted">
      "Layer 1 begins at the datum. Positions are rounded to the millimeter, and a find that's then exactly on a line goes to the square east or north of it, and to the layer below it."
    </p>
  </section>
  <StrayNotice/>
  if not dig.entries.is_empty() { <LayerTally layout={@layout}/> }
}

view StrayNotice() {
  // Moving the grid renames its squares, so that's only offered while no find is in one.
  live moved = if dig.entries.is_empty() {
    dig.current.grid.moved_around(dig.strays.map(stray => stray.at))
  } else {
    none
  }

  if dig.strays.is_empty() { return }
  <div class="diagnosis">
    <p>"{dig.strays.size.with_noun("find is", "finds are")} outside the grid, and held back."</p>
    if @moved is some(around) {
      <button class="small" on.click={dig.set_grid(around)}>"Move the grid to the finds"</button>
    }
  </div>
}

view EdgeField(label: Str, current: Coordinate, on.edit: Coordinate) {
  <NumberField
    label={label}
    unit="m"
    current={current}
    parse={text => Coordinate.of(try Meters.read(text))}
    allowed="a coordinate, to three decimals"
    on.edit={on.edit(value)}
  />
}

view StepField(label: Str, current: Step, on.edit: Step) {
  <NumberField
    label={label}
    unit="m"
    current={current}
    parse={text => Step.of(try Meters.read(text))}
    allowed="0.001 to 100, to three decimals"
    on.edit={on.edit(value)}
  />
}

view CountField(label: Str, current: Count, on.edit: Count) {
  <NumberField
    label={label}
    current={current}
    parse={text => Count.of(try text.to_int())}
    allowed="a whole number from 1 to 200"
    on.edit={on.edit(value)}
  />
}

view LayerTally(layout: Grid) {
  live counts =
    List.filled_by(layout.layers, index => dig.entries.count(entry => entry.layer == index + 1))
  live most = max(@counts.max() else 0, 1)

  <section class="stack">
    <h2>"Released finds in each layer"</h2>
    <ul class="tally">
      for index, count in @counts key index {
        top = layout.layer_thickness * index
        <li>
          <span>"Layer {index + 1}"</span>
          <small class="muted">"{top} to {top + layout.layer_thickness} m down"</small>
          <span class="bar">
            <i
              style.width="{count * 85 / @most}%"
              style.background-color="hsl({frame.layer_hue(index + 1, layout)} 62% 62%)"
            ></i>
            "{count}"
          </span>
        </li>
      }
    </ul>
  </section>
}
