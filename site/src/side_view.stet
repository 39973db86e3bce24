// The site from the side, with its layers.
import extra/zoomable { Zoom, Zoomable }
import ./attention
import ./dig
import ./find_dots { ChosenRing, FindDot, FindOutline }
import ./frame { Frame }
import ./grid { Grid }
import ./side { Facing }

pub view SideView(width: F64) {
  var facing = Facing.north
  var wanted_slice = ""

  // It's "" for the whole grid, which also stands in for a slice that the grid no longer has.
  live slices = @facing.slices(dig.current.grid)
  live slice = if @slices.has(@wanted_slice) { @wanted_slice } else { "" }
  live scales = @facing.frame(dig.current.grid, width)
  live stretch = -@scales.y.per_meter / @scales.x.per_meter

  <section>
    <header class="row">
      <h2>"Side"</h2>
      <span class="muted">"Heights drawn ×{@stretch.round_to(2)}"</span>
      <div class="segmented end" role="group" aria-label="Direction">
        for choice in Facing.all {
          <button aria-pressed={choice == @facing} on.click={@facing = choice}>
            {choice.label}
          </button>
        }
      </div>
      <select aria-label="Slice" value={@slice} on.change={@wanted_slice = value}>
        <option value="">"Every {@facing.slice_noun}"</option>
        for name in @slices {
          <option value={name}>"Only {@facing.slice_noun} {name}"</option>
        }
      </select>
    </header>
    <Profile grid={dig.current.grid} scales={@scales} facing={@facing} slice={@slice}/>
  </section>
}

view Profile(grid: Grid, scales: Frame, facing: Facing, slice: Str) {
  var zoom = Zoom.new()
  live size = 1.0 / @zoom.scale
  live shown =
    dig.entries.filter(entry => slice.is_empty() or facing.slice_of(entry.at, grid) == slice)
  live chosen = @shown.first_where(entry => entry.line == attention.find?.line)

  <Zoomable label="Side view" zoom={edit @zoom}>
    <svg
      class="drawing profile"
      viewBox="0 0 {scales.width} {scales.height}"
      role="img"
      aria-label="The released finds, from the side"
      style.--size="{@size}"
    >
      <Layers grid={grid} scales={scales}/>
      <Bands names={facing.bands(grid)} grid={grid} scales={scales}/>
      for entry in @shown.filter(entry => entry.points.size > 1) {
        <FindOutline
          entry={entry}
          corners={entry.points.map(
            it => (scales.x.at(facing.across(it.at)), scales.y.at(it.at.height))
          )}
        />
      }
      for entry in @shown {
        <FindDot
          entry={entry}
          x={scales.x.at(facing.across(entry.at))}
          y={scales.y.at(entry.at.height)}
          size={0.85 * @size}
        />
      }
      if @chosen is some(entry) {
        <ChosenRing
          x={scales.x.at(facing.across(entry.at))}
          y={scales.y.at(entry.at.height)}
          size={@size}
        />
      }
    </svg>
  </Zoomable>
}

view Layers(grid: Grid, scales: Frame) {
  thickness = (side.bottom - side.top) / F64(grid.layers)

  for layer in 0..grid.layers {
    y = side.top + thickness * F64(layer)
    <rect
      class="rule"
      x={side.left}
      y={y}
      width={side.right(scales.width) - side.left}
      height={thickness}
      fill="hsl({frame.layer_hue(layer + 1, grid)} 24% 14%)"
    />
    if layer % scales.y.label_stride(grid.layer_thickness, 15.0) == 0 {
      <text class="layer" x={side.left / 2.0} y={y + thickness / 2.0}>"Layer {layer + 1}"</text>
      <text class="level" x={(side.right(scales.width) + scales.width) / 2.0} y={y}>
        "{grid.datum - grid.layer_thickness * layer}"
      </text>
    }
  }
}

view Bands(names: [Text], grid: Grid, scales: Frame) {
  stride = scales.x.label_stride(grid.square_size, 26.0)
  width = (side.right(scales.width) - side.left) / F64(names.size)

  for index, name in names key index {
    x = side.left + width * F64(index)
    <line class="rule" x1={x} x2={x} y1={side.top} y2={side.bottom}/>
    if index % stride == 0 {
      <text class="band" x={x + width / 2.0} y={side.bottom + 13.0}>{name}</text>
    }
  }
}
