// The site from above.
import extra/zoomable { Zoom, Zoomable }
import ./attention
import ./checks { Check }
import ./dig
import ./find_dots { ChosenRing, FindDot, FindOutline }
import ./frame { Frame }
import ./grid { Grid, column_name }
import ./space { Vector }

pub view PlanView(width: F64) {
  var zoom = Zoom.new()
  live size = 1.0 / @zoom.scale
  live stations = dig.outcomes.filter_map(outcome => outcome.check.station())
  live plan =
    frame.plan(dig.current.grid, dig.markers.usable().map(marker => marker.at) + @stations, width)

  <Zoomable label="Plan" zoom={edit @zoom} most={16.0}>
    <svg
      class="drawing plan"
      viewBox="0 0 {width} {@plan.height}"
      role="img"
      aria-label="The released finds, from above"
      style.--size="{@size}"
    >
      <Squares grid={dig.current.grid} plan={@plan}/>
      if attention.setup is some(check) { <SightLines check={check} plan={@plan}/> }
      for entry in dig.entries.filter(entry => entry.points.size > 1) {
        <FindOutline
          entry={entry}
          corners={entry.points.map(it => (@plan.x.at(it.at.east), @plan.y.at(it.at.north)))}
        />
      }
      for entry in dig.entries {
        <FindDot
          entry={entry}
          x={@plan.x.at(entry.at.east)}
          y={@plan.y.at(entry.at.north)}
          size={@size}
        />
      }
      <Strays plan={@plan} size={@size}/>
      <Landmarks plan={@plan} size={@size}/>
      if attention.find is some(entry) {
        <ChosenRing x={@plan.x.at(entry.at.east)} y={@plan.y.at(entry.at.north)} size={@size}/>
      }
      <g class="compass" transform="translate({width - 10.0} 18)">
        <path d="M0 0 L6 20 L0 16 L-6 20 Z"/>
        <text y="32">"N"</text>
      </g>
    </svg>
  </Zoomable>
}

view Squares(grid: Grid, plan: Frame) {
  (left, right) = (plan.x.at(grid.west), plan.x.at(grid.east()))
  (top, bottom) = (plan.y.at(grid.north()), plan.y.at(grid.south))
  side = (right - left) / F64(grid.columns)

  <rect class="ground" x={left} y={top} width={right - left} height={bottom - top}/>
  for column in 0..grid.columns {
    x = left + side * F64(column)
    <line class="rule" x1={x} x2={x} y1={top} y2={bottom}/>
    if column % plan.x.label_stride(grid.square_size, 26.0) == 0 {
      <text class="column" x={x + side / 2.0} y={bottom + 13.0}>{column_name(column)}</text>
    }
  }
  for row in 0..grid.rows {
    y = bottom - side * F64(row)
    <line class="rule" x1={left} x2={right} y1={y} y2={y}/>
    if row % plan.y.label_stride(grid.square_size, 18.0) == 0 {
      <text class="row-number" x={left - 13.0} y={y - side / 2.0}>"{row + 1}"</text>
    }
  }
}

view SightLines(check: Check, plan: Frame) {
  pose = check.pose else return

  for shot in check.shots {
    <line
      class="sight"
      class.missed={pose.miss(shot.tie()) > dig.current.limits.tolerance}
      class.excluded={not shot.is_used}
      x1={plan.x.exactly_at(pose.station.east)}
      y1={plan.y.exactly_at(pose.station.north)}
      x2={plan.x.exactly_at(shot.marker.at.east)}
      y2={plan.y.exactly_at(shot.marker.at.north)}
    />
  }
}

// The finds that are well measured, but outside the grid.
view Strays(plan: Frame, size: F64) {
  for stray in dig.strays {
    <circle
      class="stray"
      cx={plan.x.at(stray.at.east)}
      cy={plan.y.at(stray.at.north)}
      r={4.0 * size}
      data-tip="{stray.find} · outside the grid"
    />
  }
}

view Landmarks(plan: Frame, size: F64) {
  for marker in dig.markers.usable() {
    <Landmark class="marker" name={marker.name} at={marker.at} plan={plan} size={size}>
      <path d="M0 -8 L7 4 L-7 4 Z"/>
    </Landmark>
  }
  for outcome in dig.outcomes key outcome.check.setup.line {
    pose = outcome.check.pose else continue
    (label, is_held) = (outcome.check.setup.id.label(), outcome.check.verdict != :accepted)
    if is_held and attention.setup_label != label { continue }
    <Landmark
      class="station"
      class.missed={is_held}
      name={label}
      at={pose.station}
      plan={plan}
      size={size}
    >
      <circle r="6"/>
      <path d="M-10 0 H10 M0 -10 V10"/>
    </Landmark>
  }
}

view Landmark(name: Str, at: Vector, plan: Frame, size: F64, children: view(), ...g) {
  <g
    transform="translate({plan.x.exactly_at(at.east)} {plan.y.exactly_at(at.north)}) scale({size})"
    ...
  >
    children()
    // The name goes on the side away from the middle, clear of the squares' letters.
    <text y={if at.north < plan.y.origin { 18 } else { -18 }}>
      {name}
    </text>
  </g>
}
