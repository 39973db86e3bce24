// One setup's marker shots, with how far each misses, and a box to exclude it by.
import fields
import extra/data_table { column }
import ./checks { Check }
import ./dig
import ./exclusions { ShotId }
import ./fit { Pose }
import ./line_link { LineLink }
import ./marker_shots { MarkerShot }
import ./space { Millimeters }

data ShotRow {
  id: ShotId,
  line: Size,
  marker: Text,
  is_used: Bool,
  is_to_own_bolt: Bool,
  east: Millimeters?,
  north: Millimeters?,
  height: Millimeters?,
  miss: Millimeters?,
}

ShotRow is fields.Fields

pub view ShotTable(check: Check) {
  live columns = [
    column("marker", "Use", width: 96),
    column("line", "Line", width: 68),
    column("miss", "Miss, mm", width: 100),
    column("east", "ΔE", width: 80),
    column("north", "ΔN", width: 80),
    column("height", "ΔH", width: 80),
  ]
  live rows = check.shots.map(shot => row_for(shot, check.pose))
  live table = data_table.table(@rows, row => "{row.line}", @columns, is_paged: false)

  <data_table.Table table={@table} label="Marker shots" cards={false} class="shots">
    view cell(row, field) {
      match field {
        "marker" => <UseBox row={row}/>
        "line" => <LineLink line={row.line}/>
        "miss" => if row.miss is some(miss) {
          <strong class.danger={miss > dig.current.limits.tolerance}>"{miss}"</strong>
        }
        else => "{@table.cell_text(row, field)}"
      }
    }
  </data_table.Table>
  if check.shots.any(shot => shot.is_to_own_bolt) {
    <p class="muted">
      "A shot that's marked “own bolt” is to a bolt that this setup placed. It's in the fit, but doesn't count toward the setup's markers, spread or reach, and closes no find."
    </p>
  }
}

view UseBox(row: ShotRow) {
  claim never uses Storage.set except [dig.use_shot]

  fn tick(is_ticked: Bool) {
    (shot, is_used) = choice(row, is_ticked)
    dig.use_shot(shot, is_used)
  }

  <label class.excluded={not row.is_used}>
    <input
      type="checkbox"
      aria-label="Use {row.marker} on line {row.line}"
      checked={row.is_used}
      on.change={tick(checked)}
    />
    {row.marker}
  </label>
  if row.is_to_own_bolt { <div><span class="badge">"own bolt"</span></div> }
}

// What a click on a row's box asks for. The claim in app.stet looks back at this call.
fn choice(row: ShotRow, is_ticked: Bool) -> (ShotId, Bool) { (row.id, is_ticked) }

fn row_for(shot: MarkerShot, fitted: Pose?) -> ShotRow {
  // A row's box belongs to the shot that the row shows.
  claim result.id == shot.id and result.is_used == shot.is_used
  claim result.line == shot.line and result.marker == shot.marker.name
  claim result.is_to_own_bolt == shot.is_to_own_bolt

  residual = fitted.map(pose => pose.residual(shot.tie()))
  ShotRow {
    id: shot.id,
    line: shot.line,
    marker: shot.marker.name,
    is_used: shot.is_used,
    is_to_own_bolt: shot.is_to_own_bolt,
    east: residual.map(it => space.to_millimeters(it.east)),
    north: residual.map(it => space.to_millimeters(it.north)),
    height: residual.map(it => space.to_millimeters(it.height)),
    miss: fitted.map(pose => pose.miss(shot.tie())),
  }
}
