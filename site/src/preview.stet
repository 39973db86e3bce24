// The drawings, with their key and the find that's chosen.
import ./attention
import ./axis { Axis }
import ./dig
import ./plan_view { PlanView }
import ./side_view { SideView }

// A drawing is laid out for about as many pixels as it has, so that its labels can be read on a
// phone.
pub view Preview(room: Int) {
  live width = F64(room - 40).clamp(380.0, 800.0)

  <div class="preview dark" id="drawings">
    <section>
      <header class="row">
        <h2>"Plan"</h2>
        <span class="muted">"{F64(dig.current.grid.square_size)} m squares"</span>
        <Key/>
      </header>
      <PlanView width={@width}/>
    </section>
    <SideView width={@width}/>
    <ChosenFind/>
  </div>
}

view Key() {
  <ul class="key end" aria-label="Key">
    <li><i class="key-marker"></i>"Wall marker"</li>
    <li><i class="key-station"></i>"Instrument"</li>
    <li><i class="key-find"></i>"Find, by layer"</li>
    <li><i class="key-stray"></i>"Outside the grid"</li>
  </ul>
}

view ChosenFind() {
  <p class="chosen-find" role="status">
    if attention.find is some(entry) {
      <strong>"{entry.find} {entry.note}"</strong>
      <span>"Square {entry.square}, layer {entry.layer}"</span>
      if entry.axis is some(axis) { <span>{describe(axis)}</span> }
      <span class="muted">
        "E {entry.at.east}, N {entry.at.north}, H {entry.at.height}, from {entry.setup}"
      </span>
    } else if dig.entries.is_empty() {
      <span class="muted">"Finds appear here once they're released."</span>
    } else {
      <span class="muted">"Choose a find to see its square, layer and position."</span>
    }
  </p>
}

fn describe(axis: Axis) -> Text {
  plunge = axis.plunge else return "Length {axis.length} m, too short for a bearing or plunge"
  bearing = axis.bearing.map(degrees => "bearing {degrees}°") else "no bearing"
  "Length {axis.length} m, {bearing}, plunge {plunge}°"
}
