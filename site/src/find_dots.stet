// The released finds, as each drawing shows them.
import ./attention
import ./dig
import ./frame
import ./register { Entry }

// `size` shrinks as the drawing is enlarged, so that zooming pulls a cluster apart. A dot takes
// no focus, since there may be thousands. With a keyboard, a find is chosen in the register.
pub view FindDot(entry: Entry, x: F64, y: F64, size: F64) {
  <circle
    class="find"
    role="presentation"
    class.faded={is_faded(entry)}
    cx={x}
    cy={y}
    r={4.5 * size}
    fill="hsl({frame.layer_hue(entry.layer, dig.current.grid)} 75% 68%)"
    data-tip="{entry.find} · {entry.square} · layer {entry.layer}"
    on.click={attention.toggle_find(entry.find)}
  />
}

// `corners` are where its points are drawn, in point order.
pub view FindOutline(entry: Entry, corners: [(F64, F64)]) {
  path = corners.map(((x, y)) => "{x} {y}").join(" L")

  <path
    class="outline"
    class.faded={is_faded(entry)}
    d={if corners.size > 2 { "M{path} Z" } else { "M{path}" }}
    stroke="hsl({frame.layer_hue(entry.layer, dig.current.grid)} 75% 68%)"
  />
}

fn is_faded(entry: Entry) -> Bool {
  attention.setup?.verdict == :accepted and attention.setup_label != entry.setup
}

pub view ChosenRing(x: F64, y: F64, size: F64) {
  <circle class="chosen" cx={x} cy={y} r={10.0 * size}/>
}
