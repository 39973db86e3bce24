// The released finds, as each drawing shows them.
import ./attention
import ./dig
import ./frame
import ./register { Entry }

// `size` shrinks as the drawing is enlarged, so that zooming pulls a cluster apart. A dot takes
// no focus, since there may be thousands. With a keyboard, a find is chosen in the register.
pub view FindDot(entry: Entry, x: F64, y: F64, size: F64) {
  <circle
    class="find"
    role="presentation"
    class.faded={attention.setup?.verdict == :accepted and attention.setup_label != entry.setup}
    cx={x}
    cy={y}
    r={4.5 * size}
    fill="hsl({frame.layer_hue(entry.layer, dig.current.grid)} 75% 68%)"
    data-tip="{entry.find} · {entry.square} · layer {entry.layer}"
    on.click={attention.toggle_find(entry.find)}
  />
}

pub view ChosenRing(x: F64, y: F64, size: F64) {
  <circle class="chosen" cx={x} cy={y} r={10.0 * size}/>
}
