// What the person is looking at. None of it is saved.
import ./caret
import ./dig
import ./field_log { SetupId }

pub table Stage | label: Str {
  notes         | "Field notes"
  setups        | "Setups"
  grid          | "Grid"
  register      | "Register"
}

pub var stage = Stage.notes
var setup_id: SetupId? = none
var find_name: Text? = none

pub live setup = dig.outcomes.first_where(outcome => outcome.check.setup.id == @setup_id)?.check
pub live setup_label = @setup?.setup.id.label()
pub live find = dig.entries.first_where(entry => entry.find == @find_name)

// The setups open at the first one that needs work.
pub fn go_to(next: Stage) {
  @stage = next
  @setup_id = if next == :setups { dig.held_setups.first() } else { none }
}

pub fn toggle_setup(id: SetupId) {
  @setup_id = if @setup_id == id { none } else { id }
}

pub fn toggle_find(name: Text) {
  @find_name = if @find_name == name { none } else { name }
}

pub fn go_to_line(line: Size) {
  go_to(:notes)
  caret.move_to_line("log", dig.current.log, line)
}
