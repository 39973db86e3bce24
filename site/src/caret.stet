import browser

// Puts the caret at the start of a line of a field that holds `text`, and brings that into view.
pub action move_to_line(field_id: Text, text: Text, line: Size) {
  restart if running

  lines = text.lines()
  above = lines[..min(line - 1, lines.size)]
  Window.focus(field_id)
  Window.place_caret(field_id, above.map(it => "{it}\n").join(""))
  fraction = F64(above.size) / F64(text.split('\n').list().size)

  await next_draw()
  if document.get_element_by_id(field_id) is some(field) { scroll_through(field, fraction) }
}

// A code field is as tall as its text, and it's a box around it that scrolls.
fn scroll_through(field: Element, fraction: F64) {
  var box = field
  while window.get_computed_style(box).get_property_value("overflow-y") != "auto" {
    box = box.parent_element else return
  }

  box.scroll_top = F64(field.client_height) * fraction - F64(box.client_height) / 2.0
}
