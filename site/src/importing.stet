// Adds the files that are chosen or dropped to the markers or the log.
import widgets/toasts
import ./columns
import ./dig
import ./field_log

pub type Destination = markers | log

pub action add_files(files: List<File>, destination: Destination) {
  queue if running

  for file in files {
    name = Files.name(file)
    text = (await Files.read_text(file)) else ""
    if text.is_blank() {
      toasts.show("{name} is empty, or isn't UTF-8 text.", kind: :error)
    } else {
      add_text(name, columns.with_newlines(text).lines().join("\n"), destination)
    }
  }
}

fn add_text(name: Str, text: Str, destination: Destination) {
  dig.clear_example()
  existing = if destination == :log { dig.current.log } else { dig.current.markers }
  if columns.has_lines(existing, text) {
    toasts.show("{name} has already been added.")
    return
  }

  match destination {
    :markers => dig.set_markers(columns.append(existing, text))
    :log => dig.set_log(field_log.with_file(existing, name, text, dig.markers))
  }

  toasts.show("Added {name}.", kind: :success)
}
