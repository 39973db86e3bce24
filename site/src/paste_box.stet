// A box to paste lines into, which points out those that can't be read.
import browser
import extra/code_view { CodeField, Mark }
import ./bad_lines { Problem }
import ./caret

// A paste in the wrong format has a problem on every line, and a few are enough to show why.
const most_problems_listed = 5

pub view PasteBox(
  id: HtmlName,
  label: Str,
  text: Str,
  hint: Str,
  problems: [Problem],
  on.edit: Text,
) {
  // The field needs a var of its own, which follows the project when something else changes that.
  var draft = Text(text)

  task follow_project {
    restart on text

    @draft = text
  }

  <div on.mount={leave_tab_to_browser(element)}>
    <CodeField
      id={id}
      aria-label={label}
      placeholder={hint}
      value={edit @draft}
      marks={marks_for(@draft, problems)}
      on.input={on.edit(@draft)}
    />
  </div>
  if not problems.is_empty() {
    <ul class="alert danger problems" aria-label="Problems in {label}">
      for problem in problems[..min(problems.size, most_problems_listed)] {
        <li>
          <button class="link" on.click={caret.move_to_line("{id}", text, problem.line)}>
            "Line {problem.line}"
          </button>
          ". {problem.message}"
        </li>
      }
      if problems.size > most_problems_listed {
        <li>"And {problems.size - most_problems_listed} more."</li>
      }
    </ul>
  }
}

// A code field indents when it hears Tab, and has no setting to stop that. If it never hears the
// key, the browser moves the focus.
fn leave_tab_to_browser(around: HTMLElement) {
  around.on_keydown(event => if event.key == "Tab" { event.stop_propagation() }, capture: true)
}

fn marks_for(text: Str, problems: [Problem]) -> List<Mark> {
  lines = text.lines()
  problems.filter_map(problem => some(Mark {
    line: problem.line,
    start: 0,
    end: (try lines.get(problem.line - 1)).size,
  }))
}
