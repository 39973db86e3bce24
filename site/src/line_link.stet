import ./attention

// A line's number, which leads to that line of the log.
pub view LineLink(line: Size) {
  <button class="link" aria-label="Go to line {line}" on.click={attention.go_to_line(line)}>
    "{line}"
  </button>
}
