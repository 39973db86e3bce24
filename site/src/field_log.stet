// The first stage, which divides the instrument's log into setups.
import ./angles { AngleUnit }
import ./bad_lines { Problem }
import ./columns
import ./headings { Heading }
import ./log_line { Entry, Shot }
import ./markers { Markers }

// Crews reuse names, so `repeat` counts the earlier setups that had this one.
pub data SetupId { name: Text, repeat: Int = 0 }

pub fn SetupId.label(self) -> Text {
  if @repeat == 0 { @name } else { "{@name} ({@repeat + 1})" }
}

// All that was logged from one position of the instrument, beginning at `line`.
pub data Setup {
  id: SetupId,
  line: Size,
  note: Text = "",
  shots: List<Shot> = [],
  problems: List<Problem> = [],
}

pub fn read(text: Str, unit: AngleUnit, markers: Markers) -> List<Setup> {
  claim have_distinct_ids(result)
  claim is_division_of(result, read_entries(text, unit, markers))
  claim every setup in result { setup.can_be_checked(markers) }

  divide(read_entries(text, unit, markers))
}

fn read_entries(text: Str, unit: AngleUnit, markers: Markers) -> List<Entry> {
  // Every line is read, and under its own number.
  claim result.size == text.lines().size
  claim every index, line in text.lines() {
    identical(result[index], log_line.read(line, index + 1, unit, markers))
  }

  var entries = List<Entry>()
  for index, line in text.lines() { entries.push(log_line.read(line, index + 1, unit, markers)) }

  entries
}

// Each of its shots is either a find, or to a marker that has a position.
pub spec fn Setup.can_be_checked(self, markers: Markers) -> Bool {
  every shot in @shots {
    markers.has(shot.point) == (markers.get(shot.point) is not none)
  }
}

pub spec fn have_distinct_ids(setups: [Setup]) -> Bool {
  every later in 0..setups.size {
    every earlier in 0..later { setups[earlier].id != setups[later].id }
  }
}

// Each shot and each unreadable line goes, once, to the setup above it. That is, the setups' first
// lines cut the log into pieces, and nothing above the first cut counts.
spec fn is_division_of(setups: [Setup], entries: [Entry]) -> Bool {
  top = start_of(setups, 0, entries.size)
  0 <= top <= entries.size
    and (every entry in entries[..top] { entry is :ignored })
    and every index, setup in setups {
      (start, end) = (setup.line - 1, start_of(setups, index + 1, entries.size))
      0 <= start < end <= entries.size
        and (index == 0 or entries[start] is :heading(_))
        and setup.is_made_of(entries[start..end])
    }
}

// How many lines are above a setup. Past the last setup, that's all of them.
spec fn start_of(setups: [Setup], index: Int, line_count: Int) -> Int {
  if 0 <= index < setups.size { setups[index].line - 1 } else { line_count }
}

// The setup has just this piece's shots and problems, in order. A heading can only be at its top.
spec fn Setup.is_made_of(self, piece: [Entry]) -> Bool {
  identical(@shots, piece.filter_map(entry => if entry is :shot(shot) { some(shot) } else { none }))
    and identical(@problems, piece.filter_map(entry => if entry is :unreadable(problem) {
      some(problem)
    } else {
      none
    }))
    and every at, entry in piece {
      if entry is :heading(heading) { at == 0 and @id.name == heading.name }
    }
}

fn divide(entries: [Entry]) -> List<Setup> {
  claim have_distinct_ids(result)
  claim is_division_of(result, entries)

  var setups = List<Setup>(), times_named = Map<Text, Int>()
  for index, entry in entries {
    invariant is_division_of(setups, entries[..index])
    invariant every setup in setups { setup.id.repeat < (times_named.get(setup.id.name) else 0) }

    if setups.is_empty() and entry is :shot(_) | :unreadable(_) {
      begin_setup(edit setups, edit times_named, Heading {}, index + 1)
    }

    match entry {
      :ignored => continue
      :heading(heading) => begin_setup(edit setups, edit times_named, heading, index + 1)
      :shot(shot) => setups[setups.size - 1].shots.push(shot)
      :unreadable(problem) => setups[setups.size - 1].problems.push(problem)
    }
  }

  setups
}

fn begin_setup(
  edit setups: List<Setup>,
  edit times_named: Map<Text, Int>,
  heading: Heading,
  line: Size,
) {
  id = SetupId { name: heading.name, repeat: times_named.get(heading.name) else 0 }
  times_named[heading.name] = id.repeat + 1
  setups.push(Setup { id, line, note: heading.note })
}

// Returns the log with a file's lines after it. If those don't begin with a heading, they get one,
// or they'd be taken for more of the last setup.
pub fn with_file(log: Str, file_name: Str, contents: Str, markers: Markers) -> Text {
  first_line =
    contents.lines().first_where(line => not log_line.is_ignored(columns.split(line))) else ""
  if log_line.is_heading(first_line, markers) { return columns.append(log, contents) }
  name = file_name.cut_last('.').0.words().list().join("-")
  columns.append(log, "SETUP {name}\n{contents}")
}
