// The stage where the markers and the log are pasted.
import icons { Icon }
import uploads { DropZone, FileButton }
import ./angles { AngleUnit }
import ./attention
import ./dig
import ./importing { Destination }
import ./paste_box { PasteBox }

pub view NotesStage() {
  live held = dig.held_setups.size

  <MarkerList/>
  <ShotLog/>
  if not dig.outcomes.is_empty() {
    <button class="primary onward" on.click={attention.go_to(:setups)}>
      if @held == 0 {
        "Review the setups"
      } else {
        "Review {@held.with_noun("held setup", "held setups")}"
      }
      <Icon name={icons.arrow_right}/>
    </button>
  }
}

view MarkerList() {
  <DropZone class="stack marker-list" on.files={importing.add_files(value, :markers)}>
    <header class="row">
      <h2>"Wall markers"</h2>
      <span class="badge">{dig.markers.usable().size.with_noun("marker", "markers")}</span>
      <AddFileButton destination={:markers}/>
    </header>
    <p class="muted">
      "One to a line: name, east, north and height, in meters. Titles can swap east and north."
    </p>
    <PasteBox
      id="markers"
      label="Wall markers"
      text={dig.current.markers}
      hint="Paste your markers here, like this:\nM1  99.412  200.655  50.912"
      problems={dig.markers.problems}
      on.edit={dig.set_markers(value)}
    />
    if dig.markers.north_first_count > 0 {
      count = dig.markers.north_first_count.with_noun("marker is", "markers are")
      <p class="alert" role="status">"{count} read north first, as the titles say."</p>
    }
  </DropZone>
}

view ShotLog() {
  live shot_count = dig.setups.sum(setup => setup.shots.size)

  <DropZone class="stack shot-log" on.files={importing.add_files(value, :log)}>
    <header class="row">
      <h2>"Shot log"</h2>
      <span class="badge">
        "{@shot_count.with_noun("shot", "shots")} in {dig.setups.size.with_noun("setup", "setups")}"
      </span>
      <AddFileButton destination={:log}/>
    </header>
    <p class="muted">
      "Write "
      <code>"SETUP"</code>
      " and a name wherever the instrument moved. Each shot has its point, "
      "horizontal angle, zenith angle and slope distance in meters, and may go on with a rod height and then a note."
    </p>
    <p class="muted">
      "To record a find by several points, number them in brackets from 1, as "
      <code>"F12(1)"</code>
      " and "
      <code>"F12(2)"</code>
      ", all in one setup. Shoot both ends of a long bone, or go in order around a skull."
    </p>
    <PasteBox
      id="log"
      label="Shot log"
      text={dig.current.log}
      hint="Paste your log here, like this:\nSETUP S1 14 July\nM1    166.7396   86.0986  2.988\nF101   87.5648  107.7335  2.340  0.30  antler"
      problems={dig.setups.flat_map(setup => setup.problems)}
      on.edit={dig.set_log(value)}
    />
    <label class="inline">
      "Angles are in"
      <select value={dig.current.angle_unit} on.change={dig.set_angle_unit(value)}>
        for unit in AngleUnit.all { <option value={unit.name}>{unit.label}</option> }
      </select>
    </label>
  </DropZone>
}

view AddFileButton(destination: Destination) {
  <FileButton
    class="ghost small end"
    accept=".txt,.csv,.tsv"
    on.files={importing.add_files(value, destination)}
  >
    <Icon name={icons.file_plus}/>
    "Add a file"
  </FileButton>
}
