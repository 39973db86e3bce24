import icons { Icon }
import extra/panes { Pane, Panes }
import widgets/dialog
import widgets/tabs
import widgets/toasts
import widgets/tooltips
import ./advice
import ./attention { Stage }
import ./dig
import ./example
import ./exclusions
import ./grid_stage { GridStage }
import ./marker_button
import ./markers
import ./notes_stage { NotesStage }
import ./preview { Preview }
import ./project { Project }
import ./register_stage { RegisterStage }
import ./setups_stage { SetupsStage }
import ./shot_table

// The only shot that's ever excluded or put back is the one whose box was clicked, or the one that
// the advice blamed.
claim before dig.use_shot(shot, is_used) {
  (any shot_table.choice(row, is_ticked) returned _ { shot == row.id and is_used == is_ticked })
    or any advice.advise(_, _, _) returned given {
      given is :bad_shot(blamed, _, _) and shot == blamed.id and not is_used
    }
}

claim never uses exclusions.with_shot_used except [dig.use_shot]

// A find is made a marker only after a yes to the question that showed that name and position.
claim before dig.add_marker(offer) {
  dialog.confirm(
    title: marker_button.question(offer.name),
    detail: marker_button.detail(offer.at),
  ) returned true
}

claim never uses markers.with_marker except [dig.add_marker]

// These are in pixels. style.css changes its layout at the same width.
const wide_window = 1040
const stages_width = 600

const layout = [
  Pane { label: "Stages", size: stages_width, least: 420 },
  Pane { label: "Drawings", least: 340 },
]

view Page() {
  <div class="app">
    <Masthead/>
    <Workspace/>
    <toasts.ToastList/>
    <tooltips.Tooltips/>
    <dialog.ConfirmDialog/>
  </div>
}

// The stages and the drawings are side by side if there's room, and otherwise in one column.
view Workspace() {
  var width = Window.size().0

  task follow_window {
    loop {
      await Window.wait_for(["resize"])
      @width = Window.size().0
    }
  }

  <main>
    if @width >= wide_window {
      <Panes panes={layout}>
        view pane(index) {
          if index == 0 { <Stages/> } else { <Preview room={@width - stages_width}/> }
        }
      </Panes>
    } else {
      <Stages/>
      <Preview room={@width}/>
    }
  </main>
}

view Stages() {
  <div class="stages">
    <tabs.Tabs
      id="stages"
      aria-label="Stages"
      items={Stage.all}
      selected={attention.stage}
      on.select={attention.go_to(value)}
    >
      view label(stage) { {stage.label} }
    </tabs.Tabs>
    <tabs.Panel id="stages" class="stage" key={attention.stage.name}>
      match attention.stage {
        :notes => <NotesStage/>
        :setups => <SetupsStage/>
        :grid => <GridStage/>
        :register => <RegisterStage/>
      }
    </tabs.Panel>
  </div>
}

view Masthead() {
  live accepted = dig.outcomes.size - dig.held_setups.size

  <header class="masthead dark">
    <hgroup>
      <h1><Icon name={icons.locate_fixed}/>"Cave Shots to Grid"</h1>
      <p>"Shots from a moving instrument, checked and put on one grid"</p>
    </hgroup>
    <dl class="totals">
      <div><dt>"Setups accepted"</dt><dd>"{@accepted} of {dig.outcomes.size}"</dd></div>
      <div><dt>"Finds released"</dt><dd>{dig.entries.size.with_commas()}</dd></div>
      <div>
        <dt>"Held back"</dt>
        <dd class.warning={not dig.held.is_empty()}>{dig.held.size.with_commas()}</dd>
      </div>
    </dl>
    <div class="row">
      if dig.is_example {
        <span class="muted">"This is an example dig."</span>
      } else {
        <button class="ghost" on.click={await replace_project(example.bear_cave)}>
          "Load the example"
        </button>
      }
      <button disabled={dig.is_blank} on.click={await replace_project(Project {})}>
        "Start a new dig"
      </button>
    </div>
  </header>
  if dig.was_unreadable {
    <p class="alert danger" role="alert">
      "The dig that was saved in this browser couldn't be read."
    </p>
  }
}

fn replace_project(other: Project) {
  if not dig.is_example and not dig.is_blank {
    detail = "Its markers, log, exclusions and grid will be erased from this browser."
    if not await dialog.confirm(
      "Replace this dig?",
      detail: detail,
      accept: "Replace",
      is_destructive: true,
    ) {
      return
    }
  }

  dig.open(other)
  attention.go_to(:notes)
}
