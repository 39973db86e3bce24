// Says why a setup is held, and what could be done about it.
import ./advice
import ./checks { Check }
import ./dig
import ./line_link { LineLink }

pub view Diagnosis(check: Check) {
  if check.verdict == :accepted { return }
  <div class="diagnosis">
    match check.verdict {
      :unreadable_lines => {
        problem = check.setup.problems.first() else return
        <p>
          "Line " <LineLink line={problem.line}/>
          " can't be read. {problem.message} Mend that, or begin line {problem.line} of the log with # and a space to leave it out."
        </p>
      }
      :too_few_markers => {
        count = check.count_markers().with_noun("marker", "different markers")
        <p>
          "It uses {count}, and needs {dig.current.limits.least_markers}. A shot counts only if it has the name of a wall marker, and markers that have the same coordinates count as one."
        </p>
      }
      :markers_too_close => <p>
        "Seen from above, the markers that count are all within {F64(checks.least_spread) / 1000.0} m of each other, so they can't show which way the instrument faced."
      </p>
      else => <ErrorAdvice check={check}/>
    }
  </div>
}

view ErrorAdvice(check: Check) {
  claim never uses Storage.set except [dig.use_shot]

  match advice.advise(check, dig.markers, dig.current.limits) {
    :moved(from, to) => <p>
      "The marker shots stop agreeing between lines {from} and {to}, so the instrument may have moved. If it did, add a SETUP line where that happened. Excluding shots would only hide it."
    </p>
    :bad_shot(shot, others_miss, lands_on) => {
      <p>
        "Without {shot.marker.name} on line {shot.line}, the other shots agree within {others_miss} mm."
        if lands_on is some(name) { " It lands on {name}, so it may just have the wrong name." }
      </p>
      <button class="small" on.click={dig.use_shot(shot.id, false)}>"Exclude that shot"</button>
    }
    :no_single_cause => <p>
      "No single exclusion would make it pass. Check the angle unit, and the markers' names and coordinates."
    </p>
  }
}
