// The stage where each setup's fit is reviewed.
import icons { Icon }
import ./attention
import ./checks
import ./diagnosis { Diagnosis }
import ./dig
import ./number_field { NumberField }
import ./shot_table { ShotTable }
import ./space { Millimeters }
import ./survey { Outcome }

pub view SetupsStage() {
  <section class="stack">
    <h2>"Fit to the wall markers"</h2>
    <p class="muted">
      "A setup releases its finds only if it meets the first two limits. A find is also held back if it's further from the nearest marker that its setup uses than the reach times those markers' spread."
    </p>
    <div class="fields">
      <NumberField
        label="Markers needed"
        current={dig.current.limits.least_markers}
        parse={text => checks.MarkerCount.of(try text.to_int())}
        allowed="a whole number, 2 or more"
        on.edit={dig.set_least_markers(value)}
      />
      <NumberField
        label="Largest miss allowed"
        unit="mm"
        current={dig.current.limits.tolerance}
        parse={text => checks.Tolerance.of(try Millimeters.read(text))}
        allowed="0.1 or more, to one decimal"
        on.edit={dig.set_tolerance(value)}
      />
      <NumberField
        label="Reach"
        unit="× spread"
        current={dig.current.limits.reach}
        parse={text => checks.Reach.of(try text.to_int())}
        allowed="a whole number from 1 to 100"
        on.edit={dig.set_reach(value)}
      />
    </div>
  </section>
  if dig.outcomes.is_empty() {
    <p class="empty">"There are no setups yet. Paste a shot log under Field notes."</p>
  }
  <ul class="setups">
    for outcome in dig.outcomes key outcome.check.setup.line { <SetupCard outcome={outcome}/> }
  </ul>
}

view SetupCard(outcome: Outcome) {
  live check = outcome.check
  live is_open = attention.setup?.setup.id == @check.setup.id

  <li class="setup" class.open={@is_open}>
    <button
      class="plain"
      aria-expanded={@is_open}
      on.click={attention.toggle_setup(@check.setup.id)}
    >
      <Icon name={icons.chevron_right}/>
      <span class="title">
        <span><strong>{@check.setup.id.label()}</strong>" {@check.setup.note}"</span>
        <small class="muted">{summary(outcome)}</small>
      </span>
      <span
        class="badge"
        class.success={@check.verdict == :accepted}
        class.danger={@check.verdict != :accepted}
      >
        {@check.verdict.label}
      </span>
    </button>
    if @is_open {
      <div class="stack">
        <Diagnosis check={@check}/>
        if not @check.shots.is_empty() { <ShotTable check={@check}/> }
        if @check.pose is some(pose) and @check.verdict == :accepted {
          at = pose.station.rounded()
          bearing = pose.turn.to_degrees().round_to(2).floor_mod(360.0)
          <p class="muted station-note">
            "The instrument stood at E {at.east}, N {at.north}, H {at.height}, with its zero on a bearing of {bearing.to_fixed(2)}°."
          </p>
        }
      </div>
    }
  </li>
}

fn summary(outcome: Outcome) -> Text {
  markers = outcome.check.count_markers().with_noun("marker", "markers")
  miss = outcome.check.worst_miss().map(worst => " · worst miss {worst} mm") else ""
  count = outcome.count_unclosed()
  unclosed = if count == 0 { "" } else { " · {count.with_noun("unclosed find", "unclosed finds")}" }
  "{outcome.finds.size.with_noun("find", "finds")} · {markers}{miss}{unclosed}"
}
