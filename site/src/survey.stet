// The third stage, which decides for every find whether it's released, and where it belongs.
import ./checks { Check, Limits }
import ./exclusions { ShotId }
import ./field_log { Setup, SetupId }
import ./fit { Pose }
import ./grid { Cell, Grid }
import ./groups { Group }
import ./log_line { Shot }
import ./markers { Marker, Markers, Offer }
import ./reach { Zone }
import ./repeats { Tally }
import ./space { Millimeters, Position, Vector }

part fates

// All that has been read and chosen, apart from the exclusions.
pub data Survey { setups: List<Setup>, markers: Markers, limits: Limits, grid: Grid }

// `offer` is none if it can't be made a marker.
pub data Find { group: Group, setup: SetupId, fate: Fate, offer: Offer? }

pub fn Find.is_released(self) -> Bool { @fate is :released(_, _, _) }

// Whether it's released with a point that has no later marker shot to show that the instrument
// hadn't moved.
pub fn Find.is_unclosed(self, check: Check) -> Bool {
  @is_released()
    and @group.points.any(
      point => not check.shots.any(shot => shot.vouches() and shot.line > point.line)
    )
}

// What came of one setup.
pub data Outcome { check: Check, finds: List<Find> }

pub fn Outcome.count_unclosed(self) -> Size { @finds.count(find => find.is_unclosed(@check)) }

pub fn Survey.convert(self, excluded: [ShotId]) -> List<Outcome> {
  // A setup with too few markers or too much error releases no finds, and no other is held.
  claim every outcome in result {
    every find in outcome.finds {
      (find.fate is :setup_held) == not outcome.check.meets(@limits)
    }
  }

  // A released find lies in its own square and layer, and in no other.
  claim every outcome in result {
    every find in outcome.finds {
      if find.fate is :released(at, own, _) {
        every cell: Cell { @grid.holds(cell, at) == (cell == own) }
      }
    }
  }

  // A good find is released, at its fitted position. Any other is held for its first reason.
  claim every outcome in result {
    every find in outcome.finds { @is_deserved(find.fate, find.group, outcome.check) }
  }

  claim every outcome in result {
    every find in outcome.finds {
      @is_offered_rightly(find.offer, find.group.first, find.fate, outcome.check)
    }
  }

  // No marker is ever placed from a setup that has too few markers or too much error.
  claim every outcome in result {
    every find in outcome.finds { find.offer is none or outcome.check.meets(@limits) }
  }

  // Each setup is checked on its own shots, and its finds are put down to it.
  claim identical(result.map(outcome => outcome.check.setup), @setups)
  claim identical(
    result.map(outcome => outcome.check),
    checks.check_setups(@setups, @markers, @limits, excluded),
  )

  claim every outcome in result {
    every find in outcome.finds { find.setup == outcome.check.setup.id }
  }

  // The finds are gathered from all of the setup's shots that aren't to a marker.
  claim every outcome in result {
    identical(
      outcome.finds.map(find => find.group),
      groups.gather(outcome.check.setup.shots.filter(shot => not @markers.has(shot.point))),
    )
  }

  // The exclusions reach a setup's finds only through its own check. `exclusion_stays_in_its_setup`
  // needs this to prove the brief's third rule.
  claim every outcome in result {
    identical(outcome.finds, @finds_of(outcome.check, repeats.tally(@setups)))
  }

  tally = repeats.tally(@setups)
  checked = checks.check_setups(@setups, @markers, @limits, excluded)
  prove every check in checked { (check.verdict == :accepted) == check.meets(@limits) }
  outcomes = checked.map(check => Outcome { check, finds: @finds_of(check, tally) })
  prove every outcome in outcomes {
    (outcome.check.verdict == :accepted) == outcome.check.meets(@limits)
  }

  prove every outcome in outcomes { identical(outcome.finds, @finds_of(outcome.check, tally)) }
  prove every outcome in outcomes {
    every find in outcome.finds {
      @is_offered_rightly(find.offer, find.group.first, find.fate, outcome.check)
    }
  } by {
    offers_are_right(self, outcome.finds, outcome.check, tally)
  }

  prove every outcome in outcomes {
    every find in outcome.finds { @is_deserved(find.fate, find.group, outcome.check) }
  } by {
    fates_are_deserved(self, outcome.finds, outcome.check, tally)
  }

  outcomes
}

fn Survey.finds_of(self, check: Check, tally: Tally) -> List<Find> {
  proved require tally.is_of(@setups)
  claim identical(
    result.map(find => find.group),
    groups.gather(check.setup.shots.filter(shot => not @markers.has(shot.point))),
  )

  claim every find in result { find.setup == check.setup.id }
  claim every find in result { @is_deserved(find.fate, find.group, check) }
  claim every find in result {
    @is_offered_rightly(find.offer, find.group.first, find.fate, check)
  }

  shots = check.setup.shots.filter(shot => not @markers.has(shot.point))
  zone = reach.zone_of(check.vouching_markers(@markers), @limits.reach)
  var finds = List<Find>()
  for group in groups.gather(shots) {
    // `is_deserved` is too large to carry through the loop, so it's taken from `fate_of` at the
    // end.
    invariant every find in finds { @fate_of(find.group, check, zone, tally) returns _ }
    invariant every find in finds {
      identical(find.fate, @fate_of(find.group, check, zone, tally))
    }

    invariant every find in finds {
      @is_offered_rightly(find.offer, find.group.first, find.fate, check)
    }

    fate = @fate_of(group, check, zone, tally)
    offer = @offer_for(group.first, fate, check, zone)
    finds.push(Find { group, setup: check.setup.id, fate, offer })
  }

  finds
}

// A find is held for just its first reason, so the reach may not have been looked at yet.
fn Survey.offer_for(self, shot: Shot, fate: Fate, check: Check, zone: Zone) -> Offer? {
  proved require @is_zone_of(zone, check)
  claim @is_offered_rightly(result, shot, fate, check)

  if fate is :released(_, _, _) { return none }
  (:accepted, some(pose), none) = (check.verdict, check.pose, shot.label.index) else return none
  point = pose.place(shot.sight)
  if @marker_near(point) is not none or zone.distance_to(point) > zone.allowed { return none }
  Offer { name: shot.label.number, at: point.rounded(), placed_by: shot.measured }
}

// It can be made a marker exactly when it's held, has no brackets, is from an accepted setup,
// misses the markers and is within reach. The marker would have its shot's name and measurement,
// and be where the fit puts that shot, rounded.
pub spec fn Survey.is_offered_rightly(
  self,
  offer: Offer?,
  shot: Shot,
  fate: Fate,
  check: Check,
) -> Bool {
  opaque
  (:accepted, some(pose)) = (check.verdict, check.pose) else return offer is none
  point = pose.place(shot.sight)
  if fate is not :released(_, _, _)
      and shot.label.index is none
      and (every marker in @markers.usable() { not is_on(marker, point) })
      and reach.covers(checks.markers_vouching_for(check, @markers), @limits.reach, point) {
    identical(offer, some(Offer {
      name: shot.label.number,
      at: point.rounded(),
      placed_by: shot.measured,
    }))
  } else {
    offer is none
  }
}

// Excluding a marker shot, or putting it back, changes nothing about any other setup in the log.
pub proof fn exclusion_stays_in_its_setup(
  survey: Survey,
  excluded: List<ShotId>,
  changed: List<ShotId>,
  shot: ShotId,
) {
  require every id: ShotId { id == shot or changed.has(id) == excluded.has(id) }
  claim if survey.convert(excluded) returns before {
    if survey.convert(changed) returns after {
      every index, outcome in before {
        (any listed in outcome.check.shots { listed.id == shot })
          or identical(after[index], outcome)
      }
    }
  }

  checks.only_own_exclusions_count(survey.setups, survey.markers, survey.limits, excluded, changed)
}

// The two rules are too large for the prover to carry through lists without these lemmas.
proof fn fates_are_deserved(survey: Survey, finds: List<Find>, check: Check, tally: Tally) {
  require tally.is_of(survey.setups)
  require identical(finds, survey.finds_of(check, tally))
  claim every find in finds { survey.is_deserved(find.fate, find.group, check) }
}

proof fn offers_are_right(survey: Survey, finds: List<Find>, check: Check, tally: Tally) {
  require tally.is_of(survey.setups)
  require identical(finds, survey.finds_of(check, tally))
  claim every find in finds {
    survey.is_offered_rightly(find.offer, find.group.first, find.fate, check)
  }
}
