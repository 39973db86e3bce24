// Looks for the likeliest reason why a setup has too much error. It only advises, and changes
// nothing.
import ./checks { Check, Limits }
import ./fit
import ./marker_shots { MarkerShot }
import ./markers { Markers }
import ./space { Millimeters }

pub type Advice =
  // The marker shots up to one line agree, and so do those from another, but not with each other.
  | moved(after_line: Size, before_line: Size)
  // The setup passes without this shot, which may have been aimed at another marker.
  | bad_shot(shot: MarkerShot, others_miss: Millimeters, lands_on: Text?)
  | no_single_cause

pub fn advise(check: Check, markers: Markers, limits: Limits) -> Advice {
  // The shot that it blames is one that this setup uses, and the setup passes without it.
  claim if result is :bad_shot(shot, _, _) {
    (any own in check.shots { own.is_used and identical(own, shot) })
      and checks.judge(
        check.setup,
        check.used().filter(other => other.line != shot.line),
        limits,
      ).verdict == :accepted
  }

  // A move comes first, since excluding the shot that reveals it would release misplaced finds.
  find_move(check, limits) else find_bad_shot(check, markers, limits) else :no_single_cause
}

fn find_move(check: Check, limits: Limits) -> Advice? {
  used = check.used()
  for split in 1..used.size {
    (early, late) = (used[..split], used[split..])
    if not agree(early, limits) or not agree(late, limits) { continue }
    (from, to) = (used[split - 1].line, used[split].line)
    passing =
      [early, late].count(shots => checks.judge(check.setup, shots, limits).verdict == :accepted)
    if passing == 2 or (passing == 1 and has_finds_between(check, from, to)) {
      return :moved(from, to)
    }
  }

  none
}

fn agree(shots: [MarkerShot], limits: Limits) -> Bool {
  ties = shots.map(shot => shot.tie())
  pose = fit.best_pose(ties)
  ties.all(tie => pose.miss(tie) <= limits.tolerance)
}

fn has_finds_between(check: Check, from: Size, to: Size) -> Bool {
  check.setup.shots.count(shot => from < shot.line < to)
    > check.shots.count(shot => from < shot.line < to)
}

fn find_bad_shot(check: Check, markers: Markers, limits: Limits) -> Advice? {
  used = check.used()
  trials = used.filter_map(shot => {
    rest = checks.judge(check.setup, used.filter(other => other.line != shot.line), limits)
    if rest.verdict != :accepted { return none }
    some((shot, try rest.pose, try rest.worst_miss()))
  })

  (shot, pose, others_miss) = try trials.min_by(trial => trial.2)
  lands_on = markers.usable().first_where(
    marker => pose.miss(fit.Tie { sight: shot.sight, target: marker.at }) <= limits.tolerance
  )
  :bad_shot(shot, others_miss, lands_on?.name)
}
