import json
import test_tabs { css, open_tab }
import ./chamber { good_shots, wall_markers }
import ./project { Project, from_saved }
import ./screen { totals, verdicts }
import ./twins { Aim, NamedDay, log_of, marker_shots_in }

// Writes the exclusion as the earlier page did.
fn old_exclusion(days: [NamedDay], own: Size, at: Size, aim: Aim) -> Text {
  day = days[own]
  setup =
    json.fill(`{"name":?,"repeat":?}`, day.name.name, days[..own].count(it => it.name == day.name))
  sight = json.fill(`{"east":0,"north":?,"height":0}`, if aim.is_long { 3.08 } else { 3.0 })
  repeat = day.aims[..min(at, day.aims.size)].count(
    it => (it.is_north, it.is_long) == (aim.is_north, aim.is_long)
  )
  marker = if aim.is_north { "N" } else { "E" }
  "\{\"setup\":{setup},\"marker\":\"{marker}\",\"sight\":{sight},\"repeat\":{repeat}}"
}

fn opened(list: Str, days: [NamedDay], exclusions: [Text]) -> Project {
  texts = "\"markers\":{json.quote(list)},\"log\":{json.quote(log_of(days))}"
  from_saved("\{{texts},\"excluded\":[{exclusions.join(",")}]}") else panic("it can be read")
}

test "a dig that the earlier page saved opens with the same shots excluded" (
  days: List<NamedDay>,
  deleted: Aim,
) {
  var exclusions = List<Text>()
  for own, day in days {
    for at, aim in day.aims {
      if aim.is_unticked { exclusions.push(old_exclusion(days, own, at, aim)) }
    }

    // This one's shot has gone from the end of the setup, and no twin may take its place.
    exclusions.push(old_exclusion(days, own, day.aims.size, deleted))
  }

  project = opened(wall_markers, days, exclusions)
  expect marker_shots_in(project).map(shot => shot.is_used)
    == days.flat_map(day => day.aims.map(aim => not aim.is_unticked))
  expect from_saved(json.encode(project)) == project
}

test "an earlier page's exclusion waits for its marker to be mended, but never passes to a twin" {
  aim = Aim { is_north: true, is_long: true, is_unticked: true }
  days = List.filled(2, NamedDay { name: :a, aims: [aim] })
  own = each(0, 1)
  var project = opened("N 2 5", days, [old_exclusion(days, own, 0, aim)])
  project.markers = wall_markers
  expect marker_shots_in(project).map(shot => shot.is_used) == [own == 1, true]
}

// The earlier page wrote this, with N excluded in the second of two identical setups.
const earlier_dig = `{"markers":"N 2 5 1\nE 5 2 1\nS 2 -1 1\nW -1 2 1\n","log":"SETUP A\nE 0 90 3\nS 90 90 3\nW 180 90 3\nN 270 90 3.08\nF1 30 120 2.5\nSETUP A\nE 0 90 3\nS 90 90 3\nW 180 90 3\nN 270 90 3.08\nF2 30 120 2.4","angle_unit":"degrees","limits":{"least_markers":3,"tolerance":10.0},"grid":{"west":0.000,"south":0.000,"datum":0.000,"square_size":1.000,"layer_thickness":0.100,"columns":5,"rows":4,"layers":10},"excluded":[{"setup":{"name":"A","repeat":1},"marker":"N","sight":{"east":-3.080,"north":0.000,"height":0.000},"repeat":0}]}`

test "a dig that the earlier page saved keeps its exclusion through an edit, until it's undone"
    with test_tabs {
  set_time_limit(120s)
  tab = open_tab("/")
  tab.store(:local, "project", earlier_dig)
  tab.reload()
  tab.click("Setups")
  expect verdicts(tab) == ["Too much error", "Accepted"]
  expect tab.value("Reach") == "3"
  tab.click("Register")
  expect tab.texts(css(".released tbody button")) == ["F2"]

  tab.click("Field notes")
  tab.type("Shot log", "SETUP A\n{good_shots}{tab.value("Shot log")}")
  tab.reload()
  tab.click("Setups")
  expect verdicts(tab) == ["Accepted", "Too much error", "Accepted"]
  tab.click(css(".setup:last-child > button"))
  tab.click("Use N on line 15")
  tab.reload()
  expect totals(tab) == ["1 of 3", "0", "2"]
}
