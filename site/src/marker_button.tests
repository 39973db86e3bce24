import test_tabs { BrowserTab, css, open_tab }
import ./bolt_steps {
  both_finds, both_setups, make_bolt, old_markers, open_register, press_marker_button, released,
}
import ./chamber { main_chamber, other_bolts }
import ./screen { totals }

with test_tabs

const origin = "from-shot:323.1301/90/5/0"

// The lines of the held finds that have the button.
fn offered_lines(tab: BrowserTab) -> List<Text> {
  tab.texts(css(".held tbody tr:has(button.small) button.link"))
}

fn marker_list(tab: BrowserTab) -> Text {
  tab.click("Field notes")
  tab.value("Wall markers")
}

test "the button shows the name and position, and nothing changes without a yes" {
  set_time_limit(120s)
  tab = open_register(both_setups)
  saved = tab.stored(:local, "project")
  expect totals(tab) == ["1 of 2", "1", "3"] and offered_lines(tab) == ["5"]
  expect tab.count(css("button", text: "Make it a marker")) == 1
  expect press_marker_button(tab, 5)
    == "Make T1 a wall marker? It will be at E 6.000, N 5.000, H 1.000"
  expect saved is not none and tab.stored(:local, "project") == saved
  tab.click("Cancel")
  _ = press_marker_button(tab, 5)
  tab.press("escape")
  expect tab.stored(:local, "project") == saved and totals(tab) == ["1 of 2", "1", "3"]
}

test "a new marker is used, drawn and saved, until its line is deleted" {
  set_time_limit(120s)
  tab = open_register(both_setups)
  make_bolt(tab, 5)
  expect tab.is_visible("Added T1 to the wall markers.")
  for _ in 0..2 {
    tab.click("Register")
    expect totals(tab) == ["2 of 2", "2", "0"] and released(tab) == both_finds
    expect tab.texts(css(".plan .marker")) == ["N", "E", "S", "W", "T1"]
    expect marker_list(tab) == "{old_markers}\nT1 6.000 5.000 1.000 {origin}"
    expect tab.is_visible("5 markers") and tab.value("Shot log") == both_setups
    tab.reload()
  }

  tab.type("Wall markers", old_markers)
  tab.click("Register")
  expect totals(tab) == ["1 of 2", "1", "3"] and offered_lines(tab) == ["5"]
}

test "a setup that misses the new marker is held" {
  set_time_limit(120s)
  tab = open_register(both_setups.replace("T1 90 90 1", "T1 90 90 1.05"))
  make_bolt(tab, 5)
  expect released(tab) == both_finds[..1]
  expect tab.texts(css(".held tbody tr")) == ["F2 B Its setup has too much error 12"]
  expect marker_list(tab) == "{old_markers}\nT1 6.000 5.000 1.000 {origin}"
}

test "the row that's pressed gives the position, and an earlier setup is judged by it" {
  set_time_limit(120s)
  tab = open_register(both_setups.replace("T1 90 90 1", "T1 90 90 1.004") + "W 243.4349 90 6.7082")
  expect totals(tab)[0] == "2 of 2" and offered_lines(tab) == ["5", "11"]
  expect press_marker_button(tab, 11)
    == "Make T1 a wall marker? It will be at E 6.004, N 5.000, H 1.000"
  tab.click("Add the marker")
  expect released(tab) == ["F1 D1 3 3.876 0.917 -0.250", "F2 D4 3 3.800 3.400 -0.250"]
  tab.click("Setups")
  expect tab.texts(css(".setup small"))[0] == "1 find · 5 markers · worst miss 2.8 mm"
  expect marker_list(tab) == "{old_markers}\nT1 6.004 5.000 1.000 from-shot:90/90/1.004/0"
}

test "the row that's pressed gives the origin, even if another has the same position" {
  set_time_limit(120s)
  tab = open_register("{both_setups}W 243.43495 90 6.7082")
  expect press_marker_button(tab, 5)
    == "Make T1 a wall marker? It will be at E 6.000, N 5.000, H 1.000"
  tab.click("Cancel")
  make_bolt(tab, 11)
  expect marker_list(tab) == "{old_markers}\nT1 6.000 5.000 1.000 from-shot:90/90/1/0"
}

test "only a find that's within reach, off the markers and without brackets has the button" {
  set_time_limit(120s)
  tab = open_register(main_chamber + other_bolts)
  expect totals(tab)[2] == "6" and offered_lines(tab) == ["5", "8"]
  expect tab.texts(css(".held tbody tr"))[2]
    == "T3 A It's east of the grid, at E 23.001, N 2.000, H 1.000 9"
  expect press_marker_button(tab, 8)
    == "Make T2 a wall marker? It will be at E 23.000, N 2.000, H 1.250"
}

test "a list that's north first gets its line north first" {
  set_time_limit(120s)
  list = "Point N E Z\nN 5 2 1\nE 2 5 1\nS -1 2 1\nW 2 -1 1"
  tab = open_register(both_setups, list: list)
  expect press_marker_button(tab, 5)
    == "Make T1 a wall marker? It will be at E 6.000, N 5.000, H 1.000"
  tab.click("Add the marker")
  expect released(tab) == both_finds and marker_list(tab) == "{list}\nT1 5.000 6.000 1.000 {origin}"
}

test "a name of two words is kept, as the pressed row spells it" {
  set_time_limit(120s)
  tab = open_register(
    both_setups
      .replace("T1 323.1301 90 5", "Bolt 7,323.1301,90,5")
      .replace("T1 90 90 1", "bolt 7,90,90,1")
  )
  make_bolt(tab, 5)
  expect released(tab) == both_finds and tab.texts(css(".plan .marker"))[4] == "Bolt 7"
  expect marker_list(tab) == "{old_markers}\nBolt 7,6.000,5.000,1.000,{origin}"
}

test "a bolt that's further out than the list can hold is refused" {
  set_time_limit(120s)
  list = "N 99999997 5 1\nE 1e8 2 1\nS 99999997 -1 1\nW 99999994 2 1"
  tab = open_register(main_chamber, list: list)
  make_bolt(tab, 5)
  expect tab.is_visible(
    "T1 wasn't added, because the marker list can't hold that name and position."
  )
  expect marker_list(tab) == list
}

test "two tabs that are asked about one bolt add it once" {
  set_time_limit(120s)
  tab = open_register(both_setups)
  other = open_tab("/")
  other.click("Register")
  _ = press_marker_button(tab, 5)
  make_bolt(other, 5)
  tab.click("Add the marker")
  expect tab.is_visible("T1 wasn't added, because the dig has changed since it was shown.")
  expect marker_list(tab) == "{old_markers}\nT1 6.000 5.000 1.000 {origin}"
}

test "a marker isn't added if another tab has moved its shot since it was shown" {
  set_time_limit(120s)
  tab = open_register(both_setups)
  _ = press_marker_button(tab, 5)
  open_tab("/").type("Shot log", both_setups.replace("323.1301 90 5", "323.1301 90 6"))
  tab.click("Add the marker")
  expect tab.is_visible("T1 wasn't added, because the dig has changed since it was shown.")
  expect marker_list(tab) == old_markers
}

test "another tab's other edits are kept, and its titles are followed" {
  set_time_limit(120s)
  tab = open_register(both_setups)
  _ = press_marker_button(tab, 5)
  other = open_tab("/")
  other.type("Wall markers", "{old_markers}\nP N E Z\nM9 9 8 7")
  other.type("Shot log", "# Friday\n{both_setups}")
  tab.click("Add the marker")
  expect released(tab) == both_finds
  expect marker_list(tab) == "{old_markers}\nP N E Z\nM9 9 8 7\nT1 5.000 6.000 1.000 {origin}"
  expect tab.value("Shot log") == "# Friday\n{both_setups}"
}
