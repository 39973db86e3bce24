import json
import test_tabs { css, open_tab }
import ./chamber { bad_shot, good_shots, season_log, wall_markers }
import ./project { Project }
import ./screen { open_chamber, totals }

with test_tabs

test "a paste is counted as it's read" {
  set_time_limit(120s)
  tab = open_chamber("SETUP A\n{good_shots}F1 30 120 2.5\nSETUP B\nF2 30 120 2.5")
  expect tab.texts(css(".stage .badge")) == ["4 markers", "5 shots in 2 setups"]
  expect totals(tab) == ["1 of 2", "1", "1"]
}

test "a bad line is pointed out, and holds its setup until it's mended" {
  set_time_limit(120s)
  tab = open_chamber("{good_shots}F1 30 120 2.5\nF2 3O 120 2.5")
  expect tab.texts(css(".problems li"))
    == ["Line 5. The horizontal angle has to be a number, not “3O”."]
  expect totals(tab) == ["0 of 1", "0", "1"]
  tab.type("Shot log", "{good_shots}F1 30 120 2.5\nF2 30 120 2.5")
  expect tab.count(css(".problems")) == 0 and totals(tab) == ["1 of 1", "2", "0"]
}

test "only the first few problems are listed" {
  set_time_limit(120s)
  problems = open_chamber("nonsense\n".repeat(8)).texts(css(".problems li"))
  expect problems.size == 6 and problems[5] == "And 3 more."
}

test "a log in gon fits only when it's read as gon" {
  set_time_limit(120s)
  tab = open_chamber("E 0 100 3\nS 100 100 3\nW 200 100 3")
  expect totals(tab)[0] == "0 of 1"
  tab.type("Angles are in", "gon")
  expect totals(tab)[0] == "1 of 1"
}

test "a line's number leads to that line" {
  set_time_limit(120s)
  tab = open_chamber(good_shots + "#\n".repeat(80) + "F1 0 90 1" + "\n#".repeat(83))
  tab.click("Register")
  tab.click("Go to line 84")
  expect tab.is_focused("Shot log")

  // It's the middle line, so the middle of the text has to be in the window.
  (text, frame) = (tab.bounding_box(css("#log")), tab.bounding_box(css(".shot-log")))
  expect frame.y < text.y + text.height / 2.0 < frame.y + frame.height
  tab.press("x")
  expect tab.value("Shot log").contains("#\nxF1 0 90 1")
}

test "files replace the example, and then add to the dig, each once" {
  set_time_limit(120s)
  tab = open_tab("/")
  tab.add_file("markers.csv", "text/csv", wall_markers.replace(" ", ",").replace("\n", "\r\n"))
  tab.add_file("monday.txt", "text/plain", good_shots + "F1 30 120 2.5")
  tab.add_file("tuesday.txt", "text/plain", "F2 30 120 2.5")
  tab.add_file("photo.jpg", "image/jpeg", [0xff, 0xd8])
  tab.drop_files(css(".marker-list"), ["markers.csv"])
  tab.drop_files(css(".shot-log"), ["monday.txt", "tuesday.txt", "monday.txt", "photo.jpg"])
  expect totals(tab) == ["1 of 2", "1", "1"]
  expect tab.is_visible("photo.jpg is empty, or isn't UTF-8 text.")
}

test "no shot of a file is lost, however its lines end" {
  set_time_limit(120s)
  tab = open_chamber("")
  tab.add_file("monday.txt", "text/plain", "{good_shots}F1 30 120 2.5 0\r{bad_shot}F2 0 120 2\r\n")
  tab.drop_files(css(".shot-log"), ["monday.txt"])
  expect totals(tab) == ["0 of 1", "0", "2"]
}

test "the first screen leads on to the setups that need work" {
  set_time_limit(120s)
  tab = open_tab("/")
  tab.click("Review 2 held setups")
  expect tab.has_text(css(".setup.open"), "Without M6 on line 74")
}

test "Enter is saved, as any other key is" {
  set_time_limit(120s)
  tab = open_chamber("  SETUP A")
  tab.press_in("Shot log", "enter")
  typed = tab.value("Shot log")
  tab.reload()
  expect typed.has('\n') and tab.value("Shot log") == typed
}

// Shift+Return gives this break in Apple's Notes and Pages.
test "a pasted shot isn't lost after a line separator" {
  set_time_limit(120s)
  tab = open_chamber("")
  tab.paste("Shot log", "{good_shots}F1 30 120 2.5 0 rib\u{2028}{bad_shot}")
  expect totals(tab) == ["0 of 1", "0", "1"]
}

// These are all of Unicode's line breaks.
const breaks: List<Text> = ["\r\n", "\r", "\u{b}", "\u{c}", "\u{85}", "\u{2028}", "\u{2029}", "\n"]

test "every kind of break ends a line, whether it's saved, pasted or in a file" {
  set_time_limit(120s)
  var markers = "", log = ""
  for index, ending in breaks {
    markers.add("M{index} 1 2 3{ending}")
    log.add("F{index} 30 120 2.5 0{ending}")
  }

  way = each("saved", "pasted", "file")
  tab = open_tab("/")
  tab.click("Start a new dig")
  if way == "saved" {
    tab.store(:local, "project", json.encode(Project { markers, log }))
  } else if way == "pasted" {
    tab.paste("Wall markers", markers)
    tab.paste("Shot log", log)
  } else {
    tab.add_file("markers.txt", "text/plain", markers)
    tab.add_file("log.txt", "text/plain", "SETUP A\n{log}")
    tab.drop_files(css(".marker-list"), ["markers.txt"])
    tab.drop_files(css(".shot-log"), ["log.txt"])
  }

  expect tab.texts(css(".stage .badge")) == ["8 markers", "8 shots in 1 setup"]
  expect tab.value("Wall markers").lines().size == 8
}

test "the angle unit that was chosen outlasts the first file" {
  set_time_limit(120s)
  tab = open_tab("/")
  tab.type("Angles are in", "gon")
  tab.add_file("markers.txt", "text/plain", wall_markers)
  tab.drop_files(css(".marker-list"), ["markers.txt"])
  expect tab.value("Angles are in") == "gon"
}

test "a file isn't mixed with the example's log, even after markers were pasted" {
  set_time_limit(120s)
  tab = open_tab("/")
  tab.type("Wall markers", wall_markers)
  tab.add_file("monday.txt", "text/plain", good_shots + "F101 30 120 2.5")
  tab.drop_files(css(".shot-log"), ["monday.txt"])
  expect tab.texts(css(".stage .badge")) == ["4 markers", "4 shots in 1 setup"]
}

test "a file isn't refused for resembling part of a line" {
  set_time_limit(120s)
  tab = open_chamber(good_shots + "112 30 120 2.55")
  tab.add_file("monday.txt", "text/plain", "12 30 120 2.5")
  tab.drop_files(css(".shot-log"), ["monday.txt"])
  expect tab.texts(css(".stage .badge"))[1] == "5 shots in 2 setups"
}

test "it says when any markers are read north first" {
  set_time_limit(120s)
  tab = open_chamber("")
  notice = css(".marker-list p.alert")
  tab.type("Wall markers", "Point,Northing,Easting,Height\nA,3,1,1\nB,3,2,1\nC,3,3,1")
  expect tab.texts(notice) == ["3 markers are read north first, as the titles say."]
  tab.type("Wall markers", "D,4,3,1\nPt,n,e,z\nA,3,1,1\nPt,e,n,z\nB,2,3,1")
  expect tab.texts(notice) == ["1 marker is read north first, as the titles say."]
  tab.type("Wall markers", "Point,X,Y,Z\nA,3,1,1\nPt,n,e,z")
  expect tab.count(notice) == 0
}

test "Tab leaves a season's log that's all selected, and doesn't change it" {
  set_time_limit(120s)
  log = season_log(30)
  tab = open_tab("/")
  tab.store(:local, "project", json.encode(Project { markers: wall_markers, log }))
  tab.click("Shot log")
  tab.press("ctrl+a")
  tab.press("tab")
  expect tab.is_focused("Angles are in")
  expect tab.value("Shot log") == log
}

test "tabbing round the whole first screen passes both boxes, and changes nothing" {
  set_time_limit(120s)
  (key, is_selected) = (each("tab", "shift+tab"), each(false, true))
  tab = open_tab("/")
  boxes = ["Wall markers", "Shot log"]
  before = boxes.map(box => tab.value(box))
  var visited = List<Text>()
  tab.click("Field notes")
  for _ in 0..30 {
    tab.press(key)
    box = boxes.first_where(box => tab.is_focused(box)) else continue
    expect visited.last() != box
    visited.push(box)
    if is_selected { tab.press("ctrl+a") }
  }

  expect boxes.all(box => visited.has(box))
  expect boxes.map(box => tab.value(box)) == before and tab.is_visible("This is an example dig.")
}
