// Steps for the page tests that make a held find a marker.
import test_tabs { BrowserTab, css }
import ./chamber { main_chamber, passage, wall_markers }
import ./screen { open_chamber }

pub const old_markers: Text = wall_markers.trim()
pub const both_setups: Text = main_chamber + passage

pub const both_finds: List<Text> = [
  "F1 D1 3 3.875 0.917 -0.250",
  "F2 unclosed D4 3 3.800 3.400 -0.250",
]

pub fn open_register(log: Str, list: Str = old_markers) -> BrowserTab {
  tab = open_chamber(log)
  tab.type("Wall markers", list)
  tab.click("Register")
  tab
}

// Presses the button of the find on that line, and returns the name and position that are shown.
pub fn press_marker_button(tab: BrowserTab, line: Int) -> Text {
  tab.click(css(".held tr:has([aria-label='Go to line {line}']) button", text: "Make it a marker"))
  tab.texts(css("dialog"))[0].cut_text(", and shots").0
}

pub fn make_bolt(tab: BrowserTab, line: Int) {
  _ = press_marker_button(tab, line)
  tab.click("Add the marker")
}

pub fn released(tab: BrowserTab) -> List<Text> { tab.texts(css(".released tbody tr")) }
