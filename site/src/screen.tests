// Steps that the page tests share.
import test_tabs { BrowserTab, css, open_tab }
import ./chamber { wall_markers }

// Opens the page, and pastes the simple chamber's markers and this log.
pub fn open_chamber(log: Str) -> BrowserTab {
  tab = open_tab("/")
  tab.resize(1440, 900)
  tab.click("Start a new dig")
  tab.type("Wall markers", wall_markers)
  tab.type("Shot log", log)
  tab
}

// The setups that are accepted, the finds that are released, and those that are held back.
pub fn totals(tab: BrowserTab) -> List<Text> { tab.texts(css(".totals dd")) }

pub fn center_of(tab: BrowserTab, circle: Str) -> Text {
  ["cx", "cy"].map(name => tab.attribute(css(circle), name) else "none").join(" ")
}

pub fn retype_log(tab: BrowserTab, log: Str) {
  tab.click("Field notes")
  tab.type("Shot log", log)
}

// An open setup may have other badges, in its table of shots.
pub fn verdicts(tab: BrowserTab) -> List<Text> { tab.texts(css(".setup > button .badge")) }
