// The dig that README.md has a newcomer paste.
import test_tabs { css, open_tab }
import ./screen { totals, verdicts }

const readme: Str = embed "../../README.md"

test "README.md's dig, pasted as shown, gives the rows that it shows" with test_tabs {
  set_time_limit(120s)
  [_, markers, _, log, rest] = readme.split_text("```\n").list() else panic("it has two blocks")
  tab = open_tab("/")
  tab.resize(1440, 900)
  tab.click("Start a new dig")
  tab.paste("Wall markers", markers)
  tab.paste("Shot log", log)
  tab.click("Setups")
  expect verdicts(tab) == ["Accepted", "Too few markers"] and totals(tab) == ["1 of 2", "2", "1"]

  tab.click("Register")
  rows = tab.texts(css(".released tbody tr"))
  expect rows == ["F1 rib D1 3 3.875 0.917 -0.250", "F2 edge spans femur C2 4 2.960 1.280 -0.300"]
  table = rest.lines().filter(line => line.starts_with("|"))
  expect table[2..].map(row => row.replace("|", "").words().list().join(" ")) == rows
  expect tab.texts(css(".held tbody tr")) == ["F3 B Its setup has too few markers 12"]
  expect tab.is_visible("Export 2 finds as CSV")
}
