test "spaces, tabs, commas and semicolons all separate" {
  expect split(each("F1  2.5 3", "F1\t2.5\t3", "F1, 2.5 ,3", "F1;2.5;3")) == ["F1", "2.5", "3"]
}

test "an empty column keeps its place" {
  expect split("F1\t\t3") == ["F1", "", "3"] and split("\t2\t3") == ["", "2", "3"]
}

test "a name can have spaces when something else separates" {
  expect split("UW 101-377,1,2") == ["UW 101-377", "1", "2"]
}

test "a note can have punctuation" {
  expect note(split("F1 1 2 3 0 molar, worn; left"), 5) == "molar, worn; left"
  expect note(split(`F1,1,2,3,0,"molar, worn",,`), 5) == "molar, worn"
  expect note(split(`F1,1,2,3,0,2" flake`), 5) == `2" flake`
}

test "a number can have a decimal comma" {
  expect number(split("F1;-2,5;3"), 1, "angle") == -2.5
  expect number(["F1", each("", "2.5m", "nan", "1e999")], 1, "angle") fails Unreadable { .. }
}

test "a piece of a text counts as its lines only if it's whole lines" {
  text = "a 1\nb 22\nc 3"
  start = each(0..text.size)
  end = each(start + 1..=text.size)
  expect has_lines(text, text[start..end]) == ([0, 4, 9].has(start) and [3, 8, 12].has(end))
}

test "quotes don't let a name have more words" {
  expect split(`"a b c" 1 2`) == ["a b c", "1", "2"] and split(`"a b c d" 1 2`).size == 1
}

test "only a name loses its quotes when spaces separate the columns" {
  expect split(`"F1" 1 2 3 0 a "big" rib`) == ["F1", "1", "2", "3", "0", "a", `"big"`, "rib"]
}
