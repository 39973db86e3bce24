import ./chamber { one_station }

fn outline(log: Str) -> List<Text> {
  read(log, :degrees, one_station).map(setup => {
    points = setup.shots.map(shot => "{shot.point}@{shot.line}").join(" ")
    "{setup.id.label()}@{setup.line}: {points}"
  })
}

test "each shot goes to the setup above it" {
  log = "SETUP A\nM1 0 90 1\n\n# lunch\nF1 0 90 1\nstation,B,,,\nStn: C\nF2 0 90 1"
  expect outline(log) == ["A@1: M1@2 F1@5", "B@6: ", "C@7: F2@8"]
  expect outline("").is_empty()
}

test "setups that share a name, or have none, stay apart" {
  log = "F1 0 90 1\nSETUP\nSETUP A\nSETUP A"
  expect outline(log) == ["Unnamed@1: F1@1", "Unnamed (2)@2: ", "A@3: ", "A (2)@4: "]
}

test "the rest of a heading is its note" {
  heading = each("SETUP A 3 May, café", "SETUP,A,\"3 May, café\",,")
  expect read(heading, :degrees, one_station)[0].note == "3 May, café"
}

// Joining two exported files leaves a byte order mark, and a word processor leaves no-break spaces.
test "an invisible character doesn't turn a heading into a find" {
  heading = each("\u{feff}SETUP 2 14 7 26", "SETUP\u{a0}2 14 7 26", "\u{a0}SETUP 2\u{a0}14 7 26")
  expect outline("SETUP 1\n{heading}\nF1 0 90 1") == ["1@1: ", "2@2: F1@3"]
}

test "a marker's name begins a shot if a reading follows it, and otherwise may be a heading" {
  log = "STN 4,,,\nSTN 4,0,90,1\nSTN 4 wet\nSTN 5,0,90,1"
  expect outline(log) == ["4@1: STN 4@2", "4 (2)@3: STN 5@4"]
}

test "a line that can't be read stays with its setup" {
  setups = read("SETUP A\nSETUP B\nSTEUP C\nF1 0 90 1", :degrees, one_station)
  expect setups[0].problems.is_empty() and setups[1].problems.map(it => it.line) == [3]
}

test "any text can be read" (text: Text, unit: AngleUnit) {
  expect read("SETUP {text}\n{text}", unit, one_station).size >= 1
}

test "a file always starts a setup of its own" {
  expect with_file("SETUP A", "day 2.csv", "F1 0 90 1", one_station)
    == "SETUP A\nSETUP day-2\nF1 0 90 1"
  expect with_file("SETUP A\n", "b.txt", "# wet\nSETUP B", one_station) == "SETUP A\n# wet\nSETUP B"
  expect with_file("", "c.csv", "STN 4,0,90,1", one_station) == "SETUP c\nSTN 4,0,90,1"
}
