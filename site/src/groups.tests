import ./chamber { close_markers, close_shots, femur, good_shots, skull, wall_markers }
import ./grid { Grid }
import ./project { Project }
import ./register
import ./slips { with_each_slip }

const setup_a = "SETUP A\n{good_shots}"
const setup_b = "SETUP B\n{good_shots}"
const repeated = "Its number is in the log more than once"

// The released finds, and then the held ones.
fn listed_in(project: Project) -> List<Text> {
  outcomes = project.outcomes()
  register.entries(outcomes, Grid {})
      .map(it => "{it.find} {it.square}/{it.layer} {it.at.east} {it.at.north} {it.at.height}")
    + register.held(outcomes, Grid {}).map(it => "{it.find}: {it.reason}")
}

fn listed(log: Str) -> List<Text> {
  listed_in(Project { markers: wall_markers, log: setup_a + log })
}

test "a number's points make one find, at their mean" {
  expect listed(femur) == ["F1 C2/4 2.960 1.280 -0.300"]
}

test "a find has its first shot's spelling and line, and its points' different notes" {
  outcomes = Project { markers: wall_markers, log: setup_a + skull }.outcomes()
  expect register.entries(outcomes, Grid {}).map(it => (it.find, it.line, it.note, it.is_unclosed))
    == [("F5", 5, "skull; jaw", true), ("F6", 6, "", false)]
  expect outcomes[0].finds.size == 2 and outcomes[0].count_unclosed() == 1
}

test "a find is held if its points aren't numbered 1, 2 and so on" {
  expect listed(femur.lines()[0])
    == ["F1: Its only point is numbered 1, and brackets are for two or more"]
  expect listed(femur.replace("(2)", "(3)"))
    == ["F1: Its points are numbered 1, 3, and not 1, 2 and so on without a gap"]
  expect listed("{femur}F1(0) 30 120 2.5")
    == ["F1: Its points are numbered 0, 1, 2, and not 1, 2 and so on without a gap"]
}

test "names that are only like a point's are finds of their own" {
  others = ["F1a", "F1.2", "F1(2026)"]
  expect listed(femur + others.map(name => "{name} 30 120 2.5\n").join(""))
    == ["F1 C2/4 2.960 1.280 -0.300"] + others.map(name => "{name} D1/3 3.875 0.917 -0.250")
}

test "a find is held whole if a point is repeated, or another line has its number" {
  (more, count) = each(
    ("F1(2) 30 120 2.5", 1),
    ("F1 (01) 30 120 2.5", 1),
    ("F1 30 120 2.5", 2),
    ("{setup_b}F1(3) 30 120 2.5", 2),
    ("{setup_b}F1(3) 30 120 oops", 1),
    ("{setup_b}{femur}", 2),
  )
  expect listed(femur + more) == List.filled(count, "F1: {repeated}")
}

test "a point in a held setup still holds the other setup's find" {
  project = Project { markers: wall_markers, log: "{setup_a}{femur}{setup_b}F1(3) 30 120 2.5" }
  expect listed_in(project.with_shot_used(project.outcomes()[1].check.shots[0].id, false))
    == ["F1: {repeated}", "F1: Its setup has too few markers"]
}

test "no slip after a point's name releases the rest of its find" {
  (number, gap) = (each("F1", "UW 12"), each("", " "))
  start = "{number}{gap}(3)".lower_ascii()
  separator = if number == "F1" { each(" ", ",", ";", "\t") } else { each(",", ";", "\t") }
  slipped = with_each_slip(["40.0", "120.0", "2.5"].join(separator), 0, ["\n"])
  bone = "{number}(1),30,120,2.5\n{number}(2),30,120,2.4\n"
  expect listed("{bone}{setup_b}{start}{separator}{slipped}")[0] == "{number}: {repeated}"
}

test "a marker that ends in brackets isn't a use of the number before them" {
  markers = "{wall_markers}F1(3) 2 5 1"
  log = "{setup_a}{femur}F1(3) 270 90 3\n{setup_b}F1(3) 270 90 oops"
  expect listed_in(Project { markers, log }) == ["F1 C2/4 2.960 1.280 -0.300"]
}

test "only a find's position decides whether it's outside the grid" {
  log = "F7(1) 323.1301 90 3 1.25\nF7(2) 323.1301 90 3.5 1.25"
  expect listed(log) == ["F7 E4/3 4.600 3.950 -0.250"]
  expect listed(log.replace("3.5", "3.7"))
    == ["F7: It's north of the grid, at E 4.680, N 4.010, H -0.250"]
}

test "the lowest-numbered point that lands on a marker is named, before any other fault" {
  more = each("", "F7(3) 0 90 3\n", "F7(5) 30 120 2.5\n", "F7(1) 30 120 2.5\n")
  expect listed("{more}F7(1) 323.1301 90 3 1.25\nF7(2) 270 90 3")
    == ["F7: Point 2 lands on marker N, so its name may be mistyped"]
}

test "a repeat is named before the numbering, and that before the grid" {
  expect listed("F1(2) 0 90 1\nF1(2) 0 90 1\nF2(2) 0 90 1")
    == ["F1: {repeated}", "F2: Its only point is numbered 2, and brackets are for two or more"]
}

test "the lowest-numbered point that's beyond reach is named" {
  log =
    "{close_shots}{each("", "F1(3) 135 90 0.9 1.25\n")}F1(1) 90 90 0.3 1.25\nF1(2) 135 90 0.71 1.25"
  expect listed_in(Project { markers: close_markers, log })
    == ["F1: Point 2 is 1.502 m from its setup's nearest marker, where 1.500 m is allowed"]
}

test "a find is released if its furthest point is just within reach" {
  log = "{close_shots}F1(1) 90 90 0.3 1.25\nF1(2) 135 90 0.70711 1.25"
  expect listed_in(Project { markers: close_markers, log }) == ["F1 A2/3 0.400 1.750 -0.250"]
}
