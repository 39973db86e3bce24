// Finds the numbers that are in the log more than once, and so could put one find in two squares.
import unicode
import ./field_log { Setup }
import ./groups { Group }

// How many times the log uses each number. The key is its `name_key`.
pub type Tally { counts: Map<Text, Int> }

// Held setups are counted too, or excluding a shot in one setup could hold back a find in another.
pub fn tally(setups: [Setup]) -> Tally {
  claim result.is_of(setups)

  Tally { counts: count_each(numbers_in(setups)) }
}

pub fn Tally.repeats(self, group: Group) -> Bool {
  claim every setups: List<Setup> {
    if @is_of(setups) { result == is_repeated(group, setups) }
  }

  points = group.points
  (@counts.get(unicode.name_key(group.name())) else 0) > points.size
    or points.any(point => points.count(other => other.label.index == point.label.index) > 1)
}

fn numbers_in(setups: [Setup]) -> List<Text> {
  claim every wanted: Text {
    result.count(number => number == wanted) == times_logged(setups, wanted)
  }

  setups.flat_map(setup => numbers_in_setup(setup))
}

fn numbers_in_setup(setup: Setup) -> List<Text> {
  claim every wanted: Text {
    result.count(number => number == wanted) == times_logged_in(setup, wanted)
  }

  unread = setup.problems.flat_map(problem => problem.numbers)
  setup.shots.map(shot => unicode.name_key(shot.label.number))
    + unread.map(number => unicode.name_key(number))
}

fn count_each(numbers: [Text]) -> Map<Text, Int> {
  claim every wanted: Text {
    (result.get(wanted) else 0) == numbers.count(number => number == wanted)
  }

  var counts = Map<Text, Int>()
  for number in numbers { counts.get_or_insert(number, 0) += 1 }

  counts
}

// Another line has its number, whether or not that line can be read, or it has one point twice.
pub spec fn is_repeated(group: Group, setups: [Setup]) -> Bool {
  times_logged(setups, unicode.name_key(group.first.label.number)) > group.points.size
    or any point in group.points {
      group.points.count(other => other.label.index == point.label.index) > 1
    }
}

pub spec fn Tally.is_of(self, setups: [Setup]) -> Bool {
  every name_key: Text {
    (@counts.get(name_key) else 0) == times_logged(setups, name_key)
  }
}

pub spec fn times_logged(setups: [Setup], name_key: Text) -> Int {
  setups.sum(setup => times_logged_in(setup, name_key))
}

spec fn times_logged_in(setup: Setup, name_key: Text) -> Int {
  setup.shots.count(shot => unicode.name_key(shot.label.number) == name_key)
    + setup.problems
      .flat_map(problem => problem.numbers)
      .count(number => unicode.name_key(number) == name_key)
}
