import codec
import sha256
import ./register

// The example's shots were worked out from these positions by a separate program, which added a
// millimeter or two of noise to the marker shots.
const true_positions: List<(Text, F64, F64, F64)> = [
  ("F101", 102.451, 202.109, 49.697),
  ("F119", 102.400, 201.389, 49.722),
  ("F120", 103.633, 202.105, 49.494),
  ("F141", 101.609, 202.078, 49.794),
  ("F142", 103.490, 201.898, 49.587),
  ("F165", 103.398, 203.073, 49.576),
  ("F166", 104.830, 202.412, 49.499),
  ("F178", 105.430, 201.965, 49.454),
  ("F184", 100.825, 201.465, 49.785),
  ("F186", 102.493, 203.362, 49.645),
  ("F188", 104.355, 203.265, 49.450),
]

test "without the bad shot, finds come out within 3 mm of where they were buried" {
  survey = bear_cave.survey()
  bad_shot = survey.convert([])[2].check.shots[3].id
  entries = register.entries(survey.convert([bad_shot]), survey.grid)
  for (name, east, north, height) in true_positions {
    at = entries.first_where(entry => entry.find == name)?.at else panic("it's released")
    expect F64(at.east).is_near(east, 0.003) and F64(at.north).is_near(north, 0.003)
    expect F64(at.height).is_near(height, 0.003)
  }
}

test "each marker shot's exclusion changes its own setup and no other" {
  survey = bear_cave.survey()
  before = survey.convert([])
  for own, outcome in before {
    for shot in outcome.check.shots {
      for index, after in survey.convert([shot.id]) {
        expect (after != before[index]) == (index == own)
      }
    }
  }
}

test "it has long bones and a skull" {
  entries = register.entries(bear_cave.outcomes(), bear_cave.grid)
  expect entries
      .filter(entry => entry.axis is not none)
      .map(entry => "{entry.note} {entry.points.size}")
    == ["bear femur 2", "bear tibia 2", "bear skull 6", "bear humerus 2"]
}

test "every setup but the fourth has a closing shot" {
  survey = bear_cave.survey()
  outcomes = survey.convert([survey.convert([])[2].check.shots[3].id])
  expect outcomes.map(outcome => outcome.count_unclosed()) == [0, 0, 0, 12, 0]
}

test "the example that an earlier page saved still makes way for a file" {
  // These are the digests of those pages' logs.
  (old_log, digest) = each(
    (earliest_log, "1a7418083b13ef5c465e02cf626eb4a30d4f855679905f5f582b78b190d479d2"),
    (earlier_log, "086861ca86ef7acc7dfd6b163bc123bd2b80284ad9b46806d4f18f7977b633cc"),
  )
  expect codec.hex(sha256.sha256(old_log)) == digest
  saved = Project { ..bear_cave, log: old_log }
  expect is_in(saved) and cleared_from(saved) == Project {}
}
