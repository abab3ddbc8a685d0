import ./counting { full }

const dry = Stretch { length: 60, on_laytime: full, on_demurrage: full }
const rain = Stretch { length: 60, on_laytime: 0, on_demurrage: full }
const half_rate = Stretch { length: 60, on_laytime: full / 2, on_demurrage: full }
const storm = Stretch { length: 60, on_laytime: full, on_demurrage: full / 2 }

test "rain stops the clock only while some allowance is left" {
  expect run(61 * full, [dry, rain]) == 60 * full
  expect run(60 * full, [dry, rain]) == 120 * full
  expect run(0, [rain]) == 60 * full
}

test "a storm slows the clock only once no allowance is left" {
  expect run(120 * full, [dry, storm]) == 120 * full
  expect run(60 * full, [dry, storm]) == 90 * full
  expect run(0, [storm]) == 30 * full
}

test "the allowance can run out in the middle of an exception" {
  expect run(10 * full, [half_rate]) == 50 * full
}

test "the minute in which the allowance runs out keeps its laytime rate" {
  expect half_rate.laytime_minutes(full / 4, 0) == 1
  expect run(full / 4, [half_rate]) == full / 2 + 59 * full
  expect run(full / 4, [storm]) == full + 59 * full / 2
}
