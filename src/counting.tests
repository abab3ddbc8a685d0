const half = full / 2

const rules = Rules {
  exceptions: [
    Exception { cause: "rain", share: 0, scope: :until_spent },
    Exception { cause: "crane", share: half, scope: :always },
    Exception { cause: "swell", share: half, scope: :until_spent },
    Exception { cause: "weekend", share: 0, scope: :until_spent, unless_used: true },
    Exception { cause: "storm", share: full / 4, scope: :once_spent },
  ],
  early_work: full * 3 / 4,
}

test "an ordinary minute counts in full, even if nobody works" {
  expect rules.share([], each(false, true)) == full
}

test "the lowest of several exceptions wins" {
  expect rules.share([:cause("crane"), :cause("swell")], false) == half
  expect rules.share([:cause("crane"), :cause("rain")], false) == 0
  expect rules.share([:cause("crane"), :cause("crane")], false) == half
}

test "only the lasting exception is left once the allowance is spent" {
  expect rules.share([:cause("rain")], true) == full
  expect rules.share([:cause("crane"), :cause("rain")], true) == half
}

test "an exception that says once spent takes nothing off until then" {
  expect rules.share([:cause("storm")], false) == full
  expect rules.share([:cause("storm"), :cause("crane")], false) == half
  expect rules.share([:cause("storm"), :cause("crane")], true) == full / 4
}

test "work lifts only an exception that says unless used" {
  expect rules.share([:cause("weekend")], false) == 0
  expect rules.share([:cause("weekend"), :work], false) == full
  expect rules.share([:cause("rain"), :work], false) == 0
}

test "only work counts before the clock starts, and nothing after completion" {
  expect rules.share([:waiting], false) == 0
  expect rules.share([:waiting, :work], false) == full * 3 / 4
  expect rules.share([:waiting, :work, :cause("crane")], false) == half
  expect rules.share([:completed, :work], false) == 0
}
