// What it means to count time, for the claims about an account. A diary gives the facts of each
// minute. Nothing here is ever run: timekeeping.stet is the code that's proved against it.
import ./counting { Fact, Rules, count_alike, lowest_share }
import ./minutes { earliest }

// What an account means: the clock at `end`, when each earlier minute has added its one share.
pub spec fn minute_by_minute(
  rules: Rules,
  allowance: Int,
  diary: fn(Int) -> [Fact],
  end: Int,
) -> Int {
  decreases max(end - earliest, 0)
  claim 0 <= result <= max(end - earliest, 0) * counting.full

  if end <= earliest { return 0 }
  before = minute_by_minute(rules, allowance, diary, end - 1)
  before + lowest_share(rules, diary(end - 1), before >= allowance)
}

pub proof fn alike_diaries_count_the_same(
  rules: Rules,
  allowance: Int,
  a: fn(Int) -> [Fact],
  b: fn(Int) -> [Fact],
  end: Int,
) {
  require every minute in earliest..end { count_alike(rules, a(minute), b(minute)) }
  decreases max(end - earliest, 0)

  claim minute_by_minute(rules, allowance, a, end) == minute_by_minute(rules, allowance, b, end)

  if end > earliest {
    alike_diaries_count_the_same(rules, allowance, a, b, end - 1)
  }
}
