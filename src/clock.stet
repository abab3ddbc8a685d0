// The loading clock. It's defined a minute at a time, and run a stretch at a time.
import ./counting { Fact, Rules, Share }
import ./minutes { Length }

pub const most_ticks = (minutes.latest - minutes.earliest) * counting.full

// Time on the clock, in the ticks that a Share is made of.
pub type Ticks = Int where 0 <= it <= most_ticks

// A run of minutes in which nothing changes, unless the allowance runs out.
pub data Stretch { length: Length, on_laytime: Share, on_demurrage: Share }

pub fn Stretch.new(rules: Rules, facts: [Fact], length: Length) -> Stretch {
  Stretch { length, on_laytime: rules.share(facts, false), on_demurrage: rules.share(facts, true) }
}

// The clock after the first `n` minutes of a stretch, each of which adds one share.
pub spec fn after_minutes(allowance: Int, counted: Int, stretch: Stretch, n: Int) -> Int {
  claim result >= counted

  if n <= 0 { return counted }
  before = after_minutes(allowance, counted, stretch, n - 1)
  before + if before < allowance { stretch.on_laytime } else { stretch.on_demurrage }
}

pub spec fn after_stretches(allowance: Int, stretches: [Stretch]) -> Int {
  last = stretches.last() else return 0
  before = after_stretches(allowance, stretches[..stretches.size - 1])
  after_minutes(allowance, before, last, last.length)
}

// How many of this stretch's minutes begin with some allowance left.
pub fn Stretch.laytime_minutes(self, allowance: Ticks, counted: Ticks) -> Length {
  claim result <= @length
  claim result == 0 or counted + (result - 1) * @on_laytime < allowance
  claim result == @length or counted + result * @on_laytime >= allowance

  if counted >= allowance { return 0 }
  if counted + @length * @on_laytime < allowance { return @length }
  (allowance - counted).ceil_div(@on_laytime)
}

// Those minutes are the first ones, since the clock never goes back.
pub proof fn laytime_comes_first(allowance: Int, counted: Int, stretch: Stretch, split: Int) {
  require 0 <= split <= stretch.length
  require split == 0 or counted + (split - 1) * stretch.on_laytime < allowance
  require split == stretch.length or counted + split * stretch.on_laytime >= allowance

  claim every n in 0..stretch.length {
    (n < split) == (after_minutes(allowance, counted, stretch, n) < allowance)
  } by {
    splits_at(allowance, counted, stretch, min(split, n), n)
  }
}

// The clock at the end of this stretch, if it showed `counted` at the start.
pub fn Stretch.advance(self, allowance: Ticks, counted: Ticks) -> Ticks {
  claim result == after_minutes(allowance, counted, self, @length)
  claim counted <= result <= counted + @length * counting.full

  on_laytime = @laytime_minutes(allowance, counted)
  proof splits_at(allowance, counted, self, on_laytime, @length)
  counted + on_laytime * @on_laytime + (@length - on_laytime) * @on_demurrage
}

proof fn splits_at(allowance: Int, counted: Int, stretch: Stretch, split: Int, n: Int) {
  require 0 <= split <= n
  require split == 0 or counted + (split - 1) * stretch.on_laytime < allowance
  require split == n or counted + split * stretch.on_laytime >= allowance

  claim after_minutes(allowance, counted, stretch, n)
    == counted + split * stretch.on_laytime + (n - split) * stretch.on_demurrage

  if n > 0 {
    splits_at(allowance, counted, stretch, min(split, n - 1), n - 1)
  }
}

pub fn run(allowance: Ticks, stretches: [Stretch]) -> Ticks {
  claim result == after_stretches(allowance, stretches)

  // No minute is counted twice.
  claim result <= stretches.sum(stretch => stretch.length) * counting.full

  var counted: Ticks = 0
  for at, stretch in stretches {
    // The clock shows what the stretches so far come to, a minute at a time.
    invariant counted == after_stretches(allowance, stretches[..at])
    invariant counted <= stretches[..at].sum(done => done.length) * counting.full

    counted = stretch.advance(allowance, counted)
  }

  counted
}
