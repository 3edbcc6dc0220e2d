// How many times a wrapper retries, and how long it pauses first.
import ./durations { Length }

// The top of this range also stands for no limit. It's more retries than any Duration has room
// for, at a microsecond each.
pub const unlimited = 1 << 61

// The claims use this name as the code does, so this holds it to its value.
claim unlimited == 1 << 61

pub type Count = Int where 0 <= it <= unlimited

// What each pause is multiplied by to give the next, in thousandths.
pub type Backoff = Int where it >= 1000

pub data Policy {
  retries: Count = unlimited,  // This leaves out the first attempt.
  delay: Length = 0s,
  backoff: Backoff = 1000,
  max_delay: Length = durations.forever,
}

pub fn parse_retries(text: Str) -> Count? {
  if text.lower_ascii() is "-1" | "inf" | "forever" | "unlimited" { return unlimited }
  Count.of(try text.to_int())
}

// Returns the number of retries. An attempt is running, so 0 attempts can only mean no limit.
pub fn parse_attempts(text: Str) -> Count? {
  attempts = try parse_retries(text)
  if attempts == 0 or attempts == unlimited { unlimited } else { attempts - 1 }
}

// This rounds down, so that a retry's earliest start is never put too late. The small addition is
// for factors such as 1.001, which a float holds as slightly less.
pub fn parse_backoff(text: Str) -> Backoff? {
  Backoff.of(try ((try text.to_float()) * 1000.0 + 1e-6).floor().to_int())
}

pub fn Policy.first_pause(self) -> Length { min(@delay, @max_delay) }

fn Policy.pause_after(self, pause: Length) -> Length {
  claim result.micros() == min(pause.micros() * @backoff / 1000, @max_delay.micros())

  grown = pause.micros().mul_div(@backoff, 1000, :floor) else return @max_delay
  min(1us * grown, @max_delay)
}

// Returns the sum of the pauses before the first `count` retries.
pub fn Policy.total_pause(self, count: Count) -> Length {
  claim result.micros() == min(exact_total(self, count), durations.forever.micros())

  var total: Length = 0s, pause = @first_pause()
  for done in 0..count {
    invariant pause.micros() == exact_pause(self, done)

    // The total is exact until it reaches the longest Duration, and then stays there.
    invariant total.micros() == min(exact_total(self, done), durations.forever.micros())

    // The pauses soon stop growing, which keeps this quick for any count.
    next = @pause_after(pause)
    if next == pause {
      proof steady_pauses(self, done, count)
      return total + pause * (count - done)
    }

    total += pause
    pause = next
  }

  total
}

// Returns how many of the pauses fit in this time.
pub fn Policy.pauses_within(self, time: Duration) -> Count {
  claim result <= @retries
  claim every count in result + 1..@retries + 1 {
    min(exact_total(self, count), durations.forever.micros()) > time.micros()
  }

  last_where(0, @retries, count => @total_pause(count) <= time)
}

// Returns the last number that passes, given that `from` does, and that none does after one fails.
pub fn last_where(from: Count, to: Count, passes: fn(Count) -> Bool) -> Count {
  claim from <= result <= max(from, to)
  claim result == from or passes(result)
  claim result >= to or not passes(result + 1)

  var low = from, high = to
  while low < high {
    middle = low + (high - low + 1) / 2
    if passes(middle) { low = middle } else { high = middle - 1 }
  }

  low
}

// The pause after `earlier` other pauses, in microseconds.
pub spec fn exact_pause(policy: Policy, earlier: Int) -> Int {
  claim result >= 0

  uncapped = if earlier <= 0 {
    policy.delay.micros()
  } else {
    exact_pause(policy, earlier - 1) * policy.backoff / 1000
  }

  min(uncapped, policy.max_delay.micros())
}

pub spec fn exact_total(policy: Policy, count: Int) -> Int {
  claim result >= 0

  if count <= 0 {
    0
  } else {
    exact_total(policy, count - 1) + exact_pause(policy, count - 1)
  }
}

pub proof fn totals_never_fall(policy: Policy, fewer: Int, more: Int) {
  require 0 <= fewer <= more
  claim exact_total(policy, fewer) <= exact_total(policy, more)

  if more > fewer { totals_never_fall(policy, fewer, more - 1) }
}

pub proof fn pauses_never_shrink(policy: Policy, earlier: Int, later: Int) {
  require 0 <= earlier <= later
  claim exact_pause(policy, earlier) <= exact_pause(policy, later)

  if later > earlier { pauses_never_shrink(policy, earlier, later - 1) }
}

proof fn steady_pauses(policy: Policy, from: Int, to: Int) {
  require 0 <= from <= to, exact_pause(policy, from + 1) == exact_pause(policy, from)
  claim exact_pause(policy, to) == exact_pause(policy, from)
  claim exact_total(policy, to)
    == exact_total(policy, from) + exact_pause(policy, from) * (to - from)

  if to > from { steady_pauses(policy, from, to - 1) }
}
