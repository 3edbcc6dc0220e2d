// One process's processor limit (RLIMIT_CPU), and when it will be reached. The kernel charges a
// process for its own threads alone, though its children inherit the same limit.
import ./durations { Length }

// The kernel sends XCPU at the soft limit, and KILL at the hard one.
pub data Limits { soft: Length? = none, hard: Length? = none }

pub fn Limits.is_limited(self) -> Bool { @soft is not none or @hard is not none }

// The process used this much processor time over this much real time. Threads can make it more.
pub data Rate {
  used: Length,
  over: Duration,
  is_average: Bool = false,  // It's over the process's whole life, and not over the sample.
} where over > 0s

pub data Usage { limits: Limits = Limits {}, used: Length = 0s, rate: Rate? = none }

pub spec fn Usage.is_running_out(self) -> Bool {
  @limits.hard is not none and @rate is some(rate) and rate.used > 0s
}

// Returns none if the limit would never be reached, as by an idle process. Times stop at the
// longest Duration.
pub fn Usage.time_until(self, limit: Length) -> Length? {
  // At the measured rate, the answer is the last microsecond that's within the allowance.
  claim if limit <= @used { result == 0s }
  claim if limit > @used and result is some(time) {
    @rate is some(rate)
      and time.micros() * rate.used.micros() <= (limit - @used).micros() * rate.over.micros()
      and (time == durations.forever
        or (limit - @used).micros() * rate.over.micros() < (time.micros() + 1) * rate.used.micros())
  }

  // There's an answer just if the process is busy, or at its limit already.
  claim (result is not none) == (limit <= @used or (@rate is some(rate) and rate.used > 0s))

  if limit <= @used { return 0s }

  rate = try @rate
  if rate.used == 0s { return none }

  micros = (limit - @used).micros().mul_div(rate.over.micros(), rate.used.micros(), :floor)
    else return durations.forever
  Length(1us * micros)
}

// Returns the least limit that lasts for `time` more, or none if that's too long for a Duration.
pub fn Usage.allowance_for(self, time: Length) -> Length? {
  // By the estimate, no limit from there on is reached any sooner.
  claim if result is some(least) {
    every limit: Length {
      if limit >= least and @time_until(limit) is some(reached) { reached >= time }
    }
  }

  // Any lower one has been passed already, or is reached sooner.
  claim if result is some(least) {
    every limit: Length {
      if limit < least {
        limit <= @used or (@time_until(limit) is some(reached) and reached < time)
      }
    }
  }

  // An idle process has already reached a limit that's just what it has used.
  var more = 1
  if @rate is some(rate) and rate.used > 0s {
    more = try time.micros().mul_div(rate.used.micros(), rate.over.micros(), :ceiling)
  }

  Length.of(try Duration.checked_from_micros(try @used.micros().checked_add(more)))
}

test "a time is converted to an allowance by the same rate" {
  usage = Usage { used: 40s, rate: Rate { used: 1s, over: 3s } }
  expect usage.allowance_for(0s) == 40s
  expect usage.allowance_for(1s) == 40.333334s
  expect Usage { ..usage, rate: none }.allowance_for(1h) == 40s + 1us
  expect Usage { ..usage, rate: Rate { used: 4s, over: 1s } }.allowance_for(durations.forever)
    is none
}

test "an allowance is converted by the measured rate" {
  usage = Usage { used: 40s, rate: Rate { used: 250ms, over: 1s } }
  expect usage.time_until(100s) == 4m
  expect usage.time_until(each(30s, 40s)) == 0s
  expect usage.time_until(durations.forever) == durations.forever
  expect Usage { ..usage, rate: Rate { used: 4s, over: 1s } }.time_until(100s) == 15s
  expect Usage { ..usage, rate: Rate { used: 0s, over: 1s } }.time_until(100s) is none
}
