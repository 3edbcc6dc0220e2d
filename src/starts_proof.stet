// The proof that no retry starts before its earliest start. Times are in microseconds from now.
part of starts

// One pause, and the shortcut whose warning ended it, if it didn't run in full.
pub spec data Pause { ends_at: Int, ended_by: Int? }

// However long the attempts take, and whenever and in whatever order the warnings come, the retry
// after these pauses doesn't start any sooner than it's said to.
pub proof fn no_retry_starts_sooner(starts: Starts, pauses: [Pause], number: Count) {
  require could_happen(pauses, starts), 0 < number <= pauses.size

  claim starts.earliest(number).micros() <= pauses[number - 1].ends_at

  // One of the shortcuts gives a start that's soon enough, unless no pause was ended.
  uses_few(starts, pauses, starts.shortcuts.size, number)
  has_shortcut(starts, pauses, starts.shortcuts.size, number)

  // So does leaving out one pause for each warning.
  stays_behind(starts, pauses, 0, number)
  uses_few(starts, pauses, 0, number)
}

// Each pause runs in full, or is ended by a warning at a time that it may come. No warning ends
// two.
pub spec fn could_happen(pauses: [Pause], starts: Starts) -> Bool {
  pauses.size <= starts.policy.retries
    and (every index, pause in pauses {
      begins = start_of(index, pauses, starts)
      pause.ends_at >= 0
        and if pause.ended_by is some(by_one) {
          0 <= by_one < starts.shortcuts.size
            and begins <= pause.ends_at
            and starts.shortcuts[by_one].cause.at.micros() <= pause.ends_at
            and pause.ends_at <= starts.shortcuts[by_one].cause.latest.micros()
        } else {
          pause.ends_at >= begins + retry_policy.exact_pause(starts.policy, index)
        }
    })
    and every index, shortcut in starts.shortcuts {
      ended_by(pauses, index, pauses.size) <= shortcut.cause.count
    }
}

// Returns when this retry starts. Retry 0 stands for the soonest that the first pause can begin.
spec fn start_of(number: Int, pauses: [Pause], starts: Starts) -> Int {
  if 0 < number <= pauses.size { pauses[number - 1].ends_at } else { -starts.served.micros() }
}

// Counts those of the first `number` pauses that this shortcut ended.
spec fn ended_by(pauses: [Pause], index: Int, number: Int) -> Int {
  claim result >= 0

  if not (0 < number <= pauses.size) { return 0 }
  ended_by(pauses, index, number - 1) + if pauses[number - 1].ended_by == index { 1 } else { 0 }
}

// Counts those that this shortcut or a later one ended.
spec fn ended_from(pauses: [Pause], index: Int, number: Int) -> Int {
  claim 0 <= result <= max(number, 0)

  if not (0 < number <= pauses.size) { return 0 }
  is_ended = pauses[number - 1].ended_by is some(by_one) and by_one >= index
  ended_from(pauses, index, number - 1) + if is_ended { 1 } else { 0 }
}

// Times stop at the longest Duration.
pub spec fn total(policy: Policy, count: Int) -> Int {
  min(exact_total(policy, count), durations.forever.micros())
}

spec fn counted(shortcuts: [Shortcut], from: Int) -> Int {
  shortcuts[from.clamp(0, shortcuts.size)..].sum(shortcut => shortcut.cause.count)
}

spec fn saved_before(index: Int, served: Length, shortcuts: [Shortcut]) -> Length {
  if 0 < index <= shortcuts.size { shortcuts[index - 1].saved } else { served }
}

// The shortcuts are in order, and each saves as much as its warnings could by the latest time.
spec fn is_worked_out(policy: Policy, served: Length, shortcuts: [Shortcut]) -> Bool {
  every index, shortcut in shortcuts {
    before = saved_before(index, served, shortcuts)
    before <= shortcut.saved
      and (every earlier in 0..index { shortcuts[earlier].cause.latest <= shortcut.cause.latest })
      and saves_enough(shortcut, before, policy)
  }
}

spec fn saves_enough(shortcut: Shortcut, before: Length, policy: Policy) -> Bool {
  cause = shortcut.cause
  every over in 0..policy.retries + 1 {
    every ended in over..min(over + cause.count, policy.retries) + 1 {
      if total(policy, over) <= cause.latest.micros() + before.micros() {
        total(policy, ended) <= cause.at.micros() + shortcut.saved.micros()
      }
    }
  }
}

// Leave out a pause for each that's ended by the shortcuts from `index` on. Then a retry is never
// further ahead than the shortcuts before those allow.
proof fn stays_behind(starts: Starts, pauses: [Pause], index: Int, number: Int) {
  require could_happen(pauses, starts)
  require 0 <= index <= starts.shortcuts.size, 0 <= number <= pauses.size
  decreases index + number

  spec left = number - ended_from(pauses, index, number)
  claim total(starts.policy, left) - saved_before(index, starts.served, starts.shortcuts).micros()
    <= start_of(number, pauses, starts)

  if number == 0 {
    if index > 0 { stays_behind(starts, pauses, index - 1, 0) }
  } else if pauses[number - 1].ended_by is some(by_one) and by_one < index {
    stays_behind(starts, pauses, index - 1, number)
    counts_agree(starts, pauses, index - 1, number)
  } else {
    stays_behind(starts, pauses, index, number - 1)
    if pauses[number - 1].ended_by is none {
      retry_policy.pauses_never_shrink(starts.policy, left - 1, number - 1)
    }
  }
}

// A shortcut's warnings have come by the end of any pause after one that they ended.
proof fn counts_agree(starts: Starts, pauses: [Pause], index: Int, number: Int) {
  require could_happen(pauses, starts)
  require 0 <= index < starts.shortcuts.size, 0 <= number <= pauses.size

  spec used = ended_by(pauses, index, number)
  claim ended_from(pauses, index, number) == used + ended_from(pauses, index + 1, number)
  claim used <= starts.shortcuts[index].cause.count
  claim if used > 0 {
    starts.shortcuts[index].cause.at.micros() <= start_of(number, pauses, starts)
  }

  uses_never_fall(pauses, index, number, pauses.size)
  if number > 0 { counts_agree(starts, pauses, index, number - 1) }
}

proof fn uses_never_fall(pauses: [Pause], index: Int, fewer: Int, more: Int) {
  require 0 <= fewer <= more <= pauses.size
  claim ended_by(pauses, index, fewer) <= ended_by(pauses, index, more)

  if more > fewer { uses_never_fall(pauses, index, fewer, more - 1) }
}

// No more pauses are ended than there are warnings.
proof fn uses_few(starts: Starts, pauses: [Pause], index: Int, number: Int) {
  require could_happen(pauses, starts)
  require 0 <= index <= starts.shortcuts.size, 0 <= number <= pauses.size
  decreases starts.shortcuts.size - index + number

  claim ended_from(pauses, index, number) <= counted(starts.shortcuts, index)

  if index < starts.shortcuts.size {
    counts_agree(starts, pauses, index, number)
    uses_few(starts, pauses, index + 1, number)
  } else if number > 0 {
    uses_few(starts, pauses, index, number - 1)
  }
}

// The last shortcut that has ended a pause gives a start that's soon enough, if there is one.
proof fn has_shortcut(starts: Starts, pauses: [Pause], index: Int, number: Int) {
  require could_happen(pauses, starts)
  require 0 <= index <= starts.shortcuts.size, 0 <= number <= pauses.size

  spec start = start_of(number, pauses, starts)
  spec in_full = total(starts.policy, number)
  claim if ended_from(pauses, index, number) == 0 {
    in_full - starts.served.micros() <= start or any shortcut in starts.shortcuts {
      max(in_full - shortcut.saved.micros(), shortcut.cause.at.micros()) <= start
    }
  }

  stays_behind(starts, pauses, index, number)
  if index > 0 {
    counts_agree(starts, pauses, index - 1, number)
    has_shortcut(starts, pauses, index - 1, number)
  }
}
