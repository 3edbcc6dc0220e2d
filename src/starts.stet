// How soon each retry can start. Any attempt can fail at once, including the one that's running, so
// only the pauses take time, and a warning can end one of those early.
part starts_proof

import ./durations { Length }
import ./retry_policy { Count, Policy, exact_total }

// This many warnings come at some time from `at` to `latest`, and each may end one pause.
pub data Interruption { at: Length, latest: Length, count: Count }

// By this cause and those before it, the retries can get this far ahead of their pauses.
pub data Shortcut { cause: Interruption, saved: Length }

pub type Starts {
  pub readonly policy: Policy,
  pub readonly served: Length,  // A pause that's under way may be nearly over.
  pub readonly shortcuts: List<Shortcut>,
  warning_count: Count,
}
  claim is_worked_out(@policy, @served, @shortcuts)
  claim @warning_count == min(counted(@shortcuts, 0), retry_policy.unlimited)

pub fn Starts.new(policy: Policy, may_be_pausing: Bool, interruptions: [Interruption]) -> Starts {
  claim result.policy == policy
  claim result.served.micros() == if may_be_pausing { exact_total(policy, 1) } else { 0 }
  claim is_permutation(result.shortcuts.map(shortcut => shortcut.cause), interruptions)

  served = if may_be_pausing { policy.total_pause(1) } else { 0s }
  causes = interruptions.sorted_by(cause => cause.latest)
  var shortcuts = List<Shortcut>(), saved: Length = served, warning_count: Count = 0
  for index, cause in causes {
    invariant shortcuts.map(shortcut => shortcut.cause) == causes[..index]
    invariant saved == saved_before(index, served, shortcuts)

    // The later a warning comes, the more pauses are over by then. At a tie, it ends the next.
    over = policy.pauses_within(cause.latest + saved)
    ended = min(over + cause.count, policy.retries)
    saved = max(saved, policy.total_pause(ended) - cause.at)
    shortcuts.push(Shortcut { cause, saved })
    warning_count = min(warning_count + cause.count, retry_policy.unlimited)
  }

  Starts { policy, served, shortcuts, warning_count }
}

// Returns the earliest start if every pause runs in full.
fn Starts.in_full(self, number: Count) -> Length { max(@policy.total_pause(number) - @served, 0s) }

pub fn Starts.earliest(self, number: Count) -> Length {
  spec unhurried = max(total(@policy, number) - @served.micros(), 0)
  claim result.micros() <= unhurried
  claim if @shortcuts.is_empty() { result.micros() == unhurried }

  // It's no later than any shortcut gives, unless that would take more than a pause for each
  // warning.
  spec all_ended = total(@policy, max(number - @warning_count, 0)) - @served.micros()
  claim result.micros() == all_ended or every shortcut in @shortcuts {
    result.micros()
      <= max(total(@policy, number) - shortcut.saved.micros(), shortcut.cause.at.micros())
  }

  pauses = @policy.total_pause(number)
  var earliest = @in_full(number)
  for index, shortcut in @shortcuts {
    invariant every done in @shortcuts[..index] {
      earliest <= max(pauses - done.saved, done.cause.at)
    }

    earliest = min(earliest, max(pauses - shortcut.saved, shortcut.cause.at))
  }

  // However late a warning may come, it ends just one pause.
  fewest = max(number - @warning_count, 0)
  max(earliest, @in_full(fewest))
}
