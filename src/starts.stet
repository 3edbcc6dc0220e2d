// How soon each retry can start. Any attempt can fail at once, including the one that's running, so
// only the pauses take time, and a warning can end one of those early.
import ./durations { Length }
import ./retry_policy { Count, Policy }

// This many warnings come at some time from `at` to `latest`, and each may end one pause.
pub data Interruption { at: Length, latest: Length, count: Count }

// From `at` on, the retries can be this far ahead of their pauses.
data Shortcut { at: Length, saved: Length }

pub type Starts {
  policy: Policy,
  served: Length,  // A pause that's under way may be nearly over.
  shortcuts: List<Shortcut>,
  warning_count: Count,
}

pub fn Starts.new(policy: Policy, may_be_pausing: Bool, interruptions: [Interruption]) -> Starts {
  served = if may_be_pausing { policy.total_pause(1) } else { 0s }
  var shortcuts = List<Shortcut>(), saved: Length = served, warning_count: Count = 0
  for each in interruptions.sorted_by(each => each.latest) {
    // The later a warning comes, the more pauses are over by then. At a tie, it ends the next.
    over = policy.pauses_within(each.latest + saved)
    ended = min(over + each.count, policy.retries)
    saved = max(saved, policy.total_pause(ended) - each.at)
    shortcuts.push(Shortcut { at: each.at, saved })
    warning_count = min(warning_count + each.count, retry_policy.unlimited)
  }

  Starts { policy, served, shortcuts, warning_count }
}

// Returns the earliest start if every pause runs in full.
fn Starts.unhurried(self, number: Count) -> Length {
  max(@policy.total_pause(number) - @served, 0s)
}

pub fn Starts.earliest(self, number: Count) -> Length {
  total = @policy.total_pause(number)
  var earliest = @unhurried(number)
  for shortcut in @shortcuts {
    earliest = min(earliest, max(total - shortcut.saved, shortcut.at))
  }

  // However late a warning may come, it ends just one pause.
  max(earliest, @unhurried(max(number - @warning_count, 0)))
}
