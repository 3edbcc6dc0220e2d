// Which of a wrapper's coming retries can still happen. They're numbered from now, so retry 1 is
// the next, since /proc doesn't say how many there have been.
part retries_terms

import ./durations { Length }
import ./proc_files
import ./retry_policy { Count, Policy, last_where }
import ./signals
import ./starts { Interruption, Starts }
import ./timeline {
  Event, Timeline, UntimedCountdown, Volley, is_in_reach, is_in_sure_reach, is_inescapable,
  is_threatened, may_be_escaped, received,
}
import ./wrappers { Layer, any_member, is_member, past_members }

// Each case holds what the retry would come after, or may.
pub type Verdict =
  | possible
  | only_if_quick(Event)       // It's only in time if an attempt fails before its own timeout.
  | doubtful(Event)            // It's after an event that isn't sure to stop the wrapper.
  | at_risk(UntimedCountdown)  // It would be possible, but for a KILL that may come at any time.
  | impossible(Event)

// Retries in a row that have the same verdict. The times are those of the first of them.
pub data Run {
  first: Count,
  last: Count,
  earliest: Length,
  if_timed_out: Length?,
  verdict: Verdict,
}

// This many retries get a run each, before the rest are grouped.
const listed_singly = 5

pub data Forecast { depth: Size, policy: Policy, runs: List<Run> }

// Returns one for each wrapper that may retry, from the outermost in.
pub fn forecasts(layers: [Layer], timeline: Timeline) -> List<Forecast> {
  if layers.all(layer => layer.wrapper.retry is none) { return [] }

  volleys = timeline.volleys(layers)
  var found = List<Forecast>()
  for depth, layer in layers {
    policy = layer.wrapper.retry else continue
    if policy.retries == 0 { continue }

    found.push(Forecast { depth, policy, runs: forecast(policy, depth, layers, timeline, volleys) })
  }

  found
}

// Returns the verdicts on all the retries that the wrapper at `depth` could have left.
pub fn forecast(
  policy: Policy,
  depth: Size,
  layers: [Layer],
  timeline: Timeline,
  volleys: [Volley],
) -> List<Run> {
  require depth < layers.size

  // A retry is called impossible only if its earliest start is after an enclosing forced stop, and
  // never because of one that a process's exit at a warning may call off.
  claim every run in result { is_justified(run, policy, depth, layers, timeline) }

  // That start is no later than any member's, of which starts.no_retry_starts_sooner holds.
  claim every run in result {
    every member in depth..past_members(depth, layers) {
      run.earliest <= starts_by(member, policy, depth, layers, volleys).earliest(run.first)
    }
  }

  // Each retry has a verdict, and none that's sure to be too late is missed.
  claim counts_up_to(result, policy.retries)
  claim every run in result {
    misses_no_stop(run, policy, depth, layers, timeline, volleys)
  }

  // None is called possible inside a timeout that's counting down from an unknown time.
  claim every run in result { heeds_countdowns(run.verdict, depth, timeline) }

  schedule = Schedule.find(policy, depth, layers, volleys)
  obstacles = Obstacles.find(depth, layers, timeline)
  var runs = List<Run>(), done: Count = 0
  while done < policy.retries {
    first: Count = done + 1
    verdict = obstacles.judge(schedule, first)

    // Later retries start later, so a verdict that has changed never comes back.
    done = if first <= listed_singly {
      first
    } else {
      last_where(first, policy.retries, number => obstacles.judge(schedule, number) == verdict)
    }

    runs.push(Run {
      first,
      last: done,
      earliest: schedule.earliest(first),
      if_timed_out: schedule.if_timed_out(first),
      verdict,
    })
  }

  runs
}

// Returns the most retries that the wrapper has had time for, before its running attempt.
pub fn most_used(policy: Policy, depth: Size, layers: [Layer]) -> Count {
  time = layers[depth].age - attempt_age(depth, layers)
  if time <= 0s { return 0 }
  policy.pauses_within(time + proc_files.tick)
}

// A subshell may run the wrapper's whole loop, so the attempt is the first process below those.
fn attempt_age(depth: Size, layers: [Layer]) -> Duration {
  layers[depth + 1..].first_where(layer => not layer.is_subshell)?.age else 0s
}

// The first timeout inside a retry wrapper: when it comes, and how long it gives a fresh attempt.
data Attempt { left: Length, length: Length }

fn attempt(depth: Size, layers: [Layer]) -> Attempt? {
  var ends = List<Duration>()
  for inner in layers[depth + 1..] {
    for length in [inner.wrapper.timeout, inner.wrapper.kill_at] {
      if length is some(time) { ends.push(time - inner.clock()) }
    }

    // A timeout below another retry wrapper ends that one's attempt, and not ours.
    if inner.wrapper.retry is not none { break }
  }

  end = try ends.min()
  Attempt { left: max(end, 0s), length: max(end + attempt_age(depth, layers), 0s) }
}

// Returns the coming warnings that may each end one pause, if this member is the one that retries.
fn interruptions(
  volleys: [Volley],
  depth: Size,
  member: Size,
  layers: [Layer],
) -> List<Interruption> {
  require member < layers.size

  claim if not result.is_empty() {
    any volley in volleys { may_end_pause(volley.warning, depth, member, layers) }
  }

  received(volleys, depth, member, layers).filter_map(volley => {
    warning = volley.warning
    if not layers[member].handling.may_wake_at(warning.signal) { return none }

    latest = try Length.of(warning.latest())
    Interruption { at: max(warning.at, 0s), latest, count: volley.count }
  })
}

fn starts_by(
  member: Size,
  policy: Policy,
  depth: Size,
  layers: [Layer],
  volleys: [Volley],
) -> Starts {
  require depth <= member < layers.size

  Starts(policy, layers[depth].may_be_pausing, interruptions(volleys, depth, member, layers))
}

data Schedule {
  unhurried: Starts,        // Every pause runs in full.
  by_member: List<Starts>,  // The warnings that reach that member end some.
  attempt: Attempt?,
}

fn Schedule.find(policy: Policy, depth: Size, layers: [Layer], volleys: [Volley]) -> Schedule {
  require depth < layers.size

  claim result.unhurried.policy == policy and result.unhurried.shortcuts.is_empty()
  claim result.unhurried.served.micros() == served(policy, layers[depth])
  claim every starts in result.by_member {
    starts.policy == policy
      and starts.served == result.unhurried.served
      and if is_undisturbed(depth, layers, volleys) { starts.shortcuts.is_empty() }
  }

  claim every member in depth..past_members(depth, layers) {
    result.by_member.has(starts_by(member, policy, depth, layers, volleys))
  }

  var by_member = List<Starts>()
  for member in depth..past_members(depth, layers) {
    by_member.push(starts_by(member, policy, depth, layers, volleys))
  }

  Schedule {
    unhurried: Starts(policy, layers[depth].may_be_pausing, []),
    by_member,
    attempt: attempt(depth, layers),
  }
}

fn Schedule.earliest(self, number: Count) -> Length {
  claim result <= @unhurried.earliest(number)
  claim every starts in @by_member { result <= starts.earliest(number) }
  claim result == @unhurried.earliest(number)
    or any starts in @by_member { result == starts.earliest(number) }

  var earliest = @unhurried.earliest(number)
  for starts in @by_member { earliest = min(earliest, starts.earliest(number)) }
  earliest
}

fn Schedule.if_timed_out(self, number: Count) -> Length? {
  each = try @attempt
  @unhurried.earliest(number) + each.left + each.length * max(number - 1, 0)
}

data Obstacles {
  first: Event?,      // The first event of any kind that's aimed at the retry wrapper.
  passed_on: Event?,  // If that one misses it, the first warning that's passed on to it.
  certain: Event?,    // The first by which each of its members is sure to be stopped.
  countdown: UntimedCountdown?,
}

fn Obstacles.find(depth: Size, layers: [Layer], timeline: Timeline) -> Obstacles {
  require depth < layers.size

  claim if result.countdown is none { heeds_countdowns(:possible, depth, timeline) }

  first = timeline.events
    .filter(event => any_member(depth, layers, member => event.is_aimed_at(member)))
    .min_by(event => event.at)
  misses = first is some(event) and not event.reaches_any_member(depth, layers)
  Obstacles {
    first,
    passed_on: timeline.events
      .filter(event => misses and event.is_passed_on and event.reaches_any_member(depth, layers))
      .min_by(event => event.at),
    certain: certain_stop(depth, layers, timeline),
    countdown: timeline.shortest_untimed(depth),
  }
}

// Each member needs a stop that's sure to end it. Returns the last of those.
fn certain_stop(depth: Size, layers: [Layer], timeline: Timeline) -> Event? {
  require depth < layers.size

  claim if result is some(stop) {
    timeline.events.has(stop) and stops_members(stop, depth, layers.size, layers, timeline)
  }

  claim every stop in timeline.events {
    if is_stopped_by(stop.latest(), depth, layers, timeline) {
      result is some(found) and found.latest() <= stop.latest()
    }
  }

  var last: Event? = none
  for member in depth..past_members(depth, layers) {
    invariant (last is none) == (member == depth)
    invariant if last is some(found) {
      timeline.events.has(found) and stops_members(found, depth, member, layers, timeline)
    }

    invariant every bound in timeline.events {
      if is_stopped_by(bound.latest(), depth, layers, timeline) and last is some(found) {
        found.latest() <= bound.latest()
      }
    }

    stop = try timeline.events
      .filter(event => is_certain_stop(event, depth, member, layers, timeline))
      .min_by(event => event.latest())
    if not (last is some(other) and other.latest() >= stop.latest()) { last = stop }
  }

  last
}

// A wrapper's own timeout doesn't enclose it, and may well apply to each attempt. A stop whose
// latest time has passed has shown that it can't be relied on.
fn is_certain_stop(
  event: Event,
  depth: Size,
  member: Size,
  layers: [Layer],
  timeline: Timeline,
) -> Bool {
  require member < layers.size

  claim if result {
    encloses(event, depth, member, layers) and is_inescapable(event, member, layers, timeline)
  }

  claim if is_unopposed(event, depth, member, layers, timeline) { result }

  event.is_forced()
    and event.basis == :fixed
    and not event.is_unsure
    and event.depth < depth
    and event.surely_reaches(member, layers)
    and event.latest() >= 0s
    and not event.may_be_called_off(member, layers, timeline)
}

fn Obstacles.judge(self, schedule: Schedule, number: Count) -> Verdict {
  earliest = schedule.earliest(number)
  if @certain is some(stop) and earliest > stop.latest() { return :impossible(stop) }

  // A retry that starts as a warning ends its pause is after that warning.
  is_hurried = earliest < schedule.unhurried.earliest(number)
  if @before(if is_hurried { earliest + 1us } else { earliest }) is some(event) {
    return :doubtful(event)
  }

  if @countdown is some(countdown) { return :at_risk(countdown) }
  if schedule.if_timed_out(number) is some(start) and @before(start) is some(event) {
    return :only_if_quick(event)
  }

  :possible
}

// Returns the event to name for a retry that starts at this time, if any comes before it.
fn Obstacles.before(self, start: Length) -> Event? {
  if @passed_on is some(event) and event.at < start { return event }
  if @first is some(event) and event.at < start { event } else { none }
}
