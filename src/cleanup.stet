// Cleanup periods, and the signals that would cut them short.
part cleanup_terms

import ./durations { Length }
import ./signals { Signal }
import ./timeline { Basis, Event }
import ./wrappers { Layer }

// The time from the first warning of a wrapper or a processor limit to its own forced stop, as that
// would be if nothing brought it forward.
pub data Period { warning: Event, end: Duration }

// An event, and the period as it would be if that event cut it.
pub data Cut { period: Period, stop: Event }

// What it would take for a period to be cut, besides the timeline coming true.
pub type Condition = as_shown | late_timer | missed_warning | both

// Each of the cuts comes if those before it don't.
pub type Outcome = whole | cut(Condition, List<Cut>)

pub data Finding {
  period: Period,
  outcome: Outcome,
  needs_late_timer: Bool = false,  // There's no such period unless a timer was set late.
}

pub fn periods(events: [Event]) -> List<Period> {
  proved require timeline.is_in_order(events)

  claim every period in result { is_period(period, events) }

  // Every wrapper or limit whose KILL was to come after its first warning has its period listed.
  claim every first in events { is_listed(first, result, events) }

  var found = List<Period>(), seen = Set<(Size, Basis)>()
  for index, first in events {
    invariant every done in events[..index] { seen.has((done.depth, done.basis)) }
    invariant every event in events {
      if seen.has((event.depth, event.basis)) { is_listed(event, found, events) }
    }

    source = (first.depth, first.basis)
    if seen.has(source) { continue }
    seen.add(source)

    stop = events.first_where(event => event.is_forced() and (event.depth, event.basis) == source)
      else continue
    end = stop.at + stop.cuts_off
    if end > first.at { found.push(Period { warning: first, end }) }
  }

  found
}

// Returns what would become of each of these periods.
pub fn findings(listed: [Period], events: [Event], layers: [Layer]) -> List<Finding> {
  late = with_late_timers(layers)
  listed.map(period => Finding { period, outcome: period.outcome(events, layers, late) })
}

// Returns each period that may be cut in this chain, including any that a report wouldn't list.
pub fn cut_periods(layers: [Layer]) -> List<Finding> {
  events = timeline.build(layers).events
  late = with_late_timers(layers)
  var found =
    periods(events).map(period => Finding { period, outcome: period.outcome(events, layers, late) })

  // A wrapper that seems to send KILL before it's warned may have a period if its timer is late.
  for mix in late {
    for period in mix.periods {
      if found.any(finding => finding.period.shares_source(period)) { continue }

      outcome = period.outcome(mix.events, mix.layers, [])
      if outcome != :whole {
        found.push(Finding { period, outcome, needs_late_timer: true })
      }
    }
  }

  found.filter(finding => finding.outcome != :whole)
}

// The chain as it would be if some of its wrappers had set their timers late.
data LateTimers { layers: List<Layer>, events: List<Event>, periods: List<Period> }

// Each mix of this many late timers gets a timeline. Any more are taken to go with the last.
const timers_told_apart = 4

// A wrapper that acts as GNU timeout does, and is counted from a fork that's notably older than its
// child, may have set its timer that late. Returns each mix of those that did.
fn with_late_timers(layers: [Layer]) -> List<LateTimers> {
  var waits = List<(Size, Length)>()
  for depth, layer in layers {
    wait = timeline.notable_wait(layers, depth) else continue
    if layer.wrapper.acts_as_gnu_timeout { waits.push((depth, wait)) }
  }

  var mixes = List<LateTimers>()
  for bits in reverse 1..(1 << min(waits.size, timers_told_apart)) {
    var moved = copy layers
    for index, (depth, wait) in waits {
      if ((bits >> min(index, timers_told_apart - 1)) & 1) == 1 { moved[depth].age -= wait }
    }

    events = timeline.build(moved).events
    mixes.push(LateTimers { layers: moved, periods: periods(events), events })
  }

  mixes
}

// Returns the cuts under the first condition that brings any, in the order of Condition.
fn Period.outcome(self, events: [Event], layers: [Layer], late: [LateTimers]) -> Outcome {
  if @cuts(events, layers) is some(cuts) { return :cut(:as_shown, cuts) }

  moved = late.map(mix => mix.periods.first_where(period => @shares_source(period)))
  for index, mix in late {
    if moved[index] is some(period) and period.cuts(mix.events, mix.layers) is some(cuts) {
      return :cut(:late_timer, cuts)
    }
  }

  if @cut_if_missed(events, layers) is some(cut) { return :cut(:missed_warning, [cut]) }
  for index, mix in late {
    if moved[index] is some(period) and period.cut_if_missed(mix.events, mix.layers) is some(cut) {
      return :cut(:both, [cut])
    }
  }

  :whole
}

fn Period.shares_source(self, other: Period) -> Bool {
  @warning.depth == other.warning.depth and @warning.basis == other.warning.basis
}

// Returns the first cut on each basis, in order of time. The job may yet set a handler, so a
// warning never hides the forced stop behind it.
fn Period.cuts(self, events: [Event], layers: [Layer]) -> List<Cut>? {
  stops = events.filter(event => event.is_forced())
  var found = List<Event>()
  for basis in Basis.all {
    if @cut_by(events, layers, basis) is some(stop) { found.push(stop) }
    if @cut_by(stops, layers, basis) is some(stop) { found.push_unique(stop) }
  }

  if found.is_empty() { return none }
  found.sorted_by(stop => stop.at).map(stop => Cut { period: self, stop })
}

// Returns the first event on this basis that cuts the period short. It's asked for each basis, so
// that an estimate can't hide a fixed deadline.
pub fn Period.cut_by(self, events: [Event], layers: [Layer], basis: Basis) -> Event? {
  require @warning.depth < layers.size

  spec job_depth = layers.size - 1

  // No wrapper's forced stop within the period goes unreported, nor an outer one before it.
  claim every stop in events {
    if basis == :fixed
        and stop.basis == :fixed
        and stop.signal == signals.kill
        and (stop.depth <= @warning.depth
          or (@warning.basis == :fixed and stop.depth <= job_depth and stop.at >= @warning.at))
        and stop.at < @end {
      result is some(cut) and cut.at <= stop.at
    }
  }

  // Nor does another signal that's to come within the period, and that the job doesn't handle.
  claim every other in events {
    if other.basis == basis
        and other.depth < job_depth
        and other.signal != @warning.signal
        and (@warning.basis == :fixed or @warning.depth == job_depth)
        and timeline.is_lethal(other, job_depth, layers)
        and max(@warning.at, 0s) <= other.at < @end {
      result is some(cut) and cut.at <= other.at
    }
  }

  claim if result is some(cut) {
    events.has(cut)
      and cut.basis == basis
      and cut.at < @end
      and (cut.signal == signals.kill
        or timeline.is_lethal(cut, job_depth, layers)
        or (@warning.basis == :estimate and timeline.is_lethal(cut, @warning.depth, layers)))
  }

  // A wrapper's warning is for the job, and a processor limit's is for the process that has it.
  warned = if @warning.basis == :fixed { layers.size - 1 } else { @warning.depth }
  excused = @excused_signal(layers)
  events
    .filter(event => event.basis == basis and ends_cleanup(event, warned, excused, layers))
    .filter(event => event.at < @end)
    // An inner stop that comes before the warning just ends an attempt before this one is needed.
    .filter(event => event.depth <= @warning.depth or event.at >= @warning.at)
    .min_by(event => event.at)
}

// A warning ends the cleanup of a process that doesn't handle it.
fn ends_cleanup(event: Event, warned: Size, excused: Signal?, layers: [Layer]) -> Bool {
  require warned < layers.size

  if event.is_forced() { return event.is_aimed_at(warned) }
  event.signal != excused and event.is_pending() and event.ends(warned, layers)
}

// If the job handles none of the signals that could begin this period, it has no cleanup for the
// first of them to cut. Returns that one.
fn Period.excused_signal(self, layers: [Layer]) -> Signal? {
  require @warning.depth < layers.size

  claim result is none or result == @warning.signal

  wrapper = layers[@warning.depth].wrapper
  job = layers[layers.size - 1]
  has_cleanup = @warning.basis == :fixed and layers[..@warning.depth + 1].any(layer => {
    signal = layer.wrapper.signal
    layer.wrapper.timeout is not none
      and (signal == wrapper.signal or wrapper.forwards(signal))
      and job.handling.reaction(signal) != :ends
  })

  if has_cleanup or not @warning.is_pending() { none } else { @warning.signal }
}

// The timeline takes an unsure warning to be passed on. If it's missed, that wrapper's period
// begins later, and its KILL comes later. Returns the worst cut that either could bring about.
fn Period.cut_if_missed(self, events: [Event], layers: [Layer]) -> Cut? {
  require @warning.depth < layers.size

  if @warning.basis != :fixed { return none }

  depth = @warning.depth
  layer = layers[depth]
  var cuts = List<Cut>(), latest = self
  if @warning.is_unsure and layer.wrapper.kill_after is not none {
    latest = @starting_at(@last_warning(layers))
    if layer.deadline() is some(deadline) {
      sends_kill = layer.wrapper.signal == signals.kill
      if (sends_kill or layer.wrapper.acts_as_gnu_timeout) and deadline < latest.end {
        stop = Event { at: deadline, depth, signal: signals.kill, basis: :fixed }
        cuts.push(Cut { period: latest, stop })
      }

      // If no warning comes from outside, its own deadline begins the period.
      if not sends_kill { latest = @starting_at(deadline) }
    }
  }

  excused = @excused_signal(layers)
  for stop in events {
    is_own_kill = stop.is_forced() and stop.depth == depth and stop.basis == :fixed
    if ends_cleanup(stop, layers.size - 1, excused, layers)
        and not is_own_kill
        and stop.at < latest.end
        and (stop.depth < depth or latest_stop(stop, layers) >= @warning.at) {
      cuts.push(Cut { period: latest, stop })
    }
  }

  cuts.min_by(cut => cut.stop.at - cut.period.warning.at)
}

fn Period.starting_at(self, at: Duration) -> Period {
  Period { warning: Event { ..@warning, at }, end: at + (@end - @warning.at) }
}

// Returns the last time at which a warning from outside could begin this period. However a warning
// gets to a wrapper, it began as an outer one's deadline.
fn Period.last_warning(self, layers: [Layer]) -> Duration {
  layer = layers[@warning.depth]
  var last = @warning.at
  for outer in layers[..@warning.depth] {
    at = outer.deadline() else continue
    if layer.wrapper.forwards(outer.wrapper.signal) and at <= (layer.deadline() else at) {
      last = max(last, at)
    }
  }

  last
}

// An unsure KILL may wait for a countdown that its wrapper's own deadline begins.
fn latest_stop(stop: Event, layers: [Layer]) -> Duration {
  if not stop.is_unsure { return stop.at }

  layer = layers[stop.depth]
  (layer.deadline() else durations.forever) + (layer.wrapper.kill_after else 0s)
}

// The timeline's claims and those above, put together: a wrapper that warns and then kills has its
// period listed, at the length that it was given.
pub proof fn no_period_is_overlooked(layers: [Layer], depth: Size) {
  require depth < layers.size

  spec wrapper = layers[depth].wrapper
  claim if timeline.build(layers) returns built {
    if periods(built.events) returns listed {
      if layers[depth].deadline() is some(deadline)
          and deadline < durations.forever
          and wrapper.signal != signals.kill
          and wrapper.kill_at is none
          and wrapper.kill_after is some(grace)
          and grace > 0s {
        any period in listed {
          period.warning.depth == depth
            and period.warning.basis == :fixed
            and period.end == period.warning.at + grace
        }
      }
    }
  }
}
