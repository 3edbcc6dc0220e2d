// The one timeline of warnings and forced stops. This file builds it, and each part has one job.
// `layers` is the chain of processes, from the outermost to the job, and a depth is a place in it.
part timeline/called_off
part timeline/deadlines
part timeline/passing_on
part timeline/reach
part timeline/terms
part timeline/time_left
part timeline/untimed_countdowns
part timeline/volleys

import ./durations { Length }
import ./proc_files
import ./processor { Usage }
import ./retry_policy { Count }
import ./signals { Signal }
import ./wrappers { Layer, Wrapper, any_member, is_member, past_members }

// A wrapper's deadline is fixed. The time at which a processor limit strikes is an estimate.
pub type Basis = fixed | estimate

pub data Event {
  at: Duration,  // The time from now, which is negative for the past.
  depth: Size,   // The position in the chain of the process that it comes from.
  signal: Signal,
  basis: Basis,
  leeway: Length = 0s,  // How much later than `at` a fixed deadline could really be.
  is_passed_on: Bool = false,  // It's an outer wrapper's warning, which this one forwards.
  cuts_off: Length = 0s,  // How much of its own wrapper's cleanup period this KILL takes away.
  is_unsure: Bool = false,  // It rests on something that may not happen, or not in that order.
  rests_on_overdue: Bool = false,  // It's an overdue warning or comes of one, so it has no bound.
}

// A job can catch any other signal, so the others are warnings.
pub fn Event.is_forced(self) -> Bool { @signal == signals.kill }

pub fn Event.latest(self) -> Duration {
  if @rests_on_overdue { durations.forever } else { @at + @leeway }
}

// Returns the whole seconds until it, or 0 if it's overdue.
pub fn Event.seconds_left(self) -> Int {
  claim if @at < 0s { result == 0 } else { 0 <= @at.micros() - result * 1_000_000 < 1_000_000 }

  max(@at, 0s).seconds()
}

// A forced stop whose time has passed is overdue, since the job is still here.
pub fn Event.is_pending(self) -> Bool { @latest() >= 0s or @is_forced() }

// Read `events` for the rows that the report lists. To learn what may happen, call a method, such
// as `time_left` or `Event.may_be_called_off`, which knows which of the other lists matter to it.
pub type Timeline {
  // The rows, in the order in which they strike.
  pub readonly events: List<Event> = [],

  // Warnings that have a time but no row, such as the second that a wrapper passes on.
  unlisted_warnings: List<Event> = [],

  // Countdowns that began at an unknown time, from the outermost in. No row has their KILLs.
  pub readonly untimed_countdowns: List<UntimedCountdown> = [],

  // The warnings that may have begun those, as each wrapper would have passed them on.
  untimed_warnings: List<Event> = [],
}

// Returns the rows that pass this test, and the warnings that do and have no row.
fn Timeline.signals_where(self, passes: fn(Event) -> Bool) -> List<Event> {
  @events.filter(passes) + @unlisted_warnings.filter(passes) + @untimed_warnings.filter(passes)
}

pub fn Timeline.without_estimates(self) -> Timeline {
  Timeline { ..self, events: @events.filter(event => event.basis == :fixed) }
}

pub fn build(layers: [Layer]) -> Timeline {
  spec listed = result.events
  claim every event in listed { is_explained(event, layers) }
  claim is_in_order(listed)

  // No wrapper's deadline is lost, nor a processor limit that will be reached.
  claim every depth in 0..layers.size { has_deadlines(listed, depth, layers[depth]) }
  claim every depth in 0..layers.size { has_estimates(listed, depth, layers[depth].usage) }

  // Nor is a warning lost on its way in, or the KILL that it brings on.
  claim every depth in 0..layers.size { answers_warnings(listed, depth, layers) }

  claim every depth in 0..layers.size { keeps_period(listed, depth, layers[depth].wrapper) }

  // A warning that's overdue isn't taken to be past.
  claim every depth in 0..layers.size {
    if is_overdue(depth, layers) { awaits_deadline(listed, depth, layers[depth]) }
  }

  // Each wrapper's rows depend on the warnings that those outside it send inward.
  var built = Timeline {}, warnings = List<Event>()
  for depth, layer in layers {
    invariant every done in 0..depth { has_deadlines(built.events, done, layers[done]) }
    invariant every done in 0..depth { has_estimates(built.events, done, layers[done].usage) }
    invariant every done in 0..depth { keeps_period(built.events, done, layers[done].wrapper) }
    invariant every done in 0..depth {
      if is_overdue(done, layers) { awaits_deadline(built.events, done, layers[done]) }
    }

    invariant every event in built.events { event.depth < depth }
    invariant every done in 0..depth { answers_warnings(built.events, done, layers) }
    invariant every event in built.events {
      if event.basis == :fixed and event.signal != signals.kill {
        is_followed(event, warnings, layers)
      }
    }

    invariant every warning in warnings { is_sent(warning, layers) and warning.depth < depth }

    received = to_pass_on(warnings, depth, layers)
    shown = deadlines(
      layer,
      depth,
      leeway(layers, depth),
      has_overdue_warning(depth, layers),
      passed_on(received, built, depth, layers),
    )
    sent = warnings_sent(shown, received, depth, layers)
    rows = shown + later_fatal(shown, sent, layers)
    built.events += rows
    unlisted =
      sent.filter(warning => not rows.has(warning) and not warning.is_dropped(built, layers))
    built.unlisted_warnings += unlisted
    warnings += sent

    built.add_untimed(rows, depth, layers)
    built.events += estimates(layer.usage, depth)
  }

  // At a tie a forced stop comes first, unless it has to follow the warning that brought it on.
  built.events = built.events.sorted_by(
    event => (event.at, not event.is_forced() or event.cuts_off > 0s, event.basis == :estimate)
  )
  built
}
