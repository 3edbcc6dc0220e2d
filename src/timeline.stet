// The one timeline of warnings and forced stops, and the time that it leaves the job.
part timeline/called_off
part timeline/deadlines
part timeline/passing_on
part timeline/reach
part timeline/terms
part timeline/untimed_countdowns
part timeline/volleys

import ./durations { Length }
import ./proc_files
import ./processor { Usage }
import ./retry_policy { Count }
import ./signals { Signal }
import ./wrappers { Layer, Wrapper, any_worker, is_worker, past_workers }

// A wrapper's deadline is fixed. The time at which a processor limit strikes is an estimate.
pub type Basis = fixed | estimate

pub data Event {
  at: Duration,  // The time from now, which is negative for the past.
  depth: Size,   // The position in the chain of the process that it comes from.
  signal: Signal,
  basis: Basis,
  leeway: Length = 0s,         // How much later than `at` a fixed deadline could really be.
  is_passed_on: Bool = false,  // It's an outer wrapper's warning, which this one forwards.
  cuts_off: Length = 0s,       // How much of its own wrapper's cleanup period this KILL takes away.
  is_unsure: Bool = false,     // It rests on something that may not happen, or not in that order.
  is_late: Bool = false,       // It rests on a wrapper that's overdue, and may act at any time.
}

// A job can catch any other signal, so the others are warnings.
pub fn Event.is_forced(self) -> Bool { @signal == signals.kill }

pub fn Event.latest(self) -> Duration {
  if @is_late { durations.forever } else { @at + @leeway }
}

// Returns the whole seconds until it, or 0 if it's overdue.
pub fn Event.seconds_left(self) -> Int {
  claim if @at < 0s { result == 0 } else { 0 <= @at.micros() - result * 1_000_000 < 1_000_000 }

  max(@at, 0s).seconds()
}

// A forced stop whose time has passed is overdue, since the job is still here.
pub fn Event.is_pending(self) -> Bool { @latest() >= 0s or @is_forced() }

pub data Timeline {
  events: List<Event>,    // They're in the order in which they strike.
  unlisted: List<Event>,  // Later warnings that are passed on, and a stray countdown's signals.
}

pub fn build(layers: [Layer]) -> Timeline {
  spec listed = result.events
  claim every event in listed { is_explained(event, layers) }
  claim is_in_order(listed)

  // No wrapper's deadline is lost, nor a processor limit that will be reached.
  claim every depth in 0..layers.size { has_deadlines(listed, depth, layers[depth]) }
  claim every depth in 0..layers.size { has_estimates(listed, depth, layers[depth].usage) }

  // Nor is a warning lost on its way in, or the KILL that it brings on.
  claim every depth in 0..layers.size { answers_warnings(listed, depth, layers) }

  claim every depth in 0..layers.size { keeps_period(listed, depth, layers[depth].wrapper) }

  // A warning that's overdue isn't taken to be past.
  claim every depth in 0..layers.size {
    if is_overdue(depth, layers) { awaits_deadline(listed, depth, layers[depth]) }
  }

  var events = List<Event>(), warnings = List<Event>(), unlisted = List<Event>()
  var strays = List<Event>()
  for depth, layer in layers {
    invariant every done in 0..depth { has_deadlines(events, done, layers[done]) }
    invariant every done in 0..depth { has_estimates(events, done, layers[done].usage) }
    invariant every done in 0..depth { keeps_period(events, done, layers[done].wrapper) }
    invariant every done in 0..depth {
      if is_overdue(done, layers) { awaits_deadline(events, done, layers[done]) }
    }

    invariant every event in events { event.depth < depth }
    invariant every done in 0..depth { answers_warnings(events, done, layers) }
    invariant every event in events {
      if event.basis == :fixed and event.signal != 9 { is_followed(event, warnings, layers) }
    }

    invariant every warning in warnings { is_sent(warning, layers) and warning.depth < depth }

    received = to_pass_on(warnings, depth, layers)
    shown = deadlines(
      layer,
      depth,
      leeway(layers, depth),
      is_running_late(depth, layers),
      passed_on(received, events, unlisted, depth, layers),
    )
    sent = warnings_sent(shown, received, depth, layers)
    rows = shown + later_fatal(shown, sent, layers)
    events += rows
    unlisted += sent.filter(
      warning => not rows.has(warning) and not warning.is_dropped(events, unlisted, layers)
    )
    warnings += sent

    countdown = stray_countdown(rows, depth, layer)
    sent_astray = stray_warnings(countdown is not none, strays, depth, layers)
    strays += sent_astray
    unlisted += sent_astray
    if countdown is some(length) { unlisted.push(Countdown { depth, length }.kill()) }

    events += estimates(layer.usage, depth)
  }

  // At a tie a forced stop comes first, unless it has to follow the warning that brought it on.
  in_order = events.sorted_by(
    event => (event.at, not event.is_forced() or event.cuts_off > 0s, event.basis == :estimate)
  )
  Timeline { events: in_order, unlisted }
}

pub fn first_to_strike(events: [Event]) -> Event? {
  claim (result is none) == events.all(event => not event.is_pending())
  claim if result is some(first) {
    events.has(first) and first.is_pending() and every event in events {
      if event.at >= 0s { first.at <= event.at }
    }
  }

  events.filter(event => event.is_pending()).min_by(event => event.at)
}

// Returns the first event that the job's run won't survive, which may be a mere warning.
pub fn end_of_job(events: [Event], layers: [Layer]) -> Event? {
  require every event in events { event.depth < layers.size }

  spec job_depth = layers.size - 1

  // The time left is never more than a wrapper's forced stop allows, or the job's own hard limit.
  claim every stop in events {
    if stop.signal == 9
        and (stop.depth == job_depth or (stop.depth < job_depth and stop.basis == :fixed)) {
      result is some(end) and end.at <= stop.at
    }
  }

  // Nor does it run past a warning that the job doesn't handle, and that's to come or overdue.
  claim every warning in events {
    if warning.latest() >= 0s and is_lethal(warning, job_depth, layers) {
      result is some(end) and end.at <= warning.at
    }
  }

  // It only ends at a signal that ends the job, or that misses it and ends a process above it.
  claim if result is some(end) {
    (end.signal == 9 or end.latest() >= 0s)
      and (is_lethal(end, job_depth, layers)
        or (not is_in_sure_reach(end, job_depth, layers)
          and any depth in end.depth + 1..job_depth { is_lethal(end, depth, layers) }))
  }

  // Another process's processor limit is never taken for the job's.
  claim if result is some(end) {
    events.has(end) and (end.basis == :fixed or end.depth == job_depth)
  }

  events
    .filter(event => event.is_pending() and event.victim(layers) is not none)
    .min_by(event => event.at)
}

pub data TimeLeft {
  end: Event?,
  early_exit: Event?,  // The first warning before that end which the job may exit at.
}

pub fn time_left(events: [Event], unlisted: [Event], layers: [Layer]) -> TimeLeft {
  require not layers.is_empty()
  require every event in events { event.depth < layers.size }

  spec job_depth = layers.size - 1
  spec job = layers[job_depth]

  // Whichever coming signal the job ends at, one of the two times is no later.
  claim every event in events {
    if event.at >= 0s
        and is_in_reach(event, job_depth, layers)
        and (signals.is_fatal(event.signal, job.handling)
          or signals.is_heeded(event.signal, job.handling)) {
      is_by(result.end, event.at) or is_by(result.early_exit, event.at)
    }
  }

  // The shorter time is only given for a coming warning that the job catches or blocks.
  claim if result.early_exit is some(warning) {
    (events.has(warning) or unlisted.has(warning))
      and warning.latest() >= 0s
      and is_in_reach(warning, job_depth, layers)
      and signals.is_heeded(warning.signal, job.handling)
      and not is_by(result.end, max(warning.at, 0s))
  }

  end = end_of_job(events, layers)
  last = layers.size - 1
  early_exit = (events + unlisted)
    .filter(event => event.is_pending() and event.reaches(last, layers))
    .filter(event => layers[last].handling.may_exit_at(event.signal))
    .filter(event => not (end is some(stop) and stop.at <= max(event.at, 0s)))
    .min_by(event => (event.at, event.basis == :estimate))
  TimeLeft { end, early_exit }
}

// Returns the first signal that the job may end at, for a reader who gets just one time.
pub fn soonest_end(events: [Event], unlisted: [Event], layers: [Layer]) -> Event? {
  require not layers.is_empty()
  require every event in events { event.depth < layers.size }

  spec job_depth = layers.size - 1
  spec job = layers[job_depth]

  // It's no later than a wrapper's forced stop, or the job's own hard limit.
  claim every stop in events {
    if stop.signal == 9 and (stop.basis == :fixed or stop.depth == job_depth) {
      is_by(result, max(stop.at, 0s))
    }
  }

  // Nor than any coming signal that the job could end at, whether or not it catches it.
  claim every event in events {
    if event.at >= 0s
        and is_in_reach(event, job_depth, layers)
        and (signals.is_fatal(event.signal, job.handling)
          or signals.is_heeded(event.signal, job.handling)) {
      is_by(result, event.at)
    }
  }

  // A warning that would end the job counts even if it's overdue.
  claim every warning in events {
    if warning.latest() >= 0s and is_lethal(warning, job_depth, layers) {
      is_by(result, max(warning.at, 0s))
    }
  }

  // A countdown from an unknown time leaves no time. Otherwise the end is one that may still come.
  spec is_counting = any depth in 0..layers.size {
    stray_countdown(events, depth, layers[depth]) is not none
  }

  claim if is_counting { is_by(result, 0s) }
  claim if not is_counting and result is some(end) {
    (events.has(end) or unlisted.has(end)) and (end.signal == 9 or end.latest() >= 0s)
  }

  if shortest_countdown(events, layers) is some(countdown) { return countdown.kill() }

  left = time_left(events, unlisted, layers)
  left.early_exit else left.end
}

// The claims above, put together: what the wrappers were told to do limits the time left.
pub proof fn no_wrapper_is_overlooked(layers: [Layer], depth: Size) {
  require depth < layers.size

  spec layer = layers[depth]
  spec wrapper = layer.wrapper
  claim if build(layers) returns built {
    if end_of_job(built.events, layers) returns end {
      (if wrapper.kill_at is some(kill_at) { is_by(end, kill_at - layer.clock()) })
        and if layer.deadline() is some(deadline) {
          (if wrapper.signal == 9 { is_by(end, deadline) })
            and if wrapper.kill_after is some(grace) { is_by(end, deadline + grace) }
        }
    }
  }
}

// While a described wrapper's warning would end the job and is overdue, no time is left.
pub proof fn no_time_while_overdue(layers: [Layer], depth: Size) {
  require depth < layers.size, is_overdue(depth, layers)

  claim if build(layers) returns built {
    if soonest_end(built.events, built.unlisted, layers) returns soonest {
      soonest is some(end) and end.seconds_left() == 0
    }
  }
}

// A job that has a hard limit is always given a time, if it has a rate that isn't zero.
pub proof fn no_hard_limit_is_overlooked(layers: [Layer]) {
  require layers.last() is some(job) and job.usage.is_running_out()

  claim if build(layers) returns built {
    if soonest_end(built.events, built.unlisted, layers) returns soonest { soonest is not none }
  }
}
