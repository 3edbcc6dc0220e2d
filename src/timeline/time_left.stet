// The time that the timeline leaves the job.
part of timeline

pub fn Timeline.first_to_strike(self) -> Event? {
  claim (result is none) == @events.all(event => not event.is_pending())
  claim if result is some(first) {
    @events.has(first) and first.is_pending() and every event in @events {
      if event.at >= 0s { first.at <= event.at }
    }
  }

  @events.filter(event => event.is_pending()).min_by(event => event.at)
}

// Returns the first event that the job's run won't survive, which may be a mere warning.
pub fn Timeline.end_of_job(self, layers: [Layer]) -> Event? {
  require every event in @events { event.depth < layers.size }

  spec job_depth = layers.size - 1

  // The time left is never more than a wrapper's forced stop allows, or the job's own hard limit.
  claim every stop in @events {
    if stop.signal == signals.kill
        and (stop.depth == job_depth or (stop.depth < job_depth and stop.basis == :fixed)) {
      result is some(end) and end.at <= stop.at
    }
  }

  // Nor does it run past a warning that the job doesn't handle, and that's to come or overdue.
  claim every warning in @events {
    if warning.latest() >= 0s and is_lethal(warning, job_depth, layers) {
      result is some(end) and end.at <= warning.at
    }
  }

  // It only ends at a signal that ends the job, or that misses it and ends a process above it.
  claim if result is some(end) {
    (end.signal == signals.kill or end.latest() >= 0s)
      and (is_lethal(end, job_depth, layers)
        or (not is_in_sure_reach(end, job_depth, layers)
          and any depth in end.depth + 1..job_depth { is_lethal(end, depth, layers) }))
  }

  // Another process's processor limit is never taken for the job's.
  claim if result is some(end) {
    @events.has(end) and (end.basis == :fixed or end.depth == job_depth)
  }

  @events
    .filter(event => event.is_pending() and event.victim(layers) is not none)
    .min_by(event => event.at)
}

pub data TimeLeft {
  end: Event?,
  early_exit: Event?,  // The first warning before that end which the job may exit at.
}

// This goes by the signals whose times are known. An untimed countdown leaves none for certain.
pub fn Timeline.time_left(self, layers: [Layer]) -> TimeLeft {
  require not layers.is_empty()
  require every event in @events { event.depth < layers.size }

  spec job_depth = layers.size - 1
  spec job = layers[job_depth]

  // Whichever coming signal the job ends at, one of the two times is no later.
  claim every event in @events {
    if event.at >= 0s
        and is_in_reach(event, job_depth, layers)
        and (signals.is_fatal(event.signal, job.handling)
          or signals.is_heeded(event.signal, job.handling)) {
      is_by(result.end, event.at) or is_by(result.early_exit, event.at)
    }
  }

  // The shorter time is only given for a coming warning that the job catches or blocks.
  claim if result.early_exit is some(warning) {
    (@events.has(warning) or @unlisted_warnings.has(warning))
      and warning.latest() >= 0s
      and is_in_reach(warning, job_depth, layers)
      and signals.is_heeded(warning.signal, job.handling)
      and not is_by(result.end, max(warning.at, 0s))
  }

  end = @end_of_job(layers)
  last = layers.size - 1
  early_exit = (@events + @unlisted_warnings)
    .filter(event => event.is_pending() and event.reaches(last, layers))
    .filter(event => layers[last].handling.may_exit_at(event.signal))
    .filter(event => not (end is some(stop) and stop.at <= max(event.at, 0s)))
    .min_by(event => (event.at, event.basis == :estimate))
  TimeLeft { end, early_exit }
}

// Returns the first signal that the job may end at, for a reader who gets just one time.
pub fn Timeline.soonest_end(self, layers: [Layer]) -> Event? {
  require not layers.is_empty()
  require every event in @events { event.depth < layers.size }

  spec job_depth = layers.size - 1
  spec job = layers[job_depth]

  // It's no later than a wrapper's forced stop, or the job's own hard limit.
  claim every stop in @events {
    if stop.signal == signals.kill and (stop.basis == :fixed or stop.depth == job_depth) {
      is_by(result, max(stop.at, 0s))
    }
  }

  // Nor than any coming signal that the job could end at, whether or not it catches it.
  claim every event in @events {
    if event.at >= 0s
        and is_in_reach(event, job_depth, layers)
        and (signals.is_fatal(event.signal, job.handling)
          or signals.is_heeded(event.signal, job.handling)) {
      is_by(result, event.at)
    }
  }

  // A warning that would end the job counts even if it's overdue.
  claim every warning in @events {
    if warning.latest() >= 0s and is_lethal(warning, job_depth, layers) {
      is_by(result, max(warning.at, 0s))
    }
  }

  // A countdown from an unknown time leaves no time. Otherwise the end is one that may still come.
  spec is_counting = any countdown in @untimed_countdowns { countdown.depth <= job_depth }

  claim if is_counting { is_by(result, 0s) }
  claim if not is_counting and result is some(end) {
    (@events.has(end) or @unlisted_warnings.has(end))
      and (end.signal == signals.kill or end.latest() >= 0s)
  }

  if @shortest_untimed(layers.size - 1) is some(countdown) { return countdown.kill() }

  left = @time_left(layers)
  left.early_exit else left.end
}

// The claims above, put together: what the wrappers were told to do limits the time left.
pub proof fn no_wrapper_is_overlooked(layers: [Layer], depth: Size) {
  require depth < layers.size

  spec layer = layers[depth]
  spec wrapper = layer.wrapper
  claim if build(layers) returns built {
    if built.end_of_job(layers) returns end {
      (if wrapper.kill_at is some(kill_at) { is_by(end, kill_at - layer.clock()) })
        and if layer.deadline() is some(deadline) {
          (if wrapper.signal == signals.kill { is_by(end, deadline) })
            and if wrapper.kill_after is some(grace) { is_by(end, deadline + grace) }
        }
    }
  }
}

// While a described wrapper's warning would end the job and is overdue, no time is left.
pub proof fn no_time_while_overdue(layers: [Layer], depth: Size) {
  require depth < layers.size, is_overdue(depth, layers)

  claim if build(layers) returns built {
    if built.soonest_end(layers) returns soonest {
      soonest is some(end) and end.seconds_left() == 0
    }
  }
}

// A job that has a hard limit is always given a time, if it has a rate that isn't zero.
pub proof fn no_hard_limit_is_overlooked(layers: [Layer]) {
  require layers.last() is some(job) and job.usage.is_running_out()

  claim if build(layers) returns built {
    if built.soonest_end(layers) returns soonest { soonest is not none }
  }
}
