// Every term that the timeline's claims use. Some look like the code in the other parts, and are
// kept apart from it so that one slip can't change both.
part of timeline

// ---- How far a signal reaches

// A processor limit strikes its own process. A wrapper always signals its child.
pub spec fn is_in_reach(event: Event, target: Size, layers: [Layer]) -> Bool {
  require target < layers.size

  if event.basis == :estimate or target <= event.depth { return target == event.depth }

  any sender in event.depth..target {
    is_member(sender, event.depth, layers) and is_signaled(target, sender, event.depth, layers)
  }
}

pub spec fn is_in_sure_reach(event: Event, target: Size, layers: [Layer]) -> Bool {
  require target < layers.size

  if event.basis == :estimate or target <= event.depth { return target == event.depth }

  every sender in event.depth..target {
    if is_member(sender, event.depth, layers) { is_signaled(target, sender, event.depth, layers) }
  }
}

// The wrapper at `depth` signals `target`, if `sender` is the process that does its work.
spec fn is_signaled(target: Size, sender: Size, depth: Size, layers: [Layer]) -> Bool {
  require depth <= sender < target < layers.size

  reach = layers[depth].wrapper.reach
  group = layers[target].group
  target == sender + 1
    or reach == :descendants
    or (reach == :own_group and group == layers[sender].group)
    or (reach == :child_group and group == layers[sender + 1].group)
}

pub spec fn is_lethal(event: Event, target: Size, layers: [Layer]) -> Bool {
  require target < layers.size

  is_in_reach(event, target, layers) and signals.is_fatal(event.signal, layers[target].handling)
}

spec fn is_surely_lethal(event: Event, target: Size, layers: [Layer]) -> Bool {
  require target < layers.size

  is_in_sure_reach(event, target, layers) and is_lethal(event, target, layers)
}

// ---- What may call off a stop

// No exit at an earlier warning can call off this stop, or else none can call off another signal
// that ends `target` by then.
pub spec fn is_inescapable(stop: Event, target: Size, layers: [Layer], timeline: Timeline) -> Bool {
  require target < layers.size

  not may_be_escaped(stop, stop.at, target, layers, timeline) or any other in timeline.events {
    other.basis == :fixed
      and not other.is_unsure
      and other.at >= 0s
      and other.latest() <= stop.latest()
      and is_surely_lethal(other, target, layers)
      and not is_member(target, other.depth, layers)
      and not may_be_escaped(other, other.at, target, layers, timeline)
  }
}

// The stop's wrapper, or a process between it and `target`, catches or blocks a warning from before
// `time`, and isn't trusted to stay. `target` has outlived that warning, or may do so.
pub spec fn may_be_escaped(
  stop: Event,
  time: Duration,
  target: Size,
  layers: [Layer],
  timeline: Timeline,
) -> Bool {
  require target < layers.size

  any warning in timeline.events + timeline.unlisted_warnings + timeline.untimed_warnings {
    warning.at < time
      and warning.depth < target
      and (warning.latest() < 0s
        or warning.rests_on_overdue
        or warning.at <= -layers[target].age
        or not is_surely_lethal(warning, target, layers))
      and any depth in stop.depth..target { is_heeded_by(warning, depth, layers) }
  }
}

spec fn is_heeded_by(warning: Event, depth: Size, layers: [Layer]) -> Bool {
  require depth < layers.size

  (warning.depth < depth or warning.basis == :estimate)
    and is_in_reach(warning, depth, layers)
    and warning.latest() >= -layers[depth].age
    and signals.is_heeded(warning.signal, layers[depth].handling)
    and (not layers[depth].wrapper.passes_on_warnings or is_member(depth + 1, depth, layers))
}

pub spec fn is_threatened(stop: Event, target: Size, layers: [Layer], timeline: Timeline) -> Bool {
  require target < layers.size

  (any event in timeline.events { is_threat(event, stop, target, layers) })
    or any countdown in timeline.untimed_countdowns {
      is_threat(countdown.kill(), stop, target, layers)
    }
}

// Only an event that may come before `stop` can call it off. It has to be unsure, or to spare
// `target` and end the stop's wrapper or a process between the two.
spec fn is_threat(event: Event, stop: Event, target: Size, layers: [Layer]) -> Bool {
  require target < layers.size

  event.at < stop.latest()
    and event.depth < target
    and (event.is_unsure
      or (not is_surely_lethal(event, target, layers) and any depth in stop.depth..target {
        (event.depth < depth or event.basis == :estimate) and is_lethal(event, depth, layers)
      }))
}

// ---- What the timeline has to hold, and all that it may

pub spec fn is_in_order(events: [Event]) -> Bool {
  every later in 0..events.size {
    every earlier in 0..later { events[earlier].at <= events[later].at }
  }
}

// A wrapper's deadline is there unless it has sent KILL by then. So is its `kill_at`, and the KILL
// after its warning is never later than its own clock says.
spec fn has_deadlines(events: [Event], depth: Int, layer: Layer) -> Bool {
  wrapper = layer.wrapper
  (if wrapper.kill_at is some(kill_at) { has_kill_at(events, depth, kill_at - layer.clock()) })
    and if wrapper.timeout is some(timeout) {
      (has_kill_by(events, depth, timeout - layer.clock()) or any event in events {
        event.depth == depth and event.basis == :fixed and is_deadline(event, layer)
      })
        and if wrapper.kill_after is some(grace) {
          has_kill_by(events, depth, timeout - layer.clock() + grace)
        }
    }
}

// A described wrapper's warning should have come since the job began, and would have ended it.
spec fn is_overdue(depth: Size, layers: [Layer]) -> Bool {
  require depth < layers.size

  job = layers.size - 1
  wrapper = layers[depth].wrapper
  depth < job
    and not wrapper.acts_as_gnu_timeout
    and wrapper.signal != signals.kill
    and layers[depth].deadline() is some(at)
    and -layers[job].age <= at < 0s
    and is_lethal(Event { at, depth, signal: wrapper.signal, basis: :fixed }, job, layers)
}

// The wrapper's warning is still to come, unless it should have sent KILL by then.
spec fn awaits_deadline(events: [Event], depth: Int, layer: Layer) -> Bool {
  any event in events {
    event.depth == depth
      and event.basis == :fixed
      and ((event.rests_on_overdue and is_deadline(event, layer))
        or (event.signal == signals.kill and layer.deadline() is some(at) and event.at <= at))
  }
}

// A wrapper's KILL, with what it cuts off, is its whole cleanup period after its first warning.
pub spec fn keeps_period(events: [Event], depth: Int, wrapper: Wrapper) -> Bool {
  if wrapper.timeout is not none
      and wrapper.signal != signals.kill
      and wrapper.kill_at is none
      and wrapper.kill_after is some(grace) {
    any first in events {
      first.depth == depth and first.basis == :fixed and begins_period(first, grace, events)
    }
  }
}

pub spec fn begins_period(first: Event, grace: Length, events: [Event]) -> Bool {
  every event in events {
    if event.depth == first.depth and event.basis == :fixed {
      first.at <= event.at
        and if event.signal == signals.kill { event.at + event.cuts_off == first.at + grace }
    }
  }
}

spec fn answers_warnings(events: [Event], depth: Size, layers: [Layer]) -> Bool {
  require depth < layers.size

  every warning in events {
    if must_pass_on(warning, depth, layers) {
      is_answered(warning.at, events, depth, layers[depth])
    }
  }
}

// This leaves out a warning that its own timeout may ignore, having sent one before the start of
// the wrapper at `depth`. No wrapper really starts after the job.
spec fn must_pass_on(warning: Event, depth: Size, layers: [Layer]) -> Bool {
  require depth < layers.size

  start = -layers[depth].clock()
  warning.basis == :fixed
    and warning.depth < depth
    and layers[depth].wrapper.forwards(warning.signal)
    and is_in_reach(warning, depth, layers)
    and start <= warning.at
    and not is_after_own(warning, depth, layers)
    and start <= -layers[layers.size - 1].age
    and not (warning.is_passed_on
      and layers[warning.depth].deadline() is some(sent)
      and sent < start)
}

// It comes after a GNU timeout has sent the same signal to its own group.
spec fn is_after_own(warning: Event, depth: Size, layers: [Layer]) -> Bool {
  require depth < layers.size

  wrapper = layers[depth].wrapper
  wrapper.acts_as_gnu_timeout
    and wrapper.reach == :own_group
    and warning.signal == wrapper.signal
    and layers[depth].deadline() is some(deadline)
    and deadline < warning.at
}

// The wrapper has passed on a warning by this time, and its KILL comes by the end of the countdown,
// or by its own deadline if it's GNU timeout.
spec fn is_answered(time: Duration, events: [Event], depth: Int, layer: Layer) -> Bool {
  (any event in events {
    event.depth == depth and event.is_passed_on and event.at <= time
  })
    and if layer.wrapper.kill_after is some(grace) {
      has_kill_by(events, depth, time + grace)
        and if layer.wrapper.acts_as_gnu_timeout
            and layer.wrapper.timeout is some(timeout)
            and time <= timeout - layer.clock() {
              has_kill_by(events, depth, timeout - layer.clock())
            }
    }
}

// The warnings that are followed inward have this one, or an earlier one that stands for it.
spec fn is_followed(warning: Event, sent: [Event], layers: [Layer]) -> Bool {
  any other in sent { stands_for(other, warning, layers) }
}

spec fn stands_for(other: Event, warning: Event, layers: [Layer]) -> Bool {
  warning.depth < layers.size
    and other.depth == warning.depth
    and other.signal == warning.signal
    and other.at <= warning.at
    and (other.at == warning.at
      or other.at >= -layers[layers.size - 1].age
      or (warning.is_passed_on and other.at == layers[warning.depth].deadline()))
}

spec fn has_kill_by(events: [Event], depth: Int, time: Duration) -> Bool {
  any event in events {
    event.depth == depth
      and event.basis == :fixed
      and event.signal == signals.kill
      and event.at <= time
  }
}

spec fn has_kill_at(events: [Event], depth: Int, time: Duration) -> Bool {
  any event in events {
    event.depth == depth
      and event.basis == :fixed
      and event.signal == signals.kill
      and event.at == time
  }
}

spec fn has_estimates(events: [Event], depth: Int, usage: Usage) -> Bool {
  (if usage.limits.hard is some(hard) and usage.time_until(hard) is some(at) {
    has_estimate(events, depth, signals.kill, at)
  })
    and if usage.limits.soft is some(soft)
        and soft != usage.limits.hard
        and usage.time_until(soft) is some(at) {
          has_estimate(events, depth, signals.xcpu, at)
        }
}

spec fn has_estimate(events: [Event], depth: Int, signal: Int, at: Duration) -> Bool {
  any event in events {
    event.depth == depth and event.basis == :estimate and event.signal == signal and event.at == at
  }
}

// An estimate comes from its own process's limit and use alone, and a fixed deadline from a
// wrapper.
spec fn is_explained(event: Event, layers: [Layer]) -> Bool {
  event.depth < layers.size and match event.basis {
    :fixed => is_set_by(event, layers)
    :estimate => is_reached_by(event, layers[event.depth].usage)
  }
}

// A wrapper sends its own signal, passes on another's, or sends KILL for one of those or at
// `kill_at`.
spec fn is_set_by(event: Event, layers: [Layer]) -> Bool {
  require event.depth < layers.size

  layer = layers[event.depth]
  if event.is_passed_on { return is_forwarded(event, layers) }

  is_on_own_clock(event, layer)
    or (event.signal == signals.kill and any warning: Event {
      warning.depth == event.depth
        and is_forwarded(warning, layers)
        and brings_on(warning, event, layer)
    })
}

spec fn is_on_own_clock(event: Event, layer: Layer) -> Bool {
  wrapper = layer.wrapper
  is_deadline(event, layer)
    or (event.signal == signals.kill
      and wrapper.kill_at is some(kill_at)
      and event.at == kill_at - layer.clock())
    or (event.signal == signals.kill
      and wrapper.timeout is some(timeout)
      and wrapper.kill_after is some(grace)
      and event.at == timeout - layer.clock() + grace)
}

spec fn is_deadline(event: Event, layer: Layer) -> Bool {
  layer.wrapper.timeout is some(timeout)
    and event.at == timeout - layer.clock()
    and event.signal == layer.wrapper.signal
}

// A warning that's passed on began as an outer wrapper's deadline. It comes at that time, or else
// at the start of a wrapper on the way, if it may have been sent that late.
spec fn is_forwarded(event: Event, layers: [Layer]) -> Bool {
  event.depth < layers.size
    and layers[event.depth].wrapper.forwards(event.signal)
    and any origin in 0..event.depth { began_at(event, origin, layers) }
}

spec fn began_at(event: Event, origin: Int, layers: [Layer]) -> Bool {
  require 0 <= origin <= event.depth < layers.size

  outer = layers[origin]
  outer.wrapper.signal == event.signal
    and outer.wrapper.timeout is some(timeout)
    and (event.at == timeout - outer.clock()
      or (event.at > timeout - outer.clock()
        and any inner in origin + 1..event.depth + 1 { event.at == -layers[inner].clock() }))
}

// After a warning, KILL comes at the end of the countdown. GNU timeout also sends it at a deadline
// within the countdown, or with the warning if that may come just before a late timer.
spec fn brings_on(warning: Event, kill: Event, layer: Layer) -> Bool {
  layer.wrapper.kill_after is some(grace)
    and (kill.at == warning.at + grace
      or (layer.wrapper.acts_as_gnu_timeout
        and layer.wrapper.timeout is some(timeout)
        and ((kill.at == timeout - layer.clock() and warning.at <= kill.at < warning.at + grace)
          or (kill.is_unsure and kill.at == warning.at > timeout - layer.clock()))))
}

// A warning that a wrapper may send, whether or not it's on the timeline.
spec fn is_sent(warning: Event, layers: [Layer]) -> Bool {
  warning.depth < layers.size
    and warning.basis == :fixed
    and warning.signal != signals.kill
    and warning.cuts_off == 0s
    and if warning.is_passed_on {
      is_forwarded(warning, layers)
    } else {
      is_deadline(warning, layers[warning.depth])
    }
}

// What a wrapper can pass on.
spec fn is_for(warning: Event, depth: Size, layers: [Layer]) -> Bool {
  is_sent(warning, layers)
    and warning.depth < depth < layers.size
    and layers[depth].wrapper.forwards(warning.signal)
}

spec fn is_reached_by(event: Event, usage: Usage) -> Bool {
  limit = if event.signal == signals.kill { usage.limits.hard } else { usage.limits.soft }
  limit is some(allowed) and usage.time_until(allowed) == event.at
}

spec fn is_kept(warning: Event, sent: [Event], layers: [Layer]) -> Bool {
  any other in sent {
    other.signal == warning.signal
      and other.at <= warning.at
      and (other.at == warning.at
        or (layers.size > 0 and other.at >= -layers[layers.size - 1].age)
        or (warning.is_passed_on and not other.is_unsure))
  }
}

// ---- One wrapper's rows

spec fn is_row_of(event: Event, depth: Int, layer: Layer, forwarded: Event?) -> Bool {
  is_kill = event.signal == signals.kill
  event.depth == depth
    and event.basis == :fixed
    and (is_kill or event.cuts_off == 0s)
    and if event.is_passed_on {
      forwarded == event
    } else {
      is_on_own_clock(event, layer)
        or (is_kill and forwarded is some(warning) and brings_on(warning, event, layer))
    }
}

spec fn counts_from_first_warning(
  rows: [Event],
  layer: Layer,
  leeway: Length,
  forwarded: Event?,
) -> Bool {
  wrapper = layer.wrapper
  if wrapper.timeout is some(timeout) {
    due = timeout - layer.clock()
    if forwarded is some(warning) and warning.at <= due {
      counts_from_outer(rows, due, wrapper, warning)
    } else {
      counts_from_own(rows, due, wrapper, leeway, forwarded)
    }
  }
}

// After an outer warning, GNU timeout's KILL comes when the period ends or at its own deadline.
spec fn counts_from_outer(rows: [Event], due: Duration, wrapper: Wrapper, warning: Event) -> Bool {
  if wrapper.acts_as_gnu_timeout and wrapper.kill_after is some(grace) {
    any row in rows {
      row.signal == signals.kill and row.at == min(warning.at + grace, due)
    }
  }
}

// The wrapper's own signal comes when it's due, and its KILL a whole period later. GNU timeout's
// KILL may come with an outer warning instead, if a late timer could put that warning first.
spec fn counts_from_own(
  rows: [Event],
  due: Duration,
  wrapper: Wrapper,
  leeway: Length,
  forwarded: Event?,
) -> Bool {
  (any row in rows { row.at == due and row.signal == wrapper.signal })
    and if wrapper.signal != signals.kill and wrapper.kill_after is some(grace) {
      any row in rows {
        row.signal == signals.kill
          and (row.at == due + grace
            or (wrapper.acts_as_gnu_timeout
              and forwarded is some(warning)
              and row.at == warning.at < due + min(leeway, grace)))
      }
    }
}

// No KILL that the wrapper counts down to is sure to come by any time.
spec fn has_no_sure_kill(rows: [Event], wrapper: Wrapper) -> Bool {
  every row in rows {
    if row.signal == signals.kill and wrapper.kill_at is none { row.latest() == durations.forever }
  }
}

// ---- The time left

spec fn is_by(end: Event?, time: Duration) -> Bool { end is some(event) and event.at <= time }
