// The limits that a rerun would need, if it went as this run has and then finished the work.
part rerun_terms

import ./durations { Length, forever }
import ./processor { Limits, Usage }
import ./signals
import ./timeline
import ./wrappers { Layer, Wrapper }

// Returns the chain as it would be at this point of the rerun.
pub fn settle(layers: [Layer], need: Length) -> List<Layer> {
  claim result.size == layers.size
  claim every depth in 0..layers.size { is_raised_from(result[depth], layers[depth]) }
  claim every layer in result { leaves_room(layer, need) }

  // Each deadline is clear of the period of every wrapper inside it, as raised.
  claim every depth in 0..layers.size { keeps_clear(result, depth) }

  var settled = layers.map(unwarned), inner = List<Span>()
  for depth in reverse 0..layers.size {
    invariant settled.size == layers.size
    invariant every each in 0..layers.size { is_raised_from(settled[each], layers[each]) }
    invariant every done in depth..layers.size { leaves_room(settled[done], need) }
    invariant every done in depth..layers.size { keeps_clear(settled, done) }
    invariant every done in depth..layers.size {
      if own_period(settled[done]) is some(period) { inner.has(period) }
    }

    settled[depth].wrapper = raised_wrapper(layers[depth], need, inner)
    settled[depth].usage.limits = raised_limits(layers[depth].usage, need)
    if own_period(settled[depth]) is some(period) { inner.push(period) }
  }

  settled
}

// With the new values, nothing on the timeline comes before the work is done.
pub proof fn no_signal_comes_too_soon(layers: [Layer], need: Length) {
  claim if settle(layers, need) returns settled {
    if timeline.build(settled) returns built {
      every event in built.events { event.at >= need }
    }
  }
}

// No warning has come yet in the rerun. So GNU timeout hasn't begun a countdown, or come to ignore
// a signal by sending it.
fn unwarned(layer: Layer) -> Layer {
  var handling = layer.handling
  if layer.wrapper.ignores_after_sending() {
    for signal in 1..=64 {
      if layer.wrapper.forwards(signal) { handling.set_handler(signal) }
    }
  }

  Layer { ..layer, handling, timer_count: min(layer.timer_count, 1) }
}

// A cleanup period, in times from now.
data Span { start: Duration, end: Duration }

// Returns the period that the wrapper's own deadline begins.
fn own_period(layer: Layer) -> Span? {
  wrapper = layer.wrapper
  if wrapper.signal == signals.kill { return none }

  start = try layer.deadline()
  end = try earlier(
    wrapper.kill_after.map(grace => start + grace),
    wrapper.kill_at.map(kill_at => kill_at - layer.clock()),
  )
  if end > start { Span { start, end } } else { none }
}

// A warning from outside begins the period early, and the period then has to be over by its own
// wrapper's deadline.
fn Span.last_safe_warning(self) -> Duration { @start - (@end - @start) }

fn raised_wrapper(layer: Layer, need: Length, inner: [Span]) -> Wrapper {
  claim wrapper_leaves_room(result, layer.clock(), need)
  claim if first_signal(result) is some(first) {
    every period in inner { is_clear(first, layer.clock(), period) }
  }

  wrapper = layer.wrapper
  first = first_signal(wrapper) else return wrapper
  raised = clear_of(inner, at_least(first, layer.clock() + need), layer.clock())
  Wrapper {
    ..wrapper,
    timeout: moved(wrapper.timeout, first, raised),
    kill_at: moved(wrapper.kill_at, first, raised),
  }
}

fn first_signal(wrapper: Wrapper) -> Length? { earlier(wrapper.timeout, wrapper.kill_at) }

// Returns `least` if that's clear of these periods, and otherwise the next whole second that is.
// Both are on a clock that now reads `clock`.
fn clear_of(periods: [Span], least: Length, clock: Duration) -> Length {
  claim result == least or (result > least and result == result.round_up(1s))
  claim result == forever or every period in periods { is_clear(result, clock, period) }

  // In this order, moving past one period can't land in another that has been dealt with.
  var value = least
  for period in periods.sorted_by(period => period.last_safe_warning()) {
    if value - clock > period.last_safe_warning() {
      value = at_least(value, clock + period.end + 1us)
    }
  }

  value
}

fn raised_limits(usage: Usage, need: Length) -> Limits {
  claim limits_leave_room(result, usage, need)

  limits = usage.limits
  first = earlier(limits.soft, limits.hard) else return limits
  allowance = usage.allowance_for(need) else return Limits {}
  if first >= allowance { return limits }

  raised = at_least(first, allowance)
  Limits { soft: moved(limits.soft, first, raised), hard: moved(limits.hard, first, raised) }
}

// A value that can stay isn't rounded.
fn at_least(value: Length, least: Duration) -> Length {
  if value >= least { value } else { Length(least.round_up(1s)) }
}

// Moves a value by as much as `first` has been raised. One that's too long becomes no limit at all.
fn moved(value: Length?, first: Length, raised: Length) -> Length? {
  present = try value
  later = at_least(present, present + (raised - first))
  if later == forever { none } else { later }
}

fn earlier<T: Ordered + Plain>(one: T?, other: T?) -> T? {
  if one is some(a) and other is some(b) { min(a, b) } else { one else other }
}

pub table Setting | label: Str   | is_estimate: Bool {
  timeout         | "timeout"    | false
  kill_at         | "kill_at"    | false
  soft            | "soft limit" | true
  hard            | "hard limit" | true
}

fn Setting.value_in(self, layer: Layer) -> Length? {
  match self {
    :timeout => layer.wrapper.timeout
    :kill_at => layer.wrapper.kill_at
    :soft => layer.usage.limits.soft
    :hard => layer.usage.limits.hard
  }
}

pub data Raise {
  setting: Setting,
  present: Length,
  raised: Length?,  // This is none if the limit has to go.
  is_for_cleanup: Bool,
}

// Returns what `settle` has changed in one process.
pub fn raises(layer: Layer, settled: Layer, need: Length) -> List<Raise> {
  // Every value that has changed gets a row, and no other does.
  claim every setting: Setting {
    if setting.value_in(layer) is some(present) and setting.value_in(settled) != present {
      any raise in result { raise.setting == setting }
    }
  }

  claim every raise in result {
    raise.setting.value_in(layer) == raise.present
      and raise.setting.value_in(settled) == raise.raised
      and raise.raised != raise.present
  }

  for_work = raised_wrapper(layer, need, [])
  Setting.all.filter_map(setting => {
    present = try setting.value_in(layer)
    raised = setting.value_in(settled)
    if raised == present { return none }

    is_for_cleanup = not setting.is_estimate and settled.wrapper != for_work
    Raise { setting, present, raised, is_for_cleanup }
  })
}
