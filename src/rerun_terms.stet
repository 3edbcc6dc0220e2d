// The terms that the claims on `settle` and its helpers use.
part of rerun

// The process has the same clock and use, and no limit is lowered or added.
spec fn is_raised_from(settled: Layer, layer: Layer) -> Bool {
  settled.clock() == layer.clock()
    and settled.usage.used == layer.usage.used
    and settled.usage.rate == layer.usage.rate
    and settled.wrapper.kill_after == layer.wrapper.kill_after
    and is_no_lower(settled.wrapper.timeout, layer.wrapper.timeout)
    and is_no_lower(settled.wrapper.kill_at, layer.wrapper.kill_at)
    and is_no_lower(settled.usage.limits.soft, layer.usage.limits.soft)
    and is_no_lower(settled.usage.limits.hard, layer.usage.limits.hard)
}

spec fn is_no_lower(raised: Length?, present: Length?) -> Bool {
  if raised is some(after) { present is some(before) and after >= before }
}

spec fn leaves_room(layer: Layer, need: Length) -> Bool {
  wrapper_leaves_room(layer.wrapper, layer.clock(), need)
    and limits_leave_room(layer.usage.limits, layer.usage, need)
}

spec fn wrapper_leaves_room(wrapper: Wrapper, clock: Duration, need: Length) -> Bool {
  (if wrapper.timeout is some(timeout) { timeout - clock >= need })
    and if wrapper.kill_at is some(kill_at) { kill_at - clock >= need }
}

spec fn limits_leave_room(limits: Limits, usage: Usage, need: Length) -> Bool {
  (if limits.soft is some(soft) and usage.time_until(soft) is some(at) { at >= need })
    and if limits.hard is some(hard) and usage.time_until(hard) is some(at) { at >= need }
}

spec fn keeps_clear(layers: [Layer], depth: Size) -> Bool {
  require depth < layers.size

  every inner in depth + 1..layers.size {
    if first_signal(layers[depth].wrapper) is some(first)
        and own_period(layers[inner]) is some(period) {
      is_clear(first, layers[depth].clock(), period)
    }
  }
}

spec fn is_clear(deadline: Length, clock: Duration, period: Span) -> Bool {
  deadline > clock + period.end or deadline - clock <= period.start - (period.end - period.start)
}
