// The terms that the claims on `forecast` and its helpers use.
part of retries

// Only the first of a run is named here, since no later retry can start before it has.
spec fn is_justified(
  run: Run,
  policy: Policy,
  depth: Size,
  layers: [Layer],
  timeline: Timeline,
) -> Bool {
  require depth < layers.size

  if run.verdict is :impossible(stop) {
    timeline.events.has(stop)
      and stops_members(stop, depth, layers.size, layers, timeline)
      and run.earliest > stop.latest()
      and retry_policy.exact_total(policy, run.first) - served(policy, layers[depth])
        > stop.latest().micros()
  } else {
    true
  }
}

// It encloses one of the wrapper's members above `past`, and each of those is enclosed by a stop
// that comes no later.
spec fn stops_members(
  last: Event,
  depth: Size,
  past: Size,
  layers: [Layer],
  timeline: Timeline,
) -> Bool {
  require past <= layers.size

  (any member in depth..past {
    is_member(member, depth, layers) and encloses(last, depth, member, layers)
  })
    and every member in depth..past {
      if is_member(member, depth, layers) {
        any stop in timeline.events {
          stop.latest() <= last.latest()
            and encloses(stop, depth, member, layers)
            and is_inescapable(stop, member, layers, timeline)
        }
      }
    }
}

// By retry_policy.totals_never_fall, the last of a run stands for them all if no pause can be ended
// early. Times stop at the longest Duration.
spec fn misses_no_stop(
  run: Run,
  policy: Policy,
  depth: Size,
  layers: [Layer],
  timeline: Timeline,
  volleys: [Volley],
) -> Bool {
  require depth < layers.size

  in_full = min(retry_policy.exact_total(policy, run.last), durations.forever.micros())
    - served(policy, layers[depth])
  run.verdict is :impossible(_) or every stop in timeline.events {
    if is_stopped_by(stop.latest(), depth, layers, timeline) {
      run.earliest <= stop.latest()
        and if is_undisturbed(depth, layers, volleys) { in_full <= stop.latest().micros() }
    }
  }
}

// Each of the wrapper's members has a stop by this time, which nothing can call off.
spec fn is_stopped_by(time: Duration, depth: Size, layers: [Layer], timeline: Timeline) -> Bool {
  every member in depth..layers.size {
    if is_member(member, depth, layers) {
      any stop in timeline.events {
        stop.latest() <= time and is_unopposed(stop, depth, member, layers, timeline)
      }
    }
  }
}

spec fn is_undisturbed(depth: Size, layers: [Layer], volleys: [Volley]) -> Bool {
  every member in depth..layers.size {
    every volley in volleys {
      not (is_member(member, depth, layers)
        and may_end_pause(volley.warning, depth, member, layers))
    }
  }
}

// It's still to come from outside and reaches the member, which heeds it, or ignores it as bash
// does QUIT.
spec fn may_end_pause(warning: Event, depth: Size, member: Size, layers: [Layer]) -> Bool {
  require member < layers.size

  handling = layers[member].handling
  warning.depth < depth
    and warning.latest() >= 0s
    and is_in_reach(warning, member, layers)
    and (signals.is_heeded(warning.signal, handling)
      or (warning.signal == signals.quit and not signals.is_fatal(signals.quit, handling)))
}

spec fn heeds_countdowns(verdict: Verdict, depth: Size, timeline: Timeline) -> Bool {
  if verdict is :possible | :only_if_quick(_) {
    every countdown in timeline.untimed_countdowns { countdown.depth > depth }
  }
}

spec fn served(policy: Policy, layer: Layer) -> Int {
  if layer.may_be_pausing { retry_policy.exact_total(policy, 1) } else { 0 }
}

// It's a fixed KILL from outside the wrapper at `depth`, which is sure to reach this member of it,
// and isn't unsure or overdue.
spec fn encloses(stop: Event, depth: Size, member: Size, layers: [Layer]) -> Bool {
  require member < layers.size

  stop.signal == signals.kill
    and stop.basis == :fixed
    and not stop.is_unsure
    and stop.depth < depth
    and stop.latest() >= 0s
    and is_in_sure_reach(stop, member, layers)
}

spec fn is_unopposed(
  stop: Event,
  depth: Size,
  member: Size,
  layers: [Layer],
  timeline: Timeline,
) -> Bool {
  require member < layers.size

  encloses(stop, depth, member, layers)
    and not may_be_escaped(stop, stop.latest(), member, layers, timeline)
    and not is_threatened(stop, member, layers, timeline)
}

// The runs go from retry 1 to this one, with no gap or overlap.
spec fn counts_up_to(runs: [Run], last: Int) -> Bool {
  (runs.last()?.last else 0) == last and every index, run in runs {
    run.first <= run.last and run.first == if index == 0 { 1 } else { runs[index - 1].last + 1 }
  }
}
