// What may call off a signal, by ending its wrapper or a process under that first.
part of timeline

// A signal may never be sent if its wrapper is gone first. That doesn't matter if another that's
// sure to be still to come ends `target` by then, and isn't one that `target` may be sending.
pub fn Event.may_be_called_off(self, target: Size, layers: [Layer], timeline: Timeline) -> Bool {
  require target < layers.size

  claim if result {
    is_threatened(self, target, layers, timeline)
      or may_be_escaped(self, @latest(), target, layers, timeline)
  }

  claim if not result and @basis == :fixed and @latest() >= 0s {
    is_inescapable(self, target, layers, timeline)
  }

  with_untimed = timeline.events + timeline.untimed_countdowns.map(each => each.kill())
  @basis == :fixed
    and (@may_lose_to_exit(target, layers, timeline)
      or @may_lose_wrapper(target, layers, with_untimed))
    and not timeline.events.any(event => {
      event.may_precede(self)
        and event.basis == :fixed
        and event.at >= 0s
        and event.latest() <= @latest()
        and not event.is_unsure
        and event.surely_ends(target, layers)
        and past_members(event.depth, layers) <= target
        and not event.may_lose_to_exit(target, layers, timeline)
        and not event.may_lose_wrapper(target, layers, with_untimed)
    })
}

// An earlier event that spares `target` can end this event's wrapper, or a process between the
// two. Any process may exit with its child, even a retry wrapper, if that was its last attempt.
fn Event.may_lose_wrapper(self, target: Size, layers: [Layer], events: [Event]) -> Bool {
  require target < layers.size

  claim if result {
    any event in events { is_threat(event, self, target, layers) }
  }

  is_raced = @is_raced(events)
  var earlier = events.filter(event => event.may_precede(self, is_raced))

  prove every event in earlier { events.has(event) and event.at < @latest() }

  // In place of an unsure event, its wrapper may send its usual signal.
  earlier += earlier
    .filter(event => event.is_unsure)
    .map(event => Event { ..event, signal: layers[event.depth].wrapper.signal })
  prove every event in earlier {
    event.at < @latest()
      and (events.has(event) or any other in events {
        other.is_unsure and other.at == event.at and other.depth == event.depth
      })
  }

  earlier.retain(event => event.depth < target and not event.surely_ends(target, layers))
  prove every event in earlier {
    event.depth < target and not is_surely_lethal(event, target, layers)
  }

  // There are few signals among many events, so a process that survives them all is soon passed.
  var sent = List<Signal>()
  for event in earlier { sent.push_unique(event.signal) }
  for depth in @depth..target {
    is_at_risk = sent.any(signal => layers[depth].handling.reaction(signal) == :ends)
    if is_at_risk and earlier.any(event => event.ends(depth, layers)) { return true }
  }

  false
}

// A process may exit at a warning, at once or later, which does as much as its being ended by it.
fn Event.may_lose_to_exit(self, target: Size, layers: [Layer], timeline: Timeline) -> Bool {
  require target < layers.size

  claim if result { may_be_escaped(self, @latest(), target, layers, timeline) }

  claim if not result and @latest() >= 0s {
    not may_be_escaped(self, @at, target, layers, timeline)
  }

  // Every process in the chain is still here, so no exit has called off what's past.
  if @latest() < 0s { return false }

  is_raced = @is_raced(timeline.events)
  earlier = timeline.signals_where(
    warning => warning.depth < target
      and (not warning.is_pending() or warning.may_precede(self, is_raced))
      and not warning.is_yet_to_end(target, layers)
  )

  may_any_exit(earlier, @depth, target, layers)
}

fn may_any_exit(warnings: [Event], from: Size, to: Size, layers: [Layer]) -> Bool {
  require to <= layers.size

  claim result == any warning in warnings {
    any depth in from..to { is_heeded_by(warning, depth, layers) }
  }

  // There are few signals among many warnings, so a process that heeds none of them is soon passed.
  var sent = List<Signal>()
  for index, warning in warnings {
    invariant every done in warnings[..index] { sent.has(done.signal) }

    sent.push_unique(warning.signal)
  }

  for depth in from..to {
    invariant every done in from..depth {
      every warning in warnings { not is_heeded_by(warning, done, layers) }
    }

    is_at_risk = not wrappers.is_trusted(depth, layers)
      and sent.any(signal => layers[depth].handling.may_exit_at(signal))
    if is_at_risk and warnings.any(warning => warning.may_prompt_exit(depth, layers)) {
      return true
    }
  }

  false
}

// A warning that's past has spared `target`, and so may one that seems overdue, or is from before
// its start.
fn Event.is_yet_to_end(self, target: Size, layers: [Layer]) -> Bool {
  require target < layers.size

  @latest() >= 0s
    and not @rests_on_overdue
    and @at > -layers[target].age
    and @surely_ends(target, layers)
}

fn Event.may_prompt_exit(self, depth: Size, layers: [Layer]) -> Bool {
  require depth < layers.size

  claim result == is_heeded_by(self, depth, layers)

  (@depth < depth or @basis == :estimate)
    and @reaches(depth, layers)
    and @latest() >= -layers[depth].age
    and layers[depth].handling.may_exit_at(@signal)
    and not wrappers.is_trusted(depth, layers)
}

// If an inner wrapper may send the same warning first, that's the one that may be passed on.
fn Event.is_raced(self, events: [Event]) -> Bool {
  events.any(
    event => event.depth > @depth
      and not event.is_passed_on
      and event.signal == @signal
      and event.may_precede(self)
  )
}

// Two signals can come in either order at a tie. But a wrapper's own timers keep their order, and a
// warning can't be passed on before it's sent.
fn Event.may_precede(self, other: Event, is_raced: Bool = false) -> Bool {
  can_overtake = if @is_passed_on {
    @depth < other.depth or @signal != other.signal or is_raced
  } else {
    @depth != other.depth or other.is_passed_on or @basis == :estimate
  }

  @is_pending() and @at < if can_overtake { other.latest() } else { other.at }
}

// The wrapper at `depth` may never send a KILL that it's shown to, and leave the job to run on.
pub fn Timeline.may_lose_kill(self, depth: Size, layers: [Layer]) -> Bool {
  @events.any(
    stop => stop.depth == depth and stop.is_forced() and stop.may_be_outlived(layers, self)
  )
}

// The job may outlive a KILL that's called off. So may a retry wrapper, which runs the job again.
fn Event.may_be_outlived(self, layers: [Layer], timeline: Timeline) -> Bool {
  job = layers.size - 1
  if @reaches(job, layers) and @may_be_called_off(job, layers, timeline) { return true }

  for depth, layer in layers {
    if layer.wrapper.retry is none { continue }

    for member in depth..past_members(depth, layers) {
      // A subshell may also outlive its script's top process, which the timeout then exits with.
      if @reaches(member, layers)
          and (@may_lose_to_exit(member, layers, timeline) or @depth < depth < member)
          and @may_be_called_off(member, layers, timeline) {
        return true
      }
    }
  }

  false
}
