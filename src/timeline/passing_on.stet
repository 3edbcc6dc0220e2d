// The warnings that a wrapper passes on from those outside it.
part of timeline

// Returns the warnings from outside that the wrapper at `depth` forwards, if it does that.
fn to_pass_on(warnings: [Event], depth: Size, layers: [Layer]) -> List<Event> {
  require depth < layers.size

  // A warning that was surely sent before the wrapper's own start isn't passed on.
  claim every warning in result {
    warnings.has(warning)
      and layers[depth].wrapper.forwards(warning.signal)
      and warning.latest() >= -layers[depth].clock()
  }

  // Every other that reaches it is, if that was sent since then and it still forwards that signal.
  claim every warning in warnings {
    if layers[depth].wrapper.forwards(warning.signal)
        and is_in_reach(warning, depth, layers)
        and warning.at >= -layers[depth].clock()
        and not is_after_own(warning, depth, layers) {
      result.has(warning)
    }
  }

  wrapper = layers[depth].wrapper
  start = -layers[depth].clock()

  // GNU timeout's KILL can come of any warning that may have been sent since its start.
  warnings.filter(
    event => wrapper.forwards(event.signal)
      and event.reaches(depth, layers)
      and not event.is_ignored_by(depth, layers)
      and (event.at >= start or (wrapper.acts_as_gnu_timeout and event.latest() > start))
  )
}

// Says whether the wrapper at `depth` is sure to have sent this signal itself by then, and so to
// ignore it.
fn Event.is_ignored_by(self, depth: Size, layers: [Layer]) -> Bool {
  require depth < layers.size

  claim if result { is_after_own(self, depth, layers) }

  layer = layers[depth]
  layer.wrapper.ignores_after_sending()
    and @signal == layer.wrapper.signal
    and layer.deadline() is some(deadline)
    and deadline + leeway(layers, depth) < @at
}

// Returns this warning as the wrapper at `depth` sends it on.
fn Event.forwarded_by(self, depth: Size, layers: [Layer]) -> Event {
  claim if is_for(self, depth, layers) { is_sent(result, layers) }
  claim result.depth == depth and result.is_passed_on and result.basis == :fixed

  at = max(@at, -layers[depth].clock())
  Event {
    ..self,
    at,
    depth,
    basis: :fixed,
    leeway: max(@latest() - at, leeway(layers, depth)),
    is_passed_on: true,
  }
}

// Returns the first warning that the wrapper passes on, which is the one that starts its countdown.
fn passed_on(received: [Event], timeline: Timeline, depth: Size, layers: [Layer]) -> Event? {
  require received.is_empty() or layers[depth].wrapper.passes_on_warnings
  proved require every warning in received { is_for(warning, depth, layers) }

  claim if result is some(warning) {
    layers[depth].wrapper.passes_on_warnings
      and warning.depth == depth
      and warning.is_passed_on
      and is_sent(warning, layers)
  }

  claim every warning in received {
    result is some(first) and first.at <= max(warning.at, -layers[depth].clock())
  }

  first = try received.min_by(event => event.at)

  // Until it made its child, this process may still have been a shell, with no timer to change.
  child_made_by = wait_for_child(layers, depth) - layers[depth].clock() + proc_files.tick
  wrapper = layers[depth].wrapper
  may_be_ignored = wrapper.ignores_after_sending()
    and first.signal == wrapper.signal
    and layers[depth].deadline() is some(deadline)
    and deadline < first.at
  Event {
    ..first.forwarded_by(depth, layers),
    is_unsure: first.is_unsure
      or may_be_ignored
      or (first.at >= 0s and is_ignored_now(first.signal, depth, layers))
      or first.at < child_made_by
      or any_member(
        depth,
        layers,
        member => not first.surely_reaches(member, layers)
          or first.may_be_called_off(member, layers, timeline),
      ),
  }
}

// Returns the warnings that go from the wrapper at `depth` to those inside it. One that started too
// late for the first, or doesn't forward that signal, can get another that isn't on the timeline.
fn warnings_sent(shown: [Event], received: [Event], depth: Size, layers: [Layer]) -> List<Event> {
  proved require every warning in received { is_for(warning, depth, layers) }
  proved require every event in shown {
    event.depth == depth and (event.signal == signals.kill or is_sent(event, layers))
  }

  proved require every one in shown {
    every other in shown {
      if one.is_passed_on and other.is_passed_on { one == other }
    }
  }

  claim every warning in result { warning.depth == depth and is_sent(warning, layers) }
  claim every warning in result {
    if warning.is_passed_on {
      shown.has(warning)
        or any outer in received { warning.at == max(outer.at, -layers[depth].clock()) }
    }
  }

  claim every event in shown {
    if event.signal != signals.kill { is_followed(event, result, layers) }
  }

  var others = received.map(event => Event { ..event.forwarded_by(depth, layers), is_unsure: true })

  // If an unsure KILL doesn't come, the wrapper's deadline sends its usual signal.
  if shown.any(event => event.is_forced() and event.is_unsure)
      and own_deadline(layers[depth], depth, leeway(layers, depth)) is some(deadline) {
    others.push(Event { ..deadline, is_unsure: true })
  }

  warnings = (shown + others).filter(event => not event.is_forced())
  prove every warning in warnings { warning.depth == depth and is_sent(warning, layers) }
  prove every event in shown {
    if event.signal != signals.kill { warnings.has(event) }
  }

  without_superseded(warnings, layers)
}

// The warnings are all from one wrapper, and are returned in order of time.
fn without_superseded(warnings: [Event], layers: [Layer]) -> List<Event> {
  claim every warning in result { warnings.has(warning) }
  claim every warning in warnings { is_kept(warning, result, layers) }

  sorted = warnings.sorted_by(event => event.at)
  var sent = List<Event>()
  for index, warning in sorted {
    invariant every each in sent { sorted[..index].has(each) }
    invariant every done in sorted[..index] { is_kept(done, sent, layers) }

    last = sent.last_where(earlier => earlier.signal == warning.signal)
    if not (last is some(earlier) and earlier.supersedes(warning, layers)) { sent.push(warning) }
  }

  sent
}

// Says whether the same signal from the same wrapper is never sent later, or can be nobody's first
// or next.
fn Event.supersedes(self, later: Event, layers: [Layer]) -> Bool {
  is_ignored = layers[@depth].wrapper.ignores_after_sending()
    and later.is_passed_on
    and not @is_unsure
    and @latest() <= later.at

  // No wrapper starts after the job, so none is too late for a warning that was sent since.
  is_in_time = @at >= -layers[layers.size - 1].age
  is_ignored
    or (is_in_time and (@is_pending() or not later.is_pending()))
    or (@at == later.at and @latest() >= later.latest())
}

// Returns the other warnings that belong on the timeline. A wrapper may pass on several signals,
// and the next of each matters if it would end a process.
fn later_fatal(shown: [Event], sent: [Event], layers: [Layer]) -> List<Event> {
  claim every warning in result { sent.has(warning) and warning.is_passed_on }

  var next = List<Event>()
  for warning in sent {
    if warning.is_pending() and not next.any(each => each.signal == warning.signal) {
      next.push(warning)
    }
  }

  next.filter(
    warning => warning.is_passed_on and not shown.has(warning) and warning.ends_any(layers)
  )
}

// Says whether /proc shows that this coming warning won't be passed on, since its wrapper now
// ignores the signal, or so does one that it would come through.
fn Event.is_dropped(self, timeline: Timeline, layers: [Layer]) -> Bool {
  if not @is_passed_on or @at < 0s { return false }

  is_coming = timeline
    .signals_where(outer => outer.depth < @depth and outer.signal == @signal)
    .any(outer => outer.is_pending() and outer.reaches(@depth, layers))
  not is_coming or is_ignored_now(@signal, @depth, layers)
}

fn is_ignored_now(signal: Signal, depth: Size, layers: [Layer]) -> Bool {
  not any_member(depth, layers, member => layers[member].handling.reaction(signal) != :ignores)
}

// GNU timeout takes an outer ALRM for its own timer, which can bring on a KILL from it or from a
// wrapper inside it. The timeline doesn't follow that, since one ALRM can arrive once or twice.
pub fn Timeline.outer_alarm(self, depth: Size, layers: [Layer]) -> Event? {
  require depth < layers.size

  if not layers[depth].wrapper.acts_as_gnu_timeout { return none }
  if not @events.any(
    event => event.is_forced() and event.basis == :fixed and event.depth >= depth
  ) {
    return none
  }

  @events
    .filter(event => event.signal == signals.alarm and event.latest() > -layers[depth].clock())
    .first_where(event => event.depth < depth and event.reaches(depth, layers))
}
