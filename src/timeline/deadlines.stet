// The rows that one process puts on the timeline, by its settings and its processor limits.
part of timeline

// Returns a wrapper's rows. `forwarded` is the first outer warning that it passes on.
fn deadlines(
  layer: Layer,
  depth: Size,
  leeway: Length,
  rests_on_overdue: Bool,
  forwarded: Event?,
) -> List<Event> {
  require not (rests_on_overdue and layer.wrapper.acts_as_gnu_timeout)
  require if forwarded is some(warning) {
    layer.wrapper.passes_on_warnings
      and warning.is_passed_on
      and warning.depth == depth
      and warning.basis == :fixed
  }

  proved require if forwarded is some(warning) {
    warning.signal != signals.kill and warning.cuts_off == 0s
  }

  // It sends nothing but what its settings and that warning account for.
  claim every event in result { is_row_of(event, depth, layer, forwarded) }

  // `build` claims these of the whole timeline.
  claim has_deadlines(result, depth, layer)
  claim keeps_period(result, depth, layer.wrapper)
  claim if forwarded is some(warning) { is_answered(warning.at, result, depth, layer) }

  // Those allow its KILL to be early, but it isn't.
  claim counts_from_first_warning(result, layer, leeway, forwarded)

  claim if rests_on_overdue and layer.wrapper.timeout is not none {
    awaits_deadline(result, depth, layer) and has_no_sure_kill(result, layer.wrapper)
  }

  own = own_deadline(layer, depth, leeway).map(event => Event { ..event, rests_on_overdue })
  var events = warnings_and_kill(own, forwarded, layer.wrapper)
  if layer.wrapper.kill_at is some(kill_at) {
    at = kill_at - layer.clock()
    events.push(Event { at, depth, signal: signals.kill, basis: :fixed, leeway })
  }

  events
}

fn own_deadline(layer: Layer, depth: Size, leeway: Length) -> Event? {
  Event { at: try layer.deadline(), depth, signal: layer.wrapper.signal, basis: :fixed, leeway }
}

// The first warning starts the countdown to KILL. At a tie, that's the one from outside.
fn warnings_and_kill(own: Event?, forwarded: Event?, wrapper: Wrapper) -> List<Event> {
  var sent = List<Event>()
  if own is some(deadline) { sent.push(deadline) }
  if forwarded is some(warning) { sent.push(warning) }

  grace = wrapper.kill_after else return sent
  match (own, forwarded) {
    (none, none) => []
    (none, some(warning)) => [warning, warning.kill_after(grace)]
    (some(deadline), some(warning)) if warning.at <= deadline.at =>
      [warning] + after_passing_on(warning, grace, deadline, wrapper.acts_as_gnu_timeout)
    (some(deadline), _) if deadline.is_forced() => sent
    (some(deadline), _) => sent + [after_own_warning(deadline, grace, forwarded, wrapper)]
  }
}

// Returns the KILL at the end of the countdown that this warning starts.
fn Event.kill_after(self, grace: Length) -> Event {
  Event { ..self, at: @at + grace, signal: signals.kill, is_passed_on: false }
}

// Returns the KILL of a wrapper whose own warning seems to come before any that it passes on.
fn after_own_warning(deadline: Event, grace: Length, forwarded: Event?, wrapper: Wrapper) -> Event {
  stop = deadline.kill_after(grace)

  // If GNU timeout set its timer late, the outer warning may come first, with KILL just after it.
  if wrapper.acts_as_gnu_timeout
      and forwarded is some(warning)
      and deadline.at < warning.at < min(deadline.latest(), stop.at) {
    return Event { ..stop, at: warning.at, cuts_off: stop.at - warning.at, is_unsure: true }
  }

  Event { ..stop, is_unsure: wrapper.halts_own_countdown() }
}

// Returns what a wrapper sends once it has passed on a warning, with its own timer still running.
fn after_passing_on(
  warning: Event,
  grace: Length,
  deadline: Event,
  acts_as_gnu_timeout: Bool,
) -> List<Event> {
  // If the deadline really came first, it would only send the wrapper's usual signal.
  is_unsure = acts_as_gnu_timeout
    and not deadline.is_forced()
    and (warning.is_unsure or deadline.at <= warning.latest())
  stop = Event {
    ..warning.kill_after(grace),
    rests_on_overdue: warning.rests_on_overdue or deadline.rests_on_overdue,
  }

  if stop.at <= deadline.at {
    return [Event { ..stop, is_unsure: is_unsure or stop.is_unsure }]
  }

  early_stop = Event {
    ..deadline,
    signal: signals.kill,
    cuts_off: stop.at - deadline.at,
    is_unsure,
  }

  if acts_as_gnu_timeout { return [early_stop] }
  [if deadline.is_forced() { early_stop } else { deadline }, stop]
}

// A clock that's counted from a process's fork may be early, since a shell may have worked for a
// while before it replaced itself with the wrapper. But it was running once the child was made,
// which is the first process under its members.
fn wait_for_child(layers: [Layer], depth: Size) -> Length {
  child = min(past_members(depth, layers), layers.size - 1)
  max(layers[depth].clock() - layers[child].age, 0s)
}

// Returns how late the wrapper may have set its timer, if that's a second or more. It usually takes
// some milliseconds to start its child, which don't matter.
pub fn notable_wait(layers: [Layer], depth: Size) -> Length? {
  wait = wait_for_child(layers, depth)
  if wait >= 1s { wait } else { none }
}

fn leeway(layers: [Layer], depth: Size) -> Length {
  if wrappers.is_suspended(depth, layers) { return durations.forever }
  wait_for_child(layers, depth) + proc_files.tick  // Start times are rounded down to a tick.
}

// A described wrapper may only check the time now and then. If its warning would have ended the
// job, then it hasn't been sent yet. GNU timeout's timer is trusted.
fn has_overdue_warning(depth: Size, layers: [Layer]) -> Bool {
  require depth < layers.size

  claim if is_overdue(depth, layers) { result }
  claim if result { not layers[depth].wrapper.acts_as_gnu_timeout }

  warning = own_deadline(layers[depth], depth, 0s) else return false
  not layers[depth].wrapper.acts_as_gnu_timeout
    and not warning.is_forced()
    and -layers[layers.size - 1].age <= warning.at < 0s
    and warning.would_end_job(layers)
}

// It would, as the handlers are now, by itself or when it's passed on.
fn Event.would_end_job(self, layers: [Layer]) -> Bool {
  require @depth < layers.size

  claim if @depth < layers.size - 1 and is_lethal(self, layers.size - 1, layers) { result }

  job = layers.size - 1
  if not @is_fatal_to(layers[job]) { return false }

  var sent: List<Event> = [self]
  for depth in @depth + 1..job {
    if layers[depth].wrapper.forwards(@signal)
        and not is_ignored_now(@signal, depth, layers)
        and sent.any(warning => warning.reaches(depth, layers)) {
      sent.push(Event { ..self, depth })
    }
  }

  sent.any(warning => warning.ends(job, layers))
}

fn estimates(usage: Usage, depth: Size) -> List<Event> {
  claim every event in result {
    event.basis == :estimate and event.depth == depth and is_reached_by(event, usage)
  }

  claim has_estimates(result, depth, usage)

  var events = List<Event>()
  if usage.limits.hard is some(hard) and usage.time_until(hard) is some(at) {
    events.push(Event { at, depth, signal: signals.kill, basis: :estimate })
  }

  // If the two limits are equal, as `ulimit -t` sets them, there's no warning.
  if usage.limits.soft is some(soft)
      and soft != usage.limits.hard
      and usage.time_until(soft) is some(at) {
    events.push(Event { at, depth, signal: signals.xcpu, basis: :estimate })
  }

  events
}
