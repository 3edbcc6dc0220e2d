// A GNU timeout that's counting down to its KILL, after a warning at an unknown time.
part of timeline

// The wrapper at `depth` may send KILL at any time within this length from now.
pub data UntimedCountdown { depth: Size, length: Length }

fn UntimedCountdown.kill(self) -> Event {
  Event { at: 0s, depth: @depth, signal: signals.kill, basis: :fixed, leeway: @length }
}

// `rows` has the events of the wrapper at `depth`.
fn Timeline.add_untimed(edit self, rows: [Event], depth: Size, layers: [Layer]) {
  countdown = untimed_countdown(rows, depth, layers[depth])
  sent = untimed_warnings(countdown is not none, @untimed_warnings, depth, layers)
  @untimed_warnings += sent
  if countdown is some(found) { @untimed_countdowns.push(found) }
}

// GNU timeout makes a second timer when its countdown begins. A person may have begun it, or a
// wrapper that has since exited. Returns that countdown, if its rows don't account for it.
fn untimed_countdown(rows: [Event], depth: Size, layer: Layer) -> UntimedCountdown? {
  if not layer.wrapper.acts_as_gnu_timeout or layer.timer_count < 2 { return none }

  // If its own timer was set late and is still running, that may yet send an early KILL.
  is_accounted_for = rows
    .filter(event => event.at <= 0s)
    .any(event => event.is_passed_on or event.latest() <= proc_files.tick)
  if is_accounted_for { return none }
  UntimedCountdown { depth, length: try layer.wrapper.kill_after }
}

// An untimed countdown began with a warning, at any time since its wrapper's start. Returns each
// that the wrapper at `depth` may have passed on, as its own countdown began or an outer one did.
fn untimed_warnings(
  is_counting: Bool,
  outer: [Event],
  depth: Size,
  layers: [Layer],
) -> List<Event> {
  layer = layers[depth]
  var candidates = List
    .filled_by(64, index => Signal(index + 1))
    .filter(
      signal => layer.wrapper.forwards(signal)
        and (is_counting
          or outer.any(event => event.signal == signal and event.reaches(depth, layers)))
    )

  // A timeout that has sent one to its group shows which.
  ignored = candidates.filter(signal => layer.handling.reaction(signal) == :ignores)
  if layer.wrapper.ignores_after_sending() and not ignored.is_empty() { candidates = ignored }

  since = max(layer.clock(), 0s)
  candidates.map(signal => Event {
    at: -since,
    depth,
    signal,
    basis: :fixed,
    leeway: since,
    is_passed_on: true,
    is_unsure: true,
  })
}

// Returns the shortest of those from the wrapper at `depth` and the ones outside it, and the
// outermost at a tie.
pub fn Timeline.shortest_untimed(self, depth: Size) -> UntimedCountdown? {
  claim every each in @untimed_countdowns {
    if each.depth <= depth {
      result is some(shortest)
        and (shortest.length < each.length
          or (shortest.length == each.length and shortest.depth <= each.depth))
    }
  }

  claim if result is some(shortest) {
    shortest.depth <= depth and @untimed_countdowns.has(shortest)
  }

  @untimed_countdowns.filter(each => each.depth <= depth).min_by(each => (each.length, each.depth))
}
