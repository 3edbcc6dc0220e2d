// A GNU timeout that's counting down to its KILL, after a warning at an unknown time.
part of timeline

// The wrapper at `depth` may send KILL at any time within this length from now.
pub data UntimedCountdown { depth: Size, length: Length }

fn UntimedCountdown.kill(self) -> Event {
  Event { at: 0s, depth: @depth, signal: signals.kill, basis: :fixed, leeway: @length }
}

// GNU timeout makes a second timer when its countdown begins. A person may have begun it, or a
// wrapper that has since exited. Returns its whole length, if the timeline doesn't account for it.
pub fn untimed_countdown(events: [Event], depth: Size, layer: Layer) -> Length? {
  if not layer.wrapper.acts_as_gnu_timeout or layer.timer_count < 2 { return none }

  // If its own timer was set late and is still running, that may yet send an early KILL.
  is_accounted_for = events
    .filter(event => event.depth == depth and event.basis == :fixed and event.at <= 0s)
    .any(event => event.is_passed_on or event.latest() <= proc_files.tick)
  if is_accounted_for { none } else { layer.wrapper.kill_after }
}

// An untimed countdown began with a warning, at any time since its wrapper's start. Returns each
// that the wrapper at `depth` may have passed on, as its own countdown began or an outer one did.
fn untimed_warnings(
  is_counting: Bool,
  outer: [Event],
  depth: Size,
  layers: [Layer],
) -> List<Event> {
  layer = layers[depth]
  var candidates = List
    .filled_by(64, index => Signal(index + 1))
    .filter(
      signal => layer.wrapper.forwards(signal)
        and (is_counting
          or outer.any(event => event.signal == signal and event.reaches(depth, layers)))
    )

  // A timeout that has sent one to its group shows which.
  ignored = candidates.filter(signal => layer.handling.reaction(signal) == :ignores)
  if layer.wrapper.ignores_after_sending() and not ignored.is_empty() { candidates = ignored }

  since = max(layer.clock(), 0s)
  candidates.map(signal => Event {
    at: -since,
    depth,
    signal,
    basis: :fixed,
    leeway: since,
    is_passed_on: true,
    is_unsure: true,
  })
}

// Returns the shortest of these wrappers' untimed countdowns, and the outermost at a tie.
pub fn shortest_countdown(events: [Event], layers: [Layer]) -> UntimedCountdown? {
  claim every depth in 0..layers.size {
    if untimed_countdown(events, depth, layers[depth]) is some(length) {
      result is some(shortest)
        and (shortest.length < length or (shortest.length == length and shortest.depth <= depth))
    }
  }

  claim if result is some(shortest) {
    shortest.depth < layers.size
      and untimed_countdown(events, shortest.depth, layers[shortest.depth]) == shortest.length
  }

  var shortest: UntimedCountdown? = none
  for depth, layer in layers {
    length = untimed_countdown(events, depth, layer) else continue
    if not (shortest is some(outer) and outer.length <= length) {
      shortest = UntimedCountdown { depth, length }
    }
  }

  shortest
}
