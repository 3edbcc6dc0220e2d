// These tests compare the new values with those of a plain model, which tries one second at a time.

import ./cleanup
import ./timeline

// With so few values, times often fall together, on a whole second or between two.
type Halves = Int where 0 <= it <= 24

data Drawn { age: Halves, timeout: Halves?, kill_after: Halves?, kill_at: Halves?, kills: Bool }

fn length(halves: Halves) -> Length { 500ms * halves }

fn Drawn.layer(self) -> Layer {
  wrapper = Wrapper {
    timeout: @timeout.map(length),
    signal: if @kills { signals.kill } else { signals.term },
    kill_after: @kill_after.map(length),
    kill_at: @kill_at.map(length),
  }

  Layer { pid: 2, program: "p", age: length(@age), wrapper }
}

// It goes by the period that the report would list, if the wrapper were alone.
fn is_clear(at: Duration, inner: Layer) -> Bool {
  cleanup.periods(timeline.build([inner]).events).all(period => {
    start = period.warning.at
    at > period.end or start - at >= period.end - start
  })
}

fn count_up(from: Length, is_enough: fn(Length) -> Bool) -> Length {
  var value = from
  while not is_enough(value) { value = Length(1s * (value.seconds() + 1)) }
  value
}

type DrawnChain = List<Drawn> where it.size <= 6

test "each deadline is the least that leaves room for the work and for cleanup" (
  drawn: DrawnChain,
  halves: Halves,
) {
  need = length(halves)
  layers = drawn.map(each => each.layer())
  settled = settle(layers, need)
  for depth, layer in layers {
    settings = [(Setting.timeout, layer.wrapper.timeout), (Setting.kill_at, layer.wrapper.kill_at)]
    var expected = List<Raise>()
    if settings.filter_map(each => each.1).min() is some(first) {
      for_work = count_up(first, value => value - layer.age >= need)
      least = count_up(
        for_work,
        value => settled[depth + 1..].all(inner => is_clear(value - layer.age, inner)),
      )
      for (setting, value) in settings {
        if least > first and value is some(present) {
          raised = count_up(present, later => later - present >= least - first)
          expected.push(Raise { setting, present, raised, is_for_cleanup: least > for_work })
        }
      }
    }

    expect raises(layer, settled[depth], need) == expected
    expect settled[depth].wrapper.kill_after == layer.wrapper.kill_after
  }

  expect settle(settled, need) == settled
}
