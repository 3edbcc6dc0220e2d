import ./signals

fn warn(at: Duration, depth: Size, basis: Basis = :fixed) -> Event {
  Event { at, depth, signal: signals.term, basis }
}

fn stop(at: Duration, depth: Size, basis: Basis = :fixed) -> Event {
  Event { at, depth, signal: signals.kill, basis }
}

fn idle_layers() -> List<Layer> { List.filled(4, Layer { pid: 2, program: "p", age: 0s }) }

// Returns when the period from 10s to 40s of the wrapper at depth 1 is cut. The job is at depth 3,
// and handles no signal.
fn cut_at(others: List<Event>, basis: Basis = :fixed) -> Duration? {
  events = ([warn(10s, 1), stop(40s, 1)] + others).sorted_by(event => event.at)
  periods(events)[0].cut_by(events, idle_layers(), basis)?.at
}

test "a period needs a warning and a later forced stop from the same source" {
  expect periods([warn(10s, 1), warn(20s, 1), stop(40s, 1), stop(50s, 1)])
    == [Period { warning: warn(10s, 1), end: 40s }]
  expect periods([warn(10s, 1), each(stop(40s, 0), stop(40s, 1, :estimate), stop(10s, 1))]) == []
}

test "the first outer forced stop before the end cuts a period" {
  expect cut_at([stop(30s, 0), stop(20s, 0)]) == 20s
  expect cut_at([stop(5s, 0)]) == 5s
  expect cut_at([each(stop(40s, 0), stop(41s, 0), warn(20s, 0))]) is none
}

test "an inner forced stop only cuts a period that has begun" {
  expect cut_at([stop(20s, 2)]) == 20s
  expect cut_at([stop(5s, 2)]) is none
}

test "only the job's own processor limit cuts a wrapper's period, and only as an estimate" {
  expect cut_at([stop(20s, 3, :estimate)], :estimate) == 20s
  expect cut_at([stop(20s, 3, :estimate)], :fixed) is none
  expect cut_at([stop(20s, each(0, 1, 2), :estimate)], :estimate) is none
}

test "a warning that the job doesn't handle cuts a period, unless it's the one that's to begin it" {
  expect cut_at([Event { ..warn(20s, each(0, 2)), signal: 2 }]) == 20s
  expect cut_at([Event { ..warn(20s, 3, :estimate), signal: signals.xcpu }], :estimate) == 20s
  expect cut_at([Event { ..warn(each(-1s, 40s), 0), signal: 2 }]) is none

  // The job has taken its handler off since the period began.
  begun = Period { warning: warn(-5s, 1), end: 40s }
  expect begun.cut_by([warn(-5s, 1), warn(20s, 0)], idle_layers(), :fixed)?.at == 20s
}
