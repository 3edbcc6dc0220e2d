import ./signals

fn warn(at: Duration, depth: Size, basis: Basis = :fixed) -> Event {
  Event { at, depth, signal: signals.term, basis }
}

fn stop(at: Duration, depth: Size, basis: Basis = :fixed) -> Event {
  Event { at, depth, signal: signals.kill, basis }
}

// Returns when the period from 10s to 40s of the wrapper at depth 1 is cut. The job is at depth 3.
fn cut_at(others: List<Event>, basis: Basis = :fixed) -> Duration? {
  events = ([warn(10s, 1), stop(40s, 1)] + others).sorted_by(event => event.at)
  periods(events)[0].cut_by(events, 3, basis)?.at
}

test "a period needs a warning and a later forced stop from the same source" {
  expect periods([warn(10s, 1), warn(20s, 1), stop(40s, 1), stop(50s, 1)])
    == [Period { warning: warn(10s, 1), end: 40s }]
  expect periods([warn(10s, 1), each(stop(40s, 0), stop(40s, 1, :estimate), stop(10s, 1))]) == []
}

test "the first outer forced stop before the end cuts a period" {
  expect cut_at([stop(30s, 0), stop(20s, 0)]) == 20s
  expect cut_at([stop(5s, 0)]) == 5s
  expect cut_at([each(stop(40s, 0), stop(41s, 0), warn(20s, 0))]) is none
}

test "an inner forced stop only cuts a period that has begun" {
  expect cut_at([stop(20s, 2)]) == 20s
  expect cut_at([stop(5s, 2)]) is none
}

test "only the job's own processor limit cuts a wrapper's period, and only as an estimate" {
  expect cut_at([stop(20s, 3, :estimate)], :estimate) == 20s
  expect cut_at([stop(20s, 3, :estimate)], :fixed) is none
  expect cut_at([stop(20s, each(0, 1, 2), :estimate)], :estimate) is none
}
