import ./descriptions { Reach }
import ./processor { Limits, Rate }
import ./signals { Handling }
import ./wrappers { Wrapper }

fn layer(age: Duration, wrapper: Wrapper = Wrapper {}) -> Layer {
  Layer { pid: 2, program: "p", age, wrapper }
}

fn outline(events: [Event]) -> List<Text> {
  events.map(event => "{event.at} {signals.name(event.signal)} {event.depth}")
}

test "each clock runs from its own start, so a longer timeout can strike first" {
  outer = layer(90s, Wrapper { timeout: 100s, kill_after: 15s })
  inner = layer(1s, Wrapper { timeout: 21s, kill_at: 60s })
  expect outline(build([outer, inner]).events)
    == ["10s TERM 0", "20s TERM 1", "25s KILL 0", "59s KILL 1"]
}

test "at a tie, a forced stop comes first, and a KILL has no cleanup period" {
  outer = layer(0s, Wrapper { timeout: 5s })
  inner = layer(0s, Wrapper { timeout: 5s, signal: signals.kill, kill_after: 1s })
  expect outline(build([outer, inner]).events) == ["5s KILL 1", "5s TERM 0"]
}

test "a warning ends a job that doesn't handle it" {
  built = build([layer(0s, Wrapper { timeout: 5s, kill_after: 3s })])
  expect built.end_of_job([layer(0s), layer(0s)])?.at == 5s

  term = u64(1) << 14
  handling = each(Handling { caught: term }, Handling { ignored: term }, Handling { blocked: term })
  expect built.end_of_job([layer(0s), Layer { ..layer(0s), handling }])?.at == 8s
}

test "a past warning has been survived, but a past forced stop is overdue" {
  wrapper = Wrapper { timeout: 5s, kill_after: 3s }
  age = each(6s, 60s)
  built = build([layer(age, wrapper)])
  expect built.first_to_strike()?.at == 8s - age
  expect built.end_of_job([layer(0s), layer(0s)])?.at == 8s - age
}

fn busy(limits: Limits, used: Duration, percent: u8) -> Layer {
  Layer {
    ..layer(0s),
    usage: Usage { limits, used, rate: Rate { used: 10ms * percent, over: 1s } },
  }
}

test "an inherited processor limit applies to each process by its own use" {
  limits = Limits { soft: 50s, hard: 60s }
  layers = [busy(limits, 1s, 0), busy(limits, 49s, 100), busy(limits, 10s, 50)]
  built = build(layers)
  expect outline(built.events) == ["1s XCPU 1", "11s KILL 1", "80s XCPU 2", "100s KILL 2"]
  expect built.first_to_strike()?.at == 1s
  expect built.end_of_job(layers)?.at == 80s
}

expect outline(build([busy(Limits { soft: 5s, hard: 5s }, 0s, 100)]).events) == ["5s KILL 0"]

// Returns the depths that a wrapper's signal reaches, where each process is in the given group.
fn reached(reach: Reach, groups: [Size]) -> List<Int> {
  var layers = groups.map(group => Layer { ..layer(0s), group })
  layers[0].wrapper = Wrapper { timeout: 5s, reach }
  event = build(layers).events[0]
  List.filled_by(groups.size - 1, at => at + 1).filter(depth => event.reaches(depth, layers))
}

test "a signal goes as far as its wrapper's reach" {
  expect reached(:descendants, [1, 2, 3, 4]) == [1, 2, 3]
  expect reached(:own_group, [1, 1, 1, 4]) == [1, 2]
  expect reached(:own_group, [1, 2, 2, 2]) == [1]
  expect reached(:child_group, [1, 2, 2, 4]) == [1, 2]
  expect reached(:child, [1, 1, 1, 1]) == [1]
}

test "a forwarded warning starts an inner wrapper's countdown early" {
  outer = layer(0s, Wrapper { timeout: 10s })
  inner = Wrapper { timeout: 100s, kill_after: 2s, passes_on_warnings: true }
  expect outline(build([outer, layer(0s, inner)]).events)
    == ["10s TERM 0", "10s TERM 1", "12s KILL 1"]
  expect outline(build([outer, layer(95s, inner)]).events)
    == ["5s TERM 1", "7s KILL 1", "10s TERM 0", "10s TERM 1"]
  expect outline(build([outer, layer(0s, Wrapper { ..inner, kill_after: none })]).events)
    == ["10s TERM 0", "10s TERM 1", "100s TERM 1"]
}

test "a warning isn't forwarded unless it reaches the wrapper and asks it to stop" {
  outer = each(Wrapper { timeout: 10s, reach: :child }, Wrapper { timeout: 10s, signal: 10 })
  inner = Wrapper { kill_after: 2s, passes_on_warnings: true }
  expect build([layer(0s, outer), layer(0s), layer(0s, inner)]).events.size == 1
}

test "a wrapper doesn't forward a warning from before its own start" {
  inner = Wrapper { kill_after: 2s, passes_on_warnings: true }
  expect outline(build([layer(15s, Wrapper { timeout: 10s }), layer(1s, inner)]).events)
    == ["-5s TERM 0"]
}

test "a deadline has leeway if its wrapper's child started late, or the wrapper is suspended" {
  wrapper = layer(100s, Wrapper { timeout: 60s })
  job = Layer { ..layer(100s), handling: Handling { ignored: 1 << 14 } }
  expect build([wrapper, job]).events[0].latest() == -39.99s
  expect not build([wrapper, job]).events[0].is_pending()

  late = build([wrapper, layer(10s)]).events[0]
  expect late.at == -40s and late.latest() == 50.01s and late.is_pending()
  expect build([Layer { ..wrapper, is_suspended: true }, job]).events[0].is_pending()
}
