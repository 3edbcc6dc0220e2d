import ./processor { Limits, Rate, Usage }
import ./signals
import ./wrappers { Wrapper }

fn layer(wrapper: Wrapper = Wrapper {}, age: Duration = 0s) -> Layer {
  Layer { pid: 2, program: "p", age, wrapper }
}

fn retrying(policy: Policy = Policy { retries: 4, delay: 10s }) -> Layer {
  layer(Wrapper { retry: policy })
}

// Returns the forecast for the outermost retry wrapper.
pub fn runs_of(layers: [Layer]) -> List<Run> { forecasts(layers, timeline.build(layers))[0].runs }

fn letter(verdict: Verdict) -> Text {
  match verdict {
    :possible => "p"
    :only_if_quick(_) => "q"
    :doubtful(_) | :at_risk(_) => "d"
    :impossible(_) => "X"
  }
}

// Returns a letter for each retry.
fn verdicts(layers: [Layer]) -> Text {
  runs_of(layers).map(run => letter(run.verdict).repeat(run.last - run.first + 1)).join("")
}

test "a retry is impossible after a forced stop, but not at it or after a warning" {
  expect verdicts([layer(Wrapper { kill_at: 25s }), retrying()]) == "ppXX"
  expect verdicts([layer(Wrapper { kill_at: 30s }), retrying()]) == "pppX"
  expect verdicts([layer(Wrapper { timeout: 25s }), retrying()]) == "ppdd"
  expect verdicts([layer(Wrapper { timeout: 15s, kill_after: 20s }), retrying()]) == "pddX"
}

test "an inner timeout makes no retry impossible, since an attempt can fail sooner" {
  inner = layer(Wrapper { kill_at: 20s })
  expect verdicts([retrying(), inner]) == "pppp"
  expect verdicts([layer(Wrapper { kill_at: 35s }), retrying(), inner]) == "pqqX"
  expect verdicts([layer(Wrapper { kill_at: 35s }), retrying(), retrying(), inner]) == "pppX"
}

test "a stop that isn't certain only makes a retry doubtful" {
  outer = layer(Wrapper { kill_at: 25s })
  expect verdicts([Layer { ..outer, is_suspended: true }, retrying()]) == "ppdd"
  expect verdicts([layer(Wrapper { kill_at: 25s, reach: :child }), layer(), retrying()]) == "ppdd"
  expect verdicts([layer(Wrapper { ..retrying().wrapper, kill_at: 25s })]) == "ppdd"
  expect verdicts([Layer { ..outer, age: 10s }, retrying()]) == "pdXX"
  expect verdicts([Layer { ..outer, age: 30s }, Layer { ..retrying(), age: 30s }]) == "dddd"
}

const ignoring_term = signals.Handling { ignored: 1 << 14 }

test "a wrapper that outlives the warning can outlive the wrapper that was to kill it" {
  outer = layer(Wrapper { timeout: 15s, kill_after: 20s })
  handling = signals.Handling { caught: 1 << 14 }
  stubborn = Layer { ..retrying(Policy { retries: 5, delay: 10s }), handling }
  expect verdicts([outer, layer(), stubborn]) == "pdddd"
  expect verdicts([outer, layer(), retrying()]) == "pddX"
  expect verdicts([outer, stubborn]) == "pdddX"
  expect verdicts([outer, Layer { ..layer(), handling }, stubborn]) == "pdddd"
  expect verdicts([outer, Layer { ..layer(), handling: ignoring_term }, stubborn]) == "pdddX"
}

test "a forced stop isn't certain if its wrapper is killed first" {
  outer = layer(Wrapper { kill_at: 15s, reach: :child })
  expect verdicts([outer, layer(Wrapper { kill_at: 25s }), retrying()]) == "pddd"
}

test "a forced stop isn't certain if its wrapper may be killed at the same moment" {
  outer = layer(Wrapper { kill_at: 25s, reach: :child })
  inner = layer(Wrapper { kill_at: 25s })
  expect verdicts([outer, inner, retrying()]) == "ppdd"
  expect verdicts([inner, outer, layer(), retrying()]) == "ppdd"
  expect verdicts([inner, inner, layer(), retrying()]) == "ppXX"
  expect verdicts([inner, inner, retrying()]) == "ppXX"

  // The inner wrapper may have set its timer as late as its child's start.
  expect verdicts([
    Layer { ..outer, age: 9s },
    Layer { ..inner, age: 9s, wrapper: Wrapper { kill_at: 20s } },
    retrying(),
  ]) == "pddd"
}

test "a forced stop isn't certain if the processes below it may exit with their children" {
  outer = layer(Wrapper { kill_at: 25s })
  middle = layer(Wrapper { kill_at: 5s, reach: :child })
  expect verdicts([outer, middle, layer(), retrying()]) == "dddd"
  expect verdicts([outer, layer(), middle, layer(), retrying()]) == "dddd"
  expect verdicts([outer, layer(), middle, retrying()]) == "XXXX"

  // A stop that may be called off doesn't make up for another one.
  expect verdicts([outer, middle, layer(Wrapper { kill_at: 35s }), retrying()]) == "dddd"
}

test "a forced stop isn't certain if an unsure KILL may be a signal that ends its wrapper" {
  gnu = Wrapper { passes_on_warnings: true, acts_as_gnu_timeout: true, kill_after: 60s }
  outer = layer(Wrapper { timeout: 15s, reach: :child })
  handling = signals.Handling { caught: 1 << 14 }
  stubborn = Layer { ..retrying(), handling: signals.Handling { ignored: u64.max_value() } }
  inner = Layer { ..layer(Wrapper { kill_at: 25s }), handling: ignoring_term }
  (signal, expected) = each((signals.term, "pdXX"), (10, "pddd"))
  middle = Layer { ..layer(Wrapper { ..gnu, timeout: 15s, signal }), handling }
  expect verdicts([outer, middle, inner, stubborn]) == expected
}

test "a countdown isn't certain if the warning that starts it may be later than it seems" {
  gnu = Wrapper {
    passes_on_warnings: true,
    acts_as_gnu_timeout: true,
    timeout: 25s,
    kill_after: 5s,
  }

  inner = Layer { ..layer(gnu), handling: signals.Handling { caught: 1 << 14 } }
  expect verdicts([layer(Wrapper { timeout: 15s }), inner, retrying()]) == "pdXX"
  expect verdicts([layer(Wrapper { timeout: 25s }, 10s), inner, retrying()]) == "pddd"
}

test "a stop isn't certain because of another that may come later" {
  outer = layer(Wrapper { kill_at: 45s }, 20s)
  middle = layer(Wrapper { kill_at: 25s, reach: :child }, 20s)
  late = layer(Wrapper { kill_at: 41s }, 20s)
  expect verdicts([outer, middle, layer(age: 20s), late, retrying()]) == "dddd"
}

test "a processor limit only casts doubt, and only on its own process" {
  usage = Usage { limits: Limits { hard: 25s }, rate: Rate { used: 1s, over: 1s } }
  expect verdicts([Layer { ..retrying(), usage }]) == "ppdd"
  expect verdicts([Layer { ..layer(), usage }, retrying(), Layer { ..layer(), usage }]) == "pppp"
}

test "a processor limit may end a wrapper or a process under it, and so call off its KILL" {
  (hard, expected) = each((15s, "ppdd"), (25s, "ppdd"), (26s, "ppXX"))
  usage = Usage { limits: Limits { hard }, rate: Rate { used: 1s, over: 1s } }
  outer = layer(Wrapper { kill_at: 25s })
  expect verdicts([outer, Layer { ..layer(), usage }, retrying()]) == expected
  expect verdicts([Layer { ..outer, usage }, retrying()]) == expected
}

test "a wrapper may exit at an outer warning or its own XCPU, but not at what it sends" {
  stubborn = Layer { ..retrying(), handling: ignoring_term }
  catcher = Layer {
    ..layer(Wrapper { timeout: 15s, kill_after: 10s }),
    handling: signals.Handling { caught: u64.max_value() },
  }

  usage = Usage { limits: Limits { soft: 15s }, rate: Rate { used: 1s, over: 1s } }
  expect verdicts([catcher, stubborn]) == "pdXX"
  expect verdicts([layer(Wrapper { timeout: 15s }), catcher, stubborn]) == "pddd"
  expect verdicts([layer(Wrapper { timeout: 26s }), catcher, stubborn]) == "pdXX"
  expect verdicts([Layer { ..catcher, usage }, stubborn]) == "pddd"
}

test "an exit doesn't matter if a later warning is sure to end the retry wrapper" {
  outer = layer(Wrapper { timeout: 5s, kill_after: 20s })
  inner = Layer { ..layer(Wrapper { timeout: 15s, signal: 10 }), handling: ignoring_term }
  tidy = Layer { ..layer(), handling: signals.Handling { caught: 1 << 14 } }
  stubborn = Layer { ..retrying(), handling: ignoring_term }
  expect verdicts([outer, tidy, inner, stubborn]) == "ddXX"
  expect verdicts([outer, inner, tidy, stubborn]) == "dddd"
}

test "a pause that may be under way isn't counted" {
  expect verdicts([layer(Wrapper { kill_at: 25s }), Layer { ..retrying(), may_be_pausing: true }])
    == "pppX"
}

test "unlimited retries are grouped" {
  outer = layer(Wrapper { timeout: 1h, kill_after: 1m })
  expect runs_of([outer, retrying(Policy { delay: 1s })])[5..]
      .map(run => (run.first, letter(run.verdict)))
    == [(6, "p"), (3601, "d"), (3661, "X")]
  expect runs_of([outer, retrying(Policy {})]).all(run => run.verdict == :possible)
}

test "the pauses bound how many retries are used up" {
  policy = Policy { retries: 4, delay: 10s }
  (waited, used) = each((0s, 0), (9s, 0), (10s, 1), (29s, 2), (1h, 4))
  expect most_used(policy, 0, [layer(age: waited + 5s), layer(age: 5s)]) == used
}

type Seconds = Int where 0 <= it <= 120
type Small = Int where 1 <= it <= 12

// This plays the retries out one by one, with every attempt failing at once, and with every
// attempt running to its timeout.
test "the verdicts match a run of the wrappers" (
  warning: Seconds,
  grace: Small,
  retries: Small,
  delay: Small,
  doubles: Bool,
  longest: Small,
  inner: Small,
) {
  var expected = "", quick = 0, slow = 0, pause: Int = min(delay, longest)
  for _ in 0..retries {
    quick += pause
    slow += inner + pause
    if doubles { pause = min(2 * pause, longest) }
    expected += if quick > warning + grace {
      "X"
    } else if quick > warning {
      "d"
    } else if slow > warning {
      "q"
    } else {
      "p"
    }
  }

  policy = Policy {
    retries,
    delay: 1s * delay,
    backoff: if doubles { 2000 } else { 1000 },
    max_delay: 1s * longest,
  }

  expect verdicts([
    layer(Wrapper { timeout: 1s * warning, kill_after: 1s * grace }),
    retrying(policy),
    layer(Wrapper { timeout: 1s * inner, signal: signals.kill }),
  ]) == expected
}

// A wrapper warns at `due` by its fork, but may have set its timer as late as its child's start.
data Warner { due: Seconds, setup: Small?, timer_delay: Seconds }
type Warners = List<Warner> where it.size <= 4

fn Warner.sent_at(self) -> Int { @due + @timer_delay % ((@setup else 0) + 1) }

// Returns these wrappers, around one that retries and catches TERM.
fn warned_by(warners: [Warner], policy: Policy, is_pausing: Bool) -> List<Layer> {
  handling = signals.Handling { caught: 1 << 14 }
  var layers: List<Layer> = [Layer { ..retrying(policy), handling, may_be_pausing: is_pausing }]
  for warner in warners {
    age = layers[0].age + 1s * (warner.setup else 0)
    layers.insert(0, layer(Wrapper { timeout: age + 1s * warner.due }, age))
  }

  layers
}

// Returns when each retry starts, and whether a warning has ended a pause by then.
fn play(pauses: [Int], attempts: [Small?], warnings: [Int]) -> List<(Int, Bool)> {
  var coming = warnings.sorted(), starts = List<(Int, Bool)>(), time = 0, is_warned = false
  for index, pause in pauses {
    if attempts.get(index) is some(some(length)) { time += length }
    coming.retain(at => at >= time)
    time += pause
    if coming.first() is some(at) and at < time {
      time = coming.remove(0)
      is_warned = true
    }

    starts.push((time, is_warned))
  }

  starts
}

test "no retry starts before its earliest start, whichever pauses the warnings end" (
  warners: Warners,
  attempts: List<Small?>,
  delay: Small,
  doubles: Bool,
  is_pausing: Bool,
) {
  policy = Policy { retries: 12, delay: 1s * delay, backoff: if doubles { 2000 } else { 1000 } }
  var pauses = List.filled_by(12, index => if doubles { delay << index } else { Int(delay) })
  if is_pausing { pauses[0] = 0 }

  starts = play(pauses, attempts, warners.map(warner => warner.sent_at()))
  for run in runs_of(warned_by(warners, policy, is_pausing)) {
    expect run.earliest <= 1s * starts[run.first - 1].0
  }

  // It's just that soon if every warning is on time, and every attempt fails at once.
  prompt = warners.map(warner => Warner { ..warner, setup: none })
  soonest = play(pauses, [], prompt.map(warner => warner.sent_at()))
  for run in runs_of(warned_by(prompt, policy, is_pausing)) {
    expect run.earliest == 1s * soonest[run.first - 1].0
    for (start, is_warned) in soonest[run.first - 1..run.last] {
      is_after = is_warned or prompt.any(warner => warner.due < start)
      expect letter(run.verdict) == if is_after { "d" } else { "p" }
    }
  }
}

test "warnings that double at each of many wrappers may end every pause" {
  outer = layer(Wrapper { timeout: 15s, kill_after: 20s })
  forwarders = List.filled(70, layer(Wrapper { passes_on_warnings: true }))
  stubborn = Layer {
    ..retrying(Policy { delay: 10s }),
    handling: signals.Handling { caught: 1 << 14 },
  }

  runs = runs_of([outer] + forwarders + [stubborn])
  expect runs.map(run => letter(run.verdict)).join("") == "pddddd"
  expect runs[1..].all(run => run.earliest == 15s)
}
