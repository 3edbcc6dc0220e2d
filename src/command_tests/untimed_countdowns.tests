// A GNU timeout that's counting down to its KILL after a warning at an unknown time.
import server/scenarios
import ./fake_proc { FakeProcess, all_aged, catching_chain, no_handler_chain }
import ./output { section, times_left }
import ./runner { ask_about }
import ./samples { limited_chain }

test "a report is incomplete if something else has begun a timeout's countdown" with scenarios {
  commands = [(each("timeout -k 30 10m x", "timeout -k 30 0 x"), 1m), ("report", 1m)]
  var chain = no_handler_chain(commands)
  chain[0].timer_count = 2
  result = ask_about(chain)
  expect result.exit_code == 1
  expect section(result, "Incomplete")
    == "timeout (10) began its countdown at an unknown time, and may send KILL at any time in the next 30s"
}

test "a deadline that only seems past doesn't account for a countdown" with scenarios {
  (is_init, exit_code) = each((true, 1), (false, 0))
  commands = [("timeout -k 30 10 x", 20s), ("report", if is_init { 5s } else { 20s })]
  var chain = no_handler_chain(commands)
  chain[0] = FakeProcess { ..chain[0], is_init, timer_count: 2 }
  expect ask_about(chain).exit_code == exit_code
}

// Something outside the chain has warned the timeout, and `retry` and the job ignore TERM.
fn warned_chain() -> List<FakeProcess> {
  var chain = catching_chain(all_aged(10s, ["timeout -k 30 100", "retry -n 3 -d 70", "job"]))
  chain[0].timer_count = 2
  for edit process in chain[1..] { process.respond(:ignores) }
  chain
}

test "a countdown from an unknown time promises no time and no retry" with scenarios {
  var chain = warned_chain()
  chain[2].respond(each(:ignores, :catches))
  result = ask_about(chain)
  expect result.exit_code == 1
  expect section(result, "Job") == """
    First to strike:   TERM from timeout (10), in 1m 30s
    Time really left:  none for certain, since KILL from timeout (10) may come at any time in the next 30s
    """
  expect section(result, "Retries") == """
    Retry  Earliest start  If attempts time out  Verdict
    1      in 1m 10s       -                     doubtful: KILL from timeout (10) may come at any time in the next 30s
    2      in 2m 20s       -                     impossible: after KILL from timeout (10)
    """
}

test "a countdown from an unknown time leaves no time by fixed deadlines" with scenarios {
  var chain = limited_chain()
  chain[0].timer_count = 2
  expect times_left(ask_about(chain))
    == "Time really left:  none for certain, since KILL from timeout (10) may come at any time in the next 30s"
}

test "the shortest countdown is named, and the outermost at a tie" with scenarios {
  (inner, named) = each(
    ("timeout -k 29 200", "(20) may come at any time in the next 29s"),
    ("timeout -k 30 200", "(10) may come at any time in the next 30s"),
    ("timeout -k 31 200", "(10) may come at any time in the next 30s"),
  )
  var chain = catching_chain(all_aged(10s, ["timeout -k 30 100", inner, "retry -n 2 -d 0", "job"]))
  for edit process in chain[..2] { process.timer_count = 2 }
  result = ask_about(chain)
  expect times_left(result).ends_with(named)
  expect section(result, "Retries").ends_with("doubtful: KILL from timeout {named}")
}
