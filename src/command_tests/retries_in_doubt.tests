// A KILL that may never come, or may come later than it's shown, makes no retry impossible.
import server/scenarios
import ./fake_proc {
  FakeProcess, Response, all_aged, catching_chain, int_bit, no_handler_chain, term_bit,
}
import ./output { really_left, retry_rows, section, times_left, verdicts }
import ./runner { ask_about }
import ./samples { guard_sending, make_subshell, piped_guard, watchdogs }

test "an early KILL makes no retry impossible unless it's sure to come" with scenarios {
  (outermost, inner, is_sure) = each(
    ("sh", "timeout -k 80 50", false),
    ("sh", "timeout -k 80 50.01", false),
    ("sh", "timeout -k 80 50.02", true),
    ("sh", "timeout -k 80 -s KILL 50", true),
    ("timeout -s KILL 45", "timeout -k 80 60", false),
  )
  commands = [outermost, "timeout 50", inner, "retry -n 20 -d 20", "job"]
  chain = catching_chain(all_aged(10s, commands))
  result = ask_about(chain)
  expect section(result, "Retries").contains("impossible") == is_sure
}

test "a suspended timeout is counted from its child, and makes no retry impossible" with scenarios {
  var chain = no_handler_chain([("timeout -s KILL 30", 25s), ("retry -n 5 -d 10", 5s), ("job", 5s)])
  chain[0].state = "T"
  result = ask_about(chain)
  expect section(result, "Job").contains("left:  25s, until KILL")
  expect section(result, "Retries").ends_with("doubtful: after KILL from timeout (10)")
  expect section(result, "Notes")
    == "timeout (10) is suspended, and sends nothing until it's resumed."
}

test "a warning that may have just missed a timeout makes no retry impossible" with scenarios {
  (outer, is_sure) = each(("timeout 10", false), ("timeout 10.01", true))
  commands = [(outer, 12s), ("timeout -k 5 35", 12s), ("retry -n 3 -d 10", 2s), ("job", 2s)]
  chain = catching_chain(commands)
  result = ask_about(chain)
  expect section(result, "Job").ends_with("left:  3s, until KILL from timeout (20)")
  expect section(result, "Retries").contains("impossible") == is_sure
}

test "a KILL that a timeout stops itself from sending makes no retry impossible" with scenarios {
  (options, is_sure) = each(("-s ALRM", false), ("-s STOP", false), ("--foreground -s ALRM", true))
  chain = catching_chain(all_aged(10s, ["timeout {options} -k 5 20", "retry -n 3 -d 20", "job"]))
  result = ask_about(chain)
  expect section(result, "Retries").contains("impossible") == is_sure
  expect section(result, "Notes").contains("timeout (10) may never send its KILL") == not is_sure
}

test "a timeout that already ignores a warning isn't relied on to pass it on" with scenarios {
  // Someone warned the second timeout before the third had started, so the third hasn't had a TERM.
  commands = [
    ("timeout -k 10 20", 10s),
    ("timeout -k 25 100", 10s),
    ("timeout --foreground -k 5 50", 10s),
    ("retry -n 2 -d 30", 5s),
    ("job", 5s),
  ]
  var chain = catching_chain(commands)
  chain[1] = FakeProcess { ..chain[1], timer_count: 2, caught: int_bit, ignored: term_bit }
  chain[3].respond(:ignores)
  result = ask_about(chain)
  expect verdicts(result) == "doubtful"
}

test "a forced stop that may never be sent is noted, and a name can't control the terminal"
    with scenarios {
  var chain = no_handler_chain([("timeout -k 5 10 x", 0s), ("sh", 0s), ("re\u{1b}port", 0s)])
  chain[2].caught = term_bit
  result = ask_about(chain)
  expect section(result, "Notes")
    == "timeout (10) may never send its KILL: an earlier deadline ends it or its child, and the job lives on."
  expect not result.stdout.contains("\u{1b}")
}

test "a KILL isn't sure if a shell under its timeout may exit with its child" with scenarios {
  // The inner KILL ends the second shell and leaves the retry wrapper, which outlives all the rest.
  wrappers = [
    "timeout -s KILL 30",
    "sh",
    "timeout --foreground -s KILL 15",
    "sh",
    "retry -n 4 -d 16",
  ]
  chain = catching_chain(all_aged(10s, wrappers + ["job"]))
  result = ask_about(chain)
  expect section(result, "Retries").ends_with("which misses this wrapper")
  expect section(result, "Notes").starts_with("timeout (10) may never send its KILL")
}

// `tidy` catches TERM, as a script with an EXIT trap does, and `retry` and the job ignore it.
fn tidy_chain(age: Duration = 10s) -> List<FakeProcess> {
  var chain = catching_chain(all_aged(age, ["timeout -k 20 40", "tidy", "retry -n 5 -d 26", "job"]))
  chain[1].respond(:catches)
  for edit process in chain[2..] { process.respond(:ignores) }
  chain
}

const never_sent = "timeout (10) may never send its KILL: an earlier deadline ends it or its child, and the job lives on."

test "a KILL isn't sure if a process under its timeout may exit at the warning" with scenarios {
  var chain = tidy_chain()
  chain[1].respond(each(:catches, :blocks))
  result = ask_about(chain)
  expect verdicts(result) == "possible doubtful doubtful doubtful"
  expect times_left(result) == "Time really left:  50s, until KILL from timeout (10)"
  expect section(result, "Notes") == never_sent
}

test "a KILL isn't sure if a process under its timeout has already caught the warning"
    with scenarios {
  // A retry wrapper that's still there has outlived the warning, with or without a handler now.
  var chain = tidy_chain(age: 45s)
  chain[2].respond(each(:ignores, :no_handler))
  result = ask_about(chain)
  expect verdicts(result) == "doubtful doubtful doubtful doubtful"
  expect section(result, "Notes") == never_sent
}

test "a KILL is sure if the process that would catch its warning started after it" with scenarios {
  var chain = tidy_chain(age: 45s)
  chain.insert(1, FakeProcess { ..chain[2], pid: 15, parent: 10, command: "sh" })
  chain[2].parent = 15
  for edit process in chain[2..] { process.age = 4s }
  expect verdicts(ask_about(chain)) == "impossible impossible impossible impossible"
}

type Change =
  | retry_has_no_handler
  | tidy_ignores
  | tidy_is_left_out
  | timeout_for_tidy
  | forwarder_for_tidy

test "retries are still impossible if their wrapper is sure to be ended" with scenarios {
  var chain = tidy_chain()
  match each(Change.all) {
    :retry_has_no_handler => chain[2].respond(:no_handler)
    :tidy_ignores => chain[1].respond(:ignores)
    :tidy_is_left_out => chain[2].parent = 10
    :timeout_for_tidy => chain[1].command = "timeout --foreground 1000"
    :forwarder_for_tidy => chain[1].command = "guard"
  }

  described = `[{"program": "guard", "passes_on_warnings": true}]`
  result = ask_about(chain, described: described)
  expect verdicts(result) == "possible impossible impossible impossible"
}

test "a KILL is noted as unsure if the retry wrapper may live on, though the job won't"
    with scenarios {
  var chain = tidy_chain()
  chain[3].respond(:no_handler)
  result = ask_about(chain)
  expect verdicts(result) == "possible doubtful doubtful doubtful"
  expect section(result, "Notes") == never_sent
}

test "a process may exit at a second warning that's passed on, though that has no row"
    with scenarios {
  timeouts = ["timeout -s INT 20", "timeout 30", "timeout -k 40 100"]
  var chain =
    catching_chain(all_aged(each(10s, 35s), timeouts + ["tidy", "retry -n 2 -d 60", "job"]))
  for edit process in chain[3..] { process.respond(:ignores, int_bit | term_bit) }
  chain[3] = FakeProcess { ..chain[3], caught: term_bit, ignored: int_bit }
  result = ask_about(chain)
  expect verdicts(result) == "doubtful"
}

test "a countdown only casts doubt on the retries inside its timeout" with scenarios {
  commands = ["timeout -k 30 100", "retry -n 3 -d 50", "timeout -k 3 80", "job"]
  var chain = catching_chain(all_aged(10s, commands))
  chain[2].timer_count = 2
  result = ask_about(chain)
  expect section(result, "Retries").contains("possible, but after TERM from timeout (10)")

  // A retry that was already doubtful keeps its verdict.
  chain[0].timer_count = 2
  both = ask_about(chain)
  expect times_left(both).ends_with("timeout (30) may come at any time in the next 3s")
  expect section(both, "Retries") == """
    Retry  Earliest start  If attempts time out  Verdict
    1      in 50s          in 2m                 doubtful: KILL from timeout (10) may come at any time in the next 30s
    2      in 1m 40s       in 4m 10s             doubtful: after TERM from timeout (10)
    """
}

test "a process may exit at the warning that began a countdown at an unknown time" with scenarios {
  // A timeout shows which signal it has sent to its group, since it then ignores that one.
  (sent, verdict) = each((0, "doubtful"), (int_bit, "doubtful"), (term_bit, "impossible"))
  commands = ["timeout -k 30 100", "tidy", "retry -n 2 -d 140", "job"]
  var chain = catching_chain(all_aged(10s, commands))
  chain[0] = FakeProcess { ..chain[0], timer_count: 2, ignored: sent }
  chain[1] = FakeProcess { ..chain[1], caught: int_bit, ignored: term_bit }
  for edit process in chain[2..] { process.respond(:ignores, int_bit | term_bit) }
  result = ask_about(chain)
  expect verdicts(result) == verdict
}

test "the KILL of a countdown from an unknown time may call off another" with scenarios {
  // It ends the inner timeout, and misses that one's group.
  commands = ["timeout -k 30 100", "timeout -s KILL 60", "retry -n 2 -d 70", "job"]
  var chain = catching_chain(all_aged(10s, commands))
  chain[0].timer_count = 2
  chain[2].respond(:ignores)
  result = ask_about(chain)
  expect verdicts(result) == "doubtful"
}

const again_json = `[{"program": "again", "defaults": {"attempts": "2", "delay": "60"}}]`

// The top process of `again` has no handler, and its subshell has made this arrangement for TERM.
fn piped_retry(timeout: Str, response: Response) -> List<FakeProcess> {
  var chain = catching_chain(all_aged(10s, [timeout, "again", "again", "job"]), job: :no_handler)
  chain[1].respond(:no_handler)
  make_subshell(edit chain, 2, response)
  chain
}

test "a retry isn't impossible if a subshell may live on to make it" with scenarios {
  (timeout, signal, note) =
    each(("timeout -k 10 30", "TERM", never_sent), ("timeout --foreground -s KILL 40", "KILL", ""))
  result = ask_about(piped_retry(timeout, :ignores), described: again_json)
  expect result.stdout.count("Retries by") == 1 and result.stdout.contains("by again (20)")
  expect retry_rows(result) == ["in 1m|doubtful: after {signal} from timeout (10)"]
  expect section(result, "Notes") == note
}

test "a retry is impossible if its script's subshell is sure to be ended too" with scenarios {
  (timeout, response) =
    each(("timeout -s KILL 40", Response.ignores), ("timeout -k 10 30", Response.no_handler))
  result = ask_about(piped_retry(timeout, response), described: again_json)
  expect retry_rows(result) == ["in 1m|impossible: after KILL from timeout (10)"]
}

test "a script's own KILL doesn't end the subshell that may be sending it" with scenarios {
  described = again_json.replace(`"delay"`, `"kill_at": "35", "delay"`)
  result = ask_about(piped_retry("timeout -k 10 30", :ignores), described: described)
  expect verdicts(result) == "doubtful"
}

test "a warning may end a pause in a subshell" with scenarios {
  result = ask_about(piped_retry("timeout -k 10 30", :catches), described: again_json)
  expect retry_rows(result) == ["in 20s|doubtful: after TERM from timeout (10)"]
}

test "a KILL that only a subshell could send makes no retry impossible" with scenarios {
  (reach, verdict) = each(("child", "doubtful"), ("descendants", "impossible"))
  chain = piped_guard(["retry -n 2 -d 60", "job"])
  expect verdicts(ask_about(chain, described: guard_sending("KILL", reach))) == verdict
}

test "a script's KILL isn't sure if its subshell is suspended, or may have set its timer late"
    with scenarios {
  var chain = piped_guard(["retry -n 2 -d 25", "job"])
  described = guard_sending("KILL", "descendants")
  expect verdicts(ask_about(chain, described: described)) == "impossible"

  if each(true, false) {
    chain[1].state = "T"
  } else {
    for edit process in chain[2..] { process.age = 1s }
  }

  result = ask_about(chain, described: described)
  expect verdicts(result) == "doubtful"
  expect really_left(result).contains("19.5s, until KILL from guard (10)")
  expect section(result, "Notes").starts_with("guard (10) is ")
}

test "the KILL after an overdue warning makes no retry impossible" with scenarios {
  (response, verdict) = each((Response.no_handler, "doubtful"), (Response.ignores, "impossible"))
  chain = catching_chain(all_aged(30s, ["graceful 20", "retry -n 2 -d 60", "job"]), job: response)
  expect verdicts(ask_about(chain, described: watchdogs)) == verdict
}

test "an exit may call off a KILL, in case an overdue warning has been sent after all"
    with scenarios {
  wrappers = ["timeout -s KILL 50", "guard 20", "tidy", "retry -n 2 -d 60"]
  chain = catching_chain(all_aged(30s, wrappers + ["job"]), job: :no_handler)
  expect verdicts(ask_about(chain, described: watchdogs)) == "doubtful"
}
