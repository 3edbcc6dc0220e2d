// The summary's times, for a job that does or doesn't handle its warnings.
import server/scenarios
import ./fake_proc {
  FakeProcess, Response, all_aged, catching_chain, int_bit, no_handler_chain, term_bit,
}
import ./output { answer, really_left, section, times_left, to_raise }
import ./runner { ask_about, deadlines, with_processes }

test "the time left ends at a warning without a handler, and at the KILL with one" with scenarios {
  commands = [("timeout -k 30 2m x", 1m), ("timeout -s KILL 5m x", 1m), ("report", 1m)]
  var chain = no_handler_chain(commands)
  chain[1] = FakeProcess { ..chain[1], group: 20, caught: term_bit }
  chain[2].group = 20
  expect section(ask_about(chain), "Job report (30)") == """
    First to strike:   TERM from timeout (10), in 1m
    Time really left:  1m, until TERM passed on by timeout (20), which the job doesn't handle
    """

  chain[2].caught = term_bit
  result = ask_about(chain)
  expect really_left(result).ends_with(
    "left:  1m 30s, until KILL from timeout (10), which ends timeout (20) but misses the job"
  )
  expect section(result, "Timeline") == """
    When       Kind         Basis  What                            Effect
    in 1m      warning      fixed  TERM from timeout (10)          misses the job
    in 1m      warning      fixed  TERM passed on by timeout (20)  the job catches it
    in 1m 30s  forced stop  fixed  KILL from timeout (10)          ends timeout (20) but misses the job
    in 4m      forced stop  fixed  KILL from timeout (20)          ends the job
    """
}

test "a job with no limits has no end, and one whose forced stop is overdue has no time"
    with scenarios {
  with_processes(no_handler_chain([("timeout -k 5 10 x", 20s), ("report", 20s)]), () => {
    expect section(deadlines("1"), "Job") == """
      First to strike:   nothing
      Time really left:  nothing was found that would end the job
      """
    expect section(deadlines("20"), "Job") == """
      First to strike:   KILL from timeout (10), 5s ago
      Time really left:  none, since KILL from timeout (10) is overdue
      """
  })
}

test "a signal that can't reach the job's process group is said to miss it" with scenarios {
  commands = [("timeout -k 5 10 x", 0s), ("sh", 0s), ("timeout -k 60 12 x", 0s), ("report", 0s)]
  var chain = no_handler_chain(commands)
  for index, group in [10, 10, 30, 30] { chain[index].group = group }
  result = ask_about(chain)
  expect section(result, "Job")
    .ends_with("10s, until TERM from timeout (10), which ends sh (20) but misses the job")
  expect section(result, "Cleanup")
    .ends_with("cut to 3s by KILL from timeout (10), though the job may outlive that as an orphan")
}

test "a second warning that's passed on is shown if it ends the job" with scenarios {
  // The job has survived the first warning, which is another signal or came while it had a handler.
  (first, caught) = each(("timeout -f -s INT 15", int_bit), ("timeout -f 5", 0))
  commands = [("timeout -f 20", 10s), (first, 10s), ("timeout -f 100", 10s), ("job", 10s)]
  var chain = no_handler_chain(commands)
  for edit process in chain[..3] { process.caught = int_bit | term_bit }
  chain[3].caught = caught
  expect really_left(ask_about(chain))
    .ends_with("10s, until TERM passed on by timeout (30), which the job doesn't handle")
}

test "a warning that a timeout ignores doesn't end the job's time" with scenarios {
  // The job has had the inner timeout's TERM, and has taken its handler off while it cleans up.
  var chain = no_handler_chain([("timeout 60 x", 45s), ("timeout -k 30 40 x", 45s), ("job", 45s)])
  chain[1] = FakeProcess { ..chain[1], group: 20, ignored: term_bit }
  chain[2].group = 20
  expect section(ask_about(chain), "Job").ends_with("left:  25s, until KILL from timeout (20)")
}

test "a STOP only pauses the job, but it makes a need doubtful" with scenarios {
  chain = catching_chain(all_aged(10s, ["timeout -s STOP 60", "job"]), job: :no_handler)
  result = ask_about(chain, "--need 5m")
  expect section(result, "Timeline").lines()[1..]
    == ["in 50s  warning  fixed  STOP from timeout (10)  pauses the job"]
  expect really_left(result) == "Time really left:  nothing was found that would end the job"
  expect answer(result) == ("Need 5m:  doubtful, because of STOP from timeout (10)", 4)
  expect to_raise(result) == ["timeout (10)|timeout|60s|310s|for the work"]
  expect ask_about(chain, "--brief").stdout == "inf\n"
}

test "a job may exit at a warning that it catches or blocks" with scenarios {
  var chain = catching_chain(all_aged(10s, ["timeout 60", "job"]))
  chain[1].respond(each(:catches, :blocks))
  result = ask_about(chain)
  expect times_left(result) == """
    Time really left:  no limit, if the job outlives its warnings
    Or as little as:   50s, if the job exits at TERM from timeout (10)
    """
}

test "a warning that the job ignores or has no handler for gives no earlier exit" with scenarios {
  (response, left) = each(
    (Response.ignores, "nothing was found that would end the job"),
    (Response.no_handler, "50s, until TERM from timeout (10), which the job doesn't handle"),
  )
  var chain = catching_chain(all_aged(10s, ["timeout 60", "job"]))
  chain[1].respond(response)
  result = ask_about(chain)
  expect times_left(result) == "Time really left:  {left}"
}

test "a job may exit at a warning that's passed on" with scenarios {
  chain = catching_chain(all_aged(10s, ["timeout 40", "timeout -k 80 60", "job"]))
  result = ask_about(chain)
  expect times_left(result) == """
    Time really left:  50s, until KILL from timeout (20)
    Or as little as:   30s, if the job exits at TERM passed on by timeout (20)
    """
}

test "a warning that's past, or comes with the KILL, gives no earlier exit" with scenarios {
  (outer, inner, age, left) = each(
    ("timeout 40", "timeout -k 80 60", 45s, "15s"),
    ("timeout 50", "timeout -k 80 50", 10s, "40s"),
  )
  chain = catching_chain(all_aged(age, [outer, inner, "job"]))
  result = ask_about(chain)
  expect times_left(result) == "Time really left:  {left}, until KILL from timeout (20)"
}

test "a job may exit at a second warning that's passed on, though that has no row" with scenarios {
  chain = catching_chain(all_aged(10s, ["timeout -s INT 5", "timeout 30", "timeout 100", "job"]))
  result = ask_about(chain)
  expect times_left(result).ends_with("20s, if the job exits at TERM passed on by timeout (30)")
  expect not section(result, "Timeline").contains("TERM passed on")
}

test "a job can't exit at a second warning that a timeout on the way has come to ignore"
    with scenarios {
  // The third timeout has passed on a TERM and an INT, and so ignores the second INT.
  commands = [
    "timeout -s INT 20",
    "timeout --foreground 5",
    "timeout 100",
    "timeout --foreground 90",
    "job",
  ]
  var chain = catching_chain(all_aged(10s, ["timeout -s INT 8"] + commands))
  chain[3] = FakeProcess { ..chain[3], caught: 0, ignored: term_bit | int_bit }
  result = ask_about(chain)
  expect times_left(result).ends_with("1m 20s, if the job exits at TERM from timeout (50)")
}

test "a job may exit at a warning that's overdue, unless its time is up anyway" with scenarios {
  var chain = catching_chain(all_aged(70s, ["timeout -k 30 60", "job"]))
  chain[0].state = "T"
  result = ask_about(chain)
  expect times_left(result) == """
    Time really left:  20s, until KILL from timeout (10)
    Or as little as:   none, if the job exits at TERM from timeout (10), which is overdue
    """

  chain[0].command = "timeout -k 5 60"
  expect times_left(ask_about(chain))
    == "Time really left:  none, since KILL from timeout (10) is overdue"
}
