// When a wrapper's clock starts, and timers that may have been set late.
import server/scenarios { write_file }
import ./fake_proc { FakeProcess, catching_chain, no_handler_chain, term_bit }
import ./output { really_left, section }
import ./runner { ask_about, deadlines, with_processes }
import ./samples { guard_with }

test "a timeout isn't charged for the setup before it" with scenarios {
  chain = catching_chain([("timeout -k 5 10", 21s), ("job", 1s)])
  result = ask_about(chain)
  expect result.stdout == """
    Job job (20)
      First to strike:   TERM from timeout (10), in 9s
      Time really left:  14s, until KILL from timeout (10)
      Or as little as:   9s, if the job exits at TERM from timeout (10)

    Timeline
      When    Kind         Basis  What                    Effect
      in 9s   warning      fixed  TERM from timeout (10)  the job catches it
      in 14s  forced stop  fixed  KILL from timeout (10)  ends the job

    Cleanup periods
      After                   Allowed  Outcome
      TERM from timeout (10)  5s       not cut short

    Processes, from the outermost to the job
      PID  Program  Age  Read as
      1    init     1d   -
      10   timeout  21s  TERM at 10s, KILL 5s after a warning
      20   job      1s   -

    """
}

test "setup puts an inner deadline after the outer warning" with scenarios {
  chain = catching_chain([("timeout 40", 12s), ("timeout -k 30 35", 12s), ("job", 2s)])
  result = ask_about(chain)
  expect really_left(result).ends_with("left:  33s, until KILL from timeout (20)")
  expect section(result, "Timeline")
    .contains("in 28s  warning      fixed  TERM passed on by timeout (20)")
  expect section(result, "Cleanup").ends_with("30s      cut to 5s by KILL from timeout (20)")
}

test "setup leaves no doubt that an inner deadline comes first" with scenarios {
  chain = catching_chain([("timeout 60", 12s), ("timeout -k 30 35", 12s), ("job", 2s)])
  result = ask_about(chain)
  expect section(result, "Job") == """
    First to strike:   TERM from timeout (20), in 33s
    Time really left:  1m 3s, until KILL from timeout (20)
    Or as little as:   33s, if the job exits at TERM from timeout (20)
    """
  expect section(result, "Timeline")
    .contains("in 48s    warning      fixed  TERM from timeout (10)")
  expect section(result, "Cleanup").ends_with("30s      not cut short")
}

test "a warning that was sent during the setup isn't passed on" with scenarios {
  chain = catching_chain([("timeout 5", 12s), ("timeout -k 3 35", 12s), ("job", 2s)])
  result = ask_about(chain)
  expect really_left(result).ends_with("left:  36s, until KILL from timeout (20)")
  expect section(result, "Timeline") == """
    When    Kind         Basis  What                    Effect
    7s ago  warning      fixed  TERM from timeout (10)  past
    in 33s  warning      fixed  TERM from timeout (20)  the job catches it
    in 36s  forced stop  fixed  KILL from timeout (20)  ends the job
    """
}

test "a described wrapper is counted from its fork" with scenarios {
  described = guard_with(each(`"acts_as_gnu_timeout": false`, `"acts_as_gnu_timeout": true`))
  chain = catching_chain([("guard 60 10", 25s), ("job", 5s)])
  result = ask_about(chain, described: described)
  expect really_left(result).ends_with("left:  45s, until KILL from guard (10)")
  expect section(result, "Notes").starts_with("guard (10) is 20s older than its child.")
}

test "a description can say that a wrapper's clock starts with its child" with scenarios {
  described = guard_with(`"clock_starts_with_child": true`)
  chain = catching_chain([("guard 60 10", 25s), ("job", 5s)])
  result = ask_about(chain, described: described)
  expect really_left(result).ends_with("left:  1m 5s, until KILL from guard (10)")
  expect section(result, "Notes") == ""
}

test "a timeout is counted from its fork if it's process 1, or the process that was given"
    with scenarios {
  timeout = FakeProcess { pid: 10, parent: 1, command: "timeout -s KILL 60 x", age: 25s }
  job = FakeProcess { pid: 20, parent: 10, command: "job", age: 5s }
  (chain, given, is_noted) = each(
    ([FakeProcess { ..timeout, is_init: true }, job], 20, true),
    ([FakeProcess { ..timeout, pid: 1, parent: 0 }, FakeProcess { ..job, parent: 1 }], 20, true),
    ([timeout, job], 10, false),
  )
  with_processes(chain, () => {
    result = deadlines("{given}")
    expect section(result, "Job").contains("left:  35s, until KILL")
    expect section(result, "Notes").contains("is 20s older than its child") == is_noted
  })
}

test "a described wrapper that's process 1 is counted from its fork, even with no NSpid"
    with scenarios {
  guard = FakeProcess { pid: 1, parent: 0, command: "guard 60 10", age: 25s }
  with_processes([guard, FakeProcess { pid: 20, parent: 1, command: "job", age: 5s }], () => {
    write_file(
      "/proc/1/status",
      (scenarios.read_file("/proc/1/status") else "").replace("NSpid", "Pid"),
    )
    write_file("w.json", guard_with(`"clock_starts_with_child": true`))
    expect section(deadlines("20 -w w.json"), "Timeline").contains("in 45s  forced stop")
  })
}

// A job that has just started, under two timeouts of these ages. All three catch TERM. Each timeout
// is process 1 of a PID namespace, and so is counted from its fork.
fn counted_from_forks(outer: (Str, Duration), inner: (Str, Duration)) -> List<FakeProcess> {
  var chain = no_handler_chain([outer, inner, ("job", 0s)])
  for index, group in [10, 20, 20] {
    chain[index] = FakeProcess { ..chain[index], group, caught: term_bit, is_init: index < 2 }
  }

  chain
}

test "an inner timer that may have been set late may go off after the outer warning"
    with scenarios {
  result = ask_about(counted_from_forks(("timeout 60", 30s), ("timeout -k 80 40", 30s)))
  expect really_left(result).ends_with("left:  30s, until KILL from timeout (20)")
  expect section(result, "Cleanup").ends_with("1m 20s   cut to 20s by KILL from timeout (20)")
}

test "an outer timer that may have been set late may warn a younger timeout" with scenarios {
  result = ask_about(counted_from_forks(("timeout 40", 100s), ("timeout -k 80 60", 0s)))
  expect really_left(result).ends_with("left:  1m, until KILL from timeout (20)")
}

test "a period that's cut if a timer was set late isn't shown as whole" with scenarios {
  result = ask_about(counted_from_forks(("timeout 40", 30s), ("timeout -k 40 60", 0s)))
  expect section(result, "Cleanup")
    .ends_with("40s      if a timer was set late, cut to 20s by KILL from timeout (20)")
}

test "a period isn't shown as whole if it's cut when just one of two timers is late"
    with scenarios {
  // The period ends 5s before the KILL if both timers are counted alike, and 15s after if they
  // aren't.
  result = ask_about(counted_from_forks(("timeout -s KILL 100", 40s), ("timeout -k 10 65", 20s)))
  expect section(result, "Cleanup").ends_with(
    "10s      if a timer was set late, lost entirely to KILL from timeout (10), though the job may outlive that as an orphan"
  )
}
