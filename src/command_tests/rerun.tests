// The new values that `--need` gives for a rerun, and the periods that they'd still cut.
import server/scenarios
import ./fake_proc { FakeProcess, Response, all_aged, catching_chain, int_bit, term_bit }
import ./output { answer, section, to_raise }
import ./runner { ask_about }
import ./samples { busy_job, one_timeout, retried_timeouts, warned_timeout }

test "a deadline is raised to the first whole second that leaves room for the work" with scenarios {
  (need, line) = each(
    ("50s", "nothing to raise"),
    ("0", "nothing to raise"),
    ("50.2s", "timeout (10)|timeout|60s|61s|for the work"),
  )
  result = ask_about(one_timeout(each(Response.all)), "--need {need}")
  expect to_raise(result) == [line]
}

test "an outer deadline that leaves room for the work may fall in a raised period" with scenarios {
  result = ask_about(retried_timeouts(), "--need 45s")
  expect to_raise(result)
    == ["timeout (10)|timeout|60s|86s|for cleanup", "timeout (30)|timeout|50s|55s|for the work"]
}

test "a deadline has to be a period's length before its start, or after its end" with scenarios {
  (inner, line) = each(
    ("timeout -k 80 60", "timeout (10)|timeout|40s|141s|for cleanup"),
    ("timeout -k 80 119.99", "timeout (10)|timeout|40s|200s|for cleanup"),
    ("timeout -k 80 120", "nothing to raise"),
  )
  chain = catching_chain(all_aged(10s, ["timeout 40", inner, "job"]))
  result = ask_about(chain, "--need 20s")
  expect answer(result) == ("Need 20s:  yes", 0)
  expect to_raise(result) == [line]
}

test "each new value is on its wrapper's own clock" with scenarios {
  var chain = catching_chain([("timeout 100", 25s), ("timeout 30", 25s), ("job", 5s)])
  chain[2].respond(:no_handler)
  result = ask_about(chain, "--need 2m")
  expect answer(result) == ("Need 2m:  no, because of TERM from timeout (20)", 4)
  expect to_raise(result)
    == ["timeout (10)|timeout|100s|145s|for the work", "timeout (20)|timeout|30s|125s|for the work"]
}

fn guard_with_defaults(defaults: Str) -> Text {
  "[\{\"program\": \"guard\", \"defaults\": \{{defaults}}}]"
}

test "a wrapper's timeout and kill_at move together" with scenarios {
  chain = catching_chain(all_aged(10s, ["timeout 70", "guard", "job"]))
  result = ask_about(chain, "--need 50s", guard_with_defaults(`"timeout": "40", "kill_at": "55"`))
  expect answer(result) == ("Need 50s:  no, because of KILL from guard (20)", 4)
  expect to_raise(result) == [
    "timeout (10)|timeout|70s|76s|for cleanup",
    "guard (20)|timeout|40s|60s|for the work",
    "guard (20)|kill_at|55s|75s|for the work",
  ]
}

test "a kill_at that comes first is the deadline, and has no period" with scenarios {
  (defaults, first_row) = each(
    (`"kill_at": "55"`, ""),
    (`"kill_at": "55", "timeout": "58.5"`, "guard (20)|timeout|58.5s|64s|for the work\n"),
  )
  chain = catching_chain(all_aged(10s, ["timeout 70", "guard", "job"]))
  result = ask_about(chain, "--need 50s", guard_with_defaults(defaults))
  expect to_raise(result).join("\n") == "{first_row}guard (20)|kill_at|55s|60s|for the work"
}

test "a wrapper without a deadline gets none, and a value that can stay isn't rounded"
    with scenarios {
  chain = catching_chain(all_aged(10s, ["timeout 60.5", "timeout -k 5 0", "job"]))
  result = ask_about(chain, "--need 50.5s")
  expect to_raise(result) == ["nothing to raise"]
}

test "a value that's too long to hold becomes no limit" with scenarios {
  chain = catching_chain(all_aged(10s, ["timeout 60", "timeout -k 1e12 1e12", "job"]))
  result = ask_about(chain, "--need 300000000h")
  expect to_raise(result)[0] == "timeout (10)|timeout|60s|no limit|for cleanup"
}

test "in an incomplete report, more may need raising" with scenarios {
  (need, line) =
    each(("5s", "nothing to raise"), ("3m", "timeout (10)|timeout|100s|190s|for the work"))
  result = ask_about(warned_timeout(), "--need {need}")
  expect to_raise(result) == [line, "The report is incomplete, so more may need raising."]
}

test "a processor limit is raised to what the process will have used" with scenarios {
  (limits, need, soft, hard) = each(
    ("20 30", "100s", "20s|about 55s", "30s|about 65s"),
    ("20 30", "30.01s", "20s|about 21s", "30s|about 31s"),
    ("20 20", "100s", "20s|about 55s", "20s|about 55s"),
    ("3 30", "0", "3s|about 5s", "30s|about 32s"),
  )
  result = ask_about(busy_job("timeout 1h", limits, percent: 50), "--need {need}")
  expect to_raise(result)
    == ["job (30)|soft limit|{soft}|for the work", "job (30)|hard limit|{hard}|for the work"]
}

test "a processor limit that lasts can stay, however long it is" with scenarios {
  limits = each("20 30", "20 unlimited", "9223372036854775807 9223372036854775807")
  result = ask_about(busy_job("timeout 1h", limits, percent: 50), "--need {each("20s", "30s")}")
  expect to_raise(result) == ["nothing to raise"]
}

test "each process's limit is raised by its own use and rate, outermost first" with scenarios {
  var chain = catching_chain(all_aged(10s, ["sh", "timeout 60", "job"]))
  for edit process in chain { process.limits = "20 unlimited" }
  chain[0].used = 20s
  chain[2].used_in_sample = 4s
  expect to_raise(ask_about(chain, "--need 1m")) == [
    "sh (10)|soft limit|20s|about 21s|for the work",
    "timeout (20)|timeout|60s|70s|for the work",
    "job (30)|soft limit|20s|about 124s|for the work",
  ]
}

test "a period that the new values would still cut is shown" with scenarios {
  commands = ["timeout -k 5 60", "timeout --foreground -k 30 1000", "job"]
  chain = catching_chain(all_aged(10s, commands))
  result = ask_about(chain, "--need 100s")
  expect answer(result) == ("Need 1m 40s:  no, because of KILL from timeout (10)", 4)
  expect section(result, "For a rerun") == """
    Process       Setting  Present  New   Why
    timeout (10)  timeout  60s      110s  for the work
    Cleanup still cut after         Allowed  Outcome
    TERM passed on by timeout (20)  30s      cut to 5s by KILL from timeout (10)
    """
}

test "a period that a middle wrapper begins early is still cut, with nothing to raise"
    with scenarios {
  commands = [
    "timeout -s KILL 115",
    "timeout --foreground 100",
    "timeout --foreground -k 30 1000",
    "job",
  ]
  chain = catching_chain(all_aged(10s, commands))
  result = ask_about(chain, "--need 5s")
  expect to_raise(result) == [
    "nothing to raise",
    "TERM passed on by timeout (30)|30s|cut to 15s by KILL from timeout (10)",
  ]
}

test "an estimate moves no deadline, so a processor limit's period may be lost" with scenarios {
  result = ask_about(busy_job("timeout -s KILL 100", "20 30", percent: 50), "--need 100s")
  expect to_raise(result) == [
    "timeout (20)|timeout|100s|110s|for the work",
    "job (30)|soft limit|20s|about 55s|for the work",
    "job (30)|hard limit|30s|about 65s|for the work",
    "XCPU at the processor limit of job (30)|about 20s|probably lost entirely to KILL from timeout (20)",
  ]
}

test "a countdown that has begun in this run hasn't begun in the rerun" with scenarios {
  var chain = catching_chain(all_aged(10s, ["timeout -k 30 8", "timeout -k 30 1000", "job"]))
  for edit process in chain[..2] {
    process = FakeProcess { ..process, timer_count: 2, caught: int_bit, ignored: term_bit }
  }

  result = ask_about(chain, "--need 20s")
  expect to_raise(result) == ["timeout (10)|timeout|8s|30s|for the work"]
}

test "a period that only exists if a timer was set late is shown if it would be cut"
    with scenarios {
  // By its fork, the inner timeout sends KILL before the outer one warns it.
  commands = [("timeout -k 5 40", 30s), ("timeout -f -s KILL -k 10 35", 30s), ("job", 0s)]
  var chain = catching_chain(commands)
  chain[1].is_init = true
  for edit process in chain { process.group = 10 }
  result = ask_about(chain, "--need 5s")
  expect to_raise(result) == [
    "nothing to raise",
    "TERM passed on by timeout (20)|10s|if a timer was set late, cut to 5s by KILL from timeout (10)",
  ]
}
