// Processor limits, the rates that they're converted by, and the estimates that come of them.
import unix
import server/scenarios { CommandResult }
import ../durations
import ./fake_proc {
  FakeProcess, all_aged, catching_chain, no_handler_chain, term_bit, uptime, xcpu_bit,
}
import ./output { answer, really_left, section, times_left, to_raise }
import ./runner { ask_about, deadlines, sample_while, with_processes }
import ./samples { busy_job, limited_chain }

test "processor limits are estimated from the measured rate" with scenarios {
  chain = limited_chain()
  result = ask_about(chain)
  expect section(result, "Job") == """
    First to strike:   XCPU at the processor limit of report (30), in about 40s
    Time really left:  about 40s, until XCPU at the processor limit of report (30), which the job doesn't handle
    By fixed deadline: 5m, until TERM from timeout (10), which the job doesn't handle
    """
  expect section(result, "Timeline") == """
    When          Kind         Basis     What                                        Effect
    in about 40s  warning      estimate  XCPU at the processor limit of report (30)  ends the job
    in about 1m   forced stop  estimate  KILL at the processor limit of report (30)  ends the job
    in 5m         warning      fixed     TERM from timeout (10)                      ends the job
    in 5m 30s     forced stop  fixed     KILL from timeout (10)                      ends the job
    """
  expect section(result, "Processor limits") == """
    Process      Used    Soft    Hard    Rate
    sh (20)      0s      1m 40s  1m 50s  idle for 2s, so no estimate
    report (30)  1m 20s  1m 40s  1m 50s  50.0% of a core over 2s
    """
}

test "an ancestor's processor limit may strike first, but doesn't shorten the time left"
    with scenarios {
  var chain = catching_chain(all_aged(10s, ["sh", "timeout 300", "job"]), job: :no_handler)
  chain[0] = FakeProcess { ..chain[0], limits: "50 60", used: 8s, used_in_sample: 2s }
  result = ask_about(chain)
  expect section(result, "Job") == """
    First to strike:   XCPU at the processor limit of sh (10), in about 40s
    Time really left:  4m 50s, until TERM from timeout (20), which the job doesn't handle
    """
  expect section(result, "Timeline") == """
    When          Kind         Basis     What                                    Effect
    in about 40s  warning      estimate  XCPU at the processor limit of sh (10)  strikes only that process
    in about 50s  forced stop  estimate  KILL at the processor limit of sh (10)  strikes only that process
    in 4m 50s     warning      fixed     TERM from timeout (20)                  ends the job
    """
  expect ask_about(chain, "--brief").stdout == "290 until TERM from timeout (20)\n"
}

test "an estimated warning doesn't hide the fixed one that the job may exit at" with scenarios {
  chain = busy_job("timeout -k 30 60", "20 100", percent: 100, caught: term_bit | xcpu_bit)
  result = ask_about(chain)
  expect times_left(result) == """
    Time really left:  1m 20s, until KILL from timeout (20)
    Or as little as:   about 10s, if the job exits at XCPU at the processor limit of job (30)
    Or as little as:   50s, if the job exits at TERM from timeout (20)
    """
}

test "a warning that comes after an estimated end only shortens the fixed time" with scenarios {
  chain = busy_job("timeout 60", "20 20", percent: 100, caught: term_bit)
  result = ask_about(chain)
  expect times_left(result) == """
    Time really left:  about 10s, until KILL at the processor limit of job (30)
    By fixed deadline: no limit, if the job outlives its warnings
    Or as little as:   50s, if the job exits at TERM from timeout (20)
    """
}

test "a warning that shortens both times is given once" with scenarios {
  // In the second case, XCPU is estimated to come with it.
  chain =
    busy_job("timeout 60", each("100 100", "60 100"), percent: 100, caught: term_bit | xcpu_bit)
  result = ask_about(chain)
  expect times_left(result) == """
    Time really left:  about 1m 30s, until KILL at the processor limit of job (30)
    Or as little as:   50s, if the job exits at TERM from timeout (20)
    By fixed deadline: no limit, if the job outlives its warnings
    """
}

test "a cleanup period that rests on an estimate is marked as one" with scenarios {
  var chain = limited_chain()
  chain[0].command = "timeout -s KILL 350 x"
  expect section(ask_about(chain), "Cleanup")
    .ends_with("(30)  about 20s  cut to about 10s by KILL from timeout (10)")
}

test "a processor limit's cleanup period is cut by a warning that ends the job" with scenarios {
  var chain = limited_chain()
  chain[0].command = "timeout 350 x"
  chain[2].caught = 1 << 23  // XCPU
  expect section(ask_about(chain), "Cleanup")
    .ends_with("(30)  about 20s  cut to about 10s by TERM from timeout (10)")
}

test "a sample that gives no rate gets no report" with scenarios {
  chain = limited_chain()
  with_processes(chain, () => {
    // First the clock stands still, as a coarse one may, and then the processor time falls.
    unix.Process.read_clock.answer_next(uptime.micros() * 1000)
    expect deadlines("30 --sample 1ms") == CommandResult {
      exit_code: 2,
      stderr: "deadlines: process 1's rate of use couldn't be measured; try a longer --sample\n",
    }

    expect sample_while([FakeProcess { ..chain[2], used: 1s }], "30").stderr
      .contains("process 30's rate")
  })
}

test "a job whose ID is reused during the sample gets no report" with scenarios {
  chain = limited_chain()
  with_processes(chain, () => {
    expect sample_while([FakeProcess { ..chain[2], age: 1s, used: 0s }], "30") == CommandResult {
      exit_code: 2,
      stderr: "deadlines: process 30 isn't running, or is hidden from this user\n",
    }
  })
}

test "a job that's orphaned during the sample has lost its wrappers" with scenarios {
  chain = limited_chain()
  with_processes(chain, () => {
    result = sample_while([FakeProcess { ..chain[2], parent: 1 }], "30")
    expect result.exit_code == 0 and not result.stdout.contains("timeout")
  })
}

// The job is 80s old at the end of the sample, under a shell with the same limit and 40s used.
fn waiting_chain(used: Duration = 40s, used_in_sample: Duration = 0s) -> List<FakeProcess> {
  var chain = no_handler_chain(all_aged(80s, ["sh", "sh", "job"]))
  chain[1] = FakeProcess { ..chain[1], limits: "100 100", used: 40s }
  chain[2] = FakeProcess { ..chain[2], limits: "100 100", used, used_in_sample }
  chain
}

test "a job that's idle during the sample goes by its average, and an idle ancestor doesn't"
    with scenarios {
  chain = waiting_chain()
  result = ask_about(chain)
  expect times_left(result) == """
    Time really left:  about 2m, until KILL at the processor limit of job (30)
    By fixed deadline: nothing was found that would end the job
    """
  expect section(result, "Processor limits") == """
    Process   Used  Soft    Hard    Rate
    sh (20)   40s   1m 40s  1m 40s  idle for 2s, so no estimate
    job (30)  40s   1m 40s  1m 40s  50.0% of a core, on average since its start
    """
  expect ask_about(chain, "--brief").stdout
    == "120 until KILL at the processor limit of job (30) [estimate]\n"
}

test "an idle job's average rate answers a need, and gives the limit for a rerun" with scenarios {
  chain = waiting_chain()
  expect answer(ask_about(chain, "--need 1m")) == ("Need 1m:  probably, at the measured rate", 0)

  result = ask_about(chain, "--need 5m")
  expect answer(result)
    == ("Need 5m:  doubtful, because of KILL at the processor limit of job (30)", 4)
  expect to_raise(result) == [
    "job (30)|soft limit|100s|about 190s|for the work",
    "job (30)|hard limit|100s|about 190s|for the work",
  ]
}

test "a job that has never used any time gets no estimate" with scenarios {
  chain = waiting_chain(used: 0s)
  expect ask_about(chain, "--brief").stdout == "inf\n"
}

test "a job that's busy during the sample goes by that, and not by its average" with scenarios {
  chain = waiting_chain(used: 38s, used_in_sample: 2s)
  expect really_left(ask_about(chain))
    == "Time really left:  about 1m, until KILL at the processor limit of job (30)"
}

test "a job that has used processor time is given a time by its hard limit, whatever the sample" (
  hard: u64,
  ticks_before: u16,
  ticks_in_sample: u8?,
  earlier_seconds: u16,
) with scenarios {
  age = 2s + 1s * earlier_seconds
  in_sample = 10ms * (ticks_in_sample else 0)
  used = 10ms * ticks_before + in_sample
  var chain = no_handler_chain([("sh", age), ("sh", age), ("job", age)])
  chain[2] = FakeProcess { ..chain[2], limits: "{hard} {hard}", used: used - in_sample }
  chain[2].used_in_sample = in_sample
  word = ask_about(chain, "--brief").stdout.trim().cut(' ').0
  if used == 0s {
    expect word == if hard == 0 { "0" } else { "inf" }
    return
  }

  // It has the rest of its allowance, at its pace. No time is given beyond the longest Duration.
  pace = if in_sample > 0s {
    in_sample.float_seconds() / 2.0
  } else {
    used.float_seconds() / age.float_seconds()
  }

  longest = durations.forever.float_seconds()
  left = min(max(min(F64(hard), longest) - used.float_seconds(), 0.0) / pace, longest)
  expect word.to_int() is some(given) and (F64(given) - left).abs() <= 1.0 + left * 1e-9
}
