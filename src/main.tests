// These tests run the real main on a simulated machine, with a made-up /proc.
import server/scenarios { CommandResult, run_command, write_file }
import ./command_tests/fake_proc {
  FakeProcess, Response, all_aged, catching_chain, int_bit, no_handler_chain, term_bit, xcpu_bit,
}
import ./command_tests/output { answer, just, section, to_raise }
import ./command_tests/runner { ask_about, deadlines, example_wrappers, with_processes }
import ./command_tests/samples {
  busy_job, one_timeout, plain_guard, retried_timeouts, warned_timeout,
}

test "a process that can't be read gets no report" with scenarios {
  with_processes([], () => {
    expect run_command("7") == CommandResult {
      exit_code: 2,
      stderr: "deadlines: process 7 isn't running, or is hidden from this user\n",
    }

    write_file("/proc/7/stat", "7 (cut")
    expect run_command("7") == CommandResult {
      exit_code: 2,
      stderr: "deadlines: /proc/7/stat isn't in the form that Linux writes\n",
    }

    expect run_command("0").exit_code == 2
  })
}

test "a process that's reaped as any of its files is read is taken to have exited" with scenarios {
  (file, contents) = each(
    ("stat", "20 (job) X 0 -1 -1 0 -1 4194380 19 0 0 0 0 0 0 0 20 0 0 0 51489 0\n"),
    ("status", "Tgid:\t0\nSigBlk:\t{0.hex(16)}\nSigIgn:\t{0.hex(16)}\nSigCgt:\t{0.hex(16)}\n"),
    ("limits", ""),
  )
  with_processes(no_handler_chain([("sh", 1s), ("job", 1s)]), () => {
    write_file("/proc/20/{file}", contents)

    // Its limits are read after that, when it's no less gone.
    if file == "status" { write_file("/proc/20/limits", "") }
    expect run_command("20") == CommandResult {
      exit_code: 2,
      stderr: "deadlines: process 20 isn't running, or is hidden from this user\n",
    }
  })
}

test "the work fits if it ends by the first signal" with scenarios {
  (need, shown) = each(("50s", "50s"), ("0", "0s"))
  result = ask_about(one_timeout(), "--need {need}")
  expect answer(result) == ("Need {shown}:  yes", 0)
}

test "the work doesn't fit after a signal that ends the job, and is doubtful after any other"
    with scenarios {
  response = each(Response.all)
  word = if response == :no_handler { "no" } else { "doubtful" }
  result = ask_about(one_timeout(response), "--need 50.2s")
  expect answer(result) == ("Need 50.2s:  {word}, because of TERM from timeout (10)", 4)
}

test "a need that isn't a length of time gets no report" with scenarios {
  with_processes(one_timeout(), () => {
    result = run_command("20 --need={each("inf", "soon", "-1s", "5", "")}")
    expect result.exit_code == 2 and result.stdout == ""
    expect result.stderr.starts_with("deadlines: --need")
  })
}

test "a need's answer names the end of the time left if it's no, and else the first signal"
    with scenarios {
  (need, text) = each(
    ("5m", "no, because of KILL from timeout (10)"),
    ("45s", "doubtful, because of TERM from timeout (30)"),
  )
  result = ask_about(retried_timeouts(), "--need {need}")
  expect answer(result) == ("Need {need}:  {text}", 4)
}

test "a warning that's past or a KILL that's overdue is before any need's end" with scenarios {
  (age, text) = each((61s, "doubtful, because of TERM"), (71s, "no, because of KILL"))
  chain = catching_chain(all_aged(age, ["timeout -k 10 60", "job"]))
  result = ask_about(chain, "--need 0")
  expect answer(result) == ("Need 0s:  {text} from timeout (10)", 4)
}

test "an estimate gives neither yes nor no, and doesn't hide a fixed deadline" with scenarios {
  (need, expected) = each(
    ("20s", ("Need 20s:  probably, at the measured rate", 0)),
    ("100s", ("Need 1m 40s:  doubtful, because of XCPU at the processor limit of job (30)", 4)),
    ("1h", ("Need 1h:  no, because of TERM from timeout (20)", 4)),
  )
  result = ask_about(busy_job("timeout 1h", "20 30", percent: 50), "--need {need}")
  expect answer(result) == expected
}

test "an idle ancestor's processor limit turns a need's yes into probably" with scenarios {
  var chain = catching_chain(all_aged(10s, ["sh", "timeout 60", "job"]))
  chain[0].limits = "20 30"
  expect answer(ask_about(chain, "--need 5s")) == ("Need 5s:  probably, at the measured rate", 0)
}

test "an incomplete report says no or doubtful, and keeps its exit code" with scenarios {
  (need, text) = each(
    ("5s", "doubtful, since the report is incomplete"),
    ("1m40s", "doubtful, since the report is incomplete"),
    ("3m", "no, because of KILL from timeout (10)"),
  )
  result = ask_about(warned_timeout(), "--need {need}")
  expect answer(result).0.ends_with(":  {text}") and result.exit_code == 1
}

test "a deadline is raised to the first whole second that leaves room for the work" with scenarios {
  (need, line) = each(
    ("50s", "nothing to raise"),
    ("0", "nothing to raise"),
    ("50.2s", "timeout (10)|timeout|60s|61s|for the work"),
  )
  result = ask_about(one_timeout(each(Response.all)), "--need {need}")
  expect to_raise(result) == [line]
}

test "the need adds a line to the summary and a section after it, and changes nothing else"
    with scenarios {
  result = ask_about(retried_timeouts(), "--need 5m")
  added = """
      Need 5m:  no, because of KILL from timeout (10)

    For a rerun
      Process       Setting  Present  New   Why
      timeout (10)  timeout  60s      341s  for cleanup
      timeout (30)  timeout  50s      310s  for the work

    Timeline
    """
  expect result.stdout == ask_about(retried_timeouts()).stdout.replace("\nTimeline", added)
}

test "an outer deadline that leaves room for the work may fall in a raised period" with scenarios {
  result = ask_about(retried_timeouts(), "--need 45s")
  expect to_raise(result)
    == ["timeout (10)|timeout|60s|86s|for cleanup", "timeout (30)|timeout|50s|55s|for the work"]
}

test "a deadline has to be a period's length before its start, or after its end" with scenarios {
  (inner, line) = each(
    ("timeout -k 80 60", "timeout (10)|timeout|40s|141s|for cleanup"),
    ("timeout -k 80 119.99", "timeout (10)|timeout|40s|200s|for cleanup"),
    ("timeout -k 80 120", "nothing to raise"),
  )
  chain = catching_chain(all_aged(10s, ["timeout 40", inner, "job"]))
  result = ask_about(chain, "--need 20s")
  expect answer(result) == ("Need 20s:  yes", 0)
  expect to_raise(result) == [line]
}

test "each new value is on its wrapper's own clock" with scenarios {
  var chain = catching_chain([("timeout 100", 25s), ("timeout 30", 25s), ("job", 5s)])
  chain[2].respond(:no_handler)
  result = ask_about(chain, "--need 2m")
  expect answer(result) == ("Need 2m:  no, because of TERM from timeout (20)", 4)
  expect to_raise(result)
    == ["timeout (10)|timeout|100s|145s|for the work", "timeout (20)|timeout|30s|125s|for the work"]
}

fn guard_with_defaults(defaults: Str) -> Text {
  "[\{\"program\": \"guard\", \"defaults\": \{{defaults}}}]"
}

test "a wrapper's timeout and kill_at move together" with scenarios {
  chain = catching_chain(all_aged(10s, ["timeout 70", "guard", "job"]))
  result = ask_about(chain, "--need 50s", guard_with_defaults(`"timeout": "40", "kill_at": "55"`))
  expect answer(result) == ("Need 50s:  no, because of KILL from guard (20)", 4)
  expect to_raise(result) == [
    "timeout (10)|timeout|70s|76s|for cleanup",
    "guard (20)|timeout|40s|60s|for the work",
    "guard (20)|kill_at|55s|75s|for the work",
  ]
}

test "a kill_at that comes first is the deadline, and has no period" with scenarios {
  (defaults, first_row) = each(
    (`"kill_at": "55"`, ""),
    (`"kill_at": "55", "timeout": "58.5"`, "guard (20)|timeout|58.5s|64s|for the work\n"),
  )
  chain = catching_chain(all_aged(10s, ["timeout 70", "guard", "job"]))
  result = ask_about(chain, "--need 50s", guard_with_defaults(defaults))
  expect to_raise(result).join("\n") == "{first_row}guard (20)|kill_at|55s|60s|for the work"
}

test "a wrapper without a deadline gets none, and a value that can stay isn't rounded"
    with scenarios {
  chain = catching_chain(all_aged(10s, ["timeout 60.5", "timeout -k 5 0", "job"]))
  result = ask_about(chain, "--need 50.5s")
  expect to_raise(result) == ["nothing to raise"]
}

test "a value that's too long to hold becomes no limit" with scenarios {
  chain = catching_chain(all_aged(10s, ["timeout 60", "timeout -k 1e12 1e12", "job"]))
  result = ask_about(chain, "--need 300000000h")
  expect to_raise(result)[0] == "timeout (10)|timeout|60s|no limit|for cleanup"
}

test "in an incomplete report, more may need raising" with scenarios {
  (need, line) =
    each(("5s", "nothing to raise"), ("3m", "timeout (10)|timeout|100s|190s|for the work"))
  result = ask_about(warned_timeout(), "--need {need}")
  expect to_raise(result) == [line, "The report is incomplete, so more may need raising."]
}

test "a processor limit is raised to what the process will have used" with scenarios {
  (limits, need, soft, hard) = each(
    ("20 30", "100s", "20s|about 55s", "30s|about 65s"),
    ("20 30", "30.01s", "20s|about 21s", "30s|about 31s"),
    ("20 20", "100s", "20s|about 55s", "20s|about 55s"),
    ("3 30", "0", "3s|about 5s", "30s|about 32s"),
  )
  result = ask_about(busy_job("timeout 1h", limits, percent: 50), "--need {need}")
  expect to_raise(result)
    == ["job (30)|soft limit|{soft}|for the work", "job (30)|hard limit|{hard}|for the work"]
}

test "a processor limit that lasts can stay, however long it is" with scenarios {
  limits = each("20 30", "20 unlimited", "9223372036854775807 9223372036854775807")
  result = ask_about(busy_job("timeout 1h", limits, percent: 50), "--need {each("20s", "30s")}")
  expect to_raise(result) == ["nothing to raise"]
}

test "each process's limit is raised by its own use and rate, outermost first" with scenarios {
  var chain = catching_chain(all_aged(10s, ["sh", "timeout 60", "job"]))
  for edit process in chain { process.limits = "20 unlimited" }
  chain[0].used = 20s
  chain[2].used_in_sample = 4s
  expect to_raise(ask_about(chain, "--need 1m")) == [
    "sh (10)|soft limit|20s|about 21s|for the work",
    "timeout (20)|timeout|60s|70s|for the work",
    "job (30)|soft limit|20s|about 124s|for the work",
  ]
}

test "a period that the new values would still cut is shown" with scenarios {
  commands = ["timeout -k 5 60", "timeout --foreground -k 30 1000", "job"]
  chain = catching_chain(all_aged(10s, commands))
  result = ask_about(chain, "--need 100s")
  expect answer(result) == ("Need 1m 40s:  no, because of KILL from timeout (10)", 4)
  expect section(result, "For a rerun") == """
    Process       Setting  Present  New   Why
    timeout (10)  timeout  60s      110s  for the work
    Cleanup still cut after         Allowed  Outcome
    TERM passed on by timeout (20)  30s      cut to 5s by KILL from timeout (10)
    """
}

test "a period that a middle wrapper begins early is still cut, with nothing to raise"
    with scenarios {
  commands = [
    "timeout -s KILL 115",
    "timeout --foreground 100",
    "timeout --foreground -k 30 1000",
    "job",
  ]
  chain = catching_chain(all_aged(10s, commands))
  result = ask_about(chain, "--need 5s")
  expect to_raise(result) == [
    "nothing to raise",
    "TERM passed on by timeout (30)|30s|cut to 15s by KILL from timeout (10)",
  ]
}

test "an estimate moves no deadline, so a processor limit's period may be lost" with scenarios {
  result = ask_about(busy_job("timeout -s KILL 100", "20 30", percent: 50), "--need 100s")
  expect to_raise(result) == [
    "timeout (20)|timeout|100s|110s|for the work",
    "job (30)|soft limit|20s|about 55s|for the work",
    "job (30)|hard limit|30s|about 65s|for the work",
    "XCPU at the processor limit of job (30)|about 20s|probably lost entirely to KILL from timeout (20)",
  ]
}

test "a countdown that has begun in this run hasn't begun in the rerun" with scenarios {
  var chain = catching_chain(all_aged(10s, ["timeout -k 30 8", "timeout -k 30 1000", "job"]))
  for edit process in chain[..2] {
    process = FakeProcess { ..process, timer_count: 2, caught: int_bit, ignored: term_bit }
  }

  result = ask_about(chain, "--need 20s")
  expect to_raise(result) == ["timeout (10)|timeout|8s|30s|for the work"]
}

test "a period that only exists if a timer was set late is shown if it would be cut"
    with scenarios {
  // By its fork, the inner timeout sends KILL before the outer one warns it.
  commands = [("timeout -k 5 40", 30s), ("timeout -f -s KILL -k 10 35", 30s), ("job", 0s)]
  var chain = catching_chain(commands)
  chain[1].is_init = true
  for edit process in chain { process.group = 10 }
  result = ask_about(chain, "--need 5s")
  expect to_raise(result) == [
    "nothing to raise",
    "TERM passed on by timeout (20)|10s|if a timer was set late, cut to 5s by KILL from timeout (10)",
  ]
}

test "--brief gives the whole seconds left, and what ends them" with scenarios {
  (age, left) = each((10.5s, 49), (10s, 50), (10.01s, 49), (59.5s, 0), (60s, 0))
  chain = catching_chain(all_aged(age, ["timeout 60", "job"]), job: :no_handler)
  expect ask_about(chain, "--brief") == just("{left} until TERM from timeout (10)")
}

test "--brief leaves the answer to a need to the exit code" with scenarios {
  (need, exit_code) = each(("20s", 0), ("49.2s", 0), ("5m", 4))
  chain = catching_chain(all_aged(10.5s, ["timeout 60", "job"]), job: :no_handler)
  expect ask_about(chain, "--brief --need {need}")
    == just("49 until TERM from timeout (10)", exit_code)
}

test "--brief looks past a warning that the job ignores" with scenarios {
  chain = catching_chain(all_aged(10.5s, ["timeout -k 30 60", "job"]), job: :ignores)
  expect ask_about(chain, "--brief") == just("79 until KILL from timeout (10)")
}

test "--brief has no units, however long is left" with scenarios {
  chain = catching_chain(all_aged(10.5s, ["timeout 3h", "timeout 2h", "job"]), job: :no_handler)
  expect ask_about(chain, "--brief") == just("7189 until TERM from timeout (20)")
}

test "--brief gives inf if nothing would end the job" with scenarios {
  chain = each(
    catching_chain(all_aged(10.5s, ["job"]), job: :no_handler),
    catching_chain(all_aged(10.5s, ["timeout 60", "job"]), job: :ignores),
    catching_chain(all_aged(10.5s, ["timeout 0", "job"]), job: :no_handler),
  )
  expect ask_about(chain, "--brief") == just("inf")
}

test "--brief gives 0 if the time is already up" with scenarios {
  var chain = catching_chain(all_aged(10.5s, ["timeout -s KILL 5", "job"]), job: :no_handler)
  chain[0].state = "T"
  expect ask_about(chain, "--brief") == just("0 until KILL from timeout (10)")
}

test "--brief marks a report that's incomplete" with scenarios {
  (commands, left): (List<Str>, Str) = each(
    (["timeout 60", "guard soon", "job"], "49 until TERM from timeout (10)"),
    (["guard soon", "job"], "inf"),
  )
  chain = catching_chain(all_aged(10.5s, commands), job: :no_handler)
  expect ask_about(chain, each("--brief", "--brief --need 5m"), plain_guard)
    == just("{left} [incomplete]", exit_code: 1)
}

test "--brief prints nothing where there's no report" with scenarios {
  with_processes([], () => {
    arguments = each("7", "1 -w nope.json", "1 --need soon", "1 --sample 0", "0")
    result = run_command("--brief {arguments}")
    expect result.exit_code == 2 and result.stdout == ""
    expect result == run_command(arguments)
  })
}

test "--brief takes no value" with scenarios {
  with_processes([], () => {
    result = run_command(each("1 --brief=yes", "1 --brief 1"))
    expect result.exit_code == 2 and result.stdout == ""
  })
}

test "--brief ends at a warning that the job may exit at" with scenarios {
  commands = [each("timeout 60", "timeout -k 30 60"), "job"]
  chain = catching_chain(all_aged(10.5s, commands), job: each(:catches, :blocks))
  expect ask_about(chain, "--brief") == just("49 until TERM from timeout (10)")
}

test "--brief gives 0 if a caught warning is overdue, and the KILL's time once it's sent"
    with scenarios {
  (state, line) =
    each(("T", "0 until TERM from timeout (10)"), ("S", "19 until KILL from timeout (10)"))
  var chain = catching_chain(all_aged(70.5s, ["timeout -k 30 60", "job"]), job: :catches)
  chain[0].state = state
  expect ask_about(chain, "--brief") == just(line)
}

test "--brief promises no time under a countdown from an unknown time" with scenarios {
  expect ask_about(warned_timeout(), "--brief")
    == just("0 until KILL from timeout (10) [incomplete]", exit_code: 1)
}

test "--brief names a signal as the report does, without its effect" with scenarios {
  (outer, line) = each(
    ("timeout 60", "49 until TERM passed on by timeout (20)"),
    ("timeout -s KILL 60", "49 until KILL from timeout (10)"),
  )
  chain = catching_chain(all_aged(10.5s, [outer, "timeout 100", "job"]), job: :no_handler)
  expect ask_about(chain, "--brief") == just(line)
}

test "--brief marks an estimate, and only an estimate" with scenarios {
  (wrapper, line) = each(
    ("timeout 1h", "30 until XCPU at the processor limit of job (30) [estimate]"),
    ("timeout 20", "9 until TERM from timeout (20)"),
    ("timeout soon", "30 until XCPU at the processor limit of job (30) [estimate] [incomplete]"),
  )
  var chain = catching_chain(all_aged(10.5s, ["sh", wrapper, "job"]), job: :no_handler)
  caught = each(0, xcpu_bit)
  chain[2] = FakeProcess { ..chain[2], limits: "20 30", caught, used: 4s, used_in_sample: 1s }
  expect ask_about(chain, "--brief").stdout == "{line}\n"
}

test "a process's name can't give --brief a second line" with scenarios {
  var chain = catching_chain(all_aged(10.5s, ["sh", "sh", "job"]), job: :no_handler)
  chain[2] = FakeProcess { ..chain[2], limits: "20 20", used: 4s, used_in_sample: 1s }
  chain[2].command = "a\n9\rb"
  expect ask_about(chain, "--brief").stdout
    == "30 until KILL at the processor limit of a\u{fffd}9\u{fffd}b (30) [estimate]\n"
}

table Command | text: Str {
  plain       | "timeout 60"
  graceful    | "timeout -k 30 20"
  forced      | "timeout --foreground -s KILL 40"
  alarm       | "timeout -s ALRM 30"
  endless     | "timeout -k inf 1e11"
  unreadable  | "timeout --new\nline 60"
  retry       | "retry -n 3 -d 20"
  shell       | "sh"
}

data Ancestor { command: Command, is_suspended: Bool, is_counting: Bool }

test "--brief prints one line for any report, and keeps its exit code" (
  ancestors: List<Ancestor>,
  response: Response,
  half_seconds: u8,
  need: u8?,
) with scenarios {
  var chain = catching_chain(
    all_aged(500ms * half_seconds, ancestors.map(each => each.command.text) + ["job"]),
    job: response,
  )
  for depth, ancestor in ancestors {
    if ancestor.is_suspended { chain[depth].state = "T" }
    if ancestor.is_counting { chain[depth].timer_count = 2 }
  }

  with_processes(chain, () => {
    write_file("w.json", example_wrappers)
    job = "{10 * chain.size} -w w.json"
    options = need.map(seconds => "--need {seconds}s") else ""
    full = deadlines("{job} {options}")
    brief = deadlines("--brief {job} {options}")
    expect brief.exit_code == full.exit_code and brief.stderr == ""
    expect brief.stdout == deadlines("{job} --brief").stdout

    (line, rest) = brief.stdout.cut('\n')
    word = line.cut(' ').0
    expect rest == "" and (word == "inf" or word.parse_digits(10) is not none)
    expect line.ends_with(" [incomplete]") == full.stdout.starts_with("Incomplete")
  })
}

test "--brief names a real-time signal" with scenarios {
  chain = catching_chain(all_aged(10s, ["timeout -s RTMIN+2 60", "job"]), job: :no_handler)
  expect ask_about(chain, "--brief") == just("50 until RTMIN+2 from timeout (10)")
}
