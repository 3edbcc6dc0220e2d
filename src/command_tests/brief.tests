// The one line of `--brief`.
import server/scenarios { write_file }
import ./fake_proc { FakeProcess, Response, all_aged, catching_chain, xcpu_bit }
import ./output { just }
import ./runner { ask_about, deadlines, example_wrappers, with_processes }
import ./samples { plain_guard, warned_timeout }

test "--brief gives the whole seconds left, and what ends them" with scenarios {
  (age, left) = each((10.5s, 49), (10s, 50), (10.01s, 49), (59.5s, 0), (60s, 0))
  chain = catching_chain(all_aged(age, ["timeout 60", "job"]), job: :no_handler)
  expect ask_about(chain, "--brief") == just("{left} until TERM from timeout (10)")
}

test "--brief leaves the answer to a need to the exit code" with scenarios {
  (need, exit_code) = each(("20s", 0), ("49.2s", 0), ("5m", 4))
  chain = catching_chain(all_aged(10.5s, ["timeout 60", "job"]), job: :no_handler)
  expect ask_about(chain, "--brief --need {need}")
    == just("49 until TERM from timeout (10)", exit_code)
}

test "--brief looks past a warning that the job ignores" with scenarios {
  chain = catching_chain(all_aged(10.5s, ["timeout -k 30 60", "job"]), job: :ignores)
  expect ask_about(chain, "--brief") == just("79 until KILL from timeout (10)")
}

test "--brief has no units, however long is left" with scenarios {
  chain = catching_chain(all_aged(10.5s, ["timeout 3h", "timeout 2h", "job"]), job: :no_handler)
  expect ask_about(chain, "--brief") == just("7189 until TERM from timeout (20)")
}

test "--brief gives inf if nothing would end the job" with scenarios {
  chain = each(
    catching_chain(all_aged(10.5s, ["job"]), job: :no_handler),
    catching_chain(all_aged(10.5s, ["timeout 60", "job"]), job: :ignores),
    catching_chain(all_aged(10.5s, ["timeout 0", "job"]), job: :no_handler),
  )
  expect ask_about(chain, "--brief") == just("inf")
}

test "--brief gives 0 if the time is already up" with scenarios {
  var chain = catching_chain(all_aged(10.5s, ["timeout -s KILL 5", "job"]), job: :no_handler)
  chain[0].state = "T"
  expect ask_about(chain, "--brief") == just("0 until KILL from timeout (10)")
}

test "--brief marks a report that's incomplete" with scenarios {
  (commands, left): (List<Str>, Str) = each(
    (["timeout 60", "guard soon", "job"], "49 until TERM from timeout (10)"),
    (["guard soon", "job"], "inf"),
  )
  chain = catching_chain(all_aged(10.5s, commands), job: :no_handler)
  expect ask_about(chain, each("--brief", "--brief --need 5m"), plain_guard)
    == just("{left} [incomplete]", exit_code: 1)
}

test "--brief ends at a warning that the job may exit at" with scenarios {
  commands = [each("timeout 60", "timeout -k 30 60"), "job"]
  chain = catching_chain(all_aged(10.5s, commands), job: each(:catches, :blocks))
  expect ask_about(chain, "--brief") == just("49 until TERM from timeout (10)")
}

test "--brief gives 0 if a caught warning is overdue, and the KILL's time once it's sent"
    with scenarios {
  (state, line) =
    each(("T", "0 until TERM from timeout (10)"), ("S", "19 until KILL from timeout (10)"))
  var chain = catching_chain(all_aged(70.5s, ["timeout -k 30 60", "job"]), job: :catches)
  chain[0].state = state
  expect ask_about(chain, "--brief") == just(line)
}

test "--brief promises no time under a countdown from an unknown time" with scenarios {
  expect ask_about(warned_timeout(), "--brief")
    == just("0 until KILL from timeout (10) [incomplete]", exit_code: 1)
}

test "--brief names a signal as the report does, without its effect" with scenarios {
  (outer, line) = each(
    ("timeout 60", "49 until TERM passed on by timeout (20)"),
    ("timeout -s KILL 60", "49 until KILL from timeout (10)"),
  )
  chain = catching_chain(all_aged(10.5s, [outer, "timeout 100", "job"]), job: :no_handler)
  expect ask_about(chain, "--brief") == just(line)
}

test "--brief names a real-time signal" with scenarios {
  chain = catching_chain(all_aged(10s, ["timeout -s RTMIN+2 60", "job"]), job: :no_handler)
  expect ask_about(chain, "--brief") == just("50 until RTMIN+2 from timeout (10)")
}

test "--brief marks an estimate, and only an estimate" with scenarios {
  (wrapper, line) = each(
    ("timeout 1h", "30 until XCPU at the processor limit of job (30) [estimate]"),
    ("timeout 20", "9 until TERM from timeout (20)"),
    ("timeout soon", "30 until XCPU at the processor limit of job (30) [estimate] [incomplete]"),
  )
  var chain = catching_chain(all_aged(10.5s, ["sh", wrapper, "job"]), job: :no_handler)
  caught = each(0, xcpu_bit)
  chain[2] = FakeProcess { ..chain[2], limits: "20 30", caught, used: 4s, used_in_sample: 1s }
  expect ask_about(chain, "--brief").stdout == "{line}\n"
}

test "a process's name can't give --brief a second line" with scenarios {
  var chain = catching_chain(all_aged(10.5s, ["sh", "sh", "job"]), job: :no_handler)
  chain[2] = FakeProcess { ..chain[2], limits: "20 20", used: 4s, used_in_sample: 1s }
  chain[2].command = "a\n9\rb"
  expect ask_about(chain, "--brief").stdout
    == "30 until KILL at the processor limit of a\u{fffd}9\u{fffd}b (30) [estimate]\n"
}

table Command | text: Str {
  plain       | "timeout 60"
  graceful    | "timeout -k 30 20"
  forced      | "timeout --foreground -s KILL 40"
  alarm       | "timeout -s ALRM 30"
  endless     | "timeout -k inf 1e11"
  unreadable  | "timeout --new\nline 60"
  retry       | "retry -n 3 -d 20"
  shell       | "sh"
}

data Ancestor { command: Command, is_suspended: Bool, is_counting: Bool }

test "--brief prints one line for any report, and keeps its exit code" (
  ancestors: List<Ancestor>,
  response: Response,
  half_seconds: u8,
  need: u8?,
) with scenarios {
  var chain = catching_chain(
    all_aged(500ms * half_seconds, ancestors.map(each => each.command.text) + ["job"]),
    job: response,
  )
  for depth, ancestor in ancestors {
    if ancestor.is_suspended { chain[depth].state = "T" }
    if ancestor.is_counting { chain[depth].timer_count = 2 }
  }

  with_processes(chain, () => {
    write_file("w.json", example_wrappers)
    job = "{10 * chain.size} -w w.json"
    options = need.map(seconds => "--need {seconds}s") else ""
    full = deadlines("{job} {options}")
    brief = deadlines("--brief {job} {options}")
    expect brief.exit_code == full.exit_code and brief.stderr == ""
    expect brief.stdout == deadlines("{job} --brief").stdout

    (line, rest) = brief.stdout.cut('\n')
    word = line.cut(' ').0
    expect rest == "" and (word == "inf" or word.parse_digits(10) is not none)
    expect line.ends_with(" [incomplete]") == full.stdout.starts_with("Incomplete")
  })
}
