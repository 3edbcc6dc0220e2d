// When each retry can start, and its verdict. For a KILL that isn't sure, see retries_in_doubt.
import server/scenarios { write_file }
import ./fake_proc {
  FakeProcess, Response, all_aged, catching_chain, no_handler_chain, quit_bit, term_bit,
}
import ./output { retry_rows, section, verdicts }
import ./runner { ask_about, deadlines, example_wrappers, with_processes }
import ./samples { guard_in_seconds }

test "a retry wrapper is shown as it was read" with scenarios {
  described = `[{"program": "backoff", "operands": ["attempts", "delay"], "options": {"-b": "backoff", "-m": "max_delay"}}]`
  chain = no_handler_chain([("backoff -b 1.5 -m 2m 4 30 x", 0s), ("report", 0s)])
  expect section(ask_about(chain, described: described), "Processes")
    .contains("3 retries with a pause of 30s, growing 1.5 times up to 2m")
}

test "later retries go from possible to doubtful to impossible" with scenarios {
  commands = [
    ("timeout -k 100 10m x", 5m),
    ("retry -n 9 -d 90 x", 5m),
    ("timeout 2m x", 1m),
    ("report", 1m),
  ]
  chain = no_handler_chain(commands)
  result = ask_about(chain)
  expect result.stdout.contains(
    "Retries by retry (20), counted from now (up to 2 of its 8 may be used up already)"
  )
  expect section(result, "Retries") == """
    Retry   Earliest start  If attempts time out  Verdict
    1       in 1m 30s       in 2m 30s             possible
    2       in 3m           in 6m                 possible, but after TERM from timeout (10) if attempts time out
    3       in 4m 30s       in 9m 30s             possible, but after TERM from timeout (10) if attempts time out
    4       in 6m           in 13m                doubtful: after TERM from timeout (10)
    5       in 7m 30s       in 16m 30s            impossible: after KILL from timeout (10)
    6 to 8  in 9m           in 20m                impossible: after KILL from timeout (10)
    """
}

test "retries without a limit are grouped by verdict after the first five" with scenarios {
  commands = ["timeout -s KILL 100", "retry -n 0 -d 12", "job"]
  chain = catching_chain(all_aged(10s, commands), job: :no_handler)
  result = ask_about(chain)
  expect section(result, "Processes").contains("unlimited retries with a pause of 12s")
  expect section(result, "Retries") == """
    Retry        Earliest start  If attempts time out  Verdict
    1            in 12s          -                     possible
    2            in 24s          -                     possible
    3            in 36s          -                     possible
    4            in 48s          -                     possible
    5            in 1m           -                     possible
    6 to 7       in 1m 12s       -                     possible
    8 and later  in 1m 36s       -                     impossible: after KILL from timeout (10)
    """
}

test "retries aren't charged for the setup before a timeout" with scenarios {
  chain = catching_chain([("timeout -s KILL 30", 25s), ("retry -n 5 -d 10", 5s), ("job", 5s)])
  result = ask_about(chain)
  expect section(result, "Job").ends_with("left:  25s, until KILL from timeout (10)")
  expect section(result, "Retries") == """
    Retry  Earliest start  If attempts time out  Verdict
    1      in 10s          -                     possible
    2      in 20s          -                     possible
    3      in 30s          -                     impossible: after KILL from timeout (10)
    4      in 40s          -                     impossible: after KILL from timeout (10)
    """
}

test "an attempt's setup is part of its length, and not of the pauses before it" with scenarios {
  chain = catching_chain([("retry -n 3 -d 10", 25s), ("timeout 30", 25s), ("job", 5s)])
  result = ask_about(chain)
  expect not result.stdout.contains("used up")
  expect section(result, "Retries") == """
    Retry  Earliest start  If attempts time out  Verdict
    1      in 10s          in 35s                possible
    2      in 20s          in 1m 35s             possible
    """
}

test "a retry's verdict names the warning that's passed on to its wrapper" with scenarios {
  commands = ["timeout 40", "timeout -k 80 60", "retry -n 5 -d 20", "job"]
  chain = catching_chain(all_aged(10s, commands))
  result = ask_about(chain)
  expect section(result, "Retries") == """
    Retry  Earliest start  If attempts time out  Verdict
    1      in 20s          -                     possible
    2      in 40s          -                     doubtful: after TERM passed on by timeout (20)
    3      in 1m           -                     impossible: after KILL from timeout (20)
    4      in 1m 20s       -                     impossible: after KILL from timeout (20)
    """
}

test "a verdict names the passed-on warning at a tie, and if attempts time out" with scenarios {
  inner = each("timeout -k 80 40", "timeout 40")
  commands = ["timeout 40", inner, "retry -n 3 -d 20", "timeout 25", "job"]
  chain = catching_chain(all_aged(10s, commands))
  result = ask_about(chain)
  expect section(result, "Retries") == """
    Retry  Earliest start  If attempts time out  Verdict
    1      in 20s          in 35s                possible, but after TERM passed on by timeout (20) if attempts time out
    2      in 40s          in 1m 20s             doubtful: after TERM passed on by timeout (20)
    """
}

test "a verdict says when a warning misses the retry wrapper" with scenarios {
  commands = ["timeout 40", "sh", "timeout -k 80 60", "retry -n 3 -d 20", "job"]
  chain = catching_chain(all_aged(10s, commands))
  result = ask_about(chain)
  expect section(result, "Retries")
    .ends_with("doubtful: after TERM from timeout (10), which misses this wrapper")
}

test "a warning that misses doesn't hide a later one that's passed on" with scenarios {
  commands = ["timeout 20", "sh", "timeout 40", "timeout 60", "retry -n 3 -d 20", "job"]
  chain = catching_chain(all_aged(10s, commands))
  result = ask_about(chain)
  expect section(result, "Retries") == """
    Retry  Earliest start  If attempts time out  Verdict
    1      in 20s          -                     doubtful: after TERM from timeout (10), which misses this wrapper
    2      in 40s          -                     doubtful: after TERM passed on by timeout (40)
    """
}

test "a retry wrapper may be pausing in a subshell" with scenarios {
  commands = [
    ("timeout -s KILL 60 x", 50s),
    ("retry -n 3 -d 20 job", 50s),
    ("retry -n 3 -d 20 job", 50s),
    ("sleep 20", 19s),
  ]
  var chain = no_handler_chain(commands)
  chain[2].is_fork = true
  result = ask_about(chain)
  expect section(result, "Retries")
    .contains("1      in 0s           -                     possible")
  expect result.stdout.contains("up to 1 of its 2 may be used up")
}

type Ages = List<u8> where it.size <= 20

test "a retry wrapper's subshells don't change what's said of its retries" (subshell_ages: Ages)
    with scenarios {
  below: List<(Str, Duration)> =
    each([("sleep 20", 9s)], [("job", 9s)], [("timeout 30 job", 9s), ("job", 9s)])
  chain = no_handler_chain([("timeout -s KILL 400 x", 5m), ("retry -n 20 -d 20 job", 5m)] + below)
  with_processes(chain, () => {
    write_file("w.json", example_wrappers)
    arguments = "{10 * chain.size} -w w.json"
    direct = deadlines(arguments).stdout
    retries = direct.split_text("\n\n").first_where(part => part.starts_with("Retries"))
    var parent = 20
    for index, age in subshell_ages.sorted().reversed() {
      pid = 100 + index
      FakeProcess { ..chain[1], pid, parent, age: 9s + 1s * age, is_fork: true }.install()
      parent = pid
    }

    FakeProcess { ..chain[2], parent }.install()
    expect retries is some(text) and deadlines(arguments).stdout.contains(text)
  })
}

// Returns these wrappers, the last of which retries and has made this arrangement for one signal.
fn retrying_under(wrappers: [Str], response: Response, bit: u64 = term_bit) -> List<FakeProcess> {
  var chain = catching_chain(all_aged(10s, wrappers + ["job"]), job: :no_handler)
  chain[wrappers.size - 1].respond(response, bit)
  chain
}

test "a warning may end the pause of a retry wrapper that outlives it" with scenarios {
  (signal, response, bit) = each(
    ("TERM", Response.catches, term_bit),
    ("TERM", Response.blocks, term_bit),
    ("QUIT", Response.ignores, quit_bit),
  )
  wrappers: List<Text> = ["timeout -s {signal} -k 20 40", "bash retry -n 5 -d 26"]
  result = ask_about(retrying_under(wrappers.map(text => text[..]), response, bit))
  expect retry_rows(result) == [
    "in 26s|possible",
    "in 30s|doubtful: after {signal} from timeout (10)",
    "in 56s|impossible: after KILL from timeout (10)",
    "in 1m 22s|impossible: after KILL from timeout (10)",
  ]
}

test "a TERM that the retry wrapper ignores or has no handler for ends no pause" with scenarios {
  chain = retrying_under(["timeout -k 20 40", "retry -n 5 -d 26"], each(:ignores, :no_handler))
  result = ask_about(chain)
  expect retry_rows(result) == [
    "in 26s|possible",
    "in 52s|impossible: after KILL from timeout (10)",
    "in 1m 18s|impossible: after KILL from timeout (10)",
    "in 1m 44s|impossible: after KILL from timeout (10)",
  ]
}

test "each warning that reaches the retry wrapper may end one pause" with scenarios {
  wrappers = ["timeout -k 30 40", "timeout --foreground 20", "retry -n 5 -d 40"]
  result = ask_about(retrying_under(wrappers, :catches))
  expect retry_rows(result) == [
    "in 10s|doubtful: after TERM from timeout (20)",
    "in 30s|doubtful: after TERM from timeout (20)",
    "in 30s|doubtful: after TERM from timeout (20)",
    "in 1m 10s|impossible: after KILL from timeout (10)",
  ]
}

test "a warning that's passed on may end a pause, though it has no row on the timeline"
    with scenarios {
  // The last timeout passes on a TERM in 10s, and two more in 30s.
  wrappers = [
    "timeout -k 30 40",
    "timeout --foreground 20",
    "timeout --foreground 0",
    "retry -n 6 -d 40",
  ]
  result = ask_about(retrying_under(wrappers, :catches))
  expect retry_rows(result).map(row => row.cut('|').0)
    == ["in 10s", "in 30s", "in 30s", "in 30s", "in 1m 10s"]
  expect verdicts(result) == "doubtful doubtful doubtful doubtful impossible"
}

test "a warning that may be sent late may end a later pause" with scenarios {
  // By its fork the guard warns in 24s, but by its child's start in 29s, after the first pause.
  var chain = no_handler_chain([("guard 34 15", 10s), ("retry -n 4 -d 26", 5s), ("job", 5s)])
  chain[1].respond(:catches)
  result = ask_about(chain, described: guard_in_seconds)
  expect retry_rows(result) == [
    "in 24s|doubtful: after TERM from guard (10)",
    "in 26s|doubtful: after TERM from guard (10)",
    "in 52s|impossible: after KILL from guard (10)",
  ]
}

test "a pause that a warning ends doesn't change the starts if attempts time out" with scenarios {
  commands = ["timeout -k 20 40", "retry -n 4 -d 26", "timeout 12", "job"]
  var chain = catching_chain(all_aged(10s, commands), job: :no_handler)
  chain[1].respond(:catches)
  result = ask_about(chain)
  expect section(result, "Retries") == """
    Retry  Earliest start  If attempts time out  Verdict
    1      in 26s          in 28s                possible
    2      in 30s          in 1m 6s              doubtful: after TERM from timeout (10)
    3      in 56s          in 1m 44s             impossible: after KILL from timeout (10)
    """
}
