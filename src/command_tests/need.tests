// The answer to `--need`.
import server/scenarios
import ./fake_proc { Response, all_aged, catching_chain }
import ./output { answer }
import ./runner { ask_about }
import ./samples { busy_job, one_timeout, retried_timeouts, warned_timeout }

test "the work fits if it ends by the first signal" with scenarios {
  (need, shown) = each(("50s", "50s"), ("0", "0s"))
  result = ask_about(one_timeout(), "--need {need}")
  expect answer(result) == ("Need {shown}:  yes", 0)
}

test "the work doesn't fit after a signal that ends the job, and is doubtful after any other"
    with scenarios {
  response = each(Response.all)
  word = if response == :no_handler { "no" } else { "doubtful" }
  result = ask_about(one_timeout(response), "--need 50.2s")
  expect answer(result) == ("Need 50.2s:  {word}, because of TERM from timeout (10)", 4)
}

test "a need's answer names the end of the time left if it's no, and else the first signal"
    with scenarios {
  (need, text) = each(
    ("5m", "no, because of KILL from timeout (10)"),
    ("45s", "doubtful, because of TERM from timeout (30)"),
  )
  result = ask_about(retried_timeouts(), "--need {need}")
  expect answer(result) == ("Need {need}:  {text}", 4)
}

test "a warning that's past or a KILL that's overdue is before any need's end" with scenarios {
  (age, text) = each((61s, "doubtful, because of TERM"), (71s, "no, because of KILL"))
  chain = catching_chain(all_aged(age, ["timeout -k 10 60", "job"]))
  result = ask_about(chain, "--need 0")
  expect answer(result) == ("Need 0s:  {text} from timeout (10)", 4)
}

test "an estimate gives neither yes nor no, and doesn't hide a fixed deadline" with scenarios {
  (need, expected) = each(
    ("20s", ("Need 20s:  probably, at the measured rate", 0)),
    ("100s", ("Need 1m 40s:  doubtful, because of XCPU at the processor limit of job (30)", 4)),
    ("1h", ("Need 1h:  no, because of TERM from timeout (20)", 4)),
  )
  result = ask_about(busy_job("timeout 1h", "20 30", percent: 50), "--need {need}")
  expect answer(result) == expected
}

test "an idle ancestor's processor limit turns a need's yes into probably" with scenarios {
  var chain = catching_chain(all_aged(10s, ["sh", "timeout 60", "job"]))
  chain[0].limits = "20 30"
  expect answer(ask_about(chain, "--need 5s")) == ("Need 5s:  probably, at the measured rate", 0)
}

test "an incomplete report says no or doubtful, and keeps its exit code" with scenarios {
  (need, text) = each(
    ("5s", "doubtful, since the report is incomplete"),
    ("1m40s", "doubtful, since the report is incomplete"),
    ("3m", "no, because of KILL from timeout (10)"),
  )
  result = ask_about(warned_timeout(), "--need {need}")
  expect answer(result).0.ends_with(":  {text}") and result.exit_code == 1
}

test "the need adds a line to the summary and a section after it, and changes nothing else"
    with scenarios {
  result = ask_about(retried_timeouts(), "--need 5m")
  added = """
      Need 5m:  no, because of KILL from timeout (10)

    For a rerun
      Process       Setting  Present  New   Why
      timeout (10)  timeout  60s      341s  for cleanup
      timeout (30)  timeout  50s      310s  for the work

    Timeline
    """
  expect result.stdout == ask_about(retried_timeouts()).stdout.replace("\nTimeline", added)
}
