// Cleanup periods, and what may cut them. nested_timeouts.tests has those that an early KILL cuts.
import server/scenarios
import ./fake_proc { all_aged, catching_chain, int_bit, no_handler_chain, term_bit }
import ./output { section }
import ./runner { ask_about }
import ./samples { guard_in_seconds }

test "a cleanup period is shown as whole, cut short or lost" with scenarios {
  commands = [
    ("timeout -s KILL 60 x", 0s),
    ("guard 58 2 x", 0s),
    ("guard 50 30 x", 0s),
    ("guard 70 30 x", 0s),
    ("report", 0s),
  ]
  chain = no_handler_chain(commands)
  expect section(ask_about(chain, described: guard_in_seconds), "Cleanup") == """
    After                 Allowed  Outcome
    TERM from guard (30)  30s      cut to 10s by KILL from timeout (10)
    TERM from guard (20)  2s       not cut short
    TERM from guard (40)  30s      lost entirely to KILL from timeout (10)
    """
}

test "a cleanup period is cut by another warning that ends the job" with scenarios {
  // Like a Python program, the job only catches INT.
  (inner, outcome) = each(
    ("timeout -f -s INT -k 80 20 x", "1m 20s   cut to 20s by"),
    ("timeout -f -s INT -k 5 60 x", "5s       lost entirely to"),
  )
  var chain = no_handler_chain([("timeout -f 40 x", 0s), (inner, 0s), ("job", 0s)])
  chain[1].caught = int_bit | term_bit
  chain[2].caught = int_bit
  expect section(ask_about(chain), "Cleanup").ends_with("{outcome} TERM passed on by timeout (20)")
}

test "a warning that cuts a period doesn't hide the forced stop behind it" with scenarios {
  wrappers = ["timeout --foreground -k 30 40", "timeout --foreground -s INT -k 80 20"]
  var chain = catching_chain(all_aged(10s, wrappers + ["job"]), job: :no_handler)
  chain[2].respond(:catches, int_bit)
  result = ask_about(chain)
  expect section(result, "Cleanup") == """
    After                   Allowed  Outcome
    INT from timeout (20)   1m 20s   cut to 20s by TERM passed on by timeout (20); or else cut to 50s by KILL from timeout (10), though the job may outlive that as an orphan
    TERM from timeout (10)  30s      not cut short
    """
}

test "a period isn't shown as whole if it's cut when its warning is never sent" with scenarios {
  // USR1 ends the second timeout before it sends INT, so the last is first warned by the third.
  (third, outcome) = each(
    ("timeout 18", "if a warning is missed, at worst cut to 4s by KILL from timeout (40)"),
    ("timeout 14", "not cut short"),
    ("timeout 22.01", "not cut short"),
  )
  commands = ["timeout -s USR1 13", "timeout -s INT 14", third, "timeout -k 8 22", "job"]
  chain = catching_chain(all_aged(10s, commands))
  result = ask_about(chain)
  expect section(result, "Cleanup").ends_with("by timeout (40)  8s       {outcome}")
}

test "a period that may begin at its own deadline is checked against later stops" with scenarios {
  (outermost, outcome) = each(
    ("timeout -s KILL 33", "if a warning is missed, at worst cut to 3s by KILL from timeout (10)"),
    ("timeout -s KILL 38", "not cut short"),
  )
  wrappers = [
    outermost,
    "timeout --foreground -s USR1 13",
    "timeout --foreground 14",
    "timeout --foreground -k 8 30",
  ]
  chain = catching_chain(all_aged(10s, wrappers + ["job"]))
  result = ask_about(chain)
  expect section(result, "Cleanup").ends_with("8s       {outcome}")
}

test "an unsure KILL from before a period may come within it" with scenarios {
  (outermost, outcome) = each(
    (
      "timeout -k 50 100",
      "if a warning is missed, at worst lost entirely to KILL from timeout (30)",
    ),
    ("timeout -k 50 131", "not cut short"),
  )
  chain = catching_chain(all_aged(10s, [outermost, "timeout 50", "timeout -k 80 50", "job"]))
  result = ask_about(chain)
  expect section(result, "Cleanup").ends_with("50s      {outcome}")
}
