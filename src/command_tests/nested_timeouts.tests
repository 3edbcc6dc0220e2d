// Warnings that one wrapper passes on to the next, and the KILLs that they bring on.
import server/scenarios
import ./fake_proc { all_aged, catching_chain }
import ./output { really_left, section }
import ./runner { ask_about }
import ./samples { guard_with }

test "a timeout that has passed on a warning sends KILL at its own deadline" with scenarios {
  inner = each("timeout -k 80 60", "timeout -k 80 -s KILL 60")
  chain = catching_chain(all_aged(10s, ["timeout 40", inner, "job"]))
  result = ask_about(chain)
  expect really_left(result).ends_with("left:  50s, until KILL from timeout (20)")
  expect section(result, "Timeline") == """
    When    Kind         Basis  What                            Effect
    in 30s  warning      fixed  TERM from timeout (10)          misses the job
    in 30s  warning      fixed  TERM passed on by timeout (20)  the job catches it
    in 50s  forced stop  fixed  KILL from timeout (20)          ends the job
    """
  expect section(result, "Cleanup") == """
    After                           Allowed  Outcome
    TERM passed on by timeout (20)  1m 20s   cut to 20s by KILL from timeout (20)
    """
}

test "an inner deadline's KILL also cuts a cleanup period that has begun" with scenarios {
  chain = catching_chain(all_aged(45s, ["timeout 40", "timeout -k 80 60", "job"]))
  result = ask_about(chain)
  expect section(result, "Job").ends_with("left:  15s, until KILL from timeout (20)")
  expect section(result, "Cleanup").ends_with("1m 20s   cut to 20s by KILL from timeout (20)")
}

test "equal timeouts leave no time to clean up" with scenarios {
  commands = ["timeout 50", each("timeout -k 80 50", "timeout -k 80 -s KILL 50"), "job"]
  chain = catching_chain(all_aged(10s, commands))
  result = ask_about(chain)
  expect section(result, "Job") == """
    First to strike:   TERM from timeout (10), in 40s
    Time really left:  40s, until KILL from timeout (20)
    """
  expect section(result, "Cleanup") == """
    After                           Allowed  Outcome
    TERM passed on by timeout (20)  1m 20s   lost entirely to KILL from timeout (20)
    """
}

test "an early KILL cuts the outer cleanup period too" with scenarios {
  commands = ["timeout -k 100 40", "timeout --foreground -k 80 60", "job"]
  chain = catching_chain(all_aged(10s, commands))
  result = ask_about(chain)
  expect really_left(result).ends_with("left:  50s, until KILL from timeout (20)")
  expect section(result, "Cleanup") == """
    After                           Allowed  Outcome
    TERM from timeout (10)          1m 40s   cut to 20s by KILL from timeout (20)
    TERM passed on by timeout (20)  1m 20s   cut to 20s by KILL from timeout (20)
    """
}

test "a period is whole if the inner deadline isn't inside it" with scenarios {
  (outer, inner, left) = each(
    ("timeout 40", "timeout -k 20 100", "50s"),
    ("timeout 40", "timeout -k 20 60", "50s"),
    ("timeout 60", "timeout -k 80 40", "1m 50s"),
    ("timeout 50.01", "timeout -k 80 50", "2m"),
  )
  chain = catching_chain(all_aged(10s, [outer, inner, "job"]))
  result = ask_about(chain)
  expect really_left(result).ends_with("left:  {left}, until KILL from timeout (20)")
  expect section(result, "Cleanup").ends_with("not cut short")
}

test "nested timeouts with no -k have no forced stop" with scenarios {
  chain = catching_chain(all_aged(10s, ["timeout 40", "timeout 60", "job"]))
  result = ask_about(chain)
  expect not result.stdout.contains("KILL")
}

test "a timeout also passes on the signal that it was told to send" with scenarios {
  chain = catching_chain(all_aged(10s, ["timeout -s WINCH 40", "timeout -s WINCH -k 80 60", "job"]))
  result = ask_about(chain)
  expect section(result, "Job").ends_with("left:  50s, until KILL from timeout (20)")
  expect section(result, "Cleanup")
    .ends_with("WINCH passed on by timeout (20)  1m 20s   cut to 20s by KILL from timeout (20)")
}

test "a timeout isn't warned by one that has already sent that signal to its group" with scenarios {
  commands = [("timeout 20", 12s), ("timeout 5", 12s), ("timeout -k 3 35", 12s), ("job", 2s)]
  chain = catching_chain(commands)
  result = ask_about(chain)
  expect really_left(result).ends_with("left:  36s, until KILL from timeout (30)")
}

test "a timeout that was too late for one warning gets the next that's passed on" with scenarios {
  (outermost, middle) =
    each(("timeout -s INT 20", "timeout 100"), ("timeout 20", "timeout --foreground 100"))
  commands = [
    (outermost, 12s),
    ("timeout --foreground 5", 12s),
    (middle, 12s),
    ("timeout -k 3 35", 12s),
    ("job", 2s),
  ]
  chain = catching_chain(commands)
  result = ask_about(chain)
  expect really_left(result).ends_with("left:  11s, until KILL from timeout (40)")
}

test "a timeout that may have just missed one TERM may pass on the next" with scenarios {
  (first, left) = each(("timeout --foreground 2", "1s"), ("timeout --foreground 2.01", "2s"))
  commands = [
    ("timeout 4", 3s),
    (first, 3s),
    ("timeout 3", 3s),
    ("timeout -s INT -k 1 1", 1s),
    ("job", 0s),
  ]
  chain = catching_chain(commands)
  result = ask_about(chain)
  expect really_left(result).ends_with("left:  {left}, until KILL from timeout (40)")
}

test "a warning that may be sent late is followed, though another seems to come with it"
    with scenarios {
  commands = [
    ("timeout 2", 5s),
    ("guard 4 0", 5s),
    ("timeout 100", 3s),
    ("timeout -k 1 -s INT 2", 1s),
    ("job", 0s),
  ]
  described = guard_with(`"acts_as_gnu_timeout": true, "zero_disables": true, "reach": "own_group"`)
  chain = catching_chain(commands)
  result = ask_about(chain, described: described)
  expect really_left(result).ends_with("left:  1s, until KILL from timeout (40)")
}

fn guard_json(signal: Str, more_fields: Str = "") -> Text {
  defaults = "\{\"timeout\": \"60\", \"kill_after\": \"80\", \"signal\": \"{signal}\"}"
  "[\{\"program\": \"guard\", \"defaults\": {defaults}, \"passes_on_warnings\": true{more_fields}}]"
}

test "a described wrapper that has passed on a warning keeps its own deadline" with scenarios {
  chain = catching_chain(all_aged(10s, ["timeout 40", "guard", "job"]))
  result = ask_about(chain, described: guard_json("TERM"))
  expect section(result, "Timeline") == """
    When       Kind         Basis  What                          Effect
    in 30s     warning      fixed  TERM from timeout (10)        the job catches it
    in 30s     warning      fixed  TERM passed on by guard (20)  the job catches it
    in 50s     warning      fixed  TERM from guard (20)          the job catches it
    in 1m 50s  forced stop  fixed  KILL from guard (20)          ends the job
    """
  expect section(result, "Cleanup").ends_with("1m 20s   not cut short")
}

test "a described wrapper's own KILL cuts the period that a warning began" with scenarios {
  chain = catching_chain(all_aged(10s, ["timeout 40", "guard", "job"]))
  result = ask_about(chain, described: guard_json("KILL"))
  expect really_left(result).ends_with("left:  50s, until KILL from guard (20)")
  expect section(result, "Cleanup").ends_with("1m 20s   cut to 20s by KILL from guard (20)")
}

test "a wrapper can be described as acting as GNU timeout does" with scenarios {
  described = guard_json("TERM", `, "acts_as_gnu_timeout": true`)
  chain = catching_chain(all_aged(10s, ["timeout 40", "guard", "job"]))
  result = ask_about(chain, described: described)
  expect really_left(result).ends_with("left:  50s, until KILL from guard (20)")
  expect section(result, "Cleanup").ends_with("1m 20s   cut to 20s by KILL from guard (20)")
}

test "a report is incomplete if ALRM may bring on a timeout's KILL" with scenarios {
  inner = each("timeout -k 80 60", "timeout -k 80 20", "timeout -s KILL 60")
  chain = catching_chain(all_aged(10s, ["timeout -s ALRM 40", inner, "job"]))
  result = ask_about(chain)
  expect result.exit_code == 1
  expect section(result, "Incomplete")
    == "timeout (20) takes ALRM from timeout (10) for its own timer, and may send KILL sooner"
}

test "ALRM leaves a report complete if it brings on no KILL" with scenarios {
  (middle, inner) = each(("sh", "timeout -k 80 60"), ("timeout 60", "sh"))
  chain = catching_chain(all_aged(10s, ["timeout -s ALRM 40", middle, inner, "job"]))
  result = ask_about(chain)
  expect result.exit_code == 0
}

test "ALRM can bring on the KILL of a timeout further in" with scenarios {
  commands = ["timeout -s ALRM 40", "timeout 100", "timeout -k 80 60", "job"]
  chain = catching_chain(all_aged(10s, commands))
  result = ask_about(chain)
  expect result.exit_code == 1
}

test "an ALRM that was sent during the setup leaves a report complete" with scenarios {
  chain = catching_chain([("timeout -s ALRM 5", 12s), ("timeout -k 3 35", 12s), ("job", 2s)])
  result = ask_about(chain)
  expect result.exit_code == 0
}
