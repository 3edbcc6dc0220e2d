// Described scripts that signal from a subshell, or whose warnings are overdue.
import server/scenarios
import ./fake_proc { FakeProcess, all_aged, catching_chain, int_bit, term_bit }
import ./output { just, really_left, section }
import ./runner { ask_about }
import ./samples { guard_sending, piped_guard, watchdogs }

test "a watchdog may signal the job from a subshell" with scenarios {
  (reach, group) = each(("child", 1), ("child_group", 30))
  var chain = piped_guard(["job"])
  chain[2].group = group
  described = guard_sending("TERM", reach)
  expect ask_about(chain, "--brief", described) == just("19 until TERM from guard (10)")
  expect ask_about(chain, "--need 1m", described).exit_code == 4
  expect section(ask_about(chain, described: described), "Timeline").lines()[1..]
    == ["in 19.5s  warning  fixed  TERM from guard (10)  ends the job"]
}

test "a watchdog's signal may end its own subshell, if the job would survive it" with scenarios {
  var chain = piped_guard(["job"])
  chain[1].respond(:no_handler)
  chain[2].respond(:ignores)
  expect really_left(ask_about(chain, described: guard_sending("TERM", "child")))
    .ends_with("19.5s, until TERM from guard (10), which ends guard (20) but misses the job")
}

test "a watchdog's warning is overdue if its time has gone by and it would end the job"
    with scenarios {
  chain = catching_chain(all_aged(30s, ["guard 20", "job"]), job: :no_handler)
  result = ask_about(chain, "--need 1s", watchdogs)
  expect section(result, "Job") == """
    First to strike:   TERM from guard (10), 10s ago
    Time really left:  none, since TERM from guard (10) is overdue
    Need 1s:  no, because of TERM from guard (10)
    """
  expect section(result, "Timeline").ends_with("TERM from guard (10)  overdue")
  expect result.exit_code == 4
  expect ask_about(chain, "--brief", watchdogs) == just("0 until TERM from guard (10)")
}

test "a watchdog's warning is overdue if a timeout would pass it on to the job" with scenarios {
  var chain = catching_chain(all_aged(30s, ["narrow 20", "timeout 100", "job"]), job: :no_handler)
  expect ask_about(chain, "--brief", watchdogs).stdout == "0 until TERM passed on by timeout (20)\n"

  // Once the timeout has passed it on, it ignores TERM.
  chain[1] = FakeProcess { ..chain[1], caught: int_bit, ignored: term_bit }
  expect ask_about(chain, "--brief", watchdogs).stdout == "70 until TERM from timeout (20)\n"
}

test "a warning is past if the job would survive it or began after it, or if it's GNU timeout's"
    with scenarios {
  var younger = catching_chain(all_aged(30s, ["guard 20", "sh", "job"]), job: :no_handler)
  younger[2].age = 5s
  chain = each(
    catching_chain(all_aged(30s, ["guard 20", "job"]), job: :ignores),
    catching_chain(all_aged(30s, ["guard 20", "job"]), job: :catches),
    catching_chain(all_aged(30s, ["narrow 20", "retry -n 1", "job"]), job: :no_handler),
    younger,
    catching_chain(all_aged(30s, ["timeout 20", "job"]), job: :no_handler),
    catching_chain(all_aged(30s, ["gnu 20", "job"]), job: :no_handler),
  )
  expect section(ask_about(chain, described: watchdogs), "Timeline").ends_with(" (10)  past")
  expect ask_about(chain, "--brief", watchdogs).stdout == "inf\n"
}

test "a watchdog that made its child after its time had gone by may have set its timer then"
    with scenarios {
  var chain = catching_chain(all_aged(30s, ["guard 20", "job"]), job: :no_handler)
  chain[1].age = 5s
  expect ask_about(chain, "--brief", watchdogs).stdout == "0 until TERM from guard (10)\n"
}
