// Reading the job and its ancestors, and telling which of them are wrappers.
import server/scenarios
import ./fake_proc { FakeProcess, all_aged, catching_chain, no_handler_chain, term_bit }
import ./output { section }
import ./runner { ask_about, deadlines, with_processes }
import ./samples { guard_in_seconds, plain_guard }

test "each ancestor is read by its description" with scenarios {
  commands = [("timeout -k 30 10m x", 90s), ("/bin/sh ./guard --hard 80 x", 5s), ("report", 5s)]
  chain = no_handler_chain(commands)
  described = `[{"program": "guard", "options": {"--hard": "kill_at"}}]`
  result = ask_about(chain, described: described)
  expect result.exit_code == 0
  expect section(result, "Processes") == """
    PID  Program  Age     Read as
    1    init     1d      -
    10   timeout  1m 30s  TERM at 10m, KILL 30s after a warning
    20   guard    5s      KILL at 1m 20s
    30   report   5s      -
    """
}

test "a wrapper is found behind any program that its #! line names" with scenarios {
  // The first is how GNU timeout runs where coreutils is built as one program.
  (command, name) = each(
    ("/usr/bin/coreutils --coreutils-prog-shebang=timeout /usr/bin/timeout -k 10 60 x", "timeout"),
    ("/usr/bin/awk -f ./guard 60 10 x", "guard"),
    ("/usr/bin/perl -I/opt/guard /opt/guard/bin/guard 60 10 x", "guard"),
  )
  var chain = no_handler_chain([(command, 0s), ("job", 0s)])
  chain[0].name = name
  expect section(ask_about(chain, described: guard_in_seconds), "Timeline")
    .contains("in 1m 10s  forced stop")
}

test "a report that may be missing a deadline says so" with scenarios {
  chain = no_handler_chain([("hidden", 9s), ("timeout --new\u{1b} 60 x", 5s), ("report", 5s)])
  result = ask_about(chain[1..])
  expect result.exit_code == 1
  expect section(result, "Incomplete") == """
    process 10 and those above it are hidden
    timeout (20) is left out: its option --new\u{fffd} isn't described
    """
}

test "a wrapper with a value that can't be read is left out, and the value is shown"
    with scenarios {
  chain = catching_chain(all_aged(10s, ["guard soon", "job"]), job: :no_handler)
  result = ask_about(chain, described: plain_guard)
  expect result.exit_code == 1
  expect section(result, "Incomplete") == `guard (10) is left out: its timeout can't be "soon"`
  expect section(result, "Processes").lines().has("10   guard    10s  unreadable")
}

test "a report is incomplete if a wrapper has been given another title" with scenarios {
  var chain = no_handler_chain([("nightly -s KILL 60 x", 0s), ("job", 0s)])
  chain[0].name = "timeout"
  result = ask_about(chain)
  expect result.exit_code == 1
  expect section(result, "Incomplete")
    == "timeout (10) is left out: its command line has been given another name"
}

test "a wrapper that's given in place of the job is pointed out" with scenarios {
  chain = no_handler_chain([(each("timeout 60 x", "retry -n 3 -d 10 x"), 5s)])
  result = ask_about(chain)
  expect result.exit_code == 1
  expect section(result, "Incomplete")
    .ends_with("(10) is itself a wrapper: give the ID of the process that it runs")
}

test "doubts about a deadline are noted" with scenarios {
  var chain = no_handler_chain([("timeout 10m x", 90s), ("report", 30s)])
  chain[0] = FakeProcess { ..chain[0], state: "T", parent: 0, is_init: true }
  expect section(ask_about(chain), "Notes") == """
    timeout (10) is suspended, and sends nothing until it's resumed.
    timeout (10) is 1m older than its child. If it set its timer that late, its deadlines are that much later.
    timeout (10) has no parent in this PID namespace, so any wrappers outside it can't be seen.
    """
}

test "a thread's ID doesn't restart a timeout's clock" with scenarios {
  chain = no_handler_chain([("timeout -s KILL 60 x", 50s), ("report", 50s)])
  with_processes(chain + [FakeProcess { ..chain[1], pid: 21, thread_of: 20, age: 5s }], () => {
    expect section(deadlines("21"), "Job report (20)")
      .ends_with("left:  10s, until KILL from timeout (10)")
  })
}

test "a signal that only the main thread blocks still ends the job" with scenarios {
  var chain = no_handler_chain([("timeout 60 x", 50s), ("report", 50s)])
  chain.push(FakeProcess { ..chain[1], pid: 21, thread_of: 20 })
  chain[1].blocked = term_bit
  with_processes(chain, () => {
    expect section(deadlines("20"), "Job")
      .ends_with("left:  10s, until TERM from timeout (10), which the job doesn't handle")
  })
}

data FakeThread { age: u8, blocks_term: Bool }
type FakeThreads = List<FakeThread> where it.size <= 20

test "a process gets one report, whichever of its threads is named" (
  first: FakeThread,
  others: FakeThreads,
  named: u8,
) with scenarios {
  chain = no_handler_chain([("timeout -k 30 10m x", 5m), ("report", 5m)])
  threads = [FakeThread { ..first, age: 255 }] + others
  with_processes(chain, () => {
    // The kernel gives a signal to any thread that doesn't block it.
    is_blocked = threads.all(thread => thread.blocks_term)
    job = FakeProcess { ..chain[1], age: 255s, blocked: if is_blocked { term_bit } else { 0 } }
    job.install()
    alone = deadlines("20")
    expect alone.stdout.contains("the job blocks it") == is_blocked

    for index, thread in threads {
      blocked = if thread.blocks_term { term_bit } else { 0 }
      FakeProcess { ..job, pid: 20 + index, thread_of: 20, age: 1s * thread.age, blocked }.install()
    }

    expect deadlines("{20 + Int(named) % threads.size}") == alone
  })
}
