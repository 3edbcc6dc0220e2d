// These tests run the real main on a simulated machine, with a made-up /proc.
import tasks
import unix
import server/scenarios { CommandResult, run_command, write_file }

data FakeProcess { pid: Int, parent: Int, command: Text, age: Duration = 0s }

// Returns the made-up machine's time since boot. The tests begin once it has been up for a day.
fn uptime() -> Duration { 1us * (unix.Process.read_clock(:since_boot) / 1000) }

fn FakeProcess.install(self) {
  name = @command.cut(' ').0
  started = (uptime() - @age) / 10ms
  write_file(
    "/proc/{@pid}/stat",
    "{@pid} ({name}) S {@parent} 1 1 0 -1 0 0 0 0 0 0 0 0 0 20 0 1 0 {started} 0\n",
  )
  write_file("/proc/{@pid}/cmdline", @command.replace(" ", "\0") + "\0")
}

fn with_processes(processes: [FakeProcess], scene: fn()) {
  scenarios.run(main, autostart: false, () => {
    _ = tasks.sleep(24h)
    FakeProcess { pid: 1, parent: 0, command: "init", age: 24h }.install()
    for process in processes { process.install() }
    scene()
  })
}

// Returns processes 10, 20, 30 and so on, each the child of the one before.
fn nested(commands: [(Str, Duration)]) -> List<FakeProcess> {
  var processes = List<FakeProcess>()
  for index, (command, age) in commands {
    processes.push(FakeProcess { pid: 10 * (index + 1), parent: max(10 * index, 1), command, age })
  }

  processes
}

// Returns the section of a report whose title begins with `title`, without that line.
fn section(result: CommandResult, title: Str) -> Text {
  found =
    result.stdout.split_text("\n\n").first_where(part => part.starts_with(title)) else return ""
  found.lines()[1..].map(line => line.trim()).join("\n")
}

test "each ancestor is read by its description" with scenarios {
  chain =
    nested([("timeout -k 30 10m x", 90s), ("/bin/sh ./guard --hard 80 x", 5s), ("report", 5s)])
  with_processes(chain, () => {
    write_file("w.json", `[{"program": "guard", "options": {"--hard": "kill_at"}}]`)
    result = run_command("30 -w w.json")
    expect result.exit_code == 0
    expect section(result, "Processes") == """
      PID  Program  Age     Read as
      1    init     1d      -
      10   timeout  1m 30s  TERM at 10m, KILL 30s after a warning
      20   guard    5s      KILL at 1m 20s
      30   report   5s      -
      """
  })
}

test "a report that may be missing a deadline says so" with scenarios {
  chain = nested([("hidden", 9s), ("timeout --new\u{1b} 60 x", 5s), ("report", 5s)])
  with_processes(chain[1..], () => {
    result = run_command("30")
    expect result.exit_code == 1
    expect section(result, "Incomplete") == """
      process 10 and those above it are hidden
      timeout (20) is left out: its option --new\u{fffd} isn't described
      """
  })
}

test "a bad file of descriptions gets no report" with scenarios {
  with_processes([], () => {
    expect run_command("1 -w w.json")
      == CommandResult { exit_code: 2, stderr: "deadlines: w.json: no such file or folder\n" }
    write_file("w.json", `[{"program": "guard", "operands": ["flag"]}]`)
    expect run_command("1 -w w.json") == CommandResult {
      exit_code: 2,
      stderr: "deadlines: w.json: guard: an operand can't be a flag\n",
    }
  })
}

test "a process that can't be read gets no report" with scenarios {
  with_processes([], () => {
    expect run_command("7") == CommandResult {
      exit_code: 2,
      stderr: "deadlines: process 7 isn't running, or is hidden from this user\n",
    }

    write_file("/proc/7/stat", "7 (cut")
    expect run_command("7") == CommandResult {
      exit_code: 2,
      stderr: "deadlines: /proc/7/stat isn't in the form that Linux writes\n",
    }

    expect run_command("0").exit_code == 2
  })
}
