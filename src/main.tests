// These tests run the real main on a simulated machine, with a made-up /proc.
import tasks
import unix
import server/scenarios { CommandResult, run_command, write_file }

data FakeProcess { pid: Int, parent: Int, command: Text, age: Duration = 0s }

// Returns the made-up machine's time since boot. The tests begin once it has been up for a day.
fn uptime() -> Duration { 1us * (unix.Process.read_clock(:since_boot) / 1000) }

fn FakeProcess.install(self) {
  name = @command.cut(' ').0
  started = (uptime() - @age) / 10ms
  write_file(
    "/proc/{@pid}/stat",
    "{@pid} ({name}) S {@parent} 1 1 0 -1 0 0 0 0 0 0 0 0 0 20 0 1 0 {started} 0\n",
  )
  write_file("/proc/{@pid}/cmdline", @command.replace(" ", "\0") + "\0")
}

fn with_processes(processes: [FakeProcess], scene: fn()) {
  scenarios.run(main, autostart: false, () => {
    _ = tasks.sleep(24h)
    FakeProcess { pid: 1, parent: 0, command: "init", age: 24h }.install()
    for process in processes { process.install() }
    scene()
  })
}

test "the chain runs from the outermost ancestor to the job" with scenarios {
  shell = FakeProcess { pid: 20, parent: 1, command: "sh", age: 90s }
  job = FakeProcess { pid: 30, parent: 20, command: "report", age: 5s }
  with_processes([shell, job], () => {
    expect run_command("30") == CommandResult {
      stdout: """
        Processes, from the outermost to the job
          PID  Program  Age
          1    init     1d
          20   sh       1m 30s
          30   report   5s

        """,
    }
  })
}

test "a process that can't be read gets no report" with scenarios {
  with_processes([], () => {
    expect run_command("7") == CommandResult {
      exit_code: 2,
      stderr: "deadlines: process 7 isn't running, or is hidden from this user\n",
    }

    write_file("/proc/7/stat", "7 (cut")
    expect run_command("7") == CommandResult {
      exit_code: 2,
      stderr: "deadlines: /proc/7/stat isn't in the form that Linux writes\n",
    }

    expect run_command("0").exit_code == 2
  })
}
