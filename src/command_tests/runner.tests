// Runs the real main on a simulated machine, with a made-up /proc.
import tasks
import unix
import server/scenarios { CommandResult, run_command, write_file }
import ../main
import ./fake_proc { FakeProcess, no_limits, uptime }

// This describes `retry [-n ATTEMPTS] [-d SECONDS]`.
pub const example_wrappers: Str = embed "../../examples/wrappers.json"

// Runs the tool with these options on the last of these processes. It's given the description of
// the example `retry`, and then those in `described`. Most tests need nothing else from this file.
pub fn ask_about(chain: [FakeProcess], options: Str = "", described: Str = "[]") -> CommandResult {
  var result = CommandResult {}
  with_processes(chain, () => {
    write_file("example.json", example_wrappers)
    write_file("more.json", described)
    arguments = "{chain[chain.size - 1].pid} -w example.json -w more.json {options}"
    result = if chain.all(process => process.limits == no_limits) {
      deadlines(arguments)
    } else {
      worked = chain.map(each => FakeProcess { ..each, used: each.used + each.used_in_sample })
      sample_while(worked, arguments)
    }
  })

  result
}

// Runs `scene` on a machine that has these processes, under a process 1.
pub fn with_processes(processes: [FakeProcess], scene: fn()) {
  scenarios.run(main.main, autostart: false, () => {
    FakeProcess { pid: 1, parent: 0, command: "init", age: 24h }.install()
    for process in processes { process.install() }
    scene()
  })
}

// Runs the tool in a scene. Simulated file calls take time, so this pins the clock, to keep the
// reports exact.
pub fn deadlines(arguments: Str) -> CommandResult {
  unix.Process.read_clock.answer_next(uptime.micros() * 1000)
  run_command(arguments)
}

// Runs the tool with a sample of 2s, and changes these processes halfway through it.
pub fn sample_while(changed: [FakeProcess], arguments: Str) -> CommandResult {
  unix.Process.read_clock.answer_next((uptime - 2s).micros() * 1000)
  (result, _) = tasks.all(
    () => deadlines("{arguments} --sample 2s"),
    () => {
      _ = tasks.sleep(1s)
      for process in changed { process.install() }
    },
  )
  result
}
