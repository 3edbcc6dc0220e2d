// Made-up processes, and the files that they have in /proc.
import server/scenarios { write_file }

pub data FakeProcess {
  pid: Int,
  parent: Int,
  command: Text,
  age: Duration = 0s,
  state: Text = "S",
  group: Int = 1,
  caught: u64 = 0,
  used: Duration = 0s,
  used_in_sample: Duration = 0s,  // `ask_about` adds this to `used` during its sample of 2s.
  limits: Text = no_limits,  // The soft and the hard processor limit, in seconds.
  is_init: Bool = false,  // It's process 1 of a PID namespace inside the tool's.
  name: Text? = none,  // The kernel's name for it, if that isn't its command's first word.
  is_fork: Bool = false,
  timer_count: Size = 0,
  ignored: u64 = 0,
  blocked: u64 = 0,
  thread_of: Int? = none,  // It's another thread of this process.
}

pub const no_limits = "unlimited unlimited"
pub const uptime = 24h
const timer_entry = "ID: 0\nsignal: 14/0000000000000000\nnotify: signal/pid.10\nClockID: 0\n"

pub fn FakeProcess.install(self) {
  name = @name else @command.cut(' ').0
  started = (uptime - @age) / 10ms
  flags = if @is_fork { 0x40 } else { 0 }
  write_file(
    "/proc/{@pid}/stat",
    "{@pid} ({name}) {@state} {@parent} {@group} 1 0 -1 {flags} 0 0 0 0 {@used / 10ms} 0 9000 0 20 0 1 0 {started} 0\n",
  )
  write_file("/proc/{@pid}/limits", "Max cpu time {@limits} seconds\n")
  write_file("/proc/{@pid}/cmdline", @command.replace(" ", "\0") + "\0")
  write_file("/proc/{@pid}/timers", timer_entry.repeat(@timer_count))
  inner_pid = if @is_init { "\t1" } else { "" }
  process = @thread_of else @pid
  status = "Tgid:\t{process}\nNSpid:\t{@pid}{inner_pid}\nSigBlk:\t{@blocked.hex(16)}\nSigIgn:\t{@ignored.hex(16)}\nSigCgt:\t{@caught.hex(16)}\n"
  write_file("/proc/{@pid}/status", status)
  write_file("/proc/{process}/task/{@pid}/status", status)
}

// In the masks of a FakeProcess, bit n - 1 stands for signal n.
pub const int_bit: u64 = 1 << 1
pub const quit_bit: u64 = 1 << 2
pub const term_bit: u64 = 1 << 14
pub const xcpu_bit: u64 = 1 << 23

pub type Response = catches | blocks | ignores | no_handler

// It makes this arrangement for one signal, and none for the others.
pub fn FakeProcess.respond(edit self, response: Response, bit: u64 = term_bit) {
  @caught = if response == :catches { bit } else { 0 }
  @blocked = if response == :blocks { bit } else { 0 }
  @ignored = if response == :ignores { bit } else { 0 }
}

// Returns processes 10, 20, 30 and so on, with these commands and ages. Each is the child of the
// one before, and they're all in one process group.
pub fn no_handler_chain(commands: [(Str, Duration)]) -> List<FakeProcess> {
  var processes = List<FakeProcess>()
  for index, (command, age) in commands {
    processes.push(FakeProcess { pid: 10 * (index + 1), parent: max(10 * index, 1), command, age })
  }

  processes
}

// As above, but all except `retry` catch INT and TERM, and each has the group that it really would.
// If `job` is given, that's what the last process does about TERM, and it has no other handler.
pub fn catching_chain(commands: [(Str, Duration)], job: Response? = none) -> List<FakeProcess> {
  var chain = no_handler_chain(commands), group = 1
  for edit process in chain {
    if process.command.starts_with("timeout") and not process.command.contains("--foreground") {
      group = process.pid
    }

    process.group = group
    if not process.command.starts_with("retry") { process.caught = term_bit | int_bit }
  }

  if job is some(response) { chain[chain.size - 1].respond(response) }
  chain
}

pub fn all_aged(age: Duration, commands: [Str]) -> List<(Str, Duration)> {
  commands.map(command => (command, age))
}
