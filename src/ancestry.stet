// Reads the job and its ancestors from /proc. Nothing else in the program looks at the machine.
import io
import tasks
import unix
import ./proc_files { Pid, Stat }
import ./processor { Rate, Usage }
import ./signals { Handling }

// One process, as it was when it was read.
pub data Reading {
  pid: Pid,
  stat: Stat,
  arguments: List<Text>,
  handling: Handling = Handling {},
  usage: Usage = Usage {},
  is_init: Bool = false,  // It's process 1 of its PID namespace, and so adopts the orphans there.
  timer_count: Size = 0,  // Its POSIX timers, including any that have gone off.
}

// The outermost ancestor comes first, and the job last.
pub type Chain = List<Reading> where it.size > 0

pub data Ancestry {
  chain: Chain,
  now: Duration,               // The time since boot, on the clock that start times use.
  hidden_parent: Pid? = none,  // An ancestor above the chain that this user can't see.
}

pub type ReadError = not_running(Pid) | malformed(Pid, Text) | no_rate(Pid)

ReadError is Shown {
  fn text(self) -> Text {
    match self {
      :not_running(pid) => "process {pid} isn't running, or is hidden from this user"
      :malformed(pid, file) => "/proc/{pid}/{file} isn't in the form that Linux writes"
      :no_rate(pid) => "process {pid}'s rate of use couldn't be measured; try a longer --sample"
    }
  }
}

// If any process has a processor limit, this reads the chain twice, `sample` apart, for the rates.
pub fn read(given: Pid, sample: Duration) -> Ancestry {
  // A job that has used any time and has a hard limit gets a rate, however idle it is now.
  claim if succeeds
      and result.job().usage.limits.hard is not none
      and result.job().usage.used > 0s {
    result.job().usage.is_running_out()
  }

  // /proc also answers for a thread's ID, with that thread's own start.
  status = read_file(given, "status") else []
  job = proc_files.parse_process_id(status) else given
  before = snapshot(job)
  if not before.chain.any(process => process.usage.limits.is_limited()) { return before }

  _ = tasks.sleep(sample)
  var after = snapshot(job)
  if not after.job().is_same_process(before.job()) { fail ReadError.not_running(job) }

  over = after.now - before.now
  for edit process in after.chain {
    earlier = before.chain.first_where(each => each.is_same_process(process)) else continue
    used = process.stat.used - earlier.stat.used
    if used < 0s or over <= 0s { fail ReadError.no_rate(process.pid) }
    process.usage.rate = Rate { used, over }
  }

  // A job that asks about itself is idle while it waits for the answer.
  edit reading = after.chain[after.chain.size - 1]
  if reading.usage.rate?.used == 0s and reading.usage.used > 0s {
    age = after.now - reading.stat.started
    if age <= 0s { fail ReadError.no_rate(job) }
    reading.usage.rate = Rate { used: reading.usage.used, over: age, is_average: true }
  }

  after
}

fn Ancestry.job(self) -> read Reading { @chain[@chain.size - 1] }

// An ID alone isn't enough, since it can be used again.
fn Reading.is_same_process(self, other: Reading) -> Bool {
  @pid == other.pid and @stat.started == other.stat.started
}

fn snapshot(job: Pid) -> Ancestry {
  // A walk only has to be repeated when an ancestor has exited, and they can't do so forever.
  loop {
    if walk(job) is some(ancestry) { return ancestry }
  }
}

// Returns none if an ancestor exited during the walk.
fn walk(job: Pid) -> Ancestry? {
  var child = read_process(job) else fail ReadError.not_running(job)
  var below = List<Reading>(), hidden_parent: Pid? = none
  while child.stat.parent is some(pid) {
    parent = read_process(pid)

    // If the child still has this parent afterward, the ID can't have gone to another process.
    again = try read_stat(child.pid)
    if again.started != child.stat.started or again.parent != pid { return none }

    if parent is some(found) {
      below.push(replace(edit child, found))
    } else {
      hidden_parent = pid
      break
    }
  }

  Ancestry { chain: [child] + below.reversed(), now: since_boot(), hidden_parent }
}

// Returns none if the process has exited or is hidden.
fn read_process(pid: Pid) -> Reading? {
  stat = try read_stat(pid)
  if stat.has_exited { return none }

  status = try read_file(pid, "status")
  handling = proc_files.parse_handling(status) else fail ReadError.malformed(pid, "status")
  Reading {
    pid,
    stat,
    arguments: proc_files.parse_arguments(try read_file(pid, "cmdline")),
    handling: Handling { ..handling, blocked: try blocked_by_all(pid, handling.blocked) },
    usage: Usage {
      limits: try parse_file(pid, "limits", proc_files.parse_limits),
      used: stat.used,
    },
    is_init: (proc_files.parse_own_pid(status) else pid) == 1,
    // Some kernels are built without this file.
    timer_count: read_file(pid, "timers").map(timers => proc_files.count_timers(timers)) else 0,
  }
}

// Each thread has its own mask, and a signal goes to any thread that doesn't block it.
fn blocked_by_all(pid: Pid, by_main_thread: u64) -> u64? {
  if by_main_thread == 0 { return 0 }

  var blocked = by_main_thread
  for thread in try unless_gone("/proc/{pid}/task", path => io.list_names(path)) {
    status = unless_gone("/proc/{pid}/task/{thread}/status", path => io.read(path)) else continue
    handling =
      proc_files.parse_handling(status) else fail ReadError.malformed(pid, "task/{thread}/status")
    blocked &= handling.blocked
  }

  blocked
}

fn read_stat(pid: Pid) -> Stat? { parse_file(pid, "stat", proc_files.parse_stat) }

fn parse_file<T: Owned>(pid: Pid, name: Str, parse: fn([u8]) -> T?) -> T? {
  contents = try read_file(pid, name)

  // Linux writes no limits for a process that's being reaped.
  if contents.is_empty() { return none }
  parse(contents) else fail ReadError.malformed(pid, name)
}

fn read_file(pid: Pid, name: Str) -> List<u8>? {
  unless_gone("/proc/{pid}/{name}", path => io.read(path))
}

fn unless_gone<T: Owned>(path: Path, look: fn(Path) -> T fails io.Error) -> T? {
  look(path) catch e {
    // If the process exits between the open and the read, the error is ESRCH and not ENOENT.
    if e.reason is :missing | :denied or not io.exists(path) { return none }
    fail e
  }
}

fn since_boot() -> Duration { 1us * (unix.Process.read_clock(:since_boot) / 1000) }
