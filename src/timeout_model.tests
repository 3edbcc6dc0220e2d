// A plain model of nested GNU timeouts, after coreutils 9.1, that plays their signals out second by
// second. Shells may stay between them, and inside them are a retry wrapper and a job.
import ./ancestry { Reading }
import ./descriptions { Description }
import ./proc_files { Stat }
import ./processor { Limits, Rate, Usage }
import ./retry_policy { Policy }
import ./signals { Handling, Signal }
import ./wrappers { Layer }

// With so few values, deadlines often fall together.
pub type Seconds = Int where 1 <= it <= 8

type Setup = Int where 0 <= it <= 9
type Delay = Int where 0 <= it <= 4

pub table Choice | number: Signal {
  term           | 15
  int            | 2
  usr1           | 10
  kill           | 9
}

// The signals that a process has made arrangements for.
pub table Traps | mask: u64 {
  everything    | 0xffff_ffff_ffff_ffff
  int_only      | 0x2
  term_only     | 0x4000
  xcpu_only     | 0x80_0000
  nothing       | 0
}

// What it does about those signals.
pub type Response = catches | blocks | ignores

// A process that isn't a timeout.
pub data Plain { traps: Traps = :everything, response: Response = :catches, limit: Limit? = none }

fn Plain.handling(self) -> Handling {
  match @response {
    :catches => Handling { caught: @traps.mask }
    :blocks => Handling { blocked: @traps.mask }
    :ignores => Handling { ignored: @traps.mask }
  }
}

pub fn Plain.survives(self, signal: Signal) -> Bool {
  signal != 9 and ((@traps.mask >> (signal - 1)) & 1) == 1
}

pub table Pace | per_second: Duration {
  half_a_core  | 500ms
  one_core     | 1s
  two_cores    | 2s
}

// A limit that's reached between two seconds strikes at the later one.
fn Pace.seconds_to_use(self, time: Duration) -> Int { time.ms().ceil_div(@per_second.ms()) }

// A processor limit, for a process that works steadily from its fork and reaches it at `due`.
pub data Limit { pace: Pace = :one_core, due: Seconds, hard_after: Seconds? = none }

fn Limit.hard_due(self) -> Int { @due + (@hard_after else 0) }

// A shell that runs the next wrapper as its child.
pub data Shell {
  plain: Plain = Plain {},
  outlives_child: Bool = false,  // It has more to do afterward.
  exits_after: Delay? = none,    // It exits this long after a signal that it catches or blocks.
}

pub data Timeout {
  due: Seconds,            // The time from the job's start until its deadline.
  is_early: Bool = false,  // `due` counts from its own start, so it may fall in another's setup.
  kill_after: Seconds? = none,
  signal: Choice = :term,
  is_foreground: Bool = false,
  setup: Setup = 0,  // How long it was a shell for, before it made its child and set its timer.
  is_described: Bool = false,  // It has another name, and is counted from its fork.
  misses_tie: Bool = false,  // A signal in the second that its setup ends in is too soon for it.
  is_timed_from_fork: Bool = false,  // If it's described, it set its timer before its setup.
  shell: Shell? = none,  // It's between this timeout and the next wrapper.
}

// Times are in seconds from the job's start.
pub data Process {
  group: Size,
  timeout: Timeout? = none,
  signal: Signal = 0,  // What it sends at its deadline.
  plain: Plain = Plain {},
  raised: Raised = Raised {},
  outlives_child: Bool = false,
  exits_after: Delay? = none,
  exits_at: Int? = none,
  forked_at: Int = 0,
  ready_at: Int = 0,       // Until then it's a shell that catches all that it can, or isn't there.
  alarms: List<Int> = [],  // When its timers go off.
  ignored_since: Map<Signal, Int> = Map(),
  counting_from: Int? = none,  // When its -k period began.
  begun_with: Signal = 0,      // The signal that it sent then.
  ended_at: Int? = none,
  received: List<(Int, Signal)> = [],
  dropped: List<(Int, Signal)> = [],  // Those that it received and ignored.
}

// The signals that it catches, if it's a timeout.
fn Process.handled(self) -> List<Signal> {
  if @signal == 10 { [1, 2, 3, 15, 10] } else { [1, 2, 3, 15] }
}

// A TERM from outside the chain, which comes after everything else in its second.
pub data OutsideTerm { at: Int, depth: Size }

pub data Script {
  timeouts: List<Timeout>,
  retry: Plain = Plain {},
  job: Plain = Plain {},
  outside_term: OutsideTerm? = none,
  last_sends_alarm: Bool = false,     // The innermost timeout has -s ALRM, in place of its signal.
  raised: Map<Size, Raised> = Map(),  // In a rerun, what each depth has been given.
}

// How much is added to a process's settings.
pub data Raised { timeout: Duration = 0s, soft: Duration = 0s, hard: Duration = 0s }

pub fn Script.without_limits(self) -> Script {
  var script = self
  script.retry.limit = none
  script.job.limit = none
  for edit timeout in script.timeouts {
    if edit timeout.shell is some(shell) { shell.plain.limit = none }
  }

  script
}

pub data Chain {
  script: Script,
  processes: List<Process> = [],
  time_up: Int? = none,  // When a signal first ended the job, or missed it and ended an ancestor.
}

// If two timers are due in the same second, either may go first. `is_outer_first` picks the order
// that brings on a KILL.
pub fn play(script: Script, is_outer_first: Bool) -> Chain {
  timeouts = script.timeouts
  var chain = Chain { script }, group = 0
  for index, timeout in timeouts {
    if not timeout.is_foreground { group = index + 1 }
    ready_at = -timeouts[index + 1..].sum(inner => Int(inner.setup))
    due_at = if timeout.is_early { ready_at + timeout.due } else { timeout.due }
    forked_at = ready_at - timeout.setup
    sends_alarm = script.last_sends_alarm and index == timeouts.size - 1
    signal = if sends_alarm { signals.alarm } else { timeout.signal.number }
    chain.processes.push(Process { group, timeout, signal, forked_at, ready_at, alarms: [due_at] })
    if timeout.shell is some(shell) {
      chain.processes.push(Process {
        group,
        plain: shell.plain,
        outlives_child: shell.outlives_child,
        exits_after: shell.exits_after,
        forked_at: ready_at,
        ready_at,
      })
    }
  }

  chain.processes.push(Process { group, plain: script.retry, outlives_child: true })
  chain.processes.push(Process { group, plain: script.job })
  for depth, raised in script.raised {
    chain.processes[depth].raised = raised
    for edit alarm in chain.processes[depth].alarms { alarm += raised.timeout.seconds() }
  }

  count = chain.processes.size
  last_due = chain.processes.flat_map(process => process.alarms).max() else 0
  for now in chain.processes[0].ready_at..=max(last_due + 8, 16) {
    for turn in 0..count {
      chain.tick(if is_outer_first { turn } else { count - 1 - turn }, now)
    }

    if script.outside_term is some(outside_term)
        and outside_term.at == now
        and chain.deliver(outside_term.depth, 15, now) {
      chain.end(outside_term.depth, now)
    }
  }

  chain
}

fn Chain.tick(edit self, depth: Size, now: Int) {
  if @processes[depth].exits_at == now { @end(depth, now) }

  // A timer goes off by ALRM, like any other signal.
  is_due =
    @processes[depth].alarms.has(now) and not @processes[depth].ignored_since.has(signals.alarm)
  if @processes[depth].timeout is some(timeout) and is_due {
    is_counting = @processes[depth].counting_from is not none
    @send(depth, timeout, if is_counting { 9 } else { @processes[depth].signal }, now)
  }

  limit = @processes[depth].plain.limit else return
  soft_due = limit.due + limit.pace.seconds_to_use(@processes[depth].raised.soft)
  hard_due = limit.hard_due() + limit.pace.seconds_to_use(@processes[depth].raised.hard)
  signal = if now == hard_due { 9 } else if now == soft_due { 24 } else { return }
  if @deliver(depth, signal, now) {
    @end(depth, now)
    if depth == @processes.size - 1 { @time_up = @time_up else now }
  }
}

// The first signal that a timeout sends starts a second timer, and the first one keeps running.
fn Chain.send(edit self, depth: Size, timeout: Timeout, signal: Signal, now: Int) {
  if @processes[depth].ended_at is not none { return }

  edit process = @processes[depth]
  if timeout.kill_after is some(grace) and process.counting_from is none and signal != 9 {
    process.counting_from = now
    process.begun_with = signal
    process.alarms.push(now + grace)
  }

  if not timeout.is_foreground { _ = process.ignored_since.get_or_insert(signal, now) }
  job = @processes.size - 1
  is_in_group =
    @processes.map(each => not timeout.is_foreground and each.group == @processes[depth].group)
  for target in depth + 1..=job {
    if target > depth + 1 and not is_in_group[target] { continue }
    if not @deliver(target, signal, now) { continue }

    @end(target, now)
    if target == job or not is_in_group[job] { @time_up = @time_up else now }
  }
}

// Returns true if the signal ends the process.
fn Chain.deliver(edit self, depth: Size, signal: Signal, now: Int) -> Bool {
  if @processes[depth].ended_at is not none { return false }

  @processes[depth].received.push((now, signal))
  if signal == 9 { return true }

  process = @processes[depth]
  if now < process.ready_at { return false }

  timeout = process.timeout else {
    if not process.plain.survives(signal) { return true }
    if process.plain.response != :ignores and process.exits_after is some(delay) {
      if delay == 0 { @end(depth, now) }
      @processes[depth].exits_at = process.exits_at else (now + delay)
    }

    return false
  }

  if now == process.ready_at and timeout.misses_tie { return false }
  if process.ignored_since.has(signal) {
    @processes[depth].dropped.push((now, signal))
    return false
  }

  if not process.handled().has(signal) { return true }

  @send(depth, timeout, signal, now)
  false
}

fn Chain.end(edit self, depth: Size, now: Int) {
  if @processes[depth].ended_at is not none { return }

  @processes[depth].ended_at = now
  if depth > 0 and not @processes[depth - 1].outlives_child { @end(depth - 1, now) }
}

// Returns each way that the ties with the ends of setups could go, which /proc can't tell apart.
pub fn Chain.with_any_ties(self) -> List<Chain> {
  if not @processes.any(each => each.received.any(((at, _)) => at == each.ready_at)) {
    return [self]
  }

  List.filled_by(1 << @script.timeouts.size, missed => {
    var script = @script
    for index, edit timeout in script.timeouts { timeout.misses_tie = ((missed >> index) & 1) == 1 }
    play(script, is_outer_first: true)
  })
}

pub fn Chain.first_end(self) -> Int? { @processes.filter_map(process => process.ended_at).min() }
pub fn Chain.retry_depth(self) -> Size { @processes.size - 2 }
pub fn Chain.job(self) -> read Process { @processes[@processes.size - 1] }

// Returns when the job ended, and by which signal.
pub fn Chain.end_of_job(self) -> (Int, Signal)? {
  job = @job()
  job.received.first_where(((at, signal)) => at == job.ended_at and not job.plain.survives(signal))
}

pub const policy = Policy { retries: 20, delay: 1s }

// Returns the first second that's still to come at a report. A TERM from outside came before it.
fn Chain.first_to_come(self, now: Int) -> Int {
  if @script.outside_term is none { now } else { now + 1 }
}

// Returns when each retry would start, if every attempt from `now` on failed at once and nothing
// ended the retry wrapper. Each warning that it catches or blocks ends the pause that it's in.
pub fn Chain.retry_starts(self, now: Int, delay: Int) -> List<Int> {
  retry = @processes[@retry_depth()]

  from = @first_to_come(now)
  var heard = retry.received
    .filter(
      ((at, signal)) => at >= from and signal != signals.xcpu and retry.plain.survives(signal)
    )
    .filter(_ => retry.plain.response != :ignores)
    .map(each => each.0)
  var starts = List<Int>(), time = now
  for _ in 0..policy.retries {
    time += delay
    if heard.first() is some(at) and at < time { time = heard.remove(0) }
    starts.push(time)
  }

  starts
}

const described_json = `
  [{"program": "retry", "operands": ["retries", "delay"]},
   {"program": "guard", "options": {"-k": "kill_after", "-s": "signal", "-f": "child_only"},
    "operands": ["timeout"], "zero_disables": true, "reach": "own_group", "acts_as_gnu_timeout": true}]
  `

const described: List<Description> = descriptions.built_in()
  + (descriptions.parse(described_json) catch _ { panic("the model's descriptions are invalid") })

// Returns the chain as the tool would read it, `now` seconds after the job's start.
pub fn Chain.layers(self, now: Int) -> List<Layer> {
  job_start = 1h
  var readings = List<Reading>()
  for depth, process in @processes {
    var command = if depth == @retry_depth() {
      "retry {policy.retries} {policy.delay} job"
    } else if depth < @retry_depth() {
      "sh"
    } else {
      "job"
    }

    var handling = process.plain.handling(), timer_count: Size = 0
    if process.timeout is some(timeout) {
      is_early = timeout.is_described and timeout.is_timed_from_fork
      set_at = if is_early { process.forked_at } else { process.ready_at }
      command = timeout.command(process.signal, process.alarms[0] - set_at)
      ignored = process.ignored_since.filter_map((signal, since) => if since < @first_to_come(now) {
        signal
      } else {
        none
      })

      handling = Handling {
        caught: mask(process.handled()) & ~mask(ignored),
        ignored: mask(ignored),
      }

      timer_count = if process.counting_from is some(from) and from <= now { 2 } else { 1 }
    }

    readings.push(Reading {
      pid: depth + 2,
      stat: Stat {
        name: "p",
        parent: depth + 1,
        group: process.group,
        started: job_start + 1s * process.forked_at,
        used: 0s,
        has_exited: false,
        is_suspended: false,
        is_fork: false,
      },
      arguments: command.words().map(word => "{word}"),
      handling,
      usage: process.usage(now),
      timer_count,
    })
  }

  wrappers.identify(readings, job_start + 1s * now, described)
}

fn mask(members: [Signal]) -> u64 { members.sum(signal => u64(1) << (signal - 1)) }

fn Process.usage(self, now: Int) -> Usage {
  limit = @plain.limit else return Usage {}
  pace = limit.pace.per_second
  Usage {
    limits: Limits {
      soft: pace * (limit.due - @forked_at) + @raised.soft,
      hard: pace * (limit.hard_due() - @forked_at) + @raised.hard,
    },
    used: pace * (now - @forked_at),
    rate: Rate { used: pace, over: 1s },
  }
}

fn Timeout.command(self, signal: Signal, length: Int) -> Text {
  program = if @is_described { "guard" } else { "timeout" }
  foreground = if @is_foreground { "-f" } else { "" }
  "{program} {foreground} -k {@kill_after else 0} -s {signal} {length} job"
}
