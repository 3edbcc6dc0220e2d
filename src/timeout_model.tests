// A plain model of nested GNU timeouts, after coreutils 9.1, that plays their signals out second by
// second. Inside them are a retry wrapper and a job, which catch all that they can.
import ./descriptions
import ./retry_policy { Policy }
import ./signals { Handling, Signal }
import ./wrappers { Layer, Wrapper }

// With so few values, deadlines often fall together.
pub type Seconds = Int where 1 <= it <= 8

pub type Setup = Int where 0 <= it <= 9

pub table Choice | number: Signal {
  term           | 15
  int            | 2
  usr1           | 10
  kill           | 9
}

pub data Timeout { due: Seconds, kill_after: Seconds?, signal: Choice, is_foreground: Bool }

fn Timeout.handled(self) -> List<Signal> {
  if @signal == :usr1 { [1, 2, 3, 15, 10] } else { [1, 2, 3, 15] }
}

// Times are in seconds from the job's start.
pub data Process {
  group: Size,
  alarms: List<Int> = [],  // When its timers go off.
  ignored: List<Signal> = [],
  counting_from: Int? = none,  // When its -k period began.
  ended_at: Int? = none,
  received: List<(Int, Signal)> = [],
}

pub data Chain { timeouts: List<Timeout>, processes: List<Process> }

// If two timers are due in the same second, either may go first.
pub fn play(timeouts: List<Timeout>, is_outer_first: Bool) -> Chain {
  var chain = Chain { timeouts, processes: [] }, group = 0
  for depth, timeout in timeouts {
    if not timeout.is_foreground { group = depth + 1 }
    chain.processes.push(Process { group, alarms: [timeout.due] })
  }

  chain.processes += [Process { group }, Process { group }]
  for now in 1..=16 {
    for turn in 0..timeouts.size {
      depth = if is_outer_first { turn } else { timeouts.size - 1 - turn }
      if chain.processes[depth].alarms.has(now) {
        is_counting = chain.processes[depth].counting_from is not none
        chain.send(depth, if is_counting { 9 } else { timeouts[depth].signal.number }, now)
      }
    }
  }

  chain
}

// The first signal that a timeout sends starts a second timer, and the first one keeps running.
fn Chain.send(edit self, depth: Size, signal: Signal, now: Int) {
  if @processes[depth].ended_at is not none { return }

  timeout = @timeouts[depth]
  edit process = @processes[depth]
  if timeout.kill_after is some(grace) and process.counting_from is none and signal != 9 {
    process.counting_from = now
    process.alarms.push(now + grace)
  }

  if not timeout.is_foreground { process.ignored.push(signal) }
  for target in depth + 1..@processes.size {
    is_in_group = not timeout.is_foreground and @processes[target].group == depth + 1
    if target == depth + 1 or is_in_group { @deliver(target, signal, now) }
  }
}

fn Chain.deliver(edit self, depth: Size, signal: Signal, now: Int) {
  if @processes[depth].ended_at is not none { return }

  @processes[depth].received.push((now, signal))
  if signal == 9 { return @end(depth, now) }
  if depth >= @timeouts.size or @processes[depth].ignored.has(signal) { return }
  if @timeouts[depth].handled().has(signal) { @send(depth, signal, now) } else { @end(depth, now) }
}

// A timeout exits with its child.
fn Chain.end(edit self, depth: Size, now: Int) {
  for edit process in @processes[..depth + 1] { process.ended_at = process.ended_at else now }
}

pub fn Chain.first_end(self) -> Int? { @processes.filter_map(process => process.ended_at).min() }
pub fn Chain.retry_depth(self) -> Size { @timeouts.size }
pub fn Chain.job(self) -> read Process { @processes[@timeouts.size + 1] }

pub const policy = Policy { retries: 20, delay: 1s }

// Returns the chain as the tool would read it, `now` seconds after the job's start. `setups` has
// how long each timeout was a shell for, before it made its child and set its timer.
pub fn Chain.layers(self, now: Int, setups: [Setup]) -> List<Layer> {
  var layers = List<Layer>()
  for depth, process in @processes {
    var layer = Layer {
      pid: depth + 1,
      program: "p",
      age: 1s * now,
      group: process.group,
      handling: Handling { caught: u64.max_value() },
    }

    if depth == @retry_depth() { layer.wrapper = Wrapper { retry: policy } }
    if @timeouts.get(depth) is some(timeout) {
      head_start = setups[depth + 1..@timeouts.size].sum()
      layer.age += 1s * (setups[depth] + head_start)
      layer.wrapper = timeout.read(timeout.due + head_start)
      layer.handling = Handling { caught: timeout.handled().sum(signal => u64(1) << (signal - 1)) }
    }

    layers.push(layer)
  }

  layers
}

fn Timeout.read(self, length: Int) -> Wrapper {
  foreground = if @is_foreground { "--foreground" } else { "" }
  line = "{foreground} -k {@kill_after else 0} -s {@signal.name} {length} job"
  wrappers.read(descriptions.built_in()[0], line.words().map(word => "{word}"))
}
