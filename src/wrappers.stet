// Matches each process in the chain with its description, and reads what it has been told to do.
import ./ancestry { Reading }
import ./command_lines { Unreadable, is_named }
import ./descriptions { Description, Reach, Role }
import ./durations { Length }
import ./proc_files { Pid }
import ./processor { Usage }
import ./retry_policy { Policy }
import ./signals { Handling, Signal }

// One process in the chain. A process that isn't a wrapper has no deadlines.
pub data Layer {
  pid: Pid,
  program: Text,
  age: Duration,
  clock_from_child: Duration? = none,  // Its child's age, if its clock started with that child.
  group: Size = 0,
  is_subshell: Bool = false,
  is_suspended: Bool = false,
  may_be_pausing: Bool = false,  // If it retries, it may be between attempts.
  timer_count: Size = 0,
  handling: Handling = Handling {},
  usage: Usage = Usage {},
  wrapper: Wrapper = Wrapper {},
  unreadable: Unreadable? = none,
}

pub data Wrapper {
  timeout: Length? = none,  // The time from the wrapper's start until it sends `signal`.
  signal: Signal = signals.term,
  kill_after: Length? = none,  // The time from that signal until KILL.
  kill_at: Length? = none,     // The time from the wrapper's start until KILL.
  reach: Reach = :descendants,
  passes_on_warnings: Bool = false,
  acts_as_gnu_timeout: Bool = false,  // Once its countdown has begun, its own deadline sends KILL.
  retry: Policy? = none,
}

// GNU timeout also catches the signal that it's to send, if that can be caught.
pub fn Wrapper.forwards(self, signal: Signal) -> Bool {
  is_own = @acts_as_gnu_timeout and signal == @signal and signals.can_be_caught(signal)
  @passes_on_warnings and (signals.asks_to_stop(signal) or is_own)
}

// Once GNU timeout has sent a signal to its own group, it ignores that signal.
pub fn Wrapper.ignores_after_sending(self) -> Bool { @acts_as_gnu_timeout and @reach == :own_group }

// If that signal is ALRM, it no longer hears its own timer. If it's STOP, it stops itself.
pub fn Wrapper.halts_own_countdown(self) -> Bool {
  @ignores_after_sending()
    and (@signal == signals.alarm or @signal == signals.stop)
    and @timeout is not none
    and @kill_after is not none
}

// Returns the time since the wrapper's own start, from which its deadlines are counted.
pub fn Layer.clock(self) -> Duration { @clock_from_child else @age }

// Returns the time from now until its `timeout`, which is negative if that has passed.
pub fn Layer.deadline(self) -> Duration? { (try @wrapper.timeout) - @clock() }

pub fn Layer.is_wrapper(self) -> Bool {
  [@wrapper.timeout, @wrapper.kill_after, @wrapper.kill_at].any(length => length is not none)
    or @wrapper.retry is not none
}

// A wrapper's members are its top process, at `depth`, and the subshells under that. /proc can't
// say which of them sends its signals or makes its retries.
pub spec fn is_member(member: Int, depth: Size, layers: [Layer]) -> Bool {
  depth <= member < layers.size
    and every inner in depth + 1..member + 1 { layers[inner].is_subshell }
}

// Returns the depth that's just past the members.
pub fn past_members(depth: Size, layers: [Layer]) -> Size {
  require depth < layers.size

  claim depth < result <= layers.size
  claim every member in depth..layers.size { is_member(member, depth, layers) == (member < result) }

  var past = depth + 1
  while past < layers.size and layers[past].is_subshell { past += 1 }
  past
}

// Says whether this is true of any of the wrapper's members, by their depths.
pub fn any_member(depth: Size, layers: [Layer], is_true_of: fn(Size) -> Bool) -> Bool {
  require depth < layers.size

  claim result
    == any member in depth..layers.size { is_member(member, depth, layers) and is_true_of(member) }

  for member in depth..past_members(depth, layers) {
    if is_true_of(member) { return true }
  }

  false
}

pub fn is_suspended(depth: Size, layers: [Layer]) -> Bool {
  require depth < layers.size

  any_member(depth, layers, member => layers[member].is_suspended)
}

// Of the processes above the job, only one that's sure to pass on warnings is trusted to stay.
pub fn is_trusted(depth: Size, layers: [Layer]) -> Bool {
  require depth < layers.size

  layers[depth].wrapper.passes_on_warnings and layers.get(depth + 1)?.is_subshell != true
}

// If two descriptions name the same program, the later one is used.
pub fn identify(chain: [Reading], now: Duration, described: [Description]) -> List<Layer> {
  claim result.size == chain.size
  claim every depth in 0..chain.size { result[depth].usage == chain[depth].usage }
  claim every depth in 0..chain.size { is_timed_by(result[depth], depth, chain, now, described) }

  var layers = List<Layer>()
  for depth, process in chain {
    invocation = command_lines.invocation(process.arguments, process.stat.name)
    program = invocation?.program else process.stat.name
    is_subshell = depth > 0 and is_copy_of(process, chain[depth - 1])
    var layer = Layer {
      pid: process.pid,
      program,
      age: now - process.stat.started,
      group: process.stat.group,
      is_subshell,
      is_suspended: process.stat.is_suspended,
      may_be_pausing: not is_subshell and may_be_pausing(process, chain[depth + 1..]),
      timer_count: process.timer_count,
      handling: process.handling,
      usage: process.usage,
    }

    description = described.last_where(each => each.program == program)
    if not is_subshell and invocation is some(call) and description is some(found) {
      layer.wrapper = read(found, call.arguments) catch reason {
        layer.unreadable = reason
        Wrapper {}
      }

      // Process 1 may have adopted the process under it, whose start then says nothing of its own.
      if found.clock_starts_with_child and not process.is_init {
        layer.clock_from_child = chain.get(depth + 1).map(child => now - child.stat.started)
      }
    } else if retitled_from(process, program, described) is some(name) {
      layer.program = name
      layer.unreadable = :retitled
    }

    layers.push(layer)
  }

  layers
}

// An age is always the process's own. A wrapper's clock is its child's age if its description says
// so, unless it's the process that was given or process 1, and otherwise it's that same age.
spec fn is_timed_by(
  layer: Layer,
  depth: Size,
  chain: [Reading],
  now: Duration,
  described: [Description],
) -> Bool {
  description = described.last_where(each => each.program == layer.program)
  is_from_child = description is some(found)
    and found.clock_starts_with_child
    and depth + 1 < chain.size
    and not chain[depth].is_init
  start = chain[if is_from_child { depth + 1 } else { depth }].stat.started
  layer.age == now - chain[depth].stat.started
    and if layer.is_wrapper() { layer.clock() == now - start }
}

// Returns the described program that the kernel names the process after, if its command line
// doesn't. A fork may just have inherited that name.
fn retitled_from(process: Reading, program: Str, described: [Description]) -> Text? {
  name = process.stat.name
  first = try process.arguments.first()
  if process.stat.is_fork or is_named(first, name) or is_named(program, name) { return none }
  described.last_where(each => is_named(each.program, name))?.program
}

// A script's subshell has the script's arguments and a later start, but no deadline of its own.
fn is_copy_of(process: Reading, parent: Reading) -> Bool {
  process.stat.is_fork and process.arguments == parent.arguments
}

// The user may have named the retry wrapper itself, or the `sleep` that it runs between attempts.
fn may_be_pausing(process: Reading, below: [Reading]) -> Bool {
  child = below.first_where(each => not is_copy_of(each, process)) else return true
  child.stat.name == "sleep"
    and process.arguments.last_items(child.arguments.size) != child.arguments
}

// A wrapper's settings, while they're still text.
data Settings { description: read Description, given: Map<Role, Text> }

pub fn read(description: Description, arguments: [Text]) -> Wrapper {
  settings = Settings { description, given: command_lines.settings(description, arguments) }
  Wrapper {
    timeout: settings.deadline(:timeout),
    signal: settings.value(:signal, signals.parse) else signals.term,
    kill_after: settings.deadline(:kill_after),
    kill_at: settings.deadline(:kill_at),
    reach: if settings.given.has(:child_only) { :child } else { description.reach },
    passes_on_warnings: description.passes_on_warnings or description.acts_as_gnu_timeout,
    acts_as_gnu_timeout: description.acts_as_gnu_timeout,
    retry: settings.retry(),
  }
}

fn Settings.retry(self) -> Policy? {
  retries =
    @value(:retries, retry_policy.parse_retries) else @value(:attempts, retry_policy.parse_attempts)
  delay = @length(:delay)
  if retries is none and delay is none { return none }

  usual = Policy {}
  Policy {
    retries: retries else usual.retries,
    delay: delay else usual.delay,
    backoff: @value(:backoff, retry_policy.parse_backoff) else usual.backoff,
    max_delay: @deadline(:max_delay) else usual.max_delay,
  }
}

// Returns none if the role wasn't given, and fails if its text can't be parsed.
fn Settings.value<T>(self, role: Role, parse: fn(Str) -> T?) -> T? {
  text = try @given.get(role)
  parse(text) else fail Unreadable.bad_value(role, text)
}

fn Settings.length(self, role: Role) -> Length? {
  @value(role, text => durations.parse(text, @description.unit(role)))
}

fn Settings.deadline(self, role: Role) -> Length? {
  length = try @length(role)
  is_off = length == durations.forever or (length == 0s and @description.zero_disables)
  if is_off { none } else { length }
}
