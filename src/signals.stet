// Signals, by their numbers on Linux.
import unix { SignalKind }

// 0 is allowed, as it is by kill(2), and sends nothing.
pub type Signal = Int where 0 <= it <= 64

pub const quit: Signal = 3
pub const kill: Signal = 9
pub const alarm: Signal = 14
pub const term: Signal = 15
pub const stop: Signal = 19
pub const xcpu: Signal = 24

// The claims use these names as the code does, so this holds them to their numbers in signal(7).
claim quit == 3 and kill == 9 and xcpu == 24

// HUP, INT, QUIT and TERM ask a process to stop.
pub fn asks_to_stop(signal: Signal) -> Bool { signal is 1 | 2 | 3 | 15 }

// Signal 0 is never delivered, and no process can catch KILL or STOP.
pub fn can_be_caught(signal: Signal) -> Bool { signal != 0 and signal != kill and signal != stop }

// Reads a number, or a name in either case, with or without "SIG".
pub fn parse(text: Str) -> Signal? {
  if text.parse_digits(10) is some(number) { return Signal.of(number) }

  lower = text.lower_ascii()
  plain = lower.trim_prefix("sig")
  if plain == "rtmin" { return 34 }
  if plain == "rtmax" { return 64 }
  if plain.strip_prefix("rtmin+") is some(offset) { return 34 + (try real_time_offset(offset)) }
  if plain.strip_prefix("rtmax-") is some(offset) { return 64 - (try real_time_offset(offset)) }
  Signal.of((try SignalKind.from_name(plain)).number)
}

type RealTimeOffset = Int where 0 <= it <= 30

fn real_time_offset(text: Str) -> RealTimeOffset? { RealTimeOffset.of(try text.parse_digits(10)) }

pub fn name(signal: Signal) -> Text {
  if signal >= 34 { return "RTMIN+{signal - 34}" }
  kind = SignalKind.of_number(signal) else return "signal {signal}"
  kind.name.upper_ascii()
}

// The signals that a process has made arrangements for, with bit n - 1 standing for signal n.
pub data Handling { caught: u64 = 0, ignored: u64 = 0, blocked: u64 = 0 }

pub type Reaction = ends | catches | ignores | blocks | pauses

// As in signal(7), a process survives CHLD, CONT, STOP, TSTP, TTIN, TTOU, URG and WINCH by default.
pub spec fn is_fatal(signal: Signal, handling: Handling) -> Bool {
  if signal is 0 | 17..=23 | 28 { return false }

  bit = u64(1) << (signal - 1)
  signal == kill
    or [handling.caught, handling.ignored, handling.blocked].all(mask => (mask & bit) == 0)
}

pub fn Handling.reaction(self, signal: Signal) -> Reaction {
  claim (result == :ends) == is_fatal(signal, self)

  if signal == 0 { return :ignores }
  if signal == kill { return :ends }

  bit = u64(1) << (signal - 1)
  if (@ignored & bit) != 0 { return :ignores }
  if (@caught & bit) != 0 { return :catches }
  if (@blocked & bit) != 0 { return :blocks }

  match SignalKind.of_number(signal) {
    some(:chld | :cont | :urg | :winch) => :ignores
    some(:stop | :tstp | :ttin | :ttou) => :pauses
    else => :ends
  }
}

// The process has a handler for the signal or holds it back, and doesn't ignore it.
pub spec fn is_heeded(signal: Signal, handling: Handling) -> Bool {
  if signal == 0 or signal == kill { return false }

  bit = u64(1) << (signal - 1)
  (handling.ignored & bit) == 0 and ((handling.caught & bit) != 0 or (handling.blocked & bit) != 0)
}

// /proc can't say what a handler does, or whether a signal will stay blocked.
pub fn Handling.may_exit_at(self, signal: Signal) -> Bool {
  claim result == is_heeded(signal, self)

  @reaction(signal) is :catches | :blocks
}

// A process that outlives a warning may have its pause ended by it. Bash ignores QUIT only for
// itself, so that one ends its `sleep`.
pub fn Handling.may_wake_at(self, signal: Signal) -> Bool {
  @may_exit_at(signal) or (signal == quit and @reaction(signal) == :ignores)
}

pub fn Handling.set_handler(edit self, signal: Signal) {
  require signal > 0

  bit = u64(1) << (signal - 1)
  @caught |= bit
  @ignored &= ~bit
}

expect Handling {}.reaction(each(term, 2, 24, 64)) == :ends
expect Handling {}.reaction(each(0, 28)) == :ignores
expect Handling {}.reaction(19) == :pauses
expect Handling { caught: 0x4000 }.reaction(term) == :catches
expect Handling { caught: 0x4000 }.reaction(each(14, 16)) == :ends

expect parse(each("KILL", "SIGKILL", "sigkill", "9")) == kill
expect parse(each("RTMIN+2", "SIGRTMAX-28")) == 36
expect parse(each("", "65", "-9", "SIG", "NOPE", "RTMIN+31")) is none
expect name(term) == "TERM"
expect name(0) == "signal 0"
