// Parsers for the files in /proc/PID. Each returns none if the file isn't laid out as in proc(5).
import codec
import ./durations { Length }
import ./processor { Limits }
import ./signals { Handling }

pub type Pid = Int where 0 < it <= 0x7fff_ffff, "has to be a process ID"

// /proc counts in ticks of USER_HZ, which is 100 whatever the kernel's own tick rate is.
pub const tick = 10ms

const forked_without_exec = 0x40  // PF_FORKNOEXEC

pub data Stat {
  name: Text,    // The kernel's name for the process, cut to 15 bytes.
  parent: Pid?,  // This is none at the top of a PID namespace.
  group: Size,
  started: Duration,  // The time from boot to the fork.
  used: Length,       // The processor time of its own threads, without its children's.
  has_exited: Bool,
  is_suspended: Bool,  // A signal or a debugger has stopped it.
  is_fork: Bool,       // It hasn't run a program since it was forked.
}

pub fn parse_stat(contents: [u8]) -> Stat? {
  // The name may hold spaces and parentheses, so the fields begin after the last ")".
  (head, some(tail)) = contents.cut_last(')') else return none
  (_, some(name)) = head.cut('(') else return none
  fields = tail.words().list()
  state = try fields.first()
  threads = try number(fields, 20)

  Stat {
    name: name.utf8_lossy(),
    parent: Pid.of(try number(fields, 4)),
    group: if threads == 0 { 0 } else { try number(fields, 5) },  // It's -1 once there are none.
    started: tick * (try number(fields, 22)),
    used: tick * ((try number(fields, 14)) + (try number(fields, 15))),
    // A process whose main thread has ended shows as a zombie while its other threads work on.
    has_exited: threads == 0 or (threads == 1 and (state == "Z" or state == "X")),
    is_suspended: state == "T" or state == "t",
    is_fork: ((try number(fields, 9)) & forked_without_exec) != 0,
  }
}

// Returns a field by its number in proc(5), where the first one after the name is number 3.
fn number(fields: [[u8]], field_number: u8) -> Size? {
  Size.of(try (try fields.get(Int(field_number) - 3)).to_int())
}

pub fn parse_arguments(contents: [u8]) -> List<Text> {
  if contents.is_empty() { return [] }
  (contents.strip_suffix("\0") else contents).split(0).map(word => word.utf8_lossy())
}

pub fn parse_handling(status: [u8]) -> Handling? {
  Handling {
    caught: try signal_mask(status, "SigCgt:"),
    ignored: try signal_mask(status, "SigIgn:"),
    blocked: try signal_mask(status, "SigBlk:"),
  }
}

fn signal_mask(status: [u8], label: Str) -> u64? {
  (try codec.from_hex((try line_after(status, label)).trim())).be64(0)
}

// A thread's status gives the ID of the process that it's in, unless that's being reaped.
pub fn parse_process_id(status: [u8]) -> Pid? {
  Pid.of(try (try line_after(status, "Tgid:")).trim().to_int())
}

// NSpid lists a process's ID in each PID namespace, ending with its own. Linux has it since 4.1.
pub fn parse_own_pid(status: [u8]) -> Pid? {
  Pid.of(try (try (try line_after(status, "NSpid:")).words().last()).to_int())
}

pub fn count_timers(contents: [u8]) -> Size {
  contents.split('\n').list().count(line => line.starts_with("ID:"))
}

pub fn parse_limits(contents: [u8]) -> Limits? {
  [soft, hard, _unit] = (try line_after(contents, "Max cpu time")).words().list() else return none
  Limits {
    soft: if soft == "unlimited" { none } else { try seconds(soft) },
    hard: if hard == "unlimited" { none } else { try seconds(hard) },
  }
}

// A limit may be any u64, and one that's too long for a Duration is as good as forever.
fn seconds(word: [u8]) -> Length? {
  Length.of(if Int.of(try word.to_u64()) is some(count) { 1s * count } else { durations.forever })
}

// Returns the rest of the line that begins with `label`.
fn line_after(contents: [u8], label: Str) -> [u8]? {
  (try contents.split('\n').first_where(line => line.starts_with(label))).strip_prefix(label)
}
