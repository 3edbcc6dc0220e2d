// The chains and descriptions that tests on several subjects use.
import ./fake_proc {
  FakeProcess, Response, all_aged, catching_chain, int_bit, no_handler_chain, term_bit,
}

pub const plain_guard = `[{"program": "guard", "operands": ["timeout"]}]`

pub const guard_in_seconds = `[{"program": "guard", "operands": ["timeout", "kill_after"]}]`

pub fn guard_with(field: Str) -> Text { guard_in_seconds.replace("}", ", {field}}") }

pub const watchdogs = `
  [{"program": "guard", "operands": ["timeout"]},
   {"program": "graceful", "operands": ["timeout"], "defaults": {"kill_after": "30"}},
   {"program": "narrow", "operands": ["timeout"], "reach": "child"},
   {"program": "gnu", "operands": ["timeout"], "acts_as_gnu_timeout": true}]
  `

pub fn guard_sending(signal: Str, reach: Str) -> Text {
  "[\{\"program\": \"guard\", \"operands\": [\"timeout\"], \"reach\": \"{reach}\", \"defaults\": \{\"signal\": \"{signal}\"}}]"
}

// The job is 10s into its minute, and has made this arrangement for TERM.
pub fn one_timeout(response: Response = :no_handler) -> List<FakeProcess> {
  catching_chain(all_aged(10s, ["timeout 60", "job"]), job: response)
}

// This is README.md's example after 10s. All but `retry` catch INT and TERM.
pub fn retried_timeouts() -> List<FakeProcess> {
  commands = ["timeout -k 10 60", "retry -n 5 -d 20", "timeout --foreground -k 30 50", "job"]
  catching_chain(all_aged(10s, commands))
}

// Someone has sent the timeout TERM, which the job ignores.
pub fn warned_timeout() -> List<FakeProcess> {
  var chain = catching_chain(all_aged(10s, ["timeout -k 30 100", "job"]))
  chain[0] = FakeProcess { ..chain[0], timer_count: 2, caught: int_bit, ignored: term_bit }
  chain[1].respond(:ignores)
  chain
}

// Nothing has a handler. The job has used 80s by the sample's end, at half a core.
pub fn limited_chain() -> List<FakeProcess> {
  var chain = no_handler_chain([("timeout -k 30 10m x", 5m), ("sh", 5m), ("report", 4m)])
  chain[1].limits = "100 110"
  chain[2] = FakeProcess { ..chain[2], limits: "100 110", used: 79s, used_in_sample: 1s }
  chain
}

// A 10s-old job under a shell and this timeout, which has used this share of a core all along. It
// has these processor limits, and catches just the signals in `caught`.
pub fn busy_job(timeout: Str, limits: Str, percent: u8, caught: u64 = 0) -> List<FakeProcess> {
  var chain = catching_chain(all_aged(10s, ["sh", timeout, "job"]))
  pace = 10ms * percent
  chain[2] = FakeProcess { ..chain[2], limits, caught, used: pace * 8, used_in_sample: pace * 2 }
  chain
}

// Makes the process at `depth` a subshell of the one above it.
pub fn make_subshell(edit chain: List<FakeProcess>, depth: Size, response: Response) {
  chain[depth].is_fork = true
  chain[depth].respond(response)
}

// A script whose top process has no handler, and whose subshell catches TERM and starts the rest.
pub fn piped_guard(below: [Str]) -> List<FakeProcess> {
  var chain = catching_chain(all_aged(10.5s, ["guard 30", "guard 30"] + below), job: :no_handler)
  chain[0].respond(:no_handler)
  make_subshell(edit chain, 1, :catches)
  chain
}
