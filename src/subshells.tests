// These tests compare the report on scripts that have subshells with the reports that there would
// be if /proc could say which process of each script does its work.
import ./descriptions { Reach }
import ./durations { Length }
import ./report { Report }
import ./retries { Run }
import ./retry_policy { Policy }
import ./signals { Handling }
import ./timeline
import ./timeout_model { Choice, Response, Seconds, Traps }
import ./wrappers { Layer, Wrapper }

data Process { traps: Traps, response: Response, leads_group: Bool }
type Subshells = List<Process> where it.size <= 2
data Script { top: Process, subshells: Subshells }

type Kind = watchdog | forwarder | gnu

data Guard {
  script: Script,
  due: Seconds?,
  signal: Choice,
  kill_after: Seconds?,
  reach: Reach,
  kind: Kind,
}

type Guards = List<Guard> where it.size <= 3

// Every process has just started.
data Case { guards: Guards, retry: Script, delay: Seconds, job: Process }

fn Guard.wrapper(self) -> Wrapper {
  Wrapper {
    timeout: @due.map(due => Length(1s * due)),
    signal: @signal.number,
    kill_after: @kill_after.map(grace => Length(1s * grace)),
    reach: @reach,
    passes_on_warnings: @kind != :watchdog,
    acts_as_gnu_timeout: @kind == :gnu,
  }
}

fn Process.add_to(self, edit layers: List<Layer>, wrapper: Wrapper, is_subshell: Bool) {
  pid = layers.size + 1
  handling = match @response {
    :catches => Handling { caught: @traps.mask }
    :blocks => Handling { blocked: @traps.mask }
    :ignores => Handling { ignored: @traps.mask }
  }

  group = if @leads_group { pid } else { layers.last()?.group else 0 }
  layers.push(Layer { pid, program: "p", age: 0s, group, is_subshell, handling, wrapper })
}

fn Script.add_to(self, edit layers: List<Layer>, wrapper: Wrapper) {
  @top.add_to(edit layers, wrapper, is_subshell: false)
  for subshell in @subshells { subshell.add_to(edit layers, Wrapper {}, is_subshell: true) }
}

fn Case.layers(self) -> List<Layer> {
  var layers = List<Layer>()
  for guard in @guards { guard.script.add_to(edit layers, guard.wrapper()) }
  @retry.add_to(edit layers, Wrapper { retry: Policy { retries: 5, delay: 1s * @delay } })
  @job.add_to(edit layers, Wrapper {}, is_subshell: false)
  layers
}

// Returns a chain for each choice of workers, in which no process is anybody's subshell.
fn each_choice(layers: [Layer]) -> List<List<Layer>> {
  var chains: List<List<Layer>> = [layers.map(layer => Layer { ..layer, is_subshell: false })]
  var top = 0
  for depth, layer in layers {
    if not layer.is_subshell {
      top = depth
      continue
    }

    for chain in chains.filter(chain => chain[top].wrapper != Wrapper {}) {
      var moved = chain
      moved[depth].wrapper = replace(edit moved[top].wrapper, Wrapper {})
      chains.push(moved)
    }
  }

  chains
}

fn time_left(layers: [Layer]) -> Duration {
  timeline.end_of_job(timeline.build(layers).events, layers)?.at else durations.forever
}

fn brief_time(layers: [Layer]) -> Int {
  Report(layers, none).brief().cut(' ').0.to_int() else Int.max_value()
}

test "the time left is the least that any of a script's processes would give" (case: Case) {
  layers = case.layers()
  choices = each_choice(layers)
  expect choices.all(chain => time_left(layers) <= time_left(chain))
  expect choices.all(chain => brief_time(layers) <= brief_time(chain))

  // A warning that reaches a script is taken to be passed on by whichever process does its work.
  if case.guards.all(guard => guard.kind == :watchdog or guard.script.subshells.is_empty()) {
    expect choices.any(chain => time_left(layers) == time_left(chain))
    expect choices.any(chain => brief_time(layers) == brief_time(chain))
  }
}

// With five retries, each has a run of its own.
fn runs_of(layers: [Layer]) -> List<Run> {
  depth = layers.find_where(each => each.wrapper.retry is not none) else panic("no retry wrapper")
  policy = layers[depth].wrapper.retry else panic("no policy")
  built = timeline.build(layers)
  volleys = timeline.volleys(built.events, layers)
  retries.forecast(policy, depth, layers, built.events, built.unlisted, volleys)
}

fn is_impossible(run: Run) -> Bool { run.verdict is :impossible(_) }

test "a retry starts as soon as any would start it, and is only impossible if it is with each" (
  case: Case,
) {
  layers = case.layers()
  choices = each_choice(layers).map(chain => runs_of(chain))
  for index, run in runs_of(layers) {
    others = choices.map(runs => runs[index])
    expect others.all(other => run.earliest <= other.earliest)
    if is_impossible(run) { expect others.all(other => is_impossible(other)) }
    if run.verdict == :possible { expect others.all(other => other.verdict == :possible) }

    if case.guards.all(guard => guard.kind == :watchdog) {
      expect others.any(other => run.earliest == other.earliest)
    }

    // It stays impossible if it is with each, where one wrapper's KILL settles that.
    if case.guards is [guard] and others.all(other => is_impossible(other)) {
      expect is_impossible(run)
    }
  }
}
