// These tests draw chains of described scripts, with any reach, handlers and subshells. They go by
// the chains that there would be if /proc could say which process of each script does its work.
import ./descriptions { Reach }
import ./durations { Length }
import ./report { Report }
import ./retries { Run, runs_of }
import ./retry_policy { Policy }
import ./signals { Handling, Signal }
import ./timeline
import ./timeout_model { Choice, Response, Seconds, Traps }
import ./wrappers { Layer, Wrapper }

data Process { traps: Traps, response: Response, leads_group: Bool }
type Subshells = List<Process> where it.size <= 2
data Script { top: Process, subshells: Subshells }

type Kind = watchdog | forwarder | gnu

data Guard {
  script: Script,
  due: Seconds?,
  signal: Choice,
  kill_after: Seconds?,
  reach: Reach,
  kind: Kind,
}

type Guards = List<Guard> where it.size <= 3

// Every process has just started.
data Case { guards: Guards, retry: Script, delay: Seconds, job: Process }

fn Guard.wrapper(self) -> Wrapper {
  Wrapper {
    timeout: @due.map(due => Length(1s * due)),
    signal: @signal.number,
    kill_after: @kill_after.map(grace => Length(1s * grace)),
    reach: @reach,
    passes_on_warnings: @kind != :watchdog,
    acts_as_gnu_timeout: @kind == :gnu,
  }
}

fn Process.add_to(self, edit layers: List<Layer>, wrapper: Wrapper, is_subshell: Bool) {
  pid = layers.size + 1
  handling = match @response {
    :catches => Handling { caught: @traps.mask }
    :blocks => Handling { blocked: @traps.mask }
    :ignores => Handling { ignored: @traps.mask }
  }

  group = if @leads_group { pid } else { layers.last()?.group else 0 }
  layers.push(Layer { pid, program: "p", age: 0s, group, is_subshell, handling, wrapper })
}

fn Script.add_to(self, edit layers: List<Layer>, wrapper: Wrapper) {
  @top.add_to(edit layers, wrapper, is_subshell: false)
  for subshell in @subshells { subshell.add_to(edit layers, Wrapper {}, is_subshell: true) }
}

fn Case.layers(self) -> List<Layer> {
  var layers = List<Layer>()
  for guard in @guards { guard.script.add_to(edit layers, guard.wrapper()) }
  @retry.add_to(edit layers, Wrapper { retry: Policy { retries: 5, delay: 1s * @delay } })
  @job.add_to(edit layers, Wrapper {}, is_subshell: false)
  layers
}

// Returns a chain for each choice of members, in which no process is anybody's subshell.
fn each_choice(layers: [Layer]) -> List<List<Layer>> {
  var chains: List<List<Layer>> = [layers.map(layer => Layer { ..layer, is_subshell: false })]
  var top = 0
  for depth, layer in layers {
    if not layer.is_subshell {
      top = depth
      continue
    }

    for chain in chains.filter(chain => chain[top].wrapper != Wrapper {}) {
      var moved = chain
      moved[depth].wrapper = replace(edit moved[top].wrapper, Wrapper {})
      chains.push(moved)
    }
  }

  chains
}

fn time_left(layers: [Layer]) -> Duration {
  timeline.build(layers).end_of_job(layers)?.at else durations.forever
}

fn brief_time(layers: [Layer]) -> Int {
  Report(layers, none).brief().cut(' ').0.to_int() else Int.max_value()
}

test "the time left is the least that any of a script's processes would give" (case: Case) {
  layers = case.layers()
  choices = each_choice(layers)
  expect choices.all(chain => time_left(layers) <= time_left(chain))
  expect choices.all(chain => brief_time(layers) <= brief_time(chain))

  // A warning that reaches a script is taken to be passed on by whichever process does its work.
  if case.guards.all(guard => guard.kind == :watchdog or guard.script.subshells.is_empty()) {
    expect choices.any(chain => time_left(layers) == time_left(chain))
    expect choices.any(chain => brief_time(layers) == brief_time(chain))
  }
}

fn is_impossible(run: Run) -> Bool { run.verdict is :impossible(_) }

test "a retry starts as soon as any would start it, and is only impossible if it is with each" (
  case: Case,
) {
  layers = case.layers()

  // With five retries, each has a run of its own.
  choices = each_choice(layers).map(chain => runs_of(chain))
  for index, run in runs_of(layers) {
    others = choices.map(runs => runs[index])
    expect others.all(other => run.earliest <= other.earliest)
    if is_impossible(run) { expect others.all(other => is_impossible(other)) }
    if run.verdict == :possible { expect others.all(other => other.verdict == :possible) }

    if case.guards.all(guard => guard.kind == :watchdog) {
      expect others.any(other => run.earliest == other.earliest)
    }

    // It stays impossible if it is with each, where one wrapper's KILL settles that.
    if case.guards is [guard] and others.all(other => is_impossible(other)) {
      expect is_impossible(run)
    }
  }
}

// Says whether this signal would end the job if the wrapper at `sender` sent it now.
fn would_end_job(sender: Size, signal: Signal, chain: [Layer], passes: fn(Layer) -> Bool) -> Bool {
  for target in sender + 1..chain.size {
    is_reached = target == sender + 1 or match chain[sender].wrapper.reach {
      :descendants => true
      :own_group => chain[target].group == chain[sender].group
      :child_group => chain[target].group == chain[sender + 1].group
      :child => false
    }

    if not is_reached { continue }

    reaction = chain[target].handling.reaction(signal)
    if target == chain.size - 1 { return reaction == :ends }
    if chain[target].wrapper.forwards(signal)
        and reaction != :ignores
        and passes(chain[target])
        and would_end_job(target, signal, chain, passes) {
      return true
    }
  }

  false
}

// Returns the wrappers whose warnings should have come since the job began, and would have ended
// it.
fn overdue_wrappers(chain: [Layer], passes: fn(Layer) -> Bool) -> List<Size> {
  List.filled_by(chain.size, depth => Size(depth)).filter(depth => {
    wrapper = chain[depth].wrapper
    chain[depth].deadline() is some(at)
      and -chain[chain.size - 1].age <= at < 0s
      and wrapper.signal != 9
      and not wrapper.acts_as_gnu_timeout
      and would_end_job(depth, wrapper.signal, chain, passes)
  })
}

test "there's no time left while a warning that would end the job is overdue, and only then" (
  case: Case,
  age: Seconds,
  job_delay: Seconds?,
) {
  var layers = case.layers()
  for edit layer in layers { layer.age = 1s * age + 0.5s }
  layers[layers.size - 1].age -= 1s * min(job_delay else 0, age)

  // A drawn timeout may not show a signal as ignored that it has already sent to its group.
  choices = each_choice(layers)
  surely = choices.flat_map(
    chain => overdue_wrappers(chain, layer => not layer.wrapper.ignores_after_sending())
  )
  if not surely.is_empty() {
    expect Report(layers, none).brief().starts_with("0 until ")
    expect not Report(layers, none).answer(0s).fits()
  }

  if choices is [_] {
    events = timeline.build(layers).events
    if overdue_wrappers(layers, _ => true).is_empty() {
      expect events.all(event => event.is_forced() or event.at >= 0s or not event.is_pending())
    }

    for run in runs_of(layers) {
      if run.verdict is :impossible(stop) { expect not surely.has(stop.depth) }
    }
  }
}
