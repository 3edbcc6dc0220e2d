// These tests compare the report with what nested timeouts go on to do, as timeout_model has it.
import ./timeout_model { Chain, Seconds, Timeout }

// The report is made `wait` seconds after the job's start, or just as the first process ends.
data Case { outer: Timeout, middle: Timeout?, inner: Timeout, wait: Seconds }

data Trial { chain: Chain, now: Int, report: Report }

// How the timeouts in a case begin: at once, or after their setups. A late timer is in a wrapper
// that the tool can only count from its fork.
type Beginning = at_once | after_setup | late_timers

fn Timeout.beginning(self, beginning: Beginning) -> Timeout {
  match beginning {
    :at_once => Timeout { ..self, setup: 0, is_described: false }
    :after_setup => Timeout { ..self, is_described: false }
    :late_timers => Timeout { ..self, is_described: true }
  }
}

fn Case.run(self, beginning: Beginning, is_outer_first: Bool) -> Trial {
  timeouts = [some(@outer), @middle, some(@inner)].filter_map(
    drawn => drawn.map(timeout => timeout.beginning(beginning))
  )
  chain = timeout_model.play(timeouts, is_outer_first)
  now = min(@wait - 1, chain.first_end() else @wait)
  Trial { chain, now, report: Report(chain.layers(now), none) }
}

fn trials(cases: [Case], beginnings: [Beginning], is_outer_first: Bool = true) -> List<Trial> {
  beginnings.flat_map(beginning => cases.map(case => case.run(beginning, is_outer_first)))
}

fn Trial.time_left(self) -> Duration? { timeline.end_of_job(@report.events, @report.layers)?.at }

test "the time left is just the time until nested timeouts end a process" (cases: List<Case>) {
  for trial in trials(cases, [:at_once, :after_setup]) {
    first_end = trial.chain.first_end()
    until_then = first_end.map(end => 1s * (end - trial.now))

    // A USR1 that the job catches doesn't end its time, though it may end a timeout on the way.
    if first_end is some(end) and trial.chain.job().received.has((end, 10)) {
      expect (trial.time_left() else durations.forever) >= 1s * (end - trial.now)
    } else {
      expect trial.time_left() == until_then
    }
  }
}

test "setup moves no deadline, and adds no doubt" (cases: List<Case>) {
  for case in cases {
    prompt = case.run(:at_once, true).report
    slow = case.run(:after_setup, true).report
    expect slow.events == prompt.events
    expect slow.cleanup_periods() == prompt.cleanup_periods()
    expect slow.all_retries() == prompt.all_retries()
    expect slow.notes() == prompt.notes()
  }
}

test "nested timeouts never kill the job sooner than the time left" (
  cases: List<Case>,
  is_outer_first: Bool,
) {
  for trial in trials(cases, Beginning.all, is_outer_first) {
    killed_at = trial.chain.job().ended_at else continue
    expect trial.time_left() is some(left) and left <= 1s * (killed_at - trial.now)
  }
}

test "a cleanup period that nested timeouts shorten is shown as cut" (cases: List<Case>) {
  for trial in trials(cases, Beginning.all) {
    killed_at = trial.chain.job().ended_at else continue
    late = trial.report.with_late_timers()
    for depth, timeout in trial.chain.timeouts {
      from = trial.chain.processes[depth].counting_from else continue
      grace = timeout.kill_after else continue
      if killed_at >= from + grace { continue }

      period = cleanup.periods(trial.report.events).first_where(each => each.warning.depth == depth)
      if period is some(shown) {
        expect trial.report.outcome(shown, late) != "not cut short"
      } else {
        // By /proc's start times, this timeout sends KILL before it's warned.
        expect timeout.signal == :kill
          and timeout.is_described
          and trial.chain.processes[0].forked_at < 0
      }
    }
  }
}

fn Trial.retries(self) -> List<Run> {
  retries.forecast(timeout_model.policy, @chain.retry_depth(), @report.layers, @report.events)
}

test "a retry is only called impossible if nested timeouts end its wrapper first" (
  cases: List<Case>,
  is_outer_first: Bool,
) {
  for trial in trials(cases, Beginning.all, is_outer_first) {
    run = trial.retries().first_where(run => run.verdict is :impossible(_)) else continue
    ended_at = trial.chain.processes[trial.chain.retry_depth()].ended_at
    expect ended_at is some(end) and 1s * (end - trial.now) < run.earliest
  }
}

test "a verdict says that a warning misses the retry wrapper just when it does" (
  cases: List<Case>,
) {
  for trial in trials(cases, [:at_once]) {
    depth = trial.chain.retry_depth()
    for run in trial.retries() {
      :doubtful(event) = run.verdict else continue
      if event.is_forced() { continue }

      at = trial.now + event.at.seconds()
      if trial.chain.first_end() is some(end) and end <= at { continue }

      arrives = trial.chain.processes[depth].received.has((at, event.signal))
      expect trial.report.verdict_text(run.verdict, depth).contains("misses") == not arrives
    }
  }
}
