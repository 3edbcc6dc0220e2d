// These tests compare the report with what nested timeouts go on to do, as timeout_model has it.
import ./command_tests/output { cells }
import ./processor { Usage }
import ./signals { Signal }
import ./timeout_model { Chain, Plain, Raised, Script, Seconds, Shell, OutsideTerm, Timeout }

// The report is made `wait` seconds after the job's start, or just as the first process ends.
data Case {
  outer: Timeout,
  middle: Timeout?,
  extra: Timeout?,
  inner: Timeout,
  retry: Plain,
  job: Plain,
  wait: Seconds,
}

data Trial { chain: Chain, now: Int, report: Report }

// How much of a case is used. Before `with_traps`, all but the timeouts catch all that they can.
table Beginning  | has_extra: Bool {
  at_once        | false
  after_setup    | false
  among_warnings | false  // Outer deadlines may fall during the setups.
  late_timers    | false  // The tool can only count them from their forks.
  four_deep      | true  // As among_warnings, with just the signals that every timeout catches.
  no_shells      | true  // The timeouts are as drawn.
  among_shells   | true  // Shells may stay between those of four_deep.
  with_traps     | true  // GNU timeouts, among processes that may not catch a warning.
  with_limits    | true  // The same, with processor limits too.
  with_alarm     | true  // As with_traps, but the innermost timeout sends ALRM.
  with_exits     | true  // As among_shells, but they may exit at a warning, as they may when drawn.
  as_drawn       | true
}

fn Timeout.beginning(self, beginning: Beginning) -> Timeout {
  alone = Timeout { ..self, shell: none }
  gnu = Timeout { ..alone, is_described: false, is_timed_from_fork: false, misses_tie: false }
  handled = Timeout { ..gnu, signal: if @signal is :int | :usr1 { :int } else { :term } }
  staying = @shell.map(shell => Shell { ..shell, exits_after: none })
  match beginning {
    :at_once => Timeout { ..gnu, setup: 0 }
    :after_setup => Timeout { ..gnu, is_early: false }
    :among_warnings => gnu
    :four_deep => handled
    :late_timers => Timeout { ..gnu, is_described: true, is_early: false }
    :no_shells => alone
    :among_shells => Timeout {
      ..handled,
      shell: staying.map(shell => Shell { ..shell, plain: Plain {} }),
    }
    :with_traps | :with_limits | :with_alarm => Timeout { ..gnu, shell: staying }
    :with_exits => Timeout {
      ..handled,
      shell: @shell.map(shell => Shell { ..shell, plain: Plain {} }),
    }
    :as_drawn => self
  }
}

fn Case.run(self, beginning: Beginning, is_outer_first: Bool) -> Trial? {
  extra = if beginning.has_extra { @extra } else { none }
  drawn = [some(@outer), @middle, extra, some(@inner)].filter_map(timeout => timeout)
  timeouts = drawn.map(timeout => timeout.beginning(beginning))
  whole = Script { timeouts, retry: @retry, job: @job }
  script = match beginning {
    :with_traps => whole.without_limits()
    :with_alarm => Script { ..whole.without_limits(), last_sends_alarm: true }
    :with_limits | :as_drawn => whole
    else => Script { timeouts }
  }

  observe(timeout_model.play(script, is_outer_first), @wait)
}

// Returns none if a process ends before the job is under way, so that there's nothing to ask about.
fn observe(chain: Chain, wait: Seconds) -> Trial? {
  if chain.first_end() is some(end) and end <= 0 { return none }

  now = min(wait - 1, chain.first_end() else wait)
  Trial { chain, now, report: Report(chain.layers(now), none) }
}

fn trial_of(
  timeouts: List<Timeout>,
  is_outer_first: Bool = true,
  retry: Plain = Plain {},
) -> Trial {
  observe(timeout_model.play(Script { timeouts, retry }, is_outer_first), 1)
    else panic("the job didn't start")
}

fn trials(cases: [Case], beginnings: [Beginning], is_outer_first: Bool = true) -> List<Trial> {
  beginnings.flat_map(beginning => cases.filter_map(case => case.run(beginning, is_outer_first)))
}

fn Trial.time_left(self) -> Duration? { @report.timeline.end_of_job(@report.layers)?.at }

fn Trial.until(self, time: Int?) -> Duration {
  time.map(at => 1s * (at - @now)) else durations.forever
}

// In the others, a timer may have been set later than the tool can tell, or may never go off.
const exact = Beginning.all.filter(
  each => each is not :late_timers | :no_shells | :with_alarm | :with_exits | :as_drawn
)

// A warning that the job catches doesn't end its time, though it may end an ancestor on the way.
// Otherwise the two bounds here are the same.
test "the time left is just the time until nested timeouts end a process" (cases: List<Case>) {
  for trial in trials(cases, exact) {
    outcomes = trial.chain.with_any_ties()
    left = trial.time_left() else durations.forever

    // If an outcome's time was up before the report, it isn't the one that the tool saw.
    ends = outcomes.filter_map(chain => chain.time_up).filter(end => end >= trial.now)
    expect left <= trial.until(ends.min())
    expect left >= trial.until(outcomes.filter_map(chain => chain.first_end()).min())
  }
}

test "a timeout isn't shown to pass on a signal that it has already sent to its group" (
  cases: List<Case>,
) {
  for trial in trials(cases, exact) {
    for event in trial.report.timeline.events.filter(event => event.is_passed_on) {
      process = trial.chain.processes[event.depth]
      at = trial.now + event.at.seconds()
      has_sent_it = process.signal == event.signal and process.alarms[0] < at
      expect not (has_sent_it and process.dropped.has((at, event.signal)))
    }
  }
}

test "setup moves no deadline, and adds no doubt" (cases: List<Case>) {
  for case in cases {
    [prompt, slow] = trials([case], [:at_once, :after_setup]).map(trial => trial.report)
      else panic("the job didn't start")
    expect slow.timeline.events == prompt.timeline.events
    expect slow.cleanup_periods() == prompt.cleanup_periods()
    expect slow.all_retries() == prompt.all_retries()
    expect slow.notes() == prompt.notes()
  }
}

test "nested timeouts never end the job sooner than the time left" (
  cases: List<Case>,
  is_outer_first: Bool,
) {
  for trial in trials(cases, Beginning.all, is_outer_first) {
    killed_at = trial.chain.job().ended_at else continue
    expect trial.time_left() is some(left) and left <= 1s * (killed_at - trial.now)
  }
}

// Returns the times that the summary gives, each with whether it's an estimate.
fn Trial.times_given(self) -> List<(Duration, Bool)> {
  @report.summary().lines()[2..].filter_map(line => {
    figure = (try line.cut(':').1).trim().cut(',').0
    length = if figure.starts_with("none") { "0s" } else { figure.trim_prefix("about ") }
    (try durations.parse(length.replace(" ", ""), :s), figure.starts_with("about "))
  })
}

// Returns the signals from `now` on that the job doesn't ignore. Any of them could be its last.
fn heard_by_job(chain: Chain, now: Int) -> List<(Int, Signal)> {
  job = chain.job()
  job.received.filter(
    ((at, signal)) => at >= now
      and not (job.plain.response == :ignores and job.plain.survives(signal))
  )
}

test "whichever coming signal the job ends at, the summary gave a time no later" (
  cases: List<Case>,
  is_outer_first: Bool,
) {
  for trial in trials(cases, Beginning.all, is_outer_first) {
    given = trial.times_given()
    for (at, signal) in heard_by_job(trial.chain, trial.now) {
      may_be_estimate = signal == signals.xcpu or signal == signals.kill
      expect given.any(
        ((time, is_estimate)) => time <= trial.until(at) and (may_be_estimate or not is_estimate)
      )
    }
  }
}

test "the summary gives no time before a process ends or the job hears a signal" (
  cases: List<Case>,
) {
  for trial in trials(cases, exact) {
    outcomes = trial.chain.with_any_ties()
    ends = outcomes.filter_map(chain => chain.first_end())
    heard = outcomes.flat_map(chain => heard_by_job(chain, trial.now).map(each => each.0))

    // The model only sends the first XCPU, where Linux goes on sending them to a job past its
    // limit.
    is_past_limit = trial.chain.job().plain.limit is some(limit) and limit.due < trial.now
    for (time, is_estimate) in trial.times_given() {
      expect time >= trial.until((ends + heard).min()) or (is_estimate and is_past_limit)
    }
  }
}

test "a report is complete if no warning came from outside, and no timer may be late" (
  cases: List<Case>,
) {
  for trial in trials(cases, exact) { expect trial.report.is_complete() }
}

// Returns the trials as they would be if any one process above the retry wrapper had just had a
// TERM from outside, and none had ended.
fn disturbed(cases: [Case]) -> List<Trial> {
  var found = List<Trial>()
  for undisturbed in trials(cases, Beginning.all) {
    now = undisturbed.now
    for depth in 0..undisturbed.chain.retry_depth() {
      script = Script { ..undisturbed.chain.script, outside_term: OutsideTerm { at: now, depth } }
      chain = timeout_model.play(script, is_outer_first: true)
      if chain.first_end() is some(end) and end <= now { continue }

      found.push(Trial { chain, now, report: Report(chain.layers(now), none) })
    }
  }

  found
}

test "after a warning from outside, the summary gives no more time than there is" (
  cases: List<Case>,
) {
  for trial in disturbed(cases) {
    killed_at = trial.chain.job().ended_at else continue
    left = trial.until(killed_at)
    if trial.report.is_complete() {
      expect trial.time_left() is some(time) and time <= left
    } else {
      expect trial.times_given() == [(0s, false)]
    }
  }
}

test "after a warning from outside, no retry that comes too late is called possible" (
  cases: List<Case>,
) {
  for trial in disturbed(cases) {
    ended_at = trial.chain.processes[trial.chain.retry_depth()].ended_at else continue
    for run in trial.retries() {
      if run.verdict is :possible | :only_if_quick(_) {
        expect timeout_model.policy.total_pause(run.last) <= trial.until(ended_at)
      }
    }
  }
}

// Returns each timeout whose cleanup period the job's end falls in, with its depth.
fn shortened_periods(chain: Chain) -> List<(Size, Timeout)> {
  (ended_at, ended_by) = chain.end_of_job() else return []
  var found = List<(Size, Timeout)>()
  for depth, process in chain.processes {
    timeout = process.timeout else continue
    from = process.counting_from else continue
    grace = timeout.kill_after else continue
    if not (from <= ended_at < from + grace) { continue }

    // A job that doesn't handle the period's own warning has no cleanup to cut.
    if ended_by != 9 and not chain.job().plain.survives(process.begun_with) { continue }

    found.push((depth, timeout))
  }

  found
}

test "a cleanup period that nested timeouts shorten is shown as cut" (
  cases: List<Case>,
  is_outer_first: Bool,
) {
  for trial in trials(cases, Beginning.all, is_outer_first) {
    report = trial.report
    findings = cleanup.findings(report.periods, report.timeline.events, report.layers)
    for (depth, timeout) in shortened_periods(trial.chain) {
      if findings.first_where(each => each.period.warning.depth == depth) is some(shown) {
        expect report.outcome_text(shown.outcome) != "not cut short"
      } else {
        // By /proc's start times, this timeout sends KILL before it's warned.
        expect timeout.signal == :kill
          and timeout.is_described
          and trial.chain.processes[0].forked_at < 0
      }
    }
  }
}

test "a period is lost if a warning that the job handles comes along with one that it doesn't" {
  timeouts: List<Timeout> = [
    Timeout { due: 1, signal: :int },
    Timeout { due: 1 },
    Timeout { due: 2, kill_after: 1, signal: :int },
  ]
  chain = timeout_model.play(Script { timeouts, job: Plain { traps: :int_only } }, true)
  expect chain.end_of_job() == (1, signals.term)
  expect Report(chain.layers(0), none).cleanup_periods().contains("lost entirely to TERM")
}

test "a processor limit's own period is shown as cut if a timeout ends the job first" (
  cases: List<Case>,
) {
  for trial in trials(cases, [:with_limits, :as_drawn]) {
    job = trial.chain.job()
    limit = job.plain.limit else continue
    grace = limit.hard_after else continue
    (ended_at, ended_by) = trial.chain.end_of_job() else continue
    if ended_by == signals.xcpu or ended_at >= limit.due + grace { continue }

    row = trial.report.cleanup_periods()
      .lines()
      .first_where(line => line.starts_with("  XCPU at the processor limit of job"))
    expect row is some(text) and text.contains(" about ") and not text.contains("not cut short")
    expect ended_by != 9 or (row is some(cut) and cut.contains("KILL from "))
  }
}

test "estimates are marked, and don't change the time left by fixed deadlines" (cases: List<Case>) {
  for trial in trials(cases, [:as_drawn]) {
    report = trial.report
    unlimited = timeline.build(report.layers.map(layer => Layer { ..layer, usage: Usage {} }))
    expect report.timeline.without_estimates().end_of_job(report.layers)?.at
      == unlimited.end_of_job(report.layers)?.at

    for line in (report.summary() + report.timeline_section()).lines() {
      expect line.contains("about ") == line.contains("processor limit")
    }

    for line in report.timeline_section().lines() {
      expect line.contains(" estimate ") == line.contains("processor limit")
    }
  }
}

fn Trial.retries(self, delay: Seconds = 1) -> List<Run> {
  retries.forecast(
    Policy { ..timeout_model.policy, delay: 1s * delay },
    @chain.retry_depth(),
    @report.layers,
    @report.timeline,
    @report.timeline.volleys(@report.layers),
  )
}

test "a retry is only called impossible if nested timeouts end its wrapper first" (
  cases: List<Case>,
  is_outer_first: Bool,
) {
  for trial in trials(cases, Beginning.all, is_outer_first) {
    trial.expect_no_impossible_retry_is_made()
  }
}

test "no retry that's called impossible is made after a warning that shows as a countdown" (
  cases: List<Case>,
) {
  for trial in disturbed(cases) {
    depth = trial.chain.script.outside_term?.depth else panic("nothing disturbed it")
    if trial.report.timeline.untimed_countdowns.any(countdown => countdown.depth == depth) {
      trial.expect_no_impossible_retry_is_made()
    }
  }
}

fn Trial.expect_no_impossible_retry_is_made(self) {
  ended_at = @chain.processes[@chain.retry_depth()].ended_at
  for delay in [Seconds(1), 5] {
    starts = @chain.retry_starts(@now, delay)
    for run in @retries(delay) {
      expect run.earliest <= @until(starts[run.first - 1])
      if run.verdict is :impossible(_) {
        expect ended_at is some(end) and 1s * (end - @now) < run.earliest
      }
    }
  }
}

test "the earliest starts count no warning that the retry wrapper doesn't get" (
  cases: List<Case>,
  delay: Seconds,
) {
  for trial in trials(cases, [:at_once]) {
    // The report allows for either order at a tie, and for warnings from timeouts that have ended.
    timeouts = trial.chain.processes.filter(process => process.timeout is not none)
    if Set.of(timeouts.map(process => process.alarms[0])).size < timeouts.size { continue }
    if trial.report.timeline.events.any(event => event.is_unsure) { continue }

    starts = trial.chain.retry_starts(trial.now, delay)
    for run in trial.retries(delay) {
      if run.earliest >= trial.until(trial.chain.first_end()) { break }
      expect run.earliest == trial.until(starts[run.first - 1])
    }
  }
}

test "a KILL that an exit calls off has its note" (cases: List<Case>, is_outer_first: Bool) {
  for case in cases {
    [staying, trial] = trials([case], [:among_shells, :with_exits], is_outer_first) else continue
    depth = trial.chain.retry_depth()
    killed_at = staying.chain.processes[depth].ended_at else continue
    if trial.chain.processes[depth].ended_at is not none { continue }

    for stop in trial.report.timeline.events.filter(
      event => event.is_forced() and not event.is_unsure
    ) {
      sender_ended_at = staying.chain.processes[stop.depth].ended_at
      if sender_ended_at is some(end) and end < killed_at { continue }

      if stop.at == trial.until(killed_at) and stop.reaches(depth, trial.report.layers) {
        note = "{label(trial.report.layers[stop.depth])} may never send its KILL"
        expect trial.report.notes().any(each => each.starts_with(note))
      }
    }
  }
}

fn Trial.expect_retries_go_on(self) {
  expect @chain.processes[@chain.retry_depth()].ended_at is none
  expect not @report.all_retries().contains("impossible")
}

test "a second warning that's passed on can end a timeout before or just at its KILL" {
  trial_of([
    Timeout { due: 2 },
    Timeout { due: each(5, 7), signal: :usr1 },
    Timeout { due: 7, kill_after: each(none, some(6)), signal: :usr1 },
    Timeout { due: 8, kill_after: 5, is_foreground: true },
  ]).expect_retries_go_on()
}

test "a timeout that just missed a warning can start an inner countdown at its own deadline" {
  trial_of(
    timeouts: [
      Timeout { due: 2, is_early: true },
      Timeout { due: 6, kill_after: 1, setup: 2, misses_tie: true },
      Timeout { due: 7, kill_after: 2, signal: :int, setup: 1 },
      Timeout { due: 2, kill_after: 6 },
    ],
    is_outer_first: false,
  ).expect_retries_go_on()
}

const bare_shell = Shell { plain: Plain { traps: :nothing } }

test "a warning that a timeout ignores isn't relied on to end the retry wrapper" {
  timeouts: List<Timeout> = [
    Timeout { due: 1, is_foreground: true },
    Timeout { due: 2, is_early: true, kill_after: 8 },
    Timeout { due: 6, signal: :int, is_foreground: true, setup: 3, shell: bare_shell },
  ]
  trial_of(timeouts, retry: Plain { traps: :int_only }).expect_retries_go_on()
}

test "a warning isn't relied on if the same signal from an inner timeout may end its sender" {
  timeouts: List<Timeout> = [
    Timeout { due: 3, kill_after: 7 },
    Timeout { due: 3, is_foreground: true },
    Timeout { due: 6, is_foreground: true, shell: bare_shell },
  ]
  trial_of(timeouts, is_outer_first: false, retry: Plain { traps: :nothing }).expect_retries_go_on()
}

test "a warning isn't relied on if it may have been sent before the retry wrapper started" {
  timeouts: List<Timeout> = [
    Timeout { due: 3, is_early: true, kill_after: 4, is_foreground: true },
    Timeout { due: 5, signal: :kill, setup: 2, is_described: true },
    Timeout { due: 8, is_foreground: true, setup: 2 },
  ]
  trial = trial_of(timeouts, retry: Plain { traps: :nothing })
  expect trial.chain.processes[trial.chain.retry_depth()].ended_at == 8
  expect not trial.report.all_retries().contains("impossible")
}

test "a verdict says that a warning misses the retry wrapper just when it does" (
  cases: List<Case>,
) {
  for trial in trials(cases, [:at_once]) {
    depth = trial.chain.retry_depth()
    for run in trial.retries() {
      :doubtful(event) = run.verdict else continue
      if event.is_forced() { continue }

      at = trial.now + event.at.seconds()
      if trial.chain.first_end() is some(end) and end <= at { continue }

      arrives = trial.chain.processes[depth].received.has((at, event.signal))
      expect trial.report.verdict_text(run.verdict, depth).contains("misses") == not arrives
    }
  }
}

// The model's deadlines fall on whole seconds, and these needs fall on and between them.
type HalfSeconds = Int where 0 <= it <= 20

test "the work only fits if the summary gives that long, and the job hears nothing sooner" (
  cases: List<Case>,
  halves: HalfSeconds,
) {
  need: Length = 500ms * halves
  for trial in trials(cases, Beginning.all) + disturbed(cases) {
    if not trial.report.answer(need).fits() { continue }

    expect not trial.report.summary().contains(" none")
    expect trial.times_given().all(((time, _)) => time >= need)
    if trial.chain.script.outside_term is none {
      for (at, signal) in trial.chain.job().received {
        // A processor limit that's been passed is on the timeline at 0s.
        expect trial.until(at) >= need or (need == 0s and signal == signals.xcpu)
      }
    }
  }
}

test "the work fits if no timer or processor limit is due before it's done" (
  cases: List<Case>,
  halves: HalfSeconds,
) {
  need: Length = 500ms * halves
  for trial in trials(cases, exact) {
    due = trial.chain.processes.flat_map(process => process.alarms)
      + trial.chain.processes.filter_map(
        process => process.plain.limit.map(limit => Int(limit.due))
      )
    if trial.until(due.min()) >= need { expect trial.report.answer(need).fits() }
  }
}

// Plays the trial again, undisturbed, with the new values as the report prints them.
fn Trial.rerun(self, need: Length, is_outer_first: Bool) -> Chain {
  var script = Script { ..@chain.script, outside_term: none }
  for line in @report.for_a_rerun(need).lines() {
    [process, setting, present, new, _] = cells(line) else continue
    depth = @report.layers.find_where(layer => label(layer) == process) else continue
    added = (durations.parse(new.trim_prefix("about "), :s) else panic("it isn't a time"))
      - (durations.parse(present, :s) else panic("it isn't a time"))
    expect added > 0s

    edit raised = script.raised.get_or_insert(depth, Raised {})
    match setting {
      "timeout" => raised.timeout = added
      "soft limit" => raised.soft = added
      "hard limit" => raised.hard = added
      else => panic("the model has no such setting")
    }
  }

  timeout_model.play(script, is_outer_first)
}

test "with the new values, no process gets a signal before the work is done" (
  cases: List<Case>,
  halves: HalfSeconds,
  is_outer_first: Bool,
) {
  need: Length = 500ms * halves
  for trial in trials(cases, Beginning.all) + disturbed(cases.first_items(2)) {
    again = trial.rerun(need, is_outer_first)
    for process in again.processes {
      expect process.received.all(((at, _)) => trial.until(at) >= need)
    }

    expect Report(again.layers(trial.now), none).timeline.events.all(event => event.at >= need)
  }
}

// Returns the rows of the section's table of cleanup periods, without the spaces that line them up.
fn cut_rows(section: Str) -> List<Text> {
  (_, some(rows)) = section.cut_text(" Outcome\n") else return []
  rows.lines()
    .filter(row => not row.ends_with("not cut short"))
    .map(row => row.words().list().join(" "))
}

fn is_row_of(row: Str, layer: Layer) -> Bool { row.cut(')').0.ends_with("({layer.pid}") }

test "each period that's cut in the rerun is shown, as a report in the rerun would show it" (
  cases: List<Case>,
  halves: HalfSeconds,
  is_outer_first: Bool,
) {
  need: Length = 500ms * halves
  for trial in trials(cases, Beginning.all) + disturbed(cases.first_items(2)) {
    again = trial.rerun(need, is_outer_first)
    shown = cut_rows(trial.report.for_a_rerun(need))

    // With no need, a deadline may be at this very moment. The report is made just before it.
    var layers = again.layers(trial.now)
    if need == 0s {
      for edit layer in layers { layer.timer_count = min(layer.timer_count, 1) }
    }

    report = Report(layers, none)
    listed = cut_rows(report.cleanup_periods())
    expect shown.first_items(listed.size) == listed

    // Any other is one that that report doesn't list at all.
    for row in shown[listed.size..] {
      expect row.contains("if a timer was set late")
      expect not report.periods.any(period => is_row_of(row, report.layers[period.warning.depth]))
    }

    // The model would put a limit that's reached between two seconds inside a later period.
    has_limit = again.job().plain.limit is not none
    if has_limit and halves % 2 == 1 { continue }

    for (depth, _) in shortened_periods(again) {
      expect shown.any(row => is_row_of(row, report.layers[depth]))
    }
  }
}

// Returns the time that a script would read from --brief.
fn Trial.brief_time(self) -> Duration {
  word = @report.brief().words().get(0) else panic("the line is blank")
  if word == "inf" { return durations.forever }
  1s * (word.parse_digits(10) else panic("it isn't a whole number"))
}

test "--brief gives the least time in the summary, and says if that's an estimate" (
  cases: List<Case>,
) {
  for trial in trials(cases, Beginning.all) + disturbed(cases) {
    given = trial.times_given()
    least = given.map(each => each.0).min() else durations.forever
    expect trial.brief_time() == least

    line = trial.report.brief()
    expect least == durations.forever or given.has((least, line.contains("[estimate]")))
    expect line.contains("[estimate]") == line.contains("processor limit")
  }
}

test "the job neither ends nor hears a signal within the time that --brief gives" (
  cases: List<Case>,
  is_outer_first: Bool,
) {
  for trial in trials(cases, Beginning.all, is_outer_first) {
    time = trial.brief_time()
    expect time <= trial.until(trial.chain.job().ended_at)
    for (at, _) in heard_by_job(trial.chain, trial.now) { expect time <= trial.until(at) }
  }

  for trial in disturbed(cases) {
    expect trial.brief_time() <= trial.until(trial.chain.job().ended_at)
  }
}
