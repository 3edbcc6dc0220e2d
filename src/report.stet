// Asks the other modules for their findings, and words those for a person to read.
import printf
import unicode
import ./cleanup { Condition, Cut, Finding, Outcome, Period }
import ./durations { Length, show }
import ./fit { Answer }
import ./gaps { Gap }
import ./proc_files { Pid }
import ./processor { Rate }
import ./rerun { Raise }
import ./retries { Forecast, Run, Verdict }
import ./retry_policy { Policy }
import ./signals { Reaction }
import ./timeline { UntimedCountdown, Event, TimeLeft, Timeline }
import ./wrappers { Layer }

pub type Report {
  layers: List<Layer>,  // The outermost comes first, and the job last.
  hidden_parent: Pid?,
  timeline: Timeline,
  periods: List<Period>,
  gaps: List<Gap>,
}

pub fn Report.new(take layers: List<Layer>, hidden_parent: Pid?) -> Report {
  require not layers.is_empty()

  built = timeline.build(layers)
  periods = cleanup.periods(built.events)
  found = gaps.find(layers, hidden_parent, built)
  Report { layers, hidden_parent, timeline: built, periods, gaps: found }
}

fn Report.job_depth(self) -> Size { @layers.size - 1 }
fn Report.job(self) -> read Layer { @layers[@job_depth()] }

pub fn Report.is_complete(self) -> Bool { @gaps.is_empty() }

pub fn Report.answer(self, need: Length) -> Answer {
  fit.answer(need, @timeline, @layers, is_complete: @is_complete())
}

pub fn Report.render(self, need: Length?) -> Text {
  sections = [
    list_section(
      "Incomplete: there may be less time than this shows",
      @gaps.map(gap => @gap_text(gap)),
    ),
    @summary(need),
    need.map(length => @for_a_rerun(length)) else "",
    @timeline_section(),
    @cleanup_periods(),
    @all_retries(),
    @processor_limits(),
    @processes(),
    list_section("Notes", @notes()),
  ]
  sections.filter(section => not section.is_empty()).join("\n")
}

// The one line of `--brief`. Scripts read its first word, and the rest is for a log.
pub fn Report.brief(self) -> Text {
  // It's one line, whatever the processes are called.
  claim result.size > 0
  claim every at in 0..result.size { (result[at] == '\n') == (at == result.size - 1) }

  var line = "inf"
  if @timeline.soonest_end(@layers) is some(end) {
    line = "{end.seconds_left()} until {@describe(end)}"
    if end.basis == :estimate { line.add(" [estimate]") }
  }

  if not @is_complete() { line.add(" [incomplete]") }
  "{printf.replace_control_chars(line)}\n"
}

fn Report.gap_text(self, gap: Gap) -> Text {
  match gap {
    :hidden_parent(pid) => "process {pid} and those above it are hidden"
    :unreadable(depth, reason) => "{label(@layers[depth])} is left out: {reason}"
    :outer_alarm(depth, alarm) =>
      "{label(@layers[depth])} takes {@describe(alarm)} for its own timer, and may send KILL sooner"
    :untimed_countdown(countdown) => "{label(@layers[countdown.depth])} began its countdown at an unknown time, and may send KILL at any time in the next {show(countdown.length)}"
    :job_is_wrapper =>
      "{label(@job())} is itself a wrapper: give the ID of the process that it runs"
  }
}

fn Report.summary(self, need: Length? = none) -> Text {
  first = if @timeline.first_to_strike() is some(event) {
    "{@describe(event)}, {when(event)}"
  } else {
    "nothing"
  }

  var lines = ["First to strike:   {first}"] + @times_left()
  if need is some(length) {
    lines.push("Need {show(length)}:  {@answer_text(@answer(length))}")
  }

  list_section("Job {label(@job())}", lines)
}

fn Report.answer_text(self, answer: Answer) -> Text {
  match answer {
    :no(end) => "no, because of {@describe(end)}"
    :incomplete => "doubtful, since the report is incomplete"
    :doubtful(first) => "doubtful, because of {@describe(first)}"
    :probably => "probably, at the measured rate"
    :yes => "yes"
  }
}

fn Report.times_left(self) -> List<Text> {
  if @timeline.shortest_untimed(@job_depth()) is some(countdown) {
    return ["Time really left:  none for certain, since {@countdown_text(countdown)}"]
  }

  left = @timeline.time_left(@layers)
  var lines: List<Text> = ["Time really left:  {@time_until(left)}"]
  if left.early_exit is some(warning) { lines.push(@early_exit_line(warning)) }

  // An estimate may not come true, so it never hides the fixed deadline behind it.
  fixed = @timeline.without_estimates().time_left(@layers)
  if left.end?.basis == :estimate { lines.push("By fixed deadline: {@time_until(fixed)}") }
  if fixed.early_exit is some(warning) { lines.push_unique(@early_exit_line(warning)) }

  lines
}

fn Report.countdown_text(self, countdown: UntimedCountdown) -> Text {
  source = label(@layers[countdown.depth])
  "KILL from {source} may come at any time in the next {show(countdown.length)}"
}

fn Report.early_exit_line(self, warning: Event) -> Text {
  condition = "if the job exits at {@describe(warning)}"
  if warning.at < 0s {
    return "Or as little as:   none, {condition}, which is overdue"
  }

  "Or as little as:   {distance(warning)}, {condition}"
}

fn Report.time_until(self, left: TimeLeft) -> Text {
  end = left.end else {
    if left.early_exit is not none { return "no limit, if the job outlives its warnings" }
    return "nothing was found that would end the job"
  }

  if end.at < 0s { return "none, since {@describe(end)} is overdue" }

  until = "{distance(end)}, until {@describe(end)}"
  if end.victim(@layers) != @job_depth() { return "{until}, which {@effect(end)}" }
  if end.is_forced() { until } else { "{until}, which the job doesn't handle" }
}

fn Report.for_a_rerun(self, need: Length) -> Text {
  settled = rerun.settle(@layers, need)
  var rows = List<List<Text>>()
  for depth, layer in @layers {
    rows += rerun.raises(layer, settled[depth], need).map(raise => raise_row(layer, raise))
  }

  var lines = table_lines(["Process", "Setting", "Present", "New", "Why"], rows)
  if rows.is_empty() { lines.push("nothing to raise") }
  if not @is_complete() {
    lines.push("The report is incomplete, so more may need raising.")
  }

  still_cut = cleanup.cut_periods(settled).map(finding => @period_row(finding))
  lines += table_lines(["Cleanup still cut after", "Allowed", "Outcome"], still_cut)
  list_section("For a rerun", lines)
}

fn raise_row(layer: Layer, raise: Raise) -> List<Text> {
  about = if raise.setting.is_estimate { "about " } else { "" }
  [
    label(layer),
    raise.setting.label,
    durations.in_seconds(raise.present),
    raise.raised.map(length => about + durations.in_seconds(length)) else "no limit",
    if raise.is_for_cleanup { "for cleanup" } else { "for the work" },
  ]
}

fn Report.timeline_section(self) -> Text {
  rows = @timeline.events.map(event => row([
    when(event),
    if event.is_forced() { "forced stop" } else { "warning" },
    event.basis.name,
    @describe(event),
    @effect(event),
  ]))
  table_section("Timeline", ["When", "Kind", "Basis", "What", "Effect"], rows)
}

fn Report.describe(self, event: Event) -> Text {
  source = label(@layers[event.depth])
  match event.basis {
    :fixed if event.is_passed_on => "{signals.name(event.signal)} passed on by {source}"
    :fixed => "{signals.name(event.signal)} from {source}"
    :estimate => "{signals.name(event.signal)} at the processor limit of {source}"
  }
}

fn Report.effect(self, event: Event) -> Text {
  if not event.is_pending() { return "past" }
  if event.at < 0s { return "overdue" }
  if not event.is_aimed_at(@job_depth()) { return "strikes only that process" }
  if event.victim(@layers) is some(victim) and victim != @job_depth() {
    return "ends {label(@layers[victim])} but misses the job"
  }

  if not @reaches_job(event) { return "misses the job" }
  reaction_text(@job().handling.reaction(event.signal))
}

fn Report.reaches_job(self, event: Event) -> Bool { event.reaches(@job_depth(), @layers) }

table reaction_text(reaction: Reaction) -> Str {
  :ends    => "ends the job"
  :catches => "the job catches it"
  :ignores => "the job ignores it"
  :blocks  => "the job blocks it"
  :pauses  => "pauses the job"
}

fn when(event: Event) -> Text {
  if event.at < 0s { "{distance(event)} ago" } else { "in {distance(event)}" }
}

fn distance(event: Event) -> Text { span(event.at, [event]) }

// Every time that's worked out from events goes through here, so an estimate is always marked.
fn span(length: Duration, from: [Event]) -> Text {
  if from.any(event => event.basis == :estimate) { "about {show(length)}" } else { show(length) }
}

fn Report.cleanup_periods(self) -> Text {
  rows = cleanup.findings(@periods, @timeline.events, @layers).map(finding => @period_row(finding))
  table_section("Cleanup periods", ["After", "Allowed", "Outcome"], rows)
}

fn Report.period_row(self, finding: Finding) -> List<Text> {
  warning = finding.period.warning
  condition = if finding.needs_late_timer { condition_text(:late_timer) } else { "" }
  [
    @describe(warning),
    span(finding.period.end - warning.at, [warning]),
    "{condition}{@outcome_text(finding.outcome)}",
  ]
}

fn Report.outcome_text(self, outcome: Outcome) -> Text {
  match outcome {
    :whole => "not cut short"
    :cut(condition, cuts) =>
      condition_text(condition) + cuts.map(cut => @cut_text(cut)).join("; or else ")
  }
}

table condition_text(condition: Condition) -> Str {
  :as_shown       => ""
  :late_timer     => "if a timer was set late, "
  :missed_warning => "if a warning is missed, at worst "
  :both           => "if a timer was set late and a warning is missed, at worst "
}

fn Report.cut_text(self, cut: Cut) -> Text {
  warning = cut.period.warning
  kept = cut.stop.at - warning.at
  caveat = if cut.stop.surely_reaches(@job_depth(), @layers) {
    ""
  } else {
    ", though the job may outlive that as an orphan"
  }

  if kept > 0s {
    return "cut to {span(kept, [warning, cut.stop])} by {@describe(cut.stop)}{caveat}"
  }

  doubt = if [warning, cut.stop].any(event => event.basis == :estimate) { "probably " } else { "" }
  "{doubt}lost entirely to {@describe(cut.stop)}{caveat}"
}

fn Report.all_retries(self) -> Text {
  retries.forecasts(@layers, @timeline).map(forecast => @retries_of(forecast)).join("\n")
}

fn Report.retries_of(self, forecast: Forecast) -> Text {
  depth = forecast.depth
  policy = forecast.policy
  var title = "Retries by {label(@layers[depth])}, counted from now"
  used = retries.most_used(policy, depth, @layers)
  if used > 0 and policy.retries != retry_policy.unlimited {
    title.add(" (up to {used} of its {policy.retries} may be used up already)")
  }

  rows = forecast.runs.map(run => row([
    numbers(run),
    "in {show(run.earliest)}",
    run.if_timed_out.map(start => "in {show(start)}") else "-",
    @verdict_text(run.verdict, depth),
  ]))
  table_section(title, ["Retry", "Earliest start", "If attempts time out", "Verdict"], rows)
}

fn numbers(run: Run) -> Text {
  if run.last == retry_policy.unlimited { return "{run.first} and later" }
  if run.first == run.last { "{run.first}" } else { "{run.first} to {run.last}" }
}

fn Report.verdict_text(self, verdict: Verdict, depth: Size) -> Text {
  match verdict {
    :possible => "possible"
    :only_if_quick(event) => "possible, but after {@describe(event)} if attempts time out"
    :doubtful(event) if not event.reaches_any_member(depth, @layers) =>
      "doubtful: after {@describe(event)}, which misses this wrapper"
    :doubtful(event) => "doubtful: after {@describe(event)}"
    :at_risk(countdown) => "doubtful: {@countdown_text(countdown)}"
    :impossible(stop) => "impossible: after {@describe(stop)}"
  }
}

fn Report.processor_limits(self) -> Text {
  rows = @layers.filter(layer => layer.usage.limits.is_limited()).map(layer => row([
    label(layer),
    show(layer.usage.used),
    limit_text(layer.usage.limits.soft),
    limit_text(layer.usage.limits.hard),
    rate_text(layer.usage.rate),
  ]))
  table_section("Processor limits", ["Process", "Used", "Soft", "Hard", "Rate"], rows)
}

fn limit_text(limit: Length?) -> Text { limit.map(length => show(length)) else "none" }

fn rate_text(measured: Rate?) -> Text {
  rate = measured else return "not measured"
  if rate.used == 0s { return "idle for {show(rate.over)}, so no estimate" }
  percent = 100.0 * rate.used.float_seconds() / rate.over.float_seconds()
  share = "{percent.to_fixed(1)}% of a core"
  if rate.is_average { return "{share}, on average since its start" }
  "{share} over {show(rate.over)}"
}

fn Report.notes(self) -> List<Text> {
  var notes = List<Text>()
  for depth, layer in @layers {
    if not @timeline.events.any(event => event.depth == depth and event.basis == :fixed) {
      continue
    }

    if wrappers.is_suspended(depth, @layers) {
      notes.push("{label(layer)} is suspended, and sends nothing until it's resumed.")
    }

    if @timeline.may_lose_kill(depth, @layers) {
      notes.push(
        "{label(layer)} may never send its KILL: an earlier deadline ends it or its child, and the job lives on."
      )
    }

    if layer.wrapper.halts_own_countdown() {
      signal = signals.name(layer.wrapper.signal)
      notes.push("{label(layer)} may never send its KILL: its own {signal} halts its countdown.")
    }

    if timeline.notable_wait(@layers, depth) is some(wait) {
      notes.push(
        "{label(layer)} is {show(wait)} older than its child. If it set its timer that late, its deadlines are that much later."
      )
    }
  }

  top = @layers[0]
  if top.pid != 1 and @hidden_parent is none {
    notes.push(
      "{label(top)} has no parent in this PID namespace, so any wrappers outside it can't be seen."
    )
  }

  notes
}

// Other arguments aren't shown, since they may hold secrets.
fn Report.processes(self) -> Text {
  rows = @layers.map(layer => row(["{layer.pid}", layer.program, show(layer.age), duties(layer)]))
  table_section(
    "Processes, from the outermost to the job",
    ["PID", "Program", "Age", "Read as"],
    rows,
  )
}

fn duties(layer: Layer) -> Text {
  if layer.unreadable is not none { return "unreadable" }

  wrapper = layer.wrapper
  var parts = List<Text>()
  if wrapper.timeout is some(length) {
    parts.push("{signals.name(wrapper.signal)} at {show(length)}")
  }

  if wrapper.kill_after is some(length) { parts.push("KILL {show(length)} after a warning") }
  if wrapper.kill_at is some(length) { parts.push("KILL at {show(length)}") }
  if wrapper.retry is some(policy) { parts.push(policy_text(policy)) }
  if parts.is_empty() { "-" } else { parts.join(", ") }
}

fn policy_text(policy: Policy) -> Text {
  var text = if policy.retries == retry_policy.unlimited {
    "unlimited retries"
  } else {
    policy.retries.with_noun("retry", "retries")
  }

  text.add(" with a pause of {show(policy.first_pause())}")
  if policy.backoff > 1000 {
    text.add(", growing {F64(policy.backoff) / 1000.0} times")
    if policy.max_delay < durations.forever { text.add(" up to {show(policy.max_delay)}") }
  }

  text
}

fn label(layer: Layer) -> Text { "{layer.program} ({layer.pid})" }

fn row(take cells: List<Text>) -> List<Text> { cells }

// A process chooses its own name and arguments, so both kinds of section replace control
// characters.
fn table_section(title: Str, headings: List<Text>, rows: [List<Text>]) -> Text {
  list_section(title, table_lines(headings, rows))
}

fn table_lines(headings: List<Text>, rows: [List<Text>]) -> List<Text> {
  if rows.is_empty() { return [] }
  unicode.format_table([headings] + rows, []).lines().map(line => "{line}")
}

fn list_section(title: Str, lines: [Text]) -> Text {
  if lines.is_empty() { return "" }
  "{printf.replace_control_chars(title)}\n"
    + lines.map(line => "  {printf.replace_control_chars(line)}\n").join("")
}
