// Words the findings for a person to read.
import printf
import unicode
import ./durations { show }
import ./proc_files { Pid }
import ./signals { Reaction }
import ./timeline { Event }
import ./wrappers { Layer }

pub type Report {
  layers: List<Layer>,  // The outermost comes first, and the job last.
  hidden_parent: Pid?,
  events: List<Event>,
}

pub fn Report.new(take layers: List<Layer>, hidden_parent: Pid?) -> Report {
  require not layers.is_empty()

  events = timeline.build(layers)
  Report { layers, hidden_parent, events }
}

fn Report.job(self) -> read Layer { @layers[@layers.size - 1] }

// Returns the reasons why there may be deadlines that the report doesn't have.
pub fn Report.gaps(self) -> List<Text> {
  var gaps = List<Text>()
  if @hidden_parent is some(pid) { gaps.push("process {pid} and those above it are hidden") }
  for layer in @layers {
    if layer.unreadable is some(reason) { gaps.push("{label(layer)} is left out: {reason}") }
  }

  gaps
}

pub fn Report.render(self) -> Text {
  sections = [
    list_section("Incomplete: there may be less time than this shows", @gaps()),
    @summary(),
    @timeline(),
    @processes(),
  ]
  sections.filter(section => not section.is_empty()).join("\n")
}

fn Report.summary(self) -> Text {
  first = if timeline.first_to_strike(@events) is some(event) {
    "{@describe(event)}, {when(event)}"
  } else {
    "nothing"
  }

  left = if timeline.end_of_job(@events, @job()) is some(end) {
    @time_until(end)
  } else {
    "no limit was found that would end the job"
  }

  list_section("Job {label(@job())}", ["First to strike:   {first}", "Time really left:  {left}"])
}

fn Report.time_until(self, end: Event) -> Text {
  if end.at < 0s { return "none, since {@describe(end)} is overdue" }

  reason = if end.is_forced() { "" } else { ", which the job doesn't handle" }
  "{show(end.at)}, until {@describe(end)}{reason}"
}

fn Report.timeline(self) -> Text {
  rows = @events.map(event => row([
    when(event),
    if event.is_forced() { "forced stop" } else { "warning" },
    @describe(event),
    @effect(event),
  ]))
  table_section("Timeline", ["When", "Kind", "What", "Effect"], rows)
}

fn Report.describe(self, event: Event) -> Text {
  "{signals.name(event.signal)} from {label(@layers[event.depth])}"
}

fn Report.effect(self, event: Event) -> Text {
  if not event.is_pending() { return "past" }
  if event.at < 0s { return "overdue" }
  reaction_text(@job().handling.reaction(event.signal))
}

table reaction_text(reaction: Reaction) -> Str {
  :ends    => "ends the job"
  :catches => "the job catches it"
  :ignores => "the job ignores it"
  :blocks  => "the job blocks it"
  :pauses  => "pauses the job"
}

fn when(event: Event) -> Text {
  if event.at < 0s { "{show(event.at)} ago" } else { "in {show(event.at)}" }
}

// Other arguments aren't shown, since they may hold secrets.
fn Report.processes(self) -> Text {
  rows = @layers.map(layer => row(["{layer.pid}", layer.program, show(layer.age), duties(layer)]))
  table_section(
    "Processes, from the outermost to the job",
    ["PID", "Program", "Age", "Read as"],
    rows,
  )
}

fn duties(layer: Layer) -> Text {
  if layer.unreadable is not none { return "unreadable" }

  wrapper = layer.wrapper
  var parts = List<Text>()
  if wrapper.timeout is some(length) {
    parts.push("{signals.name(wrapper.signal)} at {show(length)}")
  }

  if wrapper.kill_after is some(length) { parts.push("KILL {show(length)} after a warning") }
  if wrapper.kill_at is some(length) { parts.push("KILL at {show(length)}") }
  if parts.is_empty() { "-" } else { parts.join(", ") }
}

fn label(layer: Layer) -> Text { "{layer.program} ({layer.pid})" }

fn row(take cells: List<Text>) -> List<Text> { cells }

// A process chooses its own name and arguments, so both kinds of section replace control
// characters.
fn table_section(title: Str, headings: List<Text>, rows: [List<Text>]) -> Text {
  if rows.is_empty() { return "" }
  list_section(title, unicode.format_table([headings] + rows, []).lines().map(line => "{line}"))
}

fn list_section(title: Str, lines: [Text]) -> Text {
  if lines.is_empty() { return "" }
  "{title}\n" + lines.map(line => "  {printf.replace_control_chars(line)}\n").join("")
}
