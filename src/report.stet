// Words the findings for a person to read.
import printf
import unicode
import ./durations { show }
import ./proc_files { Pid }
import ./signals
import ./wrappers { Layer }

pub data Report {
  layers: List<Layer>,  // The outermost comes first, and the job last.
  hidden_parent: Pid?,
}

// Returns the reasons why there may be deadlines that the report doesn't have.
pub fn Report.gaps(self) -> List<Text> {
  var gaps = List<Text>()
  if @hidden_parent is some(pid) { gaps.push("process {pid} and those above it are hidden") }
  for layer in @layers {
    if layer.unreadable is some(reason) { gaps.push("{label(layer)} is left out: {reason}") }
  }

  gaps
}

pub fn Report.render(self) -> Text {
  sections = [
    list_section("Incomplete: there may be less time than this shows", @gaps()),
    @processes(),
  ]
  sections.filter(section => not section.is_empty()).join("\n")
}

// Other arguments aren't shown, since they may hold secrets.
fn Report.processes(self) -> Text {
  rows = @layers.map(layer => row(["{layer.pid}", layer.program, show(layer.age), duties(layer)]))
  table_section(
    "Processes, from the outermost to the job",
    ["PID", "Program", "Age", "Read as"],
    rows,
  )
}

fn duties(layer: Layer) -> Text {
  if layer.unreadable is not none { return "unreadable" }

  wrapper = layer.wrapper
  var parts = List<Text>()
  if wrapper.timeout is some(length) {
    parts.push("{signals.name(wrapper.signal)} at {show(length)}")
  }

  if wrapper.kill_after is some(length) { parts.push("KILL {show(length)} after a warning") }
  if wrapper.kill_at is some(length) { parts.push("KILL at {show(length)}") }
  if parts.is_empty() { "-" } else { parts.join(", ") }
}

fn label(layer: Layer) -> Text { "{layer.program} ({layer.pid})" }

fn row(take cells: List<Text>) -> List<Text> { cells }

// A process chooses its own name and arguments, so both kinds of section replace control
// characters.
fn table_section(title: Str, headings: List<Text>, rows: [List<Text>]) -> Text {
  if rows.is_empty() { return "" }
  list_section(title, unicode.format_table([headings] + rows, []).lines().map(line => "{line}"))
}

fn list_section(title: Str, lines: [Text]) -> Text {
  if lines.is_empty() { return "" }
  "{title}\n" + lines.map(line => "  {printf.replace_control_chars(line)}\n").join("")
}
