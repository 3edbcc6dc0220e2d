// Words the findings for a person to read.
import unicode
import ./ancestry { Ancestry }
import ./durations

pub fn render(found: Ancestry) -> Text {
  var rows: List<List<Text>> = [["PID", "Program", "Age"]]
  for process in found.chain {
    rows.push([
      "{process.pid}",
      process.stat.name,
      durations.show(found.now - process.stat.started),
    ])
  }

  section("Processes, from the outermost to the job", rows)
}

// The table also replaces any control characters, which a process can put in its name.
fn section(title: Str, rows: [List<Text>]) -> Text {
  var text = "{title}\n"
  for line in unicode.format_table(rows, []).lines() { text.add("  {line}\n") }
  text
}
