// Picks out the parts of a report that the tests compare.
import server/scenarios { CommandResult }

// Returns the section of a report whose title begins with `title`, without that line.
pub fn section(result: CommandResult, title: Str) -> Text {
  found =
    result.stdout.split_text("\n\n").first_where(part => part.starts_with(title)) else return ""
  found.lines()[1..].map(line => line.trim()).join("\n")
}

// Returns the summary's lines after "First to strike".
pub fn times_left(result: CommandResult) -> Text { section(result, "Job").lines()[1..].join("\n") }

pub fn really_left(result: CommandResult) -> Text { section(result, "Job").lines()[1] }

// Returns the summary's last line, and the exit code.
pub fn answer(result: CommandResult) -> (Text, Int) {
  (section(result, "Job").lines().last() else "", Int(result.exit_code))
}

// Splits a table's row at the spaces that line it up.
pub fn cells(row: Str) -> List<Str> {
  row.split_text("  ").map(cell => cell.trim()).filter(cell => cell != "")
}

// Returns the lines under "For a rerun", without any headings, and with | between the columns.
pub fn to_raise(result: CommandResult) -> List<Text> {
  section(result, "For a rerun")
    .lines()
    .filter(line => not line.ends_with(" Why") and not line.ends_with(" Outcome"))
    .map(line => cells(line).join("|"))
}

// Returns each retry's earliest start and verdict.
pub fn retry_rows(result: CommandResult) -> List<Text> {
  section(result, "Retries").lines()[1..].map(line => "{cells(line)[1]}|{cells(line)[3]}")
}

// Returns the first word of each retry's verdict.
pub fn verdicts(result: CommandResult) -> Text {
  rows = section(result, "Retries").lines()[1..]
  rows
    .filter_map(
      row => ["impossible", "doubtful", "possible"]
        .first_where(word => row.contains(word))
        .map(word => "{word}")
    )
    .join(" ")
}

// The result of a run that prints this line and nothing else.
pub fn just(line: Str, exit_code: Int = 0) -> CommandResult {
  CommandResult { exit_code, stdout: "{line}\n" }
}
