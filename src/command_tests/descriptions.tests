// The files that `--wrappers` names.
import server/scenarios { CommandResult, run_command, write_file }
import ./fake_proc { FakeProcess, no_handler_chain }
import ./output { section }
import ./runner { deadlines, example_wrappers, with_processes }
import ./samples { guard_in_seconds }

test "a bad file of descriptions gets no report" with scenarios {
  with_processes([], () => {
    expect run_command("1 -w w.json")
      == CommandResult { exit_code: 2, stderr: "deadlines: w.json: no such file or folder\n" }
    write_file("w.json", `[{"program": "guard", "operands": ["flag"]}]`)
    expect run_command("1 -w w.json") == CommandResult {
      exit_code: 2,
      stderr: "deadlines: w.json: guard: an operand can't be a flag\n",
    }
  })
}

const guard_in_minutes =
  `[{"program": "guard", "operands": ["timeout", "kill_after"], "units": {"timeout": "m"}}]`

fn guarded_retry() -> List<FakeProcess> {
  no_handler_chain([
    ("guard 60 10 retry -n 3 -d 5 job", 0s),
    ("retry -n 3 -d 5 job", 0s),
    ("job", 0s),
  ])
}

test "every file of descriptions is read, and a later one replaces an earlier one" with scenarios {
  with_processes(guarded_retry(), () => {
    write_file("a.json", guard_in_seconds)
    write_file("b.json", example_wrappers)
    write_file("c.json", guard_in_minutes)
    both = each("--wrappers a.json --wrappers b.json", "--wrappers b.json --wrappers a.json")
    result = deadlines("{both} 30")
    expect result.stderr == "" and result.exit_code == 0
    expect section(result, "Timeline") == """
      When       Kind         Basis  What                  Effect
      in 1m      warning      fixed  TERM from guard (10)  ends the job
      in 1m 10s  forced stop  fixed  KILL from guard (10)  ends the job
      """
    expect section(result, "Retries") == """
      Retry  Earliest start  If attempts time out  Verdict
      1      in 5s           -                     possible
      2      in 10s          -                     possible
      """
    expect section(deadlines("{both} --wrappers c.json 30"), "Job")
      .starts_with("First to strike:   TERM from guard (10), in 1h\n")
  })
}

test "a missing file is named, wherever it comes" with scenarios {
  with_processes([], () => {
    write_file("a.json", guard_in_seconds)
    (first, second) = each(("a.json", "nope.json"), ("nope.json", "a.json"))
    expect run_command("--wrappers {first} --wrappers {second} 1")
      == CommandResult { exit_code: 2, stderr: "deadlines: nope.json: no such file or folder\n" }
  })
}

table Entry | json: Str {
  seconds   | `{"program": "guard", "operands": ["timeout", "kill_after"]}`
  hard      | `{"program": "guard", "operands": ["kill_at"]}`
  retry     | `{"program": "retry", "options": {"-n": "attempts", "-d": "delay"}}`
  once      | `{"program": "retry", "options": {"-n": "other", "-d": "timeout"}}`
}

fn as_json(entries: [Entry]) -> Text { "[{entries.map(entry => entry.json).join(", ")}]" }

// Writes each list to a file of its own, and returns the options that name them.
fn write_files(files: [List<Entry>]) -> Text {
  var options = ""
  for number, entries in files {
    write_file("{number}.json", as_json(entries))
    options.add("-w {number}.json ")
  }

  options
}

test "descriptions give the same report in one file or split over several" (
  files: List<List<Entry>>,
) with scenarios {
  with_processes(guarded_retry(), () => {
    write_file("all.json", as_json(files.flat_map(entries => entries)))
    whole = deadlines("-w all.json 30")
    expect whole.exit_code == 0
    expect deadlines("{write_files(files)}30") == whole
  })
}

test "a missing or bad file gets the same error among others as it does alone" (
  files: List<List<Entry>>,
  position: u8,
) with scenarios {
  with_processes([], () => {
    write_file("cut.json", "[")
    write_file("flag.json", `[{"program": "guard", "operands": ["flag"]}]`)
    write_file("folder/w.json", "[]")
    bad = each("nope.json", "cut.json", "flag.json", "folder")
    alone = run_command("-w {bad} 1")
    expect alone.exit_code == 2 and alone.stderr.starts_with("deadlines: {bad}: ")

    at = Int(position) % (files.size + 1)
    expect run_command("{write_files(files[..at])}-w {bad} {write_files(files[at..])}1") == alone
  })
}
