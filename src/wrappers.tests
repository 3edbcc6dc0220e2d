import ./proc_files { Stat }

fn split(line: Str) -> List<Text> { line.words().map(word => "{word}") }

fn timeout(line: Str) -> Wrapper { read(descriptions.built_in()[0], split(line)) }

test "GNU timeout's settings are read from its arguments" {
  gnu = Wrapper { reach: :own_group, passes_on_warnings: true, acts_as_gnu_timeout: true }
  expect timeout("-s INT -k 30 10m job")
    == Wrapper { ..gnu, timeout: 10m, signal: 2, kill_after: 30s }
  expect timeout("--foreground 1 job").reach == :child
  expect timeout(each("-k 0 0 job", "inf job")) == gnu
  expect timeout("soon job") fails :bad_value(:timeout, "soon")
  expect timeout("-s LOUD 5 job") fails :bad_value(:signal, "LOUD")
}

test "a description sets the units, and what zero means" {
  guard = Description {
    program: "guard",
    operands: [:timeout, :kill_after],
    units: Map.of_pairs([("timeout", durations.Unit.m)]),
  }

  expect read(guard, split("2 0 job")) == Wrapper { timeout: 2m, kill_after: 0s }
}

test "a retry wrapper's policy is read from its arguments" {
  again = Description {
    program: "again",
    options: Map.of_pairs([
      ("-n", Role.attempts),
      ("-d", Role.delay),
      ("-b", Role.backoff),
      ("-m", Role.max_delay),
    ]),
  }

  expect read(again, split("-n 4 -d 30 -b 1.5 -m 2m job")).retry
    == Policy { retries: 3, delay: 30s, backoff: 1500, max_delay: 2m }
  expect read(again, split("-d 30 job")).retry == Policy { delay: 30s }
  expect read(again, split("job")).retry is none
  expect read(again, split("-n few job")) fails :bad_value(:attempts, "few")
}

fn reading(line: Str, is_fork: Bool) -> Reading {
  stat = Stat {
    name: line.cut(' ').0,
    parent: 1,
    group: 1,
    started: 0s,
    used: 0s,
    has_exited: false,
    is_suspended: false,
    is_fork,
  }

  Reading { pid: 2, stat, arguments: split(line) }
}

test "a wrapper's subshell isn't a second wrapper" {
  is_fork = each(false, true)
  chain = [reading("sh timeout 5 job", true), reading("sh timeout 5 job", is_fork)]
  layers = identify(chain, 1s, descriptions.built_in())
  expect layers[0].wrapper.timeout == 5s
  expect (layers[1].wrapper.timeout is none) == is_fork
}

test "a later description replaces an earlier one" {
  own = Description { program: "timeout", operands: [:kill_at] }
  layers = identify([reading("timeout 5 job", false)], 1s, descriptions.built_in() + [own])
  expect layers[0].wrapper == Wrapper { kill_at: 5s }
}

test "a wrapper may be pausing if it has no child in the chain, or a sleep that isn't its command" {
  wrapper = reading("retry 3 30 sleep 99", false)
  expect may_be_pausing(wrapper, [])
  expect may_be_pausing(wrapper, [reading("sleep 30", false)])
  expect not may_be_pausing(wrapper, [reading(each("sleep 99", "report"), false)])
}

test "a described program is read or refused, whatever its command line looks like" (
  words: List<Text>,
  launcher: Text,
  option: Text?,
  is_long: Bool,
) {
  program = if is_long { "guard-for-the-nightly-report" } else { "guard" }
  described = [Description { program, operands: [:kill_at] }]
  var process = reading(program.first_bytes(15), false)

  // With those 15 bytes, it could be another program or script whose name begins the same way.
  if ([launcher] + words).any(word => word.contains("guard-for-the-n")) { return }

  process.arguments = ["/bin/{launcher}x"] + words
  retitled = identify([process], 1s, described)[0]
  expect retitled.is_wrapper() or retitled.unreadable is not none

  // A #! line puts its program, and at most one option, before the script's path.
  line = [some("/bin/{launcher}x"), option.map(text => "-{text}")].filter_map(word => word)
  process.arguments = line + split("/opt/{program} 5 job")
  expect identify([process], 1s, described)[0].wrapper.kill_at == 5s
}

test "a program isn't taken for a wrapper that it runs, or whose name begins the same way" {
  described = descriptions.built_in() + [Description { program: "nightly-report-guard" }]
  (line, name, program) = each(
    ("timeout 5 /usr/bin/timeout 9 job", "timeout", "timeout"),
    ("sudo /usr/bin/timeout 9 job", "sudo", "sudo"),
    ("sh ./nightly-report-job", "nightly-report-", "nightly-report-job"),
  )
  var process = reading(line, false)
  process.stat.name = name
  layer = identify([process], 1s, described)[0]
  expect layer.program == program and layer.unreadable is none and layer.wrapper.timeout != 9s
}
