fn split(line: Str) -> List<Text> { line.words().map(word => "{word}") }

fn program_of(line: Str) -> Text? { invocation(split(line))?.program }

test "a script is named in place of its interpreter" {
  line = each(
    "/opt/guard 5 job",
    "/bin/sh ./guard 5 job",
    "bash --norc -euo pipefail -- guard 5 job",
    "/usr/bin/python3.11 -u -W ignore /opt/guard 5 job",
    "python3 -m guard 5 job",
  )
  expect invocation(split(line)) == Invocation { program: "guard", arguments: ["5", "job"] }
}

test "a program that only mentions a wrapper isn't one" {
  expect program_of("sudo timeout 5 job") == "sudo"
  expect program_of("sh -ec timeout") == "sh"
  expect program_of("python3 - timeout") == "python3"
  expect program_of("bash -o") == "bash"
  expect program_of("") is none
}

fn timeout_settings(line: Str) -> Map<Role, Text> {
  settings(descriptions.built_in()[0], split(line))
}

test "an option can be spelled in each of getopt's ways" {
  option =
    each("-k 5", "-k5", "-vk5", "-vk 5", "--kill-after 5", "--kill-after=5", "--k=5", "-k1 -k5 --")
  given = timeout_settings("{option} 60 job")
  expect given.get(:kill_after) == "5" and given.get(:timeout) == "60"
}

test "the wrapped command's options aren't the wrapper's" {
  expect timeout_settings("60 job -k 5 --what") == Map.of_pairs([(Role.timeout, "60")])
}

test "arguments that don't fit the description aren't guessed at" {
  expect timeout_settings("-vx 60 job") fails :unknown_option("-x")
  expect timeout_settings("--token=secret 60 job") fails :unknown_option("--token")
  expect timeout_settings("-k") fails :no_value(:kill_after)
  expect timeout_settings("-k 5") fails :no_value(:timeout)
}

test "defaults, long names with one dash, and doubtful abbreviations" {
  guard = Description {
    program: "guard",
    options: Map.of_pairs([("-limit --kill-at", Role.kill_at), ("--kill-after", Role.kill_after)]),
    defaults: Map.of_pairs([("kill_at", "10")]),
  }

  expect settings(guard, ["job"]).get(:kill_at) == "10"
  expect settings(guard, split(each("-limit 7 job", "-limit=7 job"))).get(:kill_at) == "7"
  expect settings(guard, split("--kill 7 job")) fails :unknown_option("--kill")
}

test "any command line is read or refused" (words: List<Text>, has_dashes: Bool) {
  arguments = words.map(word => if has_dashes { "-{word}" } else { word })
  _ = invocation(["bash"] + arguments)
  _ = settings(descriptions.built_in()[0], arguments) catch _ { return }
}

test "an interpreter's options don't hide its script" {
  line = each(
    "/bin/sh - ./guard 5 job",
    "/bin/bash +e ./guard 5 job",
    "perl -I/opt/site ./guard 5 job",
    "node --require fs ./guard 5 job",
    "python3 -mguard 5 job",
  )
  expect invocation(split(line)) == Invocation { program: "guard", arguments: ["5", "job"] }
}

test "code on the command line isn't taken for a script's name, and so printed" {
  expect invocation(["sh", "-ce", "job --password=secret; :"])?.program == "sh"
}

// From an interpreter's manual. In each field, a | separates the choices.
data Manual {
  program: Text,
  options: Text,          // Those that may come before a script.
  endings: Text = "|--",  // What may come between them and the script.
  code: Text,             // What gives code in a script's place.
}

const manuals: List<Manual> = [
  Manual {
    program: "/bin/dash",
    options: "-e|-eu|+x|-o errexit|+o noglob|-eo nounset|-oe nounset",
    endings: "|-|--",
    code: "-c|-ec|-ce|-cx|-s",
  },
  Manual {
    program: "bash",
    options: "--rcfile rc|--init-file rc|--norc|-O extglob|+O extglob|-euo pipefail|+e",
    endings: "|-|--",
    code: "-c|-lc|-cl|-co pipefail",
  },
  Manual {
    program: "python3.11",
    options: "-u|-IB|-W ignore|-Werror::X|-Xtracemalloc|-uX dev|--check-hash-based-pycs never",
    endings: "|--|-m",
    code: "-c|-uc|-cpass|-",
  },
  Manual {
    program: "perl",
    options: "-w|-Tw|-I lib|-I/opt/site|-Mautodie|-mstrict|-i.safe|-l|-CE",
    code: "-e|-E|-le|-ne|-eprint|-",
  },
  Manual {
    program: "ruby",
    options: "-w|-I lib|-Isite|-r json|-rlogger|-C dir|-W:no-performance|--disable gems",
    code: "-e|-ne|-eputs|-",
  },
  Manual {
    program: "node",
    options: "--no-warnings|-r fs|--require fs|--import m|--require=fs|--env-file env",
    code: "-e|-p|-pe|--eval|--print|--eval=1|-",
  },
  Manual {
    program: "php8.2",
    options: "-n|-c ini|-d a=1|-ddisplay_errors=stderr|--define a=1",
    endings: "|-f",
    code: "-r|-nr|--run",
  },
]

fn pick(choices: Str, number: u8) -> List<Text> {
  listed = choices.split('|').list()
  split(listed[Int(number) % listed.size])
}

test "a script is found after any of its interpreter's options, and code is never taken for one" (
  options: List<u8>,
  ending: u8,
  arguments: List<Text>,
) {
  for manual in manuals {
    start = split(manual.program) + options.flat_map(number => pick(manual.options, number))
    rest = split("guard") + arguments
    expect invocation(start + pick(manual.endings, ending) + rest)
      == Invocation { program: "guard", arguments }
    expect invocation(start + pick(manual.code, ending) + rest)?.program
      == file_name(manual.program)
  }
}
