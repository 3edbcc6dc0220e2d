fn stat_line(name: Str, state: Str = "S", threads: Int = 1) -> Text {
  "2096 ({name}) {state} 1984 1980 1424 0 -1 4194304 103 0 0 0 150 25 7000 900 20 0 {threads} 0 5603 3133440\n"
}

test "stat gives the parent, the start and the process's own processor time" {
  expect parse_stat(stat_line("cat")) == Stat {
    name: "cat",
    parent: 1984,
    group: 1980,
    started: 56.03s,
    used: 1.75s,
    has_exited: false,
    is_suspended: false,
    is_fork: false,
  }

  expect parse_stat(stat_line("cat", "T"))?.is_suspended == true
  expect parse_stat(stat_line("sh").replace("4194304", "4194368"))?.is_fork == true
}

test "no name can shift stat's fields" (name: Text) {
  for tricky in [name, "a) Z 1 ({name}\n"] {
    stat = parse_stat(stat_line(tricky)) else panic("not parsed")
    expect stat.name == tricky and stat.parent == 1984 and not stat.has_exited
  }
}

test "a zombie has exited, unless it still has threads" {
  expect parse_stat(stat_line("cat", "Z"))?.has_exited == true
  expect parse_stat(stat_line("cat", "R", threads: 0))?.has_exited == true
  expect parse_stat(stat_line("cat", "Z", threads: 3))?.has_exited == false
}

test "a process that's being reaped has exited" {
  // This line is from a real one, which has no group left.
  line = "2478 (race) X 0 -1 -1 0 -1 4194380 19 0 0 0 0 0 0 0 20 0 0 0 51489 0 0 0 0 0 0 0 0 0 0 0 0 0 0 0 17 0 0 0 0 0 0 0 0 0 0 0 0 0 0\n"
  expect parse_stat(line)?.has_exited == true
}

expect parse_stat(each("", "1 (cat", "1 (cat) S 0")) is none

expect parse_arguments("") == []
expect parse_arguments("sh\0\0a b\0") == ["sh", "", "a b"]
expect parse_arguments("retitled: member") == ["retitled: member"]

test "status gives the signal masks" {
  status = "Name:\tSigCgt: 1\nSigBlk:\t0000000000010000\nSigIgn:\t0000000000000004\nSigCgt:\t8000000000004002\n"
  expect parse_handling(status)
    == Handling { caught: 0x8000_0000_0000_4002, ignored: 4, blocked: 0x10000 }
  expect parse_handling("Name:\tcat\n") is none
}

test "status gives a process's ID in its own namespace" {
  expect parse_own_pid("Name:\tNSpid: 1\nNStgid:\t2096\nNSpid:\t2096\n") == 2096
  expect parse_own_pid("NSpid:\t2096\t31\t1\nNSpgid:\t2096\t31\t0\n") == 1
  expect parse_own_pid("Name:\tcat\n") is none
}

test "limits gives the processor limits" {
  expect parse_limits(
    "Limit  Soft Limit  Hard Limit  Units\nMax cpu time  60  unlimited  seconds \n"
  ) == Limits { soft: 60s }
  expect parse_limits("Max cpu time  0  18446744073709551614  seconds")
    == Limits { soft: 0s, hard: durations.forever }
  expect parse_limits(each("", "Max cpu time  60", "Max cpu time  soon  60  seconds")) is none
}
