// The runs that get no report. The command's other tests are in command_tests/, by subject.
import server/scenarios { CommandResult, run_command, write_file }
import ./command_tests/fake_proc { no_handler_chain }
import ./command_tests/runner { with_processes }
import ./command_tests/samples { one_timeout }

test "a process that can't be read gets no report" with scenarios {
  with_processes([], () => {
    expect run_command("7") == CommandResult {
      exit_code: 2,
      stderr: "deadlines: process 7 isn't running, or is hidden from this user\n",
    }

    write_file("/proc/7/stat", "7 (cut")
    expect run_command("7") == CommandResult {
      exit_code: 2,
      stderr: "deadlines: /proc/7/stat isn't in the form that Linux writes\n",
    }

    expect run_command("0").exit_code == 2
  })
}

test "a process that's reaped as any of its files is read is taken to have exited" with scenarios {
  (file, contents) = each(
    ("stat", "20 (job) X 0 -1 -1 0 -1 4194380 19 0 0 0 0 0 0 0 20 0 0 0 51489 0\n"),
    ("status", "Tgid:\t0\nSigBlk:\t{0.hex(16)}\nSigIgn:\t{0.hex(16)}\nSigCgt:\t{0.hex(16)}\n"),
    ("limits", ""),
  )
  with_processes(no_handler_chain([("sh", 1s), ("job", 1s)]), () => {
    write_file("/proc/20/{file}", contents)

    // Its limits are read after that, when it's no less gone.
    if file == "status" { write_file("/proc/20/limits", "") }
    expect run_command("20") == CommandResult {
      exit_code: 2,
      stderr: "deadlines: process 20 isn't running, or is hidden from this user\n",
    }
  })
}

test "a need that isn't a length of time gets no report" with scenarios {
  with_processes(one_timeout(), () => {
    result = run_command("20 --need={each("inf", "soon", "-1s", "5", "")}")
    expect result.exit_code == 2 and result.stdout == ""
    expect result.stderr.starts_with("deadlines: --need")
  })
}

test "--brief prints nothing where there's no report" with scenarios {
  with_processes([], () => {
    arguments = each("7", "1 -w nope.json", "1 --need soon", "1 --sample 0", "0")
    result = run_command("--brief {arguments}")
    expect result.exit_code == 2 and result.stdout == ""
    expect result == run_command(arguments)
  })
}

test "--brief takes no value" with scenarios {
  with_processes([], () => {
    result = run_command(each("1 --brief=yes", "1 --brief 1"))
    expect result.exit_code == 2 and result.stdout == ""
  })
}
