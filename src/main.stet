import cli
import io
import system
import ./ancestry
import ./proc_files { Pid }
import ./report

// Shows which timeout or processor limit will strike a running job first.
data Options {
  pid: Pid,  // the working process, inside all of its wrappers
}

Options is cli.Cli { pid as "PID" }

fn report_error(exit_code: u8, message: Str) -> u8 {
  io.report(exit_code, "deadlines: {system.unquoted_line(message)}")
}

fn main() -> u8 {
  options = cli.read<Options>("deadlines") catch e { return cli.report(e) }
  found = ancestry.read(options.pid) catch e { return report_error(2, "{e}") }
  io.write_stdout(report.render(found)) catch e { return report_error(3, "output was lost: {e}") }
  0
}
