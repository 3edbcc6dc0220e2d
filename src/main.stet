import cli
import io
import system
import ./ancestry
import ./descriptions
import ./proc_files { Pid }
import ./report { Report }
import ./wrappers

// Shows which timeout or processor limit will strike a running job first.
data Options {
  pid: Pid,                  // the working process, inside all of its wrappers
  wrappers: List<cli.File>,  // a JSON file that describes wrappers
  sample: Sample = 1s,       // how long to measure processor use for
  need: Need?,               // how much longer the running attempt needs
  brief: Bool,               // print one line, which begins with the seconds left
}

type Sample = Duration where it > 0s, "has to be more than zero"
type Need = Duration where it >= 0s, "can't be less than zero"

Options is cli.Cli { pid as "PID", wrappers as "-w --wrappers FILE" }

fn report_error(exit_code: u8, message: Str) -> u8 {
  io.report(exit_code, "deadlines: {system.unquoted_line(message)}")
}

fn main() -> u8 {
  options = cli.read<Options>("deadlines") catch e { return cli.report(e) }
  var described = descriptions.built_in()
  for file in options.wrappers {
    contents = io.read(file.path()) catch e { return report_error(2, e.unquoted()) }
    described += (descriptions.parse(contents) catch e {
      return report_error(2, "{file.text()}: {e}")
    })
  }

  found = ancestry.read(options.pid, options.sample) catch e { return report_error(2, "{e}") }
  layers = wrappers.identify(found.chain, found.now, described)
  findings = Report(layers, found.hidden_parent)
  output = if options.brief { findings.brief() } else { findings.render(options.need) }
  io.write_stdout(output) catch e { return report_error(3, "output was lost: {e}") }

  if not findings.is_complete() { return 1 }
  if options.need is some(need) and not findings.answer(need).fits() { 4 } else { 0 }
}
