// The reasons why there may be deadlines that the timeline doesn't have. Any of them makes a report
// incomplete.
import ./command_lines { Unreadable }
import ./proc_files { Pid }
import ./timeline { Event, Timeline, UntimedCountdown }
import ./wrappers { Layer }

pub type Gap =
  | hidden_parent(Pid)
  | unreadable(depth: Size, reason: Unreadable)
  | outer_alarm(depth: Size, alarm: Event)
  | untimed_countdown(UntimedCountdown)
  | job_is_wrapper

pub fn find(layers: [Layer], hidden_parent: Pid?, timeline: Timeline) -> List<Gap> {
  require not layers.is_empty()

  var found = List<Gap>()
  if hidden_parent is some(pid) { found.push(:hidden_parent(pid)) }
  for depth, layer in layers {
    if layer.unreadable is some(reason) { found.push(:unreadable(depth, reason)) }
  }

  for depth in 0..layers.size {
    if timeline.outer_alarm(depth, layers) is some(alarm) { found.push(:outer_alarm(depth, alarm)) }
  }

  for countdown in timeline.untimed_countdowns { found.push(:untimed_countdown(countdown)) }
  if layers[layers.size - 1].is_wrapper() { found.push(:job_is_wrapper) }
  found
}
