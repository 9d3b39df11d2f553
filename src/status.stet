// The reply to `status`: who has the focus, who is waiting, and a line for each open app.
import ./processes { Processes }
import ./switcher { Switcher }
import ./timeline

pub fn text(switcher: Switcher, processes: Processes) -> Text {
  var lines = "focus: {switcher.focus() else "(home screen)"}\n"
  if switcher.waiting is some(wait) { lines.add("waiting: {wait.name}\n") }
  for name, each in switcher.roster.apps {
    if each.state is :closed { continue }
    pid = processes.pid(name) else continue
    work = if each.work is some(kind) { "  {kind.name}" } else { "" }
    lines.add("{name.pad_end(10)}  {timeline.label(each.state).pad_end(18)}  pid {pid}{work}\n")
  }

  lines
}
