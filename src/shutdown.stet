// Which apps lose their progress as the daemon stops. The timeline ends with the daemon, so these
// are named in the log.
import ./roster { Roster, Transition }

pub type Shutdown { ended_unsaved: List<Text> = [] }

pub fn Shutdown.new() -> Shutdown { Shutdown {} }

// This is given each transition since the signal to stop.
pub fn Shutdown.note(edit self, transition: Transition) {
  if transition.to is :closed and transition.from.is_unsaved() {
    @ended_unsaved.push(transition.name)
  }
}

// The apps that have ended unsaved, and then those that are unsaved as the daemon exits.
pub fn Shutdown.lost(self, roster: Roster) -> List<Text> {
  var names = copy @ended_unsaved
  for name, each in roster.apps {
    if each.state.is_unsaved() { names.push(name) }
  }

  names
}
