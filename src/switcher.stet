// What's on the screen, and how the player's moves change it.
import ./app { Policy, Role, State, Ticket, Work }
import ./roster { Cause, Ending, Move, Roster, Transition }

// With neither an app in front nor an overlay, it's the home screen.
pub data Screen { front: Text? = none, overlay: Text? = none }

pub fn Screen.role_of(self, name: Str) -> Role? {
  if @overlay == name { return :overlay }
  if @front != name { return none }
  if @overlay is none { :foreground } else { :covered }
}

pub table Refusal  | message: Str {
  already_in_front | "the app in front can't be its own overlay"
  no_overlay       | "no overlay is open"
}

pub fn Screen.after(self, move: Move) -> Screen {
  match move {
    :launch(name) => Screen { front: name }
    :overlay(name) => {
      if @front == name { fail Refusal.already_in_front }
      Screen { front: @front, overlay: name }
    }
    :dismiss => {
      if @overlay is none { fail Refusal.no_overlay }
      Screen { front: @front }
    }
    :home => Screen {}
  }
}

fn Screen.without(self, name: Str) -> Screen {
  Screen {
    front: if @front == name { none } else { @front },
    overlay: if @overlay == name { none } else { @overlay },
  }
}

pub type Switcher { pub readonly screen: Screen = Screen {}, pub readonly roster: Roster }
  // An app that's on the screen is running in its role, and so is neither saving nor frozen.
  claim every name: Text { @roster.state_of(name).role() == @screen.role_of(name) }

pub fn Switcher.new(policy: Policy) -> Switcher { Switcher { roster: Roster.new(policy) } }

// Returns none on the home screen.
pub fn Switcher.focus(self) -> Text? {
  claim every name: Text { (result == name) == @roster.state_of(name).has_focus() }

  @screen.overlay else @screen.front
}

pub fn Switcher.play(edit self, move: Move, now: Duration) {
  claim if fails { identical(self, old self) }
  claim if move is :launch(name) { succeeds and @roster.state_of(name) == :shown(:foreground) }
  claim if move is :home { succeeds and @screen == Screen {} }

  @screen = @screen.after(move)
  arrange(edit @roster, @screen, :player(move), now)
}

pub fn Switcher.acknowledge(edit self, name: Text, ticket: Ticket, now: Duration) {
  // A late answer can't freeze an app that has returned, or disturb any other on the screen.
  claim @screen == old @screen

  @roster.apply(name, :acknowledged(ticket), :acknowledged(ticket), now)
}

pub fn Switcher.declare(edit self, name: Text, work: Work?, now: Duration) {
  claim @screen == old @screen

  @roster.apply(name, :declared(work), :work_changed, now)
}

spec fn is_overdue(state: State, now: Duration) -> Bool {
  (state is :saving(save) and save.deadline < now)
    or (state is :background(turn) and turn.ends < now)
}

pub fn Switcher.tick(edit self, now: Duration) {
  claim @screen == old @screen

  // No app that's off the screen is left running past its time.
  claim every name: Text { not is_overdue(@roster.state_of(name), now) }

  names = @roster.apps.keys()
  for at, name in names {
    invariant every other: Text {
      not is_overdue(@roster.state_of(other), now) or names[at..].has(other)
    }

    @roster.apply(name, :tick, :timer, now)
  }
}

// If an overlay exits, the app under it gets the focus back.
pub fn Switcher.note_exit(edit self, name: Text, ending: Ending, now: Duration) {
  @screen = @screen.without(name)
  @roster.apply(name, :exited, :exit_of(name, ending), now)
  arrange(edit @roster, @screen, :exit_of(name, ending), now)
}

// When `tick` next has something to do.
pub fn Switcher.next_due(self) -> Duration? {
  // Sleeping until then doesn't let any app overstay.
  claim every name: Text, now: Duration {
    if is_overdue(@roster.state_of(name), now) { result is some(due) and due < now }
  }

  @roster.apps.filter_map((_, each) => each.due(@roster.policy)).min()
}

pub fn Switcher.take_transitions(edit self) -> List<Transition> { @roster.take_transitions() }

// Gives each app its role on the screen, and sends the rest away. The app that gets the focus goes
// last, when nobody else has it.
fn arrange(edit apps: Roster, screen: Screen, cause: Cause, now: Duration) {
  claim every name: Text { apps.state_of(name).role() == screen.role_of(name) }

  names = apps.apps.keys()
  for at, name in names {
    invariant every other: Text {
      apps.state_of(other).role() is none
        or screen.role_of(other) is not none
        or names[at..].has(other)
    }

    if screen.role_of(name) is none { apps.apply(name, :leave, cause, now) }
  }

  if screen.overlay is some(overlay) {
    if screen.front is some(front) { apps.apply(front, :show(:covered), cause, now) }
    apps.apply(overlay, :show(:overlay), cause, now)
  } else if screen.front is some(front) {
    apps.apply(front, :show(:foreground), cause, now)
  }
}
