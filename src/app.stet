// The life of one app. These rules use no ports: they're given each event and the time, which is
// counted from the daemon's start.

// Numbers an app's saves, so that the answer to an old one can't pass for the current one's.
pub type Ticket = Int

pub data Policy { save_time: Duration }

// Where an app is on the screen. A covered app is running under an overlay.
pub table Role | has_focus: Bool {
  foreground   | true
  overlay      | true
  covered      | false
}

// What came of the save that an app was asked for when it last left the screen.
pub type Outcome = saved | unsaved

pub data Save { ticket: Ticket, deadline: Duration }

pub type State = closed | shown(Role) | saving(Save) | frozen(Outcome)

pub type Event =
  | show(Role)            // The player brought it to the screen.
  | leave                 // The player switched away from it.
  | acknowledged(Ticket)  // It says that it has saved.
  | tick                  // Time has passed.
  | exited

pub fn State.role(self) -> Role? {
  if self is :shown(role) { role } else { none }
}

pub fn State.has_focus(self) -> Bool { self is :shown(role) and role.has_focus }

// When a tick will next change this state.
pub fn State.due(self) -> Duration? {
  match self {
    :saving(save) => save.deadline
    :closed | :shown(_) | :frozen(_) => none
  }
}

spec fn is_recorded_as(state: State, outcome: Outcome) -> Bool { state == :frozen(outcome) }

spec fn answers_in_time(state: State, event: Event, now: Duration) -> Bool {
  state is :saving(save) and event == :acknowledged(save.ticket) and now < save.deadline
}

pub type App {
  pub readonly state: State = :closed,
  last_ticket: Ticket = 0,
  // The saves that it was asked for and hasn't answered, including those that are over.
  pub readonly unanswered: Set<Ticket> = Set(),
}
  claim if @state is :saving(save) { save.ticket == @last_ticket }

pub fn App.new() -> App { App {} }

// Every change to an app goes through here.
pub fn App.handle(edit self, event: Event, now: Duration, policy: Policy) {
  // An app only comes to be recorded as saved by answering its current save in time, and such an
  // answer always counts.
  claim if is_recorded_as(@state, :saved) {
    is_recorded_as(old @state, :saved) or answers_in_time(old @state, event, now)
  }

  claim if answers_in_time(old @state, event, now) { @state is :frozen(:saved) }

  // A miss stays on the record until the app is shown again or exits.
  claim if is_recorded_as(old @state, :unsaved) and event is not :show(_) | :exited {
    is_recorded_as(@state, :unsaved)
  }

  // Only the player takes an app off the screen, and nothing freezes one that's on it.
  claim if old @state is :shown(_) and event is not :show(_) | :leave | :exited {
    @state == old @state
  }

  claim if old @state is :shown(_) { @state is not :frozen(_) }
  claim if event is :show(role) { @state == :shown(role) }
  claim if @state is :shown(_) {
    event is :show(_) or (@state == old @state and event is not :leave | :exited)
  }

  // Each departure gets a ticket that was never used before, and a deadline that nothing extends.
  claim @last_ticket >= old @last_ticket
  claim if old @state is :shown(_) and event is :leave { @state is :saving(_) }
  claim if @state is :saving(save) and @state != old @state {
    old @state is :shown(_)
      and save.ticket > old @last_ticket
      and save.deadline == now + policy.save_time
  }

  claim if old @state is :saving(save) and event is :tick {
    if now < save.deadline { @state == old @state } else { @state is :frozen(:unsaved) }
  }

  match event {
    :show(role) => @state = :shown(role)
    :leave => if @state is :shown(_) {
      @last_ticket += 1
      @unanswered.add(@last_ticket)
      @state = :saving(Save { ticket: @last_ticket, deadline: now + policy.save_time })
    }
    :acknowledged(ticket) => {
      @unanswered.swap_remove(ticket)

      // The deadline may have passed since the last tick.
      if @state is :saving(save) and save.ticket == ticket and now < save.deadline {
        @state = :frozen(:saved)
      }
    }
    :tick => if @state is :saving(save) and now >= save.deadline { @state = :frozen(:unsaved) }
    :exited => {
      @state = :closed
      @unanswered.clear()
    }
  }
}
