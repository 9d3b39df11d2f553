// The life of one app. These rules use no ports: they're given each event and the time, which is
// counted from the daemon's start.

// Numbers an app's saves, so that the answer to an old one can't pass for the current one's.
pub type Ticket = Int

pub type AppLimit = Int where it >= 1, "has to be at least 1"

pub fn limit_text(limit: AppLimit?) -> Text {
  if limit is some(most) { "{most}" } else { "none" }
}

pub data Policy {
  save_time: Duration,
  music_turn: Duration,
  download_turn: Duration,
  rest: Duration,              // how long an app has to stay frozen to earn a turn
  max_apps: AppLimit? = none,  // how many apps may be open at once
} where save_time > 0s, music_turn > 0s, download_turn > 0s, rest > 0s

// The kinds of work that earn background time.
pub type Work = music | download

fn Policy.allowance(self, work: Work) -> Duration {
  claim result == if work is :music { @music_turn } else { @download_turn }

  match work {
    :music => @music_turn
    :download => @download_turn
  }
}

// Where an app is on the screen. A covered app is running under an overlay.
pub table Role | has_focus: Bool {
  foreground   | true
  overlay      | true
  covered      | false
}

// What came of the save that an app was asked for when it last left the screen.
pub type Outcome = saved | unsaved

// A delayed close is part of the save that it's waiting for, so it can't outlast that save.
pub data Save { ticket: Ticket, deadline: Duration, then_close: Bool = false }

// No balance is kept, so there's nowhere to bank background time. A frozen app only has the time
// that it was frozen at, and a turn only has the time that it ends at.
pub data Rest { outcome: Outcome, since: Duration }
pub data Turn { outcome: Outcome, work: Work, ends: Duration }

pub type State = closed | shown(Role) | saving(Save) | frozen(Rest) | background(Turn)

pub type Event =
  | show(Role)            // The player brought it to the screen.
  | leave                 // The player switched away from it.
  | close_after_save      // The player wants it closed once it has saved.
  | acknowledged(Ticket)  // It says that it has saved.
  | declared(Work?)       // It says what work it has for the background.
  | tick                  // Time has passed.
  | ended                 // It has exited, or is being killed, closed or evicted.

pub fn State.role(self) -> Role? {
  if self is :shown(role) { role } else { none }
}

pub fn State.has_focus(self) -> Bool { self is :shown(role) and role.has_focus }

// It has left the screen, and its save is either unfinished or missed.
pub fn State.is_unsaved(self) -> Bool {
  match self {
    :saving(_) => true
    :frozen(rest) => rest.outcome is :unsaved
    :background(turn) => turn.outcome is :unsaved
    :closed | :shown(_) => false
  }
}

pub fn State.is_closing(self) -> Bool { self is :saving(save) and save.then_close }

// It can be ended without costing the player any progress.
pub fn State.is_safe(self) -> Bool {
  claim result == is_recorded_as(self, :saved)

  self is :frozen(Rest { outcome: :saved, .. }) | :background(Turn { outcome: :saved, .. })
}

pub spec fn is_recorded_as(state: State, outcome: Outcome) -> Bool {
  match state {
    :frozen(rest) => rest.outcome == outcome
    :background(turn) => turn.outcome == outcome
    :closed | :shown(_) | :saving(_) => false
  }
}

pub spec fn is_overdue(state: State, now: Duration) -> Bool {
  (state is :saving(save) and save.deadline < now)
    or (state is :background(turn) and turn.ends < now)
}

pub spec fn with_close(state: State) -> State {
  if state is :saving(save) { :saving(Save { ..save, then_close: true }) } else { state }
}

spec fn answers_in_time(state: State, event: Event, now: Duration) -> Bool {
  state is :saving(save) and event == :acknowledged(save.ticket) and now < save.deadline
}

pub type App {
  pub readonly state: State = :closed,
  pub readonly work: Work? = none,
  pub readonly last_ticket: Ticket = 0,
  pub readonly left_at: Duration = 0s,  // when it last left the screen
  // The saves that it was asked for and hasn't answered, including those that are over.
  pub readonly unanswered: Set<Ticket> = Set(),
}
  claim if @state is :saving(save) { save.ticket == @last_ticket }
  // A new process inherits no work, and no saves to answer.
  claim if @state is :closed { @work is none and @unanswered.is_empty() }

pub fn App.new() -> App { App {} }

// When a tick will next change this app.
pub fn App.due(self, policy: Policy) -> Duration? {
  match @state {
    :saving(save) => save.deadline
    :background(turn) => turn.ends
    :frozen(rest) => @work.map(_ => rest.since + policy.rest)
    :closed | :shown(_) => none
  }
}

// Every change to an app goes through here.
pub fn App.handle(edit self, event: Event, now: Duration, policy: Policy) {
  // An app only comes to be recorded as saved by answering its current save in time, and such an
  // answer always counts.
  claim if is_recorded_as(@state, :saved) {
    is_recorded_as(old @state, :saved) or answers_in_time(old @state, event, now)
  }

  claim if answers_in_time(old @state, event, now) {
    @state == :frozen(Rest { outcome: :saved, since: now })
  }

  // A miss stays on the record until the app is shown again or ends.
  claim if is_recorded_as(old @state, :unsaved) and event is not :show(_) | :ended {
    is_recorded_as(@state, :unsaved)
  }

  // Only the player takes an app off the screen, and nothing freezes one that's on it.
  claim if old @state is :shown(_) and event is not :show(_) | :leave | :ended {
    @state == old @state
  }

  claim if old @state is :shown(_) { @state is not :frozen(_) }
  claim if event is :show(role) { @state == :shown(role) }
  claim if @state is :shown(_) {
    event is :show(_) or (@state == old @state and event is not :leave | :ended)
  }

  claim @left_at == if old @state is :shown(_) and event is :leave { now } else { old @left_at }

  // Each departure gets a ticket that was never used before, and a deadline that nothing extends.
  claim @last_ticket >= old @last_ticket
  claim if old @state is :shown(_) and event is :leave { @state is :saving(_) }
  claim if @state is :saving(save) and @state != old @state and event is not :close_after_save {
    old @state is :shown(_)
      and save.ticket > old @last_ticket
      and save.deadline == now + policy.save_time
      and not save.then_close
  }

  // Asking for a close changes nothing else about the save.
  claim if event is :close_after_save { @state == with_close(old @state) }

  // An app has its whole time to save, unless it answers, ends or is brought back.
  claim if old @state is :saving(save) and now < save.deadline and event is not :show(_) | :ended {
    @state == old @state or event == :acknowledged(save.ticket) or event is :close_after_save
  }

  claim if old @state is :saving(save) and event is :tick {
    if now < save.deadline {
      @state == old @state
    } else {
      @state == :frozen(Rest { outcome: :unsaved, since: now })
    }
  }

  // A turn has to be earned by a whole rest, and is one allowance long, whatever came before.
  claim if @state is :background(turn) and @state != old @state {
    old @state is :frozen(rest)
      and now >= rest.since + policy.rest
      and old @work == turn.work
      and turn.ends == now + policy.allowance(turn.work)
  }

  // Each rest starts from nothing, and one that's complete earns a turn if there's work for it.
  claim if @state is :frozen(rest) and @state != old @state { rest.since == now }
  claim if old @state is :frozen(rest) and event is :tick {
    (@state is :background(_)) == (old @work is not none and now >= rest.since + policy.rest)
  }

  claim if old @state is :background(turn) and event is :tick {
    if now < turn.ends { @state == old @state } else { @state is :frozen(_) }
  }

  // It has its whole turn too, unless it gives up that work, ends or is brought back.
  claim if old @state is :background(turn) and now < turn.ends and event is not :show(_) | :ended {
    @state == old @state or (event is :declared(work) and work != turn.work)
  }

  // Nothing in the background undoes a save.
  claim if is_recorded_as(old @state, :saved) and event is not :show(_) | :ended {
    is_recorded_as(@state, :saved)
  }

  match event {
    :show(role) => @state = :shown(role)
    :leave => if @state is :shown(_) {
      @left_at = now
      @last_ticket += 1
      @unanswered.add(@last_ticket)
      @state = :saving(Save { ticket: @last_ticket, deadline: now + policy.save_time })
    }
    :close_after_save => if edit @state is :saving(save) { save.then_close = true }
    :acknowledged(ticket) => {
      @unanswered.swap_remove(ticket)

      // The deadline may have passed since the last tick.
      if @state is :saving(save) and save.ticket == ticket and now < save.deadline {
        @freeze(:saved, now)
      }
    }
    :declared(work) => {
      // A report may follow the answer that closed the app, and mustn't pass to its next process.
      if @state is :closed { return }
      @work = work

      // A turn is for the work that earned it, and whatever is left of it is lost.
      if @state is :background(turn) and work != turn.work { @freeze(turn.outcome, now) }
    }
    :tick => if @due(policy) is some(due) and now >= due { @move_on(now, policy) }
    :ended => {
      @state = :closed
      @work = none
      @unanswered.clear()
    }
  }
}

fn App.move_on(edit self, now: Duration, policy: Policy) {
  match @state {
    :saving(_) => @freeze(:unsaved, now)
    :background(turn) => @freeze(turn.outcome, now)
    :frozen(rest) => if @work is some(work) {
      @state = :background(Turn { outcome: rest.outcome, work, ends: now + policy.allowance(work) })
    }
    :closed | :shown(_) => {}
  }
}

fn App.freeze(edit self, outcome: Outcome, now: Duration) {
  @state = :frozen(Rest { outcome, since: now })
}
