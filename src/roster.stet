// All the apps, and a record of each transition. Apps change one at a time, so the rule about the
// focus holds in the middle of a switch too.
import ./app { App, AppLimit, Event, Policy, State, Ticket, Work, is_overdue }

// How the player can change the screen.
pub type Move = launch(Text) | overlay(Text) | dismiss | home

pub type Ending = code(Int) | signal(Int) | unknown

pub type WaitStage = began(Move) | done | called_off(Move) | given_up | failed(reason: Text)

pub type Cause =
  | player(Move)
  | acknowledged(Ticket)
  | work_changed
  | timer
  | exit_of(Text, Ending)
  | kill_of(Text)
  | close_of(Text)
  | delayed_close
  | room_for(Text)
  | lower_limit(AppLimit)
  | wait(WaitStage)

// A late answer or a stage of a wait is recorded too, with the same state as `from` and `to`.
pub data Transition { at: Duration, name: Text, from: State, to: State, cause: Cause }

pub type Roster {
  pub readonly policy: Policy,
  pub readonly apps: Map<Text, App> = Map(),
  pub readonly transitions: List<Transition> = [],
}
  // At most one app holds the input focus.
  claim every a, first in @apps {
    every b, second in @apps {
      a == b or not (first.state.has_focus() and second.state.has_focus())
    }
  }
  claim if @policy.max_apps is some(limit) { open_count(@apps) <= limit }
  // So no change can go unrecorded.
  claim every method except [apply] { identical(@apps, old @apps) }

pub fn Roster.new(policy: Policy) -> Roster { Roster { policy } }

pub fn Roster.state_of(self, name: Str) -> State {
  if @apps.get(name) is some(found) { found.state } else { :closed }
}

pub spec fn open_count(apps: Map<Text, App>) -> Int {
  apps.values().count(each => each.state is not :closed)
}

pub fn Roster.count_open(self) -> Int {
  claim result == open_count(@apps)

  @apps.count((_, each) => each.state is not :closed)
}

pub fn Roster.has_room(self) -> Bool {
  claim result == if @policy.max_apps is some(limit) { open_count(@apps) < limit } else { true }

  limit = @policy.max_apps else return true
  @count_open() < limit
}

pub fn Roster.set_limit(edit self, limit: AppLimit?) {
  proved require if limit is some(most) { open_count(@apps) <= most }

  @policy.max_apps = limit
}

pub fn Roster.is_any_saving(self) -> Bool {
  claim result == any name: Text { @state_of(name) is :saving(_) }

  @apps.any((_, each) => each.state is :saving(_))
}

// The app that would have to be started for this move, if any.
pub fn Roster.newcomer(self, move: Move) -> Text? {
  if move is :launch(name) | :overlay(name) and @state_of(name) is :closed { name } else { none }
}

pub spec fn Roster.work_of(self, name: Str) -> Work? {
  if @apps.get(name) is some(found) { found.work } else { none }
}

pub spec fn Roster.last_ticket_of(self, name: Str) -> Ticket {
  if @apps.get(name) is some(found) { found.last_ticket } else { 0 }
}

pub spec fn Roster.is_up_to_date(self, now: Duration) -> Bool {
  every name: Text { not is_overdue(@state_of(name), now) }
}

pub fn Roster.apply(edit self, name: Text, event: Event, cause: Cause, now: Duration) {
  // Only the clock may end a save or a turn that's overdue, so nothing else can hide that it was.
  proved require event is :tick or not is_overdue(@state_of(name), now)

  // The focus has to be taken from its holder before it's given to another.
  proved require if event is :show(role) and role.has_focus {
    every other: Text { other == name or not @state_of(other).has_focus() }
  }

  proved require if event is :show(_) and @state_of(name) is :closed { @has_room() }

  claim every other: Text {
    other == name or @state_of(other) == (old self).state_of(other)
  }

  claim @state_of(name).role() == match event {
    :show(role) => some(role)
    :leave | :ended => none
    else => (old self).state_of(name).role()
  }

  claim open_count(@apps) + Int(@state_of(name) is :closed)
    == open_count(old @apps) + Int((old self).state_of(name) is :closed)

  // Each change is recorded, once and as it happened, and no earlier record is lost.
  claim @transitions.size >= old @transitions.size
    and @transitions[..old @transitions.size] == old @transitions
  claim if @state_of(name) != (old self).state_of(name) {
    @transitions
      == old @transitions + [
        Transition { at: now, name, from: (old self).state_of(name), to: @state_of(name), cause },
      ]
  }

  // No change is recorded that didn't happen.
  claim every record in @transitions[old @transitions.size..] {
    record.name == name
      and record.from == (old self).state_of(name)
      and record.to == @state_of(name)
  }

  edit subject = @apps.get_or_insert(name, App.new())
  from = subject.state
  is_first_answer = event is :acknowledged(ticket) and subject.unanswered.has(ticket)
  subject.handle(event, now, @policy)
  to = subject.state
  if to != from or is_first_answer {
    @transitions.push(Transition { at: now, name, from, to, cause })
  }
}

pub fn Roster.note_wait(edit self, name: Text, stage: WaitStage, now: Duration) {
  claim @transitions
    == old @transitions + [
      Transition { at: now, name, from: @state_of(name), to: @state_of(name), cause: :wait(stage) },
    ]

  state = @state_of(name)
  @transitions.push(Transition { at: now, name, from: state, to: state, cause: :wait(stage) })
}

// Returns the transitions since the last call, oldest first.
pub fn Roster.take_transitions(edit self) -> List<Transition> {
  claim result == old @transitions and @transitions.is_empty()
  claim identical(@apps, old @apps)

  replace(edit @transitions, [])
}
