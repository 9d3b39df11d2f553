// The transitions and the changes of the limit, in words.
import ./app { AppLimit, State, is_recorded_as, limit_text }
import ./roster { Cause, Ending, Move, Transition, WaitStage }

// Keeps the latest lines, so that a daemon that's left running doesn't fill the memory.
pub type Timeline { capacity: Size, lines: Deque<Text> = Deque.of([]), dropped: Int = 0 }
  // A line only goes to make room for another.
  claim every method { @lines.size >= old @lines.size }

pub fn Timeline.new(capacity: Size = 100_000) -> Timeline { Timeline { capacity } }

// The oldest line is only dropped, and counted, if there's no room for the new one.
spec fn gains(was: Timeline, timeline: Timeline, line: Text) -> Bool {
  if was.lines.size < timeline.capacity {
    timeline.lines.items() == was.lines.items() + [line] and timeline.dropped == was.dropped
  } else {
    timeline.lines.items() == (was.lines.items() + [line])[1..]
      and timeline.dropped == was.dropped + 1
  }
}

pub fn Timeline.add(edit self, transition: Transition) {
  claim gains(old self, self, line_for(transition))

  @push(line_for(transition))
}

pub fn Timeline.add_limit(edit self, at: Duration, from: AppLimit?, to: AppLimit?) {
  claim gains(old self, self, line_for_limit(at, from, to))

  @push(line_for_limit(at, from, to))
}

fn Timeline.push(edit self, take line: Text) {
  @lines.push_back(line)
  if @lines.size > @capacity {
    @lines.pop_front()
    @dropped += 1
  }
}

pub fn Timeline.text(self) -> Text {
  var text = if @dropped > 0 {
    "({@dropped.with_noun("earlier line", "earlier lines")} dropped)\n"
  } else {
    ""
  }

  for line in @lines { text.add(line) }
  text
}

pub fn label(state: State) -> Text {
  // The word "saved" is only shown for an app that's recorded as saved.
  claim (result == "frozen/saved" or result == "background/saved") == is_recorded_as(state, :saved)

  match state {
    :closed => "closed"
    :shown(role) => role.name
    :saving(_) => "saving"
    :frozen(rest) => "frozen/{rest.outcome.name}"
    :background(turn) => "background/{turn.outcome.name}"
  }
}

fn line_for(transition: Transition) -> Text {
  Transition { at, name, from, to, .. } = transition
  change = if label(from) == label(to) { label(to) } else { "{label(from)} -> {label(to)}" }
  columns(at, name, change, reason_for(transition))
}

// No app's name has parentheses, so this can't be taken for an app's line.
fn line_for_limit(at: Duration, from: AppLimit?, to: AppLimit?) -> Text {
  columns(at, "(limit)", "{limit_text(from)} -> {limit_text(to)}", "limit {limit_text(to)}")
}

fn columns(at: Duration, subject: Str, change: Str, reason: Str) -> Text {
  time = at.float_seconds().to_fixed(3).pad_start(9)
  "{time}  {subject.pad_end(10)}  {change.pad_end(36)}  {reason}\n"
}

fn reason_for(transition: Transition) -> Text {
  Transition { at, from, to, cause, .. } = transition
  var reason = match cause {
    :player(move) => move_text(move)
    :exit_of(name, ending) => "{name} {ending_text(ending)}"
    :kill_of(name) if to is :closed and not from.is_safe() => "kill {name} when it wasn't safe"
    :kill_of(name) => "kill {name}"
    :close_of(name) if from is :saving(save) => {
      return "close {name}, which is delayed until it answers save {save.ticket}"
    }
    :close_of(name) => "close {name}"
    :room_for(name) => "evicted to make room for {name}"
    :lower_limit(limit) => "evicted to lower the limit to {limit}"
    :delayed_close => return "close {transition.name} is done"
    :acknowledged(ticket) if from == to => return "ignored a late answer to save {ticket}"
    :acknowledged(ticket) => return "answered save {ticket} in time"
    :work_changed => "its work ended"
    :wait(stage) => return wait_text(stage)
    :timer => return timer_text(transition)
  }

  if from is :saving(save) { reason.add(", which cut save {save.ticket} short") }
  if from.is_closing() { reason.add(", so the close is called off") }
  if from is :background(turn) { reason.add(", which cut its {turn.work.name} turn short") }
  if to is :saving(save) {
    reason.add(", so save {save.ticket} is due in {save.deadline - at}")
  }

  reason
}

fn move_text(move: Move) -> Text {
  match move {
    :launch(name) => "launch {name}"
    :overlay(name) => "overlay {name}"
    :dismiss => "dismiss"
    :home => "home"
  }
}

fn wait_text(stage: WaitStage) -> Text {
  match stage {
    :began(move) => "{move_text(move)} is waiting for room"
    :done => "the wait is done"
    :called_off(move) => "the wait is called off by {move_text(move)}"
    :given_up => "the wait is given up, since no app is safe or saving"
    :failed(reason) => "failed to start after its wait: {reason}"
  }
}

fn ending_text(ending: Ending) -> Text {
  match ending {
    :code(code) => "exited with code {code}"
    :signal(number) => "was killed by signal {number}"
    :unknown => "ended"
  }
}

fn timer_text(transition: Transition) -> Text {
  match (transition.from, transition.to) {
    (:saving(save), _) => {
      consequence = if save.then_close { ", so the close is given up" } else { "" }
      "missed the deadline for save {save.ticket}{consequence}"
    }
    (:background(turn), _) => "its {turn.work.name} turn is over"
    (_, :background(turn)) => "earned a {turn.work.name} turn of {turn.ends - transition.at}"
    else => panic("no timer makes this transition")
  }
}
