// The rules for all the apps together: what's on the screen and how the player's moves change it,
// closing and killing an app, waiting for room, and the limit on how many are open.
import ./app {
  AppLimit, Outcome, Policy, Rest, Role, State, Ticket, Turn, Work, is_overdue, is_recorded_as,
  with_close,
}
import ./room
import ./roster { Cause, Ending, Move, Roster, Transition, open_count }

// Why a command is refused, in which case it changes nothing.
pub type Refusal =
  | already_in_front
  | no_overlay
  | not_running(Text)
  | not_saved(Text)
  | no_room(Text)
  | too_few_safe(AppLimit)

pub fn Refusal.message(self) -> Text {
  match self {
    :already_in_front => "the app in front can't be its own overlay"
    :no_overlay => "no overlay is open"
    :not_running(name) => "{name} isn't running"
    :not_saved(name) => "{name} hasn't saved"
    :no_room(name) => "no room for {name}"
    :too_few_safe(limit) => "too few apps are safe to evict for a limit of {limit}"
  }
}

// With neither an app in front nor an overlay, it's the home screen.
pub data Screen { front: Text? = none, overlay: Text? = none }

pub fn Screen.role_of(self, name: Str) -> Role? {
  if @overlay == name { return :overlay }
  if @front != name { return none }
  if @overlay is none { :foreground } else { :covered }
}

pub fn Screen.after(self, move: Move) -> Screen {
  match move {
    :launch(name) => Screen { front: name }
    :overlay(name) => {
      if @front == name { fail Refusal.already_in_front }
      Screen { front: @front, overlay: name }
    }
    :dismiss => {
      if @overlay is none { fail Refusal.no_overlay }
      Screen { front: @front }
    }
    :home => Screen {}
  }
}

fn Screen.without(self, name: Str) -> Screen {
  Screen {
    front: if @front == name { none } else { @front },
    overlay: if @overlay == name { none } else { @overlay },
  }
}

// A launch or an overlay that's waiting for room.
pub data Wait { name: Text, is_overlay: Bool }

fn Wait.move(self) -> Move {
  if @is_overlay { :overlay(@name) } else { :launch(@name) }
}

pub type Switcher {
  pub readonly screen: Screen = Screen {},
  pub readonly roster: Roster,
  pub readonly waiting: Wait? = none,
}
  // An app that's on the screen is running in its role, and so is neither saving nor frozen.
  claim every name: Text { @roster.state_of(name).role() == @screen.role_of(name) }
  claim if @waiting is some(wait) { @roster.state_of(wait.name) is :closed }
  claim every method except [set_limit] { @roster.policy == old @roster.policy }
  // Nothing but an answer gets an app recorded as saved, and nothing but the clock starts a turn.
  claim every method except [acknowledge] {
    every name: Text {
      is_recorded_as((old @roster).state_of(name), :saved)
        or not is_recorded_as(@roster.state_of(name), :saved)
    }
  }
  claim every method except [tick] {
    every name: Text {
      @roster.state_of(name) is not :background(_)
        or @roster.state_of(name) == (old @roster).state_of(name)
    }
  }
  // An app that has left the screen only gets more time to save by coming back to it.
  claim every method {
    every name: Text {
      was = (old @roster).state_of(name)
      state = @roster.state_of(name)
      state is not :saving(_) or state == was or state == with_close(was) or was is :shown(_)
    }
  }
  // Tickets are never reused, so the answer to an old save can't pass for a new one's.
  claim every method {
    every name: Text {
      @roster.last_ticket_of(name) >= (old @roster).last_ticket_of(name)
    }
  }
  // A transition is kept until it's taken.
  claim every method except [take_transitions] {
    (old @roster.transitions).is_prefix_of(@roster.transitions)
  }
  // An app's work is what it last reported, until it ends.
  claim every method except [declare] {
    every name: Text {
      @roster.work_of(name) == (old @roster).work_of(name)
        or (@roster.state_of(name) is :closed and @roster.work_of(name) is none)
    }
  }
  // Only a kill or an exit can cost the player progress. Otherwise an app only ends if it had
  // saved, or by the answer that completes its save, as `acknowledge` claims.
  claim every method except [kill, note_exit, end, acknowledge] {
    every name: Text {
      was = (old @roster).state_of(name)
      @roster.state_of(name) is not :closed or was is :closed or is_recorded_as(was, :saved)
    }
  }
  // A close that was called off or given up never comes back by itself.
  claim every method except [close] {
    every name: Text {
      not @roster.state_of(name).is_closing()
        or @roster.state_of(name) == (old @roster).state_of(name)
    }
  }
  // Nor does a wait, which lasts until a move, the clock or its app's start ends it.
  claim every method except [play] { @waiting is none or @waiting == old @waiting }
  claim every method except [play, tick, finish_wait, fail_wait] { @waiting == old @waiting }
  // An app only opens by a move, or at the end of its wait.
  claim every method except [play, finish_wait] {
    open_count(@roster.apps) <= open_count(old @roster.apps)
  }
  claim every method except [play, finish_wait] {
    every name: Text {
      (old @roster).state_of(name) is not :closed or @roster.state_of(name) is :closed
    }
  }

pub fn Switcher.new(policy: Policy) -> Switcher {
  claim result.roster.policy == policy
  claim every name: Text { result.roster.state_of(name) is :closed }

  Switcher { roster: Roster.new(policy) }
}

// Returns none on the home screen.
pub fn Switcher.focus(self) -> Text? {
  claim every name: Text { (result == name) == @roster.state_of(name).has_focus() }

  @screen.overlay else @screen.front
}

// An app on the screen has its role. One that has just left has a new ticket and the whole time to
// save, and the rest are as they were.
spec fn follows_the_screen(
  was: Roster,
  roster: Roster,
  name: Str,
  screen: Screen,
  now: Duration,
) -> Bool {
  if screen.role_of(name) is some(role) {
    roster.state_of(name) == :shown(role)
  } else if was.state_of(name) is :shown(_) {
    roster.state_of(name) is :saving(save)
      and save.ticket > was.last_ticket_of(name)
      and save.ticket == roster.last_ticket_of(name)
      and save.deadline == now + was.policy.save_time
      and not save.then_close
  } else {
    roster.state_of(name) == was.state_of(name)
  }
}

spec fn fits(roster: Roster, name: Str) -> Bool {
  roster.state_of(name) is not :closed or roster.has_room()
}

pub fn Switcher.play(edit self, move: Move, now: Duration) {
  // A save that was missed can't pass for one that was cut short, so `tick` has to come first.
  proved require @roster.is_up_to_date(now)
  proved require every name: Text {
    if @roster.state_of(name) is :saving(save) { now < save.deadline }
  }

  claim if fails { identical(self, old self) }
  claim if move is :launch(name) and fits(old @roster, name) {
    succeeds and @screen == Screen { front: name } and @roster.state_of(name) == :shown(:foreground)
  }

  claim if move is :overlay(name) and fits(old @roster, name) and old @screen.front != name {
    succeeds and @screen == Screen { front: old @screen.front, overlay: name }
  }

  claim if move is :dismiss and old @screen.overlay is not none {
    succeeds and @screen == Screen { front: old @screen.front }
  }

  claim if move is :home { succeeds and @screen == Screen {} }
  claim every name: Text { follows_the_screen(old @roster, @roster, name, @screen, now) }

  // An app that doesn't fit waits if it may yet get room. Any earlier wait is called off.
  claim if move is :launch(name) | :overlay(name) and not fits(old @roster, name) {
    is_overlay = move is :overlay(_)
    meanwhile = if is_overlay { Screen { front: old @screen.front } } else { Screen {} }
    if meanwhile != old @screen or room.is_worth_waiting_for(old @roster) {
      succeeds and @screen == meanwhile and @waiting == Wait { name, is_overlay }
    } else {
      fails
    }
  } else {
    fails or @waiting is none
  }

  claim if move is :dismiss and old @waiting is some(wait) and wait.is_overlay {
    succeeds and @screen == Screen { front: old @screen.front }
  }

  dismisses_wait = move is :dismiss and @waiting?.is_overlay == true
  var screen = if dismisses_wait { Screen { front: @screen.front } } else { @screen.after(move) }
  var waiting: Wait? = none
  if @roster.newcomer(move) is some(name) and not @roster.has_room() {
    screen = screen.without(name)
    if screen == @screen and not room.is_worth_waiting_for(@roster) { fail Refusal.no_room(name) }
    waiting = Wait { name, is_overlay: move is :overlay(_) }
  }

  if @waiting is some(wait) { @roster.note_wait(wait.name, :called_off(move), now) }
  if waiting is some(wait) { @roster.note_wait(wait.name, :began(move), now) }
  @waiting = waiting
  @screen = screen
  arrange(edit @roster, @screen, :player(move), now)
}

// The waiting app, once there's room for it or an app to evict.
pub fn Switcher.ready_to_start(self) -> Text? {
  claim result == if room.can_be_made(@roster) { @waiting?.name } else { none }

  wait = try @waiting
  if room.can_be_made(@roster) { wait.name } else { none }
}

// The waiting app has started.
pub fn Switcher.finish_wait(edit self, now: Duration) {
  proved require @roster.is_up_to_date(now)
  proved require @waiting is not none and @roster.has_room()

  claim @waiting is none
  claim old @waiting is some(wait)
    and @screen
      == if wait.is_overlay {
        Screen { front: old @screen.front, overlay: wait.name }
      } else {
        Screen { front: wait.name }
      }

  claim every name: Text { follows_the_screen(old @roster, @roster, name, @screen, now) }

  wait = @waiting.take() else panic("an app is waiting")
  @roster.note_wait(wait.name, :done, now)
  @screen = @screen.after(wait.move()) catch _ { panic("a closed app isn't in front") }
  arrange(edit @roster, @screen, :player(wait.move()), now)
}

// The waiting app's program didn't start.
pub fn Switcher.fail_wait(edit self, reason: Text, now: Duration) {
  proved require @waiting is not none

  claim @waiting is none and identical(@roster.apps, old @roster.apps)

  wait = @waiting.take() else panic("an app is waiting")
  @roster.note_wait(wait.name, :failed(reason), now)
}

spec fn frozen_as(outcome: Outcome, since: Duration) -> State { :frozen(Rest { outcome, since }) }

pub fn Switcher.acknowledge(edit self, name: Text, ticket: Ticket, now: Duration) {
  proved require @roster.is_up_to_date(now)

  // A late answer can't freeze an app that has returned, or disturb any other on the screen.
  claim @screen == old @screen

  // An answer to the current save counts if it beats the deadline, and any other changes nothing.
  claim every each: Text {
    was = (old @roster).state_of(each)
    is_in_time =
      each == name and was is :saving(save) and save.ticket == ticket and now < save.deadline
    once_saved = if was.is_closing() { State.closed } else { frozen_as(:saved, now) }
    @roster.state_of(each) == if is_in_time { once_saved } else { was }
  }

  was_closing = @roster.state_of(name).is_closing()
  @roster.apply(name, :acknowledged(ticket), :acknowledged(ticket), now)
  if was_closing and @roster.state_of(name).is_safe() {
    @roster.apply(name, :ended, :delayed_close, now)
  }
}

pub fn Switcher.declare(edit self, name: Text, work: Work?, now: Duration) {
  proved require @roster.is_up_to_date(now)

  claim @screen == old @screen
  claim every each: Text {
    is_heard = each == name and @roster.state_of(each) is not :closed
    @roster.work_of(each) == if is_heard { work } else { (old @roster).work_of(each) }
  }

  // A report of work only ends a turn that's for other work. It never starts one, or ends a save.
  claim every each: Text {
    was = (old @roster).state_of(each)
    if each == name and was is :background(turn) and work != turn.work {
      @roster.state_of(each) == frozen_as(turn.outcome, now)
    } else {
      @roster.state_of(each) == was
    }
  }

  @roster.apply(name, :declared(work), :work_changed, now)
}

// Saves, turns and rests end when their time is up and no sooner, and a turn is one allowance long.
spec fn follows_the_clock(was: Roster, roster: Roster, name: Str, now: Duration) -> Bool {
  state = roster.state_of(name)
  policy = was.policy
  match was.state_of(name) {
    :saving(save) if now >= save.deadline => state == frozen_as(:unsaved, now)
    :background(turn) if now >= turn.ends => state == frozen_as(turn.outcome, now)
    :frozen(rest) if was.work_of(name) is some(work) and now >= rest.since + policy.rest => {
      allowance = if work is :music { policy.music_turn } else { policy.download_turn }
      state == :background(Turn { outcome: rest.outcome, work, ends: now + allowance })
    }
    else => state == was.state_of(name)
  }
}

pub fn Switcher.tick(edit self, now: Duration) {
  claim @screen == old @screen
  claim every name: Text { follows_the_clock(old @roster, @roster, name, now) }

  // No app that's off the screen is left running past its time.
  claim @roster.is_up_to_date(now)

  // A wait is given up as soon as it's hopeless, so room that comes later can't revive it.
  claim @waiting == if room.is_worth_waiting_for(@roster) { old @waiting } else { none }

  names = @roster.apps.keys()
  for at, name in names {
    invariant every other: Text {
      not is_overdue(@roster.state_of(other), now) or names[at..].has(other)
    }

    invariant keeps_the_terms(old @roster, @roster)
    invariant open_count(@roster.apps) == open_count(old @roster.apps)
    invariant every other: Text {
      if names[at..].has(other) {
        @roster.state_of(other) == (old @roster).state_of(other)
      } else {
        follows_the_clock(old @roster, @roster, other, now)
      }
    }

    @roster.apply(name, :tick, :timer, now)
  }

  if @waiting is some(wait) and not room.is_worth_waiting_for(@roster) {
    @roster.note_wait(wait.name, :given_up, now)
    @waiting = none
  }
}

// No other app leaves the screen, or has its work, its save, its turn or its rest disturbed.
spec fn spares_the_others(was: Roster, roster: Roster, name: Str) -> Bool {
  every other: Text {
    before = was.state_of(other)
    state = roster.state_of(other)
    is_undisturbed = state == before or (before is :shown(_) and state is :shown(_))
    other == name or (is_undisturbed and roster.work_of(other) == was.work_of(other))
  }
}

spec fn ends_alone(was: Roster, roster: Roster, name: Str) -> Bool {
  roster.state_of(name) is :closed
    and roster.work_of(name) is none
    and spares_the_others(was, roster, name)
}

pub fn Switcher.note_exit(edit self, name: Text, ending: Ending, now: Duration) {
  proved require @roster.is_up_to_date(now)

  claim ends_alone(old @roster, @roster, name)

  @end(name, :exit_of(name, ending), now)
}

pub fn Switcher.kill(edit self, name: Text, now: Duration) {
  proved require @roster.is_up_to_date(now)

  claim if (old @roster).state_of(name) is :closed {
    fails and identical(self, old self)
  } else {
    succeeds and ends_alone(old @roster, @roster, name)
  }

  if @roster.state_of(name) is :closed { fail Refusal.not_running(name) }
  @end(name, :kill_of(name), now)
}

// Ends the app now if it's safe, and otherwise when `acknowledge` finds that it has saved.
pub fn Switcher.close(edit self, name: Text, now: Duration) {
  proved require @roster.is_up_to_date(now)

  claim match (old @roster).state_of(name) {
    :shown(_) => succeeds
      and @roster.state_of(name) is :saving(save)
      and save.then_close
      and save.deadline == now + @roster.policy.save_time
    :saving(_) => succeeds and @roster.state_of(name) == with_close((old @roster).state_of(name))
    was if is_recorded_as(was, :saved) => succeeds and ends_alone(old @roster, @roster, name)
    else => fails and identical(self, old self)
  }

  claim spares_the_others(old @roster, @roster, name)

  state = @roster.state_of(name)
  match state {
    :closed => fail Refusal.not_running(name)
    :frozen(_) | :background(_) => {
      if not state.is_safe() { fail Refusal.not_saved(name) }
      @roster.apply(name, :ended, :close_of(name), now)
    }
    :shown(_) | :saving(_) => {
      @screen = @screen.without(name)
      arrange(edit @roster, @screen, :close_of(name), now)
      @roster.apply(name, :close_after_save, :close_of(name), now)
    }
  }
}

// Evicts an app if there's no room and one is safe.
pub fn Switcher.make_room(edit self, newcomer: Text, now: Duration) {
  proved require @roster.is_up_to_date(now)

  claim if not (old @roster).has_room() and room.choose_victim(old @roster) is some(victim) {
    ends_alone(old @roster, @roster, victim) and @roster.has_room()
  } else {
    identical(self, old self)
  }

  if not @roster.has_room() and room.choose_victim(@roster) is some(victim) {
    @roster.apply(victim, :ended, :room_for(newcomer), now)
  }
}

// Each app is exactly as it was, with its deadline, turn or rest, or was safe and has ended.
spec fn only_evicts(was: Roster, roster: Roster) -> Bool {
  every name: Text {
    identical(roster.apps.get(name), was.apps.get(name))
      or (is_recorded_as(was.state_of(name), :saved) and roster.state_of(name) is :closed)
  }
}

// No safe app is left that should have gone before one that was evicted.
spec fn evicts_in_order(was: Roster, roster: Roster) -> Bool {
  every gone, evicted in was.apps {
    every name, kept in was.apps {
      if evicted.state is not :closed and roster.state_of(gone) is :closed {
        not (is_recorded_as(roster.state_of(name), :saved)
          and room.goes_before(name, kept, gone, evicted))
      }
    }
  }
}

// Evicts the apps that don't fit, unless too few are safe, when it changes nothing.
pub fn Switcher.set_limit(edit self, limit: AppLimit?, now: Duration) {
  proved require @roster.is_up_to_date(now)

  claim if limit is some(most) and room.unsafe_count(old @roster.apps) > most {
    fails and identical(self, old self)
  } else {
    succeeds and @roster.policy == Policy { ..old @roster.policy, max_apps: limit }
  }

  // It never evicts more apps than it has to.
  spec was_open = open_count(old @roster.apps)
  claim if succeeds {
    open_count(@roster.apps) == if limit is some(most) { min(was_open, most) } else { was_open }
  }

  claim only_evicts(old @roster, @roster)
  claim evicts_in_order(old @roster, @roster)

  if limit is some(most) {
    if not room.can_shrink_to(@roster, most) { fail Refusal.too_few_safe(most) }
    while @roster.count_open() > most {
      invariant min(was_open, most) <= open_count(@roster.apps) <= was_open
      invariant room.unsafe_count(@roster.apps) <= most
      invariant only_evicts(old @roster, @roster)
      invariant evicts_in_order(old @roster, @roster)

      prove room.choose_victim(@roster) is not none
      victim = room.choose_victim(@roster) else panic("enough apps are safe")
      @roster.apply(victim, :ended, :lower_limit(most), now)
    }
  }

  @roster.set_limit(limit)
}

// If an overlay ends, the app under it gets the focus back.
fn Switcher.end(edit self, name: Text, cause: Cause, now: Duration) {
  proved require @roster.is_up_to_date(now)

  claim ends_alone(old @roster, @roster, name)

  @screen = @screen.without(name)
  @roster.apply(name, :ended, cause, now)
  arrange(edit @roster, @screen, cause, now)
}

// When `tick` next has something to do.
pub fn Switcher.next_due(self) -> Duration? {
  // Sleeping until then doesn't let any app overstay.
  claim every name: Text, now: Duration {
    if is_overdue(@roster.state_of(name), now) { result is some(due) and due < now }
  }

  @roster.apps.filter_map((_, each) => each.due(@roster.policy)).min()
}

pub fn Switcher.take_transitions(edit self) -> List<Transition> { @roster.take_transitions() }

// The policy and each app's work are the same, and no ticket is up for reuse.
spec fn keeps_the_terms(was: Roster, roster: Roster) -> Bool {
  roster.policy == was.policy and every name: Text {
    roster.work_of(name) == was.work_of(name)
      and roster.last_ticket_of(name) >= was.last_ticket_of(name)
  }
}

// Gives each app its role on the screen, and sends the rest away. The app that gets the focus goes
// last, when nobody else has it.
fn arrange(edit roster: Roster, screen: Screen, cause: Cause, now: Duration) {
  proved require roster.is_up_to_date(now)

  // Only the app that gets the focus may be new, and only if there's room for it.
  proved require if (screen.overlay else screen.front) is some(top) { fits(roster, top) }
  proved require if screen.overlay is not none and screen.front is some(front) {
    roster.state_of(front) is not :closed
  }

  claim if (screen.overlay else screen.front) is some(top)
      and (old roster).state_of(top) is :closed {
    open_count(roster.apps) == open_count(old roster.apps) + 1
  } else {
    open_count(roster.apps) == open_count(old roster.apps)
  }

  claim every name: Text { follows_the_screen(old roster, roster, name, screen, now) }
  claim keeps_the_terms(old roster, roster)

  names = roster.apps.keys()
  for at, name in names {
    invariant every other: Text {
      roster.state_of(other).role() is none
        or screen.role_of(other) is not none
        or names[at..].has(other)
    }

    invariant roster.is_up_to_date(now)
    invariant open_count(roster.apps) == open_count(old roster.apps)
    invariant keeps_the_terms(old roster, roster)
    invariant every other: Text {
      if screen.role_of(other) is not none or names[at..].has(other) {
        roster.state_of(other) == (old roster).state_of(other)
      } else {
        follows_the_screen(old roster, roster, other, screen, now)
      }
    }

    if screen.role_of(name) is none { roster.apply(name, :leave, cause, now) }
  }

  if screen.overlay is some(overlay) {
    if screen.front is some(front) { roster.apply(front, :show(:covered), cause, now) }
    roster.apply(overlay, :show(:overlay), cause, now)
  } else if screen.front is some(front) {
    roster.apply(front, :show(:foreground), cause, now)
  }
}
