// Plays random sessions on the switcher and on a model that shares none of its code. The model
// has countdowns in place of deadlines, and steps through time half a second at a time.
import ./app { AppLimit, Policy, State, Work }
import ./samples { policy }
import ./switcher { Switcher }
import ./timeline

type Who = a | b | c | d
type Few = Int where 0 <= it <= 8
type SmallLimit = Int where 1 <= it <= 4

type Step =
  | launch(Who)
  | overlay(Who)
  | dismiss
  | home
  | answer(Who, is_stale: Bool)
  | declare(Who, Work?)
  | crash(Who)
  | close(Who)
  | kill(Who)
  | limit(SmallLimit)
  | lift_limit
  | pass(Few)

const beat = 500ms

data ModelApp {
  label: Text = "closed",
  record: Text = "",
  beats_left: Int = 0,
  saves: Int = 0,
  work: Work? = none,
  is_closing: Bool = false,
  beats_away: Int = 0,
}

fn ModelApp.is_on_screen(self) -> Bool { @label is "foreground" | "overlay" | "covered" }

fn ModelApp.is_safe(self) -> Bool { @label is "frozen/saved" | "background/saved" }

fn ModelApp.enter(edit self, label: Str, beats: Int = 0) {
  @label = label
  @beats_left = beats
  @is_closing = false
}

fn ModelApp.depart(edit self) {
  @saves += 1
  @record = "unsaved"
  @beats_away = 0
  @enter("saving", 4)
}

fn ModelApp.freeze(edit self) { @enter("frozen/{@record}", 6) }

fn ModelApp.end(edit self) { self = ModelApp { saves: @saves } }

fn ModelApp.act_on_countdown(edit self) {
  if @beats_left > 0 { return }
  if @label == "saving" or @label.starts_with("background") {
    @freeze()
  } else if @label.starts_with("frozen") and @work is some(work) {
    @enter("background/{@record}", if work is :music { 2 } else { 1 })
  }
}

// Returns false if the step is refused.
fn model_step(edit apps: [ModelApp], step: Step) -> Bool {
  match step {
    :launch(who) => for at in 0..apps.size {
      if at == Int(who) {
        apps[at].enter("foreground")
      } else if apps[at].is_on_screen() {
        apps[at].depart()
      }
    }
    :overlay(who) => {
      if apps[Int(who)].label is "foreground" | "covered" { return false }
      apps[Int(who)].enter("chosen")
      for edit each in apps {
        if each.label == "overlay" { each.depart() }
        if each.label == "foreground" { each.enter("covered") }
      }

      apps[Int(who)].enter("overlay")
    }
    :dismiss => {
      at = apps.find_where(each => each.label == "overlay") else return false
      apps[at].depart()
    }
    :home => for edit each in apps {
      if each.is_on_screen() { each.depart() }
    }
    :answer(who, is_stale) => if apps[Int(who)].label == "saving" and not is_stale {
      apps[Int(who)].record = "saved"
      if apps[Int(who)].is_closing { apps[Int(who)].end() } else { apps[Int(who)].freeze() }
    }
    :declare(who, work) => {
      edit each = apps[Int(who)]
      if each.label.starts_with("background") and each.work != work { each.freeze() }
      if each.label != "closed" { each.work = work }
    }
    :crash(who) => apps[Int(who)].end()
    :close(who) => {
      edit each = apps[Int(who)]
      if each.is_on_screen() { each.depart() }
      if each.is_safe() {
        each.end()
      } else if each.label == "saving" {
        each.is_closing = true
      } else {
        return false
      }
    }
    :kill(who) => {
      if apps[Int(who)].label == "closed" { return false }
      apps[Int(who)].end()
    }
    :limit(_) | :lift_limit => {}
    :pass(beats) => for _ in 0..beats {
      for edit each in apps {
        each.beats_left -= 1
        each.beats_away += 1
        each.act_on_countdown()
      }
    }
  }

  has_overlay = apps.any(each => each.label == "overlay")
  for edit each in apps {
    if each.label == "covered" and not has_overlay { each.enter("foreground") }
    each.act_on_countdown()
  }

  true
}

data Model { apps: List<ModelApp>, limit: AppLimit?, waiting: Step? = none }

fn Model.count_open(self) -> Int { @apps.count(each => each.label != "closed") }

// Returns false if there's no room and no app is safe.
fn Model.find_room(edit self) -> Bool { @count_open() != @limit or @evict() }

// Returns false if no app is safe.
fn Model.evict(edit self) -> Bool {
  var places = List.filled_by(@apps.size, at => at).filter(at => @apps[at].is_safe())
  if places.any(at => @apps[at].work is none) { places.retain(at => @apps[at].work is none) }
  longest = places.map(at => @apps[at].beats_away).max() else return false
  places.retain(at => @apps[at].beats_away == longest)
  @apps[places[0]].end()
  true
}

// Returns false if the step is refused.
fn Model.take_step(edit self, step: Step) -> Bool {
  if step is :launch(who) | :overlay(who)
      and @apps[Int(who)].label == "closed"
      and not @find_room() {
    _ = model_step(edit @apps, if step is :launch(_) { :home } else { :dismiss })
    if not @is_any_saving() { return false }
    @waiting = step
  } else if step is :dismiss and @waiting is some(:overlay(_)) {
    @waiting = none
  } else if step is :limit(most) {
    var trial = Model { ..self, limit: most }
    while trial.count_open() > most {
      if not trial.evict() { return false }
    }

    self = trial
  } else if step is :lift_limit {
    @limit = none
  } else {
    if not model_step(edit @apps, step) { return false }
    if step is :launch(_) | :overlay(_) | :home { @waiting = none }
  }

  if @waiting is some(delayed) and @find_room() {
    _ = model_step(edit @apps, delayed)
    @waiting = none
  }

  if not @is_any_saving() { @waiting = none }
  true
}

fn Model.is_any_saving(self) -> Bool { @apps.any(each => each.label == "saving") }

fn Model.waiting_name(self) -> Text? {
  if @waiting is some(:launch(who) | :overlay(who)) { who.name } else { none }
}

// Like the daemon, it only ticks while time passes if `next_due` says to.
fn real_step(edit real: Switcher, edit now: Duration, step: Step, model: [ModelApp]) {
  if step is :launch(who) | :overlay(who) and real.roster.state_of(who.name) is :closed {
    real.make_room(who.name, now)
  }

  match step {
    :launch(who) => real.play(:launch(who.name), now)
    :overlay(who) => real.play(:overlay(who.name), now)
    :dismiss => real.play(:dismiss, now)
    :home => real.play(:home, now)
    :answer(who, is_stale) => {
      real.acknowledge(who.name, model[Int(who)].saves - if is_stale { 1 } else { 0 }, now)
    }
    :declare(who, work) => real.declare(who.name, work, now)
    :crash(who) => real.note_exit(who.name, :code(1), now)
    :close(who) => real.close(who.name, now)
    :kill(who) => real.kill(who.name, now)
    :limit(most) => real.set_limit(most, now)
    :lift_limit => real.set_limit(none, now)
    :pass(beats) => {
      end = now + beat * beats
      while real.next_due() is some(due) and due <= end { real.tick(due) }
      now = end
    }
  }

  real.tick(now)
  if real.ready_to_start() is some(name) {
    real.make_room(name, now)
    real.finish_wait(now)
  }
}

test "the switcher agrees with the model, and its transitions tell the whole story" (
  steps: List<Step>,
) {
  limit = AppLimit.of(each(0..4))
  var real = Switcher.new(Policy { ..policy, max_apps: limit }), now = 0s
  var model = Model { apps: List.filled(Who.all.size, ModelApp {}), limit }
  var replayed = Map<Text, State>()

  // Random steps seldom get as far as a turn, so most sessions begin with apps that have work.
  opening: List<Step> = [:launch(:a), :declare(:a, :music), :launch(:b), :declare(:b, :download)]
  for step in (if steps.size % 4 == 0 { steps } else { opening + steps }) {
    old_limit = copy model.limit
    var is_accepted = true
    real_step(edit real, edit now, step, model.apps) catch _ { is_accepted = false }
    expect is_accepted == model.take_step(step)
    expect real.waiting?.name == model.waiting_name()
    expect real.roster.policy.max_apps == model.limit

    for transition in real.take_transitions() {
      expect transition.from == (replayed.get(transition.name) else State.closed)
      replayed[transition.name] = transition.to
      expect replayed.count((_, state) => state.has_focus()) <= 1

      // A lower limit holds from when its evictions are done.
      in_force = if transition.cause is :lower_limit(_) { old_limit } else { model.limit }
      if in_force is some(most) {
        expect replayed.count((_, state) => state is not :closed) <= most
      }

      if transition.to is :closed and transition.cause is not :kill_of(_) | :exit_of(_, _) {
        expect timeline.label(transition.from) is "closed" | "frozen/saved" | "background/saved"
      }
    }

    for who in Who.all {
      state = real.roster.state_of(who.name)
      expect timeline.label(state) == model.apps[Int(who)].label
      expect state == (replayed.get(who.name) else State.closed)
    }
  }
}
