// The event loop, which joins the rules to the socket, the processes and the clock.
import children
import sockets
import tasks
import ./app { Policy }
import ./clients { Clients }
import ./processes { CannotStart, Processes, Report }
import ./requests { Refused, Request }
import ./roster { Move }
import ./switcher { Refusal, Switcher }
import ./timeline { Timeline }

type Daemon {
  started: MonotonicTime,
  apps_folder: Path,
  switcher: Switcher,
  timeline: Timeline,
  processes: Processes,
  clients: Clients,
  is_stopping: Bool = false,
  lost: List<Text> = [],  // the apps that have ended unsaved since it began to stop
}
  // Every time is counted from the same start.
  claim every method { @started == old @started }

fn Daemon.new(socket: Path, apps_folder: Path, policy: Policy) -> Daemon {
  Daemon {
    started: Clock.monotonic(),
    apps_folder,
    switcher: Switcher.new(policy),
    timeline: Timeline.new(),
    processes: Processes.new(),
    clients: Clients.listen(socket),
  }
}

// It's the clock's latest reading, which came after any reports were read or any app was started.
spec fn is_the_time(now: Duration) -> Bool {
  last Daemon.now returned now
    and after Processes.take_reports returned _ { Daemon.now called }
    and after Processes.add returned _ { Daemon.now called }
}

spec fn was_reported(name: Text, report: Report) -> Bool {
  last Processes.take_reports returned reports and reports.has((name, report))
}

spec fn was_requested(request: Request) -> Bool {
  last Clients.next_request returned found and found is some((_, latest)) and latest == request
}

// The apps have been sent their notices and listened to, and their times have been checked.
spec fn has_tended_apps() -> Bool { Processes.wait called and Daemon.handle_reports called }

// Runs until a signal has come and the apps on the screen have had their time to save.
pub fn serve(socket: Path, apps_folder: Path, policy: Policy, signals: sockets.SignalQueue) {
  claim before Switcher.new(given) { given == policy }

  // The rules are only given what an app really reported, and the real time.
  claim before Switcher.acknowledge(_, name, ticket, now) {
    was_reported(name, :saved(ticket)) and is_the_time(now)
  }

  claim before Switcher.declare(_, name, work, now) {
    was_reported(name, :work(work)) and is_the_time(now)
  }

  claim before Switcher.note_exit(_, name, ending, now) {
    was_reported(name, :exited(ending)) and is_the_time(now)
  }

  claim before Switcher.tick(_, now) { is_the_time(now) }
  claim before Switcher.make_room(_, _, now) { is_the_time(now) }
  claim before Switcher.finish_wait(_, now) { is_the_time(now) }
  claim before Switcher.play(_, _, now) { is_the_time(now) }

  // The screen only moves as the latest command says, or to go home after a signal to stop.
  claim before Switcher.play(_, move, _) {
    was_requested(:play(move)) or (move is :home and sockets.SignalQueue.next returned some(_))
  }

  claim before Switcher.close(_, name, now) { was_requested(:close(name)) and is_the_time(now) }
  claim before Switcher.kill(_, name, now) { was_requested(:kill(name)) and is_the_time(now) }

  // However many commands are waiting, the apps are attended to between any two.
  claim before Daemon.respond(_, _) {
    after Daemon.respond returned _ { has_tended_apps() }
      and after Daemon.respond failed _ { has_tended_apps() }
  }

  // Nothing else waits for a program to load.
  claim never uses processes.load except [Daemon.start]

  // Transitions and button presses each have one way out, and nothing else makes them up.
  claim never uses Processes.send_input except [Daemon.send_input]
  claim never uses Switcher.take_transitions except [Daemon.carry_out]
  claim never uses Processes.carry_out except [Daemon.carry_out]
  claim never uses Processes.signal_group except [Processes.carry_out]
  claim never uses Processes.kill except [Processes.carry_out]

  // Nothing else signals an app, but for the library as it cleans up after one.
  claim never uses Exec.signal except [
    Processes.signal_group,
    Processes.kill,
    children.Children.add,
    children.Children.wait,
    children.Children.stop_all,
  ]

  // The apps' records and the timeline are never started over.
  claim never uses Switcher.new except [Daemon.new]
  claim never uses Timeline.new except [Daemon.new]

  var daemon = Daemon.new(socket, apps_folder, policy)
  while not daemon.is_done() {
    invariant daemon.is_caught_up()

    (_, signal) = tasks.race(() => daemon.wait(), () => signals.next())
    daemon.handle_reports()
    if signal is none { daemon.start_waiting_app() }  // A signal is about to call the wait off.
    daemon.handle_request()
    if signal is not none { daemon.begin_stopping() }
  }

  daemon.close_apps()
}

spec fn Daemon.is_caught_up(self) -> Bool { @switcher.roster.transitions.is_empty() }

fn Daemon.begin_stopping(edit self) {
  @is_stopping = true
  @switch(:home) catch _ { panic("going home is never refused") }
}

fn Daemon.is_done(self) -> Bool { @is_stopping and not @switcher.roster.is_any_saving() }

// The timeline ends with the daemon, so the log says whose progress is lost.
fn Daemon.close_apps(edit self) {
  @processes.kill_all()
  for name, each in @switcher.roster.apps {
    if each.state.is_unsaved() { @lost.push(name) }
  }

  for name in @lost { Log.line("{name} was closed without having saved") }
}

fn Daemon.now(self) -> Duration {
  claim last Clock.monotonic returned time and result == time - @started

  Clock.monotonic() - @started
}

fn Daemon.time_to_sleep(self) -> Duration {
  // No transition is left waiting while the daemon sleeps.
  proved require @is_caught_up()

  if @switcher.next_due() is some(due) { due - @now() } else { forever }
}

fn Daemon.wait(edit self) {
  proved require @is_caught_up()

  // The last command may have left room for the waiting app.
  time = if @switcher.ready_to_start() is none { @time_to_sleep() } else { 0s }
  tasks.limit_waits(time, () => {
    tasks.cancel_when_with(edit @processes, () => @clients.wait(), (edit apps) => apps.wait())
  })
}

fn Daemon.handle_reports(edit self) {
  // However much the apps have to say, their time is checked.
  claim Switcher.tick called
  claim @is_caught_up()

  // The clock is read second, so that an answer never counts from before it was read.
  reports = @processes.take_reports()
  now = @now()
  @switcher.tick(now)
  for (name, report) in reports {
    invariant @switcher.roster.is_up_to_date(now)

    match report {
      :saved(ticket) => @switcher.acknowledge(name, ticket, now)
      :work(work) => @switcher.declare(name, work, now)
      :exited(ending) => @switcher.note_exit(name, ending, now)
    }
  }

  @carry_out()
}

// Each round serves one command, so that a burst of them doesn't hold up the apps.
fn Daemon.handle_request(edit self) {
  claim if (old self).is_caught_up() { @is_caught_up() }

  (client, request) = @clients.next_request() else return
  lines = @respond(request) catch e {
    @clients.refuse(client, match e {
      Refused(refused) => refused.reason
      Refusal(refusal) => refusal.message()
      CannotStart(failure) => "can't start the app: {failure.reason}"
    })

    return
  }

  @clients.answer(client, lines)
}

fn Daemon.respond(edit self, request: Request) -> Text {
  match request {
    :play(move) => @play(move)
    :close(name) => @close(name)
    :kill(name) => @kill(name)
    :input(button) => @send_input(button)
    :status => return @status()
    :timeline => return @timeline.text()
  }

  ""
}

fn Daemon.refuse_if_stopping(self) {
  if @is_stopping { fail Refused { reason: "the daemon is stopping" } }
}

fn Daemon.close(edit self, name: Text) {
  @refuse_if_stopping()
  now = @check_time()
  @switcher.close(name, now)
  @carry_out()
}

fn Daemon.kill(edit self, name: Text) {
  @refuse_if_stopping()
  now = @check_time()
  @switcher.kill(name, now)
  @carry_out()
}

// The process starts first, so that the screen doesn't change if it can't.
fn Daemon.play(edit self, move: Move) {
  @refuse_if_stopping()
  if @switcher.roster.newcomer(move) is some(name) {
    if not @switcher.roster.has_room() {
      @check_program(name)
      @make_room(name)
    }

    if @switcher.roster.has_room() { @start(name) }
  }

  @switch(move)
}

fn Daemon.start_waiting_app(edit self) {
  claim if (old self).is_caught_up() { @is_caught_up() }

  name = @switcher.ready_to_start() else return
  @make_room(name)
  @start(name) catch failure {
    @switcher.fail_wait(failure.reason, @now())
    @carry_out()
    return
  }

  now = @check_time()
  @switcher.finish_wait(now)
  @carry_out()
}

// Like a load, this takes as long as the disk does, and the other apps carry on.
fn Daemon.check_program(edit self, name: Text) {
  folder = copy @apps_folder
  (_, problem) = tasks.race(() => @tend_apps(), () => processes.why_not_executable(folder, name))
  @handle_reports()
  if problem is some(failure) { fail failure }
}

fn Daemon.make_room(edit self, newcomer: Text) {
  now = @check_time()
  @switcher.make_room(newcomer, now)
  @carry_out()
}

// However long the program takes to load, the other apps carry on. Only other commands wait.
fn Daemon.start(edit self, name: Text) {
  // An answer that came meanwhile gets to the rules before the move does.
  claim after Processes.wait returned _ { Daemon.handle_reports called }
  claim @is_caught_up()

  while not @processes.can_add(name, @switcher.roster.policy.max_apps) {
    @wait_for_apps()
    @handle_reports()
  }

  folder = copy @apps_folder
  (_, started) = tasks.race(() => @tend_apps(), () => processes.load(folder, name))
  @handle_reports()
  @processes.add(name, started)
}

// Runs until it's canceled, and leaves the reports that its last wait found for the caller.
fn Daemon.tend_apps(edit self) {
  while not tasks.is_canceled() {
    @handle_reports()
    @wait_for_apps()
  }
}

// A waiting app may load right after the command that made room, whose reply still has to go out.
fn Daemon.wait_for_apps(edit self) {
  proved require @is_caught_up()

  tasks.limit_waits(@time_to_sleep(), () => {
    tasks.cancel_when_with(
      edit @processes,
      () => @clients.send_replies(),
      (edit apps) => apps.wait(),
    )
  })
}

// Returns the time for a command. A deadline may have passed since the time was last checked.
fn Daemon.check_time(edit self) -> Duration {
  now = @now()
  @switcher.tick(now)
  @carry_out()
  now
}

fn Daemon.switch(edit self, move: Move) {
  now = @check_time()
  @switcher.play(move, now)
  @carry_out()
}

fn Daemon.send_input(edit self, button: Str) {
  // A button press only goes to the one app that has the focus.
  claim before Processes.send_input(_, name, _) {
    (old @switcher.roster).state_of(name).has_focus()
  }

  name = @switcher.focus() else fail Refused { reason: "no app has the focus" }
  if not @processes.send_input(name, button) {
    fail Refused { reason: "{name} isn't reading its input" }
  }
}

fn Daemon.carry_out(edit self) {
  // Each transition is made real and put in the timeline, once and in order.
  spec pending = old @switcher.roster.transitions
  claim before Processes.carry_out(_, next) { pending.get(Processes.carry_out.calls.size) == next }
  claim before Timeline.add(_, next) { pending.get(Timeline.add.calls.size) == next }
  claim @is_caught_up()
  claim Processes.carry_out.calls.size == pending.size and Timeline.add.calls.size == pending.size

  for transition in @switcher.take_transitions() {
    @processes.carry_out(transition)
    @timeline.add(transition)
    if @is_stopping and transition.to is :closed and transition.from.is_unsaved() {
      @lost.push(transition.name)
    }
  }
}

fn Daemon.status(self) -> Text {
  var text = "focus: {@switcher.focus() else "(home screen)"}\n"
  if @switcher.waiting is some(wait) { text.add("waiting: {wait.name}\n") }
  for name, each in @switcher.roster.apps {
    if each.state is :closed { continue }
    pid = @processes.pid(name) else continue
    work = if each.work is some(kind) { "  {kind.name}" } else { "" }
    text.add("{name.pad_end(10)}  {timeline.label(each.state).pad_end(18)}  pid {pid}{work}\n")
  }

  text
}
