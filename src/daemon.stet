// The event loop, which joins the rules to the socket, the processes and the clock.
part commands, starting

import children
import sockets
import tasks
import ./app { AppLimit, Policy, limit_text }
import ./clients { Clients }
import ./loader { CannotStart }
import ./log
import ./processes { Processes }
import ./protocol { Report }
import ./requests { Refused, Request }
import ./roster { Move }
import ./shutdown { Shutdown }
import ./status
import ./switcher { Refusal, Switcher }
import ./timeline { Timeline }

type Daemon {
  started: MonotonicTime,
  apps_folder: Path,
  switcher: Switcher,
  timeline: Timeline,
  processes: Processes,
  clients: Clients,
  shutdown: Shutdown? = none,  // once a signal to stop has come
}
  // Every time is counted from the same start.
  claim every method { @started == old @started }

fn Daemon.new(socket: Path, apps_folder: Path, policy: Policy) -> Daemon {
  Daemon {
    started: Clock.monotonic(),
    apps_folder,
    switcher: Switcher.new(policy),
    timeline: Timeline.new(),
    processes: Processes.new(),
    clients: Clients.listen(socket),
  }
}

spec fn has_added_no_app() -> Bool {
  Processes.add never called and Processes.add_stuck_load never called
}

// It's the clock's latest reading, taken by a function that reads no reports and starts no app.
spec fn is_the_time(now: Duration) -> Bool {
  last Daemon.now returned now and Processes.handle_events never called and has_added_no_app()
}

spec fn is_the_time_after_reports(now: Duration) -> Bool {
  last Daemon.now returned now and after Processes.handle_events returned _ { Daemon.now called }
}

spec fn was_reported(name: Text, report: Report) -> Bool {
  last Processes.handle_events returned reports and reports.has((name, report))
}

// The apps have been sent their notices and listened to, and their times have been checked.
spec fn has_tended_apps() -> Bool { Daemon.wait called and Daemon.handle_reports called }

// Runs until a signal has come and the apps on the screen have had their time to save.
pub fn serve(socket: Path, apps_folder: Path, policy: Policy, signals: sockets.SignalQueue) {
  claim before Switcher.new(given) { given == policy }

  // Each event has one way to the rules, which claims that it's real and comes with the real time.
  claim never uses Switcher.acknowledge except [Daemon.handle_reports]
  claim never uses Switcher.declare except [Daemon.handle_reports]
  claim never uses Switcher.note_exit except [Daemon.handle_reports]
  claim never uses Switcher.tick except [Daemon.handle_reports, Daemon.check_time]
  claim never uses Switcher.play except [Daemon.switch]
  claim never uses Switcher.close except [Daemon.close]
  claim never uses Switcher.kill except [Daemon.kill]
  claim never uses Switcher.set_limit except [Daemon.set_limit]
  claim never uses Switcher.make_room except [Daemon.make_room]
  claim never uses Switcher.finish_wait except [Daemon.start_waiting_app]
  claim never uses Switcher.fail_wait except [Daemon.start_waiting_app]

  // It only acts on a command, for a waiting app, or to go home after a signal to stop.
  claim never uses Daemon.switch except [Daemon.handle_request, Daemon.begin_stopping]
  claim never uses Daemon.close except [Daemon.handle_request]
  claim never uses Daemon.kill except [Daemon.handle_request]
  claim never uses Daemon.set_limit except [Daemon.handle_request]
  claim never uses Daemon.make_room except [Daemon.handle_request, Daemon.start_waiting_app]
  claim never uses Daemon.start except [Daemon.handle_request, Daemon.start_waiting_app]
  claim before Daemon.begin_stopping(_) { sockets.SignalQueue.next returned some(_) }

  // However many commands are waiting, the apps are attended to between any two.
  claim never uses Daemon.respond except [Daemon.handle_request]
  claim before Daemon.handle_request(_) {
    after Daemon.handle_request returned _ { has_tended_apps() }
  }

  // Nothing else waits for a program to load.
  claim never uses loader.load except [Daemon.start]

  // Transitions and button presses each have one way out, and nothing else makes them up.
  claim never uses Processes.send_input except [Daemon.send_input]
  claim never uses Switcher.take_transitions except [Daemon.carry_out]
  claim never uses Processes.carry_out except [Daemon.carry_out]
  claim never uses Processes.signal_group except [Processes.carry_out]
  claim never uses Processes.kill except [Processes.carry_out, Processes.kill_all]
  claim never uses Processes.kill_all except [Daemon.kill_apps]

  // Nothing else signals an app, but for the library as it cleans up after one.
  claim never uses Exec.signal except [
    Processes.signal_group,
    Processes.kill,
    children.Children.add,
    children.Children.wait,
  ]

  // Only a load that's given up is killed by its process ID.
  claim never uses ProcessControl except [loader.load]

  // The reader of the daemon's standard error can't hold up the daemon, or reach an app.
  claim never uses Log
  claim never uses Exec.spawn except [loader.load]

  // The apps' records and the timeline are never started over.
  claim never uses Switcher.new except [Daemon.new]
  claim never uses Timeline.new except [Daemon.new]

  var daemon = Daemon.new(socket, apps_folder, policy)
  while not daemon.is_done() {
    invariant daemon.is_caught_up()

    (_, signal) = tasks.race(() => daemon.wait(:apps_and_commands), () => signals.next())
    daemon.handle_reports()
    if signal is none { daemon.start_waiting_app() }  // A signal is about to call the wait off.
    daemon.handle_request()
    if signal is not none { daemon.begin_stopping() }
  }

  daemon.kill_apps()
}

spec fn Daemon.is_caught_up(self) -> Bool { @switcher.roster.transitions.is_empty() }

fn Daemon.begin_stopping(edit self) {
  claim before Daemon.switch(_, move) { move is :home }
  claim @is_caught_up()

  if not @is_stopping() { @shutdown = Shutdown.new() }
  @switch(:home) catch _ { panic("going home is never refused") }
}

fn Daemon.is_stopping(self) -> Bool { @shutdown is not none }

fn Daemon.is_done(self) -> Bool { @is_stopping() and not @switcher.roster.is_any_saving() }

// Ends every app at once, as the daemon exits.
fn Daemon.kill_apps(edit self) {
  @processes.kill_all()
  shutdown = @shutdown else panic("it only exits after a signal to stop")
  for name in shutdown.lost(@switcher.roster) { log.line("{name} was closed without having saved") }
}

fn Daemon.now(self) -> Duration {
  claim last Clock.monotonic returned time and result == time - @started

  Clock.monotonic() - @started
}

// While a command is being carried out, or an app loads, other commands have to wait their turn.
type Awaited = apps_and_commands | apps_only

fn Daemon.time_to_sleep(self, awaited: Awaited) -> Duration {
  // No transition is left waiting while the daemon sleeps.
  proved require @is_caught_up()

  // The last command may have left room for the waiting app.
  if awaited is :apps_and_commands and @switcher.ready_to_start() is not none { return 0s }
  if @switcher.next_due() is some(due) { due - @now() } else { forever }
}

// Sleeps until there's something to do. Replies go out either way, since a waiting app may load
// right after the command that made room for it.
fn Daemon.wait(edit self, awaited: Awaited) {
  proved require @is_caught_up()

  claim Processes.wait called

  tasks.limit_waits(@time_to_sleep(awaited), () => {
    tasks.cancel_when_with(
      edit @processes,
      () => if awaited is :apps_only { @clients.send_replies() } else { @clients.wait() },
      (edit apps) => apps.wait(),
    )
  })
}

// Once there's room for an app, nothing takes that room or ends its wait while it loads.
spec fn keeps_the_room(was: Switcher, switcher: Switcher) -> Bool {
  switcher.roster.policy == was.roster.policy
    and if was.roster.has_room() {
      switcher.roster.has_room() and switcher.waiting == was.waiting
    }
}

fn Daemon.handle_reports(edit self) {
  // The rules are only given what an app really reported, and the real time.
  claim before Switcher.acknowledge(_, name, ticket, now) {
    was_reported(name, :saved(ticket)) and is_the_time_after_reports(now)
  }

  claim before Switcher.declare(_, name, work, now) {
    was_reported(name, :work(work)) and is_the_time_after_reports(now)
  }

  claim before Switcher.note_exit(_, name, ending, now) {
    was_reported(name, :exited(ending)) and is_the_time_after_reports(now)
  }

  claim before Switcher.tick(_, now) { is_the_time_after_reports(now) }
  claim never uses Processes.add
  claim never uses Processes.add_stuck_load

  // However much the apps have to say, their time is checked.
  claim Switcher.tick called
  claim @is_caught_up()
  claim keeps_the_room(old @switcher, @switcher)

  // The clock is read second, so that an answer never counts from before it was read.
  reports = @processes.handle_events()
  @processes.free_places()
  now = @now()
  @switcher.tick(now)
  for (name, report) in reports {
    invariant @switcher.roster.is_up_to_date(now)

    // A report may end an app, but never opens one.
    invariant keeps_the_room(old @switcher, @switcher)

    match report {
      :saved(ticket) => @switcher.acknowledge(name, ticket, now)
      :work(work) => @switcher.declare(name, work, now)
      :exited(ending) => @switcher.note_exit(name, ending, now)
    }
  }

  @carry_out()
}

fn Daemon.carry_out(edit self) {
  // Each transition is made real and put in the timeline, once and in order.
  spec pending = old @switcher.roster.transitions
  claim before Processes.carry_out(_, next) { pending.get(Processes.carry_out.calls.size) == next }
  claim before Timeline.add(_, next) { pending.get(Timeline.add.calls.size) == next }
  claim @is_caught_up()
  claim Processes.carry_out.calls.size == pending.size and Timeline.add.calls.size == pending.size

  for transition in @switcher.take_transitions() {
    @processes.carry_out(transition)
    @timeline.add(transition)
    if edit @shutdown is some(shutdown) { shutdown.note(transition) }
  }
}
