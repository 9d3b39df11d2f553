// The event loop, which joins the rules to the socket, the processes and the clock.
import sockets
import tasks
import ./app { Policy, Rest, Turn }
import ./clients { Clients }
import ./processes { CannotStart, Processes }
import ./requests { Refused, Request }
import ./roster { Move }
import ./switcher { Refusal, Switcher }
import ./timeline { Timeline }

type Daemon {
  started: MonotonicTime,
  switcher: Switcher,
  timeline: Timeline,
  processes: Processes,
  clients: Clients,
  is_stopping: Bool = false,
}

// Runs until a signal has come and the apps on the screen have had their time to save.
pub fn serve(socket: Path, apps_folder: Path, policy: Policy, signals: sockets.SignalQueue) {
  var daemon = Daemon {
    started: Clock.monotonic(),
    switcher: Switcher.new(policy),
    timeline: Timeline.new(),
    processes: Processes.new(apps_folder),
    clients: Clients.listen(socket),
  }

  while not daemon.is_done() {
    (_, signal) = tasks.race(() => daemon.wait(), () => signals.next())
    daemon.handle_reports()
    daemon.handle_requests()
    if signal is not none { daemon.begin_stopping() }
  }

  daemon.close_apps()
}

fn Daemon.begin_stopping(edit self) {
  @is_stopping = true
  @switcher.play(:home, @now()) catch _ { panic("going home is never refused") }
  @carry_out()
}

fn Daemon.is_done(self) -> Bool {
  @is_stopping and not @switcher.roster.apps.any((_, each) => each.state is :saving(_))
}

// The timeline ends with the daemon, so the log says whose progress is lost.
fn Daemon.close_apps(edit self) {
  @processes.kill_all()
  for name, each in @switcher.roster.apps {
    if each.state is :frozen(Rest { outcome: :unsaved, .. })
        | :background(Turn { outcome: :unsaved, .. }) {
      Log.line("{name} was closed without having saved")
    }
  }
}

fn Daemon.now(self) -> Duration { Clock.monotonic() - @started }

fn Daemon.wait(edit self) {
  time_left = if @switcher.next_due() is some(due) { due - @now() } else { forever }
  tasks.limit_waits(time_left, () => {
    tasks.cancel_when_with(edit @processes, () => @clients.wait(), (edit apps) => apps.wait())
  })
}

fn Daemon.handle_reports(edit self) {
  now = @now()
  for (name, report) in @processes.take_reports() {
    match report {
      :saved(ticket) => @switcher.acknowledge(name, ticket, now)
      :work(work) => @switcher.declare(name, work, now)
      :exited(ending) => @switcher.note_exit(name, ending, now)
    }
  }

  @switcher.tick(now)
  @carry_out()
}

fn Daemon.handle_requests(edit self) {
  for (client, request) in @clients.take_requests() {
    lines = @respond(request) catch e {
      @clients.refuse(client, match e {
        Refused(refused) => refused.reason
        Refusal(refusal) => refusal.message
        CannotStart(failure) => "can't start the app: {failure.reason}"
      })

      continue
    }

    @clients.answer(client, lines)
  }
}

fn Daemon.respond(edit self, request: Request) -> Text {
  match request {
    :play(move) => {
      @play(move)
      ""
    }
    :input(button) => {
      @send_input(button)
      ""
    }
    :status => @status()
    :timeline => @timeline.text()
  }
}

// The process starts first, so that nothing changes if it can't.
fn Daemon.play(edit self, move: Move) {
  if @is_stopping { fail Refused { reason: "the daemon is stopping" } }
  if move is :launch(name) | :overlay(name) and @switcher.roster.state_of(name) is :closed {
    @processes.start(name)
  }

  // Starting takes time, and a deadline that has passed meanwhile was missed and not cut short.
  now = @now()
  @switcher.tick(now)
  @carry_out()

  @switcher.play(move, now)
  @carry_out()
}

fn Daemon.send_input(edit self, button: Str) {
  name = @switcher.focus() else fail Refused { reason: "no app has the focus" }
  if not @processes.send_input(name, button) {
    fail Refused { reason: "{name} isn't reading its input" }
  }
}

fn Daemon.carry_out(edit self) {
  for transition in @switcher.take_transitions() {
    @processes.carry_out(transition)
    @timeline.add(transition)
  }
}

fn Daemon.status(self) -> Text {
  var text = "focus: {@switcher.focus() else "(home screen)"}\n"
  for name, each in @switcher.roster.apps {
    pid = @processes.pid(name) else continue
    work = if each.work is some(kind) { "  {kind.name}" } else { "" }
    text.add("{name.pad_end(10)}  {timeline.label(each.state).pad_end(18)}  pid {pid}{work}\n")
  }

  text
}
