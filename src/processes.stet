// The apps' real processes. Each has a process group of its own, reads notices on its standard
// input and writes reports on its standard output, one to a line. Its errors are passed to the log.
import children
import exec
import tasks
import unix
import ./app { AppLimit }
import ./error_lines { ErrorLines }
import ./loader { CannotStart }
import ./log
import ./orphans { Orphans }
import ./protocol { Report, ReportReader }
import ./roster { Ending, Transition }

// How much may wait for an app that isn't reading, beyond what its pipe holds.
const max_queued_bytes = 64 << 10

// How long an ended app's processes are waited for, and how often its orphans are looked at.
const max_dying_time = 10s
const orphan_interval = 20ms

type Link {
  output: ReportReader = ReportReader.new(),
  errors: ErrorLines = ErrorLines.new(),
  // A notice that didn't fit in the queue. Each replaces the last, so only the latest is kept.
  unsent: Text? = none,
  // When the app was closed. Nothing more is reported of this process then, not even its exit.
  ended: MonotonicTime? = none,
  // The library has nothing more to tell of it, so only its orphans can be left.
  has_exited: Bool = false,
}

pub type Processes {
  running: children.Children<Text> = children.Children<Text>.new(max_queued_bytes),
  links: Map<Text, Link> = Map(),  // each app that may have processes
  orphans: Orphans,
}

pub fn Processes.new() -> Processes { Processes { orphans: Orphans.new() } }

// An app that has been ended keeps its name and its room until all its processes are gone.
pub fn Processes.can_add(self, name: Text, max_apps: AppLimit?) -> Bool {
  claim if result and max_apps is some(limit) { @links.size + 1 <= limit }

  is_full = max_apps is some(limit) and @links.size >= limit
  not is_full and not @links.has(name)
}

pub fn Processes.fit_within(self, max_apps: AppLimit?) -> Bool {
  claim if result and max_apps is some(limit) { @links.size <= limit }

  limit = max_apps else return true
  @links.size <= limit
}

pub fn Processes.add(edit self, name: Text, take loaded: exec.StartResult?) {
  require not @links.has(name)

  started = take loaded else {
    // The process that was stuck is an orphan now, and may be as slow to die as any.
    @links[name] = Link { ended: Clock.monotonic(), has_exited: true }
    @orphans.watch(name)
    fail CannotStart { reason: "it didn't load in time" }
  }

  match started {
    :started(_) => {}
    :not_runnable => fail CannotStart { reason: "it isn't a program" }
    :failed(cause) => fail CannotStart { reason: "{cause}" }
  }

  // What's in its pipes at its exit is still read, but a stranger who holds them isn't waited for.
  stop = exec.StopOptions { read_after: 0s }
  if not @running.add(name, started, stop: stop) { panic("each child has a link") }
  @links[name] = Link {}
}

pub fn Processes.pid(self, name: Text) -> Int? { Exec.pid(try @running.child(name)) }

// Makes a transition real.
pub fn Processes.carry_out(edit self, transition: Transition) {
  // Only this app is signaled. It's only stopped if it's now frozen, and only continued if it
  // isn't.
  claim before Processes.signal_group(_, name, signal) {
    name == transition.name and signal == if transition.to is :frozen(_) { :stop } else { :cont }
  }

  // An app that's recorded as frozen is sent that signal, and one that's thawed is continued.
  claim if transition.to is :frozen(_) and transition.to != transition.from {
    Processes.signal_group(name: transition.name, signal: :stop) called
  }

  claim if transition.from is :frozen(_) and transition.to is not :frozen(_) | :closed {
    Processes.signal_group(name: transition.name, signal: :cont) called
  }

  // An app is killed just when it's recorded as closed.
  spec closes = transition.to is :closed and transition.from is not :closed
  claim before Processes.kill(_, name) { closes and name == transition.name }
  claim if closes { Processes.kill called }

  if transition.to == transition.from { return }
  if transition.to is :closed { @kill(transition.name) }
  if signal_for(transition) is some(signal) { @signal_group(transition.name, signal) }
  if protocol.notice_for(transition) is some(notice) { @notify(transition.name, notice) }
}

fn signal_for(transition: Transition) -> unix.SignalKind? {
  // Whatever is recorded as frozen is stopped, and whatever returns from that is continued.
  claim (result == :stop) == (transition.to is :frozen(_))
  claim (result == :cont)
    == (transition.from is :frozen(_) and transition.to is not :frozen(_) | :closed)

  match (transition.from, transition.to) {
    (_, :closed) => none
    (_, :frozen(_)) => :stop
    (:frozen(_), _) => :cont
    else => none
  }
}

fn Processes.signal_group(edit self, name: Text, signal: unix.SignalKind) {
  // It goes to the whole group. Any other signal is to close the app, after that has failed.
  claim Exec.signal called or children.Children<Text>.child(key: name) returned none
  claim before Exec.signal(_, kind, is_for_group) {
    Exec.signal returned :failed(_) or (kind == signal and is_for_group)
  }

  // If the app has just exited, `wait` is about to report that.
  child = @running.child(name) else return
  if Exec.signal(child, signal, true) is :failed(cause) and cause is not :missing {
    log.line("{name} can't be signaled ({cause}), so it's being closed")
    @running.stop(name)
  }
}

fn Processes.kill(edit self, name: Text) {
  edit link = @links.get(name) else return  // It has exited by itself.
  if link.ended is not none { return }
  link.ended = Clock.monotonic()
  @running.stop(name)
}

fn Processes.notify(edit self, name: Text, notice: Text) {
  // Exits are reported in batches, so one app's exit can give the focus to another that has gone.
  edit link = @links.get(name) else return
  link.unsent = if @running.send(name, notice) is :full { notice } else { none }
}

// Returns false if the app isn't reading. Input mustn't overtake the notice that gives the focus.
pub fn Processes.send_input(edit self, name: Text, button: Str) -> Bool {
  @links[name].unsent is none and @running.send(name, protocol.input_notice(button)) is :queued
}

// Waits for something to report. Canceling it loses nothing.
pub fn Processes.wait(edit self) {
  has_orphans = @links.any((_, link) => link.has_exited)
  tasks.limit_waits(if has_orphans { orphan_interval } else { forever }, () => @running.wait())
}

pub fn Processes.take_reports(edit self) -> List<(Text, Report)> {
  var reports = List<(Text, Report)>()
  while @running.next() is some(event) {
    match take event {
      :output(name, bytes) => {
        edit link = @links.get(name) else panic("each child has a link")
        if link.ended is not none { continue }
        for report in link.output.read(bytes) { reports.push((name, report)) }
      }
      :writable(name) => if @links[name].unsent.take() is some(notice) { @notify(name, notice) }
      :error(name, bytes) => log.pass_on(name, @links[name].errors.read(bytes))
      :exited(name, result) => {
        edit link = @links.get(name) else panic("each child has a link")
        log.pass_on(name, link.errors.finish())
        if link.ended is none { reports.push((name, :exited(ending_of(result.status)))) }
        link.ended = link.ended else Clock.monotonic()
        link.has_exited = true
        @orphans.watch(name)
      }
    }
  }

  if @links.any((_, link) => link.has_exited) { @forget_those_gone() }
  reports
}

fn Processes.forget_those_gone(edit self) {
  @orphans.look(() => @links.filter_map((name, link) => {
    is_tracked = @running.child(name) is some(child) and not Exec.has_ended(child)
    if is_tracked or link.has_exited { none } else { name }
  }))

  now = Clock.monotonic()
  exited: List<Text> =
    @links.filter_map((name, link) => if link.has_exited { copy name } else { none })
  for name in exited {
    if @orphans.may_be_left_by(name) {
      if @links[name].ended is some(ended) and now - ended < max_dying_time { continue }
      log.line(
        "{name} is taken for gone, though it still has processes {max_dying_time} after it ended"
      )
      @orphans.forget(name)
    }

    _ = @links.swap_remove(name)
  }
}

// Returns once all their errors have been passed to the log.
pub fn Processes.kill_all(edit self) {
  for name in @links.keys() { @kill(name) }
  while not @running.is_empty() {
    @wait()
    _ = @take_reports()
  }
}

fn ending_of(status: exec.ExitStatus) -> Ending {
  match status {
    :exited(code) => :code(code)
    :killed(number) => :signal(number)
    :not_runnable | :timed_out | :needs_terminal | :too_large | :canceled | :failed(_) => :unknown
  }
}
