// The apps' real processes, from when they've loaded until they're gone. Each app has a process
// group of its own, and pipes for its notices, its reports and its errors.
import children
import exec
import tasks
import unix
import ./app { AppLimit }
import ./error_lines { ErrorLines }
import ./loader { CannotStart }
import ./log
import ./orphans { Orphans, Sighting }
import ./protocol { Report, ReportReader }
import ./roster { Ending, Transition }

// How much may wait for an app that isn't reading, beyond what its pipe holds.
const max_queued_bytes = 64 << 10

// How long an ended app's processes are waited for, and how often its orphans are looked at.
const max_dying_time = 10s
const orphan_interval = 20ms

// How far gone an app is. Once it has ended, nothing more is reported of it, not even its exit.
type Stage =
  | open
  | killed(ended: MonotonicTime)     // Its main process is yet to be seen to exit.
  | lingering(ended: MonotonicTime)  // Only its orphans can be left.

// An app's place, which it holds from its load until all its processes are gone.
type Link {
  stage: Stage = :open,
  orphans: Set<Int> = Set(),  // those that may be its own, as of the last look
  output: ReportReader = ReportReader.new(),
  errors: ErrorLines = ErrorLines.new(),
  // A notice that didn't fit in the queue. Each replaces the last, so only the latest is kept.
  unsent: Text? = none,
}

pub type Processes {
  running: children.Children<Text> = children.Children<Text>.new(max_queued_bytes),
  links: Map<Text, Link> = Map(),  // each app that may have processes
  orphans: Orphans,
}

pub fn Processes.new() -> Processes { Processes { orphans: Orphans.new() } }

// An app that has been ended keeps its name and its room until all its processes are gone.
pub fn Processes.can_add(self, name: Text, max_apps: AppLimit?) -> Bool {
  claim if result and max_apps is some(limit) { @links.size + 1 <= limit }

  is_full = max_apps is some(limit) and @links.size >= limit
  not is_full and not @links.has(name)
}

pub fn Processes.fit_within(self, max_apps: AppLimit?) -> Bool {
  claim if result and max_apps is some(limit) { @links.size <= limit }

  limit = max_apps else return true
  @links.size <= limit
}

pub fn Processes.add(edit self, name: Text, take started: exec.StartResult) {
  require not @links.has(name)

  match started {
    :started(_) => {}
    :not_runnable => fail CannotStart { reason: "it isn't a program" }
    :failed(cause) => fail CannotStart { reason: "{cause}" }
  }

  // What's in its pipes at its exit is still read, but a stranger who holds them isn't waited for.
  stop = exec.StopOptions { read_after: 0s }
  if not @running.add(name, started, stop: stop) { panic("each child has a link") }
  @links[name] = Link {}
}

// The process of a load that was given up is an orphan, and may be as slow to die as any.
pub fn Processes.add_stuck_load(edit self, name: Text) {
  require not @links.has(name)

  @links[name] = Link { stage: :lingering(Clock.monotonic()) }
}

pub fn Processes.pid(self, name: Text) -> Int? { Exec.pid(try @running.child(name)) }

// Makes a transition real.
pub fn Processes.carry_out(edit self, transition: Transition) {
  // Only this app is signaled. It's only stopped if it's now frozen, and only continued if it
  // isn't.
  claim before Processes.signal_group(_, name, signal) {
    name == transition.name and signal == if transition.to is :frozen(_) { :stop } else { :cont }
  }

  // An app that's recorded as frozen is sent that signal, and one that's thawed is continued.
  claim if transition.to is :frozen(_) and transition.to != transition.from {
    Processes.signal_group(name: transition.name, signal: :stop) called
  }

  claim if transition.from is :frozen(_) and transition.to is not :frozen(_) | :closed {
    Processes.signal_group(name: transition.name, signal: :cont) called
  }

  // An app is killed just when it's recorded as closed.
  spec closes = transition.to is :closed and transition.from is not :closed
  claim before Processes.kill(_, name) { closes and name == transition.name }
  claim if closes { Processes.kill called }

  if transition.to == transition.from { return }
  if transition.to is :closed { @kill(transition.name) }
  if signal_for(transition) is some(signal) { @signal_group(transition.name, signal) }
  if protocol.notice_for(transition) is some(notice) { @notify(transition.name, notice) }
}

fn signal_for(transition: Transition) -> unix.SignalKind? {
  // Whatever is recorded as frozen is stopped, and whatever returns from that is continued.
  claim (result == :stop) == (transition.to is :frozen(_))
  claim (result == :cont)
    == (transition.from is :frozen(_) and transition.to is not :frozen(_) | :closed)

  match (transition.from, transition.to) {
    (_, :closed) => none
    (_, :frozen(_)) => :stop
    (:frozen(_), _) => :cont
    else => none
  }
}

fn Processes.signal_group(edit self, name: Text, signal: unix.SignalKind) {
  // It goes to the whole group. Any other signal is to close the app, after that has failed.
  claim Exec.signal called or children.Children<Text>.child(key: name) returned none
  claim before Exec.signal(_, kind, is_for_group) {
    Exec.signal returned :failed(_) or (kind == signal and is_for_group)
  }

  // If the app has just exited, `wait` is about to report that.
  child = @running.child(name) else return
  if Exec.signal(child, signal, true) is :failed(cause) and cause is not :missing {
    log.line("{name} can't be signaled ({cause}), so it's being closed")
    @running.stop(name)
  }
}

fn Processes.kill(edit self, name: Text) {
  edit link = @links.get(name) else return  // It has exited by itself.
  if link.stage is not :open { return }
  link.stage = :killed(Clock.monotonic())
  @running.stop(name)
}

fn Processes.notify(edit self, name: Text, notice: Text) {
  // Exits are reported in batches, so one app's exit can give the focus to another that has gone.
  edit link = @links.get(name) else return
  link.unsent = if @running.send(name, notice) is :full { notice } else { none }
}

// Returns false if the app isn't reading. Input mustn't overtake the notice that gives the focus.
pub fn Processes.send_input(edit self, name: Text, button: Str) -> Bool {
  @links[name].unsent is none and @running.send(name, protocol.input_notice(button)) is :queued
}

fn Processes.is_any_lingering(self) -> Bool { @links.any((_, link) => link.stage is :lingering(_)) }

// Waits for an event, or until it's time for `free_places` again. Canceling it loses nothing.
pub fn Processes.wait(edit self) {
  tasks.limit_waits(
    if @is_any_lingering() { orphan_interval } else { forever },
    () => @running.wait(),
  )
}

// Deals with each event that `wait` found, and returns the reports among them.
pub fn Processes.handle_events(edit self) -> List<(Text, Report)> {
  var reports = List<(Text, Report)>()
  while @running.next() is some(event) {
    match take event {
      :output(name, bytes) => for report in @links[name].read(bytes) {
        reports.push((name, report))
      }
      :error(name, bytes) => log.pass_on(name, @links[name].errors.read(bytes))
      :writable(name) => if @links[name].unsent.take() is some(notice) { @notify(name, notice) }
      :exited(name, result) => {
        edit link = @links[name]
        log.pass_on(name, link.errors.finish())
        if link.stage is :open { reports.push((name, :exited(ending_of(result.status)))) }
        link.stage =
          :lingering(if link.stage is :killed(ended) { ended } else { Clock.monotonic() })
      }
    }
  }

  reports
}

fn Link.read(edit self, take output: List<u8>) -> List<Report> {
  if @stage is :open { @output.read(output) } else { [] }
}

// Frees the room and the name of each ended app whose processes are gone, or have had their time.
pub fn Processes.free_places(edit self) {
  if not @is_any_lingering() { return }
  sighting = @orphans.look()
  if sighting is some(seen) { @assign_orphans(seen) }

  now = Clock.monotonic()
  lingering: List<(Text, MonotonicTime)> = @links.filter_map((name, link) => {
    if link.stage is :lingering(ended) { some((copy name, ended)) } else { none }
  })

  for (name, ended) in lingering {
    if sighting is none or not @links[name].orphans.is_empty() {
      if now - ended < max_dying_time { continue }
      log.line(
        "{name} is taken for gone, though it still has processes {max_dying_time} after it ended"
      )
    }

    _ = @links.swap_remove(name)
  }
}

// Nothing says whose a new orphan is, so it counts for every app that the library has stopped
// tracking. That includes any whose exit is yet to be handled, so the stage can't be used for this.
fn Processes.assign_orphans(edit self, seen: Sighting) {
  for name, edit link in @links {
    if not link.orphans.is_empty() { link.orphans = link.orphans.intersection(seen.present) }
    if seen.new.is_empty() { continue }
    is_tracked = @running.child(name) is some(child) and not Exec.has_ended(child)
    if not is_tracked { link.orphans.add_all(seen.new) }
  }
}

// Returns once all their errors have been passed to the log.
pub fn Processes.kill_all(edit self) {
  for name in @links.keys() { @kill(name) }
  while not @running.is_empty() {
    @wait()
    _ = @handle_events()
    @free_places()
  }
}

fn ending_of(status: exec.ExitStatus) -> Ending {
  match status {
    :exited(code) => :code(code)
    :killed(number) => :signal(number)
    :not_runnable | :timed_out | :needs_terminal | :too_large | :canceled | :failed(_) => :unknown
  }
}
