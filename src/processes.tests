import exec { FakeExec, FakeStreams, Script, ScriptStep, Scripts }
import system { FakeDisk }
import tasks
import ./app { Rest, Save, State, Turn }

with Exec, Scripts = FakeExec.new(),
  Net = FakeStreams.new(),
  Fs, Disk, FileInfo, FileControl = FakeDisk.new(),
  Process, ProcessControl = unix.FakeProcess.new()

fn started(name: Str) -> exec.StartResult { loader.load("apps", name) else panic("it's stuck") }

fn with_game(steps: List<ScriptStep>) -> Processes {
  Exec.register("apps/game", Script { steps })
  var processes = Processes.new()
  processes.add("game", started("game"))
  processes
}

// Takes the game through these states, starting from the first.
fn Processes.follow(edit self, states: [State]) {
  for at in 1..states.size {
    @carry_out(Transition {
      at: 0s,
      name: "game",
      from: states[at - 1],
      to: states[at],
      cause: :timer,
    })
  }
}

fn Processes.reports_within(edit self, time: Duration) -> List<Report> {
  var reports = List<Report>()
  tasks.limit_waits(time, () => {
    while not tasks.is_canceled() {
      @wait()
      for (_, report) in @handle_events() { reports.push(report) }
      @free_places()
    }
  })

  reports
}

const frozen = State.frozen(Rest { outcome: :saved, since: 0s })
const saving = State.saving(Save { ticket: 7, deadline: 2s })

test "each state has its notice, and freezing and thawing signal the group" {
  var processes = with_game([:read_to_end])
  processes.follow([:closed, :shown(:foreground), :shown(:covered), saving, frozen])
  expect Exec.signals == [:stop]

  processes.follow([frozen, frozen, :shown(:overlay), :shown(:overlay)])
  expect Exec.signals == [:stop, :cont] and Exec.signal.calls.all(call => call.args.group)
  expect processes.reports_within(1s).is_empty()
  expect Exec.stdin_of(0) == "focus\nblur\nsave 7 2000\nfocus\n"
}

test "reports are found among other output, however it's split" {
  var processes = with_game([
    :stdout("hello\nsav"),
    :sleep(1s),
    :stdout("ed 1\nsaved x\nsaved 99999999999999999999\n{"x".repeat(100_000)}saved 2\nsaved 3\r\n"),
  ])
  expect processes.reports_within(5s) == [:saved(1), :saved(3), :exited(:code(0))]
}

test "an app that's far behind with its reading still gets the latest notice" {
  var processes = with_game([:sleep(1s), :read_to_end])
  for _ in 0..10_000 {
    processes.follow([saving, :shown(:foreground), :shown(:covered)])
  }

  processes.follow([:shown(:covered), saving])
  expect not processes.send_input("game", "A")
  _ = processes.reports_within(5s)
  expect Exec.stdin_of(0).ends_with("\nsave 7 2000\n") and Exec.stdin_of(0).size < 70_000
}

test "an app that can't be frozen is closed" {
  var processes = with_game([:read_to_end])
  Exec.signal.answer_next(:failed(:denied))
  processes.follow([saving, frozen])
  expect processes.reports_within(5s) == [:exited(:unknown)]
}

test "a program that's missing or can't be run doesn't start" {
  Exec.register("apps/text", Script { runnable: false })
  var processes = Processes.new()
  name = each("text", "absent")
  expect processes.add(name, started(name)) fails CannotStart { .. }
}

test "a turn thaws the app, and tells it how long it has" {
  var processes = with_game([:stdout("work music\nwork mining\nwork none\n"), :read_to_end])
  processes.follow([frozen, :background(Turn { outcome: :saved, work: :music, ends: 1s }), frozen])
  expect processes.reports_within(1s) == [:work(:music), :work(none)]
  expect Exec.signals == [:cont, :stop] and Exec.stdin_of(0) == "turn music 1000\n"
}

// If an overlay and the app under it exit together, the first report gives the focus to the second.
test "a transition for an app that has just exited is harmless" {
  var processes = with_game([])
  expect processes.reports_within(1s) == [:exited(:code(0))]
  processes.follow([:shown(:covered), :shown(:foreground), :closed])
  expect Exec.signals == [:kill]  // That came at its exit, for whatever was left of its group.
}

test "nothing more is heard from an app that's been ended, and its place is free once it's gone" {
  var processes = with_game([:stdout("work music\nsaved 7\n"), :read_to_end])
  processes.follow([saving, :closed])
  expect not processes.can_add("game", none) and not processes.can_add("menu", 1)
  expect processes.can_add("menu", none) and processes.can_add("menu", 2)
  expect processes.reports_within(1s).is_empty() and processes.can_add("game", 1)
}

test "an ended app keeps its place while its orphan lives, but for no more than 10s" {
  (lifetime, kept_for) = each((3s, 3s), (1h, 10s))
  Exec.orphans.push(exec.Orphan { pid: 7, is_running: true })  // The daemon began with this one.
  var processes = with_game([:read_to_end])
  processes.follow([saving, :closed])
  Exec.orphans.push(exec.Orphan { pid: 8, is_running: true })
  _ = processes.reports_within(kept_for - 100ms)
  expect not processes.can_add("game", none) and not processes.can_add("menu", 1)

  Exec.orphans[1].is_running = lifetime > kept_for
  expect processes.reports_within(200ms).is_empty() and processes.can_add("game", 1)
}

test "a load that was given up keeps its place while its orphan lives" {
  var processes = Processes.new()
  processes.add_stuck_load("game")
  Exec.orphans.push(exec.Orphan { pid: 7, is_running: true })
  expect processes.reports_within(3s).is_empty() and not processes.can_add("game", none)

  Exec.orphans[0].is_running = false
  expect processes.reports_within(200ms).is_empty() and processes.can_add("game", 1)
}

test "an ended app keeps its place for 10s if the system won't list the orphans" {
  var processes = with_game([:read_to_end])
  processes.follow([saving, :closed])
  processes.wait()
  expect processes.handle_events().is_empty()
  for (delay, is_free) in [(9.9s, false), (200ms, true)] {
    _ = tasks.sleep(delay)
    Exec.adopted.answer_next(:failed(:denied))
    processes.free_places()
    expect processes.can_add("game", none) == is_free
  }
}
