// What the daemon does after a signal to stop.
import exec { Script, ScriptStep }
import unix
import server/scenarios { CommandResult, run_command, wait }
import ./helpers { exchange, greedy, play, refusal, story, with_daemon }

with scenarios

test "at a signal, the apps on the screen get their time to save" {
  signal = each(unix.SignalKind.term, :int, :hup)
  with_daemon(daemon => {
    play(["launch game", "overlay slow"])
    daemon.signal(signal)
    wait(1s)
    for command in ["launch game", "close game", "kill slow"] {
      expect exchange("{command}\n") == "error: the daemon is stopping\n"
    }

    expect story().ends_with("game saving -> frozen/saved answered save 1 in time")
    expect daemon.wait_for_exit(1.1s) == 0
    expect daemon.stderr() == "\"slow\" was closed without having saved\n"
  })
}

test "while the daemon is stopping, the limit can be read but not set" {
  value = each("3", "none")
  with_daemon(daemon => {
    play(["launch hung"])
    daemon.signal(:term)
    wait(1s)
    expect run_command("limit {value}") == refusal("the daemon is stopping")
    expect run_command("limit") == CommandResult { stdout: "limit: none\n" }
  })
}

test "a signal to stop calls a wait off, even if it's read along with the save" {
  held_up_for = each(0s, 1s)
  with_daemon("--max-apps 1", daemon => {
    play(["launch game", "launch menu"])
    wait(10ms)
    daemon.signal(:stop)
    daemon.signal(:term)
    wait(held_up_for)
    daemon.signal(:cont)
    expect daemon.wait_for_exit(1s) == 0 and daemon.stderr() == "" and Exec.calls.size == 1
  })
}

test "a close that finishes while the daemon is stopping isn't logged as a loss" {
  with_daemon(daemon => {
    play(["launch game", "close game"])
    daemon.signal(:term)
    expect daemon.wait_for_exit(1s) == 0 and daemon.stderr() == ""
  })
}

test "an app that's having a turn when the daemon stops is logged if it missed its save" {
  work = each("music", "download")
  with_daemon(daemon => {
    Exec.register("apps/greedy", greedy(work))
    play(["launch greedy", "home"])
    wait(5.25s)
    expect exchange("status\n").contains("background/unsaved")
    daemon.signal(:term)
    expect daemon.wait_for_exit(100ms) == 0
    expect daemon.stderr() == "\"greedy\" was closed without having saved\n"
  })
}

test "an app that crashes in its last save is logged" {
  with_daemon(daemon => {
    Exec.register("apps/fragile", Script { steps: [:read_until("save 1 ")], code: 1 })
    play(["launch fragile"])
    daemon.signal(:term)
    expect daemon.wait_for_exit(1s) == 0
    expect daemon.stderr() == "\"fragile\" was closed without having saved\n"
  })
}

test "the log at shutdown names just the apps that didn't save, however and whenever they end" {
  // These are counted from when it's told to save.
  answer_time = each(100ms, 3s)
  lifetime = each(0s, 1.5s, 2.5s, 1h)
  has_left = each(false, true)
  with_daemon(daemon => {
    var steps: List<ScriptStep> = [:read_until("save 1 ")]
    if answer_time < lifetime {
      steps += [:sleep(answer_time), :stdout("saved 1\n"), :sleep(lifetime - answer_time)]
    } else {
      steps.push(:sleep(lifetime))
    }

    Exec.register("apps/subject", Script { steps })
    play(["launch subject", if has_left { "launch slow" } else { "overlay slow" }])
    wait(1s)
    daemon.signal(:term)
    expect daemon.wait_for_exit(3s) == 0

    was_gone = has_left and lifetime < 1s
    has_saved = answer_time < min(lifetime, 2s)
    names: List<Text> = if was_gone or has_saved { ["slow"] } else { ["slow", "subject"] }
    expect daemon.stderr().lines().sorted().join("\n")
      == names.map(name => "\"{name}\" was closed without having saved").join("\n")
  })
}

test "a second signal to stop doesn't make the daemon forget an app that has ended unsaved" {
  with_daemon(daemon => {
    Exec.register("apps/fragile", Script { steps: [:read_until("save 1 ")], code: 1 })
    play(["launch hung", "overlay fragile"])
    daemon.signal(:term)
    wait(1s)
    daemon.signal(:int)
    expect daemon.wait_for_exit(1.1s) == 0
    expect daemon.stderr() == """
      "fragile" was closed without having saved
      "hung" was closed without having saved

      """
  })
}
