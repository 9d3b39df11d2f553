// Ending an app by `close` or `kill`.
import exec { Script, ScriptStep }
import server/scenarios { CommandResult, run_command, wait }
import ./helpers { play, refusal, story, summary, with_daemon }

with scenarios

test "a kill ends an app in any state, and the timeline says if it wasn't safe" {
  (name, delay, line) = each(
    ("game", 1s, "game frozen/saved -> closed kill game"),
    ("game", 0s, "game saving -> closed kill game when it wasn't safe, which cut save 1 short"),
    ("hung", 3s, "hung frozen/unsaved -> closed kill hung when it wasn't safe"),
  )

  with_daemon(_ => {
    play(["launch {name}", "home"])
    wait(delay)
    expect run_command("kill {name}") == CommandResult {}
    expect summary() == "focus: (home screen)"
    wait(5s)
    expect story().ends_with(line)
    expect run_command("kill {name}") == refusal("{name} isn't running")
  })
}

test "killing an overlay gives the focus back, and its exit doesn't close the next process" {
  with_daemon(_ => {
    play(["launch game", "overlay menu", "kill menu"])
    expect story().ends_with("""
      menu overlay -> closed kill menu when it wasn't safe
      game covered -> foreground kill menu
      """)

    play(["overlay menu", "kill menu", "overlay menu"])
    wait(5s)
    expect summary() == "focus: menu, game covered, menu overlay" and Exec.calls.size == 4
  })
}

test "an app that's closed leaves the screen alone, and ends once it has saved" {
  with_daemon(_ => {
    play(["launch game", "overlay menu"])
    expect run_command("close game") == CommandResult {}
    expect summary() == "focus: menu, game saving, menu overlay"
    wait(600ms)
    expect summary() == "focus: menu, menu overlay"
    expect run_command("close game") == refusal("game isn't running")
    expect story().ends_with("""
      game covered -> saving close game, so save 1 is due in 2s
      game saving close game, which is delayed until it answers save 1
      game saving -> frozen/saved answered save 1 in time
      game frozen/saved -> closed close game is done
      """)
  })
}

test "bringing an app back calls its close off, and its next save doesn't close it" {
  with_daemon(_ => {
    play(["launch game", "close game", "launch game"])
    expect story().ends_with("launch game, which cut save 1 short, so the close is called off")
    wait(1s)
    play(["home"])
    wait(1m)
    expect summary() == "focus: (home screen), game frozen/saved" and Exec.calls.size == 1

    play(["close game"])
    expect story().ends_with("game frozen/saved -> closed close game")
  })
}

test "a kill during the save calls a close off" {
  with_daemon(_ => {
    play(["launch game", "close game", "kill game"])
    wait(1s)
    expect story().ends_with(
      "game saving -> closed kill game when it wasn't safe, which cut save 1 short, "
        + "so the close is called off"
    )
  })
}

test "an app that misses its save can be killed, but not closed" {
  with_daemon(_ => {
    play(["launch hung", "close hung"])
    wait(2.1s)
    expect story().ends_with("missed the deadline for save 1, so the close is given up")
    expect run_command("close hung") == refusal("hung hasn't saved")
    expect summary() == "focus: (home screen), hung frozen/unsaved"

    play(["kill hung", "launch hung"])
    wait(1m)
    expect summary() == "focus: hung, hung foreground" and Exec.calls.size == 2
  })
}

test "closing an app that's saving neither asks it again nor moves its deadline" {
  with_daemon(_ => {
    play(["launch slow", "home"])
    wait(1.5s)
    play(["close slow", "close slow"])
    wait(1m)
    expect summary() == "focus: (home screen), slow frozen/unsaved"
    expect Exec.stdin_of(0) == "focus\nsave 1 2000\n" and story().count("delayed") == 1
  })
}

test "what an app says after the answer that closes it doesn't pass to its next process" {
  last_step = each(ScriptStep.read_to_end, :sleep(0s))
  with_daemon(_ => {
    Exec.register_once("apps/hung", Script {
      steps: [:read_until("save 1 "), :stdout("saved 1\nwork music\nsaved 2\n"), last_step],
    })

    play(["launch hung", "close hung"])
    wait(100ms)
    play(["launch hung", "home"])
    wait(1m)
    expect story().ends_with("hung saving -> frozen/unsaved missed the deadline for save 2")
  })
}

test "an app's errors reach the log, up to its last words before it's ended" {
  ending = each("close talker", "launch menu", "home")
  with_daemon("--max-apps 1", daemon => {
    Exec.register("apps/talker", Script {
      steps: [
        :stderr("hello\n"),
        :read_until("save 1 "),
        :stdout("saved 1\n"),
        :stderr("goodbye"),
        :read_to_end,
      ],
    })

    play(["launch talker"])
    wait(100ms)
    expect daemon.stderr() == "hello\n"
    play([ending])
    daemon.signal(:term)
    expect daemon.wait_for_exit(1s) == 0 and daemon.stderr() == "hello\ngoodbye"
  })
}
