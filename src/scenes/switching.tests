// Switching apps, saving, and who gets the input.
import exec { Script }
import server/scenarios { CommandResult, run_command, wait }
import ./helpers { exchange, play, story, with_daemon }

with scenarios

test "a departing app saves and is frozen, and thaws when it returns" {
  with_daemon(_ => {
    play(["launch game", "home"])
    expect Exec.signals.is_empty()
    wait(1s)
    expect Exec.signals == [:stop]
    expect exchange("status\n").starts_with("focus: (home screen)\ngame        frozen/saved ")

    play(["launch game"])
    expect Exec.signals == [:stop, :cont] and Exec.calls.size == 1
    expect exchange("status\n").starts_with("focus: game\ngame        foreground ")
    expect Exec.stdin_of(0) == "focus\nsave 1 2000\nfocus\n"
  })
}

test "a slow app is frozen at its deadline, and stays unsaved" {
  with_daemon(_ => {
    play(["launch slow", "home"])
    wait(1.9s)
    expect Exec.signals.is_empty()
    wait(0.2s)
    expect Exec.signals == [:stop]
    wait(2s)
    expect story() == """
      slow closed -> foreground launch slow
      slow foreground -> saving home, so save 1 is due in 2s
      slow saving -> frozen/unsaved missed the deadline for save 1
      slow frozen/unsaved ignored a late answer to save 1
      """
  })
}

test "a late answer doesn't freeze an app that has returned" {
  with_daemon(_ => {
    play(["launch game", "home", "launch game"])
    wait(5s)
    expect Exec.signals.is_empty()
    expect story().ends_with("game foreground ignored a late answer to save 1")
  })
}

test "an overlay that crashes gives the focus back, and can be started again" {
  with_daemon(_ => {
    play(["launch game", "overlay crash"])
    wait(2s)
    expect story().ends_with("game covered -> foreground crash exited with code 3")
    expect Exec.stdin_of(0) == "focus\nblur\nfocus\n"
    play(["overlay crash"])
    expect Exec.calls.size == 3
  })
}

test "input goes to the app that has the focus, and to no other" {
  with_daemon(_ => {
    play(["launch game", "input A", "overlay menu", "input B", "dismiss"])
    expect run_command("input X") == CommandResult {}
    play(["home"])
    expect exchange("input Y\n") == "error: no app has the focus\n"
    wait(1s)
    expect Exec.stdin_of(0) == "focus\ninput A\nblur\nfocus\ninput X\nsave 1 2000\n"
    expect Exec.stdin_of(1) == "focus\ninput B\nsave 1 2000\n"
  })
}

test "input is refused once an app has fallen far behind, and switching still works" {
  with_daemon(_ => {
    Exec.register("apps/deaf", Script { steps: [:sleep(1h)] })
    play(["launch deaf"])
    replies = List.filled_by(40, _ => exchange("input {"A".repeat(4000)}\n"))
    expect replies[0] == "ok\n" and replies[39] == "error: deaf isn't reading its input\n"
    play(["home"])
    wait(3s)
    expect story().ends_with("deaf saving -> frozen/unsaved missed the deadline for save 1")
  })
}
