// Launching at the limit, which evicts an app or waits for room.
import exec { Script }
import server/scenarios { run_command, wait }
import ./helpers { play, refusal, story, summary, with_daemon, worker }

with scenarios

test "at the limit, the safe app without work that left longest ago is evicted" {
  with_daemon("--max-apps 3", _ => {
    Exec.register("apps/music", worker("music"))
    Exec.register("apps/store", worker("download"))
    for command in ["launch music", "launch menu", "launch game", "home"] {
      play([command])
      wait(1s)
    }

    expect run_command("launch nowhere") == refusal("can't start the app: no such file or folder")
    expect summary().count("/saved") == 3
    play(["launch hung", "launch store"])
    expect story().contains("menu frozen/saved -> closed evicted to make room for hung")
    expect story().contains("game frozen/saved -> closed evicted to make room for store")
    wait(100ms)
    expect summary() == "focus: store, music background/saved, hung saving, store foreground"
  })
}

test "an eviction stands if the program then fails to start" {
  with_daemon("--max-apps 2", _ => {
    Exec.register("apps/text", Script { runnable: false })
    play(["launch menu", "launch game"])
    wait(1s)
    Exec.find.answer_next(:found)  // The fake has no file that's executable but isn't a program.
    expect run_command("launch text") == refusal("can't start the app: it isn't a program")
    expect summary() == "focus: game, game foreground"
  })
}

test "there's no room if no app is safe, saving or leaving" {
  with_daemon("--max-apps 2", _ => {
    play(["launch hung", "launch game"])
    wait(3s)
    before = story()
    expect run_command("overlay menu") == refusal("no room for menu")
    expect story() == before and Exec.calls.size == 2
  })
}

test "a launch waits on the home screen until the departing app has saved" {
  with_daemon("--max-apps 1", _ => {
    play(["launch game", "launch menu"])
    expect summary() == "focus: (home screen), waiting: menu, game saving"
    expect run_command("input A") == refusal("no app has the focus")
    wait(600ms)
    expect Exec.stdin_of(1) == "focus\n"
    expect run_command("overlay game") == refusal("no room for game")
    expect summary() == "focus: menu, menu foreground"
    expect story() == """
      game closed -> foreground launch game
      menu closed launch menu is waiting for room
      game foreground -> saving launch menu, so save 1 is due in 2s
      game saving -> frozen/saved answered save 1 in time
      game frozen/saved -> closed evicted to make room for menu
      menu closed the wait is done
      menu closed -> foreground launch menu
      """
  })
}

test "switching back calls a wait off" {
  with_daemon("--max-apps 1", _ => {
    play(["launch game", "launch menu", "launch game"])
    wait(1s)
    expect summary() == "focus: game, game foreground"
    expect story().ends_with("""
      menu closed the wait is called off by launch game
      game saving -> foreground launch game, which cut save 1 short
      game foreground ignored a late answer to save 1
      """)

    play(["home"])
    wait(1m)
    expect summary() == "focus: (home screen), game frozen/saved" and Exec.calls.size == 1
  })
}

test "launching the waiting app again begins a new wait, and asks for no second save" {
  with_daemon("--max-apps 1", _ => {
    play(["launch game", "launch menu", "launch menu"])
    expect story().ends_with("""
      menu closed the wait is called off by launch menu
      menu closed launch menu is waiting for room
      """)

    wait(1s)
    expect summary() == "focus: menu, menu foreground"
    expect Exec.stdin_of(0) == "focus\nsave 1 2000\n"
  })
}

test "a wait is given up when the last save is missed, and room that comes later starts nothing" {
  with_daemon("--max-apps 1", _ => {
    play(["launch hung", "launch game"])
    wait(2.1s)
    expect summary() == "focus: (home screen), hung frozen/unsaved"
    expect story().ends_with("game closed the wait is given up, since no app is safe or saving")
    expect run_command("launch game") == refusal("no room for game")
    play(["kill hung"])
    wait(1m)
    expect summary() == "focus: (home screen)" and Exec.calls.size == 1
    play(["launch game"])
    expect summary() == "focus: game, game foreground"
  })
}

test "a waiting overlay leaves the focus with the app in front" {
  with_daemon("--max-apps 2", _ => {
    play(["launch hung", "overlay game", "overlay menu"])
    expect summary() == "focus: hung, waiting: menu, hung foreground, game saving"
    wait(600ms)
    expect summary() == "focus: menu, hung covered, menu overlay"
  })
}

test "only a move that's accepted calls a wait off" {
  (move, command, exit_code, outcome) = each(
    ("overlay", "dismiss", 0, "focus: hung, hung foreground, game frozen/saved"),
    ("overlay", "home", 0, "focus: (home screen), hung saving, game frozen/saved"),
    ("overlay", "overlay slow", 0, "focus: slow, hung covered, slow overlay"),
    ("overlay", "launch menu", 0, "focus: menu, hung saving, menu foreground"),
    ("overlay", "overlay hung", 1, "focus: menu, hung covered, menu overlay"),
    ("overlay", "launch nowhere", 1, "focus: menu, hung covered, menu overlay"),
    ("overlay", "close menu", 1, "focus: menu, hung covered, menu overlay"),
    ("overlay", "kill menu", 1, "focus: menu, hung covered, menu overlay"),
    ("overlay", "close game", 0, "focus: menu, hung covered, menu overlay"),
    ("overlay", "kill hung", 0, "focus: menu, game frozen/saved, menu overlay"),
    ("launch", "dismiss", 1, "focus: menu, hung saving, menu foreground"),
  )

  with_daemon("--max-apps 2", _ => {
    play(["launch hung", "overlay game", "{move} menu"])
    expect run_command(command).exit_code == exit_code
    wait(1s)
    expect summary() == outcome
  })
}

test "a waiting app that fails to start isn't tried again" {
  with_daemon("--max-apps 1", _ => {
    play(["launch game", "launch menu"])
    Exec.register("apps/menu", Script { runnable: false })
    wait(1m)
    expect summary() == "focus: (home screen)" and Exec.calls.size == 2
    expect story().ends_with("menu closed failed to start after its wait: it isn't a program")
  })
}
