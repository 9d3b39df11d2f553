// Reading and changing the limit while the daemon runs.
import sim
import server/scenarios { CommandResult, run_command, wait }
import ./helpers { exchange, play, refusal, story, summary, watch_signals, with_daemon, worker }

with scenarios

test "limit alone prints the limit, and changes nothing" {
  (options, stdout) = each(("", "limit: none\n"), ("--max-apps 3", "limit: 3\n"))
  with_daemon(options, _ => {
    expect run_command("limit") == CommandResult { stdout }
    expect exchange("limit\n") == "{stdout}ok\n" and story() == ""
  })
}

test "a lower limit evicts apps in the usual order, and then holds for new ones" {
  with_daemon(_ => {
    Exec.register("apps/music", worker("music"))
    for name in ["music", "menu", "game", "hung"] {
      play(["launch {name}"])
      wait(1s)
    }

    expect run_command("limit 2") == CommandResult {}
    expect story().contains("""
      (limit) none -> 2 limit 2
      menu frozen/saved -> closed evicted to lower the limit to 2
      game frozen/saved -> closed evicted to lower the limit to 2
      """)

    wait(100ms)
    expect summary() == "focus: hung, music background/saved, hung foreground"
    expect Exec.calls.size == 4 and run_command("limit").stdout == "limit: 2\n"
    play(["launch menu"])
    expect story().contains("music background/saved -> closed evicted to make room for menu")
  })
}

test "a lower limit is refused until enough apps are safe, and doesn't wait for a save" {
  // Game is saving in both, and in the second menu is safe already.
  (names, delay, later) = each(
    ("game menu", 0s, "focus: menu, game frozen/saved, menu foreground"),
    ("menu game hung", 100ms, "focus: hung, menu frozen/saved, game frozen/saved, hung foreground"),
  )

  with_daemon(_ => {
    for name in names.words() { play(["launch {name}"]) }
    wait(delay)
    before = story()
    expect run_command("limit 1") == refusal("too few apps are safe to evict for a limit of 1")
    expect story() == before and run_command("limit").stdout == "limit: none\n"
    wait(1s)
    expect summary() == later

    play(["limit 1"])
    front = names.cut_last(' ').1 else panic("there are several")
    expect summary() == "focus: {front}, {front} foreground"
    expect story().ends_with("game frozen/saved -> closed evicted to lower the limit to 1")
  })
}

test "an app with a delayed close counts as open, so a lower limit evicts another" {
  with_daemon(_ => {
    play(["launch menu", "launch game"])
    wait(100ms)
    play(["close game", "limit 1"])
    expect story().ends_with("menu frozen/saved -> closed evicted to lower the limit to 1")
    wait(1s)
    expect story().ends_with("game frozen/saved -> closed close game is done")
    expect summary() == "focus: (home screen)"
  })
}

test "a higher limit starts the waiting app, and the saving one keeps its deadline" {
  value = each("2", "none")
  sim.set_max_delay(0ms)
  with_daemon("--max-apps 1", _ => {
    play(["launch hung", "launch game"])
    wait(500ms)
    play(["limit {value}"])
    wait(1ms)
    expect Exec.stdin_of(1) == "focus\n"
    expect summary() == "focus: game, hung saving, game foreground"
    expect watch_signals(2s) == [(1500, :stop)]
    expect summary() == "focus: game, hung frozen/unsaved, game foreground"
  })
}

test "a higher limit doesn't revive a wait that was given up" {
  with_daemon("--max-apps 1", _ => {
    play(["launch hung", "launch game"])
    wait(2.1s)
    play(["limit 2"])
    wait(1m)
    expect summary() == "focus: (home screen), hung frozen/unsaved"
  })
}

test "lifting the limit makes room for an overlay" {
  with_daemon("--max-apps 1", _ => {
    play(["launch game"])
    expect run_command("overlay menu") == refusal("no room for menu")
    for command in ["limit none", "overlay menu"] {
      expect run_command(command) == CommandResult {}
    }

    expect summary() == "focus: menu, game covered, menu overlay"
    expect story().contains("(limit) 1 -> none limit none")
  })
}

test "only a change of the limit adds a line, and raising it brings no app back" {
  with_daemon("--max-apps 3", _ => {
    for command in ["launch menu", "launch game", "limit 2", "limit 2", "limit 1", "limit 5"] {
      play([command])
      wait(1s)
    }

    expect summary() == "focus: game, game foreground"
    expect story().ends_with("""
      menu saving -> frozen/saved answered save 1 in time
      (limit) 3 -> 2 limit 2
      (limit) 2 -> 1 limit 1
      menu frozen/saved -> closed evicted to lower the limit to 1
      (limit) 1 -> 5 limit 5
      """)
  })
}
