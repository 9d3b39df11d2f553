// These tests run the real main with scripted apps, a simulated socket and simulated time.
import exec { Script, ScriptStep }
import net
import sim
import sockets
import tasks
import unix
import server/scenarios { CommandResult, HostProcess, run_command, start_command, wait }

with scenarios

// An app that takes this long over each of its first saves.
fn saver(delays: [Duration]) -> Script {
  var steps = List<ScriptStep>()
  for at, delay in delays {
    steps += [:read_until("save {at + 1} "), :sleep(delay), :stdout("saved {at + 1}\n")]
  }

  Script { steps: steps + [:read_to_end] }
}

fn with_daemon(options: Str = "", scene: fn(HostProcess)) {
  scenarios.run(main, autostart: false, () => {
    Exec.only_scripts = true
    Exec.register("apps/game", saver([500ms, 500ms]))
    Exec.register("apps/menu", saver([10ms]))
    Exec.register("apps/slow", saver([3s]))
    Exec.register("apps/hung", saver([]))
    Exec.register("apps/crash", Script { steps: [:sleep(1s)], code: 3 })
    daemon = start_command("serve --apps apps {options}")
    wait(10ms)
    scene(daemon)
  })
}

// Sends these bytes on the socket, and returns the whole reply.
fn exchange(sent: Str) -> Text {
  {
    connection = net.connect_at("switcher.sock")
    connection.add(sent)
    Net.shutdown(connection)
    var reply = ""
    while connection.next() is some(bytes) { reply.add(bytes.utf8_lossy()) }
    reply
  } catch e {
    panic("no reply: {e}")
  }
}

fn play(commands: [Str]) {
  for command in commands { expect exchange("{command}\n") == "ok\n" }
}

// The timeline, without its times or its padding.
fn story() -> Text {
  exchange("timeline\n").lines().map(line => line.words().list()[1..].join(" ")).join("\n").trim()
}

test "a departing app saves and is frozen, and thaws when it returns" {
  with_daemon(_ => {
    play(["launch game", "home"])
    expect Exec.signals.is_empty()
    wait(1s)
    expect Exec.signals == [:stop]
    expect exchange("status\n").starts_with("focus: (home screen)\ngame        frozen/saved ")

    play(["launch game"])
    expect Exec.signals == [:stop, :cont] and Exec.calls.size == 1
    expect exchange("status\n").starts_with("focus: game\ngame        foreground ")
    expect Exec.stdin_of(0) == "focus\nsave 1 2000\nfocus\n"
  })
}

test "a slow app is frozen at its deadline, and stays unsaved" {
  with_daemon(_ => {
    play(["launch slow", "home"])
    wait(1.9s)
    expect Exec.signals.is_empty()
    wait(0.2s)
    expect Exec.signals == [:stop]
    wait(2s)
    expect story() == """
      slow closed -> foreground launch slow
      slow foreground -> saving home, so save 1 is due in 2s
      slow saving -> frozen/unsaved missed the deadline for save 1
      slow frozen/unsaved ignored a late answer to save 1
      """
  })
}

test "a late answer doesn't freeze an app that has returned" {
  with_daemon(_ => {
    play(["launch game", "home", "launch game"])
    wait(5s)
    expect Exec.signals.is_empty()
    expect story().ends_with("game foreground ignored a late answer to save 1")
  })
}

test "an overlay that crashes gives the focus back, and can be started again" {
  with_daemon(_ => {
    play(["launch game", "overlay crash"])
    wait(2s)
    expect story().ends_with("game covered -> foreground crash exited with code 3")
    expect Exec.stdin_of(0) == "focus\nblur\nfocus\n"
    play(["overlay crash"])
    expect Exec.calls.size == 3
  })
}

test "a command that's refused changes nothing" {
  with_daemon(_ => {
    play(["launch game"])
    for sent in [
      "launch absent\n",
      "overlay game\n",
      "dismiss\n",
      "close menu\n",
      "kill menu\n",
      "dance\n",
      "home",
      "x".repeat(5000),
    ] {
      expect exchange(sent).starts_with("error: ")
    }

    expect story() == "game closed -> foreground launch game"
  })
}

test "the command line sends each command, and reports how it went" {
  with_daemon(_ => {
    for command in ["launch game", "overlay menu", "dismiss", "home"] {
      expect run_command(command) == CommandResult {}
    }

    expect run_command("status").stdout.starts_with("focus: (home screen)\n")
    expect run_command("timeline").stdout.contains("menu        overlay -> saving")
    expect run_command("dismiss")
      == CommandResult { exit_code: 1, stderr: "switcher: no overlay is open\n" }
    expect run_command("launch 'game\nhome'").exit_code == 1
    expect run_command("serve --apps apps --save-time 0s").exit_code == 2
    expect run_command("--socket other.sock status").exit_code == 3
  })
}

test "a second daemon leaves the first one's socket alone" {
  with_daemon(_ => {
    expect run_command("serve --apps apps").exit_code == 1
    play(["launch game"])
  })
}

test "commands that arrive together are carried out one at a time" {
  with_daemon(_ => {
    commands: List<Text> = ["launch game\n", "launch slow\n", "launch game\n", "overlay menu\n"]
    replies = simulate(only: [], () => tasks.map(commands, command => exchange(command)))
    expect replies.all(reply => reply == "ok\n") and Exec.calls.size == 3

    var holders = 0
    for line in story().lines() {
      [_, from, "->", to, ..] = line.words().list() else panic("not a transition: {line}")
      if from is "foreground" | "overlay" { holders -= 1 }
      if to is "foreground" | "overlay" { holders += 1 }
      expect holders <= 1
    }

    expect holders == 1
  })
}

test "a download gets turns until the player cuts one short" {
  with_daemon(_ => {
    Exec.register("apps/store", Script {
      steps: [ScriptStep.stdout("work download\n")] + saver([0s]).steps,
    })

    play(["launch store", "home"])
    wait(6.75s)
    expect exchange("status\n").ends_with("  download\nok\n")
    play(["launch store"])
    wait(10s)
    expect Exec.signals == [:stop, :cont, :stop, :cont]
    expect story() == """
      store closed -> foreground launch store
      store foreground -> saving home, so save 1 is due in 2s
      store saving -> frozen/saved answered save 1 in time
      store frozen/saved -> background/saved earned a download turn of 500ms
      store background/saved -> frozen/saved its download turn is over
      store frozen/saved -> background/saved earned a download turn of 500ms
      store background/saved -> foreground launch store, which cut its download turn short
      """
  })
}

test "input goes to the app that has the focus, and to no other" {
  with_daemon(_ => {
    play(["launch game", "input A", "overlay menu", "input B", "dismiss"])
    expect run_command("input X") == CommandResult {}
    play(["home"])
    expect exchange("input Y\n") == "error: no app has the focus\n"
    wait(1s)
    expect Exec.stdin_of(0) == "focus\ninput A\nblur\nfocus\ninput X\nsave 1 2000\n"
    expect Exec.stdin_of(1) == "focus\ninput B\nsave 1 2000\n"
  })
}

test "at a signal, the apps on the screen get their time to save" {
  signal = each(unix.SignalKind.term, :int, :hup)
  with_daemon(daemon => {
    play(["launch game", "overlay slow"])
    daemon.signal(signal)
    wait(1s)
    for command in ["launch game", "close game", "kill slow"] {
      expect exchange("{command}\n") == "error: the daemon is stopping\n"
    }

    expect story().ends_with("game saving -> frozen/saved answered save 1 in time")
    expect daemon.wait_for_exit(1.1s) == 0
    expect daemon.stderr() == "\"slow\" was closed without having saved\n"
  })
}

test "another user's commands are refused" {
  with_daemon(_ => {
    stranger = sockets.Credentials { process: 99, user: 1234, group: 1234 }
    Sockets.peer_credentials.answer_next(:known(stranger))
    expect exchange("launch game\n") == "error: only the daemon's own user may send commands\n"
    expect Exec.calls.is_empty()
  })
}

test "input is refused once an app has fallen far behind, and switching still works" {
  with_daemon(_ => {
    Exec.register("apps/deaf", Script { steps: [:sleep(1h)] })
    play(["launch deaf"])
    replies = List.filled_by(40, _ => exchange("input {"A".repeat(4000)}\n"))
    expect replies[0] == "ok\n" and replies[39] == "error: deaf isn't reading its input\n"
    play(["home"])
    wait(3s)
    expect story().ends_with("deaf saving -> frozen/unsaved missed the deadline for save 1")
  })
}

// Looks every 10ms, and returns each signal that was sent, with the milliseconds since the last.
fn watch_signals(time: Duration) -> List<(Int, unix.SignalKind)> {
  var seen = List<(Int, unix.SignalKind)>(), gap = 0
  for _ in 0..time.ms() / 10 {
    wait(10ms)
    gap += 10
    for signal in Exec.signals[seen.size..] { seen.push((replace(edit gap, 0), signal)) }
  }

  seen
}

test "signals come at the times that the options give, or else at the default ones" {
  chosen = "--save-time 700ms --music-turn 300ms --download-turn 200ms --rest 1100ms"
  (options, work, save_time, turn, rest) = each(
    ("", "music", 2000, 1000, 3000),
    ("", "download", 2000, 500, 3000),
    (chosen, "music", 700, 300, 1100),
    (chosen, "download", 700, 200, 1100),
  )

  sim.set_max_delay(0ms)
  with_daemon(options, _ => {
    Exec.register("apps/greedy", Script { steps: [:stdout("work {work}\n"), :read_to_end] })
    play(["launch greedy", "home"])
    wait(1ms)
    expect watch_signals(Duration.from_ms(save_time + 2 * (rest + turn)))
      == [(save_time, :stop), (rest, :cont), (turn, :stop), (rest, :cont), (turn, :stop)]
    expect Exec.stdin_of(0) == "focus\nsave 1 {save_time}\n" + "turn {work} {turn}\n".repeat(2)
  })
}

test "a daemon that was held up for an hour owes an app one turn, and not an hour's worth" {
  sim.set_max_delay(0ms)
  with_daemon(daemon => {
    Exec.register("apps/greedy", Script { steps: [:stdout("work music\n"), :read_to_end] })
    play(["launch greedy", "home"])
    wait(2.5s)
    daemon.signal(:stop)
    wait(1h)
    Exec.signals.clear()
    daemon.signal(:cont)
    wait(1ms)
    expect watch_signals(5s) == [(10, :cont), (990, :stop), (3000, :cont), (1000, :stop)]
  })
}

test "an app that gives up its work is stopped at once, and gets no more turns" {
  with_daemon(_ => {
    Exec.register("apps/store", Script {
      steps: [
        :stdout("work download\n"),
        :read_until("turn "),
        :stdout("work none\n"),
        :read_to_end,
      ],
    })

    play(["launch store", "home"])
    wait(5.25s)
    expect Exec.signals == [:stop, :cont, :stop]
    wait(1m)
    expect story().ends_with(
      "store background/unsaved -> frozen/unsaved its work ended, which cut its download turn short"
    )
  })
}

test "an app that's having a turn when the daemon stops is logged if it missed its save" {
  work = each("music", "download")
  with_daemon(daemon => {
    Exec.register("apps/greedy", Script { steps: [:stdout("work {work}\n"), :read_to_end] })
    play(["launch greedy", "home"])
    wait(5.25s)
    expect exchange("status\n").contains("background/unsaved")
    daemon.signal(:term)
    expect daemon.wait_for_exit(100ms) == 0
    expect daemon.stderr() == "\"greedy\" was closed without having saved\n"
  })
}

test "a departing app is told to save, and heard, in the middle of a burst of commands" {
  sim.set_max_delay(0ms)
  with_daemon(daemon => {
    Exec.register("apps/quick", saver([0s]))
    play(["launch quick"])
    {
      connections = List.filled_by(10, _ => net.connect_at("switcher.sock"))
      wait(1s)
      daemon.signal(:stop)
      for at, connection in connections {
        connection.add(if at == 0 { "home\n" } else { "status\n" })
      }

      daemon.signal(:cont)
      expect connections[9].next() is some(reply) and reply.contains("frozen/saved")
    } catch e {
      panic("no reply: {e}")
    }
  })
}

test "an app that crashes in its last save is logged" {
  with_daemon(daemon => {
    Exec.register("apps/fragile", Script { steps: [:read_until("save 1 ")], code: 1 })
    play(["launch fragile"])
    daemon.signal(:term)
    expect daemon.wait_for_exit(1s) == 0
    expect daemon.stderr() == "\"fragile\" was closed without having saved\n"
  })
}

test "the log at shutdown names just the apps that didn't save, however and whenever they end" {
  // These are counted from when it's told to save.
  answer_time = each(100ms, 3s)
  lifetime = each(0s, 1.5s, 2.5s, 1h)
  has_left = each(false, true)
  with_daemon(daemon => {
    var steps: List<ScriptStep> = [:read_until("save 1 ")]
    if answer_time < lifetime {
      steps += [:sleep(answer_time), :stdout("saved 1\n"), :sleep(lifetime - answer_time)]
    } else {
      steps.push(:sleep(lifetime))
    }

    Exec.register("apps/subject", Script { steps })
    play(["launch subject", if has_left { "launch slow" } else { "overlay slow" }])
    wait(1s)
    daemon.signal(:term)
    expect daemon.wait_for_exit(3s) == 0

    was_gone = has_left and lifetime < 1s
    has_saved = answer_time < min(lifetime, 2s)
    names: List<Text> = if was_gone or has_saved { ["slow"] } else { ["slow", "subject"] }
    expect daemon.stderr().lines().sorted().join("\n")
      == names.map(name => "\"{name}\" was closed without having saved").join("\n")
  })
}

// The status on one line, without its process IDs or its work.
fn summary() -> Text {
  lines = copy exchange("status\n").trim_suffix("ok\n")
  lines.lines().map(line => line.cut_text("pid").0.words().list().join(" ")).join(", ")
}

fn refusal(reason: Str) -> CommandResult {
  CommandResult { exit_code: 1, stderr: "switcher: {reason}\n" }
}

test "a kill ends an app in any state, and the timeline says if it wasn't safe" {
  (name, delay, line) = each(
    ("game", 1s, "game frozen/saved -> closed kill game"),
    ("game", 0s, "game saving -> closed kill game when it wasn't safe, which cut save 1 short"),
    ("hung", 3s, "hung frozen/unsaved -> closed kill hung when it wasn't safe"),
  )

  with_daemon(_ => {
    play(["launch {name}", "home"])
    wait(delay)
    expect run_command("kill {name}") == CommandResult {}
    expect summary() == "focus: (home screen)"
    wait(5s)
    expect story().ends_with(line)
    expect run_command("kill {name}") == refusal("{name} isn't running")
  })
}

test "killing an overlay gives the focus back, and its exit doesn't close the next process" {
  with_daemon(_ => {
    play(["launch game", "overlay menu", "kill menu"])
    expect story().ends_with("""
      menu overlay -> closed kill menu when it wasn't safe
      game covered -> foreground kill menu
      """)

    play(["overlay menu", "kill menu", "overlay menu"])
    wait(5s)
    expect summary() == "focus: menu, game covered, menu overlay" and Exec.calls.size == 4
  })
}

test "an app that's closed leaves the screen alone, and ends once it has saved" {
  with_daemon(_ => {
    play(["launch game", "overlay menu"])
    expect run_command("close game") == CommandResult {}
    expect summary() == "focus: menu, game saving, menu overlay"
    wait(600ms)
    expect summary() == "focus: menu, menu overlay"
    expect run_command("close game") == refusal("game isn't running")
    expect story().ends_with("""
      game covered -> saving close game, so save 1 is due in 2s
      game saving close game, which is delayed until it answers save 1
      game saving -> frozen/saved answered save 1 in time
      game frozen/saved -> closed close game is done
      """)
  })
}

test "bringing an app back calls its close off, and its next save doesn't close it" {
  with_daemon(_ => {
    play(["launch game", "close game", "launch game"])
    expect story().ends_with("launch game, which cut save 1 short, so the close is called off")
    wait(1s)
    play(["home"])
    wait(1m)
    expect summary() == "focus: (home screen), game frozen/saved" and Exec.calls.size == 1

    play(["close game"])
    expect story().ends_with("game frozen/saved -> closed close game")
  })
}

test "an app that misses its save can be killed, but not closed" {
  with_daemon(_ => {
    play(["launch hung", "close hung"])
    wait(2.1s)
    expect story().ends_with("missed the deadline for save 1, so the close is given up")
    expect run_command("close hung") == refusal("hung hasn't saved")
    expect summary() == "focus: (home screen), hung frozen/unsaved"

    play(["kill hung", "launch hung"])
    wait(1m)
    expect summary() == "focus: hung, hung foreground" and Exec.calls.size == 2
  })
}

test "closing an app that's saving neither asks it again nor moves its deadline" {
  with_daemon(_ => {
    play(["launch slow", "home"])
    wait(1.5s)
    play(["close slow", "close slow"])
    wait(1m)
    expect summary() == "focus: (home screen), slow frozen/unsaved"
    expect Exec.stdin_of(0) == "focus\nsave 1 2000\n" and story().count("delayed") == 1
  })
}

test "what an app says after the answer that closes it doesn't pass to its next process" {
  last_step = each(ScriptStep.read_to_end, :sleep(0s))
  with_daemon(_ => {
    Exec.register_once("apps/hung", Script {
      steps: [:read_until("save 1 "), :stdout("saved 1\nwork music\nsaved 2\n"), last_step],
    })

    play(["launch hung", "close hung"])
    wait(100ms)
    play(["launch hung", "home"])
    wait(1m)
    expect story().ends_with("hung saving -> frozen/unsaved missed the deadline for save 2")
  })
}

test "a close that finishes while the daemon is stopping isn't logged as a loss" {
  with_daemon(daemon => {
    play(["launch game", "close game"])
    daemon.signal(:term)
    expect daemon.wait_for_exit(1s) == 0 and daemon.stderr() == ""
  })
}

fn worker(work: Str) -> Script {
  Script { steps: [ScriptStep.stdout("work {work}\n")] + saver([0s]).steps }
}

test "at the limit, the safe app without work that left longest ago is evicted" {
  with_daemon("--max-apps 3", _ => {
    Exec.register("apps/music", worker("music"))
    Exec.register("apps/store", worker("download"))
    for command in ["launch music", "launch menu", "launch game", "home"] {
      play([command])
      wait(1s)
    }

    expect run_command("launch nowhere") == refusal("can't start the app: no such file or folder")
    expect summary().count("/saved") == 3
    play(["launch hung", "launch store"])
    expect story().contains("menu frozen/saved -> closed evicted to make room for hung")
    expect story().contains("game frozen/saved -> closed evicted to make room for store")
    wait(100ms)
    expect summary() == "focus: store, music background/saved, hung saving, store foreground"
  })
}

test "an eviction stands if the program then fails to start" {
  with_daemon("--max-apps 2", _ => {
    Exec.register("apps/text", Script { runnable: false })
    play(["launch menu", "launch game"])
    wait(1s)
    Exec.find.answer_next(:found)  // The fake has no file that's executable but isn't a program.
    expect run_command("launch text") == refusal("can't start the app: it isn't a program")
    expect summary() == "focus: game, game foreground"
  })
}

test "there's no room if no app is safe, saving or leaving" {
  with_daemon("--max-apps 2", _ => {
    play(["launch hung", "launch game"])
    wait(3s)
    before = story()
    expect run_command("overlay menu") == refusal("no room for menu")
    expect story() == before and Exec.calls.size == 2
    for limit in ["0", "-1", "1.5", "many"] {
      expect run_command("serve --apps apps --max-apps {limit}").exit_code == 2
    }
  })
}

test "a launch waits on the home screen until the departing app has saved" {
  with_daemon("--max-apps 1", _ => {
    play(["launch game", "launch menu"])
    expect summary() == "focus: (home screen), waiting: menu, game saving"
    expect run_command("input A") == refusal("no app has the focus")
    wait(600ms)
    expect Exec.stdin_of(1) == "focus\n"
    expect run_command("overlay game") == refusal("no room for game")
    expect summary() == "focus: menu, menu foreground"
    expect story() == """
      game closed -> foreground launch game
      menu closed launch menu is waiting for room
      game foreground -> saving launch menu, so save 1 is due in 2s
      game saving -> frozen/saved answered save 1 in time
      game frozen/saved -> closed evicted to make room for menu
      menu closed the wait is done
      menu closed -> foreground launch menu
      """
  })
}

test "switching back calls a wait off" {
  with_daemon("--max-apps 1", _ => {
    play(["launch game", "launch menu", "launch game"])
    wait(1s)
    expect summary() == "focus: game, game foreground"
    expect story().ends_with("""
      menu closed the wait is called off by launch game
      game saving -> foreground launch game, which cut save 1 short
      game foreground ignored a late answer to save 1
      """)

    play(["home"])
    wait(1m)
    expect summary() == "focus: (home screen), game frozen/saved" and Exec.calls.size == 1
  })
}

test "a wait is given up when the last save is missed, and room that comes later starts nothing" {
  with_daemon("--max-apps 1", _ => {
    play(["launch hung", "launch game"])
    wait(2.1s)
    expect summary() == "focus: (home screen), hung frozen/unsaved"
    expect story().ends_with("game closed the wait is given up, since no app is safe or saving")
    expect run_command("launch game") == refusal("no room for game")
    play(["kill hung"])
    wait(1m)
    expect summary() == "focus: (home screen)" and Exec.calls.size == 1
    play(["launch game"])
    expect summary() == "focus: game, game foreground"
  })
}

test "a waiting overlay leaves the focus with the app in front" {
  with_daemon("--max-apps 2", _ => {
    play(["launch hung", "overlay game", "overlay menu"])
    expect summary() == "focus: hung, waiting: menu, hung foreground, game saving"
    wait(600ms)
    expect summary() == "focus: menu, hung covered, menu overlay"
  })
}

test "only a move that's accepted calls a wait off" {
  (move, command, exit_code, outcome) = each(
    ("overlay", "dismiss", 0, "focus: hung, hung foreground, game frozen/saved"),
    ("overlay", "home", 0, "focus: (home screen), hung saving, game frozen/saved"),
    ("overlay", "overlay slow", 0, "focus: slow, hung covered, slow overlay"),
    ("overlay", "launch menu", 0, "focus: menu, hung saving, menu foreground"),
    ("overlay", "overlay hung", 1, "focus: menu, hung covered, menu overlay"),
    ("overlay", "launch nowhere", 1, "focus: menu, hung covered, menu overlay"),
    ("overlay", "close menu", 1, "focus: menu, hung covered, menu overlay"),
    ("overlay", "kill menu", 1, "focus: menu, hung covered, menu overlay"),
    ("overlay", "close game", 0, "focus: menu, hung covered, menu overlay"),
    ("overlay", "kill hung", 0, "focus: menu, game frozen/saved, menu overlay"),
    ("launch", "dismiss", 1, "focus: menu, hung saving, menu foreground"),
  )

  with_daemon("--max-apps 2", _ => {
    play(["launch hung", "overlay game", "{move} menu"])
    expect run_command(command).exit_code == exit_code
    wait(1s)
    expect summary() == outcome
  })
}

test "a signal to stop calls a wait off, even if it's read along with the save" {
  held_up_for = each(0s, 1s)
  with_daemon("--max-apps 1", daemon => {
    play(["launch game", "launch menu"])
    wait(10ms)
    daemon.signal(:stop)
    daemon.signal(:term)
    wait(held_up_for)
    daemon.signal(:cont)
    expect daemon.wait_for_exit(1s) == 0 and daemon.stderr() == "" and Exec.calls.size == 1
  })
}

test "a waiting app that fails to start isn't tried again" {
  with_daemon("--max-apps 1", _ => {
    play(["launch game", "launch menu"])
    Exec.register("apps/menu", Script { runnable: false })
    wait(1m)
    expect summary() == "focus: (home screen)" and Exec.calls.size == 2
    expect story().ends_with("menu closed failed to start after its wait: it isn't a program")
  })
}

test "limit alone prints the limit, and changes nothing" {
  (options, stdout) = each(("", "limit: none\n"), ("--max-apps 3", "limit: 3\n"))
  with_daemon(options, _ => {
    expect run_command("limit") == CommandResult { stdout }
    expect exchange("limit\n") == "{stdout}ok\n" and story() == ""
  })
}

test "a lower limit evicts apps in the usual order, and then holds for new ones" {
  with_daemon(_ => {
    Exec.register("apps/music", worker("music"))
    for name in ["music", "menu", "game", "hung"] {
      play(["launch {name}"])
      wait(1s)
    }

    expect run_command("limit 2") == CommandResult {}
    expect story().contains("""
      (limit) none -> 2 limit 2
      menu frozen/saved -> closed evicted to lower the limit to 2
      game frozen/saved -> closed evicted to lower the limit to 2
      """)

    wait(100ms)
    expect summary() == "focus: hung, music background/saved, hung foreground"
    expect Exec.calls.size == 4 and run_command("limit").stdout == "limit: 2\n"
    play(["launch menu"])
    expect story().contains("music background/saved -> closed evicted to make room for menu")
  })
}

test "a higher limit starts the waiting app, and the saving one keeps its deadline" {
  value = each("2", "none")
  sim.set_max_delay(0ms)
  with_daemon("--max-apps 1", _ => {
    play(["launch hung", "launch game"])
    wait(500ms)
    play(["limit {value}"])
    wait(1ms)
    expect Exec.stdin_of(1) == "focus\n"
    expect summary() == "focus: game, hung saving, game foreground"
    expect watch_signals(2s) == [(1500, :stop)]
    expect summary() == "focus: game, hung frozen/unsaved, game foreground"
  })
}

test "a higher limit doesn't revive a wait that was given up" {
  with_daemon("--max-apps 1", _ => {
    play(["launch hung", "launch game"])
    wait(2.1s)
    play(["limit 2"])
    wait(1m)
    expect summary() == "focus: (home screen), hung frozen/unsaved"
  })
}

test "lifting the limit makes room for an overlay" {
  with_daemon("--max-apps 1", _ => {
    play(["launch game"])
    expect run_command("overlay menu") == refusal("no room for menu")
    for command in ["limit none", "overlay menu"] {
      expect run_command(command) == CommandResult {}
    }

    expect summary() == "focus: menu, game covered, menu overlay"
    expect story().contains("(limit) 1 -> none limit none")
  })
}

test "only a change of the limit adds a line, and raising it brings no app back" {
  with_daemon("--max-apps 3", _ => {
    for command in ["launch menu", "launch game", "limit 2", "limit 2", "limit 1", "limit 5"] {
      play([command])
      wait(1s)
    }

    expect summary() == "focus: game, game foreground"
    expect story().ends_with("""
      menu saving -> frozen/saved answered save 1 in time
      (limit) 3 -> 2 limit 2
      (limit) 2 -> 1 limit 1
      menu frozen/saved -> closed evicted to lower the limit to 1
      (limit) 1 -> 5 limit 5
      """)
  })
}

test "a lower limit is refused until enough apps are safe" {
  with_daemon(_ => {
    play(["launch menu", "launch game", "launch hung"])
    wait(100ms)
    before = story()
    expect run_command("limit 1") == refusal("too few apps are safe to evict for a limit of 1")
    expect story() == before and run_command("limit").stdout == "limit: none\n"
    wait(1s)
    play(["limit 1"])
    expect summary() == "focus: hung, hung foreground"
  })
}

test "a lower limit doesn't wait for a save that's under way" {
  with_daemon(_ => {
    play(["launch game", "launch menu"])
    expect run_command("limit 1") == refusal("too few apps are safe to evict for a limit of 1")
    expect run_command("limit").stdout == "limit: none\n"
    wait(1s)
    expect summary() == "focus: menu, game frozen/saved, menu foreground"
    play(["limit 1"])
    expect story().ends_with("game frozen/saved -> closed evicted to lower the limit to 1")
  })
}

test "a limit has to be a whole number that's at least 1, or none" {
  value = each("0", "1.5", "many", "-1", "None", "1 2", "99999999999999999999")
  with_daemon("--max-apps 3", _ => {
    expect run_command("limit {value}").exit_code == 2
    expect exchange("limit {value}\n").starts_with("error: ")
    expect run_command("limit").stdout == "limit: 3\n"
  })
}

test "while the daemon is stopping, the limit can be read but not set" {
  value = each("3", "none")
  with_daemon(daemon => {
    play(["launch hung"])
    daemon.signal(:term)
    wait(1s)
    expect run_command("limit {value}") == refusal("the daemon is stopping")
    expect run_command("limit") == CommandResult { stdout: "limit: none\n" }
  })
}

test "an app's errors reach the log, up to its last words before it's ended" {
  ending = each("close talker", "launch menu", "home")
  with_daemon("--max-apps 1", daemon => {
    Exec.register("apps/talker", Script {
      steps: [
        :stderr("hello\n"),
        :read_until("save 1 "),
        :stdout("saved 1\n"),
        :stderr("goodbye"),
        :read_to_end,
      ],
    })

    play(["launch talker"])
    wait(100ms)
    expect daemon.stderr() == "hello\n"
    play([ending])
    daemon.signal(:term)
    expect daemon.wait_for_exit(1s) == 0 and daemon.stderr() == "hello\ngoodbye"
  })
}

test "the command line waits for a launch's own load, and for another that's ahead of it" {
  (command, held_up_for, exit_code) = each(
    ("launch game", 60s, 0),
    ("overlay game", 60s, 0),
    ("launch game", 70s, 3),
    ("status", 29.9s, 0),
    ("status", 31s, 3),
  )

  with_daemon(daemon => {
    daemon.signal(:stop)
    client = start_command(command)
    wait(held_up_for)
    daemon.signal(:cont)
    expect client.wait_for_exit(1s) == exit_code
  })
}
