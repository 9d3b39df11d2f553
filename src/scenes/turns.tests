// Background turns, and when each signal is sent.
import exec { Script }
import sim
import server/scenarios { wait }
import ./helpers { exchange, greedy, play, story, watch_signals, with_daemon, worker }

with scenarios

test "a download gets turns until the player cuts one short" {
  with_daemon(_ => {
    Exec.register("apps/store", worker("download"))
    play(["launch store", "home"])
    wait(6.75s)
    expect exchange("status\n").ends_with("  download\nok\n")
    play(["launch store"])
    wait(10s)
    expect Exec.signals == [:stop, :cont, :stop, :cont]
    expect story() == """
      store closed -> foreground launch store
      store foreground -> saving home, so save 1 is due in 2s
      store saving -> frozen/saved answered save 1 in time
      store frozen/saved -> background/saved earned a download turn of 500ms
      store background/saved -> frozen/saved its download turn is over
      store frozen/saved -> background/saved earned a download turn of 500ms
      store background/saved -> foreground launch store, which cut its download turn short
      """
  })
}

test "signals come at the times that the options give, or else at the default ones" {
  chosen = "--save-time 700ms --music-turn 300ms --download-turn 200ms --rest 1100ms"
  (options, work, save_time, turn, rest) = each(
    ("", "music", 2000, 1000, 3000),
    ("", "download", 2000, 500, 3000),
    (chosen, "music", 700, 300, 1100),
    (chosen, "download", 700, 200, 1100),
  )

  sim.set_max_delay(0ms)
  with_daemon(options, _ => {
    Exec.register("apps/greedy", greedy(work))
    play(["launch greedy", "home"])
    wait(1ms)
    expect watch_signals(Duration.from_ms(save_time + 2 * (rest + turn)))
      == [(save_time, :stop), (rest, :cont), (turn, :stop), (rest, :cont), (turn, :stop)]
    expect Exec.stdin_of(0) == "focus\nsave 1 {save_time}\n" + "turn {work} {turn}\n".repeat(2)
  })
}

test "a daemon that was held up for an hour owes an app one turn, and not an hour's worth" {
  sim.set_max_delay(0ms)
  with_daemon(daemon => {
    Exec.register("apps/greedy", greedy("music"))
    play(["launch greedy", "home"])
    wait(2.5s)
    daemon.signal(:stop)
    wait(1h)
    Exec.signals.clear()
    daemon.signal(:cont)
    wait(1ms)
    expect watch_signals(5s) == [(10, :cont), (990, :stop), (3000, :cont), (1000, :stop)]
  })
}

test "an app that gives up its work is stopped at once, and gets no more turns" {
  with_daemon(_ => {
    Exec.register("apps/store", Script {
      steps: [
        :stdout("work download\n"),
        :read_until("turn "),
        :stdout("work none\n"),
        :read_to_end,
      ],
    })

    play(["launch store", "home"])
    wait(5.25s)
    expect Exec.signals == [:stop, :cont, :stop]
    wait(1m)
    expect story().ends_with(
      "store background/unsaved -> frozen/unsaved its work ended, which cut its download turn short"
    )
  })
}
