// These tests take the event loop's steps by hand, to hold it up at an awkward moment.
import exec { Script }
import sim
import server/scenarios { wait }
import ./samples { policy }

with scenarios

// The game has just left the screen, and answers after this long.
fn with_departed_game(delay: Duration, scene: fn(edit Daemon)) {
  sim.set_max_delay(0ms)
  scenarios.run(() => 0, autostart: false, () => {
    Exec.register("apps/game", Script {
      steps: [:read_until("save 1 "), :sleep(delay), :stdout("saved 1\n"), :read_to_end],
    })

    {
      var daemon = Daemon.new("switcher.sock", "apps", policy)
      daemon.play(:launch("game"))
      daemon.play(:home)
      tasks.limit_waits(1ms, () => daemon.wait())  // This sends the notices.
      scene(edit daemon)
    } catch _ {
      panic("the game didn't start")
    }
  })
}

test "an answer counts from when a held-up daemon reads it, even if it beats the timer" {
  (held_up_for, label) = each((1998ms, "frozen/saved"), (1999ms, "frozen/unsaved"))
  with_departed_game(1s, (edit daemon) => {
    wait(held_up_for)
    daemon.processes.wait()
    daemon.handle_reports()
    expect timeline.label(daemon.switcher.roster.state_of("game")) == label
    expect Exec.signals == [:stop]
  })
}
