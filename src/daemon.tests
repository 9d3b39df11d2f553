// These tests take the event loop's steps by hand, to hold it up at an awkward moment.
import exec { Script, ScriptStep }
import sim
import server/scenarios { wait }
import ./samples { policy }

with scenarios

// The game has just left the screen, and answers after this long.
fn with_departed_game(delay: Duration, scene: fn(edit Daemon)) {
  with_departed_script([:sleep(delay), :stdout("saved 1\n"), :read_to_end], scene)
}

// The game has just left the screen, and takes these steps once it's told to save.
fn with_departed_script(steps: List<ScriptStep>, scene: fn(edit Daemon)) {
  sim.set_max_delay(0ms)
  scenarios.run(() => 0, autostart: false, () => {
    Exec.register("apps/game", Script { steps: [ScriptStep.read_until("save 1 ")] + steps })

    {
      var daemon = Daemon.new("switcher.sock", "apps", policy)
      daemon.start_and_switch(:launch("game"))
      daemon.start_and_switch(:home)
      tasks.limit_waits(1ms, () => daemon.wait(:apps_and_commands))  // This sends the notices.
      scene(edit daemon)
    } catch _ {
      panic("the game didn't start")
    }
  })
}

fn Daemon.resume_after(edit self, held_up_for: Duration) {
  wait(held_up_for)
  @processes.wait()
  @handle_reports()
}

test "an answer counts from when a held-up daemon reads it, even if it beats the timer" {
  (held_up_for, label) = each((1998ms, "frozen/saved"), (1999ms, "frozen/unsaved"))
  with_departed_game(1s, (edit daemon) => {
    daemon.resume_after(held_up_for)
    expect timeline.label(daemon.switcher.roster.state_of("game")) == label
    expect Exec.signals == [:stop]
  })
}

test "a deadline that passes while another app is starting was missed, and not cut short" {
  with_departed_game(1h, (edit daemon) => {
    Exec.register("apps/menu", Script { steps: [:read_to_end] })
    wait(1998ms)
    expect daemon.switcher.next_due() == daemon.now() + 1ms

    sim.set_max_delay(10ms)  // Starting a program now takes a few milliseconds.
    daemon.start_and_switch(:launch("menu")) catch _ { panic("the menu didn't start") }
    expect daemon.timeline.text().lines()[2].ends_with("missed the deadline for save 1")
    expect Exec.signals == [:stop]
  })
}

test "a deadline that has passed when its app is brought back was missed, and not cut short" {
  (held_up_for, was_missed) = each((1998ms, false), (1999ms, true))
  with_departed_game(1h, (edit daemon) => {
    wait(held_up_for)
    daemon.start_and_switch(:launch("game")) catch _ { panic("it was refused") }
    expect daemon.timeline.text().contains("missed the deadline for save 1") == was_missed
    expect daemon.timeline.text().contains("cut save 1 short") == not was_missed
    expect daemon.switcher.focus() == "game"
    expect Exec.signals == if was_missed { [:stop, :cont] } else { [] }
  })
}

test "a deadline that has passed when its app exits was missed, and not cut short" {
  (held_up_for, was_missed) = each((1998ms, false), (1999ms, true), (1h, true))
  with_departed_script([:sleep(held_up_for)], (edit daemon) => {
    daemon.resume_after(held_up_for)
    expect daemon.switcher.roster.state_of("game") is :closed
    expect daemon.timeline.text().contains("missed the deadline for save 1") == was_missed
    expect daemon.timeline.text().contains("cut save 1 short") == not was_missed
  })
}

test "a turn that has run out when its app gives up its work wasn't cut short" {
  steps: List<ScriptStep> = [
    :stdout("work music\n"),
    :sleep(1h),
    :stdout("work none\n"),
    :read_to_end,
  ]
  with_departed_script(steps, (edit daemon) => {
    tasks.limit_waits(5.5s, () => daemon.tend_apps())
    expect daemon.switcher.roster.state_of("game") is :background(_)
    daemon.resume_after(1h)
    expect daemon.timeline.text().ends_with("its music turn is over\n")
    expect daemon.switcher.next_due() is none
  })
}
