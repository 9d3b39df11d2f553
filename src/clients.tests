import server/scenarios
import ./scenes/helpers { exchange }

with scenarios

// The client leaves its side open, as the command line does.
fn go_home_after(delay: Duration) -> Text {
  exchange("home\n", delay, stops_sending: false) catch e { "no reply: {e}" }
}

// Takes this long over each command, as the daemon does over a load.
fn Clients.serve_slowly(edit self, time: Duration) {
  while not tasks.is_canceled() {
    @wait()
    (client, _) = @next_request() else continue
    tasks.limit_waits(time, () => @send_replies())
    @answer(client, "")
  }
}

test "every command gets its reply, however long it and those before it take" (seconds: u8) {
  scenarios.run(() => 0, autostart: false, () => {
    var clients = Clients.listen("switcher.sock") catch _ { panic("it can't listen") }
    (_, replies) = tasks.race(
      () => clients.serve_slowly(Duration.from_seconds(seconds)),
      () => tasks.map([1s, 1s, 20s], delay => go_home_after(delay)),
    )

    expect replies == ["ok\n", "ok\n", "ok\n"]
  })
}

test "a client that sends no command is still dropped" {
  scenarios.run(() => 0, autostart: false, () => {
    var clients = Clients.listen("switcher.sock") catch _ { panic("it can't listen") }
    (_, reply) = tasks.race(() => clients.serve_slowly(0s), () => go_home_after(31s))
    expect reply != "ok\n"
  })
}
