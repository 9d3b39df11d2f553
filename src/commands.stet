// How the daemon carries out each of its clients' commands.
part of daemon

spec fn was_requested(request: Request) -> Bool {
  last Clients.next_request returned found and found is some((_, latest)) and latest == request
}

spec fn was_asked_to_show(name: Text) -> Bool {
  was_requested(:play(:launch(name))) or was_requested(:play(:overlay(name)))
}

// Each round serves one command, so that a burst of them doesn't hold up the apps.
fn Daemon.handle_request(edit self) {
  claim if (old self).is_caught_up() { @is_caught_up() }
  claim Daemon.respond.calls.size <= 1

  // It only does what the command says.
  claim before Daemon.switch(_, move) { was_requested(:play(move)) }
  claim before Daemon.close(_, name) { was_requested(:close(name)) }
  claim before Daemon.kill(_, name) { was_requested(:kill(name)) }
  claim before Daemon.set_limit(_, limit) { was_requested(:set_limit(limit)) }
  claim before Daemon.make_room(_, name) { was_asked_to_show(name) }
  claim before Daemon.start(_, name) { was_asked_to_show(name) }

  (client, request) = @clients.next_request() else return
  lines = @respond(request) catch e {
    @clients.refuse(client, match e {
      Refused(refused) => refused.reason
      Refusal(refusal) => refusal.message()
      CannotStart(failure) => "can't start the app: {failure.reason}"
    })

    return
  }

  @clients.answer(client, lines)
}

fn Daemon.respond(edit self, request: Request) -> Text {
  match request {
    :play(move) => @start_and_switch(move)
    :close(name) => @close(name)
    :kill(name) => @kill(name)
    :input(button) => @send_input(button)
    :set_limit(limit) => @set_limit(limit)
    :show_limit => return "limit: {limit_text(@switcher.roster.policy.max_apps)}\n"
    :status => return status.text(@switcher, @processes)
    :timeline => return @timeline.text()
  }

  ""
}

fn Daemon.refuse_if_stopping(self) {
  if @is_stopping() { fail Refused { reason: "the daemon is stopping" } }
}

// Returns the time for a command. A deadline may have passed since the time was last checked.
fn Daemon.check_time(edit self) -> Duration {
  claim before Switcher.tick(_, now) { is_the_time(now) }

  now = @now()
  @switcher.tick(now)
  @carry_out()
  now
}

// Carries out a player's move. If that names a closed app, its process starts before the `switch`,
// so that the screen doesn't change if it can't. An app that gets no room is left to wait for some.
fn Daemon.start_and_switch(edit self, move: Move) {
  @refuse_if_stopping()
  if @switcher.roster.newcomer(move) is some(name) {
    if not @switcher.roster.has_room() {
      @check_program(name)
      @make_room(name)
    }

    if @switcher.roster.has_room() { @start(name) }
  }

  @switch(move)
}

// Only changes the screen. It neither starts an app nor evicts one.
fn Daemon.switch(edit self, move: Move) {
  claim before Switcher.play(_, given, now) { given == move and is_the_time(now) }

  now = @check_time()
  @switcher.play(move, now)
  @carry_out()
}

fn Daemon.close(edit self, name: Text) {
  claim before Switcher.close(_, given, now) { given == name and is_the_time(now) }

  @refuse_if_stopping()
  now = @check_time()
  @switcher.close(name, now)
  @carry_out()
}

fn Daemon.kill(edit self, name: Text) {
  claim before Switcher.kill(_, given, now) { given == name and is_the_time(now) }

  @refuse_if_stopping()
  now = @check_time()
  @switcher.kill(name, now)
  @carry_out()
}

fn Daemon.send_input(edit self, button: Str) {
  // A button press only goes to the one app that has the focus.
  claim before Processes.send_input(_, name, _) {
    (old @switcher.roster).state_of(name).has_focus()
  }

  name = @switcher.focus() else fail Refused { reason: "no app has the focus" }
  if not @processes.send_input(name, button) {
    fail Refused { reason: "{name} isn't reading its input" }
  }
}

fn Daemon.set_limit(edit self, limit: AppLimit?) {
  claim before Switcher.set_limit(_, given, now) { given == limit and is_the_time(now) }
  claim if (old self).is_caught_up() { @is_caught_up() }

  // By the reply `ok`, it's the limit and the processes fit. A refusal leaves the old one.
  spec old_limit = old @switcher.roster.policy.max_apps
  claim @switcher.roster.policy.max_apps == if succeeds { limit } else { old_limit }
  claim if succeeds { @processes.fit_within(limit) }

  // The timeline gets a line just if the limit changed.
  claim Timeline.add_limit.calls.size == if succeeds and limit != old_limit { 1 } else { 0 }
  claim before Timeline.add_limit(_, _, from, to) { from == old_limit and to == limit }

  @refuse_if_stopping()
  was = @switcher.roster.policy.max_apps
  now = @check_time()
  @switcher.set_limit(limit, now)
  if limit != was { @timeline.add_limit(now, was, limit) }
  @carry_out()

  // The limit holds from the reply onward, so apps that were ended have to be gone by then.
  @wait_for_processes(running => running.fit_within(limit))
}
