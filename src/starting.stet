// How the daemon makes room for an app and starts it, while the other apps carry on.
part of daemon

fn Daemon.start_waiting_app(edit self) {
  claim if (old self).is_caught_up() { @is_caught_up() }

  // Nothing is evicted or started for a wait that's over.
  claim before Daemon.make_room(_, given) { given == old @switcher.waiting?.name }
  claim before Daemon.start(_, given) { given == old @switcher.waiting?.name }

  claim before Switcher.finish_wait(_, now) {
    Daemon.start returned _
      and after Daemon.start returned _ { Daemon.now called }
      and last Daemon.now returned now
  }

  claim before Switcher.fail_wait(_, _, now) {
    Daemon.start failed _ and last Daemon.now returned now
  }

  name = @switcher.ready_to_start() else return
  @make_room(name)
  @start(name) catch failure {
    @switcher.fail_wait(failure.reason, @now())
    @carry_out()
    return
  }

  now = @check_time()
  @switcher.finish_wait(now)
  @carry_out()
}

// Like a load, this takes as long as the disk does, and the other apps carry on.
fn Daemon.check_program(edit self, name: Text) {
  folder = copy @apps_folder
  (_, problem) = tasks.race(() => @tend_apps(), () => loader.why_not_executable(folder, name))
  @handle_reports()
  if problem is some(failure) { fail failure }
}

fn Daemon.make_room(edit self, newcomer: Text) {
  claim before Switcher.make_room(_, given, now) { given == newcomer and is_the_time(now) }

  now = @check_time()
  @switcher.make_room(newcomer, now)
  @carry_out()
}

// However long the program takes to load, the other apps carry on. Only other commands wait.
fn Daemon.start(edit self, name: Text) {
  // An answer that came meanwhile gets to the rules before the move does.
  claim after Processes.wait returned _ { Daemon.handle_reports called }
  claim @is_caught_up()
  claim keeps_the_room(old @switcher, @switcher)

  // It only loads once the apps that were ended to make way for it are really gone.
  claim before loader.load(_, loaded, _) {
    last Processes.can_add(_, asked, limit) returned true
      and asked == loaded
      and limit == old @switcher.roster.policy.max_apps
      and has_added_no_app()
  }

  deadline = Clock.monotonic() + loader.max_load_time
  limit = @switcher.roster.policy.max_apps
  @handle_reports()
  @wait_for_processes(running => running.can_add(name, limit))

  folder = copy @apps_folder
  time_left = deadline - Clock.monotonic()
  (_, loaded) = tasks.race(() => @tend_apps(), () => loader.load(folder, name, time_left))
  @handle_reports()
  started = take loaded else {
    @processes.add_stuck_load(name)
    fail CannotStart { reason: "it didn't load in time" }
  }

  @processes.add(name, started)
}

// Tends the apps until enough of the ended ones' processes have gone.
fn Daemon.wait_for_processes(edit self, are_few_enough: fn(Processes) -> Bool) {
  proved require @is_caught_up()

  while not are_few_enough(@processes) {
    invariant keeps_the_room(old @switcher, @switcher)

    @wait(:apps_only)
    @handle_reports()
  }
}

// Runs until it's canceled, and leaves the reports that its last wait found for the caller.
fn Daemon.tend_apps(edit self) {
  while not tasks.is_canceled() {
    invariant keeps_the_room(old @switcher, @switcher)

    @handle_reports()
    @wait(:apps_only)
  }
}
