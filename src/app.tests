const policy = Policy { save_time: 2s }

// An app that left the screen at 10s, and so has until 12s to answer save 1.
fn departing() -> App {
  var app = App {}
  app.handle(:show(:foreground), 0s, policy)
  app.handle(:leave, 10s, policy)
  app
}

fn App.after(take self, event: Event, now: Duration) -> App {
  @handle(event, now, policy)
  self
}

expect departing().state == :saving(Save { ticket: 1, deadline: 12s })
expect departing().state.due() == 12s

test "an app that answers in time is frozen as saved" {
  expect departing().after(:acknowledged(1), each(10s, 12s - 1us)).state is :frozen(:saved)
}

test "an app that doesn't answer is frozen at its deadline, and a later answer changes nothing" {
  expect departing().after(:tick, 12s - 1us).state is :saving(_)
  missed = departing().after(:tick, 12s)
  expect missed.state is :frozen(:unsaved)
  expect missed.after(:acknowledged(1), 13s).state is :frozen(:unsaved)
}

test "an answer that comes after the deadline is late, even if it beats the timer" {
  now = each(12s, 1h)
  expect departing().after(:acknowledged(1), now).after(:tick, now).state is :frozen(:unsaved)
}

test "neither the answer nor the deadline freezes an app that has returned" {
  returned = departing().after(:show(:foreground), 11s)
  expect returned.after(:acknowledged(1), 11.5s).after(:tick, 12s).state == :shown(:foreground)
}

test "the answer to an earlier save, or to one that was never asked for, doesn't count" {
  again = departing().after(:show(:foreground), 10.5s).after(:leave, 11s)
  expect again.after(:acknowledged(each(-1, 0, 1, 3)), 11.5s).state is :saving(_)
  expect again.after(:acknowledged(2), 12.5s).state is :frozen(:saved)
}

test "leaving twice doesn't extend the deadline" {
  expect departing().after(:leave, 11s).state == departing().state
}
