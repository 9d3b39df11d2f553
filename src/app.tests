import ./samples { policy }

// An app that left the screen at 10s, and so has until 12s to answer save 1.
fn departing() -> App {
  var app = App {}
  app.handle(:show(:foreground), 0s, policy)
  app.handle(:leave, 10s, policy)
  app
}

fn App.after(take self, event: Event, now: Duration) -> App {
  @handle(event, now, policy)
  self
}

expect departing().state == :saving(Save { ticket: 1, deadline: 12s })
expect departing().due(policy) == 12s

test "an app that answers in time is frozen as saved" {
  expect departing().after(:acknowledged(1), each(10s, 12s - 1us)).state
    is :frozen(Rest { outcome: :saved, .. })
}

test "an app that doesn't answer is frozen at its deadline, and a later answer changes nothing" {
  expect departing().after(:tick, 12s - 1us).state is :saving(_)
  missed = departing().after(:tick, 12s)
  expect missed.state is :frozen(Rest { outcome: :unsaved, .. })
  expect missed.after(:acknowledged(1), 13s).state is :frozen(Rest { outcome: :unsaved, .. })
}

test "an answer that comes after the deadline is late, even if it beats the timer" {
  now = each(12s, 1h)
  expect departing().after(:acknowledged(1), now).after(:tick, now).state
    is :frozen(Rest { outcome: :unsaved, .. })
}

test "neither the answer nor the deadline freezes an app that has returned" {
  returned = departing().after(:show(:foreground), 11s)
  expect returned.after(:acknowledged(1), 11.5s).after(:tick, 12s).state == :shown(:foreground)
}

test "the answer to an earlier save, or to one that was never asked for, doesn't count" {
  again = departing().after(:show(:foreground), 10.5s).after(:leave, 11s)
  expect again.after(:acknowledged(each(-1, 0, 1, 3)), 11.5s).state is :saving(_)
  expect again.after(:acknowledged(2), 12.5s).state is :frozen(Rest { outcome: :saved, .. })
}

test "leaving twice doesn't extend the deadline" {
  expect departing().after(:leave, 11s).state == departing().state
}

test "reporting work, or none, takes nothing from the time to save" {
  reported = departing().after(:declared(each(none, some(Work.music), some(Work.download))), 11s)
  expect reported.state == departing().state
  expect reported.after(:acknowledged(1), 12s - 1us).state is :frozen(Rest { outcome: :saved, .. })
}

// An app that saved at 10s, and so may have a turn from 13s.
fn resting(work: Work?) -> App {
  departing().after(:declared(work), 10s).after(:acknowledged(1), 10s)
}

test "a rest earns one turn, which is no longer for a longer wait" {
  (work, length) = each((Work.music, 1s), (Work.download, 500ms))
  expect resting(work).after(:tick, 13s - 1us).state is :frozen(_)

  now = each(13s, 1000h)
  working = resting(work).after(:tick, now)
  expect working.state == :background(Turn { outcome: :saved, work, ends: now + length })
  expect working.after(:tick, now + length).due(policy) == now + length + 3s
}

test "an app with no work gets no turn" {
  expect resting(none).due(policy) is none and resting(none).after(:tick, 1h).state is :frozen(_)
}

test "what's left of a turn is lost, and changing work doesn't earn another" {
  working = resting(:download).after(:tick, 13s)
  expect working.after(:declared(:download), 13.4s).state == working.state

  ended =
    working.after(:declared(each(none, some(Work.music))), 13.1s).after(:declared(:music), 13.1s)
  expect ended.after(:tick, 16s).state is :frozen(_)
  expect ended.after(:tick, 16.1s).due(policy) == 17.1s
}

test "a visit to the screen starts the rest again" {
  back = resting(:music).after(:show(:foreground), 12s).after(:leave, 12s)
  expect back.after(:acknowledged(2), 12s).due(policy) == 15s
}

test "the end of a turn doesn't freeze an app that has returned" {
  returned = resting(:music).after(:tick, 13s).after(:show(:foreground), 13.5s)
  expect returned.after(:declared(none), 13.6s).after(:tick, 14s).state == :shown(:foreground)
}

test "an answer during a turn doesn't make up for a missed save" {
  working = departing().after(:declared(:music), 10s).after(:tick, 12s).after(:tick, 15s)
  expect working.after(:acknowledged(1), 15s).after(:tick, 16s).state
    == :frozen(Rest { outcome: :unsaved, since: 16s })
}
