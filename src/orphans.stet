// The processes that ended apps leave behind. The library only tracks a killed app's processes for
// a second. The daemon adopts any that take longer to die, so that it can tell when they're gone.
import exec

pub type Orphans {
  known: Set<Int>,  // all that the daemon had at the last look
  by_app: Map<Text, Set<Int>> = Map(),
}

// The daemon may have been started with children, and those are no app's.
pub fn Orphans.new() -> Orphans {
  _ = Exec.adopt_orphans()  // An app can't be started either, where this is unsupported.
  Orphans { known: list_and_reap() else Set() }
}

// The library has stopped tracking this app, so it may have orphans until a look finds none.
pub fn Orphans.watch(edit self, name: Text) { _ = @by_app.get_or_insert(name, Set()) }

pub fn Orphans.forget(edit self, name: Text) { _ = @by_app.swap_remove(name) }

pub fn Orphans.may_be_left_by(self, name: Text) -> Bool { @by_app.has(name) }

// Nothing says whose a new orphan is, so it counts for every app that's watched. That has to
// include those whose ends are yet to be reported, which `untracked_apps` is asked for after the
// look.
pub fn Orphans.look(edit self, untracked_apps: fn() -> List<Text>) {
  present = list_and_reap() else return
  new = present.difference(@known)
  if not new.is_empty() {
    for name in untracked_apps() { @watch(name) }
  }

  for _, edit pids in @by_app { pids = pids.intersection(present).union(new) }
  @by_app.retain((_, pids) => not pids.is_empty())
  @known = present
}

// Returns none if the system won't say. One that has just died is listed a last time, since its own
// children may only show up at the next look.
fn list_and_reap() -> Set<Int>? {
  :ok(running) = Exec.adopted() else return none
  :ok(dead) = Exec.unreaped() else return none
  for pid in dead {
    if Exec.take_adopted(pid) is :ok(child) { _ = Exec.wait(child) }
  }

  Set.of(running + dead)
}
