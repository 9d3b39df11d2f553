// The processes that ended apps leave behind. The library only tracks a killed app's processes for
// a second. The daemon adopts any that take longer to die, so that it can tell when they're gone.
import exec

pub type Orphans { known: Set<Int> }  // all that the daemon had at the last look

// The orphans that a look found, and those of them that weren't there at the last one.
pub data Sighting { present: Set<Int>, new: Set<Int> }

// The daemon may have been started with children, and those are no app's.
pub fn Orphans.new() -> Orphans {
  _ = Exec.adopt_orphans()  // An app can't be started either, where this is unsupported.
  Orphans { known: list_and_reap() else Set() }
}

// Returns none if the system won't say.
pub fn Orphans.look(edit self) -> Sighting? {
  present = try list_and_reap()
  earlier = replace(edit @known, present)
  Sighting { new: present.difference(earlier), present }
}

// One that has just died is listed a last time, since its own children may only show up at the next
// look.
fn list_and_reap() -> Set<Int>? {
  :ok(running) = Exec.adopted() else return none
  :ok(dead) = Exec.unreaped() else return none
  for pid in dead {
    if Exec.take_adopted(pid) is :ok(child) { _ = Exec.wait(child) }
  }

  Set.of(running + dead)
}
