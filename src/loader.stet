// Finds and starts an app's program, and gives up on one that takes too long to load.
import exec
import io
import tasks

// `exec.start` times out by itself after 30s, but can't stop a load that's stuck. So `load` has to
// give up just before then, and kill it.
pub const max_load_time = 29.5s

pub data CannotStart { reason: Text }

fn command_for(folder: Path, name: Str) -> Command {
  // As a Path, the name can only choose among the programs in the folder.
  program: Path = "{folder}/{name}"
  exec.any_program(exec.path_argument(program))
}

// Returns none if the name is an executable file in the folder. It starts nothing.
pub fn why_not_executable(folder: Path, name: Str) -> CannotStart? {
  exec.check_exists(command_for(folder, name)) catch e { return CannotStart { reason: "{e}" } }
  none
}

// Starts an app's program, which takes as long as its disk does. Returns none if the time runs out,
// and the load is given up.
pub fn load(folder: Path, name: Str, time_left: Duration = max_load_time) -> exec.StartResult? {
  // An app shares no stream with the daemon, so whoever reads those can't block it or kill it.
  claim before exec.start(_, given) {
    given.input is :pipe and given.output is :pipe and given.error is :pipe
  }

  options = exec.Start {
    input: :pipe,
    output: :pipe,
    error: :pipe,
    // A tree is killed as a whole, even if the daemon is, so nothing is left frozen forever.
    group: :tree(0s),
  }

  // Canceling a start only asks the process that loads the app to stop, which it can't while it's
  // stuck. The library would then keep blocking to wait for it, and the app could yet run.
  earlier = own_children()
  (started, is_given_up) = tasks.race(
    () => exec.start(command_for(folder, name), options),
    () => {
      if tasks.sleep(time_left) is not :woke { return false }
      if earlier is some(pids) { kill_new_child(pids) }
      true
    },
  )

  if is_given_up { none } else { started }
}

// Returns none if the system won't say. An app's process isn't among them, but its parent is.
fn own_children() -> Set<Int>? {
  listing = io.read_text("/proc/thread-self/children") catch _ { return none }
  Set.of(listing.words().filter_map(word => word.to_int()))
}

// A stuck load has no handle yet, so it's found as the child that wasn't there before it began.
fn kill_new_child(earlier: Set<Int>) {
  :ok(adopted) = Exec.adopted() else return
  for pid in own_children() else Set() {
    if not earlier.has(pid) and not adopted.has(pid) { _ = ProcessControl.signal(pid, :kill) }
  }
}
