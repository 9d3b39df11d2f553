// The tests in this folder run the real main with scripted apps, a simulated socket and simulated
// time. These are the helpers that they share.
import exec { Script, ScriptStep }
import net
import unix
import server/scenarios { CommandResult, HostProcess, start_command, wait }
import ../main

with scenarios

// An app that takes this long over each of its first saves.
pub fn saver(delays: [Duration]) -> Script {
  var steps = List<ScriptStep>()
  for at, delay in delays {
    steps += [:read_until("save {at + 1} "), :sleep(delay), :stdout("saved {at + 1}\n")]
  }

  Script { steps: steps + [:read_to_end] }
}

// An app that asks for turns, and saves at once.
pub fn worker(work: Str) -> Script {
  Script { steps: [ScriptStep.stdout("work {work}\n")] + saver([0s]).steps }
}

// An app that asks for turns, and never saves.
pub fn greedy(work: Str) -> Script { Script { steps: [:stdout("work {work}\n"), :read_to_end] } }

pub fn with_daemon(options: Str = "", scene: fn(HostProcess)) {
  scenarios.run(main.main, autostart: false, () => {
    Exec.only_scripts = true
    Exec.register("apps/game", saver([500ms, 500ms]))
    Exec.register("apps/menu", saver([10ms]))
    Exec.register("apps/slow", saver([3s]))
    Exec.register("apps/hung", saver([]))
    Exec.register("apps/crash", Script { steps: [:sleep(1s)], code: 3 })
    daemon = start_command("serve --apps apps {options}")
    wait(10ms)
    scene(daemon)
  })
}

// Connects to the socket, sends these bytes after the delay, and returns the whole reply.
pub fn exchange(sent: Str, delay: Duration = 0s, stops_sending: Bool = true) -> Text {
  connection = net.connect_at("switcher.sock")
  if delay > 0s { wait(delay) }
  connection.add(sent)
  if stops_sending { Net.shutdown(connection) }
  var reply = ""
  while connection.next() is some(bytes) { reply.add(bytes.utf8_lossy()) }
  reply
}

pub fn play(commands: [Str]) {
  for command in commands { expect exchange("{command}\n") == "ok\n" }
}

// The timeline, without its times or its padding.
pub fn story() -> Text {
  exchange("timeline\n").lines().map(line => line.words().list()[1..].join(" ")).join("\n").trim()
}

// The status on one line, without its process IDs or its work.
pub fn summary() -> Text {
  lines = copy exchange("status\n").trim_suffix("ok\n")
  lines.lines().map(line => line.cut_text("pid").0.words().list().join(" ")).join(", ")
}

pub fn refusal(reason: Str) -> CommandResult {
  CommandResult { exit_code: 1, stderr: "switcher: {reason}\n" }
}

// Looks every 10ms, and returns each signal that was sent, with the milliseconds since the last.
pub fn watch_signals(time: Duration) -> List<(Int, unix.SignalKind)> {
  var seen = List<(Int, unix.SignalKind)>(), gap = 0
  for _ in 0..time.ms() / 10 {
    wait(10ms)
    gap += 10
    for signal in Exec.signals[seen.size..] { seen.push((replace(edit gap, 0), signal)) }
  }

  seen
}
