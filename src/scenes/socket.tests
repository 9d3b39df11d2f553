// Commands that are malformed, come from another user or arrive together.
import net
import sim
import sockets
import tasks
import server/scenarios { wait }
import ./helpers { exchange, play, saver, story, summary, with_daemon }

with scenarios

test "a command that's refused changes nothing" {
  with_daemon(_ => {
    play(["launch game"])
    for sent in [
      "launch absent\n",
      "overlay game\n",
      "dismiss\n",
      "close menu\n",
      "kill menu\n",
      "dance\n",
      "home",
      "x".repeat(5000),
    ] {
      expect exchange(sent).starts_with("error: ")
    }

    expect story() == "game closed -> foreground launch game"
  })
}

test "a command may end in CR LF, and a connection only carries one" {
  with_daemon(_ => {
    expect exchange("launch game\r\n") == "ok\n"
    expect exchange("home\nlaunch menu\n") == "ok\n"
    wait(1s)
    expect summary() == "focus: (home screen), game frozen/saved"
  })
}

test "another user's commands are refused" {
  with_daemon(_ => {
    stranger = sockets.Credentials { process: 99, user: 1234, group: 1234 }
    Sockets.peer_credentials.answer_next(:known(stranger))
    expect exchange("launch game\n") == "error: only the daemon's own user may send commands\n"
    expect Exec.calls.is_empty()
  })
}

test "commands that arrive together are carried out one at a time" {
  with_daemon(_ => {
    commands: List<Text> = ["launch game\n", "launch slow\n", "launch game\n", "overlay menu\n"]
    replies = simulate(only: [], () => tasks.map(commands, command => exchange(command)))
    expect replies.all(reply => reply == "ok\n") and Exec.calls.size == 3

    var holders = 0
    for line in story().lines() {
      [_, from, "->", to, ..] = line.words().list() else panic("not a transition: {line}")
      if from is "foreground" | "overlay" { holders -= 1 }
      if to is "foreground" | "overlay" { holders += 1 }
      expect holders <= 1
    }

    expect holders == 1
  })
}

test "a departing app is told to save, and heard, in the middle of a burst of commands" {
  sim.set_max_delay(0ms)
  with_daemon(daemon => {
    Exec.register("apps/quick", saver([0s]))
    play(["launch quick"])
    {
      connections = List.filled_by(10, _ => net.connect_at("switcher.sock"))
      wait(1s)
      daemon.signal(:stop)
      for at, connection in connections {
        connection.add(if at == 0 { "home\n" } else { "status\n" })
      }

      daemon.signal(:cont)
      expect connections[9].next() is some(reply) and reply.contains("frozen/saved")
    } catch e {
      panic("no reply: {e}")
    }
  })
}
