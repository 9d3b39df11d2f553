// The command line. The tests of what the daemon does are in scenes/.
import server/scenarios { CommandResult, run_command, start_command, wait }
import ./scenes/helpers { exchange, play, with_daemon }

with scenarios

test "the command line sends each command, and reports how it went" {
  with_daemon(_ => {
    for command in ["launch game", "overlay menu", "dismiss", "home"] {
      expect run_command(command) == CommandResult {}
    }

    expect run_command("status").stdout.starts_with("focus: (home screen)\n")
    expect run_command("timeline").stdout.contains("menu        overlay -> saving")
    expect run_command("dismiss")
      == CommandResult { exit_code: 1, stderr: "switcher: no overlay is open\n" }
    expect run_command("launch 'game\nhome'").exit_code == 1
    expect run_command("serve --apps apps --save-time 0s").exit_code == 2
    expect run_command("--socket other.sock status").exit_code == 3
  })
}

test "the command line waits for a launch's own load, and for another that's ahead of it" {
  (command, held_up_for, exit_code) = each(
    ("launch game", 60s, 0),
    ("overlay game", 60s, 0),
    ("launch game", 70s, 3),
    ("status", 29.9s, 0),
    ("status", 31s, 3),
  )

  with_daemon(daemon => {
    daemon.signal(:stop)
    client = start_command(command)
    wait(held_up_for)
    daemon.signal(:cont)
    expect client.wait_for_exit(1s) == exit_code
  })
}

test "a limit has to be a whole number that's at least 1, or none" {
  value = each("0", "1.5", "many", "-1", "None", "1 2", "99999999999999999999")
  with_daemon("--max-apps 3", _ => {
    expect run_command("limit {value}").exit_code == 2
    expect exchange("limit {value}\n").starts_with("error: ")
    expect run_command("limit").stdout == "limit: 3\n"
  })
}

test "--max-apps has to be a whole number that's at least 1" {
  value = each("0", "-1", "1.5", "many")
  with_daemon(_ => {
    expect run_command("serve --apps apps --max-apps {value}").exit_code == 2
  })
}

test "a second daemon leaves the first one's socket alone" {
  with_daemon(_ => {
    expect run_command("serve --apps apps").exit_code == 1
    play(["launch game"])
  })
}
