// The command line.
import cli
import error
import io
import sockets
import system
import ./app { AppLimit, Policy }
import ./daemon
import ./log
import ./remote
import ./requests { NewLimit, Refused }
import ./switcher { Switcher }

// Moves a console's apps between the foreground, the background and being frozen.
data Options {
  socket: cli.File?,  // the daemon's socket, if it isn't ./switcher.sock
  action: Action,
}

Options is cli.Cli { socket as "--socket PATH", action as "COMMAND" }

type Action =
  | serve(Serve)         // run the daemon
  | launch(app: Text)    // bring an app to the foreground, starting it if necessary
  | overlay(app: Text)   // open an app over whatever is on the screen
  | dismiss              // send the overlay away
  | home                 // go to the home screen
  | close(app: Text)     // end an app once it has saved
  | kill(app: Text)      // end an app at once, whether or not it has saved
  | input(button: Text)  // send a button press to the app that has the focus
  | limit(n: NewLimit?)  // show how many apps may be open, or set that to N or none
  | status               // show each app's state
  | timeline             // show each transition so far

data Serve {
  apps: cli.File,               // the folder that has a program for each app
  save_time: Time = 2s,         // how long a departing app has to save
  music_turn: Time = 1s,        // how long a background turn for music lasts
  download_turn: Time = 500ms,  // how long a background turn for a download lasts
  rest: Time = 3s,              // how long an app stays frozen to earn a turn
  max_apps: AppLimit?,          // how many apps may be open at once, if there's a limit
}

Serve is cli.Cli {
  apps as "--apps FOLDER"
  save_time as "--save-time TIME"
  music_turn as "--music-turn TIME"
  download_turn as "--download-turn TIME"
  rest as "--rest TIME"
  max_apps as "--max-apps N"
}

// Apps are told times in whole milliseconds.
type Time = Duration where it >= 1ms, "has to be at least 1ms"

// The rules start with the times and the limit that the command line gave.
claim before Switcher.new(policy) {
  any cli.read<Options>(_, _, _, _, _) returned options {
    options.action is :serve(given)
      and policy.save_time == given.save_time
      and policy.music_turn == given.music_turn
      and policy.download_turn == given.download_turn
      and policy.rest == given.rest
      and policy.max_apps == given.max_apps
  }
}

fn serve(socket: Path, options: Serve) -> u8 {
  policy = Policy {
    save_time: options.save_time,
    music_turn: options.music_turn,
    download_turn: options.download_turn,
    rest: options.rest,
    max_apps: options.max_apps,
  }

  sockets.receive_signals([:term, :int, :hup], signals => {
    log.write_during(() => daemon.serve(socket, options.apps.path(), policy, signals))
  }) catch e {
    return io.report(1, "switcher: {e}")
  }

  0
}

fn send(socket: Path, command: Str, reply_time: Duration = remote.usual_reply_time) -> u8 {
  reply = remote.send(socket, command, reply_time) catch e {
    return match e {
      Refused(refused) => io.report(1, "switcher: {system.unquoted_line(refused.reason)}")
      error.Error(cause) => io.report(3, "switcher: no answer from the daemon: {cause}")
    }
  }

  io.write_stdout(reply) catch e { return io.report(3, "switcher: the reply was lost: {e}") }
  0
}

pub fn main() -> u8 {
  options = cli.read<Options>("switcher") catch e { return cli.report(e) }
  socket: Path = options.socket?.path() else "switcher.sock"
  match options.action {
    :serve(settings) => serve(socket, settings)
    :launch(name) => send(socket, "launch {name}", remote.launch_reply_time)
    :overlay(name) => send(socket, "overlay {name}", remote.launch_reply_time)
    :dismiss => send(socket, "dismiss")
    :home => send(socket, "home")
    :close(name) => send(socket, "close {name}")
    :kill(name) => send(socket, "kill {name}")
    :input(button) => send(socket, "input {button}")
    :limit(some(value)) => send(socket, "limit {value}")
    :limit(none) => send(socket, "limit")
    :status => send(socket, "status")
    :timeline => send(socket, "timeline")
  }
}
