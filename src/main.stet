// The command line.
import cli
import io
import ./app { Policy }
import ./daemon

// Moves a console's apps between the foreground, the background and being frozen.
data Options {
  socket: cli.File?,  // the daemon's socket, if it isn't ./switcher.sock
  action: Action,
}

Options is cli.Cli { socket as "--socket PATH", action as "COMMAND" }

type Action =
  | serve(Serve)  // run the daemon

data Serve {
  apps: cli.File,        // the folder that has a program for each app
  save_time: Time = 2s,  // how long a departing app has to save
}

Serve is cli.Cli { apps as "--apps FOLDER", save_time as "--save-time TIME" }

// Apps are told times in whole milliseconds.
type Time = Duration where it >= 1ms, "has to be at least 1ms"

fn serve(socket: Path, options: Serve) -> u8 {
  policy = Policy { save_time: options.save_time }
  daemon.serve(socket, options.apps.path(), policy) catch e { return io.report(1, "switcher: {e}") }
  0
}

fn main() -> u8 {
  options = cli.read<Options>("switcher") catch e { return cli.report(e) }
  socket: Path = options.socket?.path() else "switcher.sock"
  match options.action {
    :serve(settings) => serve(socket, settings)
  }
}
