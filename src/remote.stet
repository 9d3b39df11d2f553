// The client's side of the socket.
import error
import net
import tasks
import ./loader
import ./requests { Refused }

pub const usual_reply_time = 30s

// A launch may wait its turn as long as any command, and then has its own load to wait for.
pub const launch_reply_time = usual_reply_time + loader.max_load_time + 5s

// Sends one command, and returns the lines of its reply that come before "ok".
pub fn send(socket: Path, command: Str, reply_time: Duration) -> Text {
  // The daemon would carry out just the first line.
  if command.has('\n') { fail Refused { reason: "a command has to be one line" } }

  var reply = List<u8>()
  tasks.limit_waits(reply_time, () => {
    connection = net.connect_at(socket)
    connection.add("{command}\n")
    while connection.next() is some(bytes) { reply.append(bytes) }
  })

  body_of(reply.utf8_lossy())
}

fn body_of(reply: Str) -> Text {
  if reply.strip_prefix(requests.error_prefix) is some(reason) {
    fail Refused { reason: reason.trim() }
  }

  if reply.strip_suffix("{requests.success}\n") is some(body)
      and (body == "" or body.ends_with("\n")) {
    return body
  }

  fail error.other("its reply was cut short")
}
