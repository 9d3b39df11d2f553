// The control socket. Each connection carries one command and its reply.
import conns
import net
import streams
import tasks
import unix
import ./requests { Refused, Request }

const max_command_bytes = 4096

const limits = conns.Limits {
  max_unsent_bytes: 0,  // One reply of any size is always taken.
  max_connections: 64,
  idle_timeout: 30s,
  write_timeout: 30s,
}

pub type ClientId = Int

pub type Clients {
  listener: net.Conn,
  open: conns.Conns<ClientId> = conns.Conns<ClientId>.new(limits),
  // The clients whose commands haven't all arrived yet.
  unfinished: Map<ClientId, streams.LineReader> = Map(),
  // The commands that arrived while the daemon was busy, oldest first.
  held: Deque<(ClientId, Request)> = Deque.of([]),
  last_id: ClientId = 0,
}

pub fn Clients.listen(socket: Path) -> Clients { Clients { listener: net.listen_at(socket) } }

// Sends replies, and waits for something to read. Canceling it loses nothing.
pub fn Clients.wait(edit self) {
  if @held.is_empty() { @open.wait_and_accept([@listener.id()]) }
}

// Sends replies until it's canceled, for a daemon that's too busy to carry out commands. It takes
// no new connections, but the open ones can still send theirs.
pub fn Clients.send_replies(edit self) {
  while not tasks.is_canceled() {
    @hold_requests()
    @open.wait()
  }
}

// `Conns.wait` returns at once, and sends nothing, while it has an event that hasn't been taken. So
// a command that arrives has to be read, and is kept for `next_request`.
fn Clients.hold_requests(edit self) {
  while @read_request() is some(request) { @held.push_back(request) }
}

// Each request has to be given to `answer` or `refuse`. If more are left, `wait` returns at once.
pub fn Clients.next_request(edit self) -> (ClientId, Request)? {
  @held.pop_front() else @read_request()
}

fn Clients.read_request(edit self) -> (ClientId, Request)? {
  while @open.next() is some(event) {
    match take event {
      :accepted(connection, _) => @admit(connection)
      :data(id, bytes) => if @read(id, bytes) is some(request) { return (id, request) }
      :read_closed(id) => if @unfinished.has(id) { @refuse(id, "the command has no line ending") }
      :closed(id, _) => _ = @unfinished.swap_remove(id)
      :writable(_) => {}
    }
  }

  none
}

pub fn Clients.answer(edit self, id: ClientId, lines: Str) {
  @finish(id, "{lines}{requests.success}\n")
}

pub fn Clients.refuse(edit self, id: ClientId, reason: Str) {
  @finish(id, "{requests.error_prefix}{reason}\n")
}

fn Clients.admit(edit self, take connection: net.Conn) {
  is_ours = Sockets.peer_credentials(connection) is :known(peer) and peer.user == Process.user()
  @last_id += 1
  if not @open.add(@last_id, connection) { panic("a connection is only accepted if there's room") }
  if is_ours {
    @unfinished[@last_id] = streams.LineReader.new_fail_fast(max_command_bytes)
  } else {
    @refuse(@last_id, "only the daemon's own user may send commands")
  }
}

fn Clients.read(edit self, id: ClientId, take bytes: List<u8>) -> Request? {
  edit lines = try @unfinished.get(id)
  request = {
    if not lines.next_from_buffer(edit bytes, false) { return none }
    requests.parse(lines.line())
  } catch e {
    @refuse(id, match e {
      Refused(refused) => refused.reason
      streams.LineTooLong(_) => "the command is too long"
    })

    return none
  }

  _ = @unfinished.swap_remove(id)
  @open.pause(id, true)  // A client that's waiting for its reply mustn't be dropped as idle.
  request
}

fn Clients.finish(edit self, id: ClientId, reply: Str) {
  _ = @unfinished.swap_remove(id)
  @open.pause(id, false)
  _ = @open.send(id, reply)  // It only fails if the client has gone.
  @open.close(id)
}
