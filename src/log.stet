// The daemon's standard error, which has its own lines and the apps' errors. Only a task of its own
// writes there, so nothing else waits for the reader, or notices that it has gone.
import exec
import net
import tasks
import unix

// How much may wait for a reader that's behind.
const max_waiting_bytes = 16 << 20

// The sources that are behind take turns to have about this much written.
const piece_bytes = 64 << 10

// At exit, how long the reader may take nothing, and how long it gets in all.
const max_exit_pause = 1s
const max_exit_time = 10s

type Source = daemon | app(Text)

type Queue { source: Source, pieces: Deque<List<u8>> = Deque.of([]), size: Int = 0 }

type Backlog {
  capacity: Size,
  queues: List<Queue> = [],  // in the order of their turns, and none of them empty
  size: Int = 0,
  is_writing: Bool = false,  // The piece that `next` last gave out may not be written yet.
}

shared port Waiting = Backlog { add, next, is_delivered }

default Waiting = Backlog { capacity: max_waiting_bytes }

const added = tasks.Notify.new()
const progressed = tasks.Notify.new()

pub fn line(message: LogLine) { Waiting.add(:daemon, "{message}\n".into_bytes()) }

pub fn pass_on(app: Text, take errors: List<u8>) { Waiting.add(:app(app), errors) }

// Writes the log while `work` runs, and then gives the reader a little time for what's left.
pub fn write_during<E>(work: fn() fails E) {
  tasks.cancel_when(() => {
    work()
    tasks.limit_waits(max_exit_time, () => {
      while not Waiting.is_delivered() and progressed.wait(max_exit_pause) is :woke {}
    })
  }, write_until_canceled)
}

fn write_until_canceled() {
  opened = Exec.standard_stream(:error)
  while added.wait_for_item(() => Waiting.next()) is :ok(piece) {
    match opened {
      :ok(stream) => write(stream, piece)
      // This can block, but it's the only other way.
      :failed(_) => _ = Stderr.write(piece)
    }

    progressed.wake_all()
  }
}

// Drops the piece if the reader has gone.
fn write(stream: net.ConnId, piece: [u8]) {
  var at = 0
  while Net.write_some(stream, piece[at..]) is :sent(count) {
    at += count
    if count > 0 { progressed.wake_all() }
    if at == piece.size or tasks.is_canceled() { return }

    // A busy daemon is slow to hear that there's room, so it also tries whenever more is added.
    _ = tasks.cancel_on_wake(added, () => Net.wait_for_any([], [stream]))
  }
}

// A source can't have more waiting than the room that it leaves, so a flood crowds no other out.
fn Backlog.add(edit self, source: Source, take bytes: List<u8>) {
  found = @queues.find_where(queue => queue.source == source)
  share = bytes.size + if found is some(at) { @queues[at].size } else { 0 }
  if bytes.is_empty() or share > @capacity - (@size + bytes.size) { return }

  if found is none { @queues.push(Queue { source }) }
  @size += bytes.size
  @queues[found else @queues.size - 1].add(bytes)
  added.wake_all()
}

fn Backlog.next(edit self) -> List<u8>? {
  @is_writing = not @queues.is_empty()
  if not @is_writing { return none }

  var queue = @queues.remove(0)
  piece = queue.pieces.pop_front() else panic("no queue is empty")
  queue.size -= piece.size
  @size -= piece.size
  if not queue.pieces.is_empty() { @queues.push(queue) }
  piece
}

fn Backlog.is_delivered(self) -> Bool { @queues.is_empty() and not @is_writing }

fn Queue.add(edit self, take bytes: List<u8>) {
  @size += bytes.size
  if edit @pieces.last() is some(last) and last.size < piece_bytes {
    last.append(bytes)
  } else {
    @pieces.push_back(bytes)
  }
}
