type Step = write(is_app: Bool, size: u8) | deliver

fn Backlog.drain(edit self) -> List<u8> {
  var delivered = List<u8>()
  while @next() is some(piece) { delivered.append(piece) }
  delivered
}

test "with room to spare, each source's bytes all come out in order" (steps: List<Step>) {
  var backlog = Backlog { capacity: 1 << 40 }, written = List<u8>(), delivered = List<u8>()
  for at, step in steps {
    match step {
      :write(is_app, size) => {
        // The app's bytes are odd, and the daemon's even.
        bytes = List.filled(Int(size) << 8, u8.wrap(2 * at + if is_app { 1 } else { 0 }))
        written.extend(bytes)
        backlog.add(if is_app { :app("game") } else { :daemon }, bytes)
      }
      :deliver => delivered.append(backlog.next() else [])
    }
  }

  delivered.append(backlog.drain())
  expect backlog.is_delivered() and backlog.size == 0
  for parity in [u8(0), 1] {
    expect delivered.filter(byte => byte % 2 == parity)
      == written.filter(byte => byte % 2 == parity)
  }
}

test "a flood fills half the room, and another app's line neither is dropped nor waits for it all" {
  var backlog = Backlog { capacity: 16 * piece_bytes }
  for _ in 0..100 { backlog.add(:app("flood"), List.filled(piece_bytes, 'y')) }
  backlog.add(:app("game"), ['!'])
  delivered = backlog.drain()
  expect delivered.size == 8 * piece_bytes + 1 and delivered.find('!') == piece_bytes
}
