// Keeps the lines of an app's errors whole, so that another app's can't split them in the log.

// The most that `Children` reads from a stream at a time.
const full_read_bytes = 64 << 10

pub type ErrorLines { cut_line: List<u8> = [] }

pub fn ErrorLines.new() -> ErrorLines { ErrorLines {} }

// Returns what can go to the log now. A full read may stop in the middle of a line, which then
// waits for the next read. A shorter one is all that the app has written, so none of it waits.
pub fn ErrorLines.read(edit self, take bytes: List<u8>) -> List<u8> {
  last_break = if bytes.size >= full_read_bytes { bytes.find_last('\n') } else { none }
  cut_line = bytes.split_off(if last_break is some(at) { at + 1 } else { bytes.size })
  replace(edit @cut_line, cut_line) + bytes
}

// Returns what's still waiting when the app exits.
pub fn ErrorLines.finish(edit self) -> List<u8> { replace(edit @cut_line, []) }
