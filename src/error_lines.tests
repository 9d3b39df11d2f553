test "a line of errors that a full read cuts is held until its end comes" {
  lines = "a line\n".repeat(full_read_bytes / 7)
  var errors = ErrorLines.new()
  expect errors.read("{lines}a ".into_bytes()) == lines.bytes
  expect errors.read(copy "line\nand a prompt: ".bytes) == "a line\nand a prompt: ".bytes
}
