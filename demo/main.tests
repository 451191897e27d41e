import system { FakeStdout }

test "the demo refuses the long message, and reads the one after it" {
  var stdout = FakeStdout.new()
  _ = with Console = edit stdout { main() }
  expect stdout.out.utf8_lossy() == """
    wrote 32 bytes
      message 1 from ann: hi
    wrote 32 bytes
      message 2 from bo: this spans three buffers
      refused, with 1 byte unread: a record has 57 bytes, and its limit is 42
    wrote 32 bytes
    wrote 32 bytes
    wrote 12 bytes
      message 4 from ann: bye
    9 buffers were filled, and 9 came back

    """
}
