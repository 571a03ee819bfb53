import system { FakeLog, FakeStdout }

test "the demo skips a small hole until a request needs it" {
  var stdout = FakeStdout.new()
  code = with Console = edit stdout, Log = FakeLog.new() { main() }
  expect code == 0
  expect stdout.out.utf8_lossy().lines() == [
    "AAAAAAAA.BBBBBBBBBBBB.......CCCC......DDDDD.....  no hole has room for 10 words",
    "AAAAAAAA.BBBBBBBBBBBBCCCCDDDDDEEEEEEEEEE________  E fits, with 72 bytes moved",
    "AAAAAAAABBBBBBBBBBBBCCCCDDDDDEEEEEEEEEEFFFFFFFFF  F fits, with 320 bytes moved in all",
    "A still points at word 3 of D",
    "can't allocate 1 word, as there's room for 0",
  ]
}
