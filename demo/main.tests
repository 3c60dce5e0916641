import system { FakeLog, FakeStdout }

test "each log takes one extent for each flush, and the scratch files are never written" {
  var stdout = FakeStdout.new()
  code = with Console = edit stdout, Log = FakeLog.new() { main() }
  expect code == 0
  expect stdout.out.utf8_lossy() == """
    access is in blocks 0-21, 64-85, 130-151, 194-215
    audit is in blocks 22-42, 86-107, 152-172, 216-236
    debug is in blocks 43-63, 108-129, 173-193, 237-257

                    immediate  delayed   saved
    extents               256       12     244
    write requests     36,361       10  36,351
    blocks written     36,602      267  36,335

    """
}
