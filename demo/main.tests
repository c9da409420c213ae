import system { FakeLog, FakeStdout }

test "the render is done by 07:00, despite slow machines and extra frames" {
  var stdout = FakeStdout.new()
  code = with Console = edit stdout, Log = FakeLog.new() { main() }
  expect code == 0
  expect stdout.out.utf8_lossy() == """
    22:00     0/3000  spare     check by 04:15  on_track
    23:00   300/3000  spare     check by 05:27  on_track
    00:00   600/3000  spare     check by 05:37  on_track
    01:00   900/3000  spare     check by 05:46  on_track
    02:00  1200/7000  burst     check by 02:23  on_track
    02:23  1770/7000  burst     check by 02:38  on_track
    02:38  2340/7000  burst     check by 02:53  on_track
    02:53  2910/7000  burst     check by 03:08  on_track
    03:08  3480/7000  standard  check by 04:56  on_track
    04:08  4335/7000  standard  check by 05:24  on_track
    05:08  5235/7000  standard  check by 05:53  on_track
    05:53  5910/7000  standard  check by 06:16  on_track
    06:16  6255/7000  standard  check by 06:27  on_track
    06:27  6420/7000  standard  check by 06:32  on_track
    06:32  6495/7000  standard  check by 06:35  on_track
    06:35  6540/7000  spare     check by 06:36  on_track
    06:36  6545/7000  burst     check by 06:56  on_track
    06:56  finished, for 7832 cents
    spare: 5.0 frames a minute
    legacy: 10.0 frames a minute
    standard: 15.0 frames a minute
    burst: 38.0 frames a minute

    """
}
