import system { FakeLog, FakeStdout }

test "the demo repairs a site and a network" {
  var stdout = FakeStdout.new()
  code = with Console = edit stdout, Log = FakeLog.new() { main() }
  expect code == 0
  expect stdout.out.utf8_lossy() == """
    The site needs 2 new links.
      no way into /sale
      no way out of /thanks
      no way out of /blog or /archive
      add /blog -> /sale
      add /thanks -> /
    The network needs 2 new cables.
      one cable to office, lab, store
      one cable to gate
      no cable to shed
      add store - shed, 60 m
      add shed - gate, 40 m
      100 m in all

    """
}
