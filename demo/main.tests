import system { FakeLog, FakeStdout }

test "the gallery is stopped, and the others keep the library" {
  var stdout = FakeStdout.new()
  code = with Console = edit stdout, Log = FakeLog.new() { main() }
  expect code == 0
  expect stdout.out.utf8_lossy().trim_end() == """
    Everyone uses the library: 3300 bytes live, 0 freed
      shop    100 private + 1000 shared + 0 given = 1100
      blog    100 private + 1000 shared + 0 given = 1100
      gallery 100 private + 1000 shared + 0 given = 1100
    The gallery lends the blog a photo: 8300 bytes live, 0 freed
      shop    100 private + 1000 shared + 0 given = 1100
      blog    100 private + 1000 shared + 0 given = 1100
      gallery 100 private + 1000 shared + 5000 given = 6100
    The gallery hoards: 58300 bytes live, 0 freed
      shop    100 private + 1000 shared + 0 given = 1100
      blog    100 private + 1000 shared + 0 given = 1100
      gallery 50100 private + 1000 shared + 5000 given = 56100, stopped
      55100 bytes reclaimed
    The others carry on: 3200 bytes live, 0 freed
      shop    100 private + 1500 shared + 0 given = 1600
      blog    100 private + 1500 shared + 0 given = 1600
    The library still has its 3000 bytes.
    The blog can't read the photo: the gift has been revoked, or has lapsed.
    """
}
