import system { FakeLog, FakeStdout }

test "the plugin builds its page, and doesn't get the key" {
  var stdout = FakeStdout.new()
  code = with Console = edit stdout, Log = FakeLog.new() { main() }
  expect code == 0
  expect stdout.out.utf8_lossy().lines() == [
    "refused key: a link would lead outside the handle's folder",
    "refused ../deploy.key: there's no such file or folder",
    "would read hello.txt, out",
    "would change out from nothing to a folder",
    "would change out/index.html from nothing to a file of 12 bytes",
    "<p>Hello</p>",
  ]
}
