import system { FakeLog, FakeStdout }

test "the plugin builds its page, and doesn't get the key" {
  var stdout = FakeStdout.new()
  code = with Console = edit stdout, Log = FakeLog.new() { main() }
  expect code == 0
  expect stdout.out.utf8_lossy().lines() == [
    "refused key: a link would lead outside the handle's folder",
    "refused ../deploy.key: there's no such file or folder",
    "would read hello.txt, out",
    "would change out, out/index.html",
    "<p>Hello</p>",
  ]
}
