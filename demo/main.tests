import capdir { LinkPolicy }
import system { FakeLog, FakeStdout }
import /tests/helpers { change, plan_of, with_site }

test "the plugin builds its page, and doesn't get the key" {
  var stdout = FakeStdout.new()
  code = with Console = edit stdout, Log = FakeLog.new() { main() }
  expect code == 0
  expect stdout.out.utf8_lossy().lines() == [
    `Plan {`,
    `  step 0: make_folder("out") -> ok(done)`,
    `  step 1: open_folder("out") -> ok(done)`,
    `  step 2: read("latest") -> ok(contents("Hello"))`,
    `  step 3: write("index.html", "<p>Hello</p>") on the handle from step 1 -> ok(done)`,
    `  step 4: make_link("key", "../deploy.key") -> refused(link_outside)`,
    `  step 5: read("../deploy.key") -> refused(missing)`,
    `  Change { path: "out", before: nothing, after: folder }`,
    `  Change { path: "out/index.html", before: nothing, after: file("<p>Hello</p>") }`,
    `}`,
    `Touched { read: ["hello.txt", "out"], changed: ["out", "out/index.html"] }`,
    "<p>Hello</p>",
  ]
}

test "a plan that links the output to the key is declined" {
  var (tree, _, site) = with_site(each(LinkPolicy.all))
  with Folders = edit tree { site.remove("out") }
  plan = plan_of(tree, site, [:make_folder("out"), :make_link("out/log", "../conf/key")])
  expect plan.outcomes == [:ok(:done), :ok(:done)]
  expect plan.changes
    == [change("out", :nothing, :folder), change("out/log", :nothing, :link("../conf/key"))]
  expect not is_approved(plan)
}
