// A host that tries a plugin out on a snapshot, and lets its changes through only if they're all in
// the output folder.
import capdir { Dir, Folders, Tree }

// The untrusted code. It builds a page, and has a go at the host's key while it's there.
fn plugin(site: Dir) {
  site.make_folder("out")
  out = site.open_folder("out")
  out.write("index.html", "<p>{site.read("latest").utf8_lossy()}</p>")

  site.make_link("key", "../deploy.key") catch _ {}
  _ = site.read("../deploy.key") catch _ { return }
}

fn main() {
  var tree = Tree.new(:stay_inside)
  root = tree.root()
  with Folders = edit tree {
    root.write("deploy.key", "hunter2")
    root.make_folder("site")
    root.write("site/hello.txt", "Hello")
    root.make_link("site/latest", "hello.txt")
  }

  site = tree.open_folder("site")
  var trial = tree.trial(site)
  trial_site = trial.dir()
  with Folders = edit trial { plugin(trial_site) }

  steps = trial.steps()
  for position, outcome in trial.outcomes() {
    if outcome is :refused(why) {
      Console.print("refused {steps[position].call.path()}: {why}")
    }
  }

  touched = trial.touched()
  Console.print("would read {touched.read.join(", ")}")
  Console.print("would change {touched.changed.join(", ")}")
  if not touched.changed.all(path => path == "out" or path.starts_with("out/")) { return }

  _ = tree.replay(site, steps)
  with Folders = edit tree { Console.print(root.read("site/out/index.html").utf8_lossy()) }
}
