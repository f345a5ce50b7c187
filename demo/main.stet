// A host that tries a plugin out on a snapshot, and applies its plan only if the changes are all in
// the output folder, and none ends in a link.
import capdir { Dir, Folders, Plan, Tree }

// The untrusted code. It builds a page, and has a go at the host's key while it's there.
fn plugin(site: Dir) {
  site.make_folder("out")
  out = site.open_folder("out")
  out.write("index.html", "<p>{site.read("latest").utf8_lossy()}</p>")

  site.make_link("key", "../deploy.key") catch _ {}
  _ = site.read("../deploy.key") catch _ { return }
}

fn is_approved(plan: Plan) -> Bool {
  // Even a link in `out` can lead anywhere in the plugin's folder, so our next write through it
  // could replace any file there.
  if plan.changes.any(change => change.after is :link(_)) { return false }

  plan.changes.all(change => change.path == "out" or change.path.starts_with("out/"))
}

fn main() {
  var tree = Tree.new(:stay_inside)
  root = tree.root()
  with Folders = edit tree {
    root.write("deploy.key", "hunter2")
    root.make_folder("site")
    root.write("site/hello.txt", "Hello")
    root.make_link("site/latest", "hello.txt")
  }

  site = tree.open_folder("site")
  var trial = tree.trial(site)
  trial_site = trial.dir()
  with Folders = edit trial { plugin(trial_site) }

  plan = trial.plan()
  Console.print("{plan}")
  Console.print("{trial.touched()}")

  if not is_approved(plan) { return }

  applied = tree.apply(site, plan)
  if applied is not :applied { return Console.print("refused: {applied}") }
  with Folders = edit tree { Console.print(root.read("site/out/index.html").utf8_lossy()) }
}
