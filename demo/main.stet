// A host that tries a plugin out on a snapshot, and applies its plan only if the changes are all in
// the output folder.
import capdir { Dir, Folders, Item, Tree }

// The untrusted code. It builds a page, and has a go at the host's key while it's there.
fn plugin(site: Dir) {
  site.make_folder("out")
  out = site.open_folder("out")
  out.write("index.html", "<p>{site.read("latest").utf8_lossy()}</p>")

  site.make_link("key", "../deploy.key") catch _ {}
  _ = site.read("../deploy.key") catch _ { return }
}

fn describe(item: Item) -> Text {
  match item {
    :nothing => "nothing"
    :folder => "a folder"
    :file(bytes) => "a file of {bytes.size.with_noun("byte", "bytes")}"
    :link(target) => "a link to {target}"
  }
}

fn main() {
  var tree = Tree.new(:stay_inside)
  root = tree.root()
  with Folders = edit tree {
    root.write("deploy.key", "hunter2")
    root.make_folder("site")
    root.write("site/hello.txt", "Hello")
    root.make_link("site/latest", "hello.txt")
  }

  site = tree.open_folder("site")
  var trial = tree.trial(site)
  trial_site = trial.dir()
  with Folders = edit trial { plugin(trial_site) }

  plan = trial.plan()
  for position, outcome in plan.outcomes {
    if outcome is :refused(why) {
      Console.print("refused {plan.steps[position].call.path()}: {why}")
    }
  }

  Console.print("would read {trial.touched().read.join(", ")}")
  for change in plan.changes {
    Console.print(
      "would change {change.path} from {describe(change.before)} to {describe(change.after)}"
    )
  }

  if not plan.changes.all(change => change.path == "out" or change.path.starts_with("out/")) {
    return
  }

  match tree.apply(site, plan) {
    :applied => with Folders = edit tree {
      Console.print(root.read("site/out/index.html").utf8_lossy())
    }
    :step_differs(position) => Console.print("not applied: step {position} would end differently")
    :changes_differ(paths) => Console.print("not applied: it would differ at {paths.join(", ")}")
  }
}
