import capdir { Folders, LinkPolicy, Step, Touched, Tree }
import ./helpers { jailed, names_in, text_at, with_site }

test "each step runs on the handle that it names, and a refusal doesn't stop the rest" {
  var (tree, host, jail) = jailed()
  steps = [
    Step { call: :read("../secret") },
    Step { call: :open_folder("sub") },
    Step { call: :rename("sub", "moved") },
    Step { call: :write("../note", copy "hi".bytes), opened_by: 1 },
  ]

  expect tree.replay(jail, steps) == [:refused(:missing), :ok(:done), :ok(:done), :ok(:done)]
  with Folders = edit tree { expect text_at(host, "jail/moved/note") == "hi" }
}

test "a step whose handle was never opened is refused, and not run on another" {
  var (tree, _, jail) = jailed()
  steps = [
    Step { call: :open_folder("nothing") },
    Step { call: :list(".") },
    Step { call: :remove("file"), opened_by: each(0, 1, 2, 3, 99) },
    Step { call: :open_folder(".") },
  ]

  expect tree.replay(jail, steps)[2] == :refused(:unknown_handle)
  with Folders = edit tree { expect names_in(jail, ".") == ["file", "sub"] }
}

test "a replay can do what its trial was refused, and the trial's plan can't" {
  var (tree, host, site) = with_site(each(LinkPolicy.all)), trial = tree.trial(site)
  dir = trial.dir()
  with Folders = edit trial { expect dir.remove_all("db") fails :missing }
  expect trial.touched() == Touched { read: [], changed: [] }

  with Folders = edit tree { host.make_folder("site/db") }
  expect tree.apply(site, trial.plan()) == :step_differs(0)
  with Folders = edit tree { expect names_in(site, ".") == ["conf", "db", "out"] }

  expect tree.replay(site, trial.steps()) == [:ok(:done)]
  with Folders = edit tree { expect names_in(site, ".") == ["conf", "out"] }
}

test "a replay needs a handle for the same tree" {
  var (tree, _, _) = jailed()
  stranger = Tree.new(:stay_inside).root()
  expect tree.replay(stranger, [Step { call: :read("secret") }]) == [:refused(:unknown_handle)]
}
