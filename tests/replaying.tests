import capdir { Folders, Step, Tree }
import json { Json }
import ./helpers { jailed, names_in, text_at }

test "each step runs on the handle that it names, and a refusal doesn't stop the rest" {
  var (tree, host, jail) = jailed()
  steps = [
    Step { call: :read("../secret") },
    Step { call: :open_folder("sub") },
    Step { call: :rename("sub", "moved") },
    Step { call: :write("../note", copy "hi".bytes), opened_by: 1 },
  ]

  expect tree.replay(jail, steps) == [:refused(:missing), :ok(:done), :ok(:done), :ok(:done)]
  with Folders = edit tree { expect text_at(host, "jail/moved/note") == "hi" }
}

test "a step whose handle was never opened is refused, and not run on another" {
  var (tree, _, jail) = jailed()
  steps = [
    Step { call: :open_folder("nothing") },
    Step { call: :list(".") },
    Step { call: :remove("file"), opened_by: each(0, 1, 2, 3, 99) },
    Step { call: :open_folder(".") },
  ]

  expect tree.replay(jail, steps)[2] == :refused(:unknown_handle)
  with Folders = edit tree { expect names_in(jail, ".") == ["file", "sub"] }
}

test "a replay needs a handle for the same tree" {
  var (tree, _, _) = jailed()
  stranger = Tree.new(:stay_inside).root()
  expect tree.replay(stranger, [Step { call: :read("secret") }]) == [:refused(:unknown_handle)]
}

data Saved { steps: List<Step> }
Saved is Json

test "a host can save steps in a record of its own" (steps: List<Step>) {
  expect json.decode<Saved>(json.encode(Saved { steps })).steps == steps
}
