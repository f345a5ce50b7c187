import capdir { Call, Change, Dir, Folders, Item, LinkPolicy, Outcome, Plan, Tree }
import random

// Returns a tree with the file `secret` beside a folder, and handles for the top and that folder.
// The host fills the folder by these calls, so their paths start at the top.
fn tree_with(policy: LinkPolicy, folder: Str, calls: [Call]) -> (Tree, Dir, Dir) {
  var tree = Tree.new(policy)
  host = tree.root()
  dir = with Folders = edit tree {
    host.write("secret", "keep out")
    host.make_folder(folder)
    for call in calls { _ = Folders.call(host, call) }
    host.open_folder(folder)
  }

  (tree, host, dir)
}

// A small folder for a handle to try to get out of.
pub fn jailed(policy: LinkPolicy = :stay_inside) -> (Tree, Dir, Dir) {
  tree_with(policy, "jail", [write("jail/file", "hello"), :make_folder("jail/sub")])
}

// A folder for a plugin to work in, with whatever `more` adds.
pub fn with_site(policy: LinkPolicy = :stay_inside, more: [Call] = []) -> (Tree, Dir, Dir) {
  calls: List<Call> = [
    :make_folder("site/conf"),
    write("site/conf/key", "secret"),
    :make_folder("site/out"),
  ]
  tree_with(policy, "site", calls + more)
}

// Two more files for a site, which a plan can change.
pub const sources: List<Call> = [
  :make_folder("site/src"),
  write("site/src/x", "1"),
  write("site/src/y", "2"),
]

// Returns the plan of a trial that makes these calls, whether or not they're refused.
pub fn plan_of(tree: Tree, dir: Dir, calls: [Call]) -> Plan {
  var trial = tree.trial(dir), dirs: List<Dir> = [trial.dir()]
  with Folders = edit trial {
    for call in calls { _ = outcome_of(edit dirs, 0, call) }
  }

  trial.plan()
}

pub fn write(path: Str, text: Str) -> Call { :write(path, copy text.bytes) }
pub fn file(text: Str) -> Item { :file(copy text.bytes) }
pub fn change(path: Str, before: Item, after: Item) -> Change { Change { path, before, after } }

pub fn text_at(dir: Dir, path: Str) -> Text { dir.read(path).utf8_lossy() }
pub fn names_in(dir: Dir, path: Str) -> List<Text> { dir.list(path).map(entry => entry.name) }

// Makes a call, and keeps the handle if it opens one.
pub fn outcome_of(edit dirs: List<Dir>, handle: Int, call: Call) -> Outcome {
  answer = Folders.call(dirs[handle], call) catch e { return :refused(e) }
  if answer.opened is some(dir) { dirs.push(dir) }
  :ok(answer.reply)
}

// Paths are drawn from few names, so that calls often meet at the same entry.
pub fn random_path(edit rng: random.Rng) -> Text {
  if rng.below(50) == 0 {
    return if rng.below(2) == 0 { "" } else { "/a" }
  }

  parts = ["a", "a", "a", "b", "b", "c", "..", "..", "."]
  var path = "{parts[rng.below(parts.size)]}"
  while rng.below(2) == 0 { path.add("/{parts[rng.below(parts.size)]}") }
  path
}

// More calls add than remove, so that a tree grows.
pub fn random_call(edit rng: random.Rng) -> Call {
  path = random_path(edit rng)
  match rng.below(22) {
    0..=4 => :make_folder(path)
    5..=7 => :make_link(path, "{"../".repeat(rng.below(3))}{random_path(edit rng)}")
    8 => :make_link(path, random_path(edit rng))
    9..=12 => :rename(path, random_path(edit rng))
    13 => :write(path, [u8(rng.below(256))])
    14 => :read(path)
    15 => :read_link(path)
    16 => :list(path)
    17 => :open_folder(path)
    18 => :remove(path)
    19 => :remove_all(path)
    else => :copy(path, random_path(edit rng))
  }
}

// Makes random calls on `dir` and the handles that they open, and returns how each ended. If there
// are handles in `others`, someone else makes a random call on the first of them before each one.
pub fn run_plugin(dir: Dir, seed: u64, take others: List<Dir> = []) -> List<Outcome> {
  var rng = random.new(seed), other_rng = random.new(~seed)
  var dirs: List<Dir> = [dir], other_dirs = others, outcomes = List<Outcome>()
  for _ in 0..400 {
    if not other_dirs.is_empty() {
      _ = outcome_of(edit other_dirs, 0, random_call(edit other_rng))
    }

    handle = [0, rng.below(dirs.size)][rng.below(2)]
    outcomes.push(outcome_of(edit dirs, handle, random_call(edit rng)))
  }

  outcomes
}

// Returns the plan of a short trial. Most random calls are refused, so it goes on until a few of
// them have changed something.
pub fn random_plan(tree: Tree, dir: Dir, edit rng: random.Rng) -> Plan {
  var trial = tree.trial(dir), dirs: List<Dir> = [trial.dir()], changes_left = rng.below(6)
  with Folders = edit trial {
    while changes_left > 0 {
      call = if rng.below(8) == 0 {
        Call.open_folder(random_path(edit rng))
      } else {
        random_call(edit rng)
      }

      outcome = outcome_of(edit dirs, rng.below(dirs.size), call)
      if outcome is :ok(_) and call.is_change() { changes_left -= 1 }

      // This changes nothing but fences.
      if outcome is :ok(_) and call is :rename(from, to) and rng.below(2) == 0 {
        _ = outcome_of(edit dirs, 0, :rename(to, from))
      }
    }
  }

  trial.plan()
}
