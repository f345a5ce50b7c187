// A file tree in memory, for giving untrusted code one folder and nothing more.
//
// The host owns a Tree, and provides it as the port Folders. Untrusted code gets only a Dir, whose
// methods call that port. It never holds the tree, so it can't replace it or ask for its root.

pub module

must be proved
must only panic explicitly

import ./core/calls
import ./core/changes
import ./core/error
import ./core/operations { Done }
import ./core/plans
import ./core/recording { Recording }
import ./core/replay
import ./core/resolve
import ./core/volume { Key, Volume }

pub type Applied = plans.Applied
pub type Call = calls.Call
pub type Change = changes.Change
pub type Entry = calls.Entry
pub type Error = error.Error
pub type Item = changes.Item
pub type Kind = calls.Kind
pub type LinkPolicy = resolve.LinkPolicy
pub type Outcome = replay.Outcome
pub type Plan = plans.Plan
pub type Reply = calls.Reply
pub type Step = replay.Step
pub type Touched = recording.Touched

// What's sealed can't be made, read, compared or printed outside this module, even by `trace`.
sealed Hidden to Folders.call, Planning.plan_for, Applying.apply_for

// A handle for one folder and everything under it. It stays with that folder through renames.
pub type Dir { key: Hidden<Key> }

// `opened` is the new handle, if the call was `:open_folder`.
pub data Answer { reply: Reply, opened: Dir? }

fn Answer.dir(self) -> Dir { @opened else panic("opening a folder gives a handle") }

// Whether the reply, and any handle that comes with it, are from inside `dir`.
spec fn Answer.is_from_inside(self, volume: Volume, dir: Dir) -> Bool {
  root = dir.unsealed().root
  operations.is_from_inside(@reply, volume.nodes, root)
    and (if @opened is some(opened) { volume.nodes.is_inside(root, opened.unsealed().root) })
}

// What a Dir's methods call. A Tree or a Trial provides it.
pub port Folders {
  call(dir: Dir, call: Call) -> Answer fails Error
}

// Returns a file's contents.
pub fn Dir.read(self, path: Str) -> List<u8> fails Error uses Folders {
  :contents(bytes) =
    Folders.call(self, :read(path)).reply else panic("a read replies with contents")
  bytes
}

// Creates a file, or replaces its contents.
pub fn Dir.write(self, path: Str, bytes: [u8]) fails Error uses Folders {
  _ = Folders.call(self, :write(path, copy bytes))
}

// Returns a folder's entries, sorted by name. The handle's own folder is ".".
pub fn Dir.list(self, path: Str) -> List<Entry> fails Error uses Folders {
  :entries(entries) =
    Folders.call(self, :list(path)).reply else panic("a list replies with entries")
  entries
}

// Makes an empty folder, in one that already exists.
pub fn Dir.make_folder(self, path: Str) fails Error uses Folders {
  _ = Folders.call(self, :make_folder(path))
}

// Makes a symbolic link at `path`. Its target is relative to the link's own folder, and needn't
// exist. It may have at most 4,095 bytes.
pub fn Dir.make_link(self, path: Str, target: Str) fails Error uses Folders {
  _ = Folders.call(self, :make_link(path, target))
}

// Returns a link's target as it was written, without following it.
pub fn Dir.read_link(self, path: Str) -> Text fails Error uses Folders {
  :target(target) =
    Folders.call(self, :read_link(path)).reply else panic("reading a link replies with a target")
  target
}

// Moves an entry to a new path. A file or a link replaces a file or a link that's there, and a
// folder replaces an empty folder. Handles for the folders that move go along with them.
pub fn Dir.rename(self, path: Str, new_path: Str) fails Error uses Folders {
  _ = Folders.call(self, :rename(path, new_path))
}

// Copies a file, a link, or a folder with all that's under it, to a path where there's nothing yet.
// Links aren't followed, and are checked and fenced as in a rename. Handles stay with the original.
pub fn Dir.copy(self, path: Str, new_path: Str) fails Error uses Folders {
  _ = Folders.call(self, :copy(path, new_path))
}

// Removes a file, an empty folder or a link. A link's target is left alone.
pub fn Dir.remove(self, path: Str) fails Error uses Folders {
  _ = Folders.call(self, :remove(path))
}

// Removes an entry and everything under it, without following the links there.
pub fn Dir.remove_all(self, path: Str) fails Error uses Folders {
  _ = Folders.call(self, :remove_all(path))
}

// Returns a handle that reaches only the folder at this path.
pub fn Dir.open_folder(self, path: Str) -> Dir fails Error uses Folders {
  Folders.call(self, :open_folder(path)).dir()
}

// The host's side. Whoever holds a Tree can reach all of it. Tasks may share one, and each of their
// calls happens as a single step.
pub shared type Tree { volume: Hidden<Volume> }

// Returns a tree that has just an empty top folder.
pub fn Tree.new(policy: LinkPolicy) -> Tree uses Random {
  Tree { volume: Hidden(Volume.new(policy)) }
}

// Returns a handle for the whole tree.
pub fn Tree.root(self) -> Dir { dir_of((reveal @volume).root()) }

// Returns a handle for the folder at this path from the top.
pub fn Tree.open_folder(edit self, path: Str) -> Dir fails Error {
  spec before = (old self).unsealed()
  spec call = Call.open_folder(path)
  claim if succeeds {
    result.unsealed().root == before.folder_opened(before.root(), call)
  }

  claim if fails e { before.verdict(before.root(), call) == :refused(e) }

  edit volume = reveal @volume
  answer_of(volume.call(volume.root(), :open_folder(path))).dir()
}

// Returns a separate copy of the tree. Neither one accepts the other's handles.
pub fn Tree.snapshot(self) -> Tree uses Random {
  Tree { volume: Hidden((reveal @volume).snapshot()) }
}

// Makes each call in turn, starting from `dir`, and returns how each one ended. It carries on after
// a call that's refused, as the code that made the calls did.
pub fn Tree.replay(edit self, dir: Dir, steps: [Step]) -> List<Outcome> {
  spec before = (old self).unsealed()
  claim @unsealed().nodes.keeps_outside_of(before.nodes, dir.unsealed().root)
  claim if not before.owns(dir.unsealed()) {
    identical(@unsealed(), before)
      and every outcome in result { outcome == :refused(:unknown_handle) }
  }

  // What's claimed of `replay.replay` holds here too.
  claim before replay.replay(_, start, given) { start == dir.unsealed() and given == steps }
  claim last replay.replay returned outcomes and outcomes == result

  replay.replay(edit reveal @volume, reveal dir.key, steps)
}

// Replays a plan's steps from `dir`, if each would end as the plan says and the changes to that
// folder would be exactly those listed. Otherwise it changes nothing, and returns why.
pub fn Tree.apply(edit self, dir: Dir, plan: Plan) -> Applied fails Error {
  spec before = (old self).unsealed()
  spec root = dir.unsealed().root
  claim if not before.owns(dir.unsealed()) { fails Error.unknown_handle }
  claim if not before.nodes.has(root) { fails }
  claim if fails or result is not :applied { identical(@unsealed(), before) }
  claim @unsealed().nodes.keeps_outside_of(before.nodes, root)
  claim if succeeds and result is :applied {
    changes.are_exact(plan.changes, before.nodes, @unsealed().nodes, root)
  }

  // No handle is moved or ended without the plan saying so.
  claim if succeeds and result is :applied {
    changes.list_moved_folders(plan.changes, before.nodes, @unsealed().nodes, root)
  }

  // What's claimed of `plans.apply` holds here too.
  claim before plans.apply(_, start, given) { start == dir.unsealed() and given == plan }
  claim if succeeds { last plans.apply returned applied and applied == result }

  plans.apply(edit reveal @volume, reveal dir.key, plan)
}

pub Tree is Folders {
  fn call(edit self, dir: Dir, call: Call) -> Answer fails Error {
    spec before = (old self).unsealed()
    claim if succeeds { before.verdict(dir.unsealed(), call) == :ok(result.reply) }
    claim if fails e { before.verdict(dir.unsealed(), call) == :refused(e) }
    claim if not before.owns(dir.unsealed()) { fails Error.unknown_handle }
    claim if not before.nodes.has(dir.unsealed().root) { fails }
    claim if fails { identical(@unsealed(), before) }
    claim @unsealed().nodes.keeps_outside_of(before.nodes, dir.unsealed().root)
    claim if succeeds { result.is_from_inside(before, dir) }
    claim if succeeds {
      result.opened?.unsealed().root == before.folder_opened(dir.unsealed(), call)
    }

    answer_of((reveal @volume).call(reveal dir.key, call))
  }
}

// A snapshot to try untrusted code on, which records what that code does.
pub shared type Trial { recording: Hidden<Recording> }

// Starts a trial of code that would be given `dir`. Nothing in the trial changes this tree.
pub fn Tree.trial(self, dir: Dir) -> Trial fails Error uses Random {
  claim if not @unsealed().owns(dir.unsealed()) { fails Error.unknown_handle }
  claim if not @unsealed().nodes.has(dir.unsealed().root) { fails }
  claim if succeeds { result.unsealed().is_copy_of(@unsealed()) }
  claim if succeeds { result.dir().unsealed().root == dir.unsealed().root }

  Trial { recording: Hidden(Recording.new(reveal @volume, reveal dir.key)) }
}

// Returns the handle to give to the code on trial. It stands for `dir`, and works only here.
pub fn Trial.dir(self) -> Dir { dir_of((reveal @recording).start) }

// Returns the calls that have been made so far, for `Tree.replay`. That includes refused ones.
pub fn Trial.steps(self) -> List<Step> { (reveal @recording).steps }

// Returns how each of those steps ended.
pub fn Trial.outcomes(self) -> List<Outcome> { (reveal @recording).outcomes }

// Returns what the calls that succeeded have read and changed.
pub fn Trial.touched(self) -> Touched { (reveal @recording).touched() }

// Returns the steps so far, how each ended, and how the trial's folder now differs from when it
// began. Later calls don't alter it.
pub fn Trial.plan(self) -> Plan { (reveal @recording).plan() }

pub Trial is Folders {
  fn call(edit self, dir: Dir, call: Call) -> Answer fails Error {
    spec before = (old self).unsealed()
    claim if succeeds { before.verdict(dir.unsealed(), call) == :ok(result.reply) }
    claim if fails e { before.verdict(dir.unsealed(), call) == :refused(e) }
    claim if not before.owns(dir.unsealed()) { fails Error.unknown_handle }
    claim if not before.nodes.has(dir.unsealed().root) { fails }
    claim if fails { identical(@unsealed(), before) }
    claim @unsealed().nodes.keeps_outside_of(before.nodes, dir.unsealed().root)
    claim if succeeds { result.is_from_inside(before, dir) }
    claim if succeeds {
      result.opened?.unsealed().root == before.folder_opened(dir.unsealed(), call)
    }

    answer_of((reveal @recording).call(reveal dir.key, call))
  }
}

// A Tree or a Trial can't be named inside the `with` that it provides. This stands for it there, so
// that the host can take or apply a plan while tasks are using it. It's never for untrusted code.
pub type Owner { key: Hidden<Key> }

pub fn Tree.owner(self) -> Owner { Owner { key: Hidden((reveal @volume).root()) } }
pub fn Trial.owner(self) -> Owner { Owner { key: Hidden((reveal @recording).start) } }

// What an Owner's methods call. They take an Owner so that a Dir isn't enough, even for code that
// can reach these ports.
pub port Planning {
  plan_for(owner: Owner) -> Plan fails Error
}

pub port Applying {
  apply_for(owner: Owner, dir: Dir, plan: Plan) -> Applied fails Error
}

// Does what `Trial.plan` does, inside `with Folders, Planning = edit trial`.
pub fn Owner.plan(self) -> Plan fails Error uses Planning { Planning.plan_for(self) }

// Does what `Tree.apply` does, inside `with Folders, Applying = edit tree`.
pub fn Owner.apply(self, dir: Dir, plan: Plan) -> Applied fails Error uses Applying {
  Applying.apply_for(self, dir, plan)
}

pub Trial is Planning {
  fn plan_for(self, owner: Owner) -> Plan fails Error {
    claim fails == not @unsealed().owns(owner.unsealed())

    (reveal @recording).volume.check_brand(reveal owner.key)
    @plan()
  }
}

pub Tree is Applying {
  fn apply_for(edit self, owner: Owner, dir: Dir, plan: Plan) -> Applied fails Error {
    claim if not (old self).unsealed().owns(owner.unsealed()) {
      fails Error.unknown_handle and identical(@unsealed(), (old self).unsealed())
    }

    (reveal @volume).check_brand(reveal owner.key)
    @apply(dir, plan)
  }
}

fn answer_of(take called: (Done, Key?)) -> Answer {
  (done, opened) = take called
  Answer { reply: done.reply, opened: opened.map(key => dir_of(key)) }
}

fn dir_of(key: Key) -> Dir { Dir { key: Hidden(key) } }

// A claim can't say `reveal`, so it reads a seal through these.
fn Dir.unsealed(self) -> Key { reveal @key }
fn Owner.unsealed(self) -> Key { reveal @key }
fn Tree.unsealed(self) -> Volume { reveal @volume }
fn Trial.unsealed(self) -> Volume { (reveal @recording).volume }
