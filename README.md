# capdir
capdir lets a program, the *host*, give a plugin or other untrusted code one folder and nothing more. The host owns a `Tree` of folders, files and symbolic links, which lives in memory. It gives the plugin a `Dir`, which is a handle for one folder, and no mix of `..`, links and renames takes that handle outside.

## Running a plugin
Add the package with `stet add PATH local/capdir`, and put `may use Random` under its entry in package.stet. Each tree takes a random mark, so that it can refuse another tree's handles. A plugin that's a package of its own needs just `may use capdir.Folders`.

This host runs its plugin in a *trial*, which is a snapshot that records each call. It looks over the trial's *plan*, which lists what changed, and then applies that to the real tree.
```stet
import local/capdir { Dir, Folders, Tree }

// Untrusted code gets a Dir, and never the Tree.
fn plugin(dir: Dir) {
  dir.write("../../notes.txt", "hello")  // A `..` at the handle's root stays there.
}

fn main() {
  var tree = Tree.new(:stay_inside)
  root = tree.root()
  with Folders = edit tree { root.make_folder("plugin") }  // Handles work inside this `with`.
  dir = tree.open_folder("plugin")

  // Try it on a snapshot first.
  var trial = tree.trial(dir)
  trial_dir = trial.dir()
  with Folders = edit trial { plugin(trial_dir) }

  // Approve what it did, if that's only to add files and folders. A link can lead anywhere in the
  // plugin's folder, so our next write through it could replace any file there.
  plan = trial.plan()
  if not plan.changes.all(change => change.before is :nothing) { return }
  if plan.changes.any(change => change.after is :link(_)) { return }

  // The tree gets exactly those changes, or none.
  applied = tree.apply(dir, plan)
  if applied is not :applied { return Console.print("refused: {applied}") }
  with Folders = edit tree { Console.print(root.read("plugin/notes.txt").utf8_lossy()) }  // hello
}
```
There's a longer example in demo/main.stet. Before you write a host of your own, read [What can hurt a host](#what-can-hurt-a-host).

## Calls
Paths are relative, have `/` between names, and may be of any length. A call that's refused fails with an `Error`, such as `:missing`, and changes nothing.

| On a `Dir` | What it does |
|-|-|
| `read(path)`, `write(path, bytes)` | Reads a whole file, or creates or replaces one. |
| `list(path)` | Lists a folder's names and kinds, sorted by name. `"."` is the handle's own folder. |
| `make_folder(path)` | Makes one empty folder. |
| `make_link(path, target)`, `read_link(path)` | Makes a symbolic link, or returns its target. |
| `rename(path, new_path)` | Moves an entry. Handles go along with their folders. |
| `copy(path, new_path)` | Copies a file, a link or a whole folder, or fails with `:exists` if the new path is taken. Handles stay with the original. |
| `remove(path)`, `remove_all(path)` | Removes a file, link or empty folder, or an entry with all that's under it. |
| `open_folder(path)` | Returns a handle for a subfolder. |

| For the host | What it does |
|-|-|
| `Tree.new(policy)` | Makes an empty tree, with one of the two policies for links. |
| `tree.root()`, `tree.open_folder(path)` | Returns a handle for the top, or for a folder. |
| `tree.snapshot()` | Returns a separate copy, which has handles of its own. |
| `tree.trial(dir)`, `trial.dir()` | Starts a trial of a folder, or returns the handle to give out there. |
| `trial.steps()`, `trial.outcomes()` | Returns the calls so far, or how each ended. |
| `trial.touched()` | Returns the paths that were `read` and `changed`, as they were at the time. |
| `trial.plan()` | Returns the steps, their outcomes and their net changes. |
| `tree.apply(dir, plan)` | Makes exactly a plan's changes, or makes none and returns why. |
| `tree.replay(dir, steps)` | Makes recorded calls starting from `dir`, and returns each outcome. |

## Links
A link's target may have at most 4,095 bytes, and `make_link` refuses a longer or empty one with `:invalid_path`. One path may go through 40 links, and one more fails with `:link_loop`.

A plugin might leave a link to trick the host, whose handle reaches further. So every link has a *fence*, which starts as the folder of the handle that made it. Once a path has followed a link, the rest of that path can't climb above the fence, whoever's handle it is.

A fence never gets wider. When a handle moves or copies a link, the link at the new path is fenced inside that handle's folder. If a folder is moved or copied out of a fence, it becomes the fence of the links that go along. Taking a link out of its fence by itself fails with `:link_outside`.

The tree's policy says what becomes of a link that points out.
- **`:may_point_outside`** lets a handle make a link to anywhere. Following it fails with `:link_outside` if its target is absolute, or climbs above a fence or the handle's root.
- **`:stay_inside`** doesn't let a handle make, move or copy a link so that it leads out of the handle's folder. A target has to be relative, with any `..` at its start. If a link still climbs above a fence, or above the root of a narrower handle that follows it, it's *held*, which means that the extra `..` does nothing.

## Plans
A `Plan` has `steps`, `outcomes` and `changes`. They're all plain data, so you can print them or save them in a record of your own.

There's a `Change` for each path that differs from when the trial began, sorted byte for byte. Its `path` is from the trial's folder, and goes through no link. Its `before` and `after` are each `:nothing`, `:folder`, `:file(bytes)` or `:link(target)`. A move is a removal and a creation, of everything that moved. A folder that has taken another's place is listed too, since the old one's handles move or end, and so is a link whose fence is now at another path.

`tree.apply` fails as any call does if the handle's folder is gone, or if it's another tree's. Otherwise it returns one of these. A plan that's refused changes nothing, and can be tried again.

| Answer | Meaning |
|-|-|
| `:applied` | Every step ended as the plan says, and made exactly the changes listed. |
| `:step_differs(position)` | This is the first step that would end differently, counting from 0. |
| `:changes_differ(paths)` | The steps would end the same, but the changes would differ at these paths. |

Several tasks may share a tree or a trial, and each call happens as one step. You can't name either one inside its own `with`, so to take or apply a plan there, get its `Owner` first. This example needs `import tasks`, and `Planning` among the names that you import from capdir.
```stet
owner = trial.owner()
with Folders, Planning = edit trial {
  tasks.all(() => plugin(trial_dir), () => Console.print("{owner.plan().changes}"))
}
```
For a tree, call `owner.apply(dir, plan)` inside `with Folders, Applying = edit tree`.

## Printing
This is what `Console.print("{plan}")` shows for a plugin that wrote `a`, failed to read `nope` and listed its folder.
```text
Plan {
  step 0: write("a", "hi") -> ok(done)
  step 1: read("nope") -> refused(missing)
  step 2: list(".") -> ok(entries([Entry { name: "a", kind: file }]))
  Change { path: "a", before: nothing, after: file("hi") }
}
```
A plan's parts print alone too, each on one line, and so do a listing, `touched()` and the answer from `apply`. Nothing is cut short. Names, targets and contents are quoted, with each byte written as `\xhh` unless it's printable ASCII other than `"` and `\`, so no name can start a line or pass for another.

## What can hurt a host
### Handles
- **A plugin's handles follow a folder that you rename out,** so the plugin can still change it, even once you've removed its own folder. Publish by `copy` instead.
- **An `Owner` can take or apply plans,** so keep it from untrusted code, as you do the tree and the trial.
- **Two trees have different marks only by chance** (126 bits), so don't give real trees a fake `Random`.

### Links and names
- **A plugin's link can lead anywhere in the plugin's folder.** If it links `out/log` to `../conf/key`, your next write to `out/log` replaces the key. That's why the first example and the demo decline any change that ends in a link.
- **An approval sees only changes,** so a link that was already there still redirects your write.
- **Under `:stay_inside`, a link that's held can read or write another file, with no error.** If a plugin links `out/up` to `../data`, and you copy its `out` to your `pub`, then `pub/up` leads to `pub/data`. `:may_point_outside` refuses to follow that link instead.
- **A name may have a backslash,** as in `..\..\x`, so check names before you write them to a real disk. Links lose their fences there too.

### What a trial shows
- **A replay can do what its trial didn't,** if the folder has changed. It tries the refused steps too, and they may succeed now. To hold a plugin to what you approved, apply its plan.
- **A path that was read may stand for all that's under it,** since a plugin can rename or copy `conf` to `t`, and then read `t/key`. To see whether it may have read `conf/key`, look in `touched()` for that path and for each folder above it.
- **Bare strings aren't quoted,** such as `change.path` or what `read_link` returns, and nor are lists of them. To show a target or a file's bytes safely, print `Item.link(target)` or `Item.file(bytes)`.
- **A log cuts long text,** so use `Console.print` for what a person approves.

### Memory and time
- **There are no quotas.** A few dozen copies that each double a folder can fill the memory.
- **A trial keeps all that was read and written,** along with the whole path of all that it touched. For 20,000 nested folders, those paths take about 800 MB. A plan that moves, copies or replaces such a folder spells out its paths too.
- **Taking or applying a plan looks at all of the folder.** Applying one also copies the whole tree once, and starting a trial does so twice, though copies share the bytes of files. With 500,000 files, all three together take about half a second.
- **A rename looks at everything that it moves,** to find the links.
- **Copying or removing a large folder is slow in a development build,** such as `stet run` makes, where each entry takes longer as the tree grows. Copying 100,000 files takes about 20 seconds there, and removing them takes several. An optimized build copies those, or 40,000 nested folders, in about a tenth of a second.

## What's proved
These hold for every tree, path and call, on a `Tree` and on a `Trial`.
- **Paths stay inside.** A path ends inside the handle's folder, just where core/routes.stet says, and a `..` at the root stays there. Resolving one always ends, and follows at most 40 links. No target has more than 4,095 bytes.
- **The outside is safe and hidden.** No call reads or changes anything outside its handle's folder, or cuts a folder off from the top. Its reply or error depends only on the policy and on what's inside. That proof compares one call on two trees whose entries there have the same internal ids and fences, and says nothing of timing.
- **Replies are right.** A call gives just the reply or the error that core/verdicts.stet says, so a valid one is never refused. A listing is whole and sorted, and a new handle is for the folder that was named.
- **Changes happen.** A write stores its bytes, a new folder or link is where it was asked for, a renamed entry has its new name, and a removed one is gone. A call that fails or only reads changes nothing.
- **Copies are exact.** A copy has just the names, bytes and link targets of its original. All of its entries are new, and all else is as it was.
- **Dead and foreign handles do nothing.** If a handle's folder is gone, or it has another tree's mark, every call, trial, replay and plan from it is refused. So is a foreign `Owner`.
- **Fences hold.** A path that follows a link ends inside that link's fence. A link that a handle makes, moves or copies is fenced inside that handle's folder. A link is always under its fence, and no call makes a fence wider. A fence that's copied is at the same place in the copy. Any other copied link is fenced by the copy itself, or by a folder no wider than the original's fence.
- **The policies hold.** Under `:may_point_outside`, following a link above the root or a fence is refused. Unless it's refused as outside, a path with no `..` of its own ends just where it would with no handles or fences. Under `:stay_inside`, a handle can't make, move or copy a link whose own target leads out of its folder, or make one that leads out through the links already there.
- **Trials and replays keep to their folder.** A trial starts from an exact copy, with a handle for the same folder, and records each call and how it ended. A replay makes up no reply, and never reaches or changes what was outside the folder when it began.
- **A plan's changes are exact.** They list every path that differs and no other, in order, each with the right before and after.
- **A plan applies just when a replay would have its outcomes and changes.** The tree is then as that replay would leave it, and the plan lists the old path of every handle that it moved or ended. Otherwise nothing changes, and the refusal has the first step or all the paths that differ.
- **Quoting is safe.** A quoted name, target or file is all printable ASCII, has no quotation mark but the two around it, and reads back as the same bytes.

Most of these are proved of the public methods. Some are proved of the code just under them, and the few lines in between are only tested. Those are where a path ends, what a call leaves inside the folder, where fences go, what a trial records, what a plan lists, and taking or applying a plan through an `Owner`.

The compiler keeps other code from forging, opening, comparing or printing a `Dir`, an `Owner`, a `Tree` or a `Trial`, from copying the last two, and from using a `Dir` alone to take or apply a plan. The script test/sealed.sh tries each of those, and checks that `trace` shows only a seal.

## What's only tested
These are tested with examples, and most also with random calls or against a plain model.
- A change leaves the other entries inside the folder alone, so a copy and its original stay separate. A rename keeps the bytes and link targets of what it moves.
- Each of `Dir`'s methods makes the right call, and a replay makes each step's call in turn, on the right handle.
- Neither a whole sequence of calls nor a plan can tell two trees apart, when they differ only outside.
- A rename or a copy narrows a fence no more than it has to.
- A removed folder never comes back for an old handle.
- A trial leaves the real tree alone. Its `touched()` names what changed, and has the first path of each file that it read, or a folder above it.
- If the folder hasn't changed, a replay repeats a trial, and its plan applies. That plan lists no path twice.
- Once a plan has passed the first example's approval or the demo's, no link that it made, moved or copied sends the host's write to another file.
- A printed value has all of its parts and quotes each name, so different values print differently.
- A program that has added the package can print and save all the plain data, and run this page's examples. What was saved as JSON or bytes still opens.
- Tasks can share a tree or a trial, even while plans are taken and applied.
- Walks over the tree end, as in `rename`, `copy` and `remove_all`. They're run on trees 40,000 deep and wide, and large renames, copies and plans are timed.

Three things are checked at run time, and would panic if they were wrong. A reply has to be of the kind that its call asks for, what a trial touched has to be inside its folder, and a trial or a plan can't have removed the folder that it starts from.
