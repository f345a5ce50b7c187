# capdir
A file tree in memory, for giving untrusted code one folder and nothing more. The host owns a `Tree` of folders, files and symbolic links, and hands out `Dir` handles. No mix of `..`, links and renames takes a handle outside its folder. You can also try a plugin on a snapshot, see what it would change as a plan, and apply just that or nothing.

Add it with `stet add PATH local/capdir`, and put `may use Random` under its entry in package.stet. Each tree takes a random mark, so that it can refuse another tree's handles. A plugin that's a package of its own needs just `may use capdir.Folders`.

```stet
import local/capdir { Dir, Folders, Tree }

// Untrusted code gets a Dir, and never the Tree.
fn plugin(dir: Dir) {
  dir.write("../../notes.txt", "hello")  // A `..` at the handle's root stays there.
}

fn main() {
  var tree = Tree.new(:stay_inside)
  root = tree.root()
  with Folders = edit tree { root.make_folder("plugin") }  // Handles work inside this `with`.
  dir = tree.open_folder("plugin")

  // Try it on a snapshot first.
  var trial = tree.trial(dir)
  trial_dir = trial.dir()
  with Folders = edit trial { plugin(trial_dir) }

  // Approve what it did, if that's only to add files and folders. A link can lead anywhere in the
  // plugin's folder, so our next write through it could replace any file there.
  plan = trial.plan()
  if not plan.changes.all(change => change.before is :nothing) { return }
  if plan.changes.any(change => change.after is :link(_)) { return }

  // The tree gets exactly those changes, or none.
  applied = tree.apply(dir, plan)
  if applied is not :applied { return Console.print("refused: {applied}") }
  with Folders = edit tree { Console.print(root.read("plugin/notes.txt").utf8_lossy()) }  // hello
}
```
demo/main.stet is a longer example.

## Calls
Paths are relative, with `/` between names. A call that's refused fails with an `Error`, such as `:missing`, `:link_outside`, `:link_loop` or `:root_removed`.

| On a `Dir` | What it does |
|-|-|
| `read(path)`, `write(path, bytes)` | Reads a whole file, or creates or replaces one. |
| `list(path)` | Lists a folder's names and kinds, sorted by name. `"."` is the handle's own folder. |
| `make_folder(path)` | Makes one empty folder. |
| `make_link(path, target)`, `read_link(path)` | Makes a symbolic link, or returns its target. |
| `rename(path, new_path)` | Moves an entry. Handles go along with their folders. |
| `copy(path, new_path)` | Copies a file, a link, or a folder with all that's under it, in one step. Handles stay with the original. |
| `remove(path)`, `remove_all(path)` | Removes a file, link or empty folder, or an entry with all that's under it. |
| `open_folder(path)` | Returns a handle for a subfolder. |

A copy never replaces or merges, and fails with `:exists` if anything is at `new_path`. A link is copied as a link, with its target as written. It can be refused with `:link_outside` just as in a rename, and then nothing is copied (see Links).

Copying 100,000 files, or 40,000 nested folders, takes about a tenth of a second in an optimized build. In a development build, such as `stet run` makes, each new entry takes longer as the tree grows, and those files take about 20 seconds.

| For the host | What it does |
|-|-|
| `Tree.new(policy)` | Makes an empty tree. |
| `tree.root()`, `tree.open_folder(path)` | Returns a handle for the top, or for a folder. |
| `tree.snapshot()` | Returns a separate copy, which has handles of its own. |
| `tree.trial(dir)` | Returns a snapshot that records. Its `dir()` is the handle to give out, and `steps()`, `outcomes()` and `touched()` say what happened. |
| `trial.plan()` | Returns the steps so far, how each ended, and their net changes. |
| `tree.apply(dir, plan)` | Makes exactly a plan's changes, or makes none and returns why. |
| `tree.owner()`, `trial.owner()` | Returns an `Owner`, which can apply or take a plan while tasks are running. |
| `tree.replay(dir, steps)` | Makes recorded calls starting from `dir`, and returns each outcome. Steps are plain data, so you can save them in a record of your own. |

`touched()` has the paths that were `read` and those that were `changed`, as they were at the time. A rename or a copy that succeeds has its source among those read, and its new path among those changed. A rename's source is changed too. **A path that was read may stand for all that's under it,** since a plugin can rename or copy `conf` to `t`, and then read `t/key`. So to see whether it may have read `conf/key`, look for that path and for each folder above it.

A replay only repeats a trial if the folder hasn't changed in between. It tries the refused steps too, and they may succeed now. To hold a plugin to what you approved, apply its plan.

Several tasks may share a tree or a trial. There are no quotas, so a few dozen copies that each double a folder can fill the memory. A trial keeps all that was read and written in memory, along with the whole path of all that it touched. For 20,000 nested folders, those paths take about 800 MB.

## Plans
A `Plan` has `steps`, `outcomes` and `changes`. It's plain data, so you can print it or save it in a record of your own.

There's a `Change` for each path that differs from when the trial began, sorted byte for byte. Its `path` is from the trial's folder, and goes through no link. Its `before` and `after` are each `:nothing`, `:folder`, `:file(bytes)` or `:link(target)`. Under a folder that was made, removed, moved or copied, each path that differs has a change of its own. A move is a removal and a creation. A link whose fence is now at another path is listed too, even if it has the same target.

A path where one folder has taken the place of another is a change from `:folder` to `:folder`, since any handles for the old one move or end. What's under that path is listed only where it differs. A folder that's moved away and back is no change. A plan that leaves such a path out is refused, even one that an earlier version saved.

`tree.apply(dir, plan)` fails as any call does if the handle is dead or another tree's. Otherwise it returns one of these, whoever wrote the plan. A plan that's refused changes nothing, and can be tried again.

| Answer | Meaning |
|-|-|
| `:applied` | Every step ended as the plan says, and made exactly the changes listed. The tree is as a replay would leave it. |
| `:step_differs(position)` | This is the first step that would end differently, counting from 0. |
| `:changes_differ(paths)` | The steps would end the same, but the changes would differ from those listed at these paths. |

A tree or a trial can't be named inside its own `with`. To take or apply a plan there, get its `Owner` first, and keep that from untrusted code. Each call happens as one step. This example needs `import tasks`, and `Planning` among the names that you import from capdir.
```stet
owner = trial.owner()
with Folders, Planning = edit trial {
  tasks.all(() => plugin(trial_dir), () => Console.print("{owner.plan().changes}"))
}
```
For a tree, that's `owner.apply(dir, plan)` inside `with Folders, Applying = edit tree`.

Taking or applying a plan looks at all of the folder. Applying one also copies the whole tree once, and starting a trial does so twice, but copies share the bytes of files. With 500,000 files, all three together take about half a second. A plan spells out each path that it lists, so moving, copying or replacing a very deep folder takes memory as `touched()` does.

## Printing
A plan prints with a line for each step and for each change. This is `Console.print("{plan}")` for a plugin that wrote `a`, failed to read `nope` and listed its folder.
```text
Plan {
  step 0: write("a", "hi") -> ok(done)
  step 1: read("nope") -> refused(missing)
  step 2: list(".") -> ok(entries([Entry { name: "a", kind: file }]))
  Change { path: "a", before: nothing, after: file("hi") }
}
```
Its parts print alone too, each on one line, and so do a listing, `touched()` and the answer from `apply`. Nothing is left out or cut short, so two different values of one kind never print alike. A log does cut long text, so use `Console.print` for what a person approves.

Names, targets and contents are in quotation marks. Every byte in them is written as `\xhh`, unless it's printable ASCII other than `"` and `\`. So a line break is `\x0a`, a quotation mark is `\x22` and `é` is `\xc3\xa9`, and no name can start a line or pass for another.

A string or a list that you take out of these, such as `change.path`, is an ordinary one and isn't quoted this way. Nor is what `read_link` returns, and Stet won't print the bare bytes from `read`. To show those safely, print `Item.link(target)` or `Item.file(bytes)`.

## Links
One path may go through 40 links. One more fails with `:link_loop`.

A target may have at most 4,095 bytes, as it's written. `make_link` refuses a longer one with `:invalid_path`, as it does an empty one. The paths that calls are given may be of any length.

Every link has a *fence*, which is the folder of the handle that made, moved or copied it. Once a path has followed a link, that fence counts as the handle's root does for all the rest of the path, whoever's handle it is. So a plugin's links never lead the host out of the plugin's folder, even if one of their names later becomes a link of the host's, and even once it has collected the plugin's output.

**A plugin's links can lead anywhere in the plugin's folder, so a write through one can replace any file there.** If it links `out/log` to `../conf/key`, your next write to `out/log` replaces the key. That's why the first example and the demo decline any plan with a change that ends in a link.

A fence never gets wider. If a folder is moved out of it, that folder becomes the fence of the links that go along, and moving a link out by itself fails with `:link_outside`. To find those links, a rename looks at everything that it moves. Fences belong to the tree, so links that you copy to a real disk lose them.

A copy's links get the fences that a rename would give them, and the original's keep theirs. So a link that's copied out of its fence by itself fails with `:link_outside`, and if a folder is copied out of a plugin's, the plugin's links in the copy lead nowhere but into it. A fence that's copied along with its links holds them at the same place in the copy.

The policy says what becomes of a link that points out.
- **`:may_point_outside`** lets a handle make a link to anywhere, and never refuses a rename or a copy for where a link points. Following a link fails with `:link_outside` if its target is absolute, or climbs above the handle's root or the fence of any link that the path has followed, even if it would come back in.
- **`:stay_inside`** refuses to let a handle make a link that leads out of its folder, or rename or copy one so that it does. A target has to be relative, with any `..` at its start. If a link still climbs above a fence, or above the root of a narrower handle that follows it, it's held there.

## What's proved
These hold for every tree, path and call, on a `Tree` and on a `Trial`.
- **Paths.** A path ends inside the handle's folder, just where `route` in core/routes.stet says. A `..` at the root stays there, so putting `../` before a path changes nothing. Resolving one always ends, and follows at most 40 links.
- **Replies.** A call gives just the reply or the error that core/verdicts.stet says, so a valid one is never refused. All that a call reads or lists is inside the handle's folder, and a listing has every entry, sorted by name. A handle that's opened is for the very folder that was named, and a call that only reads changes nothing.
- **Changes.** A write stores its bytes, a new folder or link is where it was asked for, a renamed entry has its new name, and a removed one is gone. That a rename keeps the bytes and link targets of what it moves is only tested.
- **Copies.** A copy has the same names, bytes and link targets as its original at every path, and nothing more. All of its entries are new, and all else is as it was, including the original. Targets are the same as written, so a copied link may lead somewhere else (see Links).
- **The outside is hidden.** A call's reply or error depends only on the policy and on what's under the handle's folder. The proof compares one call on two trees whose entries there have the same internal ids and fences. It says nothing of timing.
- **The outside is safe.** No call changes anything outside its handle's folder. A call that fails leaves the tree as it was, and no call cuts a folder off from the top.
- **Dead and foreign handles.** A handle fails every call if its folder is gone, or if it has another tree's mark. It can't start a trial either, and a replay from it refuses every step and changes nothing.
- **Replays.** A replay never reaches or changes anything that was outside the handle's folder when it began, whatever handles it opens. It makes up no reply. That it makes each step's call in turn, on the right handle, is only tested.
- **Trials.** A trial starts from an exact copy, with a handle for the same folder, and records each call on its handles and how it ended.
- **A plan's changes.** They list every path whose entry differs from when the trial began, even by a moved fence or by being another folder, and no other. Each has the right before and after, and they're sorted.
- **Applying a plan.** A plan applies just when a replay of its steps would have the outcomes and changes that it lists. The tree is then as that replay would leave it, and nothing outside the handle's folder has changed. Otherwise the tree is left as it was, and the refusal has the first step or all the paths that differ. A dead or foreign handle fails and changes nothing, and so does a foreign `Owner`.
- **Plans and handles.** If applying a plan ends a handle, or leaves its folder at another path, the plan lists the path where that folder was.
- **Targets.** No link has a target of more than 4,095 bytes.
- **Fences.** A path that follows a link ends inside that link's fence, whatever comes after the link. Under either policy, a link that a handle makes, moves or copies is fenced inside that handle's folder. A link is always under its fence, and no call makes a fence wider. If a link's fence is copied along with it, the new link's fence is at the same place in the copy. Otherwise it's the copy itself, or a folder that's no wider than the original's fence.
- **`:may_point_outside`.** Following a link that climbs above the root or a fence is refused. A link is never bent: unless it's refused as outside, a path with no `..` of its own ends just where it would with no handles or fences. One that has its own `..` is covered by Paths, above.
- **`:stay_inside`.** A handle can't make, move or copy a link whose own target leads out of the handle's folder. Nor can it make one that leads out through the links that are already there.
- **Quoting.** A quoted name, target or file is all printable ASCII, has no quotation mark but the two around it, and reads back as the same bytes.

Most of these rules are proved of the public methods. Some are proved of the code just under them, and the few lines in between are only tested. Those are where a path ends, what a call leaves inside the folder, where fences go, what a trial records, what a plan lists, and taking or applying a plan through an `Owner`.

The compiler keeps other code from making a `Dir` or an `Owner`, from using a `Dir` to take or apply a plan, and from opening, comparing or printing a `Dir`, an `Owner`, a `Tree` or a `Trial`. Nor can a `Tree` or a `Trial` be copied, mark and all. test/sealed.sh tries each of those, and checks that `trace` shows only a seal. Two trees have different marks only by chance (126 bits), so don't give real trees a fake `Random`.

## What's only tested
These are tested with examples, and most also with random calls or against a plain model.
- That a change leaves the other entries inside the folder alone, so that a copy and its original stay separate.
- That each of `Dir`'s methods sends the right `Call`.
- That a whole sequence of calls can't tell two trees apart, when they differ only outside.
- That a rename or a copy narrows a fence no more than it has to.
- That a removed folder never comes back for an old handle.
- That a trial leaves the real tree alone, that `touched()` names what changed, and that a replay repeats a trial.
- That when a trial reads a file, the paths read have that file's first path or a folder above it.
- That a trial's plan applies if the folder hasn't changed, that it lists no path twice, and that the answer to a plan doesn't depend on what's outside.
- That once a plan has passed the first example's approval or the demo's, no link that it made, moved or copied sends the host's write to another file.
- That a printed value has all of its parts and quotes each name, so that different values print differently.
- That a program that has added the package can print and save each type of plain data, and run this page's examples. And that what was saved as JSON or bytes still opens.
- That tasks can share a tree or a trial, even while plans are taken and applied.
- That walks over the tree end, as in `rename`, `copy` and `remove_all`. They're run on trees 40,000 deep and wide, and renames of that many links are timed under both policies. So are copies of 100,000 files, and of 40,000 nested folders with their links. A plan of 1,000 writes is timed among 500,000 files, and among 40,000 nested folders.

A few things are checked at run time, and would panic if they were wrong: that a reply is of the kind that its call asks for, that what a trial touched is inside its folder, that a trial or a plan hasn't removed the folder that it starts from, and that a count of levels doesn't overflow.
