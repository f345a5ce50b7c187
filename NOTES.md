# Notes

## Open questions
None.

## Rules that must always hold
1. A handle never reaches anything outside its folder, whatever mix of `..`, links and renames it tries, and no reply or refusal depends on what's out there. The same goes for a plan that's applied to it, whoever wrote the plan. A `..` at its root stays there.
2. Nobody can forge a handle, look inside one or print one, or use one alone to take or apply a plan. Nor can an owner, a tree or a trial be printed.
3. Once a handle's folder is removed, every call on it fails, for good.
4. A call or a plan that's refused changes nothing, not even a handle or a fence. Any other happens whole, so no task sees it half done.
5. No rename cuts a folder off from the tree.
6. Following links always ends, and a loop is reported. No link has a target of more than 4,095 bytes.
7. Under either policy, no link that a handle makes, moves or copies leads any handle out of that handle's folder. If the link is moved or copied out of that folder, it leads nowhere but into the folder that went with it.
8. If the host lets links point outside, following such a link is refused. A link's target is followed as it's written, or refused, and is never bent to end somewhere else. If the host doesn't, every link resolves inside.
9. A copy has the same names, bytes and link targets as its original, and is separate from it. Making the copy, or writing or removing an entry of one, leaves the other as it was.
10. Trying a plugin out never changes the real tree. If the folder hasn't changed since the trial began, a replay of its calls does the same again, and its plan applies.
11. If a trial reads a file that was there when it began, the paths read have that file's first path, or a folder above it that was renamed or copied.
12. A plan that applies makes exactly the changes that it lists. If it moves or ends a handle, those include the path where that handle's folder was.
13. A plan that was saved before still opens.
14. A program that has added the package can print all the plain data that it returns, and two different values of one kind never print alike. No name, target or contents in one can pass for another entry or start a new line. This doesn't cover bare bytes and strings, such as what `read` and `read_link` return or `change.path`, which are printed as README.md says.
15. Every example in README.md builds and runs as shown, in a program that has added the package.

## Other rules
### Paths and calls
- To "open" a file is to read or write all of it by its path. Only folders have handles.
- Doubled and trailing slashes are ignored, so `a/` is `a`, even if that's a file. `a/.` has to be a folder.
- An empty path, an absolute path and one with a NUL are refused. Any other character may be in a name, and names are compared byte for byte.
- `read`, `write`, `list` and `open_folder` follow a link at the end of a path, and the other calls act on the link itself. A write through a dangling link creates its target.
- A path to rename, copy or remove has to end in a name, so a handle can't move, copy or remove its own root.
- A rename replaces a file or link with a file or link, or an empty folder with a folder. That ends the handles for the folder that's replaced. Renaming an entry to itself does nothing.
- A copy is refused as a rename is, and in the same order, for a bad path, a missing entry, a path that doesn't end in a name, or a folder that would go under itself. Then it's refused if the new path is taken, even by the entry itself. Its links are looked at last.
- Errors never hold a path.

### Links
- A link's path is checked before its target, so a name that's taken is refused as `:exists` even if the target is empty or too long. Such a target is refused before it's asked where it leads.
- A `..` goes to the real parent of where the path has got to, and not back along a link. Under either policy, a path's own `..` stays at the fence of a link that it has followed, with no error.
- An absolute link counts as outside for every handle, even the one for the top. So does a link that climbs out and comes back in.
- Under `:stay_inside`, a whole rename or copy is refused if any link that it moves or makes would then lead outside its handle, even a link that a wider handle made. They look at just each link's own target. Under `:may_point_outside`, neither is refused for where a link points.
- A link can't be moved or copied out of its fence alone even by a plugin that has both handles. It has to make the link again with the wider one.

### Trials, replays and plans
- A trial doesn't record a call that's made with another tree's handle.
- `touched()` has the place where each successful call ended. It leaves out the links on the way, and what's under a folder that was moved, copied or removed.
- A rename or a copy counts as reading its source and changing its new path. A rename changes its source too, even if that's also its new path.
- A replay carries on however a step ends. A step whose handle was never opened fails with `:unknown_handle`.
- A file or a link that's removed and made again as it was isn't a change, even under a folder that was replaced. Nor is a folder that's moved away and back.
- A change doesn't say where a link's fence is. So a plan that makes a link applies with whatever fence its replay gives that link now.
- The order of an edited plan's changes doesn't count. A path that's listed twice is refused, even if both entries are right.
- If a plan has more steps than outcomes, or fewer, it differs at the first position that has only one of the two.
- A plan that an earlier version saved is refused if it leaves out a replaced folder, or makes a target that's now too long.

### Printing
- A plan whose steps and outcomes don't pair up prints `no call` or `no outcome` for the one that's missing.
- A step on a handle that another step opened prints as `read("a") on the handle from step 3`.
- An error prints as its message when it's alone, and by its name in an outcome.
