# Notes

## Open questions
None.

## Rules that must always hold
1. A handle never reaches anything outside its folder, whatever mix of `..`, links and renames it tries, and no reply or refusal depends on what's out there. The same goes for a plan that's applied to it, whoever wrote the plan. A `..` at its root stays there.
2. Nobody can forge a handle, look inside one or print one, or use one alone to take or apply a plan. Nor can an owner, a tree or a trial be printed.
3. Once a handle's folder is removed, every call on it fails, for good.
4. A call or a plan that's refused changes nothing, not even a handle or a fence. Any other happens whole, so no task sees it half done.
5. No rename cuts a folder off from the tree.
6. Following links always ends, and a loop is reported. No link has a target of more than 4,095 bytes.
7. Under either policy, no link that a handle makes, moves or copies leads any handle out of that handle's folder. If the link is moved or copied out of that folder, it leads nowhere but into the folder that went with it.
8. If the host lets links point outside, following such a link is refused. A link's target is followed as it's written, or refused, and is never bent to end somewhere else. If the host doesn't, every link resolves inside.
9. A copy has the same names, bytes and link targets as its original, and is separate from it. Making the copy, or writing or removing an entry of one, leaves the other as it was.
10. Trying a plugin out never changes the real tree. If the folder hasn't changed since the trial began, a replay of its calls does the same again, and its plan applies.
11. If a trial reads a file that was there when it began, the paths read have that file's first path, or a folder above it that was renamed or copied.
12. A plan that applies makes exactly the changes that it lists. If it moves or ends a handle, those include the path where that handle's folder was.
13. A plan that was saved before still opens.
14. A program that has added the package can print all the plain data that it returns, and two different values of one kind never print alike. No name, target or contents in one can pass for another entry or start a new line. This doesn't cover bare bytes and strings, such as what `read` and `read_link` return or `change.path`, which are printed as README.md says.
15. Every example in README.md builds and runs as shown, in a program that has added the package.

## Other rules
- To "open" a file is to read or write all of it by its path. Only folders have handles.
- There are no quotas, so a plugin or a list of steps can use any amount of memory. Each copy can double the number of entries.
- Doubled and trailing slashes are ignored, so `a/` is `a`, even if that's a file.
- An empty path, an absolute path and one with a NUL are refused. Any other character may be in a name, even a backslash, and names are compared byte for byte.
- A link's path is checked before its target, so a name that's taken is refused as `:exists` even if the target is empty or too long. Such a target is refused before it's asked where it leads. An old plan that made a longer one still opens, and differs at that step.
- A `..` goes to the real parent of where the path has got to, and not back along a link. Once a path has followed a link, even its own `..` stays at that link's fence.
- `read`, `write`, `list` and `open_folder` follow a link at the end of a path, and the other calls act on the link itself. A write through a dangling link creates its target.
- An absolute link counts as outside for every handle, even the one for the top. So does a link that climbs out and comes back in.
- A path to rename, copy or remove has to end in a name, so a handle can't move, copy or remove its own root.
- A rename replaces a file or link with a file or link, or an empty folder with a folder. That ends the handles for the folder that's replaced. Renaming an entry to itself does nothing.
- A copy's paths are resolved as a rename's are. It's refused as a rename is, and in the same order, for a bad path, a missing entry, a path that doesn't end in a name, or a folder that would go under itself. Then it's refused as `:exists` if anything is at the new path, even the entry itself. Its links are looked at last.
- A copy is refused for its links just where a rename is: for a link that's copied out of its fence alone, and under `:stay_inside`, for a link whose copy would lead outside the handle. One such link stops a whole folder from being copied.
- Under `:stay_inside`, "every link must resolve inside" means two things. A handle can't make a link that leaves its folder, or rename or copy one so that it does. And a link that still climbs too far is held at its fence, or at the root of the handle that follows it.
- Under `:stay_inside`, a rename or a copy is refused if any link that it moves or makes would then lead outside its handle, even a link that a wider handle made. They look at just each link's own target, and `make_link` also follows the links that its target goes through.
- A rename makes the renaming handle's folder the fence of every link that it moves, unless the link has a narrower one. So once a plugin has moved a link of the host's, or a folder above it, that link can be refused (`:may_point_outside`) or end somewhere else (`:stay_inside`).
- A copied link gets the fence that a rename to the same path would give it. If that's one of the folders being copied, it gets that folder's copy. The original keeps its own fence.
- A link can't be moved or copied out of its fence alone, even by a plugin that has both handles. It has to make the link again with the wider one.
- A handle keeps its folder when that's moved out from under the handle that it was derived from. When the folder is copied, the handle stays with the original.
- A replay tries every step, even one that the trial refused, and carries on however it ends. On a tree that has changed, it can then touch what `touched()` didn't name. A step whose handle was never opened fails with `:unknown_handle`.
- A trial doesn't record a call that's made with another tree's handle.
- `touched()` has the place where each successful call ended. It leaves out the links on the way, and what's under a folder that was moved, copied or removed. Renaming an entry to itself counts as reading and changing it.
- A file or a link that's removed and made again as it was isn't a change, since only folders have handles.
- A change doesn't say where a link's fence is. So a plan that makes a link applies with whatever fence its replay gives that link now.
- The order of an edited plan's changes doesn't count. A path that's listed twice is refused, even if both entries are right.
- If a plan has more steps than outcomes, or fewer, it differs at the first position that has only one of the two. It prints with `no call` or `no outcome` for the one that's missing.
- A step on a handle that another step opened prints as `read("a") on the handle from step 3`.
- An error prints as its message when it's alone, and by its name in an outcome, as in `refused(missing)`.
- Errors never hold a path, so a plan's refusal is returned, and isn't an error. What a call returns, and what a trial recorded, is ordinary data that its holder may print.
