# Notes

## Open questions
- **What does "if they may not, every link must resolve inside" ask for?** It could mean that a link to the outside can't be made, or that following one is held at the handle's root. Under `:stay_inside` we do both. A handle can't make a link that leaves its folder, or rename one so that it does. A link can still be inside for a wide handle and outside for a narrower one, and there its extra `..` segments stay at the narrower handle's root. A link that a handle made or moved is held in that handle's folder for every handle that follows it, even the host's.
- **May a link be moved out of the folder of the handle that made it?** Under `:stay_inside`, a folder that's moved out holds its links inside itself, and a link can't be moved out alone. The tree can't tell a host from a plugin with two handles, so this binds that plugin too. It has to make the link again with its wider handle. Allowing the move would let a plugin's result lead the host anywhere.
- **Should a replay stop when a step ends differently than in the trial?** It doesn't know the trial's outcomes, and carries on. On a tree that has changed, it can then touch what `touched()` didn't name.
- **Should there be quotas?** The spec gives none, so a plugin or a list of steps can use any amount of memory.
- **Does "open" mean a handle for a file?** We took it to mean reading or writing a whole file by its path. Only folders have handles.

## Rules that must always hold
1. A handle never reaches anything outside its folder, whatever mix of `..`, links and renames it tries. A `..` at its root stays there. No reply or refusal depends on what's outside.
2. Nobody can forge a handle, look inside one or print one.
3. Following links always ends, and a loop is reported.
4. Once a handle's folder is removed, every call on it fails, for good.
5. Under either policy, no link that a handle makes or moves leads any handle out of that handle's folder. If the link is taken out of that folder, it leads nowhere but into the folder that went with it.
6. If the host lets links point outside, following such a link is refused. A link's target is followed as it's written, or refused, and is never bent to end somewhere else. If the host doesn't, every link resolves inside.
7. A call that fails changes nothing, and no rename cuts a folder off from the tree.
8. Trying a plugin out never changes the real tree, and replaying its calls on the same snapshot does the same again.

## Other rules
- Doubled and trailing slashes are ignored, so `a/` is `a`, even if that's a file.
- An empty path, an absolute path and one with a NUL are refused. Any other character may be in a name, even a backslash, and names are compared byte for byte.
- A `..` goes to the real parent of where the path has got to, and not back along a link. Once a path has followed a link, even its own `..` stays at that link's fence.
- `read`, `write`, `list` and `open_folder` follow a link at the end of a path, and the other calls act on the link itself. A write through a dangling link creates its target.
- An absolute link counts as outside for every handle, even the one for the top. So does a link that climbs out and comes back in.
- A path to rename or remove has to end in a name, so a handle can't move or remove its own root.
- A rename replaces a file or link with a file or link, or an empty folder with a folder. That ends the handles for the folder that's replaced. Renaming an entry to itself does nothing.
- Under `:stay_inside`, a rename is refused if any link that it moves would then lead outside the renaming handle, even a link that a wider handle made. A rename looks at just each link's own target, and `make_link` also follows the links that its target goes through.
- A rename makes the renaming handle's folder the fence of every link that it moves, unless the link has a narrower one. So once a plugin has moved a link of the host's, or a folder above it, that link can be refused (`:may_point_outside`) or end somewhere else (`:stay_inside`).
- A handle keeps its folder when that's moved out from under the handle that it was derived from.
- A replay carries on after a refused step. A step whose handle was never opened fails with `:unknown_handle`.
- A trial doesn't record a call that's made with another tree's handle.
- `touched()` has the place where each successful call ended. It leaves out the links on the way, and what's under a folder that was moved or removed.
- Errors never hold a path. What a call returns, and what a trial recorded, is ordinary data that its holder may print.
