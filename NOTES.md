# Notes

## Open questions
- **What does "if they may not, every link must resolve inside" ask for?** It could mean that a link to the outside can't be made, or that following one is held at the handle's root. Under `:stay_inside` we do both. A handle can't make a link that leaves its folder, or rename one so that it does. A link can still be inside for a wide handle and outside for a narrower one, and there its extra `..` segments stay at the narrower handle's root.
- **Does "open" mean a handle for a file?** We took it to mean reading or writing a whole file by its path. Only folders have handles.

## Rules that must always hold
1. A handle never reaches anything outside its folder, whatever mix of `..`, links and renames it tries. A `..` at its root stays there.
2. Nobody can forge a handle, look inside one or print one.
3. Following links always ends, and a loop is reported.
4. Once a handle's folder is removed, every call on it fails, for good.
5. If the host lets links point outside, following such a link is refused. If it doesn't, every link resolves inside.
6. A call that fails changes nothing, and no rename cuts a folder off from the tree.
7. Trying a plugin out never changes the real tree, and replaying its calls on the same snapshot does the same again.
