# Reviews

## 2027-01-07, at d4408e2
**No bug found.** All of this was tried from a separate program that had added the package.
- Odd names (a BOM, a line break, `...`, 100,000 bytes), bad paths on either side of a copy, and chains of 40 and 41 links. The plan printed a line for each part, came back the same from JSON and bytes, applied, and was refused a second time.
- 10,000 random trees and trials, under both policies and with nested handles, against a listing of the whole folder. No refusal changed anything, and no copy changed an old entry. Each plan had just the differences, which `touched()` covered, and applied after a trip through JSON.
- A plugin that was stopped by a CPU limit while it copied 100,000 files over and over. Each copy was whole.
- A folder removed and made again 5 million times. Its first handle stayed dead.
- A million files, which were copied, planned, printed, saved, applied and removed in under 2 s each.

### For the owner to decide
Each of these is what a ticket, README.md or NOTES.md says, but could hurt a user. The worst is first.
1. **A plan with no changes can give a handle another folder's files.** There's a file `site/conf/key`, and a guest holds a handle for the empty `site/uploads`. In a trial of `site`, a plugin renames `conf/key` to `uploads/key`, `conf` to `t`, `uploads` to `conf` and `t` to `uploads`. The plan lists no change, so README.md's first example approves it, and it applies. The guest can then read and overwrite `site/conf/key`, and the host's own handle for `conf` finds nothing. Only the steps and `touched()` show it. Should a plan list a folder whose handles would move or end?
2. **A published link can read another file, with no error.** Under `:stay_inside`, the plugin in `p` links `out/up` to `../data`, and there's also a file `out/data`. The host copies `p/out` to `pub/out`. `p/out/up` reads `p/data`, but `pub/out/up` reads `pub/out/data`. Under `:may_point_outside` that read is refused. Should the copy or the read be refused here too?
3. **A plugin can end the host's process.** It repeats `copy("a", "b")` and `rename("b", "a/N")`. With `STET_MEMORY=700M`, the 22nd round ended the process with code 102, even inside `tasks.isolated` with a 64 MB limit. Plans add to this, since they hold the bytes of each copy: 11 rounds on a 1 MB file took 13 MB in the trial, and 2 GB once the host called `plan()`. Should there be a quota?
4. **Harmless copies are refused for their links** (the open question in NOTES.md). Under either policy, the host can't copy a plugin's link `p/out/latest`, whose target is `v1`, to `pub/latest`, though it can make the same link there. Under `:stay_inside`, a plugin can't back up its `out` once the host has put a link to `../../shared` in it.
5. **Two large copies take over the ticket's 10 s.** 100,000 files took 22 s in a development build, and 0.07 s in an optimized one. A trial copied 40,000 nested folders in 0.02 s, but taking that plan took 14 s and applying it 18 s, with a peak of 3.4 GB.
6. **A replay can do what its trial didn't.** A trial's `remove_all("db")` was refused as missing, so `touched()` was empty. The host then made `db`, and the replay removed it. The plan was rightly refused.
