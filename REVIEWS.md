# Reviews

## 2027-01-07, at d4408e2
**No bug found.** All of this was tried from a separate program that had added the package.
- Odd names (a BOM, a line break, `...`, 100,000 bytes), bad paths on either side of a copy, and chains of 40 and 41 links. The plan printed a line for each part, came back the same from JSON and bytes, applied, and was refused a second time.
- 10,000 random trees and trials, under both policies and with nested handles, against a listing of the whole folder. No refusal changed anything, and no copy changed an old entry. Each plan had just the differences, which `touched()` covered, and applied after a trip through JSON.
- A plugin that was stopped by a CPU limit while it copied 100,000 files over and over. Each copy was whole.
- A folder removed and made again 5 million times. Its first handle stayed dead.
- A million files, which were copied, planned, printed, saved, applied and removed in under 2 s each.

### For the owner to decide
Each of these is what a ticket, README.md or NOTES.md says, but could hurt a user. The worst is first.
1. **A plan with no changes can give a handle another folder's files.** There's a file `site/conf/key`, and a guest holds a handle for the empty `site/uploads`. In a trial of `site`, a plugin renames `conf/key` to `uploads/key`, `conf` to `t`, `uploads` to `conf` and `t` to `uploads`. The plan lists no change, so README.md's first example approves it, and it applies. The guest can then read and overwrite `site/conf/key`, and the host's own handle for `conf` finds nothing. Only the steps and `touched()` show it. Should a plan list a folder whose handles would move or end?
2. **A published link can read another file, with no error.** Under `:stay_inside`, the plugin in `p` links `out/up` to `../data`, and there's also a file `out/data`. The host copies `p/out` to `pub/out`. `p/out/up` reads `p/data`, but `pub/out/up` reads `pub/out/data`. Under `:may_point_outside` that read is refused. Should the copy or the read be refused here too?
3. **A plugin can end the host's process.** It repeats `copy("a", "b")` and `rename("b", "a/N")`. With `STET_MEMORY=700M`, the 22nd round ended the process with code 102, even inside `tasks.isolated` with a 64 MB limit. Plans add to this, since they hold the bytes of each copy: 11 rounds on a 1 MB file took 13 MB in the trial, and 2 GB once the host called `plan()`. Should there be a quota?
4. **Harmless copies are refused for their links** (the open question in NOTES.md). Under either policy, the host can't copy a plugin's link `p/out/latest`, whose target is `v1`, to `pub/latest`, though it can make the same link there. Under `:stay_inside`, a plugin can't back up its `out` once the host has put a link to `../../shared` in it.
5. **Two large copies take over the ticket's 10 s.** 100,000 files took 22 s in a development build, and 0.07 s in an optimized one. A trial copied 40,000 nested folders in 0.02 s, but taking that plan took 14 s and applying it 18 s, with a peak of 3.4 GB.
6. **A replay can do what its trial didn't.** A trial's `remove_all("db")` was refused as missing, so `touched()` was empty. The host then made `db`, and the replay removed it. The plan was rightly refused.

## 2027-01-07, at fbe89d9
**No bug found.** This review looked where the one above didn't, again from separate programs that had added the package.
- 430,000 random calls on the top's handle under `:may_point_outside`, each also made in a real Linux folder. Every reply matched, and the same calls were refused. Only one reason differed: renaming a file or link onto a folder above it is `:not_a_file` here, and "not empty" there. Calls that Linux refused as outside were left out if their path had its own `..`.
- A plugin that's a package of its own, with just `may use capdir.Folders`, which ran in a released host. Of 24 tries to open, forge, compare, save or print a handle, or to copy a tree, the compiler refused all but `panic("{dir}")`. That shows just `Dir { .. }`, and as little of a tree, a trial or an owner.
- A saved plan, as JSON and as bytes, cut short at every length and with each byte changed to every other value. None that was cut opened. Each of the 30,539 that opened made just the original's changes, or was refused and changed nothing.
- 600 tasks that raced to apply a chain of 200 plans. Just 200 applied, and both files ended right. Sharing a tree between cores doesn't build.
- Each call but `list` and `read_link`, 20,000 and then 200,000 times in one folder of a trial, and that plan with its changes reversed. No call took over 2 µs on average, and the larger plan applied in 6 s. A plan among 1,000 copies of a 100 MB template was taken and applied in 0.06 s.

### For the owner to decide
These are new. Each follows from README.md or NOTES.md, but could hurt a user. The worst is first.

7. **A plugin can change its output after it's published.** The plugin in `p` opens a handle for `out`, and writes `page` ("good"). The host renames `p/out` to `pub`, and removes all of `p`. The plugin's first handle is now dead, but its second writes "evil" to `pub/page`, under either policy. The host never saw that handle. Publishing by `copy` avoids this. Should README.md say so, or should a handle end with the one that it came from?
8. **An approved link can turn the host's next write on another file.** In a trial of `site`, a plugin links `out/log` to `../conf/key`. The plan lists that, but it only adds things under `out`, so it passes the tests in both README.md's first example and the demo. The host then writes "done" to `site/out/log`, and `site/conf/key` is lost. No fence was crossed, and README.md says that a plugin's links are safe for the host to follow. Both tests also pass a file named `out/..\..\x`, which would climb out if it were copied to a Windows disk. Should the examples refuse links and such names?
9. **A write through the host's link can go to another file, with no error.** This is 2 above with no copy or rename. Under `:stay_inside`, the host links `site/out/log` to `../build.log`, which holds "old". A plugin with a handle for `out` writes "new" to `log`, and reads "new" back. The host reads "old" through the same link, and there's a stray `site/out/build.log`. Should that write be refused?
10. **One long link makes the host's read take gigabytes.** A plugin links `l` to `l/././…`, a target of 8 MB, and its plan applies. The host's `read("site/l")` rightly fails with `:link_loop`, but peaks at 5 GB first, even with `STET_MEMORY=700M`. A 2 MB target took 1.3 GB. The tree stays small, so a quota on its size (3 above) wouldn't help. Should a target's length be limited, as it is on Linux?
11. **Removing is slow in a development build too.** README.md warns only of new entries. There, one `remove_all` took 4 s for 100,000 files and 103 s for 500,000, as did writing them. An optimized build removed those 500,000 in 0.05 s. Does a host need trees that large under `stet run`?
12. **`touched()` can miss a file that was read.** A plugin renames `conf` to `t`, reads `t/key`, and renames `t` back. The only path read is `t/key`, `conf` and `t` are changed, and the plan lists no change. So a host that looks for `conf/key` or `conf` among the paths read finds neither. Should a read be named by its path when the trial began?
