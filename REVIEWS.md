# Reviews

## 2027-01-08, of a1494db
Three bugs: two give false `OWNERS` lines, and one keeps `SHOW` from answering. No data was lost.

### What was tried
All of it was on the built broker, over TCP. Whatever isn't listed further down came out right.
- The ticket's six cases, and moves that meet `INHERIT`, old rules, merges and files left behind.
- About 90,000 random changes with `DETECT`, each with six lists of rules, against a separate model:
  found renames, `EMPTY`, `WHO`, `FILES`, each developer's files, handovers, and watches after carrying.
- Odd paths and patterns (NUL, Unicode spaces, escapes, 4,096 and 4,097 bytes), 100 random summaries,
  50 and 51 files, expired changes, and 105 moves of one watch while its developer wasn't following.
- A stranger, the wrong role, two brokers on one data folder, and a journal cut in half.
- Three racing feeders and a follower, through 47,000 changes and 15 kills.
- Changes of 100,000 lines of several kinds. Each was saved in about 2 seconds or less.

Unless it says otherwise, each case below is change 2, after the ticket's change 1. That has a `HAVE`
for each of `src/main.c`, `src/net/a`, `src/net/tls/t`, `src/ui/u`, `src/ui/test/v` and `lib/util.c`,
and `OWNERS / root`, `OWNERS src/ core`, `OWNERS src/net/ net`, `OWNERS src/net/tls/ crypto`,
`OWNERS src/ui/test/ qa` and `OWNERS lib/ base`.

### Bug 1: a team is told that it lost a folder that it never had
Add `HAVE lib/x/f` and `OWNERS lib/x/ infra` to change 1, and publish:

    DETECT
    MOVE src/ui/ lib/
    MOVE src/ui/u lib/u
    MOVE src/ui/test/v lib/test/v

- **Right:** the only handover is `OWNERS lib/ was=core now=base`. README.md says that the line means
  "A folder changed hands". Infra owns `lib/x/` before and after, and there never was a `src/ui/x/`.
- **Seen:** there's also `OWNERS lib/x/ was=core now=infra`. It's the whole part of a developer with
  `TEAM infra`, whom the change doesn't concern.

A plain rename does it too, against rule 15 of NOTES.md. Add just `OWNERS src/network/old/ infra` to
change 1, as a rule that has outlived its files. Then move both files of `src/net/` to `src/network/`,
with `RENAME src/net/ src/network/` or with `DETECT`. Nobody should get an `OWNERS` line, but
`INCLUDE /` and `TEAM net` get `OWNERS src/network/old/ was=net now=infra`.

### Bug 2: a rename raises a false alarm if the feeder also removes the old path's rule
A feeder that mirrors an owners file would send this, since it can't know whether `DETECT` will find
the rename and carry the rule:

    DETECT
    MOVE src/net/a src/network/a
    MOVE src/net/tls/t src/network/tls/t
    INHERIT src/net/
    OWNERS src/network/ net

- **Right:** no `OWNERS` line. Rule 15 and the ticket say "Renaming my team's folder to a new name,
  with the same owners, gives nobody an `OWNERS` line". Nothing is left in `src/net/`, and without the
  last two lines the change leaves the same owners and announces nothing.
- **Seen:** `INCLUDE /`, `TEAM net` and `TEAM core` each get `OWNERS src/net/ was=net now=core`, just
  after `MOVE src/net/ src/network/`. `RENAME` in place of `DETECT` gives the line too. Restating the
  inner rule in the same way adds `OWNERS src/net/tls/ was=crypto now=core`.

### Bug 3: `SHOW` can't give two lines of a large change, with the memory that README.md advises
Start an empty broker with `STET_MEMORY=1G`. Bob has `INCLUDE src/m1/`. Change 1 is just
`OWNERS / core infra`. Change 2 is `RENAME src/mN/ lib/mN/` for N from 0 to 99,999, which is about 3 MB
and gets `OK 2`. Bob sends `SHOW 2`.

- **Right:** `OK 2`, `MOVE src/m1/ lib/m1/` and `CARRIED INCLUDE src/m1/ lib/m1/`. The change is within
  the limits, and README.md says that 1 GB is enough.
- **Seen:** nothing for 30 seconds on an idle broker, and then `BYE full`. It's the same after a restart.
  Yet a follower with `INCLUDE /` starts getting the push at once. With 768 MB, one owner is enough to
  show it. With 60,000 renames and one owner, `SHOW` works.

### For the owner to decide
These follow README.md or NOTES.md, or need a feeder's mistake, but could hurt a user. Each was seen.
1. **A known file that's left in a moved folder changes owners in silence.** Add `HAVE src/net/b` to
   change 1, and send `DETECT` and `RENAME src/net/ lib/net/`, moving only `a` and `t`. `src/net/b`
   passes from net to core with no `OWNERS` line, and `INCLUDE src/net/` is carried away from it.
   Likewise `RENAME src/net/ src/net/v1/` gives `src/net/` itself to core with no line, though net had
   it and it still exists. Should rule 5 cover these?
2. **One new file at the old path hides a rename, and the team loses its code with no `OWNERS` line.**
   With `DETECT`, move both files of `src/net/` to `src/network/`, and `ADD src/net/shim`. Net hears of
   the move of `a`, but not that core now owns it. `INCLUDE src/net/` gets neither `CARRIED` nor `EMPTY`.
3. **A found rename may be announced though no file changes owners.** If net's `src/ext/z/` is all
   that's in `src/ext/`, moving its files to `lib/vendor/z/` gives `OWNERS lib/vendor/ was=core now=base`.
4. **Some watchers miss a handover.** `INCLUDE src/ui/` gets nothing for `OWNERS src/ design`, though
   `src/ui/` changes hands. In the ticket's case 3, `INCLUDE src/` gets the move but no `OWNERS` line.
5. **A plain `MOVE` without `DETECT` still gives the ticket's own false alarm,**
   `OWNERS src/network/ was=core now=net`. This is the second open question in NOTES.md.
6. **An exclusion can stop working.** With `INCLUDE src/` and `EXCLUDE src/net/`, a plain
   `MOVE src/net/ src/network/` gives `LEFT`, even with `DETECT`, which shows that it's no merge. With
   `TEAM net` and `EXCLUDE src/**/a`, a rename to `lib/net/` brings `a` back, with no line about the rule.
7. **A watch on one file dies when the file moves.** `INCLUDE src/main.c` gets the `MOVE`, and then
   matches nothing. No line says so, even with `DETECT`.
