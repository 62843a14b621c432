# Reviews

Bugs 1 to 6 and gap 1 below have since been fixed, and gap 5 is settled as built.

## 2027-01-08, of a1494db
Three bugs: two give false `OWNERS` lines, and one keeps `SHOW` from answering. No data was lost.

### What was tried
All of it was on the built broker, over TCP. Whatever isn't listed further down came out right.
- The ticket's six cases, and moves that meet `INHERIT`, old rules, merges and files left behind.
- About 90,000 random changes with `DETECT`, each with six lists of rules, against a separate model:
  found renames, `EMPTY`, `WHO`, `FILES`, each developer's files, handovers, and watches after carrying.
- Odd paths and patterns (NUL, Unicode spaces, escapes, 4,096 and 4,097 bytes), 100 random summaries,
  50 and 51 files, expired changes, and 105 moves of one watch while its developer wasn't following.
- A stranger, the wrong role, two brokers on one data folder, and a journal cut in half.
- Three racing feeders and a follower, through 47,000 changes and 15 kills.
- Changes of 100,000 lines of several kinds. Each was saved in about 2 seconds or less.

Unless it says otherwise, each case below is change 2, after the ticket's change 1. That has a `HAVE`
for each of `src/main.c`, `src/net/a`, `src/net/tls/t`, `src/ui/u`, `src/ui/test/v` and `lib/util.c`,
and `OWNERS / root`, `OWNERS src/ core`, `OWNERS src/net/ net`, `OWNERS src/net/tls/ crypto`,
`OWNERS src/ui/test/ qa` and `OWNERS lib/ base`.

### Bug 1: a team is told that it lost a folder that it never had
Add `HAVE lib/x/f` and `OWNERS lib/x/ infra` to change 1, and publish:

    DETECT
    MOVE src/ui/ lib/
    MOVE src/ui/u lib/u
    MOVE src/ui/test/v lib/test/v

- **Right:** the only handover is `OWNERS lib/ was=core now=base`. README.md says that the line means
  "A folder changed hands". Infra owns `lib/x/` before and after, and there never was a `src/ui/x/`.
- **Seen:** there's also `OWNERS lib/x/ was=core now=infra`. It's the whole part of a developer with
  `TEAM infra`, whom the change doesn't concern.

A plain rename does it too, against rule 15 of NOTES.md. Add just `OWNERS src/network/old/ infra` to
change 1, as a rule that has outlived its files. Then move both files of `src/net/` to `src/network/`,
with `RENAME src/net/ src/network/` or with `DETECT`. Nobody should get an `OWNERS` line, but
`INCLUDE /` and `TEAM net` get `OWNERS src/network/old/ was=net now=infra`.

### Bug 2: a rename raises a false alarm if the feeder also removes the old path's rule
A feeder that mirrors an owners file would send this, since it can't know whether `DETECT` will find
the rename and carry the rule:

    DETECT
    MOVE src/net/a src/network/a
    MOVE src/net/tls/t src/network/tls/t
    INHERIT src/net/
    OWNERS src/network/ net

- **Right:** no `OWNERS` line. Rule 15 and the ticket say "Renaming my team's folder to a new name,
  with the same owners, gives nobody an `OWNERS` line". Nothing is left in `src/net/`, and without the
  last two lines the change leaves the same owners and announces nothing.
- **Seen:** `INCLUDE /`, `TEAM net` and `TEAM core` each get `OWNERS src/net/ was=net now=core`, just
  after `MOVE src/net/ src/network/`. `RENAME` in place of `DETECT` gives the line too. Restating the
  inner rule in the same way adds `OWNERS src/net/tls/ was=crypto now=core`.

### Bug 3: `SHOW` can't give two lines of a large change, with the memory that README.md advises
Start an empty broker with `STET_MEMORY=1G`. Bob has `INCLUDE src/m1/`. Change 1 is just
`OWNERS / core infra`. Change 2 is `RENAME src/mN/ lib/mN/` for N from 0 to 99,999, which is about 3 MB
and gets `OK 2`. Bob sends `SHOW 2`.

- **Right:** `OK 2`, `MOVE src/m1/ lib/m1/` and `CARRIED INCLUDE src/m1/ lib/m1/`. The change is within
  the limits, and README.md says that 1 GB is enough.
- **Seen:** nothing for 30 seconds on an idle broker, and then `BYE full`. It's the same after a restart.
  Yet a follower with `INCLUDE /` starts getting the push at once. With 768 MB, one owner is enough to
  show it. With 60,000 renames and one owner, `SHOW` works.

### For the owner to decide
These follow README.md or NOTES.md, or need a feeder's mistake, but could hurt a user. Each was seen.
1. **A known file that's left in a moved folder changes owners in silence.** Add `HAVE src/net/b` to
   change 1, and send `DETECT` and `RENAME src/net/ lib/net/`, moving only `a` and `t`. `src/net/b`
   passes from net to core with no `OWNERS` line, and `INCLUDE src/net/` is carried away from it.
   Likewise `RENAME src/net/ src/net/v1/` gives `src/net/` itself to core with no line, though net had
   it and it still exists. Should rule 5 cover these?
2. **One new file at the old path hides a rename, and the team loses its code with no `OWNERS` line.**
   With `DETECT`, move both files of `src/net/` to `src/network/`, and `ADD src/net/shim`. Net hears of
   the move of `a`, but not that core now owns it. `INCLUDE src/net/` gets neither `CARRIED` nor `EMPTY`.
3. **A found rename may be announced though no file changes owners.** If net's `src/ext/z/` is all
   that's in `src/ext/`, moving its files to `lib/vendor/z/` gives `OWNERS lib/vendor/ was=core now=base`.
4. **Some watchers miss a handover.** `INCLUDE src/ui/` gets nothing for `OWNERS src/ design`, though
   `src/ui/` changes hands. In the ticket's case 3, `INCLUDE src/` gets the move but no `OWNERS` line.
5. **A plain `MOVE` without `DETECT` still gives the ticket's own false alarm,**
   `OWNERS src/network/ was=core now=net`. This is the second open question in NOTES.md.
6. **An exclusion can stop working.** With `INCLUDE src/` and `EXCLUDE src/net/`, a plain
   `MOVE src/net/ src/network/` gives `LEFT`, even with `DETECT`, which shows that it's no merge. With
   `TEAM net` and `EXCLUDE src/**/a`, a rename to `lib/net/` brings `a` back, with no line about the rule.
7. **A watch on one file dies when the file moves.** `INCLUDE src/main.c` gets the `MOVE`, and then
   matches nothing. No line says so, even with `DETECT`.

## 2027-01-08, of d1a4000
This looked where the review above didn't. The code is the same, so its three bugs still stand. There
are three more: one ends a watch, and two stop a very large change in the memory that README.md advises.

### What was tried
All of it was on the built broker, over TCP. Whatever isn't listed further down came out right.
- About 87,000 random changes without `DETECT`, each with six lists of rules, against a separate model.
  They had stars, teams, and up to three merges, swaps or nested moves. It checked `WHO`, each
  developer's moved files, silent losses, and rules 3, 8 and 10 of NOTES.md. Rule 9 was checked just
  for single renames.
- A full history, a million known files, restarts with each, and changes of 100,000 lines whose paths
  have 1 to 16 owners.
- 2,000 followers of the largest changes, who all had their part within 16 seconds, and 2,000 lists
  carried at once.
- Rules edited on two connections during 3,000 changes. Live pushes matched a replay after a kill.
- Slow and idle feeders and followers, half a line, a half-closed connection, and a missing `END`.
- A disk that refuses writes and recovers, flipped bits, missing files, and a data folder that's a link,
  or is removed or replaced while in use.
- Data saved by three older versions: bff354c, 66a94e7 and 914e7b1.

### Bug 4: a watch on `src/` loses files that were in `src/` and still are
Ann has `INCLUDE src/`. Change 1 is `HAVE src/old.c` and `HAVE src/v2/new.c`. Change 2 retires the old
code, and puts the new in its place:

    DETECT
    RENAME src/ legacy/
    RENAME src/v2/ src/
    MOVE src/old.c legacy/old.c
    MOVE src/v2/new.c src/new.c

Change 3 is `EDIT src/new.c`.

- **Right:** Ann gets the edit. Both renames are true, and rule 8 of NOTES.md says that carrying doesn't
  "hide a file that moved with its folder, and that one rule gives in both places". Her one rule gives
  both `src/v2/new.c` and `src/new.c`. README.md also says that such a file is still watched.
- **Seen:** she gets `CARRIED INCLUDE src/ legacy/`, and that's then her only rule. Her `SHOW 3` is
  `OK 0`. If that's wanted, rule 8 and README.md need an exception for a rule that's itself carried.

### Bug 5: a change is confirmed, but can never be pushed to those who watch all of it
Start an empty broker with `STET_MEMORY=1G`. Ann has `INCLUDE /`, and Bob has `TEAM team0`. Change 1
gives `src/` the six owners `team0` to `team5`, and `lib/` the six owners `crew0` to `crew5`. Change 2
is `RENAME src/mN/ lib/mN/` for N from 0 to 99,999, and gets `OK 2`. Each then sends `FOLLOW 1`.

- **Right:** each gets the push, with its `OWNERS` lines. The change is within the limits, README.md says
  that 1 GB is enough, and by rule 5 Bob's team has to be told of its loss.
- **Seen:** `OK 2`, nothing for 30 seconds on an idle broker, and `BYE full`. It's the same for someone
  who was already following, and after a restart. Once a one-line change 3 is published, `FOLLOW 1`
  gives `MISSED 2 2`, so change 2 is gone for good. With 768 MB, four owners each are enough to show it.
  Unlike bug 3, this is `FOLLOW`, and the part itself is large.

### Bug 6: a change within the limits always gets `ERR unsaved`, with the memory that README.md advises
Start with `STET_MEMORY=1G`. Change 1 is as in bug 5, with three owners each. Fill the history with
changes of 1,000 `EDIT`s of the same 10,000 files, until `SHOW 1` gives `ERR expired`. Then publish
`DETECT`, `HAVE src/k`, `HAVE lib/k`, and `MOVE src/mN/f lib/mN/f` for N from 0 to 99,989.

- **Right:** `OK`, as it is with 4 GB. README.md advises 1 GB for a full history and for `DETECT`, and
  says that "saving the largest change needs about 650" MB. A change that has to be split should get
  `ERR too_large`.
- **Seen:** `ERR unsaved` on each try, and after a restart. A feeder that keeps trying never gets past
  it. An empty broker does the same with six owners each. It also refuses bug 5's change 2 with eight
  owners each in 1 GB, or six in 768 MB.

### For the owner to decide
These are numbered on from the list above. Each was seen.

8. **A rename that's split over two changes isn't found.** A folder of over 100,000 files has to be
   split, and so does a change that's `too_large`. Let core own `src/` and net own `src/net/`. With
   `DETECT`, move `src/net/a` to `src/network/` in one change, and `src/net/b` in the next. Both files
   pass to core with no `OWNERS` line, and `INCLUDE src/net/` gets only `EMPTY`. A `RENAME` in the last
   part gives `was=core now=net`. One in the first part works, but README.md doesn't say how to split.
9. **Copies can fill a list, and the exclusions that don't fit lapse with no line.** Take ten rules
   `INCLUDE src/mN/` and then ten `EXCLUDE src/**/*.xN`, and rename each `src/mN/` to `lib/mN/`. The list
   grows to 100, `lib/m9/f.x0` is now sent though `lib/m0/f.x0` isn't, and a new rule gets `ERR too_many`.
10. **Moving one file can take a whole folder from its team.** Legal owns `vendor/`, which has no files
    yet, and lint owns `tools/lint/`, which has just `run`. With `DETECT`, `MOVE tools/lint/run vendor/run`
    replaces legal's rule with lint's. It's announced, but the feeder asked for no such thing.
11. **Replaced lists stay in memory after the history stops needing them.** 2,000 developers with 100
    rules each were carried through 19 moves. After those had all expired, and a restart, the broker used
    553 MB. By README.md the rules need about 70.
12. **A data folder that's swapped under a running broker loses confirmed changes.** It was renamed, and
    an older copy put in its place. Changes 6 to 8 then got `OK`, and after a restart `LATEST` gave 3.
    README.md could say to stop the broker before a restore.
