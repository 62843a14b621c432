# Notes

## Rules that must always hold
1. I'm told about every changed file that I watch, and about no other file. When a file moves, I'm told
   whether I watch where it was or where it went.
2. The counts in a summary add up exactly to the files that I matched.
3. When a folder that I watch by name moves, I go on watching its files in their new place. So long as
   each `RENAME` is true, carrying my rules never stops me watching a file that didn't move. Nor does it
   hide a file that moved with its folder, and that one rule gives in both places, as `INCLUDE /` or a
   `TEAM` may. If that rule is itself carried, this needs room in my list.
4. A moved file that I excluded is still excluded, unless the rules that I keep give its new path.
   The exclusion may only give way if I watch something else in the destination of a plain `MOVE`, if
   another move lands in it or around it, if there's no room for it or a copy of it, or if it would
   have to pass a later `TEAM` or wider `INCLUDE` that gives files in the moved folder.
5. Every rule of mine that names a moved folder, or something in it, is reported once, as carried,
   left or dropped, and that's what happened to it.
6. With `DETECT`, a folder that I watch by name never loses its last file without my being told: my
   rule is carried to a folder that has files, or I get `EMPTY`, or `LEFT` if it's too long to carry.
7. So long as the broker knows every file, a found rename never stops me watching a file that stayed
   where it was, or changes that file's owners.
8. A file belongs to the teams of the deepest ownership rule above it.
9. My team never loses a folder, or a known file that stays where it was, without an `OWNERS` line.
10. Renaming my team's folder to a new name, with the same owners, gives nobody an `OWNERS` line. The
    broker has to know that it's a rename, from `RENAME` or `DETECT`. The exceptions are an old path that
    still has a known file, and another team's files or rule that the folder lands on.
11. A change that the broker confirmed is never lost or applied twice, and one that was saved is never
    called unsaved. I get changes in order, and I'm told if I missed any.
12. The known files are exactly what the saved changes leave, even after a refusal or a crash.
13. With the memory that README.md advises, I can read my part of any confirmed change that hasn't
    expired.

## Other rules

### Files and folders
- Paths are compared byte for byte, so case matters.
- A file and a folder are taken never to have the same path at once, so `INCLUDE a` follows `a/`.
- A file in a `HAVE` counts as having been there before its change, and as staying. One that's deleted
  or moved away doesn't stay, even if the same change puts another at its path. Otherwise a known file
  that an `ADD` or a `MOVE` lands on counts as staying.
- The top folder can be empty too. `EMPTY /` goes to everyone who has an `INCLUDE`, and no `EXCLUDE`
  hides an `EMPTY`.

### A developer's part
- No path is secret. Every developer who can sign in may watch any path and any team.
- A file's old path is judged by the rules and owners before the change. Its new path, and an added
  or edited file, are judged by those before or after. So both teams see an edit that comes with a
  handover, and the owners of a folder hear when another team's folder moves into it.
- A folder's `MOVE` line goes to those who watch either folder itself. Someone who watches only
  `**/*.go` hears of the move just from the file lines.
- A summary counts a moved file once: where it went, or if that isn't watched, where it was. Only
  files are summarized, and never folders' moves, rules, empty folders or handovers.

### Carrying a developer's rules
- A move carries just the rules that name the folder or something in it. Someone who watches `src/`
  is told that `src/net/` left, but doesn't follow it.
- If a carried `INCLUDE` lands under a later `EXCLUDE`, as when `zlib/` moves to an excluded
  `vendor/zlib/`, the carried rules are put just after that exclusion, so the watch survives.
- If a carried `EXCLUDE` could hide a file that an earlier `INCLUDE` or `TEAM` gives, it's put before
  that rule, along with the carried `INCLUDE`s that it narrows. If it would be no use there, it isn't
  carried. It then stays as it was, or is dropped if it would hide other files that moved into its place.
- In a merge, or against a later `TEAM`, the watch wins over the exclusion. So it does in a rename,
  if carrying the exclusion would hide files that a later `INCLUDE` gave. The exclusion is then `LEFT`.
- The broker takes a `RENAME` on trust. A single file that's added or moved into the new folder is like
  any that's put in an excluded one.
- A folder's move is taken to bring any file that the folder could hold. So `EXCLUDE a/gen/` is left
  if a watched `a/` is renamed `b/` while `a/gen/` is renamed `b/out/`, as there may be an `a/out/`. If
  over 100 other moves land inside an exclusion's folder, it's taken to hide some of their files.
- If an `EXCLUDE` from above a moved folder would no longer narrow a carried `INCLUDE`, its part of
  that folder is copied, so `src/**/*.md` gains a `lib/a/**/*.md` when `src/a/` moves to `lib/a/`.
  Copies stop when the list is full. A `TEAM` gets no copies.
- If the copied part of an exclusion is spelled like one of my rules, the copy counts as carrying that
  rule. None is made if a deeper move takes that rule.
- A carried `INCLUDE` gains no rule if the carried list plainly gives all of those files anyway. A rule
  that it gains matches only what it gave at the old paths. With stars, that may be a little more than
  it gives in both places.
- A gained rule wins over an exclusion that lands inside it. With `INCLUDE src/` and `EXCLUDE src/gen/`,
  rename `src/` to `src/old/` and `src/v2/` to `src/`. There may have been a `src/v2/old/gen/`, so by
  rules 3 and 4 the exclusion is `DROPPED`.
- If a move makes two of a developer's rules the same, only the later is kept.
- A rule that's removed is reported as `DROPPED` even if another is carried to the same spelling.
- No copy or gained rule is made if it would be over 4,096 bytes.

### Ownership rules
- A carried ownership rule replaces one that it lands on. It isn't carried if that would take it past
  4,096 bytes.
- A rule that gives a folder the owners that it already had isn't announced.
- An ownership rule outlives its folder's files, until the feeder sends `INHERIT`.

### Limits, and what's kept
- `HAVE` and `DETECT` lines count toward a change's lines and bytes.
- A saved list that's over today's limits still works, but takes no new rule until it's within them.
- Up to 100 of a developer's replaced lists of rules are kept, where edits with no change between
  them count as one. A change from before those is reported as missed or expired.
- A name that's taken out of the file of tokens keeps its rules, and has them if it's put back.
