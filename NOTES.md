# Notes

## Open questions about the spec
- **Should a list gain a watch if there's no room for the exclusions that narrow it?** It doesn't, so
  what was excluded stays excluded, and the list is carried without the gain.
- **Should a gained watch win over an exclusion that lands inside it?** Take `INCLUDE src/` and
  `EXCLUDE src/gen/`, and rename `src/` to `src/old/` and `src/v2/` to `src/`. There may have been a
  `src/v2/old/gen/`, so by rules 8 and 9 the exclusion is `DROPPED`.

## Rules that must always hold
1. I'm told about every changed file that I watch, and about no other file.
2. When a file moves, I'm told whether I watch where it was or where it went.
3. When a directory that I watch by name moves, I go on watching its files in their new place.
4. A file belongs to the teams of the deepest ownership rule above it.
5. My team never loses a directory without being told.
6. The counts in a summary add up exactly to the files that I matched.
7. A change that the broker confirmed is never lost or applied twice. I get changes in order, and
   I'm told if I missed any.
8. So long as each `RENAME` is true, carrying my rules never stops me watching a file that didn't
   move. Nor does it hide a file that moved with its folder, and that one rule gives in both places,
   as `INCLUDE /` or a `TEAM` may. If that rule is itself carried, this needs room in my list.
9. A moved file that I excluded is still excluded, unless the rules that I keep give its new path.
   The exclusion may only give way if I watch something else in the destination of a plain `MOVE`, if
   another move lands in it or around it, if there's no room for it or a copy of it, or if it would
   have to pass a later `TEAM` or wider `INCLUDE` that gives files in the moved folder.
10. Every rule of mine that names a moved folder, or something in it, is reported once, as carried,
    left or dropped, and that's what happened to it.
11. A feeder is never told that a change is unsaved if it was saved.
12. With `DETECT`, a folder that I watch by name never loses its last file without my being told: my
    rule is carried to a folder that has files, or I get `EMPTY`, or `LEFT` if it's too long to carry.
13. So long as the broker knows every file, a found rename never stops me watching a file that stayed
    where it was, or changes that file's owners.
14. The known files are exactly what the saved changes leave, even after a refusal or a crash.
15. Renaming my team's folder to a new name, with the same owners, gives nobody an `OWNERS` line. The
    broker has to know that it's a rename, from `RENAME` or `DETECT`. The exceptions are an old path that
    still has a known file, and another team's files or rule that the folder lands on.
16. If my team loses a known file that stays where it was, we get an `OWNERS` line.
17. With the memory that README.md advises, I can read my part of any confirmed change that hasn't
    expired.

## Other rules
- A file in a `HAVE` counts as having been there before its change, and as staying. One that's deleted
  or moved away doesn't stay, even if the same change puts another at its path. Otherwise a known file
  that an `ADD` or a `MOVE` lands on counts as staying.
- `HAVE` and `DETECT` lines count toward a change's lines and bytes.
- The top folder can be empty too. `EMPTY /` goes to everyone who has an `INCLUDE`.
- With `DETECT`, a folder's `MOVE` whose files aren't moved gives `EMPTY` for the new path, if nothing
  is there. No `EXCLUDE` hides an `EMPTY`.
- A file and a folder are taken never to have the same path at once, so `INCLUDE a` follows `a/`.
- A move carries just the rules that name the folder or something in it. Someone who watches `src/`
  is told that `src/net/` left, but doesn't follow it. A watch on one file doesn't follow that file's
  own move.
- A carried `INCLUDE` gains no rule if the carried list plainly gives all of those files anyway. A rule
  that it gains matches only what it gave at the old paths. With stars, that may be a little more than
  it gives in both places.
- In a merge, or against a later `TEAM`, the watch wins over the exclusion. So it does in a rename,
  if carrying the exclusion would hide files that a later `INCLUDE` gave. The exclusion is then `LEFT`.
- The broker takes a `RENAME` on trust, except that a known file that stays in the new folder never
  changes owners in silence. A single file that's added or moved into the new folder is like any
  that's put in an excluded one.
- A folder's move is taken to bring any file that the folder could hold. So `EXCLUDE a/gen/` is left
  if a watched `a/` is renamed `b/` while `a/gen/` is renamed `b/out/`, as there may be an `a/out/`.
- Ownership rules come in changes, and the broker never reads a file's contents.
- A developer who was offline catches up by the number of the last change that they saw.
- No path is secret. Every developer who can sign in may watch any path and any team.
- If a carried `INCLUDE` lands under a later `EXCLUDE`, as when `zlib/` moves to an excluded
  `vendor/zlib/`, the carried rules are put just after that exclusion, so the watch survives.
- If an `EXCLUDE` from above a moved folder would no longer narrow a carried `INCLUDE`, its part of
  that folder is copied, so `src/**/*.md` gains a `lib/a/**/*.md` when `src/a/` moves to `lib/a/`.
  Copies stop when the list is full. A `TEAM` gets no copies.
- If a carried `EXCLUDE` could hide a file that an earlier `INCLUDE` or `TEAM` gives, it's put before
  that rule, along with the carried `INCLUDE`s that it narrows. If it would be no use there, it isn't
  carried. It then stays as it was, or is dropped if it would hide other files that moved into its
  place. If over 100 other moves land inside its folder, it's taken to hide some of their files.
- A developer's rule or an ownership rule isn't carried or copied if that would take it past 4,096 bytes.
- If a move makes two of a developer's rules the same, only the later is kept.
- A rule that's removed is reported as `DROPPED` even if another is carried to the same spelling.
- If the copied part of an exclusion is spelled like one of my rules, the copy counts as carrying that
  rule. None is made if a deeper move takes that rule.
- A file's old path is judged by the rules and owners before the change. Its new path, and an added
  or edited file, are judged by those before or after. So both teams see an edit that comes with a
  handover, and the owners of a directory hear when another team's directory moves into it.
- A carried ownership rule replaces one that it lands on.
- If one move lands inside another's destination, a folder there has several old paths. Its `OWNERS`
  lines go by those that a move names, or that had a rule or a file. If none did, they go by the move
  that lands nearest, unless the folder was there already. A file counts if it's known or listed.
- A rule that gives a directory the owners that it already had isn't announced.
- An ownership rule outlives its directory's files, until the feeder sends `INHERIT`.
- A directory's `MOVE` line goes to those who watch either directory itself. Someone who watches
  only `**/*.go` hears of the move just from the file lines.
- A summary counts a moved file once: where it went, or if that isn't watched, where it was. Only
  files are summarized, and never directory moves, rules, empty folders or handovers.
- A saved change that's sent again gets `ERR order` or `BYE full` when memory is short.
- A saved list that's over today's limits still works, but takes no new rule until it's within them.
- Paths are compared byte for byte, so case matters.
- Up to 100 of a developer's replaced lists of rules are kept, where edits with no change between
  them count as one. A change from before those is reported as missed or expired. These lists
  don't count toward `--history-mb`.
- A name that's taken out of the file of tokens keeps its rules, and has them if it's put back.
