# Notes

## Open questions about the spec
- **Who says that a directory moved?** The feeder does, with a line of its own beside the moves of
  the files. The broker keeps no copy of the repository, so it doesn't guess this from the files,
  and it can't tell a rename from a merge into a directory that was already there.
- **Where do ownership rules come from?** The feeder publishes them as part of a change, as it
  would when an OWNERS file is edited. The broker never reads a file's contents.
- **What about a developer who is offline?** Changes are saved and numbered, and a developer can
  ask for everything after the last number that they saw.
- **Is any path secret?** No. Every developer who can sign in may watch any path and any team.

## Rules that must always hold
1. I'm told about every changed file that I watch, and about no other file.
2. When a file moves, I'm told whether I watch where it was or where it went.
3. When a directory that I watch moves, I go on watching its files in their new place.
4. A file belongs to the teams of the deepest ownership rule above it.
5. My team never loses a directory without being told.
6. The counts in a summary add up exactly to the files that I matched.
7. A change that the broker confirmed is never lost or applied twice. I get changes in order, and
   I'm told if I missed any.
