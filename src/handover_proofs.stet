// Why looking for handovers at the boundaries is enough: the rules differ only there, so the owners
// can't start to differ anywhere else.
part of handovers

proof fn the_boundaries_announce_all(
  transition: Transition,
  handovers: [Handover],
  boundaries: Set<Text>,
) {
  require every folder in boundaries { transition.reports_place(handovers, folder) }
  require every folder: Text {
    boundaries.has(folder)
      or transition.after.rules.row(folder) == transition.before.rules.row(folder)
  }

  claim transition.announces_all(handovers)

  Transition { before, after, .. } = transition
  prove every path: Text { is_explained(before, after, boundaries, path, path.size) } by {
    owners_differ_from_a_boundary(before, after, boundaries, path, path.size)
  }

  prove every path: Text, folder: Text {
    if transition.is_in_use(path, before.owners(path), after.owners(path))
        and path.starts_with(folder) {
      transition.is_in_use(folder, before.owners(path), after.owners(path))
    }
  }
}

// Whether the first `end` bytes of the path give it the same owners as before, or else the same
// previous and new owners as a boundary around it.
spec fn is_explained(
  before: Ownership,
  after: Ownership,
  boundaries: Set<Text>,
  path: Str,
  end: Int,
) -> Bool {
  before.owners_by(path, end) == after.owners_by(path, end) or any folder in boundaries {
    path.starts_with(folder)
      and before.owners(folder) == before.owners_by(path, end)
      and after.owners(folder) == after.owners_by(path, end)
  }
}

proof fn owners_differ_from_a_boundary(
  before: Ownership,
  after: Ownership,
  boundaries: Set<Text>,
  path: Str,
  end: Int,
) {
  require -1 <= end <= path.size
  require every at in 0..=path.size {
    if ends_folder(path, at) {
      boundaries.has(path[..at]) or after.rules.row(path[..at]) == before.rules.row(path[..at])
    }
  }

  claim is_explained(before, after, boundaries, path, end)
  decreases end + 1

  if end < 0 { return }
  owners_differ_from_a_boundary(before, after, boundaries, path, end - 1)
  if ends_folder(path, end) and boundaries.has(path[..end]) {
    the_rest_is_ignored(before, path, path[..end], end)
    the_rest_is_ignored(after, path, path[..end], end)
  }
}

proof fn the_rest_is_ignored(ownership: Ownership, path: Str, folder: Str, end: Int) {
  require path.starts_with(folder) and -1 <= end <= folder.size
  claim ownership.owners_by(path, end) == ownership.owners_by(folder, end)
  decreases end + 1

  if end < 0 { return }
  the_rest_is_ignored(ownership, path, folder, end - 1)
}
