// What the claims about handovers mean. None of this runs, and it's worded apart from the code that
// decides them, so that one slip can't change both.
part of handovers

// ## No silent loss

// If the owners of a path that's in use differ in any way, a handover of a folder around it names
// all of the previous teams, and all of the new ones.
pub spec fn Transition.announces_all(self, handovers: [Handover]) -> Bool {
  every path: Text {
    if @is_in_use(path, @before.owners(path), @after.owners(path))
        and @before.owners(path) != @after.owners(path) {
      handovers.any(it => {
        path.starts_with(it.folder)
          and it.previous == @before.owners(path)
          and it.current == @after.owners(path)
      })
    }
  }
}

// A path that no move takes or lands around is always taken to be in use. Any other is if a file
// stays in each folder around it, or if a team loses it and the broker can't rule out a file there.
spec fn Transition.is_in_use(self, path: Str, previous: [Team], current: [Team]) -> Bool {
  opaque
  if not @moves.lands_around(path) and not @moves.starts_around(path) { return true }
  census = @census else return true
  (every folder: Folder {
    if path.starts_with(folder) { census.keeps_a_file(folder) }
  })
    or (not census.has_every_file
      and not @moves.is_vacated(path)
      and previous.any(team => not current.has(team)))
}

spec fn Transition.reports_place(self, handovers: [Handover], folder: Str) -> Bool {
  if @is_in_use(folder, @before.owners(folder), @after.owners(folder)) {
    is_reported(handovers, folder, @before.owners(folder), @after.owners(folder))
  }
}

spec fn Transition.reports_origins(self, handovers: [Handover], folder: Str) -> Bool {
  every origin in @moves.origins_of(folder) {
    if @moves.by_destination.has(folder) and @is_real(origin) {
      is_reported(handovers, folder, @before.owners(origin), @after.owners(folder))
    }
  }
}

spec fn is_reported(handovers: [Handover], folder: Str, previous: [Team], current: [Team]) -> Bool {
  previous == current
    or handovers.any(
      it => it.folder == folder and it.previous == previous and it.current == current
    )
}

// Whether a move or a file shows that there was a folder at this old path.
spec fn Transition.is_real(self, origin: Str) -> Bool {
  @moves.by_source.has(origin) or (@census is some(census) and census.count_before(origin) > 0)
}

// ## No false alarm

// `current` is the folder's new owners. `previous` differs, and is the old owners of a path that
// the folder may go by.
pub spec fn Transition.justifies(self, handover: Handover) -> Bool {
  Handover { folder, previous, current } = handover
  current == @after.owners(folder) and previous != current and any path: Text {
    @may_go_by(folder, path) and previous == @before.owners(path)
  }
}

// - A folder that's gone goes by no path.
// - Any other may go by an old path that a move brings there. If the folder was there already,
//   there must really have been one at that path.
// - It may go by its own place, unless a move brings it there and the place is known to be unused.
spec fn Transition.may_go_by(self, folder: Str, path: Str) -> Bool {
  origins = @moves.origins_of(folder)
  is_old_path =
    origins.has(path) and (@is_real(path) or @before.rules.has(path) or not @was_there(folder))
  is_own_place = path == folder and (origins.is_empty() or not @is_unused(folder))
  not @is_gone(folder) and (is_old_path or is_own_place)
}

// Whether a folder moved away, and no rule, file or other folder is at its old path afterwards.
spec fn Transition.is_gone(self, folder: Str) -> Bool {
  @moves.starts_around(folder)
    and not @moves.lands_around(folder)
    and not @after.rules.has(folder)
    and @census is some(census)
    and census.ends_empty(folder)
}

spec fn Transition.was_there(self, folder: Str) -> Bool {
  (@before.rules.has(folder) and not @moves.starts_around(folder))
    or (@census is some(census) and census.keeps_a_file(folder))
}

// Whether the place is known to have had no rule, and no file that stays.
spec fn Transition.is_unused(self, folder: Str) -> Bool {
  @census is some(census)
    and (census.has_every_file or @moves.is_vacated(folder))
    and not census.keeps_a_file(folder)
    and not @before.rules.has(folder)
}
