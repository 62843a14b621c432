// Which folders have files before a change, and after it. No question visits a folder's files.
import ./drafts { Draft }
import ./inventory { Inventory }
import ./paths

// Each list has the folder of each of its files, in order.
pub type Census {
  known: read Inventory,
  pub readonly has_every_file: Bool,  // This is what DETECT promises.
  unknown: List<Str>,                 // The files that only the change shows to have been there.
  gone: List<Str>,                    // Those that it deletes or moves away.
  present: List<Str>,                 // Those that it shows to be there afterwards.
}

// `known` is from before the change.
pub fn Census.new(known: read Inventory, draft: Draft) -> Census {
  from known, draft

  var unknown = List<Str>(), gone = List<Str>(), present = List<Str>()
  for path in draft.old_paths {
    if not known.has(path) { unknown.push(paths.folder_of(path)) }
  }

  for file in draft.files {
    if file is :deleted(path) | :moved(path, _) { gone.push(paths.folder_of(path)) }
  }

  for path in draft.new_paths { present.push(paths.folder_of(path)) }
  Census {
    known,
    has_every_file: draft.has_detect,
    unknown: unknown.sorted(),
    gone: gone.sorted(),
    present: present.sorted(),
  }
}

pub fn Census.count_before(self, folder: Str) -> Int {
  @known.count_in(folder) + paths.count_in(@unknown, folder)
}

// Whether a file that was in the folder stays where it was.
pub fn Census.keeps_a_file(self, folder: Str) -> Bool {
  @count_before(folder) > paths.count_in(@gone, folder)
}

pub fn Census.ends_empty(self, folder: Str) -> Bool {
  paths.count_in(@present, folder) == 0 and not @keeps_a_file(folder)
}

// The first folder, from `start` on in byte order, that had a file directly in it.
pub fn Census.next_old_folder(self, start: Str) -> Text? {
  [@known.next_folder(start), first_from(@unknown, start)].filter_map(folder => folder).min()
}

// The same, for a file that's deleted or moved away.
pub fn Census.next_losing_folder(self, start: Str) -> Text? { first_from(@gone, start) }

fn first_from(folders: [Str], start: Str) -> Text? {
  folders.get(folders.partition_point(folder => folder < start))
}
