// Summarizes many files by folder. Choosing the folders is a matter of taste, and is kept apart
// from the counting, which is exact whichever are chosen.
import ./paths { Folder }

const max_folders = 20

pub type Kind = added | edited | deleted | moved

// A file that a developer matched, under the path that it's counted by.
pub data Match { kind: Kind, path: Str }

// The files in a folder, apart from those in a deeper folder that has a tally of its own.
pub data Tally {
  folder: Folder,
  added: Size = 0,
  edited: Size = 0,
  deleted: Size = 0,
  moved: Size = 0,
}

pub fn Tally.total(self) -> Int { @added + @edited + @deleted + @moved }

pub spec fn Tally.count_of(self, kind: Kind) -> Int {
  match kind {
    :added => @added
    :edited => @edited
    :deleted => @deleted
    :moved => @moved
  }
}

// The tallies are in the order of their folders.
pub fn summarize(matches: [Match]) -> List<Tally> {
  claim result.sum(tally => tally.total()) == matches.size
  claim every kind: Kind {
    result.sum(tally => tally.count_of(kind)) == matches.count(file => file.kind == kind)
  }

  count_by_folder(matches, choose_folders(matches)).filter(tally => tally.total() != 0)
}

// `folders` is sorted, so of those around a file, the last is the deepest. The top folder is added,
// so that every file has one.
fn count_by_folder(matches: [Match], folders: [Folder]) -> List<Tally> {
  claim result.sum(tally => tally.total()) == matches.size
  claim every kind: Kind {
    result.sum(tally => tally.count_of(kind)) == matches.count(file => file.kind == kind)
  }

  var tallies = [Tally { folder: "" }] + folders.map(folder => Tally { folder })
  for file in matches {
    index = folders.find_last_where(folder => file.path.starts_with(folder))
    edit tally = tallies[if index is some(found) { found + 1 } else { 0 }]
    match file.kind {
      :added => tally.added += 1
      :edited => tally.edited += 1
      :deleted => tally.deleted += 1
      :moved => tally.moved += 1
    }
  }

  tallies
}

// ## Choosing the folders

// The sorted paths from `start` up to `end`, and the deepest folder that has them all.
data Group { folder: Folder, start: Int, end: Int }

// Works down from the top, always taking the folder with the most files next.
fn choose_folders(matches: [Match]) -> List<Folder> {
  var files = matches.map(file => file.path[..])
  files.sort()

  var chosen = List<Folder>()
  var candidates = subgroups(files, Group { folder: "", start: 0, end: files.size })
  while chosen.size < max_folders - 1 {
    largest = candidates.find_max_by(group => group.end - group.start) else break
    group = candidates.remove(largest)
    candidates.append(subgroups(files, group))
    chosen.push(group.folder)
  }

  chosen.sorted()
}

fn subgroups(files: [Str], parent: Group) -> List<Group> {
  var groups = List<Group>(), start = parent.start
  while start < parent.end {
    first = files[start]
    slash = first.bytes[parent.folder.size..].find('/') else {
      start += 1
      continue
    }

    child = first[..parent.folder.size + slash + 1]
    end = start + files[start..parent.end].partition_point(file => file.starts_with(child))
    folder = paths.folders_around(first.common_prefix(files[end - 1]))[0]
    groups.push(Group { folder, start, end })
    start = end
  }

  groups
}
