// The files that are in the repository, as far as the feeder has said.
import server/store
import ./paths { Folder }

// The key is a file's folder and its name, so that a walk can pass a folder's files in one step.
pub type Inventory { files: store.Table<(Text, Text), ()> = store.Table() }

pub Inventory is store.Tables

pub fn Inventory.new() -> Inventory { Inventory {} }

fn key_of(file: Str) -> (Text, Text) {
  claim result.0.bytes + result.1.bytes == file.bytes

  folder = paths.folder_of(file)
  (folder, file[folder.size..])
}

pub fn Inventory.has(self, file: Str) -> Bool { @files.has(key_of(file)) }

// This counts the files at any depth, without visiting them.
pub fn Inventory.count_in(self, folder: Str) -> Int { @files.count_prefix(folder) }

// The first folder, from `start` on in byte order, that has a file directly in it.
pub fn Inventory.next_folder(self, start: Str) -> Text? {
  var later = @files.all().from(start)
  later.next()?.key().0
}

// A file that's in both sets is there afterwards.
pub fn Inventory.apply(edit self, old_paths: Set<Text>, new_paths: Set<Text>) {
  claim every path: Text {
    @has(path) == (new_paths.has(path) or ((old self).has(path) and not old_paths.has(path)))
  }

  for path in old_paths {
    if not new_paths.has(path) { @files.remove(key_of(path)) }
  }

  // Most changes only edit known files, whose rows needn't be written again.
  for path in new_paths {
    key = key_of(path)
    if not @files.has(key) { @files.insert(key, ()) }
  }
}
