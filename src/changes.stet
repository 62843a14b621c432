// What a feeder publishes.
import ./paths { FilePath }
import ./refusal { Refusal }

// The feeder numbers its changes from 1. The number 0 stands for the time before the first.
pub type ChangeNumber = Int where 0 <= it <= 1_000_000_000_000_000

// The feeder's own name for a change, such as a commit's hash.
pub type Label = Text where is_word(it)

fn is_word(text: Str) -> Bool {
  1 <= text.size <= 100 and text.bytes.all(c => c is '!'..='~')
}

pub type FileChange =
  | added(FilePath)
  | edited(FilePath)
  | deleted(FilePath)
  | moved(from: FilePath, to: FilePath)

pub data Change { number: ChangeNumber, label: Label, files: List<FileChange> }

// A change that the feeder is still sending.
pub type Draft {
  pub readonly number: ChangeNumber,
  pub readonly label: Label,
  pub readonly files: List<FileChange> = [],
  old_paths: Set<Text> = Set(),  // Where the files were before the change.
  new_paths: Set<Text> = Set(),  // Where they are after it.
}

pub fn Draft.new(number: ChangeNumber, label: Label) -> Draft { Draft { number, label } }

// Refuses a file that's already listed, since a summary would count it twice. One file may still
// take the path that another leaves.
pub fn Draft.add_file(edit self, take file: FileChange) {
  is_new = match file {
    :added(path) => @new_paths.add(path)
    :edited(path) => @old_paths.add(path) and @new_paths.add(path)
    :deleted(path) => @old_paths.add(path)
    :moved(from, to) => from != to and @old_paths.add(from) and @new_paths.add(to)
  }

  if not is_new { fail Refusal.bad("repeat") }
  @files.push(file)
}
