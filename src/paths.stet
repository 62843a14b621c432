// Paths in the repository, and how they're spelled in a line of the protocol.

pub const max_path_size = 4_096

// A path from the top of the repository, such as "src/main.c". Each file has just one spelling.
pub type FilePath = Text where it.split('/').all(name => is_name(name))

// A folder ends with a slash, as in "src/net/", and the top one is "". So a path is in a folder
// exactly when it starts with it.
pub type Folder = Text where it.is_empty() or it.ends_with("/")

pub fn is_name(name: Str) -> Bool { name is not "" | "." | ".." and not name.has('/') }

pub fn parse_file(word: Str) -> FilePath? { FilePath.of(try unescape(word)) }

pub fn parse_folder(word: Str) -> Folder? {
  if word == "/" { return "" }
  path = try parse_file(try word.strip_suffix("/"))
  "{path}/"
}

// A move may make a folder longer than `parse_folder` allows.
pub fn is_too_long(folder: Str) -> Bool { folder.trim_suffix("/").size > max_path_size }

pub fn folder_of(file: Str) -> Str {
  slash = file.find_last('/') else return ""
  file[..slash + 1]
}

// The folders that contain a path, from the deepest to the top. A folder contains itself.
pub fn folders_around(path: Str) -> List<Str> {
  claim every folder: Folder { result.has(folder) == path.starts_with(folder) }
  claim every folder in result {
    path.starts_with(folder) and (folder.is_empty() or folder.ends_with("/"))
  }

  var folders = List<Str>()
  for index, byte in reverse path.bytes {
    invariant every folder: Folder {
      if path.starts_with(folder) and folder.size > index { folders.has(folder) }
    }

    if byte == '/' { folders.push(path[..index + 1]) }
  }

  folders.push("")
  folders
}

pub fn count_in(sorted_paths: [Str], folder: Str) -> Int {
  later = sorted_paths[sorted_paths.partition_point(path => path < folder)..]
  later.partition_point(path => path.starts_with(folder))
}

// A space would end the word, and a star would be a wildcard if the path were used as a pattern.
const unescaped = ascii_set_where(c => c is '!'..='~' and c is not '%' | '*')

pub fn escape(path: Str) -> Text { path.percent_encode(keep: unescaped) }

pub fn escaped_size(path: Str) -> Int {
  path.size + 2 * path.bytes.count(c => not unescaped.has(c))
}

pub fn spell_folder(folder: Str) -> Text {
  if folder.is_empty() { "/" } else { escape(folder) }
}

pub fn unescape(word: Str) -> Text? {
  text = try word.percent_decode()
  if text.size <= max_path_size { text } else { none }
}
