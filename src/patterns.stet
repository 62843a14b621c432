// The patterns that developers watch, such as `src/net/`, `docs/*.md` and `**/BUILD`. A pattern
// starts at the top of the repository, and one that matches a folder matches all that's in it.
//
// The glob library isn't used, since a pattern has to be taken apart when its folder moves.
import ./moves { Move }
import ./paths { Folder }

type Pieces = List<Text> where it.size >= 1

pub type Part =
  | name(Pieces)  // One name, with a star between each piece and the next.
  | any_folders   // `**`, which is any number of folders, or none.
  | contents      // A final slash, so that the part before it has to be a folder.

// `root` is the folders that the pattern names exactly, before its first star or its last name.
pub data Pattern { root: Folder, parts: List<Part> }

pub fn parse(word: Str) -> Pattern? {
  if word.is_empty() or paths.unescape(word) is none { return none }

  var parts = List<Part>()
  segments = word.trim_prefix("/").split('/').list()
  for index, segment in segments {
    parts.push(match segment {
      "" | "**" if index == segments.size - 1 => :contents
      "**" => :any_folders
      else => try parse_name(segment)
    })
  }

  starting_at("", parts)
}

// The leading folders are put in the root, so that a pattern has just one form.
fn starting_at(folder: Folder, parts: [Part]) -> Pattern {
  var root: Text = folder, rest = parts
  while rest is [:name([name]), _, ..] {
    root.add("{name}/")
    rest = rest[1..]
  }

  Pattern { root, parts: if rest is [:contents] { [] } else { rest } }
}

fn parse_name(segment: Str) -> Part? {
  if not paths.is_name(try paths.unescape(segment)) { return none }
  var pieces = List<Text>()
  for piece in segment.split('*') { pieces.push(try paths.unescape(piece)) }
  :name(pieces)
}

// The word that `parse` reads as this pattern.
pub fn Pattern.spelling(self) -> Text {
  if @parts.is_empty() { return paths.spell_folder(@root) }
  paths.escape(@root) + @parts.map(part => part.spelling()).join("/")
}

// A move may make a pattern longer than `parse` allows.
pub fn Pattern.is_too_long(self) -> Bool { paths.unescape(@spelling()) is none }

fn Part.spelling(self) -> Text {
  match self {
    :name(pieces) => pieces.map(piece => paths.escape(piece)).join("*")
    :any_folders => "**"
    :contents => ""
  }
}

// The number of slashes and stars in its spelling, which is what makes a pattern slow to compare.
pub fn Pattern.weight(self) -> Int {
  if @parts.is_empty() { return max(@root.count("/"), 1) }
  stars = @parts.sum(part => match part {
    :name(pieces) => pieces.size - 1
    :any_folders => 2
    :contents => 0
  })

  @root.count("/") + @parts.size - 1 + stars
}

// The number of slashes after its first `**`. It can match one folder in about that many ways.
pub fn Pattern.floating_depth(self) -> Int {
  first = @parts.find(:any_folders) else return 0
  @parts.size - 1 - first
}

// ## Matching

// `path` is a file or a folder.
pub fn Pattern.matches(self, path: Str) -> Bool {
  if not path.starts_with(@root) { return false }
  rest = path.bytes[@root.size..]
  has_every_piece(@parts, rest) and parts_match(@parts, rest)
}

// This only saves time. One search rules out most paths for a pattern such as `**/*.md`, which
// would otherwise be tried on every name.
fn has_every_piece(parts: [Part], path: [u8]) -> Bool {
  parts.all(part => match part {
    :name(pieces) => pieces.all(piece => piece.is_empty() or path.contains(piece))
    :any_folders | :contents => true
  })
}

// After a mismatch, only the latest `**` takes one more folder. Going back to an earlier one never
// helps, so no pattern takes exponential time.
fn parts_match(parts: [Part], path: [u8]) -> Bool {
  var next = 0, at = 0
  var retry: (Int, Int)? = none
  while next < parts.size {
    if parts[next] is :any_folders {
      next += 1
      retry = (next, at)
      continue
    }

    if at <= path.size {
      end = at + path[at..].find_or_end('/')
      if parts[next].matches(path[at..end]) {
        next += 1
        at = end + 1
        continue
      }
    }

    (retry_part, retry_at) = retry else return false
    slash = path.slice(retry_at, path.size)?.find('/') else return false
    next = retry_part
    at = retry_at + slash + 1
    retry = (next, at)
  }

  true
}

fn Part.matches(self, name: [u8]) -> Bool {
  :name(pieces) = self else return true
  if pieces is [whole] { return name == whole.bytes }

  after_first = name.strip_prefix(pieces[0]) else return false
  var rest = after_first.strip_suffix(pieces[pieces.size - 1]) else return false
  for piece in pieces[1..pieces.size - 1] {
    found = rest.find_bytes(piece) else return false
    rest = rest[found + piece.size..]
  }

  true
}

// ## Moving

// The deepest folder that the pattern names exactly. `src/net` names one just as `src/net/` does.
pub fn Pattern.named_folder(self) -> Folder {
  if @parts is [:name([name])] { "{@root}{name}/" } else { @root }
}

// The same pattern, in the place that `move` takes its named folder to.
pub fn Pattern.after(self, move: Move) -> Pattern {
  if not @root.starts_with(move.from) { return Pattern { root: move.to, parts: [] } }
  Pattern { root: move.destination_of(@root), parts: @parts }
}

// Patterns in the moved folder that match every path that this one matches both before the move and
// after it. They match nothing that it didn't before.
pub fn Pattern.kept_by(self, move: Move) -> List<Pattern> {
  before = @within(move.from)
  back = move.reversed()
  @within(move.to).flat_map(there => {
    after = there.after(back)
    if before.any(it => it.covers(after)) { return [after] }
    before.filter_map(it => it.narrowed_by(after))
  })
}

// It matches all that both do, and is none if they have nothing in common. Where that would take
// several patterns, it may match more of what this one does.
fn Pattern.narrowed_by(self, other: Pattern) -> Pattern? {
  (parts, others) = (@parts_from_top(), other.parts_from_top())
  var common = List<Part>()
  for at, part in parts {
    if part is not :name(_) or others.get(at) is not some(:name(_)) { break }
    common.push(try part.narrowed_by(others[at]))
  }

  (rest, other_rest) = (parts[common.size..], others[common.size..])
  is_wider = match rest {
    [] => true
    [:contents] => not other_rest.is_empty()
    [:any_folders, ..] => other_rest.last_items(rest.size) == rest
    else => false
  }

  starting_at("", common + if is_wider { other_rest } else { rest })
}

fn Pattern.parts_from_top(self) -> List<Part> {
  folders = @root.split('/').filter(name => not name.is_empty()).map(name => Part.name([name]))
  if @parts.is_empty() { folders + [Part.contents] } else { folders + @parts }
}

fn Part.narrowed_by(self, other: Part) -> Part? {
  match (self, other) {
    (:name([whole]), _) if not other.matches(whole) => none
    (_, :name([whole])) if not @matches(whole) => none
    (:name(["", ""]), _) | (_, :name([_])) => other
    else => self
  }
}

// ## Comparing

// The patterns in `folder` that together match just what this one matches there. In `lib/`,
// `**/*.md` is `lib/**/*.md`.
pub fn Pattern.within(self, folder: Folder) -> List<Pattern> {
  if @root.starts_with(folder) { return [self] }
  reached = @progress_in(folder)
  if reached.any(at => @is_done(at)) { return [Pattern { root: folder, parts: [] }] }

  // What follows a `**` is already matched by the pattern that begins with it.
  starts = reached.filter(at => at == 0 or @parts[at - 1] is not :any_folders)
  starts.map(at => starting_at(folder, @parts[at..]))
}

// If this is true, it matches all that `other` does. It may be false of some that do.
pub fn Pattern.covers(self, other: Pattern) -> Bool {
  rest = other.root.strip_prefix(@root) else return false
  @covers_from(@start(), rest, other.parts)
}

// Whether it covers these folders and then these parts, if it has reached these positions.
fn Pattern.covers_from(self, reached: [Int], folders: Str, parts: [Part]) -> Bool {
  // This only saves time. Unless the folders match every part before `goal`, it can neither be done
  // nor have just `parts` left.
  var goal = @parts.size
  if goal > 0 and @is_done(goal - 1) { goal -= 1 }
  if @parts.last_items(parts.size) == parts { goal = min(goal, @parts.size - parts.size) }
  furthest = reached.last() else return false
  if furthest < goal and not has_every_piece(@parts[furthest..goal], folders) { return false }

  @advance(reached, folders).any(at => @is_done(at) or @parts[at..] == parts)
}

// If this is false, no path matches both.
pub fn Pattern.may_overlap(self, other: Pattern) -> Bool {
  @may_match_in(other.named_folder()) and other.may_match_in(@named_folder())
}

// If this is false, it matches nothing in the folder.
pub fn Pattern.may_match_in(self, folder: Folder) -> Bool {
  rest = folder.strip_prefix(@root) else return @root.starts_with(folder)
  var at = 0
  for name in rest.split('/') {
    if name.is_empty() or @is_done(at) or @parts[at] is :any_folders { break }
    if not @parts[at].matches(name) { return false }
    at += 1
  }

  true
}

// If this is false, then whatever matches in `folder` would match under the same name in `than`.
pub fn Pattern.may_match_more_in(self, folder: Folder, than: Folder) -> Bool {
  if @root.starts_with(folder) { return true }
  here = @progress_in(folder)
  if here.is_empty() { return false }
  other = @progress_in(than)
  not other.any(at => @is_done(at)) and not here.all(at => other.has(at))
}

// For each way of matching the folder's names, the position of the next part to match, in rising
// order. There are none unless the folder is in the root.
fn Pattern.progress_in(self, folder: Folder) -> List<Int> {
  rest = folder.strip_prefix(@root) else return []

  // This only saves time, for the usual case that no folder's name matches the end of `**/*.md`.
  if @parts is [:any_folders, :name(_), ..] and not has_every_piece(@parts[1..2], rest) {
    return [0, 1]
  }

  @advance(@start(), rest)
}

fn Pattern.start(self) -> List<Int> {
  var reached = List<Int>()
  @reach(edit reached, 0)
  reached
}

// The positions that follow from these by matching more folders.
fn Pattern.advance(self, take reached: List<Int>, folders: Str) -> List<Int> {
  var previous = List<Int>()
  for name in folders.split('/') {
    if name.is_empty() or reached.is_empty() { break }
    swap(edit previous, edit reached)
    reached.clear()
    for at in previous {
      if @is_done(at) or @parts[at] is :any_folders {
        @reach(edit reached, at)
      } else if @parts[at].matches(name) {
        @reach(edit reached, at + 1)
      }
    }
  }

  reached
}

// Adds a position, and those that follow from it by taking `**` as no folders.
fn Pattern.reach(self, edit reached: List<Int>, position: Int) {
  if position <= (reached.last() else -1) { return }
  var at = position
  reached.push(at)
  while @parts.get(at) is some(:any_folders) {
    at += 1
    reached.push(at)
  }
}

// Whether a folder that has matched the parts before this position matches with all that's in it.
fn Pattern.is_done(self, at: Int) -> Bool { @parts[at..] is [] | [:contents] | [:name(["", ""])] }

// ## Comparing many patterns in one folder

// `reached` is none if the pattern's root is inside the folder.
type Progress { pattern: read Pattern, reached: List<Int>? }

// Patterns that have each been matched with one folder, so that it needn't be done again for every
// pattern in that folder that they're compared with.
pub type Cover { folder: Folder, members: List<Progress> = [], has_all: Bool = false }

pub fn Cover.new(take folder: Folder) -> Cover { Cover { folder } }

pub fn Cover.add(edit self, pattern: read Pattern) {
  from pattern

  if pattern.root.size > @folder.size {
    if pattern.root.starts_with(@folder) { @members.push(Progress { pattern, reached: none }) }
    return
  }

  reached = pattern.progress_in(@folder)
  if reached.any(at => pattern.is_done(at)) { @has_all = true }
  if not reached.is_empty() { @members.push(Progress { pattern, reached }) }
}

// Whether any of the patterns covers `other`.
pub fn Cover.covers(self, other: Pattern) -> Bool {
  require other.root.starts_with(@folder)

  rest = other.root[@folder.size..]
  @has_all or @members.any(it => match it.reached {
    none => it.pattern.covers(other)
    some(reached) => it.pattern.covers_from(reached, rest, other.parts)
  })
}
