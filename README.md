# Code Path Watch Broker

In a repository that thousands of developers share, each change matters to only a few. This broker tells
each developer about just their part of it. A *feeder*, such as a job that runs after each commit, publishes
the changed paths over TCP, and developers subscribe by path patterns or by team. Watches follow moved
folders, a change of ownership reaches the previous owners, and a sweeping change is summarized by folder.
Changes are saved, so a developer who was offline can catch up.

## Running it
Run these steps in one bash shell, from the top of the project. They also need git and perl.

Build the broker, and list who may sign in, with role 1 for a developer and 2 for a feeder. Then start it.
Real tokens should be random, as from `openssl rand -hex 16`.

```bash
stet build
broker=$PWD/tmp/main
cd "$(mktemp -d)"
printf 'ci 2 a-demo-token-for-ci\nann 1 a-demo-token-for-ann\n' > tokens
"$broker" --listen 127.0.0.1:7000 --tokens tokens --data data &
sleep 1
```

Make a small repository, whose second commit moves `src/net/` to `lib/net/` and edits another file.

```bash
git init -q repo && cd repo
git config user.name Demo && git config user.email demo@example.com
mkdir -p src/net lib
for file in src/main.c src/net/tcp.c src/net/README.md lib/util.c; do echo $file > $file; done
git add . && git commit -qm Start
git mv src/net lib/net && echo more >> src/main.c && git commit -qam Move
```

Ann connects, and follows everything in `src/net/` but its Markdown files.

```bash
exec 3<>/dev/tcp/127.0.0.1/7000
printf '%s\n' 'LOGIN a-demo-token-for-ann' 'INCLUDE src/net/' 'EXCLUDE **/*.md' FOLLOW >&3
head -n 4 <&3
```

The feeder loads the first commit's files, and gives `src/net/` to a team. It then publishes git's lines for
the second commit, as it would for each later one. `DETECT` asks the broker to find the renamed folders.

```bash
# Puts each of git's fields on a line of its own, escaped for the protocol.
fields() { perl -0ne 'chomp; s/[^!-~]|%/sprintf "%%%02X", ord $&/ge; print "$_\n"'; }

exec 4<>/dev/tcp/127.0.0.1/7000
{
  echo 'LOGIN a-demo-token-for-ci'
  echo 'PUBLISH 1 first'
  git ls-tree -rz --name-only HEAD~ | fields | sed 's/^/HAVE /'
  echo 'OWNERS src/net/ network'
  echo END

  echo 'PUBLISH 2 second'
  echo DETECT
  git diff -z -M --name-status HEAD~ HEAD | fields | while read -r kind && read -r file; do
    case $kind in
      A) echo "ADD $file" ;;
      D) echo "DELETE $file" ;;
      R*) read -r new; echo "MOVE $file $new" ;;
      *) echo "EDIT $file" ;;
    esac
  done
  echo END
} >&4
head -n 3 <&4
```

That prints `OK feeder ci`, `OK 1` and `OK 2`. Now read what Ann was sent, and stop the broker.

```bash
head -n 8 <&3
kill $!
```

She gets just her part of each change, and now watches `lib/net/`. The team's rule has moved there too.

    CHANGE 1 first 0
    OWNERS src/net/ was= now=network
    END
    CHANGE 2 second 1
    MOVE src/net/ lib/net/
    CARRIED INCLUDE src/net/ lib/net/
    MOVE src/net/tcp.c lib/net/tcp.c
    END

## The protocol
A request is a line of words, and the first must be `LOGIN token`. A line ends with a line feed, which may
have a carriage return before it. The reply is `OK …` or `ERR reason`, and a listing is `OK n` followed by
n lines.

A path is UTF-8 and starts at the top of the repository. A folder ends with `/`, and the top one is `/`.
Write a space or a `%` in a path as `%20` or `%25`. The broker also escapes `*` and everything that isn't
printable ASCII in that way.

| Anyone may send | To get |
|-|-|
| `LATEST` | `OK number label` for the latest change, or `OK 0` |
| `WHO path` | a listing of the teams that own a file or a folder |
| `FILES folder/` | `OK n`, where n is the number of known files in it, at any depth |

### Feeders
A change is `PUBLISH number label`, any of the lines below, and `END`. It's applied whole or not at
all, and `OK number` means that it's on disk. Numbers start at 1 and go up by one, so it's always safe
to send a change again: if it was saved, the reply is `ERR order next`. The label is any word, such as
a commit's hash.

| Line | Meaning |
|-|-|
| `ADD file`, `EDIT file`, `DELETE file` | A file changed. Each may be listed only once. |
| `HAVE file` | The file exists. It's like an `EDIT`, but nobody is told, and it takes no room in the history. |
| `MOVE file file` | A file moved, and may have been edited too. |
| `MOVE folder/ folder/` | A whole folder moved, taking watches and ownership rules along. List its files' moves too. It may be a merge, so an exclusion doesn't follow it into a place that's watched. |
| `RENAME folder/ folder/` | The same, but it promises that no file that was in the new folder stays where it was. So exclusions follow, unless another folder's move brings watched files under them. Developers get it as a `MOVE`. |
| `DETECT` | Promises that the broker has been told of every file, so that it can find renamed folders. A change may have one, anywhere. |
| `OWNERS folder/ team …` | These teams own the folder, overriding the rules above it. With no teams, nobody does. |
| `INHERIT folder/` | The folder's rule is removed. |

All of a change's moves happen at once, and `OWNERS` and `INHERIT` name a folder by its new path.

### Known files
`ADD`, `EDIT` and a file's `MOVE` make the new path known, and `DELETE` and `MOVE` remove the old one. A
folder's line moves no file by itself. No change is refused for disagreeing with what's known, and a
file that it edits, deletes or moves counts as having been there. Known files outlive the history. Data
from a broker that didn't keep them opens with none.

To load an existing repository, send a `HAVE` for each file in the last commit that was published, in
changes of up to 100,000 lines and 16 MiB. Then check the total with `FILES /`.

### Finding renames
Git reports only files' moves. In a change with `DETECT`, folder F is renamed to T, neither being the
top, when all of these hold. A folder's files are those at any depth.

1. F had files, and has none after the change.
2. No file that was in T stays where it was.
3. The files that moved from F to the same path under T are more than half of those that F had, and
   more than half of all whose `MOVE` ends in T.
4. None of the feeder's own folder moves starts at F itself or ends at T itself.
5. The nearest moved folder around F, given or found, doesn't already take it to T.

A found rename acts just as if the feeder had sent that `RENAME`. It doesn't count toward the change's
lines or bytes, though it may make it `too_large`. Merges and swaps still need the feeder's own lines.

By the first condition, **one file that's left or added at the old path hides a rename from `DETECT`.** The
watches and the ownership rules then stay behind, so the feeder should send `RENAME` for that folder.

`DETECT` also reports dead watches. Each folder that had files is taken at its new path, if a folder's
move takes it. If no file is there afterwards, it's empty, and each outermost one gives an `EMPTY` line.

### Splitting a large rename
If a rename is too large for one change, put the `RENAME` in the first, along with as many of the files'
moves as fit. Send the rest of the moves in the next changes. In the first one, also give the old path the
owners that it had, and do the same for each folder in it that had a rule of its own.

    PUBLISH 2 first-part
    RENAME src/net/ src/network/
    OWNERS src/net/ net
    MOVE src/net/a src/network/a
    END
    PUBLISH 3 second-part
    MOVE src/net/b src/network/b
    END

The folder's watchers and its team get every file's move, and nobody gets an `OWNERS` line. Without the
feeder's `OWNERS`, the files that are waiting to move pass to the owners of `src/`, and that's announced.

### When a move gives an `OWNERS` line
An `OWNERS` line is always about a folder. A team whose files leave by files' moves alone, with no folder's
move given or found, gets those moves but no `OWNERS` line.

A folder that moves, by `MOVE`, by `RENAME` or as a found rename, goes by the owners that it had at its
old path, and so does each folder inside it. If it has the same owners after the change, it gets no line,
whether its rule came along or the change gave it one. If they differ, the line has the new path, and
`was=` gives the owners at the old one. A folder that's already in the destination, with its own rule or a
known file that stays, goes by an old path only if a folder was really there: a move names it, or it had a
rule, or a file that's known or listed.

A move may also take the place that it lands on from that place's owners. If its owners change, there's
a line with them as `was=` too, but only when one of these holds:

- A known file stays there, as in a merge.
- The place had an ownership rule of its own, which didn't move away.
- A team loses the place, and it may have files that the broker doesn't know. That's when the change has
  no `DETECT`, and the place is neither in a `RENAME`'s new folder nor in a folder that moves away.

So to move a folder to a new place without a false alarm, send `RENAME` or `DETECT`.

A moved folder takes its rules along, so its old path may change owners too. That folder, and each one in
it that had its own rule, then gets a line at its old path if a known file stays there, at any depth.
Outside every move's destination, any known file that's there afterwards is enough. If there's none, an
`INHERIT` for that path gives no line either, though an `OWNERS` does.

### Developers
A developer has an ordered list of rules, and the last one that matches a file decides. The list
applies to the changes that are published from then on.

| Command | Meaning |
|-|-|
| `INCLUDE pattern`, `EXCLUDE pattern` | Adds a rule at the end, or moves it there. |
| `TEAM name` | The same, for a rule that includes whatever that team owns. |
| `DROP rule` | Removes a rule, as in `DROP TEAM network`. |
| `RULES` | Lists the rules. |
| `FOLLOW`, `FOLLOW n` | Replies `OK latest`, and pushes the changes from now on, or those after number n. |
| `SHOW n` | Lists the developer's part of change n, never as a summary. |

A pattern always starts at the top, and one that matches a folder matches everything in it. `*`
matches within one name, and `**` is any number of folders. So `*.md` is only for the top folder, and
`**/*.md` is for all of them. There are no other wildcards, so `?` and braces match only themselves.

A rule that names a folder, or something in it, is *carried* along when that folder moves. A watch on one
file doesn't follow that file's own move: the developer gets the `MOVE`, and the rule stays as it was.

A push is `CHANGE number label file-count`, some of the lines below, and `END`. A change that doesn't
concern the developer isn't pushed. Commands still work, and no reply comes in the middle of a push.
After a lost connection, send `FOLLOW` with the number of the last whole push, or else the number
that the previous `FOLLOW` began after.

| Line | Meaning |
|-|-|
| `ADD`, `EDIT`, `DELETE`, `MOVE` | As the feeder sent it. |
| `CARRIED INCLUDE old new` | A rule followed its folder. It may also be an `EXCLUDE`, or a copy of the part of a wider rule that was in the folder. |
| `LEFT rule`, `DROPPED rule` | A rule names a moved folder, or something in it, and wasn't carried. It would have been too long, or it's an `EXCLUDE` that could hide watched files. `LEFT` means that it stays as it was, and `DROPPED` that it's removed. These are in the order of the old list. |
| `EMPTY folder/` | A change with `DETECT` left no file in this folder, and after carrying, an `INCLUDE` names it or something in it. No rule is altered. These are in byte order. |
| `OWNERS folder/ was=a,b now=c` | A folder changed hands. It goes to the folder's watchers, and to all who follow one of these teams, whatever they exclude. |
| `FOLDER folder/ total added=… edited=… deleted=… moved=…` | Over 50 files are replaced by up to 20 of these. Each file is counted in the deepest listed folder that has it. |

An `INCLUDE` that's carried away still keeps the moved files that it gives in both places. If `src/` is
renamed `legacy/` while `src/v2/` is renamed `src/`, then `INCLUDE src/` becomes `INCLUDE legacy/`, and the
list gains a rule, reported as `CARRIED INCLUDE src/v2/ src/`. Exclusions are copied to narrow it. Each such
move adds its own rules, and **they all have to fit** in the limits of 100 rules and 2,000 slashes and stars.
If they don't, the list gains none of them, and those files may no longer be watched.

Between pushes, `MISSED first last` says that those changes were too old to deliver.

A developer's part of a change is worked out when they read it. So after an upgrade of the broker, a
replay or a `SHOW` of an earlier change may not be word for word what they got at the time. Its
handovers are saved with it, though, so it keeps the `OWNERS` lines that it had.

### Errors and limits
| `ERR` | Meaning |
|-|-|
| `denied` | The sign-in failed, and the connection is closed. |
| `forbidden` | That's for the other role. A developer's `PUBLISH` also closes the connection. |
| `unknown`, `bad what` | A command or an argument is malformed, as in `ERR bad path in line 2`. |
| `order next` | The change doesn't have the next number. |
| `missing`, `expired` | There's no such rule or change, or the change is too old. |
| `too_many` | A developer may have 100 rules, whose patterns have 2,000 slashes and stars in all. A pattern may have 12 slashes after its first `**`. |
| `too_large` | With the owners of each path, the change is over 64 MiB. Split it. |
| `unsaved`, `unsure` | The disk failed or memory is full, as it may be for a change that's far over 64 MiB. With `unsure`, it may have been saved. |

A path or a pattern may have 4,096 bytes, a label 100, and a team's name 64, which are letters,
digits and `-_./@`. A folder may have 16 teams. A line may have 32 KiB, and a change 100,000 lines
and 16 MiB, or the broker says `BYE too_long` and closes the connection. It may also say `BYE idle`,
`BYE stopping` or `BYE full`, as it does to a feeder if there's no memory even to read a change. After
any `BYE`, send an unconfirmed change again. A client that reads nothing that it's sent for a minute is dropped, or
for 2 seconds if it's being sent a lot while memory is short.

## Operating it
`--history-mb` (256 by default) sets how much of the past is kept, in memory and on disk. Tokens are read
at startup. There's no TLS, so use a trusted network or a tunnel.

**Stop the broker before restoring its data.** If the data folder is replaced while it runs, it goes on
confirming changes that are gone after the next restart.

### Memory
**Allow the process 8 GB,** as by `STET_MEMORY=8G`. That's enough to save any change within the limits, and
for an idle broker to give it by `FOLLOW` or `SHOW`, even with a full history. These are extra:

- A longer history: three times whatever you add to `--history-mb`.
- Known files: 100 bytes for each, plus twice its path's length. So for a million files with paths of 100
  bytes, add 300 MB.
- Ownership rules, since one move may take them all: 4 KB for each, plus ten times the length of its
  `OWNERS` line.
- Developers' rules: about 350 bytes each. Count up to 100 replaced lists for each developer too. Those
  aren't part of `--history-mb`, and can stay in memory after the history stops needing them, since they're
  only cleared when that developer's rules next change.

The figure is measured. The broker stops saving at three quarters of its limit, and it peaked at 5.7 GB on
the worst changes that are known: two in a row that each hand over 900,000 folders between two sets of 16
teams. Most need far less, and 100,000 renames between two sets of six peaked at 0.9 GB. To check the
figure again, run this in an empty folder, where `$TOP` is the project's:

    PROGRAM=$TOP/tmp/main PORT=7000 stet run $TOP/slow/largest.stet

That script is stricter than the advice, since it adds nothing for ownership rules. Its last case has 905,000
of them, and in 8 GB it often gets `ERR unsaved`. With their allowance it has 12 GB, and passes.

### Speed
With 2,000 developers following on four cores, it delivered about 45 small changes a second, and the
largest change reached them all in 5 seconds. Every change wakes every follower, so that rate falls as
more connect.

Everyone waits while rules are carried. An ordinary list of 100 adds under a millisecond to a move,
and the slowest that are known add about a quarter of a second. Those can take longer if the feeder
moves them hundreds of folders deep. A carried `INCLUDE` is also compared with each move that lands in its
old folder, which for 100,000 of them adds from under a millisecond to about 50.

With a million known files, a small change takes about as long as with none, and `DETECT` finds the
renames of 90,000 files in about a second. One kind of small change is slower. If it has `DETECT`, and
moves a folder but not its files, each subfolder may have to be checked, at about 1 ms a thousand.

## What's proved
The proofs cover publishing a change, and working out each developer's part of it. They take the store's
word for how its tables work, and they build on the jobs that the next section lists as only tested.

Changes and files:
- A well-formed change that can be saved is accepted exactly when it has the next number. One with another
  number alters nothing.
- An accepted change goes in the history with every changed file and that file's owners. An earlier change
  may expire, but it's never altered.
- After a change, the known files are exactly those that it adds, edits, moves into place or lists in a
  `HAVE`, and the earlier ones that it doesn't delete or move away.
- A change keeps each of the feeder's own folder moves. Without `DETECT`, it gets no others and no empty
  folders.

Owners, where a handover is what a developer gets as an `OWNERS` line:
- A path's owners come from the deepest rule above it, and each `OWNERS` or `INHERIT` takes effect.
- When the owners of a path that's in use change, a handover names all of its old and new teams. A path is
  in use if no move starts or lands around it, if a known file stays there, or if a team loses it and it
  may have unknown files.
- A handover's `now=` is the folder's new owners. Its `was=` differs, and is what the earlier rules gave
  either that path or one that a move brings there.
- If a folder moves to a place that's known to have no rule and no file that stays, `was=` comes from its
  old path.
- A folder that was already in a destination only goes by an old path that a move names, or that had a rule
  or a file.
- A path that moved away gets no handover if it's outside every destination, and has neither a rule nor a
  known file afterwards.
- A handover is in the part of everyone who has a `TEAM` rule for one of its previous owners.

A developer's rules:
- The last rule that matches a file decides whether it's watched, and a `TEAM` rule matches if the team
  is any of the file's owners.
- A developer can only add a rule if the list stays within its limits.
- A move is applied to every developer's rules, and each rule that names a moved folder is reported as
  carried, or else as left or dropped.
- The new list has what's said to be carried or left. It has a dropped rule only if another was carried to
  that spelling.

A developer's part of a change:
- It has exactly the changed files that they watch, by their rules before and after carrying. A moved file
  is in the part of anyone who watches its old or its new path.
- It has a folder that was found to be empty exactly when, after carrying, they have an `INCLUDE` that
  names it or something in it.
- A summary's counts add up to exactly the part's files, both in all and for each of added, edited, deleted
  and moved.
- A part is written with as many lines as it has things to tell.
- `FOLLOW` goes through the changes in order, with no gap or repeat, and marks any that it skips as missed.

Two more rules are checked on every save: the latest number goes up by at most one, and the size of
the history adds up.

## What's only tested
- **Talking.** Tests cover signing in, reading requests, what each line of a reply says, and sending the
  parts that have something in them.
- **Saving.** Simulated faults show that a confirmed change survives a crash, and that a saved change is
  never called unsaved. The second is also tried on the built broker with 16 to 700 MB of memory. The
  advised memory is tried on five kinds of largest change.
- **The history.** Tests cover which changes expire or count as too old. Whole histories are compared with
  a slow model, which covers finding the rules that a developer had at the time, who hears of a folder's
  move, and who hears of a handover besides its previous owners.
- **Patterns and summaries.** Tests cover whether one pattern matches, which folder it names, counting its
  slashes and stars, and which folder a summary counts a file under.
- **Known files and `DETECT`.** The counts for `FILES`, the found renames and the empty folders are compared
  with a slow model, on drawn repositories and changes. The same draws check that a file that stayed keeps
  its watchers and its owners, and that a folder that's watched by name never loses its last file in silence.
- **Ownership under moves.** Slow models check that ownership rules go along with a moved folder, and that
  a change has exactly the right handovers. That covers finding a folder's old paths, telling which folders
  have files or may have, and that a handover's folder really exists. It also covers the handovers of paths
  that moved, of a rule that's replaced, and of an old path that gains a file. Other draws check that no
  team loses a folder in silence, and that renames to new names announce only real changes of owners.
- **What's watched after carrying.** Drawn lists of patterns and teams are carried by up to three moves or
  true renames at once. A file that didn't move is still watched, and so is one that a carried `INCLUDE`
  gave, or that one rule gives in both places. A file that was excluded still is, with the exceptions in
  rule 4 of NOTES.md. Tests also cover finding the rules that name a moved folder, that none gets two lines,
  and that copies stay within the limits. The work of carrying is counted, on drawn and hand-made slow lists.

## Finding your way in the source
NOTES.md has the rules that must always hold. These files are in src/, in the order that a change meets them.

| Job | Files |
|-|-|
| Talking to clients | main, talk, access, protocol, refusal, memory |
| Saving a change | saving, state, drafts, changes, footprints |
| Known files and `DETECT` | inventory, census, renames, empties |
| Owners and handovers | ownership, handovers, handover_specs, handover_proofs |
| Developers' rules, and carrying them | watches, carrying, inner_watches, residents |
| Sending each developer their part | following, notices, summaries, replies |
| What they all build on | paths, patterns, moves |

A module's tests are beside it. Those in src/scenes/ run the whole broker on a simulated network and disk,
and the scripts in test/ run the built one at full size. To check everything, run `stet prove --thorough`
and then `stet test --thorough --scripts`.
