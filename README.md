# finish-updates

An installer can't always replace files that are in use. With this Linux program it queues a batch
of file operations for a folder instead. Each batch is checked against the folder as the earlier
ones will leave it. At the next start, work that cancels out is dropped and the rest is performed,
however often that start is interrupted.

Build it with `stet release -o out/finish-updates`, and put it on your PATH.

## An example

```sh
mkdir app && echo v1 > app/editor && echo dark > app/themes
echo v2 > v2 && echo v3 > v3

finish-updates queue app editor-2 - <<'END'
replace v2 editor
move themes old   # themes changes from a file to a folder
mkdir themes
move old themes/default
END
echo 'replace v3 editor' | finish-updates queue app editor-3 -
echo 'delete-tree themes' | finish-updates queue app no-themes -

finish-updates cancel app editor-2   # refused: no-themes relies on it
finish-updates cancel app no-themes
finish-updates plan app              # four changes, and v2 is never installed
finish-updates finish app
```

The last command prints:

```text
applied editor-2
applied editor-3
canceled no-themes
```

## Commands

| Command | What it does |
|-|-|
| `queue FOLDER NAME BATCH [--from DIR]` | Checks the batch file, or `-` for standard input, and queues it |
| `cancel FOLDER NAME` | Withdraws a waiting batch, unless a later one relies on it |
| `plan FOLDER` | Shows the net changes, which happen together, and what would be blocked |
| `finish FOLDER` | Performs them, and lists each batch as applied, canceled or blocked |
| `status FOLDER` | Lists every batch that was ever queued |

The exit code is 1 for a refusal, 2 for a wrong command line or batch file, and 3 if a file couldn't
be read or written. `finish` exits with 0 once no update is half done, even if a batch was blocked.

A batch file has one operation on each line, with quotes and `#` comments as in a shell. A SOURCE is
a regular file below DIR or the current folder, and is copied at once. Other paths are below FOLDER.

| Operation | It needs |
|-|-|
| `add SOURCE PATH`, `mkdir PATH` | PATH to be free, in a folder that exists |
| `replace SOURCE PATH` | PATH to exist, and not to be a folder |
| `move FROM TO` | FROM to exist, and TO to be free and outside it |
| `delete PATH` | PATH to be a file or an empty folder |
| `delete-tree PATH` | PATH to exist |

A batch is **blocked** if it no longer fits, if it would destroy a file that's new or changed since
it was queued, if the system refuses one of its changes, or if it relies on a blocked batch. It's
then undone, and the others go ahead.

## At startup

Run `finish` as the user who queued, from a copy that's outside the folder. For your own folder, put
`finish-updates finish ~/apps && exec my-session` in the session's start script. For one of root's,
such as /opt/suite, install [the unit](systemd/finish-updates@.service), which is ordered before
logins, and enable `finish-updates@opt-suite.service`. If it fails, logins still open.

`finish` first renames everything that's moved or deleted into FOLDER/.finish-updates, and then
renames everything that's moved or added to its final path. It saves which half it's in, and removes
deleted files last, from its own folder.

It's meant for a local journaling file system, such as ext4. It assumes that inode numbers last, and
that a power cut can't undo a rename yet keep the change time that it set. Where that's false, a
file looks newer, and its batch is blocked.

## What's proved, and what isn't

Proved:
- Files are only removed, saved or created in .finish-updates. The only other change is a rename
  that can't replace anything.
- A waiting batch can be canceled exactly when no waiting batch is recorded as relying on it, and
  none is marked as applied unless those that it relies on are. Finding what a batch relies on is
  only tested.
- Handling just the items that the plan picks leaves every item with the folder and name that were
  forecast for it, or deleted. None is picked twice, or if it ends where it began. The forecast, and
  turning those items into renames, are only tested.
- A batch passes its check at startup only if each file that it was found to destroy has the inode,
  size and times that were recorded. Finding those files, and checking them again around each
  rename, are only tested. The change time is left out for a file that this update has renamed, such
  as one that it put back. There a rewrite in place that keeps the size and the modification time
  would go unnoticed.
- When `finish` succeeds, no batch is waiting. Leftovers are never cleared while a run is under way.

Only tested:
- The tree is the same as after running every accepted operation in order, against a plain model.
- On a simulated disk: a kill, a power cut, a disk error, a second command or a newer file at each
  file operation, repeated power cuts, and undoing a blocked batch.
- On a real one: repeated kills, running programs, and links that lead out of the folder. A run of
  100,000 each of replacements, moves and deletions took 23 s and 330 MB.

Checked at run time: no write leaves FOLDER. Not tested: the systemd unit, and a real power cut.
