# finish-updates

An installer can't always replace files that are in use. With this Linux program, it queues the
update for the next start instead. The program checks the update at once, and carries it out before
the session opens, however often that start is interrupted. An update is blocked, and not forced, if
it would destroy a file that has changed in the meantime.

Build it with `stet release -o out/finish-updates`, and put it on your PATH.

## Upgrading to a new release

This example runs in an empty folder. It sets up an installed editor, which has the user's own
config and saves in it, and a new release in r2:

```sh
mkdir -p apps/editor/data/saves r2
echo v1 > apps/editor/run && echo core > apps/editor/core && echo old > apps/editor/help
echo mine > apps/editor/config && echo 1 > apps/editor/data/saves/one
echo v2 > r2/run && echo core > r2/core && echo default > r2/config && ln -s run r2/start
```

The installer queues a *batch* of operations for the folder apps, and names it e2. This batch has
one line, which makes apps/editor hold the release, but keeps config and data/saves. The new files
are copied at once, so the download can go. The editor itself isn't touched yet, and `plan` shows
what will happen to it:

```sh
echo 'install r2 editor config data/saves' | finish-updates queue apps e2 -
rm -r r2
finish-updates plan apps
```

```text
queued e2
delete editor/help
delete editor/run
add editor/run
add editor/start
```

The plan leaves core alone, since that's the same in both releases. At the next start, before the
editor is in use, `finish` makes the changes:

```sh
finish-updates finish apps
cat apps/editor/run apps/editor/config
```

```text
applied e2
v2
mine
```

To have that happen at every start, put `finish-updates finish ~/apps && exec my-session` in your
session's start script, or [use the systemd unit](#at-startup). Before you rely on the program, read
[its limits](#limits), and [what's proved and what's only tested](#whats-proved-and-what-isnt).

## Commands

| Command | What it does |
|-|-|
| `queue FOLDER NAME BATCH [--from DIR] [--supersede]` | Checks the batch file, or `-` for standard input, and queues it |
| `cancel FOLDER NAME` | Withdraws a waiting batch, unless a later one relies on it |
| `plan FOLDER` | Shows the net changes, which happen together, and what would be blocked |
| `finish FOLDER` | Performs them, and lists each batch as applied, canceled or blocked |
| `status FOLDER` | Lists every batch that was ever queued |

The exit code is 1 for a refusal, 2 for a wrong command line or batch file, and 3 if a file couldn't
be read or written. `finish` exits with 0 once no update is half done, even if a batch was blocked
or the result couldn't be printed. If another command can't print, it still does its work, and exits
with 101, or 141 for a closed pipe.

## Batches

A batch file has one operation on each line, with quotes and `#` comments as in a shell. A SOURCE is
below DIR or the current folder, and is copied at once. It's a regular file, or for `install` a
folder. Other paths are below FOLDER.

| Operation | It needs |
|-|-|
| `add SOURCE PATH`, `mkdir PATH` | PATH to be free, in a folder that exists |
| `replace SOURCE PATH` | PATH to exist, and not to be a folder |
| `move FROM TO` | FROM to exist, and TO to be free and outside it |
| `delete PATH` | PATH to be a file or an empty folder |
| `delete-tree PATH` | PATH to exist |
| [`install SOURCE PATH [KEPT ...]`](#what-install-does) | PATH to be a folder, or free in a folder that exists |

Each batch is checked against the folder as the earlier ones will leave it, and is **refused** if it
doesn't fit. At the next start, work that cancels out is dropped. Here themes changes from a file to
a folder, and the name old is never used:

```sh
mkdir app && echo dark > app/themes
finish-updates queue app themes - <<'END'
move themes old
mkdir themes
move old themes/default
END
finish-updates plan app
```

```text
queued themes
move themes themes/default
mkdir themes
```

A batch is **blocked** if it no longer fits, if it would destroy a file that's new or changed since
it was queued, if the system refuses one of its changes, or if it relies on a blocked batch. It's
then undone, and the others go ahead.

A batch **relies** on an earlier waiting one if it looks at a name that the earlier one filled or
freed. A batch that moves a folder also relies on each that filled or freed a name in it, at any
depth, even one that has stopped fitting. So after `install r2 next`, a batch of `delete-tree cur`
and `move next cur` is only applied if the install is. A batch can't be canceled while another
relies on it.

A batch is also blocked if what a `delete` or `delete-tree` names was a file or a link when it was
queued, and is now a folder. Below a folder that was accepted for deletion, other new folders with
no files in them go with it.

## What `install` does

`install SOURCE PATH [KEPT ...]` makes PATH hold what SOURCE holds when the batch is queued. PATH
may be `.`, for FOLDER itself. The release is compared with PATH as earlier batches and lines will
leave it:
- A file with the same bytes and permission bits, or a link with the same target, is left alone and
  isn't copied. A folder on both sides stays, with its mode.
- What the release lacks is deleted, and the rest is added or replaced. A new file gets its source's
  permission bits and modification time, and a new folder gets those bits and full rights for its
  owner. Set-ID bits are neither compared nor copied.
- Each KEPT is relative to PATH. If it exists, it's left alone with all that's below it. Otherwise
  the release's copy, if any, is added. No folder above it is deleted.

It's **refused** if SOURCE has no file or link at any depth, as after a failed unpacking. It's also
refused if SOURCE has a pipe, a socket, a device, anything bound for FOLDER/.finish-updates, or a
file or link where a folder above a KEPT belongs. A link's target has to be any `..`s, which stay
within SOURCE, and then plain names, so `./a` and `a/` are refused too. So is a mount below PATH, or
a link there where a folder above a KEPT belongs, unless it's itself at or below a KEPT. If
editor/data is a link to another disk, keep `data`, and not just `data/saves`.

It's refused too, or blocked if it's already waiting, if PATH's tree has **another queue**: a folder
named .finish-updates, other than FOLDER's own, that isn't at or below a KEPT. So if editor is a
FOLDER as well, keep `.finish-updates`. `delete-tree` and `move` do take such a folder along.

Its changes are **blocked** as other operations' are, but what it would only have deleted may have
gone already. It's also blocked if something that it left alone has changed or gone, or something
new is in a folder that stays. Once the update is half done, such a change is spared but may not
block it. Changes at or below a KEPT block nothing, unless they take the place of the release's
copy. Nor does a new folder that only leads to a KEPT.

An install relies on each batch that filled or freed a name in PATH's tree, except below a KEPT that
it leaves alone. A later batch doesn't rely on it just for using what it left alone.

### If the release changes during `queue`

If DIR, SOURCE or a folder between them **comes to name another folder**, as when a `latest` link is
switched, `queue` exits with 3 and queues nothing, so run it again. If that happens before its first
look or after its last, it queues one release whole. The same goes for a batch that takes a release
by several lines.

**Changes inside a release can give a mix,** so finish unpacking first. SOURCE is listed once, and
each file is taken as it is when it's compared or copied:
- A file that's added after its folder was listed is left out, as is one that's removed before.
- A file that's rewritten or replaced, even with its whole subfolder, is taken in its new form if it
  was still to be read, and otherwise in its old one.
- `queue` exits with 3 if a listed file has gone when it's to be read, or if its size or
  modification time changes while it's being read.

## Superseding a waiting batch

Only one batch of a name can be waiting. With `--supersede`, a new download takes over from it.
This goes on from the first example:

```sh
mkdir r3 r4 && echo v3 > r3/run && echo v4 > r4/run
echo 'install r3 editor config data' | finish-updates queue apps editor - --supersede
echo 'install r4 editor config data' | finish-updates queue apps editor - --supersede
```

The first `queue` finds no `editor` waiting, so the option changes nothing. The second prints:

```text
canceled editor
queued editor
```

- The new batch goes at the end of the queue, and is checked without the old one, which needn't fit
  any more. The old one is listed as canceled, in its old place.
- If the new batch isn't queued, the old one goes on waiting as it was. Its copies are only cleared
  away once it's canceled, so the disk needs room for both.
- A batch with no operations is refused, unless there's nothing to supersede.
- As with `cancel`, it's refused while a later batch relies on the old one.
- However it ends, exactly one of the two is waiting, with all of its files. After a kill, or a disk
  error while the queue is being saved, it may be either. It's safe to run the command again.

## Limits

- A file counts as changed if it was only written to, or had its mode changed. So a batch that
  deletes a log which is still growing is blocked.
- A file that's to be deleted or replaced also counts as changed if it gains or loses a hard link.
  So if a SOURCE has a hard link to one, don't remove it before `finish`.
- A batch relies on an earlier one even if it only replaces or deletes that one's file. So the
  earlier one can't be canceled first, and if it's blocked, both are.
- If a batch is blocked partway, all the others are undone with it and run again. That costs a whole
  run for each such batch. Another that can't be undone, as when someone has edited a file that it
  had placed, ends up blocked and partly done, and the result says what's out of place.
- A user other than root can't move or delete a read-only folder. The batch is blocked, even where
  `mv` would work, so make the folder writable first.
- A KEPT isn't a pattern, and gets no warning if it matches nothing, so the files that a mistyped
  one was meant for are deleted. A KEPT that's a link doesn't keep the link's target.
- A superseding install goes last, so it can undo a batch that was queued after the old one, unless
  a KEPT covers that batch's work. Both are listed as applied.
- The copies that `queue` stages in .finish-updates aren't checked again. One that has been damaged
  is installed, and its batch is listed as applied.
- A `queue` that fails while saving leaves its copies, which can keep a nearly full disk full. Then
  `finish` and `cancel` fail too, until you make room.
- A start that's killed near its end leaves deleted files in .finish-updates, for a later command to
  clear away. That can block a batch that's queued meanwhile, if it replaces a hard link to one.
- If the group may write to .finish-updates, as after `chmod -R g+w` on FOLDER, every `finish` exits
  with 3. The start script that's shown here then opens no session, until you undo that with
  `chmod go-w FOLDER/.finish-updates`.
- A rewrite that keeps a file's size and time can be [missed](#at-startup) while `finish` runs.
- A write through a memory map [can't always be seen](#mapped-files), as on tmpfs.
- A full disk [leaves the update half done](#if-finish-fails).
- A few [mounts](#mounts) can't be recognized.

## At startup

Run `finish` as the user who queued, from a copy that's outside the folder. For your own folder, put
`finish-updates finish ~/apps && exec my-session` in the session's start script. For one of root's,
such as /opt/suite, install [the unit](systemd/finish-updates@.service), which is ordered before
logins, and enable `finish-updates@opt-suite.service`. If it fails, logins still open.

`finish` first renames everything that's moved or deleted into FOLDER/.finish-updates, and then
renames everything that's moved or added to its final path. It saves which half it's in, and removes
deleted files last, from its own folder.

It's meant for a local journaling file system, such as ext4. It assumes that inode numbers last,
that a power cut keeps or undoes a rename together with its change time, and that a rename dates a
file no later than the folder that it leaves. Where that's false, a file looks newer, and its batch
is blocked.

A file that's rewritten in place with the same size and modification time, as by `cp -a`, shows only
in its change time, which a rename sets too. So `finish` records the times that its own renames set,
and after a kill it works them out from its own folder's. It misses such a rewrite only if that's
made while `finish` is running: at the instant that it renames the file, or before a kill that keeps
it from saving the time. The same readings of a clock that has been set back count as running, and
so do the 10 ms after the last rename, for a file that has several names, or that an install
leaves alone and another operation moves.

As with `rm`, what a program writes to a deleted file or folder that it still has open can be lost.

## Mapped files

A write through a memory map counts as a change, and a file that's only mapped blocks nothing. Linux
only dates such a write if its page was clean, so `queue` writes back each file that the batch would
destroy. For more than 32, or one that it may not open, it syncs FOLDER's whole file system, and so
waits for other programs' unsaved data too.

A write to a page that had been used through the same map before still **can't be seen**:
- On a file system that never writes pages back, such as tmpfs, or that doesn't date mapped writes
  at once, as FUSE and network ones may not.
- If it's made while `queue` is still running.
- In a file that `queue` may not open, where the file system can't be synced as a whole, as on an
  overlay or before Linux 5.17.
- In a file that an install leaves alone. That file stays, but the install may not be blocked.

## If `finish` fails

If an update is half done, `finish` follows its error with this line, and so does each later start
that fails to resume it:

```text
finish-updates: the update is half done, and files may be missing from their paths: fix the cause, and run finish again
```

The line is left out only when it's known that no update is under way, so it's also printed if
.finish-updates can't be read to find out. A start that's killed, panics or runs out of memory
doesn't print it, but `status` says whether an update was interrupted.

**A full disk doesn't undo the update.** Any file that it moves, replaces or deletes may be missing
from its path, and only some of the new ones may be in place. Nothing is lost: the missing files are
in FOLDER/.finish-updates. Don't remove anything there, and don't reinstall them, which can block
the batch. Make room elsewhere on that disk, and run `finish` again.

## Mounts

A batch can't enter, move or delete a mount below FOLDER, or delete a folder above one. It's
refused, or blocked if the mount came later. That includes a bind mount, an empty one and a single
mounted file. A mount goes along when a folder above it is only moved.

Mounts are read from /proc/self/mountinfo, and any folder on another device counts as one too. These
can't be recognized:
- Without /proc, a mounted file, or a bind mount of FOLDER's own file system.
- A mount that doesn't show below FOLDER, as it's in another mount namespace, or was made through
  another mount of the same folder and wasn't propagated.
- One that's made in a deleted folder after its last check, when it's already in .finish-updates.

A mount that's made while `finish` is running, between its look at the mounts and its rename of the
folder above, does go into .finish-updates. It's found there and put back, and the batch is blocked.

## Earlier versions

You can upgrade this program while batches are waiting or half done. An update that an earlier
version began is resumed by that version's plan. A batch that it queued may differ from a new one in
these ways:
- It didn't record which of its deletions named files. So it's blocked if one of its files has gone
  and it names a folder that has none of them. Its `delete-tree old` is blocked if all of old's
  files have gone, where a new batch's is applied.
- If it moves a folder, it relies on the waiting batches that changed what's in it, as a new one
  does. But it doesn't rely on one that the earlier version had already canceled or blocked.
- Its files weren't written back, so a write through a [memory map](#mapped-files) may not be seen.
- Its install goes ahead even if the release has only folders, and deletes or replaces a link where
  a folder above a KEPT belongs.
- Its install can remove another queue, but only if that version began it, and had already taken all
  of the old files from their paths.

## What's proved, and what isn't

The program is written in Stet, whose compiler proves claims about the code for every input. In
short, the proofs cover the program's main checks: of what it may delete, where it may write, and
when it may call a batch applied. What happens on the disk, through kills, power cuts and other
programs' changes, is only tested.

So each of the rules in [NOTES.md](NOTES.md), whose numbers are used below, is proved only in part.
These gaps apply to all of them, and are left to the tests:
- **The disk.** The proofs are about the calls that the program makes and the answers that it gets.
  None covers what the disk or other programs do in between, or what a crash leaves.
- **Reading and saving.** They start from the folders as the program has listed them, and the queue
  as it's in memory. That those listings are complete, and that the queue and the plan are saved at
  the right moments and read back the same, isn't proved, apart from what rule 11 says.
- **Joining the parts.** Most proofs are of one check or one step, and not that each command calls
  it with the right values.
- **Good batches.** Nothing proves that a batch which fits is accepted and applied.

Below, the *forecast* is the program's picture of the folder after the waiting batches, and an
*item* is a file, link or folder. `finish` first *lifts* each item that's moved or deleted into a
*slot* in .finish-updates, and then *places* each that's moved or added. A new item's copy is its
slot.

**1. The short plan gives the same tree as running every batch.** These are proved:
- The plan leaves every item where the forecast has it. It handles none twice, and none that ends
  where it began. This needs the forecast to be a tree, which is checked at run time.
- Each change in the plan gets the renames that it needs, in order of depth, and no others are
  planned. No two items are lifted to one slot.
- A batch that doesn't fit changes no item in the forecast.

Only the tests cover what each operation does to the forecast, and that the renames add up to that
tree.

**2. A newer file is never destroyed, and a file's deletion never removes a folder.** These are
proved:
- The plan only deletes or replaces a file whose inode, size and times are as some waiting batch
  recorded them. Its change time may differ if that's noted as set by the program's own rename.
- The file is checked again just before it's lifted, and once more in its slot, there without its
  change time. Each file that's looked at in a deleted folder is checked in full both times.
- After an interruption, a change time is only taken for the program's own if it's within the span
  that was worked out for its renames.
- Before a batch is queued, the file system has been synced, or a sync has been tried on each file
  that the batch would destroy, unless that's empty.
- At startup, a deletion may only name a folder on the disk if it was recorded as naming one.
- An item's checks, before it's lifted and in its slot, fail if it has changed between file and
  folder.

Only the tests cover recording the files when a batch is queued, noting the program's own times and
that span, looking at every file in a deleted folder, sparing newer files while a batch is undone,
and that the sync makes a later write through a map show. They alone also cover noting what each
deletion names, a file that's deleted by name inside a deleted folder, an earlier version's batches,
and telling an install's files from its folders.

**3. A batch is never applied without those that it relies on.** These are proved:
- Unless an update is half done, a waiting batch can be canceled exactly when no waiting batch is
  recorded as relying on it. None is marked as applied unless those that it relies on are.
- A batch that looks up a name, or lists its folder, is noted as relying on the last batch that
  filled or freed that name.

Only the tests cover that each operation looks at the right names, and finding the batches that
changed what's in a moved folder.

**4. The next start finishes an interrupted one.** Resuming is only tested, but these are proved:
- When `finish` succeeds, no batch is waiting. It only goes on from lifting to placing, or from
  placing to the end, once that work has succeeded.
- Leftovers in .finish-updates aren't cleared away while an update is half done, and are only
  the folders of past attempts and of batches that aren't waiting.

**5. The result is true.** These are proved:
- Only `finish` blocks a batch, and only if it failed its check at startup, was blamed for a step
  that failed, or relies on a blocked batch.
- Batches are marked as applied only after placing, and a sync. Each item was seen in its slot
  before placing began. Since then it has been renamed into place, or was found gone from its slot
  or already at its path.
- After a step meets an obstacle, that attempt only goes backward. Undoing ends only once each
  lifted item has been put back or set aside, or was found gone from its slot or already at its
  path.
- A batch that's noted as partly done is never run again.
- `queue` and `cancel` don't add or cancel a batch while an update is half done.
- A batch's line begins with `applied` exactly when it's marked so.

Only the tests cover which batch is blamed, which folders are synced, taking back what was placed,
noting what's out of place, using a folder that someone else made for a KEPT, and which batches are
listed.

**6. Nothing outside the folder is changed.** These are proved:
- The program only creates, writes or removes files in .finish-updates, and only sets the mode or
  time of a copy that it has just made there. Its only other changes are making that folder, and
  renames that can't replace anything.
- A path that a batch file gives for FOLDER is relative, has no `.` or `..`, and isn't in FOLDER's
  .finish-updates. Only an install's PATH can be FOLDER itself.

It's checked at run time that no link below FOLDER is followed, and that no write or rename leaves
FOLDER. Only the tests cover which links a release may have.

**7. No deletion moves or empties a mount.** These are proved:
- No operation moves or deletes an item that the forecast takes for a mount, though one goes along
  with a moved folder.
- A deleted folder is checked before it's lifted and again in its slot. The check fails if anything
  that's seen in it is a known mount.

Only the tests cover finding the mounts, and putting such a folder back.

**8. A failed `finish` says if the update is half done.** It's proved that after an error, it says
so unless it remembers that no update is under way, or looks at the disk and finds none. If the
saved state can be read, that look agrees with it.

Only the tests cover what it remembers, what it says when the state can't be read, and that files
are only missing while an update is under way.

**9. An install leaves exactly the release, and never a mix of two.** These are proved:
- A release is only accepted if a file or a link was found in it.
- When it's queued, each item of the release is recorded as added, as replacing what's there, or as
  staying, unless it's at or below a KEPT that exists. Nothing else is recorded but deletions.
- It only fits at startup if each of those items will be added, or has something at its path. It
  only deletes what was recorded as deleted or replaced, with what's below that.
- All that it leaves in PATH was recorded as staying and looks unchanged, or is at or below a KEPT,
  or is a folder above one.
- DIR is only opened by the function that checks which folder it is.

Only the tests cover comparing bytes and modes, telling that a file with several names is unchanged,
making the copies and the changes, and that those checks catch each swap of a release.

**10. An install leaves KEPT paths alone.** These are proved:
- It never asks to delete anything at or below a KEPT, or a folder above one. Nor does it ask to add
  anything in place of a KEPT that exists.
- A new install only passes its check if nothing above a KEPT was found to be a link, unless that's
  at or below another KEPT.

Only the tests cover that it adds nothing inside a KEPT folder that exists, telling what's a link,
and making just the changes that it asks for.

**11. However superseding ends, exactly one of the two batches is waiting.** These are proved:
- `queue` saves the queue at most once. That save has the new batch waiting at the end, the one that
  was waiting under its name canceled, and every other as it was. Without `--supersede`, or with no
  operations, it cancels nothing.
- The save only begins once copying the new batch's files has succeeded. The old copies are only
  cleared away, and success reported, once the save has succeeded.

Only the tests cover that the new batch is checked without the old one, that copying makes every
copy and touches no other batch's, and what a kill or a full disk leaves.

**12. An install never removes another queue.** It's proved that an install's look at PATH's tree
fails if it finds a folder named .finish-updates that isn't a KEPT.

Only the tests cover that it looks at the whole tree, a PATH inside a queue, and a queue that's made
once the plan is saved.

### What's tested

- Random trees and queues are compared with a plain model, which says what's accepted, which cancels
  are refused, what's blocked and what the tree is. They meet outside changes, hard links, a folder
  that can't be changed, repeated kills and power cuts. When files are edited after an interruption,
  each one's path is checked. When others also add and remove them between killed starts, the test
  only accounts for each file, and not for its path. Installs are mixed into the queues, except
  those that meet a change between starts.
- Other random queues have a bind mount at each path, a folder in place of each file, batches that
  stop fitting before a folder is moved, or another queue that they carry about.
- On a simulated disk, commands meet a kill, a power cut, a disk error, a second command or a newer
  file at each file operation. What `finish` says is checked after a full disk or an error at each
  one. All but one of the power-cut tests hide change times.
- A start is killed at each change, and then meets a reinstall, a new file, a folder or a link. An
  install that's killed so meets a new file, a missing one or a new KEPT. Installs are also tried
  over an inner update that was killed at each change.
- Superseding is compared with the plain model in random queues, and meets a kill, a power cut, a
  full disk, an error or a second command at each simulated file operation. On a real disk, it's
  killed or told that the disk is full at each mkdir, link, rename, sync and removal.
- A release is swapped in four ways at each simulated file operation, and on a real disk too.
- Each way to destroy a mapped file is tried on ext4, with and without a later write.
- On a real disk, scripts try repeated kills, a reinstall after a kill at each rename and sync,
  running programs, and links that lead out of the folder.

The systemd unit, a real power cut, real mounts, XFS and Btrfs aren't tested.

The largest run, of 100,000 each of replacements, moves and deletions, has taken as long as 120 s,
in about 340 MB. Its time depends mostly on the disk, and other runs took from 20 s to 46 s. Queuing
a 1 GB release of 110,000 files and links took 8 s, or 3 s as an upgrade with one changed file, in
about 110 MB.

## Working on the program

Run `stet prove --thorough`, and then `stet test --thorough --scripts`.

Start reading at src/commands.stet. A new batch goes through intake.stet, which checks it against
the forecast in forecast.stet. A start is run by startup.stet: review.stet checks the waiting
batches again, plan.stet finds their net effect, and steps.stet makes the renames. store.stet names
the files in .finish-updates, and earlier_versions.stet makes up for what older queues lack.

A module's tests are beside it. Those that span modules are in src/tests, by subject, with their
helpers and the plain model in src/tests/helpers. The scripts in test/ run the built program on a
real disk.
