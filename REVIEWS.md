# Reviews

## 2027-01-08, a second look at the same code (4988945)

The two bugs of the review below haven't been fixed, and aren't repeated here.

### Bugs

**1. A write through a memory map, made after queuing, is destroyed.**

```sh
mkdir app && echo v2 > v2 && printf 0000 > app/db
python3 - <<'END'
import mmap, subprocess, time
file = open("app/db", "r+b")
db = mmap.mmap(file.fileno(), 0)
db[:] = b"old!"
subprocess.run("echo replace v2 db | finish-updates queue app b -", shell=True)
time.sleep(5)
db[:] = b"NEW!"
db.flush()
END
cat app/db   # NEW!
finish-updates finish app
```

- Right: `blocked b: db has changed since the batch was queued`, and db keeps `NEW!`. A file is
  newer "if it was written to" after queuing (rule 2), and README.md says that a rewrite is missed
  only "while `finish` is running". Files that are in use are what the program is for.
- Seen, on ext4: `applied b`, with no warning, and `NEW!` is gone. It needs a page that was written
  before queuing, and is written again before the kernel flushes it. Linux usually waits about 30 s
  to do that. With a flush between the two writes, the batch is blocked.

**2. A release that's replaced while it's being queued is installed as a mix of two.**

```sh
mkdir -p app dl/2/r dl/3/r && ln -s 2 dl/latest
for v in 2 3; do for i in $(seq 20000); do echo $v > dl/$v/r/$i; done; done
echo 'install r editor' | finish-updates queue app e - --from dl/latest &
until [ -e app/.finish-updates/batch-0/100 ]; do sleep 0.01; done
ln -s 3 dl/new && mv -T dl/new dl/latest   # The next download arrives, in one atomic step.
wait
finish-updates finish app
cat app/editor/* | sort | uniq -c
```

- Right: all of release 2, all of release 3, or an error. An install leaves "exactly the release"
  (rule 10), or "what SOURCE holds when the batch is queued". Neither release was ever changed.
- Seen: `queued e` and `applied e`, with no warning. In one run, editor had 356 files of release 2
  and 19,644 of release 3. The window is most of the time that `queue` takes.

**3. After a killed start, the program's own clearing up blocks a good batch.**

```sh
mkdir -p app/old app/editor r3 r4 && echo 3 > r3/lib && echo 4 > r4/lib
echo 2 > app/editor/lib && ln app/editor/lib app/old/lib   # Two versions share a file.
echo 'delete-tree old' | finish-updates queue app tidy -
strace -o /dev/null -e inject=unlinkat:signal=KILL:when=1 finish-updates finish app
echo 'install r3 editor' | finish-updates queue app editor - --supersede
echo 'install r4 editor' | finish-updates queue app editor - --supersede
finish-updates finish app
```

- Right: `applied editor`, as without the kill (rule 4). After the kill, `status` says `applied
  tidy` and nothing of an interruption, and only the program has touched the folder since.
- Seen: `queued editor`, and then `blocked editor: editor/lib has changed since the batch was
  queued`, so neither download is applied. Canceling an unrelated batch, in place of superseding,
  does the same. README.md warns of a file that loses a hard link, but no user removed this one.

### For the owner to decide
Each of these was seen. The documents allow them, but they could hurt a user.
- **Moving a folder doesn't rely on the batch that fills it.** With an empty folder `next`, queue
  `install r2 next`, and then a batch of `delete-tree cur` and `move next cur`. The first can be
  canceled, or blocked by a stray file, and the second is still applied. The working program is
  deleted, and cur has no release. That meets NOTES.md's meaning of "relies", but perhaps not
  SPEC.md's.
- **An empty folder can keep the old program from going back.** After `move editor old` and `move
  new editor` stop on a full disk, a launcher runs `mkdir -p editor`. The next start blocks the
  batch and leaves editor empty, with the old one in .finish-updates/kept-…, as the result says.
- **A release can bring a queue with it.** Installing a backup of an inner FOLDER restores its
  .finish-updates. A batch that was canceled since the backup was then applied, and moved a KEPT.
- **A release of only empty folders,** as from a failed unpacking, deletes the installed program.
- **A set-ID helper loses its bit without a warning** once a release changes it. New files don't
  take a set-group-ID folder's group either, and a sparse file is written out in full.
- **Changes that leave the bytes and mode alone block an install:** `chmod -R u+r` or `chown -R`
  with nothing to change, `touch -a`, or an extended attribute such as an indexer sets.
- **`chmod -R g+w` on FOLDER makes every `finish` exit with 3,** even with nothing waiting, so
  README.md's `finish … && exec my-session` doesn't open the session.
- **A refused batch still creates .finish-updates,** which blocks an outer FOLDER's waiting install.
- **Blocked batches multiply the start's time,** as README.md says. With 40 one-line batches for a
  folder that can't be changed, a 20,000-file install took 104 s, where a larger one took 3.5 s.

### Tried, with nothing wrong
- Queues saved by five earlier versions, waiting or killed at each rename and sync, with and without
  an obstacle, and then finished by this one. The one difference: an update that the very first
  version (9e2aad7) began can have a batch blocked as changed, as it didn't record its own times.
- 5,100 runs with an error at each file system call of `queue` and `finish`, reads and listings
  included (EIO, ENOMEM, EINTR, EACCES), or TERM, INT or HUP at each rename and sync.
- 5,900 random queues with installs, nearly half with files written, replaced or removed between
  killed starts, which the tests leave out. No user's file was lost, and no KEPT file moved.
- CR LF, a byte order mark and continued lines in a batch. Options in other positions, and odd names
  and spellings of FOLDER, DIR and BATCH.
- 3,000 waiting batches, 60,000 names of one file with a kill, and five waiting installs of a
  hard-linked 1 GB release. Each start took under 5 s.

Still not tried: real mounts, a real power cut, a disk that's really full, another user, and the
systemd unit.

## 2027-01-08, after `--supersede` (c236f1f)

### Bugs

**1. An install destroys the queue of a FOLDER inside it, and the user's files that it holds.**

```sh
mkdir -p r2 app/editor && echo 2 > r2/run && echo 1 > app/editor/run
echo mine > app/editor/config
echo 'move config settings' | finish-updates queue app/editor inner -
# The disk fills between the two renames. A kill there does the same.
strace -o /dev/null -e inject=renameat2:error=ENOSPC:when=2 finish-updates finish app/editor
echo 'install r2 editor config settings' | finish-updates queue app e2 -
finish-updates finish app
finish-updates finish app/editor
```

- Right: `mine` survives, and `inner` gets a result, whether e2 is refused, blocked or applied. The
  next start finishes an interrupted job (rule 4), README.md says of this state that nothing is
  lost, and both of the file's names are KEPT. The given examples nest one FOLDER in another too.
  Rule 10, read alone, does ask for the deletion, so the owner may want to reword it.
- Seen: `queued e2` and `applied e2`, with no warning. The last command prints nothing and exits
  with 0. app/editor has only `run`, and `mine` is nowhere on the disk.
- With no interruption, leaving out the `strace` line, `inner` vanishes while it's waiting. Neither
  `finish` nor `status` ever lists it, though SPEC.md gives every batch a result. If app/editor is
  finished first instead, e2 is blocked by `editor/.finish-updates/state.json has changed`.

**2. A superseding that fails on a full disk can keep the old batch from being applied.**

The disk has room for the new batch's copies, but not for the queue as well. This was run through
`main` on the simulated disk, in a scenario test:

```stet
queue("one", "replace v2 a")
write_file("big", "x".repeat(1_000_000))
main_host().edit_disk(disk => { disk.free_bytes = 1_000_050 })
_ = try_supersede("one", "replace big a")  // exits with 3, as it should
_ = run_command("finish app")
```

- Right: `applied one`, as when the superseding is left out, or fails with 900,000 bytes free. The
  old batch should go on waiting "exactly as it was", and NOTES.md says that copies which an error
  leaves behind go at the next `finish` or `cancel`.
- Seen: the failed batch's copies stay, and leave 50 bytes free. Each `finish` exits with 3, as `the
  disk is full`, and so does `cancel`. Neither clears the copies, so no update is applied until
  someone makes room or queues a batch that fits. On a real disk, with ENOSPC injected into both
  commands, the copies stayed too. The window is the size of the saved queue, which was 60 MB for a
  release of 600,000 files.

### For the owner to decide
Each of these was seen. The documents allow them, but they could hurt a user.
- **An empty batch supersedes a good one.** `false | finish-updates queue app editor - --supersede`
  succeeds, and `finish` then says `applied editor` and changes nothing. So a download of the batch
  file that fails leaves no update at all.
- **A KEPT that matches nothing gets no warning,** and the files that it was meant for are deleted.
  That happens with a batch file cut short (`install r2 editor config data/sav`, with no newline), a
  pattern (`data/*`), or a `;` as in a shell (`install r2 editor data config; delete x`).
- **A KEPT that's a link doesn't keep its target.** With editor/saves a link to editor/store,
  `install r2 editor saves` deletes the saves, and leaves the link dangling.
- **A snapshot by hard links blocks an install.** `cp -al app/editor snap` after queuing does so
  even if the install replaces nothing. README.md's limits only say this of files that are to go.
- **A later batch stops every new download.** After `mkdir editor/plugins` is queued on top of a
  first install of editor, that can't be superseded, even by an install that keeps `plugins`. This
  is the open question in NOTES.md.
- **A staged copy isn't checked.** If one in .finish-updates is cut short, it replaces the good
  file, and the batch is `applied`.
- **The gaps that README.md names are real.** A `cp -a` of the same size and time between a file's
  check and its rename is deleted, and so is a late write to a deleted file that's still open. A
  good batch whose new file is edited after a kill ends up blocked and partly done if another batch
  then meets an obstacle. A log that grows blocks its deletion.

### Tried, with nothing wrong
- 3,300 random queues on a real disk against a separately written model. They mixed every operation,
  KEPT paths, links, hard links, cancels and superseding, with a batch that's blocked partway, and
  up to seven kills, full disks or I/O errors in `finish`. Refusals, results and trees all agreed.
- 40 supersedings and 4 starts at once, a sync that takes 70 s, `plan` piped into `queue`, closed
  streams, a deleted working folder, the program replacing itself, and low limits on open files and
  file size.
- Names that aren't UTF-8 or have `#` or a newline, odd and looping link targets, far past and
  future times, paths over 4,096 bytes, trees 1,100 deep, and a link as FOLDER, DIR or SOURCE, and a
  pipe as BATCH or SOURCE.
- A link above a KEPT, before and after queuing. Read-only, unreadable and immutable files and
  folders, as root without its right to ignore permissions.
- A release of 600,000 files (35 s to queue, 31 s to finish), one of 40,000 folders, 20,000 KEPT
  paths, and 20,000 installs in a batch that's undone and run again (42 s).

Not tried: real mounts, a real power cut, a disk that's really full, another user, the systemd unit,
and queues that an earlier version saved.
