# Reviews

## 2027-01-08, after `--supersede` (c236f1f)

### Bugs

**1. An install destroys the queue of a FOLDER inside it, and the user's files that it holds.**

```sh
mkdir -p r2 app/editor && echo 2 > r2/run && echo 1 > app/editor/run
echo mine > app/editor/config
echo 'move config settings' | finish-updates queue app/editor inner -
# The disk fills between the two renames. A kill there does the same.
strace -o /dev/null -e inject=renameat2:error=ENOSPC:when=2 finish-updates finish app/editor
echo 'install r2 editor config settings' | finish-updates queue app e2 -
finish-updates finish app
finish-updates finish app/editor
```

- Right: `mine` survives, and `inner` gets a result, whether e2 is refused, blocked or applied. The
  next start finishes an interrupted job (rule 4), README.md says of this state that nothing is
  lost, and both of the file's names are KEPT. The given examples nest one FOLDER in another too.
  Rule 10, read alone, does ask for the deletion, so the owner may want to reword it.
- Seen: `queued e2` and `applied e2`, with no warning. The last command prints nothing and exits
  with 0. app/editor has only `run`, and `mine` is nowhere on the disk.
- With no interruption, leaving out the `strace` line, `inner` vanishes while it's waiting. Neither
  `finish` nor `status` ever lists it, though SPEC.md gives every batch a result. If app/editor is
  finished first instead, e2 is blocked by `editor/.finish-updates/state.json has changed`.

**2. A superseding that fails on a full disk can keep the old batch from being applied.**

The disk has room for the new batch's copies, but not for the queue as well. This was run through
`main` on the simulated disk, in a scenario test:

```stet
queue("one", "replace v2 a")
write_file("big", "x".repeat(1_000_000))
main_host().edit_disk(disk => { disk.free_bytes = 1_000_050 })
_ = try_supersede("one", "replace big a")  // exits with 3, as it should
_ = run_command("finish app")
```

- Right: `applied one`, as when the superseding is left out, or fails with 900,000 bytes free. The
  old batch should go on waiting "exactly as it was", and NOTES.md says that copies which an error
  leaves behind go at the next `finish` or `cancel`.
- Seen: the failed batch's copies stay, and leave 50 bytes free. Each `finish` exits with 3, as `the
  disk is full`, and so does `cancel`. Neither clears the copies, so no update is applied until
  someone makes room or queues a batch that fits. On a real disk, with ENOSPC injected into both
  commands, the copies stayed too. The window is the size of the saved queue, which was 60 MB for a
  release of 600,000 files.

### For the owner to decide
Each of these was seen. The documents allow them, but they could hurt a user.
- **An empty batch supersedes a good one.** `false | finish-updates queue app editor - --supersede`
  succeeds, and `finish` then says `applied editor` and changes nothing. So a download of the batch
  file that fails leaves no update at all.
- **A KEPT that matches nothing gets no warning,** and the files that it was meant for are deleted.
  That happens with a batch file cut short (`install r2 editor config data/sav`, with no newline), a
  pattern (`data/*`), or a `;` as in a shell (`install r2 editor data config; delete x`).
- **A KEPT that's a link doesn't keep its target.** With editor/saves a link to editor/store,
  `install r2 editor saves` deletes the saves, and leaves the link dangling.
- **A snapshot by hard links blocks an install.** `cp -al app/editor snap` after queuing does so
  even if the install replaces nothing. README.md's limits only say this of files that are to go.
- **A later batch stops every new download.** After `mkdir editor/plugins` is queued on top of a
  first install of editor, that can't be superseded, even by an install that keeps `plugins`. This
  is the open question in NOTES.md.
- **A staged copy isn't checked.** If one in .finish-updates is cut short, it replaces the good
  file, and the batch is `applied`.
- **The gaps that README.md names are real.** A `cp -a` of the same size and time between a file's
  check and its rename is deleted, and so is a late write to a deleted file that's still open. A
  good batch whose new file is edited after a kill ends up blocked and partly done if another batch
  then meets an obstacle. A log that grows blocks its deletion.

### Tried, with nothing wrong
- 3,300 random queues on a real disk against a separately written model. They mixed every operation,
  KEPT paths, links, hard links, cancels and superseding, with a batch that's blocked partway, and
  up to seven kills, full disks or I/O errors in `finish`. Refusals, results and trees all agreed.
- 40 supersedings and 4 starts at once, a sync that takes 70 s, `plan` piped into `queue`, closed
  streams, a deleted working folder, the program replacing itself, and low limits on open files and
  file size.
- Names that aren't UTF-8 or have `#` or a newline, odd and looping link targets, far past and
  future times, paths over 4,096 bytes, trees 1,100 deep, and a link as FOLDER, DIR or SOURCE, and a
  pipe as BATCH or SOURCE.
- A link above a KEPT, before and after queuing. Read-only, unreadable and immutable files and
  folders, as root without its right to ignore permissions.
- A release of 600,000 files (35 s to queue, 31 s to finish), one of 40,000 folders, 20,000 KEPT
  paths, and 20,000 installs in a batch that's undone and run again (42 s).

Not tried: real mounts, a real power cut, a disk that's really full, another user, the systemd unit,
and queues that an earlier version saved.
