# Notes

## Rules that must always hold
1. After a restart, my folder is what it would be if every applied batch had run in order.
2. A deletion or a replacement never destroys a newer file at the same path, and one that was
   accepted for a file never removes a folder, even when it's resumed. This leaves out the writes
   that README.md says can be missed.
3. A batch can't be canceled or superseded while a later one relies on it, and is never applied
   without the batches that it relies on. So a folder is never moved without the earlier batches
   that changed what's in it.
4. However often startup is interrupted, the next start finishes the job, with the same result.
5. The result is true: an applied batch happened in full, and a canceled or blocked one left my
   files as they were, unless the result names the exception.
6. Nothing outside the folder is changed, whatever paths or links a batch names.
7. No deletion moves or empties a mount.
8. If `finish` exits with an error while files that it has taken from their paths are missing, it
   says that the update is half done.
9. An applied install leaves exactly the release at PATH, apart from KEPT paths, the folders above
   them, and later changes. Swapping one release for another never installs a mix of the two.
10. An install never changes or removes anything at or below a KEPT path.
11. However superseding ends, even by a kill or a full disk, exactly one of the two batches is
    waiting, with all of its files.
12. An install never removes another queue, or the files that it holds.

## Other rules

### The queue
- A batch's name has letters, digits and `._+-~@`, and can be used again once it's settled.
- A batch that's refused isn't in any result. Canceling a canceled batch succeeds.
- Only `finish` blocks a batch, and that's final. Until then, a batch that has stopped fitting is
  left out when new ones are checked. If it fits again, a new one that overlaps it is blocked.
- A batch that's relied on can't be superseded even if both would be blocked, or the new batch would
  do as well. The refusal is the one that `cancel` gives, unless the new batch has no operations.
- `finish` repeats its last result until another batch is queued.

### Files
- Links are moved and deleted as files, and never followed, even in a SOURCE.
- A move takes whatever is at its path at startup, even a newer file, since that destroys nothing.
- A file from `add` or `replace` gets its permission bits as one from `install` does, and a folder
  from `mkdir` follows the umask. The sticky bit is neither copied nor compared.
- A new file belongs to the user who queued it, and inherits nothing from the file that it replaces.

### While an update is half done
- An update is half done from when its plan is saved until its end is, even if no file is out of
  place. Meanwhile `queue`, `cancel` and `plan` are refused.
- If someone changes a path, their file stays. Where the update had deleted one, the batch is still
  applied, though it may be blocked if theirs is a hard link to the deleted file.
- A batch is blocked if others get in its way twice during one start.
- A new mount blocks nothing if all the work that would have touched it cancels out.
- A file that can't go back is set aside as .finish-updates/kept-…, which the result names, until a
  person removes it.
- A moved folder goes back with whatever others have put in it. The result's notes give paths as
  they were after the undoing, so an applied batch may have moved them since.

### Installs
- An install's faults are reported in this order: another queue, a fault in SOURCE, and a link above
  a KEPT. None of SOURCE's faults depends on which KEPT paths exist, even if it's below one.
- Another queue may be empty, or one that a release brought. A PATH inside one is refused too.
- A file in PATH that isn't a link, where a folder above a KEPT belongs, is deleted or replaced.
- Whether a KEPT exists is settled when the batch is queued. If it goes later, nothing is added.
- A folder above a KEPT stays even if the KEPT doesn't exist. If the release lacks that folder, it
  may come or go without blocking the install. If the install was to add it, PATH included, and
  someone else makes it first, even empty, theirs is used, with its mode.
- With PATH `.`, a KEPT in .finish-updates is a wrong line, as any other path there is.
- What changes between file, link and folder is replaced, so it blocks the install if it has gone.
  A file that can't be read is replaced too, since it can't be compared.
- Changing the mode of a folder that stays doesn't block an install. Nor does removing another name
  of a file that it left alone, as when a SOURCE of hard links is removed.

### .finish-updates
- It belongs to the first user who queues, and commands by any other are refused.
- Deleted files and leftover copies are cleared out of it by each `finish`, `cancel` or superseding
  that succeeds. What can't be removed gets a warning each time, and the command still succeeds.
- If its state.json is removed, the queue starts afresh. But every command fails while a run's
  folder or a file that was set aside is still there.
