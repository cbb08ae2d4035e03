# Notes

## Open questions
- **Does a move rely on a waiting batch that had already stopped fitting when the move was queued?**
  Taken as yes, by rule 13. So cancel or supersede a stale batch before queuing the move.

## Rules that must always hold
1. After a restart, my folder is what it would be if every applied batch had run in order.
2. A deletion or a replacement never destroys a newer file at the same path, even when it's resumed.
3. A batch can't be canceled or superseded while a later one relies on it, and is never applied
   without the batches that it relies on.
4. However often startup is interrupted, the next start finishes the job, with the same result.
5. The result is true: an applied batch happened in full, and a canceled or blocked one left my
   files as they were, unless the result names the exception.
6. Nothing outside the folder is changed, whatever paths or links a batch names.
7. No deletion moves or empties a mount.
8. If `finish` exits with an error while files that it has taken from their paths are missing, it
   says that the update is half done.
9. A deletion that was accepted for a file never removes a folder, even when it's resumed.
10. An applied install leaves exactly the release at PATH, apart from KEPT paths, the folders above
    them, and later changes.
11. An install never changes or removes anything at or below a KEPT path.
12. However superseding ends, even by a kill or a full disk, exactly one of the two batches is
    waiting, with all of its files.
13. A folder is never moved without the earlier batches that changed what's in it.
14. An install never removes another queue, or the files that it holds.
15. Swapping one release for another never installs a mix of the two.

## Other rules
- A batch relies on an earlier one if it looks at a name that the earlier one filled or freed. That
  includes only replacing or deleting the earlier one's file.
- A file is newer if it was written to, or had its mode changed, after the batch was queued.
- Rule 2 leaves out a rewrite that keeps a file's size and modification time, if it's made while
  `finish` is running, at the moments that README.md lists under "At startup". It also leaves out
  the writes that README.md lists under "Mapped files".
- One batch's obstacle undoes all the others, which are then run again. One whose placed file was
  edited meanwhile ends up blocked and partly done.
- A full disk doesn't undo the update. `finish` exits with 3, and files may be missing from their
  paths until there's room and it's run again.
- A user other than root can't move or delete a read-only folder. The batch is blocked.
- A batch that doesn't fit when it's queued is refused, and isn't in any result.
- Only `finish` blocks a batch, and that's final. Until then, a batch that has stopped fitting is
  left out when new ones are checked. If it fits again, a new one that overlaps it is blocked. One
  that moves a folder which it would change relies on it all the same.
- An earlier version's waiting move relies on the batches that are still waiting, but not on one
  that the earlier version had already canceled or blocked, as its operations weren't kept.
- Deleting a file that has gone since the batch was queued blocks the batch, unless an install would
  only have deleted it. What changes between file, link and folder is replaced, so it must be there.
- An earlier version's batch is blocked when it can't tell a new folder from an emptied one. So its
  `delete-tree old` is blocked if all of old's files have gone since, where a new batch's is applied.
- A file that's installed where a half-done update has deleted one stays, and the batch is applied.
  If it's a hard link to the deleted file, the batch may be blocked instead.
- A move takes whatever is at its path at startup, even a newer file, since that destroys nothing.
  But a batch is blocked if others get in its way twice during one start.
- If someone changes a path while an update is half done, their file stays. A file that can't go
  back is kept as .finish-updates/kept-…, which the result names, until a person removes it.
- A moved folder goes back with whatever others have put in it. The result's notes give paths as
  they were after the undoing, so an applied batch may have moved them since.
- An update is half done from when its plan is saved until its end is, even if no file is out of
  place. Meanwhile `queue`, `cancel` and `plan` are refused.
- `finish` repeats its last result until another batch is queued.
- A batch's name has letters, digits and `._+-~@`, and can be used again once it's settled.
  Canceling a canceled batch succeeds.
- A batch that's relied on can't be superseded even if both would be blocked, or the new batch would
  do as well. The refusal is the one that `cancel` gives, unless the new batch has no operations.
- If a superseded batch's copies can't be cleared away, the command warns and still succeeds. Copies
  that a kill or an error leaves behind go at the next `finish`, `cancel` or superseding.
- Links are moved and deleted as files, and never followed, even in a SOURCE. Another mount below
  the folder can't be entered, moved or deleted, but goes along if a folder above it is moved. That
  includes a bind mount and a single mounted file. One that comes while an update is half done
  blocks nothing if all the work that would have touched it cancels out.
- A new file gets its source's permission bits, without the set-ID bits, and belongs to the user who
  queued it. It inherits nothing from the file that it replaces. A folder from `mkdir` follows the
  umask. The sticky bit is neither copied nor compared.
- An install's refusals don't depend on which KEPT paths exist. A bad link or a pipe in SOURCE is
  refused even below a KEPT that's left alone, and so is a file there where a folder above a KEPT
  belongs, even if that KEPT doesn't exist.
- An install is refused if PATH, as earlier batches and lines will leave it, has a link where a
  folder above a KEPT belongs, unless that link is at or below another KEPT. A fault in SOURCE is
  reported first. Any other file there is deleted or replaced, and so is a link if an earlier
  version queued the install.
- Any folder named .finish-updates counts as another queue, even an empty one, or one that a release
  brought. An install is also refused if PATH is a folder inside one. That's reported before a fault
  in SOURCE, and a waiting install is blocked in the same cases, with the same words.
- Rule 14 leaves out an install that an earlier version began, if that version had already taken
  all of the old files from their paths.
- A release of only folders is still installed if an earlier version queued it.
- Whether a KEPT exists is settled when the batch is queued. If it goes later, nothing is added.
- A folder above a KEPT stays even if the KEPT doesn't exist. If the release lacks that folder, it
  may come or go without blocking the install. If the install was to add it, PATH included, and
  someone else makes it first, theirs is used, with its mode. An empty one also only leads to a KEPT.
- Changing the mode of a folder that stays doesn't block an install. Nor does removing another name
  of a file that it left alone, as when a SOURCE of hard links is removed.
- An install replaces a file that it isn't allowed to read, since it can't be compared.
- With PATH `.`, a KEPT in .finish-updates is a wrong line, as any other path there is.
- .finish-updates belongs to the first user who queues, and commands by any other are refused.
- A deleted file that can't be cleared out of .finish-updates gets a warning at each start. Its
  batch is still applied.
- If .finish-updates/state.json is removed, the queue starts afresh. But every command fails while a
  run's folder or a kept file is still there.
