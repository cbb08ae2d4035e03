# Notes

## Open questions
- **Is a file "newer" if it was only written to, or had its mode changed?** Taken as yes, from the
  moment that the batch is queued, since a reinstall by `cp -a` looks no different. So a batch that
  deletes a log which is still growing is blocked.
- **Does a batch rely on an earlier one whose file it only replaces or deletes?** Taken as yes.
  Without the earlier batch it would destroy another file than the one that it was checked against.

## Rules that must always hold
1. After a restart, my folder is what it would be if every applied batch had run in order.
2. A deletion or a replacement never destroys a newer file at the same path, even when it's resumed.
3. A batch can't be canceled while a later one relies on it, and is never applied without the
   batches that it relies on.
4. However often startup is interrupted, the next start finishes the job, with the same result.
5. The result is true: an applied batch happened in full, and a canceled or blocked one left my
   files as they were, unless the result names the exception.
6. Nothing outside the folder is changed, whatever paths or links a batch names.
