// Decides whether an item may be lifted, since the folder can change after the steps are planned.
// What's refused here is judged again by the next review, which gives the exact reason.
part of steps

// `path` is where the step's item is now: at its old path, or in its slot.
fn Steps.check_liftable(
  self,
  root: io.Folder,
  step: Step,
  path: Str,
  mounts: Mounts,
  own: OwnTimes,
) {
  claim if succeeds {
    any stamp_at(_, at) returned some(now) {
      at == path
        and now.is_folder == step.stamp.is_folder
        and (step.stamp.resembles(now) or (step.fate is :moved and step.stamp.inode == now.inode))
        and (path != step.place.path or not @doomed.has(now.inode) or step.stamp.matches(now, own))
    }
  }

  claim if succeeds {
    every stamp_at(_, at) returned found {
      at == path
        or not (found is some(file)
          and not file.is_folder
          and not is_as_accepted(@doomed, file, own))
    }
  }

  // A deleted folder is listed, and none of what's in it is in the table of mounts.
  claim if succeeds and step.fate is :deleted and step.stamp.is_folder {
    any io.Folder.walk(_, top, _, _) returned entries {
      top == path and every entry in entries { not mounts.listed.has("{path}/{entry.name}") }
    }
  }

  @check_same_item(root, step, path, own)
  if step.fate is :deleted and step.stamp.is_folder {
    @check_deleted_folder(root, step, path, mounts, own)
  }
}

fn Steps.check_same_item(self, root: io.Folder, step: Step, path: Str, own: OwnTimes) {
  now = stamp_at(root, path) else fail step.obstacle(:missing)

  // The change time only matters for a doomed file, before its rename hides it.
  is_at_risk = @doomed.has(step.stamp.inode) and path == step.place.path
  is_same = if is_at_risk { step.stamp.matches(now, own) } else { step.may_lift(now) }
  if not is_same { fail step.obstacle(:newer) }
}

// A file that's only moved may be written to on its way, as a log is.
fn Step.may_lift(self, now: Stamp) -> Bool {
  @stamp.resembles(now)
    or (@fate is :moved and @stamp.inode == now.inode and @stamp.is_folder == now.is_folder)
}

// Checks that everything in the folder at `path` may be deleted with it.
fn Steps.check_deleted_folder(
  self,
  root: io.Folder,
  step: Step,
  path: Str,
  mounts: Mounts,
  own: OwnTimes,
) {
  if @is_unreviewed_queue(step.place.path) { fail step.obstacle(:newer) }
  for entry in root.walk(path, name => not mounts.listed.has("{path}/{name}")) {
    below = "{path}/{entry.name}"
    if mounts.has(below, entry.stat.kind, entry.stat.device) { fail step.obstacle(:newer) }
    inner = stamp_at(root, below) else continue
    may_go = if inner.is_folder {
      @may_delete_inner_folder("{step.place.path}/{entry.name}")
    } else {
      may_destroy(@doomed, inner, own)
    }

    if not may_go { fail step.obstacle(:newer) }
  }
}

// Even a new folder goes with the one that it's in, unless it has taken the place of a file that
// was deleted by name, or is another queue.
fn Steps.may_delete_inner_folder(self, folder: Str) -> Bool {
  not @named_files.has(folder) and not @is_unreviewed_queue(folder)
}

fn Steps.is_unreviewed_queue(self, folder: Str) -> Bool {
  names_queue(folder) and not @deleted_queues.has(folder)
}
