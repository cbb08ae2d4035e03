// Works out which change times an interrupted start had set, so that they don't make files newer.
part of steps

// Finds the change times that an interrupted start set, and hadn't saved. Each of its renames also
// set the time of the slot's folder, which nobody else changes, so a later time is someone else's.
// That only holds until the next rename, so what this finds has to be saved first.
pub fn Steps.recover_times(
  self,
  root: io.Folder,
  began: FileTime,
  lifted: Set<Int>,
  edit own: OwnTimes,
) {
  for step in @lifts + @placements {
    if step.fate is not :added and not lifted.has(step.stamp.inode) { continue }
    is_linked = @linked.has(step.stamp.inode)
    is_held = root.exists(step.slot)
    if not is_linked and not is_held and not step.may_be_destroyed() { continue }

    // A held file's path is looked at for a second name, which a deletion never takes as its own.
    if not is_linked and is_held and step.fate is :deleted { continue }
    path = if is_held and is_linked { step.slot } else { step.place.path }
    now = stamp_in_reach(root, path) else continue
    folder = stamp_at(root, parent(step.slot)) else continue
    latest = if is_held or is_linked {
      FileTime.of(folder.changed.moment() + tick)
    } else {
      folder.changed
    }

    own.recover(step.stamp, now, earliest: began, latest)
  }
}

// ext4 sets a renamed file's time before that of the folder that it leaves, but up to a tick of the
// kernel's clock after that of the one that it enters. A linked file's time is noted both ways.
const tick = 10ms

pub fn Steps.lifted_inodes(self, root: io.Folder) -> Set<Int> {
  Set.of(@lifts.filter(step => root.exists(step.slot)).map(step => step.stamp.inode))
}
