// Works out which change times an interrupted start had set, so that they don't make files newer.
part of steps

// Finds the change times that an interrupted start set, and hadn't saved. Each of its renames also
// set the time of the slot's folder, which nobody else changes, so a later time is someone else's.
// That only holds until the next rename, so what this finds has to be saved first.
pub fn Steps.recover_times(
  self,
  root: io.Folder,
  began: FileTime,
  lifted: Set<Int>,
  edit own: OwnTimes,
) {
  for step in @lifts + @placements {
    if step.fate is :added or lifted.has(step.stamp.inode) {
      @recover_time(root, step, began, edit own)
    }
  }
}

fn Steps.recover_time(self, root: io.Folder, step: Step, began: FileTime, edit own: OwnTimes) {
  look = @look_for(step, is_in_slot: root.exists(step.slot)) else return
  now = stamp_in_reach(root, look.path) else return
  folder = stamp_at(root, parent(step.slot)) else return
  latest = if look.may_lag { FileTime.of(folder.changed.moment() + tick) } else { folder.changed }
  own.recover(step.stamp, now, earliest: began, latest)
}

// Where a step's file is judged. If its last rename may have been into the slot, its change time
// may lag a tick behind that of the slot's folder.
data Look { path: Str, may_lag: Bool }

// ext4 sets a renamed file's time before that of the folder that it leaves, but up to a tick of the
// kernel's clock after that of the one that it enters.
const tick = 10ms

// Returns none if nothing depends on the file's change time.
fn Steps.look_for(self, step: Step, is_in_slot: Bool) -> Look? {
  if @watched.has(step.stamp.inode) {
    // It's judged wherever it is, and any of its names may have been renamed last.
    Look { path: if is_in_slot { step.slot } else { step.place.path }, may_lag: true }
  } else if is_in_slot and step.fate is not :deleted {
    // It may have a second name at its path. A deletion never takes such a name as its own.
    Look { path: step.place.path, may_lag: true }
  } else if not is_in_slot and step.may_be_destroyed() {
    // It has been placed or put back, where someone could have written to it.
    Look { path: step.place.path, may_lag: false }
  } else {
    none
  }
}

pub fn Steps.lifted_inodes(self, root: io.Folder) -> Set<Int> {
  Set.of(@lifts.filter(step => root.exists(step.slot)).map(step => step.stamp.inode))
}
