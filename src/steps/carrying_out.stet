// Lifts every item that's moved or deleted, and then places every one that's moved or added.
part of steps

pub fn Steps.lift(self, root: io.Folder, edit own: OwnTimes) {
  claim if succeeds {
    every step in @placements { io.Folder.exists(path: step.slot) returned true }
  }

  // An item is checked just before it's lifted, and again in its slot. Only a move, which keeps the
  // file, may take a name without that check.
  claim before Steps.rename(_, _, step, from, _, _, _) {
    last Steps.check_liftable(step: step, path: from) returned _
      or (step.fate is :moved and last has_both_names(step: step) returned true)
  }

  claim if succeeds {
    every step in @lifts { Steps.check_liftable(step: step, path: step.slot) returned _ }
  }

  deepest_first = @lifts.reversed()
  for wave in waves(deepest_first) {
    mounts = Mounts.below(root)
    for step in wave { attempt(step, () => @take_in(root, step, mounts, edit own)) }
    sync_wave(root, wave)
  }

  // A newer file or a mount may have arrived between a check and its rename. None can in a slot.
  mounts = Mounts.below(root)
  for step in @lifts {
    attempt(step, () => @check_liftable(root, step, step.slot, mounts, own))
  }

  // From here on, an item has been placed if its slot is empty, or if it's under both names.
  kept = Kept(@kept)
  for step in @placements {
    if not root.exists(step.slot) {
      fail Obstacle { batch: step.place.batch, problem: :missing, path: step.slot }
    }

    if stamp_in_reach(root, step.place.path) is not none and not has_stand_in(root, step, kept) {
      fail step.obstacle(:taken)
    }
  }
}

fn Steps.take_in(self, root: io.Folder, step: Step, mounts: Mounts, edit own: OwnTimes) {
  if not root.exists(step.slot) {
    @check_liftable(root, step, step.place.path, mounts, own)
    @rename(root, step, step.place.path, step.slot, edit own)
  } else if step.fate is :moved {
    @drop_second_name(root, step, edit own)
  } else if has_both_names(root, step) {
    fail step.obstacle(:newer)
  }
}

pub fn Steps.place(self, root: io.Folder, edit own: OwnTimes) {
  claim if succeeds {
    every step in @placements { Steps.put_out(step: step) returned _ }
  }

  claim if succeeds {
    after Steps.put_out returned _ { sync_wave returned _ }
  }

  kept = Kept(@kept)
  all = waves(@placements)
  for at, wave in all {
    invariant every done in all[..at] {
      every step in done { Steps.put_out(step: step) returned _ }
    }

    for step in wave {
      attempt(step, () => {
        @give_way(root, step, kept, edit own)
        @put_out(root, step, edit own)
      })
    }

    sync_wave(root, wave)
  }
}

// Empties the slot of a folder that has a stand-in, so that its step counts as done.
fn Steps.give_way(self, root: io.Folder, step: Step, kept: Kept, edit own: OwnTimes) {
  if has_stand_in(root, step, kept) and root.exists(step.slot) {
    @rename(root, step, step.slot, unused_path(step.slot), edit own)
  }
}

// Whether the step adds a folder where there's one that only leads to kept paths. That one serves
// in its place, as it would in a review, so that a change at a kept path blocks nothing.
fn has_stand_in(root: io.Folder, step: Step, kept: Kept) -> Bool {
  top = step.place.path
  if step.fate is not :added or not step.stamp.is_folder { return false }
  if not kept.needs_folder(top) or kept.covers(top) { return false }
  if stamp_in_reach(root, top)?.is_folder != true { return false }

  entries = root.walk(
    top,
    name => kept.needs_folder("{top}/{name}") and not kept.covers("{top}/{name}"),
  ) catch e {
    if problem_of(e.reason) is none { fail e } else { return false }
  }

  entries.all(entry => kept.spares("{top}/{entry.name}", is_folder: entry.stat.kind is :folder))
}
