// Takes back what was placed, and then puts back what was lifted, once a run has met an obstacle.
part of steps

// A placement that couldn't be undone, as someone has changed its item since.
pub data Stranded {
  step: Step,
  batch: BatchId,  // for a moved item, the one that took it from its start, which later ones need
  folder: Text,    // the old path of the folder that it's in
}

// Undoes `place`, as far as it can.
pub fn Steps.unplace(self, root: io.Folder, edit own: OwnTimes) -> List<Stranded> {
  deepest_first = @placements.reversed()
  for wave in waves(deepest_first) {
    for step in wave {
      attempt(step, () => @take_back(root, step, edit own)) catch Obstacle(_) {}
    }

    sync_wave(root, wave)
  }

  kept = Kept(@kept)
  starts = Map.of(@lifts, lift => (copy lift.slot, copy lift.place))
  var stranded = List<Stranded>(), going_back = Map<Text, Text>()
  for step in @placements {
    start = starts.get(step.slot)
    if not root.exists(step.slot) {
      if has_stand_in(root, step, kept) and not root.exists(set_aside_path(step.slot)) { continue }
      folder = old_path(parent(step.place.path), going_back)
      stranded.push(Stranded { step, batch: start?.batch else step.place.batch, folder })
    } else if start is some(place) {
      going_back[step.place.path] = place.path
    }
  }

  stranded
}

fn Steps.take_back(self, root: io.Folder, step: Step, edit own: OwnTimes) {
  was_placed = not root.exists(step.slot)
  if was_placed {
    now = stamp_at(root, step.place.path) else return
    if step.fate is :added and not step.stamp.matches(now, own) { return }
    if not is_intact(root, step, step.place.path) { return }
    @rename(root, step, step.place.path, step.slot, edit own)
  } else {
    @drop_second_name(root, step, edit own)
  }

  // A newer file may have arrived between the check and the rename, even in an earlier start. In
  // the slot of an added one, it would be swept away.
  if (was_placed or step.fate is :added) and not is_intact(root, step, step.slot) {
    @put_back(root, step, edit own)
  }
}

fn is_intact(root: io.Folder, step: Step, path: Str) -> Bool {
  now = stamp_at(root, path) else return false
  if not step.stamp.resembles(now) { return false }

  // What this run put in a new folder has been taken back, so anything that's left is someone
  // else's.
  not (step.fate is :added and now.is_folder) or root.list_names(path).is_empty()
}

// Returns what a path will be once the items that were taken back are at their old paths.
fn old_path(path: Str, going_back: Map<Text, Text>) -> Text {
  var above = path
  while not above.is_empty() {
    if going_back.get(above) is some(before) { return before + path[above.size..] }
    above = parent(above)
  }

  path
}

// Undoes `lift`. An item that can't go back, as when a newer file has its path, is set aside for
// good. Returns the steps of those.
pub fn Steps.restore(self, root: io.Folder, edit own: OwnTimes) -> List<Step> {
  claim if succeeds {
    every step in @lifts { Steps.put_back(step: step) returned _ }
  }

  all = waves(@lifts)
  for at, wave in all {
    invariant every done in all[..at] {
      every step in done { Steps.put_back(step: step) returned _ }
    }

    for step in wave { @put_back(root, step, edit own) }
    sync_wave(root, wave)
  }

  root.sync(state_folder)  // An interrupted call may have set something aside.
  @lifts.filter(step => root.exists(set_aside_path(step.slot)))
}

fn Steps.put_back(self, root: io.Folder, step: Step, edit own: OwnTimes) {
  // The slot is swept away later, so it mustn't be left with a file's only name.
  claim if succeeds {
    Steps.put_out(step: step) returned _
      or io.Folder.rename_new(from: step.slot, to: set_aside_path(step.slot)) returned _
      or is_one_file(_, step.slot, set_aside_path(step.slot)) returned true
  }

  attempt(step, () => @put_out(root, step, edit own)) catch Obstacle(_) {
    aside = set_aside_path(step.slot)
    if not is_one_file(root, step.slot, aside) {
      @rename(root, step, step.slot, aside, edit own, durable: true)
    }
  }
}
