// The renames between paths and slots that a run makes, whether it's going forward or back.
part of steps

// Renames the step's item. If it may yet be destroyed, and someone could write to it first, this
// notes the change time that the rename sets.
fn Steps.rename(
  self,
  root: io.Folder,
  step: Step,
  from: Str,
  to: Str,
  edit own: OwnTimes,
  durable: Bool = false,
) {
  is_watched = @watched.has(step.stamp.inode)
  if is_watched and stamp_in_reach(root, from) is some(now) and not step.stamp.matches(now, own) {
    _ = own.rewritten.add(now.inode)
  }

  root.rename_new(from, to, durable)
  is_exposed = is_watched or (step.may_be_destroyed() and to == step.place.path)
  if is_exposed and stamp_in_reach(root, to) is some(now) { own.note(step.stamp, now) }
}

fn Steps.put_out(self, root: io.Folder, step: Step, edit own: OwnTimes) {
  claim if succeeds {
    io.Folder.exists(path: step.slot) returned false
      or io.Folder.rename_new(from: step.slot, to: step.place.path) returned _
      or has_both_names(step: step) returned true
  }

  if not root.exists(step.slot) { return }
  @rename(root, step, step.slot, step.place.path, edit own) catch e {
    if not (e.reason is :exists and has_both_names(root, step)) { fail e }
  }
}

// Completes such a rename into a slot, by moving the name that's left over next to the slot. A name
// that someone else gave the file is spared, since that set its change time.
fn Steps.drop_second_name(self, root: io.Folder, step: Step, edit own: OwnTimes) {
  if own.rewritten.has(step.stamp.inode) or not has_both_names(root, step) { return }
  var number = 0
  while root.exists(second_name_path(step.slot, number)) { number += 1 }
  @rename(root, step, step.place.path, second_name_path(step.slot, number), edit own)
}

// On some disks, a power cut during a rename between folders leaves the item under both names. So
// does an installer that links the same file in again.
fn has_both_names(root: io.Folder, step: Step) -> Bool {
  is_one_file(root, step.slot, step.place.path)
}

fn is_one_file(root: io.Folder, slot: Str, path: Str) -> Bool {
  stamp_in_reach(root, path) is not none
    and root.stat(slot) is some(held)
    and root.stat(path) is some(other)
    and held.is_same_file(other)
}

// Returns none if the path leads nowhere, or through a link or a folder that can't be entered.
fn stamp_in_reach(root: io.Folder, path: Str) -> Stamp? {
  stamp_at(root, path) catch e {
    if problem_of(e.reason) is none { fail e } else { none }
  }
}

// Steps are taken one depth at a time, with a sync after each. Steps at one depth don't affect each
// other's paths, so it doesn't matter which of them a power cut undoes.
fn waves(steps: [Step]) -> List<[Step]> {
  claim every step in steps {
    any wave in result { wave.has(step) }
  }

  steps.chunks_by(step => depth(step.place.path))
}

fn sync_wave(root: io.Folder, wave: [Step]) {
  claim if succeeds { file_changes.sync_reachable returned _ }

  var folders = Set<Text>()
  for step in wave {
    for path in [step.place.path, step.slot] { _ = folders.add(parent(path)) }
  }

  file_changes.sync_reachable(root, folders.keys())
}

// Turns an error that's about the step's path into an obstacle.
fn attempt(step: Step, action: fn() fails Obstacle | io.Error) {
  action() catch io.Error(e) {
    problem = problem_of(e.reason) else fail e
    fail step.obstacle(problem)
  }
}
