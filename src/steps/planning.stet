// Turns the plan's changes into steps.
part of steps

pub fn Steps.of(
  root: io.Folder,
  items: [Item],
  named_files: [Text],
  left_alone: LeftAlone,
  run: Int,
) -> Steps {
  // Each change has its steps, and there are no others.
  claim if succeeds {
    any shorten(_) returned changes {
      (every change in changes { result.has_steps_for(change) })
        and result.lifts.size == changes.count(change => change is not :add(_, _))
        and result.placements.size == changes.count(change => change is not :delete(_, _))
    }
  }

  // The doomed files are just those that the forecast deletes.
  claim if succeeds {
    (every item in items {
      if item.deleted_file() is some(file) { result.doomed.has(file.stamp.inode) }
    })
      and every _, stamp in result.doomed {
        any item in items {
          item.spot is none and item.origin is :found(_, found) and found == stamp
        }
      }
  }

  // No two lifts share a slot.
  claim if succeeds {
    every lift in result.lifts { result.lifts.count(other => other.slot == lift.slot) == 1 }
  }

  // So a folder is lifted after what's in it, and placed before.
  claim if succeeds {
    is_shallowest_first(result.lifts) and is_shallowest_first(result.placements)
  }

  var steps = Steps { kept: left_alone.kept, deleted_queues: deleted_queues(items) }
  changes = shorten(items)
  for index, change in changes {
    invariant every lift in steps.lifts {
      steps.lifts.count(other => other.slot == lift.slot) == 1
        and any number in 0..index { lift.slot == slot_path(run, number) }
    }

    invariant every done in changes[..index] { steps.has_steps_for(done) }
    invariant steps.lifts.size == changes[..index].count(done => done is not :add(_, _))
    invariant steps.placements.size == changes[..index].count(done => done is not :delete(_, _))

    slot = slot_path(run, index)
    match change {
      :delete(stamp, from) => steps.lifts.push(Step { fate: :deleted, place: from, slot, stamp })
      :move(stamp, from, to) => {
        steps.lifts.push(Step { fate: :moved, place: from, slot, stamp })
        steps.placements.push(Step { fate: :moved, place: to, slot, stamp })
      }
      :add(staged, to) => {
        path = staged_path(staged.batch, staged.number)
        stamp = stamp_at(root, path)
          else fail Obstacle { batch: staged.batch, problem: :missing, path }

        steps.placements.push(Step { fate: :added, place: to, slot: path, stamp })
      }
    }
  }

  for item in items {
    if item.spot is none and item.origin is :found(_, stamp) and not stamp.is_folder {
      steps.doomed[stamp.inode] = stamp
    }
  }

  steps.named_files = Set.of(named_files)
  for lift in steps.lifts { _ = steps.named_files.swap_remove(lift.place.path) }

  steps.watched = watched_inodes(items, steps, left_alone)
  steps.lifts.sort_by_int(step => depth(step.place.path))
  steps.placements.sort_by_int(step => depth(step.place.path))
  steps
}

spec fn Steps.has_steps_for(self, change: Change) -> Bool {
  match change {
    :delete(stamp, from) => any lift in @lifts {
      lift.fate is :deleted and lift.place == from and lift.stamp == stamp
    }
    :move(stamp, from, to) => any lift in @lifts {
      lift.fate is :moved
        and lift.place == from
        and lift.stamp == stamp
        and @placements.has(Step { ..lift, place: to })
    }
    :add(staged, to) => any step in @placements {
      step.fate is :added
        and step.place == to
        and step.slot == staged_path(staged.batch, staged.number)
    }
  }
}

spec fn is_shallowest_first(steps: [Step]) -> Bool {
  every at in 1..steps.size {
    depth(steps[at - 1].place.path) <= depth(steps[at].place.path)
  }
}

fn deleted_queues(items: [Item]) -> Set<Text> {
  Set.of(items.filter_map(item => {
    :found(path, _) = item.origin else return none
    if item.spot is none and item.is_folder() and names_queue(path) {
      some(copy path)
    } else {
      none
    }
  }))
}

fn watched_inodes(items: [Item], steps: Steps, left_alone: LeftAlone) -> Set<Int> {
  var watched = with_several_names(items, steps.doomed)
  for lift in steps.lifts {
    if lift.fate is :moved and left_alone.inodes.has(lift.stamp.inode) {
      _ = watched.add(lift.stamp.inode)
    }
  }

  watched
}

fn with_several_names(items: [Item], doomed: Doomed) -> Set<Int> {
  var met = Set<Int>(), met_again = Set<Int>()
  for item in items {
    if item.origin is :found(_, stamp) and doomed.has(stamp.inode) and not met.add(stamp.inode) {
      _ = met_again.add(stamp.inode)
    }
  }

  met_again
}
