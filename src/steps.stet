// Carries out a plan by renames. Everything that's moved or deleted is first *lifted* into a slot
// in the state folder, and then everything that's moved or added is *placed* from its slot. So
// swaps, cycles and paths that change between file and folder need no special order.
//
// Whether a slot is full says whether its step is done, so each function here can be interrupted
// and called again. A deleted file is only removed from its slot, and never from its old path.
import file_changes
import io
import json { Json }
import ./forecast { BatchId, Item }
import ./plan { Place, shorten }
import ./refusals { Problem, problem_of }
import ./stamps { Doomed, Stamp, may_destroy, stamp_at }
import ./store { kept_path, run_folder, staged_path }
import ./tree_paths { depth, parent, state_folder }

pub type Fate = deleted | moved | added

// A rename between a path and a slot.
pub data Step { fate: Fate, place: Place, slot: Text, stamp: Stamp }

// In both lists, the shallowest paths come first.
pub data Steps { lifts: List<Step> = [], placements: List<Step> = [], doomed: Doomed = Map() }

pub Steps is Json { is_saved = true }

// Something in the folder that keeps a step from being taken.
pub data Obstacle { batch: BatchId, problem: Problem, path: Text }

fn Step.obstacle(self, problem: Problem) -> Obstacle {
  Obstacle { batch: @place.batch, problem, path: @place.path }
}

pub fn Steps.of(root: io.Folder, items: [Item], run: Int) -> Steps {
  var steps = Steps {}
  for index, change in shorten(items) {
    slot = "{run_folder(run)}/{index}"
    match change {
      :delete(stamp, from) => steps.lifts.push(Step { fate: :deleted, place: from, slot, stamp })
      :move(stamp, from, to) => {
        steps.lifts.push(Step { fate: :moved, place: from, slot, stamp })
        steps.placements.push(Step { fate: :moved, place: to, slot, stamp })
      }
      :add(staged, to) => {
        path = staged_path(staged.batch, staged.operation)
        stamp = stamp_at(root, path)
          else fail Obstacle { batch: staged.batch, problem: :missing, path }

        steps.placements.push(Step { fate: :added, place: to, slot: path, stamp })
      }
    }
  }

  for item in items {
    if item.spot is none and item.source is :found(_, stamp) and not stamp.is_folder {
      steps.doomed[stamp.inode] = stamp
    }
  }

  steps.lifts.sort_by_int(step => depth(step.place.path))
  steps.placements.sort_by_int(step => depth(step.place.path))
  steps
}

pub fn Steps.lift(self, root: io.Folder) {
  var renamed = @lifted_inodes(root)
  in_waves(root, @lifts.reversed(), step => attempt(step, () => {
    if root.exists(step.slot) { return drop_second_name(root, step) }
    @check_unchanged(root, step, step.place.path, renamed)
    root.rename_new(step.place.path, step.slot, durable: false)
    _ = renamed.add(step.stamp.inode)
  }))

  // A newer file may have arrived between a check and its rename. None can arrive in a slot.
  for step in @lifts {
    attempt(step, () => @check_unchanged(root, step, step.slot, renamed))
  }

  // From here on, an empty slot means that its item has been placed.
  for step in @placements {
    if not root.exists(step.slot) {
      fail Obstacle { batch: step.place.batch, problem: :missing, path: step.slot }
    }
  }
}

pub fn Steps.place(self, root: io.Folder) {
  in_waves(root, @placements, step => attempt(step, () => put_out(root, step)))
}

// Undoes `place`. Returns the steps that it couldn't undo, as someone has changed their items
// since.
pub fn Steps.unplace(self, root: io.Folder) -> List<Step> {
  in_waves(root, @placements.reversed(), step => {
    attempt(step, () => take_back(root, step)) catch Obstacle(_) {}
  })

  @placements.filter(step => not root.exists(step.slot))
}

// Undoes `lift`. An item that can't go back, as when a newer file has its path, is set aside for
// good. Returns the steps of those.
pub fn Steps.restore(self, root: io.Folder) -> List<Step> {
  in_waves(root, @lifts, step => attempt(step, () => put_out(root, step)) catch Obstacle(_) {
    kept = kept_path(step.slot)
    if not root.exists(kept) { root.rename_new(step.slot, kept) }
  })

  root.sync(state_folder)  // An interrupted call may have set something aside.
  @lifts.filter(step => root.exists(kept_path(step.slot)))
}

fn put_out(root: io.Folder, step: Step) {
  if not root.exists(step.slot) { return }
  root.rename_new(step.slot, step.place.path, durable: false) catch e {
    if not (e.reason is :exists and has_both_names(root, step)) { fail e }
  }
}

fn take_back(root: io.Folder, step: Step) {
  if root.exists(step.slot) { return drop_second_name(root, step) }
  if is_as_placed(root, step) { root.rename_new(step.place.path, step.slot, durable: false) }
}

// On some disks, a power cut during a rename between folders leaves the item under both names.
fn has_both_names(root: io.Folder, step: Step) -> Bool {
  root.stat(step.slot) is some(held)
    and root.stat(step.place.path) is some(other)
    and held.is_same_file(other)
}

// Completes such a rename into a slot, by moving the name that's left over next to the slot.
fn drop_second_name(root: io.Folder, step: Step) {
  if not has_both_names(root, step) { return }
  var number = 0
  while root.exists("{step.slot}.{number}") { number += 1 }
  root.rename_new(step.place.path, "{step.slot}.{number}", durable: false)
}

fn is_as_placed(root: io.Folder, step: Step) -> Bool {
  now = stamp_at(root, step.place.path) else return false
  if not step.stamp.matches(now, was_renamed: true) { return false }

  // What this run put in a new folder has been taken back, so anything that's left is someone
  // else's.
  not (step.fate is :added and now.is_folder) or root.list_names(step.place.path).is_empty()
}

pub fn Steps.lifted_inodes(self, root: io.Folder) -> Set<Int> {
  Set.of(@lifts.filter(step => root.exists(step.slot)).map(step => step.stamp.inode))
}

// Checks that the step's item is at `path`, and that a deleted folder has only doomed files in it.
fn Steps.check_unchanged(self, root: io.Folder, step: Step, path: Str, renamed: Set<Int>) {
  now = stamp_at(root, path) else fail step.obstacle(:missing)
  if not step.stamp.matches(now, renamed.has(now.inode)) { fail step.obstacle(:newer) }
  if step.fate is not :deleted or not now.is_folder { return }
  for entry in root.walk(path, _ => true) {
    inner = stamp_at(root, "{path}/{entry.name}") else continue
    if not may_destroy(@doomed, inner, renamed.has(inner.inode)) { fail step.obstacle(:newer) }
  }
}

// Takes the steps one depth at a time, and syncs after each. Steps at one depth don't affect each
// other's paths, so it doesn't matter which of them a power cut undoes.
fn in_waves<E>(root: io.Folder, steps: [Step], take_step: fn(Step) fails E) {
  for wave in steps.chunks_by(step => depth(step.place.path)) {
    var folders = Set<Text>()
    for step in wave {
      take_step(step)
      for path in [step.place.path, step.slot] { _ = folders.add(parent(path)) }
    }

    file_changes.sync_reachable(root, folders.keys())
  }
}

// Turns an error that's about the step's path into an obstacle.
fn attempt(step: Step, action: fn() fails Obstacle | io.Error) {
  action() catch io.Error(e) {
    problem = problem_of(e.reason) else fail e
    fail step.obstacle(problem)
  }
}
