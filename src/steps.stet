// Carries out a plan by renames. Everything that's moved or deleted is first *lifted* into a slot
// in the state folder, and then everything that's moved or added is *placed* from its slot. So
// swaps, cycles and paths that change between file and folder need no special order.
//
// Whether a slot is full says whether its step is done, so each function here can be interrupted
// and called again. A deleted file is only removed from its slot, and never from its old path.
import file_changes
import io
import json { Json }
import system { FileTime }
import ./batches { LeftAlone }
import ./forecast { BatchId, Item }
import ./kept_paths { Kept }
import ./mounts { Mounts }
import ./plan { Change, Place, shorten }
import ./refusals { Problem, problem_of }
import ./stamps { Doomed, OwnTimes, Stamp, is_as_accepted, may_destroy, stamp_at }
import ./store { kept_path, run_folder, staged_path }
import ./tree_paths { depth, names_queue, parent, state_folder }

pub type Fate = deleted | moved | added

// A rename between a path and a slot.
pub data Step { fate: Fate, place: Place, slot: Text, stamp: Stamp }

// In both lists, the shallowest paths come first.
pub data Steps {
  lifts: List<Step> = [],
  placements: List<Step> = [],
  doomed: Doomed = Map(),

  // The doomed inodes that have several names. Renaming one sets the change time of them all. A
  // moved file that an install leaves alone is here too, since its change time is also checked if
  // the run is undone.
  linked: Set<Int> = Set(),

  // The files that a batch deletes by name, but that have no step, as their folder is deleted too.
  named_files: Set<Text> = Set(),

  kept: List<Text> = [],  // the paths that installs leave to the user

  // The other queues that the review saw and let go. No install deletes one of these.
  deleted_queues: Set<Text> = Set(),
}

pub Steps is Json { is_saved = true }

// Something in the folder that keeps a step from being taken.
pub data Obstacle { batch: BatchId, problem: Problem, path: Text }

fn Step.obstacle(self, problem: Problem) -> Obstacle {
  Obstacle { batch: @place.batch, problem, path: @place.path }
}

// A file that's only moved may be written to on its way, as a log is.
fn Step.may_lift(self, now: Stamp) -> Bool {
  @stamp.resembles(now)
    or (@fate is :moved and @stamp.inode == now.inode and @stamp.is_folder == now.is_folder)
}

pub fn Steps.of(
  root: io.Folder,
  items: [Item],
  named_files: [Text],
  left_alone: LeftAlone,
  run: Int,
) -> Steps {
  // Each change has its steps, and there are no others.
  claim if succeeds {
    any shorten(_) returned changes {
      (every change in changes { result.has_steps_for(change) })
        and result.lifts.size == changes.count(change => change is not :add(_, _))
        and result.placements.size == changes.count(change => change is not :delete(_, _))
    }
  }

  // The doomed files are just those that the forecast deletes.
  claim if succeeds {
    (every item in items {
      if item.deleted_file() is some(file) { result.doomed.has(file.stamp.inode) }
    })
      and every _, stamp in result.doomed {
        any item in items {
          item.spot is none and item.source is :found(_, found) and found == stamp
        }
      }
  }

  // No two lifts share a slot.
  claim if succeeds {
    every lift in result.lifts { result.lifts.count(other => other.slot == lift.slot) == 1 }
  }

  // So a folder is lifted after what's in it, and placed before.
  claim if succeeds {
    is_shallowest_first(result.lifts) and is_shallowest_first(result.placements)
  }

  var steps = Steps { kept: left_alone.kept, deleted_queues: deleted_queues(items) }
  changes = shorten(items)
  for index, change in changes {
    invariant every lift in steps.lifts {
      steps.lifts.count(other => other.slot == lift.slot) == 1
        and any number in 0..index { lift.slot == "{run_folder(run)}/{number}" }
    }

    invariant every done in changes[..index] { steps.has_steps_for(done) }
    invariant steps.lifts.size == changes[..index].count(done => done is not :add(_, _))
    invariant steps.placements.size == changes[..index].count(done => done is not :delete(_, _))

    slot = "{run_folder(run)}/{index}"
    match change {
      :delete(stamp, from) => steps.lifts.push(Step { fate: :deleted, place: from, slot, stamp })
      :move(stamp, from, to) => {
        steps.lifts.push(Step { fate: :moved, place: from, slot, stamp })
        steps.placements.push(Step { fate: :moved, place: to, slot, stamp })
      }
      :add(staged, to) => {
        path = staged_path(staged.batch, staged.number)
        stamp = stamp_at(root, path)
          else fail Obstacle { batch: staged.batch, problem: :missing, path }

        steps.placements.push(Step { fate: :added, place: to, slot: path, stamp })
      }
    }
  }

  for item in items {
    if item.spot is none and item.source is :found(_, stamp) and not stamp.is_folder {
      steps.doomed[stamp.inode] = stamp
    }
  }

  steps.named_files = Set.of(named_files)
  for lift in steps.lifts { _ = steps.named_files.swap_remove(lift.place.path) }

  steps.linked = linked_inodes(items, steps.doomed)
  for lift in steps.lifts {
    if lift.fate is :moved and left_alone.inodes.has(lift.stamp.inode) {
      _ = steps.linked.add(lift.stamp.inode)
    }
  }

  steps.lifts.sort_by_int(step => depth(step.place.path))
  steps.placements.sort_by_int(step => depth(step.place.path))
  steps
}

spec fn Steps.has_steps_for(self, change: Change) -> Bool {
  match change {
    :delete(stamp, from) => any lift in @lifts {
      lift.fate is :deleted and lift.place == from and lift.stamp == stamp
    }
    :move(stamp, from, to) => any lift in @lifts {
      lift.fate is :moved
        and lift.place == from
        and lift.stamp == stamp
        and @placements.has(Step { ..lift, place: to })
    }
    :add(staged, to) => any step in @placements {
      step.fate is :added
        and step.place == to
        and step.slot == staged_path(staged.batch, staged.number)
    }
  }
}

spec fn is_shallowest_first(steps: [Step]) -> Bool {
  every at in 1..steps.size {
    depth(steps[at - 1].place.path) <= depth(steps[at].place.path)
  }
}

fn deleted_queues(items: [Item]) -> Set<Text> {
  Set.of(items.filter_map(item => {
    :found(path, _) = item.source else return none
    if item.spot is none and item.is_folder() and names_queue(path) {
      some(copy path)
    } else {
      none
    }
  }))
}

fn linked_inodes(items: [Item], doomed: Doomed) -> Set<Int> {
  var seen = Set<Int>(), linked = Set<Int>()
  for item in items {
    if item.source is :found(_, stamp) and doomed.has(stamp.inode) and not seen.add(stamp.inode) {
      _ = linked.add(stamp.inode)
    }
  }

  linked
}

pub fn Steps.lift(self, root: io.Folder, edit own: OwnTimes) {
  claim if succeeds {
    every step in @placements { io.Folder.exists(path: step.slot) returned true }
  }

  // An item is checked just before it's lifted, and again in its slot. Only a move, which keeps the
  // file, may take a name without that check.
  claim before Steps.rename(_, _, step, from, _, _, _) {
    last Steps.check_unchanged(step: step, path: from) returned _
      or (step.fate is :moved and last has_both_names(step: step) returned true)
  }

  claim if succeeds {
    every step in @lifts {
      Steps.check_unchanged(step: step, path: step.slot) returned _
    }
  }

  deepest_first = @lifts.reversed()
  for wave in waves(deepest_first) {
    mounts = Mounts.below(root)
    for step in wave { attempt(step, () => @take_in(root, step, mounts, edit own)) }
    sync_wave(root, wave)
  }

  // A newer file or a mount may have arrived between a check and its rename. None can in a slot.
  mounts = Mounts.below(root)
  for step in @lifts {
    attempt(step, () => @check_unchanged(root, step, step.slot, mounts, own))
  }

  // From here on, an item has been placed if its slot is empty, or if it's under both names.
  kept = Kept(@kept)
  for step in @placements {
    if not root.exists(step.slot) {
      fail Obstacle { batch: step.place.batch, problem: :missing, path: step.slot }
    }

    if stamp_in_reach(root, step.place.path) is not none and not has_stand_in(root, step, kept) {
      fail step.obstacle(:taken)
    }
  }
}

fn Steps.take_in(self, root: io.Folder, step: Step, mounts: Mounts, edit own: OwnTimes) {
  if not root.exists(step.slot) {
    @check_unchanged(root, step, step.place.path, mounts, own)
    @rename(root, step, step.place.path, step.slot, edit own)
  } else if step.fate is :moved {
    @drop_second_name(root, step, edit own)
  } else if has_both_names(root, step) {
    fail step.obstacle(:newer)
  }
}

pub fn Steps.place(self, root: io.Folder, edit own: OwnTimes) {
  claim if succeeds {
    every step in @placements { Steps.put_out(step: step) returned _ }
  }

  claim if succeeds {
    after Steps.put_out returned _ { sync_wave returned _ }
  }

  kept = Kept(@kept)
  all = waves(@placements)
  for at, wave in all {
    invariant every done in all[..at] {
      every step in done { Steps.put_out(step: step) returned _ }
    }

    for step in wave {
      attempt(step, () => {
        @give_way(root, step, kept, edit own)
        @put_out(root, step, edit own)
      })
    }

    sync_wave(root, wave)
  }
}

// Empties the slot of a folder that has a stand-in, so that its step counts as done.
fn Steps.give_way(self, root: io.Folder, step: Step, kept: Kept, edit own: OwnTimes) {
  if has_stand_in(root, step, kept) and root.exists(step.slot) {
    @rename(root, step, step.slot, "{step.slot}.unused", edit own)
  }
}

// Whether the step adds a folder where there's one that only leads to kept paths. That one serves
// in its place, as it would in a review, so that a change at a kept path blocks nothing.
fn has_stand_in(root: io.Folder, step: Step, kept: Kept) -> Bool {
  top = step.place.path
  if step.fate is not :added or not step.stamp.is_folder { return false }
  if not kept.needs_folder(top) or kept.covers(top) { return false }
  if stamp_in_reach(root, top)?.is_folder != true { return false }

  entries = root.walk(
    top,
    name => kept.needs_folder("{top}/{name}") and not kept.covers("{top}/{name}"),
  ) catch e {
    if problem_of(e.reason) is none { fail e } else { return false }
  }

  entries.all(entry => kept.spares("{top}/{entry.name}", is_folder: entry.stat.kind is :folder))
}

// A placement that couldn't be undone, as someone has changed its item since.
pub data Stranded {
  step: Step,
  batch: BatchId,  // for a moved item, the one that took it from its start, which later ones need
  folder: Text,    // the old path of the folder that it's in
}

// Undoes `place`, as far as it can.
pub fn Steps.unplace(self, root: io.Folder, edit own: OwnTimes) -> List<Stranded> {
  deepest_first = @placements.reversed()
  for wave in waves(deepest_first) {
    for step in wave {
      attempt(step, () => @take_back(root, step, edit own)) catch Obstacle(_) {}
    }

    sync_wave(root, wave)
  }

  kept = Kept(@kept)
  origins = Map.of(@lifts, lift => (copy lift.slot, copy lift.place))
  var stranded = List<Stranded>(), going_back = Map<Text, Text>()
  for step in @placements {
    origin = origins.get(step.slot)
    if not root.exists(step.slot) {
      if has_stand_in(root, step, kept) and not root.exists(kept_path(step.slot)) { continue }
      folder = old_path(parent(step.place.path), going_back)
      stranded.push(Stranded { step, batch: origin?.batch else step.place.batch, folder })
    } else if origin is some(place) {
      going_back[step.place.path] = place.path
    }
  }

  stranded
}

// Returns what a path will be once the items that were taken back are at their old paths.
fn old_path(path: Str, going_back: Map<Text, Text>) -> Text {
  var above = path
  while not above.is_empty() {
    if going_back.get(above) is some(before) { return before + path[above.size..] }
    above = parent(above)
  }

  path
}

// Undoes `lift`. An item that can't go back, as when a newer file has its path, is set aside for
// good. Returns the steps of those.
pub fn Steps.restore(self, root: io.Folder, edit own: OwnTimes) -> List<Step> {
  claim if succeeds {
    every step in @lifts { Steps.put_back(step: step) returned _ }
  }

  all = waves(@lifts)
  for at, wave in all {
    invariant every done in all[..at] {
      every step in done { Steps.put_back(step: step) returned _ }
    }

    for step in wave { @put_back(root, step, edit own) }
    sync_wave(root, wave)
  }

  root.sync(state_folder)  // An interrupted call may have set something aside.
  @lifts.filter(step => root.exists(kept_path(step.slot)))
}

fn Steps.put_back(self, root: io.Folder, step: Step, edit own: OwnTimes) {
  // The slot is swept away later, so it mustn't be left with a file's only name.
  claim if succeeds {
    Steps.put_out(step: step) returned _
      or io.Folder.rename_new(from: step.slot, to: kept_path(step.slot)) returned _
      or is_one_file(_, step.slot, kept_path(step.slot)) returned true
  }

  attempt(step, () => @put_out(root, step, edit own)) catch Obstacle(_) {
    kept = kept_path(step.slot)
    if not is_one_file(root, step.slot, kept) {
      @rename(root, step, step.slot, kept, edit own, durable: true)
    }
  }
}

fn Steps.put_out(self, root: io.Folder, step: Step, edit own: OwnTimes) {
  claim if succeeds {
    io.Folder.exists(path: step.slot) returned false
      or io.Folder.rename_new(from: step.slot, to: step.place.path) returned _
      or has_both_names(step: step) returned true
  }

  if not root.exists(step.slot) { return }
  @rename(root, step, step.slot, step.place.path, edit own) catch e {
    if not (e.reason is :exists and has_both_names(root, step)) { fail e }
  }
}

fn Steps.take_back(self, root: io.Folder, step: Step, edit own: OwnTimes) {
  was_placed = not root.exists(step.slot)
  if was_placed {
    now = stamp_at(root, step.place.path) else return
    if step.fate is :added and not step.stamp.matches(now, own) { return }
    if not is_intact(root, step, step.place.path) { return }
    @rename(root, step, step.place.path, step.slot, edit own)
  } else {
    @drop_second_name(root, step, edit own)
  }

  // A newer file may have arrived between the check and the rename, even in an earlier start. In
  // the slot of an added one, it would be swept away.
  if (was_placed or step.fate is :added) and not is_intact(root, step, step.slot) {
    @put_back(root, step, edit own)
  }
}

// Renames the step's item. If it may yet be destroyed, and someone could write to it first, this
// notes the change time that the rename sets.
fn Steps.rename(
  self,
  root: io.Folder,
  step: Step,
  from: Str,
  to: Str,
  edit own: OwnTimes,
  durable: Bool = false,
) {
  is_linked = @linked.has(step.stamp.inode)
  if is_linked and stamp_in_reach(root, from) is some(now) and not step.stamp.matches(now, own) {
    _ = own.rewritten.add(now.inode)
  }

  root.rename_new(from, to, durable)
  is_exposed = is_linked or (step.may_be_destroyed() and to == step.place.path)
  if is_exposed and stamp_in_reach(root, to) is some(now) { own.note(step.stamp, now) }
}

// An added file is destroyed if its batch is undone.
fn Step.may_be_destroyed(self) -> Bool { @fate is not :moved and not @stamp.is_folder }

// Finds the change times that an interrupted start set, and hadn't saved. Each of its renames also
// set the time of the slot's folder, which nobody else changes, so a later time is someone else's.
// That only holds until the next rename, so what this finds has to be saved first.
pub fn Steps.recover_times(
  self,
  root: io.Folder,
  began: FileTime,
  lifted: Set<Int>,
  edit own: OwnTimes,
) {
  for step in @lifts + @placements {
    if step.fate is not :added and not lifted.has(step.stamp.inode) { continue }
    is_linked = @linked.has(step.stamp.inode)
    is_held = root.exists(step.slot)
    if not is_linked and not is_held and not step.may_be_destroyed() { continue }

    // A held file's path is looked at for a second name, which a deletion never takes as its own.
    if not is_linked and is_held and step.fate is :deleted { continue }
    path = if is_held and is_linked { step.slot } else { step.place.path }
    now = stamp_in_reach(root, path) else continue
    folder = stamp_at(root, parent(step.slot)) else continue
    latest = if is_held or is_linked {
      FileTime.of(folder.changed.moment() + tick)
    } else {
      folder.changed
    }

    own.recover(step.stamp, now, earliest: began, latest)
  }
}

// ext4 sets a renamed file's time before that of the folder that it leaves, but up to a tick of the
// kernel's clock after that of the one that it enters. A linked file's time is noted both ways.
const tick = 10ms

// Returns none if the path leads nowhere, or through a link or a folder that can't be entered.
fn stamp_in_reach(root: io.Folder, path: Str) -> Stamp? {
  stamp_at(root, path) catch e {
    if problem_of(e.reason) is none { fail e } else { none }
  }
}

// On some disks, a power cut during a rename between folders leaves the item under both names. So
// does an installer that links the same file in again.
fn has_both_names(root: io.Folder, step: Step) -> Bool {
  is_one_file(root, step.slot, step.place.path)
}

fn is_one_file(root: io.Folder, slot: Str, path: Str) -> Bool {
  stamp_in_reach(root, path) is not none
    and root.stat(slot) is some(held)
    and root.stat(path) is some(other)
    and held.is_same_file(other)
}

// Completes such a rename into a slot, by moving the name that's left over next to the slot. A name
// that someone else gave the file is spared, since that set its change time.
fn Steps.drop_second_name(self, root: io.Folder, step: Step, edit own: OwnTimes) {
  if own.rewritten.has(step.stamp.inode) or not has_both_names(root, step) { return }
  var number = 0
  while root.exists("{step.slot}.{number}") { number += 1 }
  @rename(root, step, step.place.path, "{step.slot}.{number}", edit own)
}

fn is_intact(root: io.Folder, step: Step, path: Str) -> Bool {
  now = stamp_at(root, path) else return false
  if not step.stamp.resembles(now) { return false }

  // What this run put in a new folder has been taken back, so anything that's left is someone
  // else's.
  not (step.fate is :added and now.is_folder) or root.list_names(path).is_empty()
}

pub fn Steps.lifted_inodes(self, root: io.Folder) -> Set<Int> {
  Set.of(@lifts.filter(step => root.exists(step.slot)).map(step => step.stamp.inode))
}

// Checks that the step's item is at `path`, and that a deleted folder has only doomed files in it,
// and no mount or unreviewed queue.
fn Steps.check_unchanged(
  self,
  root: io.Folder,
  step: Step,
  path: Str,
  mounts: Mounts,
  own: OwnTimes,
) {
  claim if succeeds {
    any stamp_at(_, at) returned some(now) {
      at == path
        and now.is_folder == step.stamp.is_folder
        and (step.stamp.resembles(now) or (step.fate is :moved and step.stamp.inode == now.inode))
        and (path != step.place.path or not @doomed.has(now.inode) or step.stamp.matches(now, own))
    }
  }

  claim if succeeds {
    every stamp_at(_, at) returned found {
      at == path
        or not (found is some(file)
          and not file.is_folder
          and not is_as_accepted(@doomed, file, own))
    }
  }

  // A deleted folder is listed, and none of what's in it is in the table of mounts.
  claim if succeeds and step.fate is :deleted and step.stamp.is_folder {
    any io.Folder.walk(_, top, _, _) returned entries {
      top == path and every entry in entries { not mounts.listed.has("{path}/{entry.name}") }
    }
  }

  now = stamp_at(root, path) else fail step.obstacle(:missing)

  // The change time only matters for a doomed file, before its rename hides it.
  is_at_risk = @doomed.has(step.stamp.inode) and path == step.place.path
  is_same = if is_at_risk { step.stamp.matches(now, own) } else { step.may_lift(now) }
  if not is_same { fail step.obstacle(:newer) }
  if step.fate is not :deleted or not now.is_folder { return }

  // A mount or a queue here has come since the review, and the next one will judge it.
  if @is_unreviewed_queue(step.place.path) { fail step.obstacle(:newer) }
  for entry in root.walk(path, name => not mounts.listed.has("{path}/{name}")) {
    below = "{path}/{entry.name}"
    if mounts.has(below, entry.stat.kind, entry.stat.device) { fail step.obstacle(:newer) }
    inner = stamp_at(root, below) else continue
    if not may_destroy(@doomed, inner, own) { fail step.obstacle(:newer) }
    if not inner.is_folder { continue }
    folder = "{step.place.path}/{entry.name}"
    if @named_files.has(folder) or @is_unreviewed_queue(folder) { fail step.obstacle(:newer) }
  }
}

fn Steps.is_unreviewed_queue(self, folder: Str) -> Bool {
  names_queue(folder) and not @deleted_queues.has(folder)
}

// Steps are taken one depth at a time, with a sync after each. Steps at one depth don't affect each
// other's paths, so it doesn't matter which of them a power cut undoes.
fn waves(steps: [Step]) -> List<[Step]> {
  claim every step in steps {
    any wave in result { wave.has(step) }
  }

  steps.chunks_by(step => depth(step.place.path))
}

fn sync_wave(root: io.Folder, wave: [Step]) {
  claim if succeeds { file_changes.sync_reachable returned _ }

  var folders = Set<Text>()
  for step in wave {
    for path in [step.place.path, step.slot] { _ = folders.add(parent(path)) }
  }

  file_changes.sync_reachable(root, folders.keys())
}

// Turns an error that's about the step's path into an obstacle.
fn attempt(step: Step, action: fn() fails Obstacle | io.Error) {
  action() catch io.Error(e) {
    problem = problem_of(e.reason) else fail e
    fail step.obstacle(problem)
  }
}
