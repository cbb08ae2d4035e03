// The program's own files. They're inside the folder that's updated, so that a rename can reach
// them. This module spells all of their names:
//
//   state.json        the queue, and the phase of any update that's under way
//   batch-B/N         a copy that batch B adds
//   batch-B/links/    where its links are made
//   run-R/steps.json  the renames of run R
//   run-R/N           a slot, which holds an item that run R has taken from its path
//   SLOT.N            a second name that a power cut left of a slot's item
//   SLOT.unused       the copy of a folder that someone else made first
//   kept-…            an item that was set aside, which has nothing to do with an install's KEPT
import file_details
import io
import json { Json }
import unix { Process }
import ./batches { Queue }
import ./earlier_versions
import ./forecast { BatchId }
import ./stamps { OwnTimes }
import ./tree_paths { last_name, parent, state_folder }

const state_path = ".finish-updates/state.json"

// The path is in the state folder. Without two dots in a row, it can't climb back out.
pub spec fn is_own(path: Str) -> Bool {
  path.starts_with(".finish-updates/") and not path.contains("..")
}

// In any phase but `idle`, the folder is partly updated.
pub type Phase = idle | lifting | placing | unplacing | restoring

pub data Saved {
  queue: Queue,
  phase: Phase = :idle,
  run: Int = 0,  // counts the attempts to carry out a plan

  // The inodes that this run had lifted when it began to put them back.
  renamed: Set<Int> = Set(),

  own_times: OwnTimes = OwnTimes {},

  // What couldn't be undone of each batch.
  notes: Map<BatchId, List<Text>> = Map(),

  // The batches that were settled by the last start that had any.
  result_start: BatchId = 0,
  result_end: BatchId = 0,
}

pub Saved is Json { is_saved = true }

// Whether a run began the batch, and couldn't undo it in full. Nothing else gives a batch a note.
pub fn Saved.is_partly_done(self, id: BatchId) -> Bool { @notes.has(id) }

pub data Unusable { reason: Text }

// Other commands on the same folder wait until this is dropped.
pub type Store {
  pub readonly root: io.Folder,
  pub saved: Saved,
  stored_phase: Phase,  // as it was last loaded, or saved with success
  lock: io.Lock,
}

// Returns none, and creates nothing, if no batch was ever queued for the folder.
pub fn open(path: Path) -> Store? {
  root = io.Folder.open_to_edit(path)
  if root.exists(state_folder) { lock_and_load(root) } else { none }
}

pub fn open_or_create(path: Path) -> Store {
  root = io.Folder.open_to_edit(path)
  root.make_folders(state_folder, mode: 0o700)
  lock_and_load(root)
}

fn lock_and_load(take root: io.Folder) -> Store {
  claim before io.Folder.subfolder(_, path) { path == ".finish-updates" }

  own = root.subfolder(state_folder)

  // Whoever can write the queue decides what this user deletes.
  metadata = file_details.metadata_of(own)
  if metadata.user != Process.user() or (metadata.mode & 0o022) != 0 {
    fail Unusable { reason: "{state_folder} is another user's, or others can write to it" }
  }

  lock = own.lock()

  // A run that was killed may have saved a state that a power cut would still undo.
  own.sync()
  saved = load(root)
  Store { root, stored_phase: saved.phase, saved, lock }
}

fn load(root: io.Folder) -> Saved {
  contents = root.read(state_path) catch io.Error { reason: :missing, .. } {
    // Starting afresh would sweep away the files that an interrupted run is holding.
    names = root.list_names(state_folder)
    if has_run_folder(names) {
      fail Unusable { reason: "{state_path} is missing, and an update may be half done" }
    }

    // It would also number the runs again, and so reuse the names of the files that were set aside.
    if names.any(name => name.starts_with("kept-")) {
      fail Unusable { reason: "{state_path} is missing: move the kept-… files out to start afresh" }
    }

    return Saved { queue: Queue() }
  }

  var saved = json.decode_saved<Saved>(contents) catch e {
    fail Unusable { reason: "{state_path} is damaged: {e}" }
  }

  if saved.queue.batches.any(batch => batch.state is :waiting(work) and work.lacks_verdicts()) {
    fail Unusable { reason: "{state_path} is damaged: an install has no record of its release" }
  }

  earlier_versions.bring_up_to_date(edit saved.queue)
  saved
}

// Returns false only if the disk shows that no update is half done. This is asked after a failure,
// which may have been `open`'s, so it takes no lock and changes nothing.
pub fn may_be_half_done(path: Path) -> Bool {
  claim every load returned saved { result == (saved.phase is not :idle) }

  {
    root = io.Folder.open_to_read(path)
    saved = load(root) catch _ { return has_run_folder(root.list_names(state_folder)) }
    saved.phase is not :idle
  } catch e {
    e.reason is not :missing | :not_folder
  }
}

fn has_run_folder(names: [Text]) -> Bool { names.any(name => name.starts_with("run-")) }

// This needs no look at the disk, and holds whether or not a failed save took effect.
pub fn Store.is_known_idle(self) -> Bool { @stored_phase is :idle and @saved.phase is :idle }

pub fn Store.save(edit self) {
  @root.save(state_path, json.encode(@saved))
  @stored_phase = @saved.phase
}

// Removes the files that the saved state no longer needs. What can't be removed only wastes space,
// so it gets a warning, and is tried again the next time.
pub fn Store.sweep(self) {
  // In any other phase, a run's folder may have the only copy of a file that mustn't be lost.
  proved require @saved.phase is :idle

  claim before io.Folder.remove_tree(_, path, _) { is_own(path) }

  // It spares what's been set aside, and what a waiting batch adds.
  claim before io.Folder.remove_tree(_, path, _) {
    last Store.leftover_path returned leftover and leftover == path
  }

  for name in @root.list_names(state_folder) {
    path = @leftover_path(name) else continue
    @root.remove_tree(path) catch e { Log.line("finish-updates: warning: couldn't remove {e}") }
  }
}

// If a name in the state folder is that of a run or of a settled batch, returns that one's folder.
fn Store.leftover_path(self, name: Str) -> Text? {
  claim if result is some(path) { is_own(path) }
  claim if result is some(path) {
    any number: Size {
      path == run_folder(number)
        or (path == batch_folder(number)
          and not (number < @saved.queue.batches.size
            and @saved.queue.batches[number].is_waiting()))
    }
  }

  (kind, digits) = name.cut('-')
  number = try Size.of(try (try digits).to_int())
  is_needed = @saved.queue.batches.get(number) is some(batch) and batch.is_waiting()
  match kind {
    "run" => run_folder(number)
    "batch" if not is_needed => batch_folder(number)
    else => none
  }
}

// This folder holds what a batch adds, from when it's queued until it's settled.
pub fn batch_folder(batch: BatchId) -> Text { "{state_folder}/batch-{batch}" }

pub fn staged_path(batch: BatchId, number: Size) -> Text { "{batch_folder(batch)}/{number}" }

// Where a link to `target` is made, before it's renamed to its staged path. A link can only be made
// where its target stays inside the folder, so this is a level down for each `..`.
pub fn link_folder(batch: BatchId, target: Str) -> Text {
  claim is_own(result)

  var folder = "{batch_folder(batch)}/links"
  for name in target.split('/') {
    invariant is_own(folder)

    if name == ".." { folder += "/down" }
  }

  folder
}

pub fn new_link_path(folder: Str) -> Text { "{folder}/link" }

// This folder holds one attempt's steps, and the files that it has taken from their paths.
pub fn run_folder(run: Int) -> Text { "{state_folder}/run-{run}" }

pub fn steps_path(run: Int) -> Text { "{run_folder(run)}/steps.json" }

pub fn slot_path(run: Int, number: Int) -> Text { "{run_folder(run)}/{number}" }

pub fn second_name_path(slot: Str, number: Int) -> Text { "{slot}.{number}" }

pub fn unused_path(slot: Str) -> Text { "{slot}.unused" }

// Where a slot's item is set aside. `sweep` leaves such a name alone.
pub fn set_aside_path(slot: Str) -> Text {
  "{state_folder}/kept-{last_name(parent(slot))}-{last_name(slot)}"
}
