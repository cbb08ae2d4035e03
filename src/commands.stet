// What each command does. Each returns the lines to print.
import io
import unix { FileControl }
import ./batches { Batch, Queue }
import ./forecast { BatchId }
import ./intake
import ./operations { Operation }
import ./plan { shorten }
import ./refusals { Refusal }
import ./review { review }
import ./staging
import ./startup
import ./store { Saved, Store, Unusable }
import ./writeback

// Checks a batch, makes its copies, and saves it at the end of the queue. A batch that it
// supersedes is only canceled in memory until that save, so it goes on waiting if anything fails.
pub fn queue(
  folder: Path,
  name: Str,
  operations: [Operation],
  from: Path,
  supersede: Bool = false,
) -> List<Text> {
  // There's one save, which both adds the new batch and cancels the one that it supersedes. By then
  // the new one's copies have been made, in a folder that's no other batch's.
  claim Store.save.calls.size <= 1
  claim before Store.save(saving) {
    last store.load returned loaded
      and takes_over(loaded.queue.batches, saving.saved.queue.batches, name, operations)
      and staging.stage(batch: loaded.queue.batches.size) returned _
  }

  claim before staging.stage(_, id, _, _, _) {
    last store.load returned loaded and id == loaded.queue.batches.size
  }

  // No file that it would destroy is left with a dirty page, in which a write wouldn't show.
  claim before Store.save(_) {
    last forecast.Forecast.apply returned footprint and every file in footprint.destroyed {
      file.stamp.size == 0
        or io.Folder.sync(path: file.path) called
        or FileControl.sync_filesystem returned :done
    }
  }

  // The old one's copies are only cleared away, and success reported, once that save has succeeded.
  claim before Store.sweep(_) { Store.save returned _ }
  claim if succeeds { Store.save returned _ }
  claim never uses files except [
    files.read,
    store.open_or_create,
    writeback.clean_pages,
    staging.stage,
    Store.save,
    Store.sweep,
  ]

  // An update only gives way on request, and to a batch that has something to do.
  claim if not supersede or operations.is_empty() { Queue.cancel never called }

  var opened = store.open_or_create(folder)
  check_idle(opened)
  has_superseded = free_name(edit opened.saved.queue, name, operations, supersede)
  work = intake.accept(opened, operations, from) catch Refusal(refusal) {
    fail Refusal { reason: "{name} is refused: {refusal.reason}" }
  }

  needs = opened.saved.queue.needs_of(work)

  // allow(slow-guard): it looks once at each batch that this one needs.
  opened.saved.queue.add(name, needs, work)
  opened.save()
  if not has_superseded { return ["queued {name}"] }

  // The new batch is queued by now, and a failure would tell the caller that it isn't.
  opened.sweep() catch e { Log.line("finish-updates: warning: couldn't clear out {e}") }
  ["canceled {name}", "queued {name}"]
}

// Only one batch of a name can be waiting. Returns true if there was one, which is now canceled.
fn free_name(edit queued: Queue, name: Str, operations: [Operation], supersede: Bool) -> Bool {
  waiting = queued.find_waiting(name) else return false
  if not supersede { fail Refusal { reason: "{name} is already waiting" } }
  if operations.is_empty() {
    fail Refusal { reason: "{name} is refused: it has no operations" }
  }

  withdraw(edit queued, waiting)
  true
}

// The new batch is waiting at the end. The latest that was waiting under its name, if there's one,
// is canceled in its place, and every other is as it was.
spec fn takes_over(were: [Batch], are: [Batch], name: Str, operations: [Operation]) -> Bool {
  superseded = were.find_last_where(batch => batch.name == name and batch.is_waiting())
  are.size == were.size + 1
    and are[were.size].name == name
    and are[were.size].state is :waiting(work)
    and work.operations == operations
    and every id, was in were {
      identical(are[id], if superseded == id { Batch { ..was, state: :canceled } } else { was })
    }
}

pub fn cancel(folder: Path, name: Str) -> List<Text> {
  unknown = Refusal { reason: "no batch is named {name}" }
  var opened = store.open(folder) else fail unknown
  check_idle(opened)
  edit queued = opened.saved.queue
  id = queued.find(name) else fail unknown
  withdraw(edit queued, id)
  opened.save()
  opened.sweep()
  ["canceled {name}"]
}

fn withdraw(edit queued: Queue, id: BatchId) {
  queued.cancel(id) catch e {
    why = match e {
      :not_waiting => "it's no longer waiting"
      :relied_on(later) => "{queued.batches[later].name} relies on it"
    }

    fail Refusal { reason: "{queued.batches[id].name} can't be canceled: {why}" }
  }
}

pub fn show_plan(folder: Path) -> List<Text> {
  opened = store.open(folder) else return []
  check_idle(opened)
  queued = opened.saved.queue
  reviewed = review(opened.root, opened.saved)
  shorten(reviewed.future.items).map(change => change.describe())
    + reviewed.misfits.map((id, reason) => "would block {queued.batches[id].name}: {reason}")
}

// If `is_known_idle`, no update is half done. Otherwise only a look at the disk can tell.
pub data FailedStart { cause: Cause, is_known_idle: Bool }
pub type Cause = unusable(Unusable) | disk(io.Error)

// The result is given again until there's a new one, since a start can be cut off just before it
// prints.
pub fn finish(folder: Path) -> List<Text> {
  var loaded: Store? = none
  {
    loaded = store.open(folder)
    edit opened = loaded else return []
    startup.finish(edit opened)
    list_batches(opened.saved, first: opened.saved.result_start)
  } catch failure {
    cause: Cause = match failure {
      Unusable(unusable) => :unusable(unusable)
      io.Error(error) => :disk(error)
    }

    fail FailedStart { cause, is_known_idle: loaded is some(opened) and opened.is_known_idle() }
  }
}

pub fn status(folder: Path) -> List<Text> {
  opened = store.open(folder) else return []
  var lines = list_batches(opened.saved, first: 0)
  if opened.saved.phase is not :idle { lines.push(interrupted) }
  lines
}

const interrupted = "an update was interrupted: run finish to complete it"

fn check_idle(opened: Store) {
  claim succeeds == (opened.saved.phase is :idle)

  if opened.saved.phase is not :idle { fail Refusal { reason: interrupted } }
}

fn list_batches(saved: Saved, first: BatchId) -> List<Text> {
  var lines = List<Text>()
  for id in first..saved.queue.batches.size {
    lines.push(describe(saved.queue.batches[id]))
    if saved.notes.get(id) is some(notes) { lines.append(notes.map(note => "  {note}")) }
  }

  lines
}

fn describe(batch: Batch) -> Text {
  claim result.starts_with("applied ") == (batch.state is :applied)

  match batch.state {
    :waiting(_) => "waiting {batch.name}"
    :applied => "applied {batch.name}"
    :canceled => "canceled {batch.name}"
    :blocked(reason) => "blocked {batch.name}: {reason}"
  }
}
