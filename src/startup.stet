// Settles every waiting batch. Each phase is saved before it begins, so the next start resumes it.
//
// A run goes from idle to lifting, placing and idle again. One that meets an obstacle goes back by
// unplacing and restoring, and a new run is planned for the batches that are still waiting.
import io
import json
import ./batches { Queue }
import ./forecast { BatchId }
import ./review { review }
import ./stamps { OwnTimes, stamp_at }
import ./steps { Obstacle, Steps, Stranded }
import ./store { Phase, Saved, Store, run_folder, set_aside_path, steps_path }
import ./tree_paths { parent, quoted }

pub fn finish(edit opened: Store) {
  claim if succeeds {
    opened.saved.phase is :idle and not opened.saved.queue.has_waiting()
  }

  // A batch is only blocked by a review, or for an obstacle that it met.
  claim before Queue.block(_, reasons) {
    (last review returned reviewed and identical(reasons, reviewed.misfits))
      or any advance failed Obstacle(obstacle) { reasons.keys() == [obstacle.batch] }
  }

  // After an obstacle, a run only goes back, so what it planned for a blocked batch isn't placed.
  claim before Store.save(saving) {
    advance never called
      or (last advance returned next and saving.saved.phase == next)
      or any advance(stopped) failed _ { saving.saved.phase == way_back(stopped.saved.phase) }
  }

  if opened.saved.phase is not :idle { recover_times(edit opened) }
  var retried = Set<BatchId>()
  while opened.saved.phase is not :idle or opened.saved.queue.has_waiting() {
    opened.saved.phase = advance(edit opened) catch Obstacle(obstacle) {
      // The plan may only be out of date. The next review finds which batches that affects, if any.
      // Any other obstacle blocks its batch, and so does a second one, so that this loop ends.
      may_be_stale = obstacle.problem is :newer | :missing | :taken | :below_non_folder
      if not (may_be_stale and retried.add(obstacle.batch)) {
        reason = obstacle.problem.at(obstacle.path).reason
        opened.saved.queue.block(Map.of_pairs([(obstacle.batch, reason)]))
      }

      way_back(opened.saved.phase)
    }

    // Once restoring has begun, the slots no longer show what was lifted.
    if opened.saved.phase is :restoring {
      opened.saved.renamed.add_all(load_steps(opened).lifted_inodes(opened.root))
    }

    opened.save()
  }

  record_result(edit opened)
  opened.sweep()
}

fn recover_times(edit opened: Store) {
  steps = load_steps(opened)
  planned = stamp_at(opened.root, steps_path(opened.saved.run)) else return
  lifted = match opened.saved.phase {
    :idle | :lifting => steps.lifted_inodes(opened.root)
    :placing | :unplacing => Set.of(steps.lifts.map(step => step.stamp.inode))
    :restoring => copy opened.saved.renamed
  }

  before = opened.saved.own_times
  steps.recover_times(opened.root, began: planned.changed, lifted, edit opened.saved.own_times)
  if opened.saved.own_times != before { opened.save() }
}

// Does the current phase's work, and returns the next phase.
fn advance(edit opened: Store) -> Phase {
  // Batches are marked as applied only once everything has been placed.
  claim before Queue.apply_waiting(_) {
    old opened.saved.phase is :placing and Steps.place returned _
  }

  // No phase is skipped, or left before its work is done.
  claim if succeeds {
    match old opened.saved.phase {
      :idle => result is :lifting and prepare_run returned _
      :lifting => result is :placing and Steps.lift returned _
      :placing => result is :idle and Steps.place returned _
      :unplacing => result is :restoring and Steps.unplace returned _
      :restoring => result is :idle and Steps.restore returned _
    }
  }

  claim opened.saved.phase == old opened.saved.phase

  match opened.saved.phase {
    :idle => {
      prepare_run(edit opened)
      :lifting
    }
    :lifting => {
      load_steps(opened).lift(opened.root, edit opened.saved.own_times)
      :placing
    }
    :placing => {
      load_steps(opened).place(opened.root, edit opened.saved.own_times)
      opened.saved.own_times = OwnTimes {}
      opened.saved.queue.apply_waiting()
      :idle
    }
    :unplacing => {
      for stranded in load_steps(opened).unplace(opened.root, edit opened.saved.own_times) {
        add_note(edit opened.saved, stranded.batch, describe(opened.root, stranded))
      }

      :restoring
    }
    :restoring => {
      for step in load_steps(opened).restore(opened.root, edit opened.saved.own_times) {
        aside = set_aside_path(step.slot)
        note = "the old {quoted(step.place.path)} couldn't go back, and is now {aside}"
        add_note(edit opened.saved, step.place.batch, note)
      }

      :idle
    }
  }
}

table way_back(phase: Phase) -> Phase {
  :idle                  => :idle
  :lifting or :restoring => :restoring
  :placing or :unplacing => :unplacing
}

claim every phase: Phase {
  if phase is not :idle { way_back(phase) is :unplacing | :restoring }
}

fn describe(root: io.Folder, stranded: Stranded) -> Text {
  path = stranded.step.place.path
  aside = set_aside_path(stranded.step.slot)
  outcome = if root.exists(aside) {
    "now {aside}"
  } else if stranded.folder == parent(path) {
    "left as it is"
  } else {
    "left in its folder, which went back to {quoted(stranded.folder)}"
  }

  "{quoted(path)} was changed during the update, and is {outcome}"
}

fn add_note(edit saved: Saved, batch: BatchId, note: Str) {
  saved.notes.get_or_insert(batch, []).push(note)
}

fn record_result(edit opened: Store) {
  edit saved = opened.saved
  if saved.result_end == saved.queue.batches.size { return }
  saved.result_start = saved.result_end
  saved.result_end = saved.queue.batches.size
  saved.renamed = Set()
  saved.own_times = OwnTimes {}
  opened.save()
}

fn prepare_run(edit opened: Store) {
  // The plan has the batches that the review let through, and the others are blocked.
  claim before Steps.of(_, items, _, _, _) {
    last review returned reviewed
      and identical(items, reviewed.future.items)
      and any Queue.block(_, reasons) returned _ { identical(reasons, reviewed.misfits) }
  }

  // A batch that left a file out of place is never run again.
  claim if succeeds {
    every id, batch in opened.saved.queue.batches {
      not (batch.is_waiting() and opened.saved.notes.has(id))
    }
  }

  reviewed = review(opened.root, opened.saved)
  opened.saved.queue.block(reviewed.misfits)
  opened.saved.run = opened.saved.run.checked_add(1)
    else fail store.Unusable { reason: "the saved count of runs is damaged" }

  opened.saved.renamed = Set()
  opened.saved.own_times.rewritten = Set()
  planned = Steps.of(
    opened.root,
    reviewed.future.items,
    reviewed.named_files,
    opened.saved.queue.left_alone(),
    opened.saved.run,
  )
  opened.root.make_folders(run_folder(opened.saved.run))
  opened.root.save(steps_path(opened.saved.run), json.encode(planned))
}

fn load_steps(opened: Store) -> Steps {
  path = steps_path(opened.saved.run)
  contents = opened.root.read(path)
  json.decode_saved<Steps>(contents) catch e {
    fail store.Unusable { reason: "{path} is damaged: {e}" }
  }
}
