// Settles every waiting batch. Each phase is saved before it begins, so the next start resumes it.
//
// A run goes from idle to lifting, placing and idle again. One that meets an obstacle goes back by
// unplacing and restoring, and a new run is planned for the batches that are still waiting.
import json
import ./forecast { BatchId }
import ./review { review }
import ./stamps { OwnTimes, stamp_at }
import ./steps { Obstacle, Steps }
import ./store { Phase, Saved, Store, kept_path, run_folder }
import ./tree_paths { quoted }

pub fn finish(edit opened: Store) {
  claim if succeeds {
    opened.saved.phase is :idle and not opened.saved.queue.has_waiting()
  }

  if opened.saved.phase is not :idle { recover_times(edit opened) }
  earlier_run = opened.saved.run
  while opened.saved.phase is not :idle or opened.saved.queue.has_waiting() {
    opened.saved.phase = advance(edit opened) catch Obstacle(obstacle) {
      // A plan from an earlier start may only be out of date. The next review finds which batches
      // that affects, if any. Any other obstacle blocks its batch, so that this loop ends.
      is_stale = opened.saved.run == earlier_run
        and obstacle.problem is :newer | :missing | :taken | :below_non_folder
      if not is_stale {
        reason = obstacle.problem.at(obstacle.path).reason
        opened.saved.queue.block(Map.of_pairs([(obstacle.batch, reason)]))
      }

      way_back(opened.saved.phase)
    }

    // Once restoring has begun, the slots no longer show what was lifted.
    if opened.saved.phase is :restoring {
      opened.saved.renamed.add_all(load_steps(opened).lifted_inodes(opened.root))
    }

    opened.save()
  }

  record_result(edit opened)
  opened.sweep()
}

fn recover_times(edit opened: Store) {
  steps = load_steps(opened)
  planned = stamp_at(opened.root, steps_path(opened.saved.run)) else return
  lifted = opened.saved.renamed.union(steps.lifted_inodes(opened.root))
  before = opened.saved.own_times
  steps.recover_times(opened.root, began: planned.changed, lifted, edit opened.saved.own_times)
  if opened.saved.own_times != before { opened.save() }
}

// Does the current phase's work, and returns the next phase.
fn advance(edit opened: Store) -> Phase {
  match opened.saved.phase {
    :idle => {
      prepare_run(edit opened)
      :lifting
    }
    :lifting => {
      load_steps(opened).lift(opened.root, edit opened.saved.own_times)
      :placing
    }
    :placing => {
      load_steps(opened).place(opened.root, edit opened.saved.own_times)
      opened.saved.own_times = OwnTimes {}
      opened.saved.queue.apply_waiting()
      :idle
    }
    :unplacing => {
      for step in load_steps(opened).unplace(opened.root, edit opened.saved.own_times) {
        kept = kept_path(step.slot)
        outcome = if opened.root.exists(kept) { "now {kept}" } else { "left as it is" }
        note = "{quoted(step.place.path)} was changed during the update, and is {outcome}"
        add_note(edit opened.saved, step.place.batch, note)
      }

      :restoring
    }
    :restoring => {
      for step in load_steps(opened).restore(opened.root, edit opened.saved.own_times) {
        note =
          "the old {quoted(step.place.path)} couldn't go back, and is now {kept_path(step.slot)}"
        add_note(edit opened.saved, step.place.batch, note)
      }

      :idle
    }
  }
}

table way_back(phase: Phase) -> Phase {
  :idle                  => :idle
  :lifting or :restoring => :restoring
  :placing or :unplacing => :unplacing
}

fn add_note(edit saved: Saved, batch: BatchId, note: Str) {
  saved.notes.get_or_insert(batch, []).push(note)
}

fn record_result(edit opened: Store) {
  edit saved = opened.saved
  if saved.result_end == saved.queue.batches.size { return }
  saved.result_start = saved.result_end
  saved.result_end = saved.queue.batches.size
  saved.renamed = Set()
  saved.own_times = OwnTimes {}
  opened.save()
}

fn prepare_run(edit opened: Store) {
  reviewed = review(opened.root, opened.saved.queue, opened.saved.own_times)
  opened.saved.queue.block(reviewed.misfits)
  opened.saved.run += 1
  opened.saved.renamed = Set()
  opened.saved.own_times.rewritten = Set()
  planned = Steps.of(opened.root, reviewed.future.items, opened.saved.run)
  opened.root.make_folders(run_folder(opened.saved.run))
  opened.root.save(steps_path(opened.saved.run), json.encode(planned))
}

fn steps_path(run: Int) -> Text { "{run_folder(run)}/steps.json" }

fn load_steps(opened: Store) -> Steps {
  path = steps_path(opened.saved.run)
  contents = opened.root.read(path)
  json.decode_saved<Steps>(contents) catch e {
    fail store.Unusable { reason: "{path} is damaged: {e}" }
  }
}
