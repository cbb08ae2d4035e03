// Settles every waiting batch. Each phase is saved before it begins, so the next start resumes it.
import json
import ./review { review }
import ./steps { Steps }
import ./store { Phase, Store, run_folder }

pub fn finish(edit opened: Store) {
  while opened.saved.phase is not :idle or opened.saved.queue.has_waiting() {
    opened.saved.phase = advance(edit opened)
    opened.save()
  }

  if opened.saved.result_end < opened.saved.queue.batches.size {
    opened.saved.result_start = opened.saved.result_end
    opened.saved.result_end = opened.saved.queue.batches.size
    opened.save()
  }

  opened.sweep()
}

// Does the current phase's work, and returns the next phase.
fn advance(edit opened: Store) -> Phase {
  match opened.saved.phase {
    :idle => {
      prepare_run(edit opened)
      :lifting
    }
    :lifting => {
      load_steps(opened).lift(opened.root)
      :placing
    }
    :placing => {
      load_steps(opened).place(opened.root)
      opened.saved.queue.apply_waiting()
      :idle
    }
  }
}

fn prepare_run(edit opened: Store) {
  reviewed = review(opened.root, opened.saved.queue)
  opened.saved.queue.block(reviewed.misfits)
  opened.saved.run += 1
  planned = Steps.of(opened.root, reviewed.future.items, opened.saved.run)
  opened.root.make_folders(run_folder(opened.saved.run))
  opened.root.save(steps_path(opened.saved.run), json.encode(planned))
}

fn steps_path(run: Int) -> Text { "{run_folder(run)}/steps.json" }

fn load_steps(opened: Store) -> Steps {
  path = steps_path(opened.saved.run)
  json.decode_saved<Steps>(opened.root.read(path)) catch e {
    fail store.Unusable { reason: "{path} is damaged: {e}" }
  }
}
