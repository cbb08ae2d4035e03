// Checks the waiting batches again, since the folder may have changed after they were queued.
import io
import ./batches { Queue, Work }
import ./earlier_versions
import ./fingerprints
import ./forecast { BatchId, Footprint, Forecast }
import ./installs
import ./refusals { Problem, Refusal }
import ./stamps { Doomed, OwnTimes, Stamp, is_as_accepted, may_destroy }
import ./store { Saved }

// `future` is the folder after the batches that still fit, and `misfits` says why the others don't.
// `named_files` has the files on the disk that those batches delete or replace by name.
pub data Review { future: Forecast, misfits: Map<BatchId, Text>, named_files: List<Text> }

pub fn review(root: io.Folder, saved: Saved) -> Review {
  claim if succeeds { result.future.is_between_batches() }

  // A waiting batch is a misfit only if it was refused or relies on a misfit. Otherwise it's in
  // the forecast.
  claim if succeeds {
    every id, batch in saved.queue.batches {
      if result.misfits.has(id) {
        batch.is_waiting()
          and (Forecast.apply(batch: id) failed _
            or batch.needs.any(need => result.misfits.has(need)))
      } else {
        not batch.is_waiting() or Forecast.apply(batch: id) returned _
      }
    }
  }

  // Every file that the forecast deletes is one that a waiting batch was accepted to destroy.
  claim if succeeds {
    every item in result.future.items {
      if item.deleted_file() is some(file) {
        is_accepted_by_any(saved.queue, file.stamp, saved.own_times)
      }
    }
  }

  claim if succeeds {
    every id, batch in saved.queue.batches {
      if batch.is_waiting() and saved.is_partly_done(id) { result.misfits.has(id) }
    }
  }

  // A deletion names a folder only if it was accepted for one.
  claim every Forecast.apply(_, id, _, _, _) returned footprint {
    saved.queue.batches.get(id)?.state is some(:waiting(work)) and keeps_to_folders(work, footprint)
  }

  claim before Forecast.apply(_, id, operations, _, _) {
    id < saved.queue.batches.size
      and saved.queue.batches[id].state is :waiting(work)
      and work.operations == operations
  }

  queue = saved.queue
  own = saved.own_times
  var future = Forecast(root), misfits = Map<BatchId, Text>(), named_files = List<Text>()
  for id, batch in queue.batches {
    invariant every misfit, _ in misfits {
      misfit < id
        and queue.batches[misfit].is_waiting()
        and (Forecast.apply(batch: misfit) failed _
          or queue.batches[misfit].needs.any(need => misfits.has(need)))
    }

    // A batch only stays in the forecast once `check_doomed` has passed what it destroys.
    invariant every item in future.items {
      if item.deleted_file() is some(file) { is_accepted_by_any(queue, file.stamp, own) }
    }

    :waiting(work) = batch.state else continue
    if batch.needs.first_where(need => misfits.has(need)) is some(need) {
      misfits[id] = queue.batches[need].blocks_dependent()
      continue
    }

    fitted = future.apply(
      id,
      work.operations,
      (index, install, survey) => {
        verdicts = work.verdicts[index]
        excused = fingerprints.excuse(root, verdicts, survey, work.fingerprints, own)
        installs.edits_for(verdicts, survey, install.kept, excused)
      },
      footprint => {
        check_seen(queue, work.seen_batches(), footprint)
        check_doomed(work.doomed, own, footprint)

        // Run again, it would act on the files that it left out of place.
        if saved.is_partly_done(BatchId(id)) {
          fail Refusal { reason: "it was begun, and couldn't be undone" }
        }

        check_folders(work, footprint)
      },
    ) catch Refusal(refusal) {
      misfits[id] = refusal.reason
      continue
    }

    named_files.append(fitted.named_files)
  }

  Review { future, misfits, named_files }
}

spec fn is_accepted_by_any(queue: Queue, file: Stamp, own: OwnTimes) -> Bool {
  any batch in queue.batches {
    batch.state is :waiting(work) and is_as_accepted(work.doomed, file, own)
  }
}

spec fn keeps_to_folders(work: Work, footprint: Footprint) -> Bool {
  accepted = work.folder_deletions else return true
  every operation, _ in footprint.named_folders { accepted.has(operation) }
}

// A batch sees more than it did if an earlier one didn't fit when it was queued, and fits now.
fn check_seen(queue: Queue, accepted: [BatchId], footprint: Footprint) {
  if footprint.seen.difference(Set.of(accepted)).keys().first() is some(other) {
    fail Refusal { reason: "it overlaps {queue.batches[other].name}, and was checked without it" }
  }
}

fn check_doomed(accepted: Doomed, own: OwnTimes, footprint: Footprint) {
  claim succeeds == every file in footprint.destroyed {
    file.stamp.is_folder or is_as_accepted(accepted, file.stamp, own)
  }

  for file in footprint.destroyed {
    if not may_destroy(accepted, file.stamp, own) { fail Problem.newer.at(file.path) }
  }
}

fn check_folders(work: Work, footprint: Footprint) {
  claim if work.folder_deletions is not none { succeeds == keeps_to_folders(work, footprint) }

  accepted =
    work.folder_deletions else return earlier_versions.check_folders(work.doomed, footprint)
  for operation, folder in footprint.named_folders {
    if not accepted.has(operation) { fail Problem.newer.at(folder.path) }
  }
}
