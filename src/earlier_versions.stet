// Stands in for what an earlier version didn't record when it queued a batch. A batch that this
// version queued has all of its `Work`, and nothing here applies to it.
import ./batches { Batch, Queue }
import ./forecast { Footprint }
import ./refusals { Problem }
import ./stamps { Doomed }
import ./tree_paths { parent }

// Before `Work.seen`, a batch's needs were just the batches that its check saw. This gives each
// such batch its `seen`, and the needs that it would get today. It's done as the queue is loaded.
pub fn bring_up_to_date(edit queue: Queue) {
  if queue.batches.any(batch => is_earlier_move(batch)) { add_needs_of_moves(edit queue) }
  for id in 0..queue.batches.size {
    if not lacks_seen(queue.batches[id]) { continue }
    seen = queue.batches[id].needs
    queue.revise(id, seen, needs: seen)
  }
}

fn lacks_seen(batch: Batch) -> Bool { batch.state is :waiting(work) and work.seen is none }

fn is_earlier_move(batch: Batch) -> Bool {
  lacks_seen(batch) and batch.state is :waiting(work) and work.has_moves()
}

fn add_needs_of_moves(edit queue: Queue) {
  var waiting = queue.waiting_outlines()
  for at in 0..waiting.size {
    id = waiting[at].id
    if not is_earlier_move(queue.batches[id]) { continue }
    seen = queue.batches[id].needs
    needs = waiting[at].outline.needs(seen, waiting[..at])
    waiting[at].needs = Set.of(needs)

    // allow(slow-guard): it looks once at each batch that this one needs.
    queue.revise(id, seen, needs)
  }
}

// Before `Work.folder_deletions`, a batch only recorded its files. If one of those has gone, any
// folder that it names, and that has none of them, may have taken that file's place. The latest is
// the likeliest. This depends on the disk, so it's decided at each review.
pub fn check_folders(doomed: Doomed, footprint: Footprint) {
  remaining = Set.of(footprint.destroyed.map(file => file.stamp.inode))
  if doomed.all((inode, _) => remaining.has(inode)) { return }

  var with_files = Set<Text>()
  for file in footprint.destroyed {
    var above = parent(file.path)
    while with_files.add(above) { above = parent(above) }
  }

  suspects = footprint.named_folders.values().filter(folder => not with_files.has(folder.path))
  if suspects.max_by(folder => folder.stamp.changed) is some(latest) {
    fail Problem.newer.at(latest.path)
  }
}
