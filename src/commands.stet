// What each command does. Each returns the lines to print.
import ./batches { Batch, Work }
import ./operations { Operation }
import ./refusals { Refusal }
import ./review { review }
import ./staging
import ./store

pub fn queue(folder: Path, name: Str, operations: [Operation], sources: Path) -> List<Text> {
  var opened = store.open_or_create(folder)
  edit queued = opened.saved.queue
  if queued.find(name) is some(other) and queued.batches[other].is_waiting() {
    fail Refusal { reason: "{name} is already waiting" }
  }

  id = queued.batches.size
  var reviewed = review(opened.root, queued)
  footprint = reviewed.future.apply(id, operations, _ => {}) catch Refusal(refusal) {
    fail Refusal { reason: "{name} is refused: {refusal.reason}" }
  }

  staging.stage(opened.root, id, operations, sources)
  doomed = Map.of(footprint.destroyed, file => (file.stamp.inode, file.stamp))
  queued.add(name, footprint.needs.keys(), Work { operations, doomed })
  opened.save()
  ["queued {name}"]
}

pub fn status(folder: Path) -> List<Text> {
  opened = store.open(folder) else return []
  opened.saved.queue.batches.map(batch => describe(batch))
}

fn describe(batch: Batch) -> Text {
  match batch.state {
    :waiting(_) => "waiting {batch.name}"
    :applied => "applied {batch.name}"
    :canceled => "canceled {batch.name}"
    :blocked(reason) => "blocked {batch.name}: {reason}"
  }
}
