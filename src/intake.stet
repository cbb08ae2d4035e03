// Takes in a new batch: checks it against the forecast, and prepares all that a start will need.
import file_details
import io
import ./batches { Work }
import ./fingerprints { Fingerprints }
import ./forecast { BatchId, Edits, Footprint, Item, Survey }
import ./installs { Verdicts }
import ./kept_paths { is_below }
import ./operations { Install, Operation }
import ./releases { Entry }
import ./review { review }
import ./sources { Sources }
import ./staging
import ./stamps { ExcusedTimes }
import ./store { Store, staged_path }
import ./writeback

// Fails with a refusal unless the operations fit after the waiting batches. Otherwise it makes
// their copies, as the next batch's, and returns what's to be saved. Each SOURCE is below `from`.
pub fn accept(opened: Store, operations: [Operation], from: Path) -> Work {
  id = opened.saved.queue.batches.size
  var reviewed = review(opened.root, opened.saved)
  var intake = Intake { root: opened.root, batch: id, operations }, sources = Sources(from)
  footprint = reviewed.future.apply(
    id,
    operations,
    (index, install, survey) => intake.compare(edit sources, index, install, survey),
    _ => {},
  )

  writeback.clean_pages(opened.root, footprint.destroyed)
  staging.stage(opened.root, id, operations, intake.copies, edit sources)
  intake.into_work(footprint)
}

// What comparing a batch's releases with the forecast has found so far.
type Intake {
  root: read io.Folder,
  batch: BatchId,
  operations: [Operation],
  verdicts: Map<Size, Verdicts> = Map(),  // by the install's position in the batch
  copies: Map<Size, Entry> = Map(),       // numbered after the batch's operations
  fingerprints: Fingerprints = Map(),
}

fn Intake.into_work(take self, footprint: Footprint) -> Work {
  Work {
    operations: @operations,
    doomed: Map.of(footprint.destroyed, file => (file.stamp.inode, file.stamp)),
    folder_deletions: Set.of(footprint.named_folders.keys()),
    verdicts: @verdicts,
    fingerprints: @fingerprints,
    seen: footprint.seen.keys(),
  }
}

fn Intake.compare(
  edit self,
  edit sources: Sources,
  index: Size,
  install: Install,
  survey: Survey,
) -> Edits {
  // Whatever is above a kept path was found not to be a link, unless it's kept itself.
  claim if succeeds {
    every path, item in survey {
      if any kept in install.kept { is_below(kept, path) } {
        Intake.is_link(item: item) returned false
          or any other in install.kept { path == other or is_below(path, other) }
      }
    }
  }

  release = releases.read(edit sources, install.source, install.path)
  from = sources.folder(install.source)
  first_number = @operations.size + @copies.size
  verdicts = installs.compare(
    release,
    survey,
    install.kept,
    first_number,
    (entry, item) => @is_same(edit sources, from, entry.path, item),
  )
  installs.check_links(survey, install.kept, item => @is_link(item))
  for path, verdict in verdicts {
    if verdict.addition() is some(addition) { @copies[addition.number] = release[path] }
  }

  fingerprints.record(@root, verdicts, survey, edit @fingerprints)
  edits = installs.edits_for(verdicts, survey, install.kept, ExcusedTimes {})
  @verdicts[index] = verdicts
  edits
}

fn Intake.is_same(self, edit sources: Sources, release: io.Folder, path: Str, item: Item) -> Bool {
  match item.origin {
    :found(on_disk, _) => releases.is_same(release, path, @root, on_disk)
    :added(batch, number) if batch != @batch =>
      releases.is_same(release, path, @root, staged_path(batch, number))

    // Nothing of this batch has been staged yet, so an earlier line's file is read from its source.
    :added(_, number) => match @operations.get(number) {
      some(:add(source, _)) | some(:replace(source, _)) =>
        sources.reach(source, (above, rest) => releases.is_same(release, path, above, rest))
      else => {
        earlier = @copies[number]
        releases.is_same(release, path, sources.folder(earlier.top), earlier.path)
      }
    }
  }
}

fn Intake.is_link(self, item: Item) -> Bool {
  match item.origin {
    :found(path, _) => is_link_at(@root, path)
    :added(batch, number) if batch != @batch => is_link_at(@root, staged_path(batch, number))
    :added(_, number) => @copies.get(number)?.content is some(:link(_))  // Only installs add links.
  }
}

fn is_link_at(root: io.Folder, path: Str) -> Bool {
  file_details.metadata_in(root, path)?.kind is some(:link)
}
