// Compares a new batch's releases with the forecast, and collects what has to be saved and staged.
import file_details
import io
import ./fingerprints { Fingerprints }
import ./forecast { BatchId, Edits, Item, Survey }
import ./installs { Verdicts }
import ./kept_paths { is_below }
import ./operations { Install, Operation }
import ./releases { Entry }
import ./sources { Sources }
import ./stamps { ExcusedTimes }
import ./store { staged_path }

pub type Intake {
  root: read io.Folder,
  batch: BatchId,
  operations: [Operation],
  pub readonly verdicts: Map<Size, Verdicts> = Map(),  // by the install's position in the batch
  pub readonly copies: Map<Size, Entry> = Map(),       // numbered after the batch's operations
  pub readonly fingerprints: Fingerprints = Map(),
}

pub fn Intake.new(root: io.Folder, batch: BatchId, operations: [Operation]) -> Intake {
  Intake { root, batch, operations }
}

pub fn Intake.compare(
  edit self,
  edit sources: Sources,
  index: Size,
  install: Install,
  survey: Survey,
) -> Edits {
  // Whatever is above a kept path was found not to be a link, unless it's kept itself.
  claim if succeeds {
    every path, item in survey {
      if any kept in install.kept { is_below(kept, path) } {
        Intake.is_link(item: item) returned false
          or any other in install.kept { path == other or is_below(path, other) }
      }
    }
  }

  release = releases.read(edit sources, install.source, install.path)
  from = sources.folder(install.source)
  first_number = @operations.size + @copies.size
  verdicts = installs.compare(
    release,
    survey,
    install.kept,
    first_number,
    (entry, item) => @is_same(edit sources, from, entry.path, item),
  )
  installs.check_links(survey, install.kept, item => @is_link(item))
  for path, verdict in verdicts {
    if verdict.addition() is some(addition) { @copies[addition.number] = release[path] }
  }

  fingerprints.record(@root, verdicts, survey, edit @fingerprints)
  edits = installs.edits_for(verdicts, survey, install.kept, ExcusedTimes {})
  @verdicts[index] = verdicts
  edits
}

fn Intake.is_same(self, edit sources: Sources, release: io.Folder, path: Str, item: Item) -> Bool {
  match item.origin {
    :found(on_disk, _) => releases.is_same(release, path, @root, on_disk)
    :added(batch, number) if batch != @batch =>
      releases.is_same(release, path, @root, staged_path(batch, number))

    // Nothing of this batch has been staged yet, so an earlier line's file is read from its source.
    :added(_, number) => match @operations.get(number) {
      some(:add(source, _)) | some(:replace(source, _)) =>
        sources.reach(source, (above, rest) => releases.is_same(release, path, above, rest))
      else => {
        earlier = @copies[number]
        releases.is_same(release, path, sources.folder(earlier.top), earlier.path)
      }
    }
  }
}

fn Intake.is_link(self, item: Item) -> Bool {
  match item.origin {
    :found(path, _) => is_link_at(@root, path)
    :added(batch, number) if batch != @batch => is_link_at(@root, staged_path(batch, number))
    :added(_, number) => @copies.get(number)?.content is some(:link(_))  // Only installs add links.
  }
}

fn is_link_at(root: io.Folder, path: Str) -> Bool {
  file_details.metadata_in(root, path)?.kind is some(:link)
}
