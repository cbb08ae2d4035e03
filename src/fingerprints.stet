// A release that was made by `cp -al` shares its files with the installed one, so removing it sets
// their change times. A left-alone file that has several names is therefore known by its contents.
import codec
import file_details
import io
import sha256 { Sha256 }
import ./forecast { FoundFile, Survey }
import ./installs { Verdicts }
import ./refusals { problem_of }
import ./stamps { ExcusedTimes, OwnTimes, stamp_at }

pub data Fingerprint { mode: Int, digest: Text }

pub type Fingerprints = Map<Int, Fingerprint>  // by inode

pub fn record(root: io.Folder, verdicts: Verdicts, survey: Survey, edit recorded: Fingerprints) {
  for path, verdict in verdicts {
    if verdict is not :same(_) { continue }
    file = found_at(survey, path) else continue
    if recorded.has(file.stamp.inode) or file_details.metadata_in(root, file.path)?.links == 1 {
      continue
    }

    fingerprint = fingerprint_of(root, file.path) else continue

    // It only stands for the release's file if nothing has been written since they were compared.
    if stamp_at(root, file.path) == file.stamp { recorded[file.stamp.inode] = fingerprint }
  }
}

// Excuses the program's own change times, and those of the left-alone files that still have their
// fingerprints.
pub fn excuse(
  root: io.Folder,
  verdicts: Verdicts,
  survey: Survey,
  recorded: Fingerprints,
  own: OwnTimes,
) -> ExcusedTimes {
  var excused = ExcusedTimes { by_inode: own.by_inode }
  for path, verdict in verdicts {
    :same(some(known)) = verdict else continue
    fingerprint = recorded.get(known.inode) else continue
    file = found_at(survey, path) else continue
    if known.resembles(file.stamp)
        and not known.is_unchanged(file.stamp, excused)
        and fingerprint_of(root, file.path) == fingerprint {
      excused.by_inode[known.inode] = file.stamp.changed
    }
  }

  excused
}

fn found_at(survey: Survey, path: Str) -> FoundFile? {
  if survey.get(path)?.origin is some(:found(on_disk, stamp)) {
    FoundFile { path: on_disk, stamp }
  } else {
    none
  }
}

// Returns none if the file has gone, or can no longer be read.
fn fingerprint_of(root: io.Folder, path: Str) -> Fingerprint? {
  {
    metadata = try file_details.metadata_in(root, path)
    var hash = Sha256()
    if metadata.kind is :link {
      hash.add(file_details.link_target_in(root, path))
    } else {
      root.open(path).read_with(chunk => hash.add(chunk))
    }

    some(Fingerprint { mode: metadata.mode, digest: codec.hex(hash.digest()) })
  } catch e {
    if problem_of(e.reason) is none { fail e } else { none }
  }
}
