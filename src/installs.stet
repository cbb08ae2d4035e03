// Works out what an install changes. A release is compared with the forecast once, when its batch
// is queued. After that only the verdicts are needed, so the release can go.
import ./forecast { Addition, Edits, Item, Survey }
import ./kept_paths { Kept, is_below }
import ./refusals { Problem }
import ./releases { Entry, Release }
import ./stamps { ExcusedTimes, Stamp }
import ./tree_paths { parent }

// What a path held. Anything that an earlier batch or line adds is `staged`.
pub type Occupant = file | folder | staged

pub type Verdict =
  | same(Stamp?)  // a file or a link that's left alone, with its stamp unless it's staged
  | stays         // a folder on both sides
  | add(Addition)
  | replace(Occupant, Addition)
  | delete(Occupant)

// By path, with a folder before what's in it. There's none below a folder that goes, nor for what
// only stays because it's kept or leads to a kept path.
pub type Verdicts = Map<Text, Verdict>

// The copies that it calls for are numbered from `first_number` on.
pub fn compare<E>(
  release: Release,
  survey: Survey,
  kept_paths: [Text],
  first_number: Size,
  is_same: fn(Entry, Item) -> Bool fails E,
) -> Verdicts {
  // Each of the release's entries gets the verdict that brings it about, unless it's at or below a
  // kept path that exists.
  claim if succeeds {
    every path, entry in release {
      if any kept in kept_paths { survey.has(kept) and (path == kept or is_below(path, kept)) } {
        not result.has(path)
      } else {
        result.get(path) is some(verdict) and brings_about(verdict, entry, survey.get(path))
      }
    }
  }

  // What the release lacks is never added, or taken to be the same.
  claim if succeeds {
    every path, verdict in result { release.has(path) or verdict is :delete(_) }
  }

  kept = Kept(kept_paths)
  existing = Kept(kept_paths.filter(path => survey.has(path)))
  var verdicts: Verdicts = Map(), number = first_number
  for path, entry in release {
    invariant every done, given in verdicts {
      not existing.covers(done)
        and release.get(done) is some(wanted)
        and brings_about(given, wanted, survey.get(done))
    }

    invariant every done, _ in release {
      _rest.has(done) or existing.covers(done) or verdicts.has(done)
    }

    if kept.needs_folder(path) and not entry.is_folder() {
      fail Problem.not_folder.at(entry.source())
    }

    if existing.covers(path) { continue }
    addition = Addition { number, is_folder: entry.is_folder() }
    verdict: Verdict = match survey.get(path) {
      none => :add(addition)
      some(item) if entry.is_folder() and item.is_folder() => :stays
      some(item) if not entry.is_folder() and not item.is_folder() and is_same(entry, item) =>
        :same(stamp_of(item))
      some(item) => :replace(occupant_of(item), addition)
    }

    if verdict.addition() is not none { number += 1 }
    verdicts[path] = verdict
  }

  spec of_release = verdicts
  for path, item in survey {
    invariant every other, _ in release { verdicts.get(other) == of_release.get(other) }

    if release.has(path) or kept.spares(path, item.is_folder()) { continue }
    if verdicts.get(parent(path)) is some(:stays) or kept.needs_folder(parent(path)) {
      verdicts[path] = :delete(occupant_of(item))
    }
  }

  verdicts
}

spec fn brings_about(verdict: Verdict, entry: Entry, found: Item?) -> Bool {
  is_folder = entry.content is :folder(_)
  item = found else return verdict is :add(addition) and addition.is_folder == is_folder
  if is_folder and item.kind is :folder { return verdict is :stays }
  (verdict is :replace(_, addition) and addition.is_folder == is_folder)
    or (verdict is :same(_) and not is_folder and item.kind is not :folder)
}

// The user's files may be reached through a link where a folder above a kept path belongs, so
// deleting or replacing it would take them from their paths. This is only asked of a new batch.
pub fn check_links<E>(survey: Survey, kept_paths: [Text], is_link: fn(Item) -> Bool fails E) {
  kept = Kept(kept_paths)
  for path, item in survey {
    if kept.needs_folder(path) and not kept.covers(path) and is_link(item) {
      fail Problem.not_folder.at(path)
    }
  }
}

pub fn Verdict.addition(self) -> Addition? {
  match self {
    :add(addition) | :replace(_, addition) => addition
    :same(_) | :stays | :delete(_) => none
  }
}

// Returns the edits that turn the tree into the release, unless it no longer fits the verdicts.
// Whether the files that they destroy are newer is for the review to say, as with any operation.
pub fn edits_for(
  verdicts: Verdicts,
  survey: Survey,
  kept_paths: [Text],
  excused: ExcusedTimes,
) -> Edits {
  // Nothing at or below a kept path is deleted, and no folder above one, whatever was saved.
  claim if succeeds {
    every path in result.deletions {
      every kept in kept_paths {
        path != kept
          and not is_below(path, kept)
          and not (is_below(kept, path) and survey.get(path)?.kind == :folder)
      }
    }
  }

  // Nothing is added where something stays.
  claim if succeeds {
    every path, _ in result.additions { not survey.has(path) or is_going(result.deletions, path) }
  }

  // All that stays is in the release and unchanged, or is kept, or leads to a kept path.
  claim if succeeds {
    every path, item in survey {
      is_going(result.deletions, path)
        or is_as_compared(item, verdicts.get(path), excused)
        or any kept in kept_paths {
          path == kept or is_below(path, kept) or (item.kind is :folder and is_below(kept, path))
        }
    }
  }

  // Each of the release's entries is added, or has something at its path that isn't deleted by
  // name.
  claim if succeeds {
    every path, verdict in verdicts {
      is_supplied(verdict, survey.has(path), result.additions.get(path))
    }
  }

  claim if succeeds {
    every path in result.deletions {
      verdicts.get(path) is some(:delete(_)) | some(:replace(_, _))
    }
  }

  deletions = deletions_for(verdicts, survey, Kept(kept_paths), excused)
  Edits { deletions, additions: additions_for(verdicts, survey) }
}

spec fn is_going(deletions: [Text], path: Str) -> Bool {
  any top in deletions { path == top or top == "" or is_below(path, top) }
}

proof fn goes_with_parent(deletions: [Text], path: Str) {
  claim if is_going(deletions, parent(path)) { is_going(deletions, path) }
}

spec fn is_supplied(verdict: Verdict, is_there: Bool, added: Addition?) -> Bool {
  match verdict {
    :same(_) | :stays => is_there
    :add(addition) => is_there or added == addition
    :replace(_, addition) => added == addition
    :delete(_) => true
  }
}

spec fn is_as_compared(item: Item, verdict: Verdict?, excused: ExcusedTimes) -> Bool {
  match verdict {
    some(:stays) => item.kind is :folder
    some(:same(none)) => item.origin is :added(_, _)
    some(:same(some(known))) => item.origin is :found(_, now) and known.is_unchanged(now, excused)
    else => false
  }
}

fn deletions_for(
  verdicts: Verdicts,
  survey: Survey,
  kept: Kept,
  excused: ExcusedTimes,
) -> List<Text> {
  claim if succeeds {
    every path, item in survey {
      is_going(result, path)
        or is_as_compared(item, verdicts.get(path), excused)
        or (kept.spares(path, item.kind is :folder)
          and verdicts.get(path) is not some(:replace(_, _)))
    }
  }

  var deletions = List<Text>(), going = Set<Text>()
  for path, item in survey {
    invariant every gone in going { is_going(deletions, gone) }

    if going.has(parent(path)) {
      proof goes_with_parent(deletions, path)
      _ = going.add(path)
    } else if kept.spares(path, item.is_folder()) {
      check_not_in_way(path, verdicts.get(path), kept)
    } else if must_go(path, item, verdicts.get(path), excused) {
      _ = going.add(path)
      deletions.push(path)
    }
  }

  deletions
}

// A new folder that only leads to a kept path serves in place of the one that was to be added.
fn check_not_in_way(path: Str, verdict: Verdict?, kept: Kept) {
  match verdict {
    none | some(:stays) | some(:delete(_)) => {}
    some(:add(addition)) => if kept.covers(path) or not addition.is_folder {
      fail Problem.taken.at(path)
    }
    some(:same(_)) | some(:replace(_, _)) => fail Problem.newer.at(path)
  }
}

// Judges any other item in a folder that stays, and fails if the verdict wasn't given for it.
fn must_go(path: Str, item: Item, verdict: Verdict?, excused: ExcusedTimes) -> Bool {
  match verdict {
    some(:same(stamp)) if is_unchanged(stamp, item, excused) => false
    some(:stays) if item.is_folder() => false
    some(:replace(was, _)) | some(:delete(was)) if was == occupant_of(item) => true
    some(:add(_)) => fail Problem.taken.at(path)
    else =>
      fail Problem.newer.at(if item.origin is :found(on_disk, _) { on_disk[..] } else { path })
  }
}

fn additions_for(verdicts: Verdicts, survey: Survey) -> Map<Text, Addition> {
  var additions = Map<Text, Addition>()
  for path, verdict in verdicts {
    invariant every done, given in verdicts {
      _rest.has(done) or is_supplied(given, survey.has(done), additions.get(done))
    }

    match verdict {
      :same(_) | :stays => if not survey.has(path) { fail Problem.newer.at(path) }
      :add(addition) => if not survey.has(path) { additions[path] = addition }
      :replace(_, addition) => {
        if not survey.has(path) { fail Problem.missing.at(path) }
        additions[path] = addition
      }
      :delete(_) => {}
    }
  }

  additions
}

fn is_unchanged(known: Stamp?, item: Item, excused: ExcusedTimes) -> Bool {
  now = stamp_of(item) else return known is none
  known is some(stamp) and stamp.is_unchanged(now, excused)
}

fn stamp_of(item: Item) -> Stamp? {
  if item.origin is :found(_, stamp) { stamp } else { none }
}

fn occupant_of(item: Item) -> Occupant {
  if item.origin is :added(_, _) { :staged } else if item.is_folder() { :folder } else { :file }
}
