// Carries out a plan by renames. Everything that's moved or deleted is first *lifted* into a slot
// in the state folder, and then everything that's moved or added is *placed* from its slot. So
// swaps, cycles and paths that change between file and folder need no special order.
//
// Whether a slot is full says whether its step is done, so each function here can be interrupted
// and called again. A deleted file is only removed from its slot, and never from its old path.
part steps/planning, steps/carrying_out, steps/checks, steps/undoing, steps/renames, steps/recovery

import file_changes
import io
import json { Json }
import system { FileTime }
import ./batches { LeftAlone }
import ./forecast { BatchId, Item }
import ./kept_paths { Kept }
import ./mounts { Mounts }
import ./plan { Change, Place, shorten }
import ./refusals { Problem, problem_of }
import ./stamps { Doomed, OwnTimes, Stamp, is_as_accepted, may_destroy, stamp_at }
import ./store { second_name_path, set_aside_path, slot_path, staged_path, unused_path }
import ./tree_paths { depth, names_queue, parent, state_folder }

pub type Fate = deleted | moved | added

// A rename between a path and a slot.
pub data Step { fate: Fate, place: Place, slot: Text, stamp: Stamp }

// An added file is destroyed if its batch is undone.
fn Step.may_be_destroyed(self) -> Bool { @fate is not :moved and not @stamp.is_folder }

// In both lists, the shallowest paths come first.
pub data Steps {
  lifts: List<Step> = [],
  placements: List<Step> = [],
  doomed: Doomed = Map(),

  // The files whose change times are noted at every rename, as they're checked again later. These
  // are the doomed ones that have several names, since renaming one name sets the time of them all,
  // and the moved ones that an install leaves alone, which are checked if the run is undone.
  watched: Set<Int> = Set(),

  // The files that a batch deletes by name, but that have no step, as their folder is deleted too.
  named_files: Set<Text> = Set(),

  kept: List<Text> = [],  // the paths that installs leave to the user

  // The other queues that the review saw and let go. No install deletes one of these.
  deleted_queues: Set<Text> = Set(),
}

pub Steps is Json {
  is_saved = true
  watched as "linked"
}

// Something in the folder that keeps a step from being taken.
pub data Obstacle { batch: BatchId, problem: Problem, path: Text }

fn Step.obstacle(self, problem: Problem) -> Obstacle {
  Obstacle { batch: @place.batch, problem, path: @place.path }
}
