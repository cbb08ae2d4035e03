// The queue of accepted batches, and what has become of each.
import json { Json }
import ./fingerprints { Fingerprints }
import ./forecast { BatchId }
import ./installs { Verdicts }
import ./operations { Operation }
import ./outlines { Outline, Waiting }
import ./stamps { Doomed }

// A waiting batch's operations, and what its check found when it was queued. The optional fields
// are only none if an earlier version queued it, which earlier_versions.stet makes up for.
pub data Work {
  operations: List<Operation>,
  doomed: Doomed,  // the files that it would have destroyed

  // The positions of the deletions that named a folder on the disk.
  folder_deletions: Set<Size>? = none,

  // How each install's release compared, by the install's position.
  verdicts: Map<Size, Verdicts> = Map(),
  fingerprints: Fingerprints = Map(),

  seen: List<BatchId>? = none,  // the batches whose work it saw, as in its `Footprint`
}

pub fn Work.seen_batches(self) -> [BatchId] {
  @seen else panic("every batch is given this when the queue is loaded")
}

pub fn Work.has_moves(self) -> Bool { @operations.any(operation => operation is :move(_, _)) }

fn Work.outline(self) -> Outline { Outline.of(@operations, @verdicts) }

pub fn Work.lacks_verdicts(self) -> Bool {
  for index, operation in @operations {
    if operation is :install(_) and not @verdicts.has(index) { return true }
  }

  false
}

pub type State = waiting(Work) | applied | canceled | blocked(reason: Text)

// `needs` has all of the earlier batches that this one relies on, as `Queue.needs_of` finds them.
pub data Batch { name: Text, needs: List<BatchId>, state: State }

pub type CancelError = not_waiting | relied_on(by: BatchId)

pub type Queue { pub readonly batches: List<Batch> = [] }
  // No batch is applied, or left waiting, once one that it relies on is canceled or blocked.
  claim every id, batch in @batches {
    every need in batch.needs { need < id and can_follow(@batches[need].state, batch.state) }
  }

pub Queue is Json

table can_follow(needed: State, later: State) -> Bool {
  _           | :canceled or :blocked(_) => true
  :applied    | _                        => true
  :waiting(_) | :waiting(_)              => true
  _           | _                        => false
}

pub fn Queue.new() -> Queue { Queue {} }

pub fn Batch.is_waiting(self) -> Bool { @state is :waiting(_) }

// The reason that's given for a batch that relies on this one.
pub fn Batch.blocks_dependent(self) -> Text { "it relies on {@name}, which is blocked" }

pub fn Queue.has_waiting(self) -> Bool { @batches.any(batch => batch.is_waiting()) }

// What the waiting installs leave alone: the inodes of the files that were the same as their
// releases', and their kept paths.
pub data LeftAlone { inodes: Set<Int> = Set(), kept: List<Text> = [] }

pub fn Queue.left_alone(self) -> LeftAlone {
  var left = LeftAlone {}
  for batch in @batches {
    :waiting(work) = batch.state else continue
    for operation in work.operations {
      if operation is :install(install) { left.kept.extend(install.kept) }
    }

    for _, verdicts in work.verdicts {
      for _, verdict in verdicts {
        if verdict is :same(some(stamp)) { _ = left.inodes.add(stamp.inode) }
      }
    }
  }

  left
}

// A name can be used again once its batch is settled, so this finds the latest.
pub fn Queue.find(self, name: Str) -> BatchId? {
  @batches.find_last_where(batch => batch.name == name)
}

pub fn Queue.find_waiting(self, name: Str) -> BatchId? {
  @batches.find_last_where(batch => batch.name == name and batch.is_waiting())
}

// Returns all that a new batch relies on: the batches whose work its check saw, and those that
// changed what's in a folder that it moves.
pub fn Queue.needs_of(self, work: Work) -> List<BatchId> {
  claim if work.seen is some(seen) {
    every id in seen { result.has(id) }
  }

  if not work.has_moves() { return work.seen_batches() }
  work.outline().needs(work.seen_batches(), @waiting_outlines())
}

pub fn Queue.waiting_outlines(self) -> List<Waiting> {
  var waiting = List<Waiting>()
  for id, batch in @batches {
    :waiting(work) = batch.state else continue
    waiting.push(Waiting { id, needs: Set.of(batch.needs), outline: work.outline() })
  }

  waiting
}

// Fills in what an earlier version didn't record of a waiting batch.
pub fn Queue.revise(edit self, id: BatchId, seen: [BatchId], needs: [BatchId]) {
  require id < @batches.size and @batches[id].is_waiting()
  require every need in needs { need < id and @batches[need].state is :waiting(_) | :applied }

  edit batch = @batches[id]
  batch.needs = needs
  if edit batch.state is :waiting(work) { work.seen = copy seen }
}

pub fn Queue.add(edit self, name: Str, needs: [BatchId], take work: Work) {
  require every need in needs { need < @batches.size and @batches[need].is_waiting() }
  claim identical(@batches, old @batches + [Batch { name, needs, state: :waiting(old work) }])

  @batches.push(Batch { name, needs, state: :waiting(work) })
}

// Canceling twice succeeds, so that a caller who never got the answer can ask again.
pub fn Queue.cancel(edit self, id: BatchId) {
  require id < @batches.size
  claim succeeds
    == ((old @batches)[id].state is :waiting(_) | :canceled
      and not any later in old @batches { later.is_waiting() and later.needs.has(id) })
  claim if succeeds {
    identical(@batches[id], Batch { ..(old @batches)[id], state: :canceled })
  } else {
    identical(self, old self)
  }

  claim every other, batch in old @batches { other == id or identical(@batches[other], batch) }

  if @batches[id].state is :applied | :blocked(_) { fail CancelError.not_waiting }
  if @batches.find_last_where(batch => batch.is_waiting() and batch.needs.has(id)) is some(later) {
    fail CancelError.relied_on(later)
  }

  @batches[id].state = :canceled
}

// Blocks the waiting batches that have a reason, and all those that rely on them.
pub fn Queue.block(edit self, reasons: Map<BatchId, Text>) {
  claim @batches.size == (old @batches).size
  claim every id, was in old @batches { is_blocked_rightly(@batches, id, was, reasons) }

  var batches = replace(edit @batches, [])
  for id in 0..batches.size {
    if not batches[id].is_waiting() { continue }
    lost = batches[id].needs.first_where(need => batches[need].state is :canceled | :blocked(_))
    if lost is some(need) {
      batches[id].state = :blocked(batches[need].blocks_dependent())
    } else if reasons.get(id) is some(reason) {
      batches[id].state = :blocked(reason)
    }
  }

  @batches = batches
}

// A batch that `was` waiting is blocked if it has a reason or relies on a blocked one, and says
// which. Any other is as it was.
spec fn is_blocked_rightly(
  batches: [Batch],
  id: Int,
  was: Batch,
  reasons: Map<BatchId, Text>,
) -> Bool {
  now = batches.get(id) else return false
  relies_on_blocked = any need in was.needs { batches.get(need)?.state is some(:blocked(_)) }
  if not was.is_waiting() or not (relies_on_blocked or reasons.has(id)) {
    return identical(now, was)
  }

  now.name == was.name
    and now.needs == was.needs
    and now.state is :blocked(reason)
    and (relies_on_blocked or reasons.get(id) == reason)
}

pub fn Queue.apply_waiting(edit self) {
  claim @batches.size == (old @batches).size
  claim every id, was in old @batches {
    identical(@batches[id], if was.is_waiting() { Batch { ..was, state: :applied } } else { was })
  }

  @batches = @batches.map(batch => {
    if batch.is_waiting() { Batch { ..batch, state: :applied } } else { batch }
  })
}
