// The queue of accepted batches, and what has become of each.
import json { Json }
import ./fingerprints { Fingerprints }
import ./forecast { BatchId }
import ./installs { Verdicts }
import ./operations { Operation }
import ./outlines { Outline, Waiting }
import ./stamps { Doomed }

// `doomed` has the files that the batch would have destroyed when it was queued.
pub data Work {
  operations: List<Operation>,
  doomed: Doomed,

  // The positions of the deletions that named a folder on the disk then. It's none for a batch that
  // was queued before these were recorded.
  folder_deletions: Set<Size>? = none,

  // How each install's release compared then, by the install's position.
  verdicts: Map<Size, Verdicts> = Map(),
  fingerprints: Fingerprints = Map(),

  // The batches whose work its check saw. Its other needs are for what's in the folders that it
  // moves. It's none for a batch that was queued before those were needs.
  seen: List<BatchId>? = none,
}

fn Work.has_moves(self) -> Bool { @operations.any(operation => operation is :move(_, _)) }

fn Work.lacks_needs(self) -> Bool { @seen is none and @has_moves() }

fn Work.outline(self) -> Outline { Outline.of(@operations, @verdicts) }

pub fn Work.lacks_verdicts(self) -> Bool {
  for index, operation in @operations {
    if operation is :install(_) and not @verdicts.has(index) { return true }
  }

  false
}

pub type State = waiting(Work) | applied | canceled | blocked(reason: Text)

// `needs` has the earlier batches that this one relies on.
pub data Batch { name: Text, needs: List<BatchId>, state: State }

pub type CancelError = not_waiting | relied_on(by: BatchId)

pub type Queue { pub readonly batches: List<Batch> = [] }
  // No batch is applied, or left waiting, once one that it relies on is canceled or blocked.
  claim every id, batch in @batches {
    every need in batch.needs { need < id and can_follow(@batches[need].state, batch.state) }
  }

pub Queue is Json

table can_follow(needed: State, later: State) -> Bool {
  _           | :canceled or :blocked(_) => true
  :applied    | _                        => true
  :waiting(_) | :waiting(_)              => true
  _           | _                        => false
}

pub fn Queue.new() -> Queue { Queue {} }

pub fn Batch.is_waiting(self) -> Bool { @state is :waiting(_) }

// The reason that's given for a batch that relies on this one.
pub fn Batch.blocks_dependent(self) -> Text { "it relies on {@name}, which is blocked" }

pub fn Queue.has_waiting(self) -> Bool { @batches.any(batch => batch.is_waiting()) }

// What the waiting installs leave alone: the inodes of the files that were the same as their
// releases', and their kept paths.
pub data LeftAlone { inodes: Set<Int> = Set(), kept: List<Text> = [] }

pub fn Queue.left_alone(self) -> LeftAlone {
  var left = LeftAlone {}
  for batch in @batches {
    :waiting(work) = batch.state else continue
    for operation in work.operations {
      if operation is :install(install) { left.kept.extend(install.kept) }
    }

    for _, verdicts in work.verdicts {
      for _, verdict in verdicts {
        if verdict is :same(some(stamp)) { _ = left.inodes.add(stamp.inode) }
      }
    }
  }

  left
}

// A name can be used again once its batch is settled, so this finds the latest.
pub fn Queue.find(self, name: Str) -> BatchId? {
  @batches.find_last_where(batch => batch.name == name)
}

pub fn Queue.find_waiting(self, name: Str) -> BatchId? {
  @batches.find_last_where(batch => batch.name == name and batch.is_waiting())
}

// Returns all that a new batch relies on, given those whose work its check has seen.
pub fn Queue.needs_of(self, work: Work, seen: [BatchId]) -> List<BatchId> {
  claim every id in seen { result.has(id) }

  if not work.has_moves() { return seen }
  var earlier = List<Waiting>()
  for id, batch in @batches {
    :waiting(other) = batch.state else continue
    earlier.push(Waiting { id, needs: Set.of(batch.needs), outline: other.outline() })
  }

  work.outline().needs(seen, earlier)
}

// Gives each batch that an earlier version queued the needs that it would get today.
pub fn Queue.complete_needs(edit self) {
  if not @batches.any(batch => batch.state is :waiting(work) and work.lacks_needs()) { return }
  var earlier = List<Waiting>()
  for id in 0..@batches.size {
    batch = @batches[id]
    :waiting(work) = batch.state else continue
    outline = work.outline()
    if work.lacks_needs() {
      // allow(slow-guard): it looks once at each batch that this one needs.
      @revise(id, outline.needs(batch.needs, earlier), Work { ..work, seen: batch.needs })
    }

    earlier.push(Waiting { id, needs: Set.of(@batches[id].needs), outline })
  }
}

fn Queue.revise(edit self, id: BatchId, needs: [BatchId], take work: Work) {
  require id < @batches.size and @batches[id].is_waiting()
  require every need in needs { need < id and @batches[need].state is :waiting(_) | :applied }

  @batches[id] = Batch { name: @batches[id].name, needs, state: :waiting(work) }
}

pub fn Queue.add(edit self, name: Str, needs: [BatchId], take work: Work) {
  require every need in needs { need < @batches.size and @batches[need].is_waiting() }
  claim identical(@batches, old @batches + [Batch { name, needs, state: :waiting(old work) }])

  @batches.push(Batch { name, needs, state: :waiting(work) })
}

// Canceling twice succeeds, so that a caller who never got the answer can ask again.
pub fn Queue.cancel(edit self, id: BatchId) {
  require id < @batches.size
  claim succeeds
    == ((old @batches)[id].state is :waiting(_) | :canceled
      and not any later in old @batches { later.is_waiting() and later.needs.has(id) })
  claim if succeeds {
    identical(@batches[id], Batch { ..(old @batches)[id], state: :canceled })
  } else {
    identical(self, old self)
  }

  claim every other, batch in old @batches { other == id or identical(@batches[other], batch) }

  if @batches[id].state is :applied | :blocked(_) { fail CancelError.not_waiting }
  if @batches.find_last_where(batch => batch.is_waiting() and batch.needs.has(id)) is some(later) {
    fail CancelError.relied_on(later)
  }

  @batches[id].state = :canceled
}

// Blocks the waiting batches that have a reason, and all those that rely on them.
pub fn Queue.block(edit self, reasons: Map<BatchId, Text>) {
  claim @batches.size == (old @batches).size
  claim every id, was in old @batches { is_blocked_rightly(@batches, id, was, reasons) }

  var batches = replace(edit @batches, [])
  for id in 0..batches.size {
    if not batches[id].is_waiting() { continue }
    lost = batches[id].needs.first_where(need => batches[need].state is :canceled | :blocked(_))
    if lost is some(need) {
      batches[id].state = :blocked(batches[need].blocks_dependent())
    } else if reasons.get(id) is some(reason) {
      batches[id].state = :blocked(reason)
    }
  }

  @batches = batches
}

// A batch that `was` waiting is blocked if it has a reason or relies on a blocked one, and says
// which. Any other is as it was.
spec fn is_blocked_rightly(
  batches: [Batch],
  id: Int,
  was: Batch,
  reasons: Map<BatchId, Text>,
) -> Bool {
  now = batches.get(id) else return false
  relies_on_blocked = any need in was.needs { batches.get(need)?.state is some(:blocked(_)) }
  if not was.is_waiting() or not (relies_on_blocked or reasons.has(id)) {
    return identical(now, was)
  }

  now.name == was.name
    and now.needs == was.needs
    and now.state is :blocked(reason)
    and (relies_on_blocked or reasons.get(id) == reason)
}

pub fn Queue.apply_waiting(edit self) {
  claim @batches.size == (old @batches).size
  claim every id, was in old @batches {
    identical(@batches[id], if was.is_waiting() { Batch { ..was, state: :applied } } else { was })
  }

  @batches = @batches.map(batch => {
    if batch.is_waiting() { Batch { ..batch, state: :applied } } else { batch }
  })
}
