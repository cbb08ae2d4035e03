// The folder as it will be after some batches. It's kept in memory, and a folder on the disk is
// only listed once an operation looks in it.
import file_details
import io
import ./mounts { Mounts }
import ./operations { Install, Operation }
import ./refusals { Problem, Refusal, problem_of }
import ./stamps { Stamp }
import ./tree_paths

pub type BatchId = Size
pub type ItemId = Size

pub const top: ItemId = 0

// A name in a folder. Moving a folder changes the paths of what's in it, but not their spots.
pub data Spot { folder: ItemId, name: Text }

// A link, a pipe or a device counts as a file.
pub type Kind = file | folder | mount

// Where an item comes from: the disk, or the staged copy that has this number in a batch.
pub type Origin = found(path: Text, stamp: Stamp) | added(batch: BatchId, number: Size)

// A file or a folder, wherever the batches take it.
pub data Item {
  kind: Kind,
  origin: Origin,
  start: Spot? = none,        // where it is on the disk, or none if it's added
  spot: Spot? = none,         // where it will be, or none if it's deleted
  taken_by: BatchId? = none,  // the last batch that took it from its start
  moved_by: BatchId? = none,  // the last batch that changed its spot
}

pub fn Item.is_folder(self) -> Bool { @kind is :folder }

// What an install finds at and below its path, but not below a kept one. A folder comes before
// what's in it.
pub type Survey = Map<Text, Item>

// An install deletes these trees, and then adds these staged copies, in order.
pub data Edits { deletions: List<Text>, additions: Map<Text, Addition> }
pub data Addition { number: Size, is_folder: Bool }

// `changed_by` has the last batch that filled or freed each name.
data Listing { items: Map<Text, ItemId> = Map(), changed_by: Map<Text, BatchId> = Map() }

// The earlier batches whose work a batch sees, and the files on the disk that it destroys.
pub data Footprint {
  seen: Set<BatchId> = Set(),
  destroyed: List<FoundFile> = [],

  // What it deletes or replaces on the disk by name, and not just with a folder above.
  named_files: List<Text> = [],
  named_folders: Map<Size, FoundFile> = Map(),  // by the operation's position in the batch
}

pub data FoundFile { path: Text, stamp: Stamp }

// A batch that's being tried. `left` has each spot that an item has left, in order.
data Trial { footprint: Footprint = Footprint {}, left: List<(ItemId, Spot?)> = [] }

pub type Forecast {
  root: read io.Folder,
  mounts: Mounts,
  pub readonly items: List<Item>,
  listings: Map<ItemId, Listing> = Map(),
  trial: Trial = Trial {},
}
  claim every (id, _) in @trial.left { id < @items.size }

  // A trial's footprint has every file on the disk that it has deleted.
  claim every id, item in @items {
    if spot_before(@trial.left, @items, id) is not none and item.deleted_file() is some(file) {
      @trial.footprint.destroyed.has(file)
    }
  }

  // Until a trial is committed, every item's earlier spot can be told, and none is lost track of.
  claim every method except [apply, commit, revert, set_spot] { continues_trial(old self, self) }

pub spec fn Item.deleted_file(self) -> FoundFile? {
  :found(path, stamp) = @origin else return none
  is_deleted = @start is not none and @spot is none
  if is_deleted and not stamp.is_folder { FoundFile { path, stamp } } else { none }
}

pub spec fn Forecast.is_between_batches(self) -> Bool { @trial.left.is_empty() }

// Where an item was before the current trial.
spec fn spot_before(left: [(ItemId, Spot?)], items: [Item], id: ItemId) -> Spot? {
  if left.first_where(entry => entry.0 == id) is some(entry) {
    entry.1
  } else {
    items.get(id)?.spot
  }
}

spec fn continues_trial(was: Forecast, now: Forecast) -> Bool {
  was.items.size <= now.items.size
    and now.trial.footprint.seen.has_all(was.trial.footprint.seen)
    and every id, item in now.items {
      if id < was.items.size {
        item == Item { ..was.items[id], spot: item.spot }
          and spot_before(now.trial.left, now.items, id)
            == spot_before(was.trial.left, was.items, id)
      } else {
        spot_before(now.trial.left, now.items, id) == item.start
      }
    }
}

pub fn Forecast.new(root: io.Folder) -> Forecast {
  metadata = file_details.metadata_of(root)
  top_item = Item { kind: :folder, origin: :found("", Stamp.of(metadata)) }
  Forecast { root, mounts: Mounts.below(root), items: [top_item] }
}

// Applies all of a batch. If it doesn't fit, or `approve` refuses it, applies none of it.
// `edits_for` says what the install at a position in the batch does to the tree that it finds.
pub fn Forecast.apply(
  edit self,
  batch: BatchId,
  operations: [Operation],
  edits_for: fn(Size, Install, Survey) -> Edits fails Refusal | io.Error,
  approve: fn(Footprint) fails Refusal,
) -> Footprint {
  proved require @is_between_batches()
  claim @is_between_batches() and @items.size >= (old @items).size

  // A batch that's refused leaves no trace, though more of the disk may have been listed.
  claim if fails {
    every id, item in @items {
      if id < (old @items).size { item == (old @items)[id] } else { item.spot == item.start }
    }
  }

  // No file is deleted without being listed.
  claim if succeeds {
    every id, item in @items {
      if item.deleted_file() is some(file) {
        result.destroyed.has(file)
          or (id < (old @items).size and (old @items)[id].deleted_file() == file)
      }
    }
  }

  {
    for index, operation in operations { @perform(batch, index, operation, edits_for) }
    approve(@trial.footprint)
  } catch e {
    @revert()
    fail e
  }

  @commit(batch)
}

fn Forecast.revert(edit self) {
  claim @is_between_batches() and @items.size == (old @items).size
  claim every id, was in old @items {
    @items[id] == Item { ..was, spot: spot_before(old @trial.left, old @items, id) }
  }

  trial = replace(edit @trial, Trial {})
  for at, (id, spot) in reverse trial.left {
    invariant every other, was in old @items {
      @items[other] == Item { ..was, spot: spot_before(trial.left[at..], old @items, other) }
    }

    @set_spot(id, spot)
  }
}

// Only a batch's net effect is credited to it, so nothing relies on a name that it used in passing.
fn Forecast.commit(edit self, batch: BatchId) -> Footprint {
  claim identical(result, old @trial.footprint)
  claim @is_between_batches() and @items.size == (old @items).size
  claim every id, was in old @items {
    @items[id] == Item { ..was, taken_by: @items[id].taken_by, moved_by: @items[id].moved_by }
  }

  // Each name that the batch filled or freed is credited to it.
  claim every id, item in @items {
    before = spot_before(old @trial.left, old @items, id)
    before == item.spot or (@is_credited(before, batch) and @is_credited(item.spot, batch))
  }

  trial = replace(edit @trial, Trial {})
  var seen = Set<ItemId>()
  for at, (id, before) in trial.left {
    invariant every other: ItemId {
      seen.has(other) == trial.left[..at].any(entry => entry.0 == other)
    }

    invariant every other, item in @items {
      was = spot_before(trial.left[..at], old @items, other)
      was == item.spot or (@is_credited(was, batch) and @is_credited(item.spot, batch))
    }

    if not seen.add(id) or before == @items[id].spot { continue }
    edit item = @items[id]
    item.moved_by = batch
    if before == item.start { item.taken_by = batch }
    for changed in [before, item.spot] {
      if changed is some(spot) { @listings[spot.folder].changed_by[spot.name] = batch }
    }
  }

  trial.footprint
}

fn Forecast.perform(
  edit self,
  batch: BatchId,
  index: Size,
  operation: Operation,
  edits_for: fn(Size, Install, Survey) -> Edits fails Refusal | io.Error,
) {
  origin = Origin.added(batch, index)
  match operation {
    :add(_, path) => @add(path, :file, origin)
    :make_folder(path) => @add(path, :folder, origin)
    :replace(_, path) => {
      id = @find(path)
      if @items[id].kind is :folder { fail Problem.is_folder.at(path) }
      @delete_tree(id, index)
      @add(path, :file, origin)
    }
    :move(from, to) => {
      id = @find(from)
      if to.starts_with("{from}/") { fail Problem.into_itself.at(from) }
      spot = @free_spot(to)
      @relocate(id, spot)
    }
    :delete(path) => {
      id = @find(path)
      if not @children(id).is_empty() { fail Problem.not_empty.at(path) }
      @delete_tree(id, index)
    }
    :delete_tree(path) => {
      id = @find(path)
      @delete_tree(id, index)
    }
    :install(install) => {
      survey = @survey(install)
      @make_edits(batch, index, edits_for(index, install, survey))
    }
  }
}

fn Forecast.survey(edit self, install: Install) -> Survey {
  // An install only goes ahead if each queue that it finds is kept.
  claim if succeeds {
    every path, item in result {
      if item.kind is :folder and tree_paths.last_name(path) == ".finish-updates" {
        install.kept.has(path)
      }
    }
  }

  var survey: Survey = Map(), first = top
  if not install.path.is_empty() {
    spot = @spot_at(install.path)
    first = @child(spot.folder, spot.name) else return survey
    if @items[first].kind is :file { fail Problem.not_folder.at(install.path) }
  }

  kept = Set.of(install.kept)
  var pending: List<(Text, ItemId)> = [(install.path, first)]
  while pending.pop() is some((path, id)) {
    invariant every done, item in survey {
      if item.is_folder() and tree_paths.names_queue(done) { kept.has(done) }
    }

    survey[path] = @items[id]
    if kept.has(path) { continue }
    if @items[id].kind is :mount { fail Problem.mounted.at(path) }
    if @items[id].is_folder() { check_outside_queues(path) }
    for child in @children(id) {
      spot = @items[child].spot else panic("an item in a folder has a spot")
      pending.push((tree_paths.join(path, spot.name), child))
    }
  }

  survey
}

// The forecast never lists FOLDER's own state folder, so any that's met is an inner FOLDER's.
fn check_outside_queues(folder: Str) {
  claim if succeeds { not tree_paths.names_queue(folder) }

  var above = folder
  while not above.is_empty() {
    if tree_paths.names_queue(above) { fail Problem.another_queue.at(above) }
    above = tree_paths.parent(above)
  }
}

fn Forecast.make_edits(edit self, batch: BatchId, index: Size, edits: Edits) {
  for path in edits.deletions {
    id = @find(path)
    @delete_tree(id, index)
  }

  for path, addition in edits.additions {
    @add(path, if addition.is_folder { :folder } else { :file }, :added(batch, addition.number))
  }
}

fn Forecast.add(edit self, path: Str, kind: Kind, origin: Origin) {
  proved require kind is not :mount

  spot = @free_spot(path)
  @items.push(Item { kind, origin })
  @relocate(@items.size - 1, spot)
}

fn Forecast.delete_tree(edit self, first: ItemId, operation: Size) {
  if @items[first].origin is :found(path, stamp) {
    edit footprint = @trial.footprint
    if stamp.is_folder {
      footprint.named_folders[operation] = FoundFile { path, stamp }
    } else {
      footprint.named_files.push(path)
    }
  }

  var pending: List<ItemId> = [first]
  while pending.pop() is some(id) {
    pending.append(@children(id))
    if @items[id].origin is :found(path, stamp) {
      if @items[id].kind is :mount { fail Problem.mounted.at(path) }
      if not stamp.is_folder { @trial.footprint.destroyed.push(FoundFile { path, stamp }) }
    }

    @relocate(id, none)
  }
}

fn Forecast.relocate(edit self, id: ItemId, spot: Spot?) {
  proved require @may_put(id, spot)

  // No operation moves or deletes a mount.
  proved require not @is_mount(id)

  @trial.left.push((id, @items[id].spot))
  @set_spot(id, spot)
}

spec fn Forecast.is_mount(self, id: ItemId) -> Bool {
  id != top and @items.get(id) is some(item) and item.kind is :mount and item.origin is :found(_, _)
}

// A file on the disk is only deleted once the footprint has it.
spec fn Forecast.may_put(self, id: ItemId, spot: Spot?) -> Bool {
  item = @items.get(id) else return true
  file = Item { ..item, spot }.deleted_file() else return true
  @trial.footprint.destroyed.has(file)
}

fn Forecast.set_spot(edit self, id: ItemId, spot: Spot?) {
  proved require @is_between_batches() or @may_put(id, spot)

  if @items[id].spot is some(from) { _ = @listings[from.folder].items.swap_remove(from.name) }
  if spot is some(to) { @listings[to.folder].items[to.name] = id }
  @items[id].spot = spot
}

// Returns the item that will be at a path.
fn Forecast.find(edit self, path: Str) -> ItemId {
  claim if succeeds {
    (result == top or result < @items.size) and not @is_mount(result)
  }

  var id = top, walked = ""
  for name in path.split('/') {
    if @items[id].kind is :file { fail Problem.not_folder.at(walked) }
    walked = tree_paths.join(walked, name)
    id = @child(id, name) else fail Problem.missing.at(walked)
    if @items[id].kind is :mount { fail Problem.mounted.at(walked) }
  }

  id
}

fn Forecast.free_spot(edit self, path: Str) -> Spot {
  spot = @spot_at(path)
  if @child(spot.folder, spot.name) is not none { fail Problem.taken.at(path) }
  spot
}

fn Forecast.spot_at(edit self, path: Str) -> Spot {
  parent = tree_paths.parent(path)
  name = tree_paths.last_name(path)
  folder = if parent.is_empty() { top } else { @find(parent) }
  if @items[folder].kind is :file { fail Problem.not_folder.at(parent) }
  Spot { folder, name }
}

// Operations look in a folder only by `child` and `children`, which note whose work they've seen.
fn Forecast.child(edit self, folder: ItemId, name: Str) -> ItemId? {
  claim if succeeds and @last_to_change(Spot { folder, name }) is some(batch) {
    @trial.footprint.seen.has(batch)
  }

  @load(folder)
  listing = @listings[folder]
  if listing.changed_by.get(name) is some(batch) { _ = @trial.footprint.seen.add(batch) }
  listing.items.get(name)
}

fn Forecast.children(edit self, id: ItemId) -> List<ItemId> {
  claim if succeeds and @items[id].kind is :folder {
    every name: Text {
      if @last_to_change(Spot { folder: id, name }) is some(batch) {
        @trial.footprint.seen.has(batch)
      }
    }
  }

  if @items[id].kind is not :folder { return [] }
  @load(id)
  listing = @listings[id]
  @trial.footprint.seen.extend(listing.changed_by.values())
  listing.items.values()
}

spec fn Forecast.last_to_change(self, spot: Spot) -> BatchId? {
  listing = @listings.get(spot.folder) else return none
  listing.changed_by.get(spot.name)
}

spec fn Forecast.is_credited(self, spot: Spot?, batch: BatchId) -> Bool {
  if spot is some(named) { @last_to_change(named) == batch } else { true }
}

fn Forecast.load(edit self, folder: ItemId) {
  if @listings.has(folder) { return }
  var listing = Listing {}
  for (name, item) in @read_folder(folder) {
    invariant continues_trial(old self, self)

    listing.items[name] = @items.size
    @items.push(item)
  }

  @listings[folder] = listing
}

// Returns what a folder holds on the disk.
fn Forecast.read_folder(self, folder: ItemId) -> List<(Text, Item)> {
  claim if succeeds {
    every (_, item) in result { item.spot == item.start }
  }

  :found(folder_path, _) = @items[folder].origin else return []
  @root.list_names(folder_path).filter_map(name => {
    path = tree_paths.join(folder_path, name)
    if path == tree_paths.state_folder { return none }
    metadata = try file_details.metadata_in(@root, path)
    kind: Kind = match metadata.kind {
      _ if @mounts.has(path, metadata.kind, metadata.device) => :mount
      :folder => :folder
      else => :file
    }

    spot = Spot { folder, name }
    some((copy name, Item { kind, origin: :found(path, Stamp.of(metadata)), start: spot, spot }))
  }) catch e {
    problem = problem_of(e.reason) else fail e
    fail problem.at(folder_path)
  }
}
