// The folder as it will be after some batches. It's kept in memory, and a folder on the disk is
// only listed once an operation looks in it.
import file_details
import io
import ./operations { Operation }
import ./refusals { Problem, Refusal, problem_of }
import ./stamps { Stamp }
import ./tree_paths

pub type BatchId = Size
pub type ItemId = Size

pub const top: ItemId = 0

// A name in a folder. Moving a folder changes the paths of what's in it, but not their spots.
pub data Spot { folder: ItemId, name: Text }

// A link, a pipe or a device counts as a file.
pub type Kind = file | folder | mount

pub type Source = found(path: Text, stamp: Stamp) | added(batch: BatchId, operation: Size)

// A file or a folder, wherever the batches take it.
pub data Item {
  kind: Kind,
  source: Source,
  start: Spot? = none,        // where it is on the disk, or none if it's added
  spot: Spot? = none,         // where it will be, or none if it's deleted
  taken_by: BatchId? = none,  // the last batch that took it from its start
  moved_by: BatchId? = none,  // the last batch that changed its spot
}

// `changed_by` has the last batch that filled or freed each name.
data Listing { items: Map<Text, ItemId> = Map(), changed_by: Map<Text, BatchId> = Map() }

// The earlier batches that a batch relies on, and the files on the disk that it destroys.
pub data Footprint { needs: Set<BatchId> = Set(), destroyed: List<FoundFile> = [] }

pub data FoundFile { path: Text, stamp: Stamp }

// A batch that's being tried. `left` has each spot that an item has left, in order.
data Trial { footprint: Footprint = Footprint {}, left: List<(ItemId, Spot?)> = [] }

pub type Forecast {
  root: read io.Folder,
  device: Int,
  pub readonly items: List<Item>,
  listings: Map<ItemId, Listing> = Map(),
  trial: Trial = Trial {},
}

pub fn Forecast.new(root: io.Folder) -> Forecast {
  metadata = file_details.metadata_of(root)
  top_item = Item { kind: :folder, source: :found("", Stamp.of(metadata)) }
  Forecast { root, device: metadata.device, items: [top_item] }
}

// Applies all of a batch. If it doesn't fit, or `approve` refuses it, applies none of it.
pub fn Forecast.apply(
  edit self,
  batch: BatchId,
  operations: [Operation],
  approve: fn(Footprint) fails Refusal,
) -> Footprint {
  {
    for index, operation in operations { @perform(operation, :added(batch, index)) }
    approve(@trial.footprint)
  } catch e {
    @revert()
    fail e
  }

  @commit(batch)
}

fn Forecast.revert(edit self) {
  trial = replace(edit @trial, Trial {})
  for (id, spot) in reverse trial.left { @set_spot(id, spot) }
}

// Only a batch's net effect is credited to it, so nothing relies on a name that it used in passing.
fn Forecast.commit(edit self, batch: BatchId) -> Footprint {
  trial = replace(edit @trial, Trial {})
  var seen = Set<ItemId>()
  for (id, before) in trial.left {
    if not seen.add(id) or before == @items[id].spot { continue }
    edit item = @items[id]
    item.moved_by = batch
    if before == item.start { item.taken_by = batch }
    for changed in [before, item.spot] {
      if changed is some(spot) { @listings[spot.folder].changed_by[spot.name] = batch }
    }
  }

  trial.footprint
}

// `source` is for the item that the operation adds, if it adds one.
fn Forecast.perform(edit self, operation: Operation, source: Source) {
  match operation {
    :add(_, path) => @add(path, :file, source)
    :make_folder(path) => @add(path, :folder, source)
    :replace(_, path) => {
      id = @find(path)
      if @items[id].kind is :folder { fail Problem.is_folder.at(path) }
      @delete_tree(id)
      @add(path, :file, source)
    }
    :move(from, to) => {
      id = @find(from)
      if to.starts_with("{from}/") { fail Problem.into_itself.at(from) }
      spot = @free_spot(to)
      @relocate(id, spot)
    }
    :delete(path) => {
      id = @find(path)
      if not @children(id).is_empty() { fail Problem.not_empty.at(path) }
      @delete_tree(id)
    }
    :delete_tree(path) => {
      id = @find(path)
      @delete_tree(id)
    }
  }
}

fn Forecast.add(edit self, path: Str, kind: Kind, source: Source) {
  spot = @free_spot(path)
  @items.push(Item { kind, source })
  @relocate(@items.size - 1, spot)
}

fn Forecast.delete_tree(edit self, first: ItemId) {
  var pending: List<ItemId> = [first]
  while pending.pop() is some(id) {
    pending.append(@children(id))
    if @items[id].source is :found(path, stamp) {
      if @items[id].kind is :mount { fail Problem.mounted.at(path) }
      if not stamp.is_folder { @trial.footprint.destroyed.push(FoundFile { path, stamp }) }
    }

    @relocate(id, none)
  }
}

fn Forecast.relocate(edit self, id: ItemId, spot: Spot?) {
  @trial.left.push((id, @items[id].spot))
  @set_spot(id, spot)
}

fn Forecast.set_spot(edit self, id: ItemId, spot: Spot?) {
  if @items[id].spot is some(from) { _ = @listings[from.folder].items.swap_remove(from.name) }
  if spot is some(to) { @listings[to.folder].items[to.name] = id }
  @items[id].spot = spot
}

// Returns the item that will be at a path.
fn Forecast.find(edit self, path: Str) -> ItemId {
  var id = top, walked = ""
  for name in path.split('/') {
    if @items[id].kind is :file { fail Problem.not_folder.at(walked) }
    walked = tree_paths.join(walked, name)
    id = @child(id, name) else fail Problem.missing.at(walked)
    if @items[id].kind is :mount { fail Problem.mounted.at(walked) }
  }

  id
}

fn Forecast.free_spot(edit self, path: Str) -> Spot {
  parent = tree_paths.parent(path)
  name = tree_paths.last_name(path)
  folder = if parent.is_empty() { top } else { @find(parent) }
  if @items[folder].kind is :file { fail Problem.not_folder.at(parent) }
  if @child(folder, name) is not none { fail Problem.taken.at(path) }
  Spot { folder, name }
}

// Operations look in a folder only by `child` and `children`, which note whose work they've seen.
fn Forecast.child(edit self, folder: ItemId, name: Str) -> ItemId? {
  @load(folder)
  listing = @listings[folder]
  if listing.changed_by.get(name) is some(batch) { _ = @trial.footprint.needs.add(batch) }
  listing.items.get(name)
}

fn Forecast.children(edit self, id: ItemId) -> List<ItemId> {
  if @items[id].kind is not :folder { return [] }
  @load(id)
  listing = @listings[id]
  @trial.footprint.needs.extend(listing.changed_by.values())
  listing.items.values()
}

fn Forecast.load(edit self, folder: ItemId) {
  if @listings.has(folder) { return }
  var listing = Listing {}
  for (name, item) in @read_folder(folder) {
    listing.items[name] = @items.size
    @items.push(item)
  }

  @listings[folder] = listing
}

// Returns what a folder holds on the disk.
fn Forecast.read_folder(self, folder: ItemId) -> List<(Text, Item)> {
  :found(folder_path, _) = @items[folder].source else return []
  @root.list_names(folder_path).filter_map(name => {
    path = tree_paths.join(folder_path, name)
    if path == tree_paths.state_folder { return none }
    metadata = try file_details.metadata_in(@root, path)
    kind: Kind = match metadata.kind {
      :folder if metadata.device != @device => :mount
      :folder => :folder
      else => :file
    }

    spot = Spot { folder, name }
    some((copy name, Item { kind, source: :found(path, Stamp.of(metadata)), start: spot, spot }))
  }) catch e {
    problem = problem_of(e.reason) else fail e
    fail problem.at(folder_path)
  }
}
