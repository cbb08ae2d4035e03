// Reduces any number of operations to their net effect: at most one change for each item.
import ./forecast { BatchId, Item, ItemId, Spot, top }
import ./stamps { Stamp }
import ./tree_paths { quoted }

// A path, and the batch that's blocked if it can't be changed.
pub data Place { path: Text, batch: BatchId }

// A file, a link or an empty folder that was prepared for a batch.
pub data Staged { batch: BatchId, number: Size, is_folder: Bool }

// Changes happen together: each `from` is a path in the old tree, and each `to` is one in the new.
pub type Change =
  | delete(stamp: Stamp, from: Place)
  | move(stamp: Stamp, from: Place, to: Place)
  | add(staged: Staged, to: Place)

pub fn Change.describe(self) -> Text {
  match self {
    :delete(_, from) => "delete {quoted(from.path)}"
    :move(_, from, to) => "move {quoted(from.path)} {quoted(to.path)}"
    :add(staged, to) => "{if staged.is_folder { "mkdir" } else { "add" }} {quoted(to.path)}"
  }
}

pub fn shorten(items: [Item]) -> List<Change> {
  claim any items_to_change(_) returned picked {
    result.size == picked.size and every at, id in picked { carries_out(result[at], items, id) }
  }

  items_to_change(items).map(id => change_for(items, id))
}

fn items_to_change(items: [Item]) -> List<ItemId> {
  require every id in 0..items.size { is_in_tree(items, id) }

  // Every item ends where the operations, run in order, left it.
  claim every id in 0..items.size { spot_after(items, result, id) == items[id].spot }

  // Work that cancels out is left out, and nothing is handled twice.
  claim every id in result { id < items.size and items[id].spot != items[id].start }
  claim every at in 1..result.size { result[at - 1] < result[at] }

  var changed = List<ItemId>()
  for id in 0..items.size {
    if needs_change(items, id) { changed.push(id) }
  }

  changed
}

// A deleted item needs no change of its own if the folder that it started in is deleted too.
fn needs_change(items: [Item], id: ItemId) -> Bool {
  item = items[id]
  if item.spot is none and item.start is some(start) {
    return start.folder == top or items[start.folder].spot is not none
  }

  item.spot != item.start
}

// A folder is found before what's in it, and no item is left in a folder that's deleted.
fn is_in_tree(items: [Item], id: ItemId) -> Bool {
  if items[id].start is some(start) and start.folder >= id { return false }
  spot = items[id].spot else return true
  spot.folder == top or (spot.folder < items.size and items[spot.folder].spot is not none)
}

// Where an item ends if only the `changed` ones are handled. Any other stays in its folder, and
// is gone if that is.
spec fn spot_after(items: [Item], changed: [ItemId], id: ItemId) -> Spot? {
  decreases id

  item = items.get(id) else return none
  if changed.has(id) { return item.spot }
  start = item.start else return none
  is_gone = top < start.folder < id and spot_after(items, changed, start.folder) is none
  if is_gone { none } else { item.start }
}

// The change takes the item from where it was found, or from its staged copy, to where it ends.
spec fn carries_out(change: Change, items: [Item], id: ItemId) -> Bool {
  item = items.get(id) else return false
  match change {
    :delete(stamp, from) => item.origin == :found(from.path, stamp) and item.spot is none
    :move(stamp, from, to) => item.origin == :found(from.path, stamp)
      and item.spot is not none
      and ends_at(items, id, to.path)
    :add(staged, to) =>
      item.origin == :added(staged.batch, staged.number) and ends_at(items, id, to.path)
  }
}

// The path is the item's name, after those of the folders that it will be in.
spec fn ends_at(items: [Item], id: ItemId, path: Str) -> Bool {
  any names: List<Text> {
    path == names.reversed().join("/")
      and climb(items, id, names) is some(end)
      and items.get(end)?.spot is none
  }
}

// Returns the folder that's reached from an item if it and those above it have these names.
spec fn climb(items: [Item], id: ItemId, names: [Text]) -> ItemId? {
  name = names.last() else return id
  below = climb(items, id, names[..names.size - 1]) else return none
  spot = items.get(below)?.spot else return none
  if spot.name == name { spot.folder } else { none }
}

fn change_for(items: [Item], id: ItemId) -> Change {
  claim carries_out(result, items, id)

  item = items[id]
  match item.origin {
    :added(batch, number) => {
      :add(Staged { batch, number, is_folder: item.kind is :folder }, destination(items, id))
    }
    :found(path, stamp) => {
      from = Place { path, batch: item.taken_by else panic("only a batch takes an item away") }
      if item.spot is none {
        :delete(stamp, from)
      } else {
        :move(stamp, from, destination(items, id))
      }
    }
  }
}

fn destination(items: [Item], id: ItemId) -> Place {
  claim ends_at(items, id, result.path)

  var names = List<Text>(), current = id
  while items[current].spot is some(spot) {
    invariant climb(items, id, names) == current

    names.push(spot.name)
    current = spot.folder
  }

  batch = items[id].moved_by else panic("only a batch moves an item")
  Place { path: names.reversed().join("/"), batch }
}
