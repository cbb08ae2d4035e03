// Finds the batches that a batch relies on for what's in the folders that it moves. This goes by
// their operations alone. So no folder is listed, and a batch counts even if it has stopped
// fitting, which leaves it out of the forecast.
import ./forecast { BatchId, ItemId, Spot, top }
import ./installs { Verdicts }
import ./operations { Operation }
import ./tree_paths { join, last_name, parent }

// A batch's net effect on names.
pub type Outline {
  changed: Set<Text>,       // the names that it fills or frees, by their paths after it
  changed_in: Set<Text>,    // the folders above those
  moved: Map<Text, Text?>,  // where it leaves each item that it moves, by the path before it
}

pub data Waiting { id: BatchId, needs: Set<BatchId>, outline: Outline }

// Returns all that a batch relies on: those whose work was `seen` when it was checked, and those
// that changed what's in a folder that it moves.
pub fn Outline.needs(self, seen: [BatchId], earlier: [Waiting]) -> List<BatchId> {
  var needs = Set.of(seen), seen_at = List<Size>()
  for at, batch in earlier {
    if needs.has(batch.id) { seen_at.push(at) }
  }

  for folder, _ in @moved {
    // A batch that brought the folder to its path relies on those that had changed it by then.
    arrival = seen_at.last_where(at => earlier[at].outline.changes_way_to(folder))
    needs.extend(changers_of(folder, earlier[(arrival else 0)..], has_arrived: arrival is not none))
  }

  needs.keys()
}

// If `has_arrived`, the first batch brought the folder to its path. Any other that takes it from
// there didn't fit, and the folder is only elsewhere for the batches that rely on that one.
fn changers_of(folder: Str, batches: [Waiting], has_arrived: Bool) -> List<BatchId> {
  var changers = List<BatchId>(), departures = List<(BatchId, Text)>()
  for at, batch in batches {
    if (at > 0 or not has_arrived)
        and batch.outline.destination(batch.path_of(folder, departures)) is some(path) {
      departures.push((batch.id, path))
    }

    changed_in = batch.outline.changed_in
    if changed_in.has(folder) or changed_in.has(batch.path_of(folder, departures)) {
      changers.push(batch.id)
    }
  }

  changers
}

fn Waiting.path_of(self, folder: Str, departures: [(BatchId, Text)]) -> Str {
  for (mover, path) in reverse departures {
    if mover == @id or @needs.has(mover) { return path }
  }

  folder
}

fn Outline.changes_way_to(self, path: Str) -> Bool {
  var above = path
  while not above.is_empty() {
    if @changed.has(above) { return true }
    above = parent(above)
  }

  false
}

// Where the batch leaves what's at a path, if it moves that or a folder above it.
fn Outline.destination(self, path: Str) -> Text? {
  var above = path
  while not above.is_empty() {
    if @moved.get(above) is some(to) { return (try to) + path[above.size..] }
    above = parent(above)
  }

  none
}

pub fn Outline.of(operations: [Operation], verdicts: Map<Size, Verdicts>) -> Outline {
  var sketch = Sketch {}
  for index, operation in operations {
    match operation {
      :add(_, path) | :make_folder(path) => sketch.add(path)
      :replace(_, path) => sketch.replace(path)
      :move(from, to) => sketch.move(from, to)
      :delete(path) | :delete_tree(path) => sketch.delete(path)
      :install(_) => for path, verdict in verdicts[index] {
        match verdict {
          :add(_) => sketch.add(path)
          :replace(_, _) => sketch.replace(path)
          :delete(_) => sketch.delete(path)
          :same(_) | :stays => {}
        }
      }
    }
  }

  sketch.outline()
}

// The items that one batch names. It fitted when it was queued, so whatever it names without having
// added it was there already.
data Sketch { items: List<Named> = [Named {}], occupants: Map<Spot, ItemId> = Map() }
data Named { start: Spot? = none, spot: Spot? = none, is_moved: Bool = false }

fn Sketch.add(edit self, path: Str) {
  spot = @spot_at(path)
  @items.push(Named {})
  @put(@items.size - 1, spot)
}

fn Sketch.replace(edit self, path: Str) {
  @delete(path)
  @add(path)
}

fn Sketch.move(edit self, from: Str, to: Str) {
  id = @find(from)
  spot = @spot_at(to)
  @items[id].is_moved = true
  @put(id, spot)
}

fn Sketch.delete(edit self, path: Str) {
  id = @find(path)
  @put(id, none)
}

fn Sketch.put(edit self, id: ItemId, spot: Spot?) {
  if @items[id].spot is some(from) { _ = @occupants.swap_remove(from) }
  if spot is some(to) { @occupants[to] = id }
  @items[id].spot = spot
}

fn Sketch.spot_at(edit self, path: Str) -> Spot {
  Spot { folder: @find(parent(path)), name: last_name(path) }
}

fn Sketch.find(edit self, path: Str) -> ItemId {
  if path.is_empty() { return top }
  var id = top
  for name in path.split('/') {
    spot = Spot { folder: id, name }
    id = @occupants.get_or_insert(spot, @items.size)
    if id == @items.size { @items.push(Named { start: spot, spot }) }
  }

  id
}

fn Sketch.outline(self) -> Outline {
  var changed = Set<Text>(), moved = Map<Text, Text?>()
  for item in @items {
    if item.is_moved and @path_of(item.start, above => copy above.start) is some(path) {
      moved[path] = @path_of(item.spot, above => copy above.spot)
    }

    if item.start == item.spot { continue }
    for spot in [item.start, item.spot] {
      if @path_of(spot, above => copy above.spot) is some(path) { _ = changed.add(path) }
    }
  }

  var changed_in = Set<Text>()
  for path in changed {
    var above = parent(path)
    while changed_in.add(above) { above = parent(above) }
  }

  Outline { changed, changed_in, moved }
}

// Returns none if there's no spot, or if a folder above it has none.
fn Sketch.path_of(self, last: Spot?, spot_of: fn(Named) -> Spot?) -> Text? {
  var spot = copy try last
  var names: List<Text> = [spot.name]
  while spot.folder != top {
    spot = try spot_of(@items[spot.folder])
    names.push(spot.name)
  }

  names.reversed().join("/")
}
