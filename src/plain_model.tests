// A plain model, which runs each operation in order on a map of paths. It's written from README.md
// and NOTES.md, and shares no code with the program.

// An id stays with its file or folder when that's moved. A folder has no contents.
pub data Node { id: Text, contents: Text? }

pub type Tree = Map<Text, Node>
pub type Words = List<Text>
pub data Batch { name: Text, operations: List<Words> }

// A name in the folder that has this id.
pub data Name { folder: Text, name: Text }

pub data Effect {
  looked_at: Set<Name> = Set(),
  listed: Set<Text> = Set(),           // the folders that it looked all through
  changed: Map<Name, Text?> = Map(),   // what's left at each name that it filled or freed
  destroyed: Set<Text> = Set(),        // the ids of files
  folder_deletions: Set<Int> = Set(),  // the operations that name a folder to delete
}

pub fn Effect.relies_on(self, earlier: Effect) -> Bool {
  earlier.changed.any((name, _) => @looked_at.has(name) or @listed.has(name.folder))
}

pub fn shown(tree: Tree) -> Text {
  listed = tree.map((path, node) => {
    if node.contents is some(text) { "{path}={text}" } else { "{path}/" }
  })

  listed.sorted().join(" ")
}

pub fn is_within(path: Str, top: Str) -> Bool { path == top or path.starts_with("{top}/") }

pub fn is_free(tree: Tree, path: Str) -> Bool {
  if tree.has(path) { return false }
  slash = path.find_last('/') else return true
  tree.get(path[..slash]) is some(node) and node.contents is none
}

pub fn name_at(tree: Tree, path: Str) -> Name {
  slash = path.find_last('/') else return Name { folder: "", name: path }
  Name { folder: tree[path[..slash]].id, name: path[slash + 1..] }
}

// Returns none if the operation doesn't fit. A source holds its own name, and `id` is for what's
// added.
pub fn after(take tree: Tree, words: Words, id: Str) -> Tree? {
  match words {
    ["add", source, path] if is_free(tree, path) => tree[path] = Node { id, contents: source }
    ["replace", source, path]
      if tree.get(path) is some(node) and node.contents is not none => tree[path] = Node {
        id,
        contents: source,
      }
    ["mkdir", path] if is_free(tree, path) => tree[path] = Node { id, contents: none }
    ["delete", path] if tree.count((other, _) => is_within(other, path)) == 1 =>
      _ = tree.swap_remove(path)
    ["delete-tree", path] if tree.has(path) => tree.retain((other, _) => not is_within(other, path))
    ["move", from, to] if tree.has(from) and is_free(tree, to) and not is_within(to, from) => {
      return Map.of_pairs(tree.map((path, node) => {
        (if is_within(path, from) { to + path[from.size..] } else { copy path }, copy node)
      }))
    }
    else => return none
  }

  tree
}

// Returns none, and changes nothing, if the batch doesn't fit.
pub fn run(edit tree: Tree, batch: Batch) -> Effect? {
  var next = copy tree, effect = Effect {}
  for index, words in batch.operations {
    before = copy next
    next = try after(next, words, "{batch.name}.{index}")
    first_path = if words[0] is "add" | "replace" { 2 } else { 1 }
    for path in words[first_path..] {
      for at, byte in "{path}/".bytes {
        if byte == '/' { _ = effect.looked_at.add(name_at(before, path[..at])) }
      }
    }

    if words is ["delete" | "delete-tree", path] and before[path].contents is none {
      _ = effect.folder_deletions.add(index)
    }

    for node in before.values().filter(node => not next.values().has(node)) {
      _ = if node.contents is none {
        effect.listed.add(node.id)
      } else {
        effect.destroyed.add(node.id)
      }
    }
  }

  (were, are) = (occupants(tree), occupants(next))
  for name in were.keys() + are.keys() {
    if were.get(name) != are.get(name) { effect.changed[name] = copy are.get(name) }
  }

  tree = next
  effect
}

fn occupants(tree: Tree) -> Map<Name, Text> {
  Map.of_pairs(tree.map((path, node) => (name_at(tree, path), copy node.id)))
}
