// A plain model, which runs each operation in order on a map of paths. It's written from README.md
// and NOTES.md, and shares no code with the program.

// An id stays with its file or folder when that's moved. A folder has no contents, and a link's
// are a > and its target.
pub data Node { id: Text, contents: Text? }

pub type Tree = Map<Text, Node>
pub type Words = List<Text>
pub data Batch { name: Text, operations: List<Words>, installs: Map<Int, Install> = Map() }

// What an install's line stands for, with every path starting at the top folder, which is "".
// `checked` is the tree that the line was checked against.
pub data Install { top: Text, release: Tree, kept: List<Text>, checked: Tree }

// A name in the folder that has this id.
pub data Name { folder: Text, name: Text }

pub data Effect {
  looked_at: Set<Name> = Set(),
  listed: Set<Text> = Set(),           // the folders that it looked all through
  changed: Map<Name, Text?> = Map(),   // what's left at each name that it filled or freed
  changed_in: Set<Text> = Set(),       // the folders that have such a name in them, at any depth
  moved: Set<Text> = Set(),            // the folders that it moved, and those that went along
  destroyed: Set<Text> = Set(),        // the ids of files
  folder_deletions: Set<Int> = Set(),  // the deletions that name a folder on the disk
}

pub fn Effect.relies_on(self, earlier: Effect) -> Bool {
  earlier.changed.any((name, _) => @looked_at.has(name) or @listed.has(name.folder))
    or @moves_work_of(earlier)
}

pub fn Effect.moves_work_of(self, earlier: Effect) -> Bool { @moved.has_any(earlier.changed_in) }

pub fn shown(tree: Tree) -> Text {
  listed = tree.map((path, node) => {
    match node.contents {
      none => "{path}/"
      some(link) if link.starts_with(">") => path + link
      some(text) => "{path}={text}"
    }
  })

  listed.sorted().join(" ")
}

pub fn is_within(path: Str, top: Str) -> Bool { path == top or path.starts_with("{top}/") }

pub fn is_free(tree: Tree, path: Str) -> Bool {
  if tree.has(path) { return false }
  slash = path.find_last('/') else return true
  tree.get(path[..slash]) is some(node) and node.contents is none
}

pub fn name_at(tree: Tree, path: Str) -> Name {
  slash = path.find_last('/') else return Name { folder: "", name: path }
  Name { folder: tree[path[..slash]].id, name: path[slash + 1..] }
}

// Returns none if the operation doesn't fit. A source holds its own name, and `id` is for what's
// added.
pub fn after(take tree: Tree, words: Words, id: Str) -> Tree? {
  match words {
    ["add", source, path] if is_free(tree, path) => tree[path] = Node { id, contents: source }
    ["replace", source, path]
      if tree.get(path) is some(node) and node.contents is not none => tree[path] = Node {
        id,
        contents: source,
      }
    ["mkdir", path] if is_free(tree, path) => tree[path] = Node { id, contents: none }
    ["delete", path] if tree.count((other, _) => is_within(other, path)) == 1 =>
      _ = tree.swap_remove(path)
    ["delete-tree", path] if tree.has(path) => tree.retain((other, _) => not is_within(other, path))
    ["move", from, to] if tree.has(from) and is_free(tree, to) and not is_within(to, from) => {
      return Map.of_pairs(tree.map((path, node) => {
        (if is_within(path, from) { to + path[from.size..] } else { copy path }, copy node)
      }))
    }
    else => return none
  }

  tree
}

pub fn Node.is_folder(self) -> Bool { @contents is none }
fn Node.is_link(self) -> Bool { @contents is some(text) and text.starts_with(">") }
fn Node.is_added(self) -> Bool { @id.has('.') }

pub fn Install.reaches(self, path: Str) -> Bool { @top == "" or is_within(path, @top) }
fn Install.keeps(self, path: Str) -> Bool { @kept.any(kept => is_within(path, kept)) }
fn Install.is_above_kept(self, path: Str) -> Bool { @kept.any(kept => kept.starts_with("{path}/")) }

// A folder on the disk that was made again counts as the same one.
fn is_still(was: Node?, now: Node?) -> Bool {
  before = was else return false
  node = now else return false
  node == before or (node.is_folder() and before.is_folder() and not before.is_added())
}

// Returns none if the install is refused, or is blocked by how `tree` differs from the checked one.
pub fn after_install(tree: Tree, install: Install, id: Str) -> Tree? {
  top = install.top
  if not (top == "" or is_free(tree, top) or tree.get(top)?.is_folder() == true) { return none }
  if install.release.all((_, node) => node.is_folder()) { return none }
  if install.release.any((path, node) => install.is_above_kept(path) and not node.is_folder()) {
    return none
  }

  for path, node in tree {
    if node.is_folder()
        and "{path}/".contains("/.finish-updates/")
        and install.reaches(path)
        and not install.keeps(path) {
      return none
    }
  }

  for path, node in install.checked {
    if node.is_link() and install.is_above_kept(path) and not install.keeps(path) { return none }
  }

  for path, node in install.release {
    depth = path.trim_prefix("{top}/").count("/")
    if node.contents is some(link) and link.count("../") > depth { return none }
  }

  var next = copy tree
  for path in Set.of(tree.keys() + install.release.keys()).keys().sorted() {
    if not install.reaches(path) { continue }
    if install.kept.any(kept => install.checked.has(kept) and is_within(path, kept)) { continue }
    was = install.checked.get(path)
    now = tree.get(path)
    is_folder = now?.is_folder() == true
    leads_to_kept = is_folder and install.is_above_kept(path)
    wanted = install.release.get(path) else {
      if install.keeps(path) or leads_to_kept { continue }
      folder = path[..path.find_last('/') else 0]
      if next.get(folder) == tree.get(folder) and not is_still(was, now) { return none }
      _ = next.swap_remove(path)
      continue
    }

    if was is some(node) and node.contents == wanted.contents {
      if now != was and not (is_folder and wanted.is_folder()) { return none }
    } else if is_still(was, now) or (was is none and now is none) {
      next[path] = Node { id: "{id}/{path}", contents: wanted.contents }
    } else if was is not none or install.keeps(path) or not leads_to_kept {
      return none
    }
  }

  next
}

// Returns none, and changes nothing, if the batch doesn't fit.
pub fn run(edit tree: Tree, batch: Batch) -> Effect? {
  var next = copy tree, effect = Effect {}
  for index, words in batch.operations {
    before = copy next
    id = "{batch.name}.{index}"
    if batch.installs.get(index) is some(install) {
      next = try after_install(before, install, id)
      if install.top == "" { _ = effect.listed.add("") }
      for path, node in before {
        if node.is_folder() and install.reaches(path) and not install.keeps(path) {
          _ = effect.listed.add(node.id)
        }
      }
    } else {
      next = try after(next, words, id)
    }

    paths = match words[0] {
      "install" => words[2..3]
      "add" | "replace" => words[2..]
      else => words[1..]
    }

    for path in paths {
      for at, byte in "{path}/".bytes {
        if byte == '/' { _ = effect.looked_at.add(name_at(before, path[..at])) }
      }
    }

    if words is ["move", from, _] {
      for path, node in before {
        if node.is_folder() and is_within(path, from) { _ = effect.moved.add(node.id) }
      }
    }

    if words is ["delete" | "delete-tree", path]
        and before[path].is_folder()
        and not before[path].is_added() {
      _ = effect.folder_deletions.add(index)
    }

    for node in before.values().filter(node => not next.values().has(node)) {
      _ = if node.contents is none {
        effect.listed.add(node.id)
      } else {
        effect.destroyed.add(node.id)
      }
    }
  }

  (were, are) = (occupants(tree), occupants(next))
  for name in were.keys() + are.keys() {
    if were.get(name) != are.get(name) { effect.changed[name] = copy are.get(name) }
  }

  for path, node in next {
    if not effect.changed.any((name, _) => name.folder == node.id) { continue }
    for above, folder in next {
      if is_within(path, above) { _ = effect.changed_in.add(folder.id) }
    }
  }

  tree = next
  effect
}

fn occupants(tree: Tree) -> Map<Name, Text> {
  Map.of_pairs(tree.map((path, node) => (name_at(tree, path), copy node.id)))
}
