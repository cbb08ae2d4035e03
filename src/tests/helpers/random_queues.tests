// Makes random trees and batches, on a fake disk and in the plain model alike.
import file_details
import io
import random
import ../../refusals { Refusal }
import ./disks
import ./plain_model {
  Batch, Effect, Install, Node, Tree, Words, after, after_install, is_within, run,
}

// With so few names, operations often meet each other's work. One begins with another.
const names: List<Text> = ["a", "ab", "c", "d"]

pub fn pick(edit rng: random.Rng, choices: [Text]) -> Text { choices[rng.below(choices.size)] }

// A path in one of the tree's folders, which may be taken.
pub fn random_path(edit rng: random.Rng, tree: Tree) -> Text {
  folders = tree.keys().filter(path => tree[path].contents is none).map(path => "{path}/")
  folder = pick(edit rng, folders + [""])
  folder + pick(edit rng, names)
}

// Creates the folder "app". Each file holds its own id.
pub fn random_tree(edit rng: random.Rng) -> Tree {
  root = io.Folder.open_or_create("app")
  var tree: Tree = Map()
  for number in 0..rng.below(16) {
    path = random_path(edit rng, tree)
    if tree.has(path) { continue }
    id = "old{number}"
    is_folder = rng.below(2) == 0
    if is_folder { root.make_folders(path) } else { root.save(path, id) }
    tree[path] = Node { id, contents: if is_folder { none } else { some(id) } }
  }

  tree
}

// Mostly fits the tree.
fn random_operation(edit rng: random.Rng, tree: Tree, source: Str) -> Words {
  fresh = random_path(edit rng, tree)
  known = pick(edit rng, tree.keys() + [fresh])
  match rng.below(12) {
    0 | 1 => ["add", source, fresh]
    2 | 3 => ["mkdir", fresh]
    4 => ["replace", source, known]
    5 => ["delete", known]
    6 => ["delete-tree", known]
    else => ["move", known, fresh]
  }
}

// Writes a release that's much like the tree at a random path, and returns its line.
fn random_install(edit rng: random.Rng, tree: Tree, source: Str) -> (Words, Install) {
  fresh = random_path(edit rng, tree)
  top = pick(edit rng, tree.keys().filter(path => tree[path].is_folder()) + ["", fresh])
  prefix = if top == "" { "" } else { "{top}/" }
  var below: Tree = Map()
  for path in tree.keys().sorted() {
    if path.strip_prefix(prefix) is some(rest) { below[rest] = tree[path] }
  }

  var kept = List<Text>()
  for _ in 0..=rng.below(4) {
    path = random_path(edit rng, below)
    below.retain((other, _) => not is_within(other, path))
    match rng.below(6) {
      0 => {}
      1 => below[path] = Node {
        id: "",
        contents: ">{"../".repeat(path.count("/"))}{pick(edit rng, names)}",
      }
      2 | 3 => below[path] = Node { id: "", contents: source }
      else => below[path] = Node { id: "", contents: none }
    }

    if rng.below(2) == 0 {
      kept.push(random_path(edit rng, below) + pick(edit rng, ["", "", "/a"]))
    }
  }

  disks.lay_out(source, plain_model.shown(below))
  var release: Tree = Map.of_pairs(below.map((path, node) => (prefix + path, copy node)))
  if top != "" { release[top] = Node { id: "", contents: none } }
  words: Words = ["install", source, if top == "" { "." } else { top }]
  (words + kept, Install { top, release, kept: kept.map(path => prefix + path), checked: tree })
}

// Tries to queue a random batch after those that lead to `future`, and expects it to be accepted
// just if it fits. Each file that it adds holds its own id. With `superseding`, the program knows
// the batch by that name, and `name` only makes its ids.
pub fn queue_random(
  edit rng: random.Rng,
  edit future: Tree,
  name: Str,
  with_installs: Bool = false,
  superseding: Str? = none,
) -> (Batch, Effect)? {
  var batch = Batch { name, operations: [] }, tree = copy future
  for index in 0..=rng.below(3) {
    id = "{name}.{index}"
    if with_installs and rng.below(3) == 0 {
      io.remove_tree("./{id}")  // A scene may be played twice.
      (line, install) = random_install(edit rng, tree, source: id)
      if after_install(tree, install, id) is some(next) { tree = next }
      batch.operations.push(line)
      batch.installs[index] = install
      continue
    }

    io.save("./{id}", id)
    words = random_operation(edit rng, tree, source: id)
    if after(tree, words, id) is some(next) { tree = next }
    batch.operations.push(words)
  }

  text = batch.operations.map(words => words.join(" ")).join("; ")
  effect = run(edit future, batch) else {
    expect disks.queue(superseding else name, text, superseding is not none) fails Refusal { .. }
    return none
  }

  disks.queue(superseding else name, text, superseding is not none)
  (batch, effect)
}

// Another program changes the tree. A file that it writes holds `id`, and counts as a new one.
pub fn meddle(edit rng: random.Rng, edit tree: Tree, id: Str) {
  root = io.Folder.open_to_edit("app")
  path = random_path(edit rng, tree)
  node = tree.get(path) else {
    is_folder = rng.below(3) == 0
    if is_folder { root.make_folders(path) } else { root.save(path, id) }
    tree[path] = Node { id, contents: if is_folder { none } else { some(id) } }
    return
  }

  if node.contents is none or rng.below(3) == 0 {
    root.remove_tree(path)
    tree.retain((other, _) => not is_within(other, path))
  } else {
    root.save(path, id)
    tree[path] = Node { id, contents: id }
  }
}

// The user saves a file at one of the installs' kept paths, and makes any folders that it needs.
pub fn save_at_kept(edit rng: random.Rng, edit tree: Tree, batches: [Batch]) {
  kept = batches.flat_map(batch => batch.installs.values().flat_map(install => copy install.kept))
  if kept.is_empty() { return }
  path = pick(edit rng, kept)
  if tree.any((other, node) => path.starts_with("{other}/") and not node.is_folder()) { return }
  for at, byte in path.bytes {
    if byte != '/' or tree.has(path[..at]) { continue }
    disks.lay_out("app", path[..=at])
    tree[path[..at]] = Node { id: "above{at}", contents: none }
  }

  disks.lay_out("app", "-{path} {path}=saved")
  tree.retain((other, _) => not is_within(other, path))
  tree[path] = Node { id: "saved", contents: "saved" }
}

// Gives a file another name, if the one that's drawn is free.
pub fn link_random(edit rng: random.Rng, edit tree: Tree, id: Str) {
  files = tree.keys().filter(path => tree[path].contents is not none)
  path = random_path(edit rng, tree)
  if files.is_empty() or tree.has(path) { return }
  file = pick(edit rng, files)
  file_details.make_hard_link_in(io.Folder.open_to_edit("app"), file, path)
  tree[path] = Node { ..tree[file], id }
}

// Forbids changes in one of the folders, if there are any, and returns its id.
pub fn lock_random(edit rng: random.Rng, tree: Tree) -> Text? {
  folders = tree.keys().filter(path => tree[path].contents is none)
  if folders.is_empty() { return none }
  path = pick(edit rng, folders)
  file_details.set_metadata(io.Folder.open_to_edit("app"), path, mode: 0o555)
  tree[path].id
}

// Reads a folder as the model's tree, in which each file's id is its contents.
pub fn read_tree(with_own_files: Bool = false) -> Tree {
  root = io.Folder.open_to_read("app")
  entries =
    root.walk("", _ => true).filter(entry => with_own_files or not entry.name.starts_with("."))

  Map.of_pairs(entries.map(entry => {
    contents = if entry.stat.kind is :folder { none } else { some(root.read_text(entry.name)) }
    (copy entry.name, Node { id: copy contents else "", contents })
  }))
}

// Adds a + to some of the files, in place or by saving a new one.
pub fn edit_random(edit rng: random.Rng) {
  root = io.Folder.open_to_edit("app")
  for path, node in read_tree() {
    contents = node.contents else continue
    match rng.below(3) {
      0 => root.open_to_write(path).write_at(contents.size, "+")
      1 => root.save(path, "{contents}+")
      else => {}
    }
  }
}
