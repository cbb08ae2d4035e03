// The operations that an installer can queue, and the batch file that lists them.
import shlex
import system
import ./tree_paths { TreePath, join, quoted, state_folder }

// A `source` is one of the installer's files. Every other path is in the folder that's updated.
pub type Operation =
  | add(source: TreePath, path: TreePath)
  | replace(source: TreePath, path: TreePath)
  | make_folder(path: TreePath)
  | move(from: TreePath, to: TreePath)
  | delete(path: TreePath)
  | delete_tree(path: TreePath)
  | install(Install)

// `path` is "" for the folder itself. The `kept` paths have been joined to it.
pub data Install { source: TreePath, path: Text, kept: List<Text> }

pub data BadLine { number: Int, reason: Text }
data Invalid { reason: Text }

// Reads a batch file, which has an operation on each line, with words quoted as in a shell.
pub fn parse(contents: [u8]) -> List<Operation> {
  // File names needn't be UTF-8, so the whole file is decoded as a name is.
  text = system.decode_file_name(contents)
  var operations = List<Operation>()
  for index, line in text.lines() {
    parsed = parse_line(line) catch e { fail BadLine { number: index + 1, reason: e.reason } }
    if parsed is some(operation) { operations.push(operation) }
  }

  operations
}

// Returns none for a blank line or a comment.
fn parse_line(line: Str) -> Operation? {
  // No batch can name a place above the folder, or the program's own files.
  claim if succeeds and result is some(operation) {
    match operation {
      :add(_, path) | :replace(_, path) => is_target(path)
      :make_folder(path) | :delete(path) | :delete_tree(path) => is_target(path)
      :move(from, to) => is_target(from) and is_target(to)
      :install(install) => (install.path == "" or is_target(install.path))
        and every path in install.kept { is_target(path) }
    }
  }

  words = shlex.split(line, skip_comments: true)
    else fail Invalid { reason: "a quote or an escape is left open" }

  match words {
    [] => none
    ["add", source, path] => :add(parse_path(source), parse_target(path))
    ["replace", source, path] => :replace(parse_path(source), parse_target(path))
    ["mkdir", path] => :make_folder(parse_target(path))
    ["move", from, to] => :move(parse_target(from), parse_target(to))
    ["delete", path] => :delete(parse_target(path))
    ["delete-tree", path] => :delete_tree(parse_target(path))
    ["install", source, path, ..] => :install(parse_install(source, path, words[3..]))
    [verb, ..] => fail Invalid { reason: "expected {usage(verb)}" }
  }
}

spec fn is_target(path: Str) -> Bool {
  path != ".finish-updates"
    and not path.starts_with(".finish-updates/")
    and every name in path.split('/') { name is not "" | "." | ".." }
}

table usage(verb: Str) -> Str {
  "add"         => "add SOURCE PATH"
  "replace"     => "replace SOURCE PATH"
  "mkdir"       => "mkdir PATH"
  "move"        => "move FROM TO"
  "delete"      => "delete PATH"
  "delete-tree" => "delete-tree PATH"
  "install"     => "install SOURCE PATH [KEPT ...]"
  else          => "add, replace, mkdir, move, delete, delete-tree or install"
}

fn parse_install(source: Str, folder: Str, kept: [Text]) -> Install {
  path: Text = if folder == "." { "" } else { parse_target(folder) }
  var joined = List<Text>()
  for word in kept { joined.push(parse_target(join(path, parse_path(word)))) }
  Install { source: parse_path(source), path, kept: joined }
}

fn parse_path(word: Str) -> TreePath {
  TreePath.of(word) else fail Invalid {
    reason: "{quoted(word)} isn't a relative path of valid names, without . or ..",
  }
}

fn parse_target(word: Str) -> TreePath {
  claim if succeeds { result == word and is_target(word) }

  if word.cut('/').0 == state_folder { fail Invalid { reason: "{state_folder} is reserved" } }
  parse_path(word)
}
