// Paths that stay below a folder.
import printf
import shlex
import system

// The folder, at the top of the one that's updated, in which the program keeps its own files.
pub const state_folder = ".finish-updates"

const max_name_bytes = 255  // NAME_MAX on Linux

// Names with a slash between each two. A place has only one such spelling.
pub type TreePath = Text where is_tree_path(it)

fn is_tree_path(path: Str) -> Bool { path.split('/').all(name => is_name(name)) }

fn is_name(name: Str) -> Bool {
  name is not "" | "." | ".."
    and not name.has(0)
    and system.raw_name_bytes(name).size <= max_name_bytes
}

// In these functions, "" is the top folder.
pub fn parent(path: Str) -> Str { path[..path.find_last('/') else 0] }

pub fn last_name(path: Str) -> Str { path.cut_last('/').1 else path }

pub fn join(folder: Str, name: Str) -> Text {
  if folder.is_empty() { name } else { "{folder}/{name}" }
}

pub fn names_queue(folder: Str) -> Bool { last_name(folder) == state_folder }

pub fn depth(path: Str) -> Int { path.count("/") }

// Spells a path as a batch file would, but safe to print on a terminal.
pub fn quoted(path: Str) -> Text { shlex.quote(printf.replace_control_chars(path)) }

test is_tree_path {
  "a"       => true
  "a/.b/c." => true
  ""        => false
  "/a"      => false
  "a/"      => false
  "a//b"    => false
  "./a"     => false
  "a/../b"  => false
  "a\0"     => false
}

expect is_tree_path("x".repeat(255)) and not is_tree_path("x".repeat(256))
expect parent("a/b/c") == "a/b" and parent("a") == ""
expect last_name("a/b/c") == "c" and last_name("a") == "a"
expect quoted("my file\n") == "'my file\u{fffd}'"
