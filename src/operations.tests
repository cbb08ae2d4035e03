test "reads each operation, with comments, blank lines and quotes" {
  batch = """
    # Version 2
    add new/lib.so lib/lib.so
    replace app 'bin/my app'  # in use

    mkdir plugins
    move "old name" new\\ name
    delete readme
    delete-tree cache
    """
  expect parse(batch) == [
    :add("new/lib.so", "lib/lib.so"),
    :replace("app", "bin/my app"),
    :make_folder("plugins"),
    :move("old name", "new name"),
    :delete("readme"),
    :delete_tree("cache"),
  ]
}

test "names the line that's wrong" {
  expect parse("mkdir a\n\nmove a") fails BadLine { number: 3, reason: "expected move FROM TO" }
  expect parse("copy a b") fails BadLine { number: 1, .. }
  expect parse("delete 'a") fails BadLine { number: 1, .. }
}

test "no operation can name a place outside the folder, or the program's own files" {
  path = each("/etc/passwd", "../a", "a/../../b", ".", "''", ".finish-updates", ".finish-updates/a")
  line =
    each("add a ?", "replace a ?", "mkdir ?", "move ? a", "move a ?", "delete ?", "delete-tree ?")
  expect parse(line.replace("?", path)) fails BadLine { number: 1, .. }
}

test "a name that isn't UTF-8 keeps its bytes" {
  expect parse(concat(["delete ", [0xff]])) is [:delete(path)]
    and system.raw_name_bytes(path) == [0xff]
}

test "an install may name the folder itself, and its kept paths are relative to its own" {
  expect parse("install r . config\ninstall r a/b 'my data/saves' .finish-updates") == [
    :install(Install { source: "r", path: "", kept: ["config"] }),
    :install(Install {
      source: "r",
      path: "a/b",
      kept: ["a/b/my data/saves", "a/b/.finish-updates"],
    }),
  ]
  expect parse("install r") fails BadLine {
    number: 1,
    reason: "expected install SOURCE PATH [KEPT ...]",
  }
}

test "an install's other paths are spelled as any are" {
  words = each(
    ". a",
    "r ''",
    "r ./a",
    "r ..",
    "r .finish-updates",
    "r a .",
    "r a ''",
    "r a /k",
    "r a ../k",
    "r a k/",
    "r . .finish-updates/k",
  )
  expect parse("install {words}") fails BadLine { number: 1, .. }
}
