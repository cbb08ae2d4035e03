// Compares the commands with a plain model, which runs each operation in order on a map of paths.
import random
import system { FakeLog }
import unix { FakeProcess }
import ./commands
import ./disks { sample_disk, tree }
import ./refusals { Refusal }

with Fs, Disk, FileInfo, FileControl = sample_disk(),
  Process = FakeProcess.new(),
  Log = FakeLog.new()

type Node = folder | file(Text)
type Model = Map<Text, Node>
type Words = List<Text>

fn sample_model() -> Model {
  var model = Map<Text, Node>()
  for path in ["d", "d/e"] { model[path] = :folder }
  for (path, text) in [("a", "A"), ("b", "B"), ("d/x", "X"), ("d/e/y", "Y")] {
    model[path] = :file(text)
  }

  model
}

fn shown(model: Model) -> Text {
  listed = model.map((path, node) => if node is :file(text) { "{path}={text}" } else { "{path}/" })
  listed.sorted().join(" ")
}

fn is_within(path: Str, top: Str) -> Bool { path == top or path.starts_with("{top}/") }

fn is_free(model: Model, path: Str) -> Bool {
  if model.has(path) { return false }
  slash = path.find_last('/') else return true
  model.get(path[..slash]) is some(:folder)
}

// Returns none if the operation doesn't fit. The source "v2" holds "2", and "v3" holds "3".
fn after(take model: Model, words: Words) -> Model? {
  match words {
    ["add", source, path] if is_free(model, path) => model[path] = :file(source[1..])
    ["replace", source, path] if model.get(path) is some(:file(_)) =>
      model[path] = :file(source[1..])
    ["mkdir", path] if is_free(model, path) => model[path] = :folder
    ["delete", path] if model.count((other, _) => is_within(other, path)) == 1 =>
      _ = model.swap_remove(path)
    ["delete-tree", path] if model.has(path) =>
      model.retain((other, _) => not is_within(other, path))
    ["move", from, to] if model.has(from) and is_free(model, to) and not is_within(to, from) => {
      return Map.of_pairs(model.map((path, node) => {
        (if is_within(path, from) { to + path[from.size..] } else { copy path }, copy node)
      }))
    }
    else => return none
  }

  model
}

fn after_all(batches: [List<Words>]) -> Model? {
  var model = sample_model()
  for batch in batches {
    for words in batch { model = try after(model, words) }
  }

  model
}

// Mostly fits the model. With so few names, operations often meet each other's work.
fn random_operation(edit rng: random.Rng, model: Model) -> Words {
  var folders = model.keys().filter(path => model[path] is :folder).map(path => "{path}/")
  folders.push("")
  fresh = folders[rng.below(folders.size)] + ["a", "c", "d", "e"][rng.below(4)]
  paths = model.keys() + [fresh]
  known = paths[rng.below(paths.size)]
  source = "v{2 + rng.below(2)}"
  match rng.below(12) {
    0 | 1 => ["add", source, fresh]
    2 | 3 => ["mkdir", fresh]
    4 => ["replace", source, known]
    5 => ["delete", known]
    6 => ["delete-tree", known]
    else => ["move", known, fresh]
  }
}

test "the short plan gives the same tree as every accepted operation in order" (seed: u32) {
  var rng = random.new(seed), accepted = List<List<Words>>(), result = List<Text>()
  for _ in 0..24 {
    // This also checks that no cancellation has broken a batch that was accepted.
    var model = after_all(accepted) else panic("an accepted batch no longer fits")
    var batch = List<Words>()
    for _ in 0..=rng.below(3) {
      words = random_operation(edit rng, model)
      if after(model, words) is some(next) { model = next }
      batch.push(words)
    }

    text = batch.map(words => words.join(" ")).join("; ")
    if after_all(accepted + [batch]) is none {
      expect disks.queue("unfit", text) fails Refusal { .. }
      continue
    }

    disks.queue("{accepted.size}", text)
    result.push("applied {accepted.size}")
    accepted.push(batch)
    if rng.below(3) > 0 { continue }
    id = rng.below(accepted.size)
    _ = commands.cancel("app", "{id}") catch Refusal(_) {
      expect id < accepted.size - 1
      continue
    }

    accepted[id] = []
    result[id] = "canceled {id}"
  }

  expect commands.finish("app") == result
  expect some(tree()) == after_all(accepted).map(model => shown(model))
}
