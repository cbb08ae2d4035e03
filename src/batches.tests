// "plugin" relies on "app", "theme" relies on "plugin", and "fonts" stands alone.
fn sample_queue() -> Queue {
  var queue = Queue()
  work = Work { operations: [], doomed: Map() }
  queue.add("app", [], work)
  queue.add("plugin", [0], work)
  queue.add("theme", [1], work)
  queue.add("fonts", [], work)
  queue
}

test "a chain of batches is canceled from its end" {
  var queue = sample_queue()
  expect queue.cancel(0) fails :relied_on(1)
  expect queue.cancel(1) fails :relied_on(2)
  for id in [2, 1, 0, 0] { queue.cancel(id) }
  queue.apply_waiting()
  expect queue.batches.map(batch => batch.state) == [:canceled, :canceled, :canceled, :applied]
  expect queue.cancel(3) fails :not_waiting
}

test "blocking a batch blocks those that rely on it, and no others" {
  var queue = sample_queue()
  queue.block(Map.of_pairs([(0, "why")]))
  queue.apply_waiting()
  expect queue.batches.map(batch => batch.state) == [
    :blocked("why"),
    :blocked("it relies on app, which is blocked"),
    :blocked("it relies on plugin, which is blocked"),
    :applied,
  ]
}
