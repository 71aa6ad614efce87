// Measures the heap that a batcher holds. It isn't a .tests file, because the program that
// test/bursts.sh builds uses it too.

import batcher { Age, Batcher, Budgets, Limit, Limits }
import runtime
import tasks

fn bytes_left() -> Int {
  runtime.read(:memory_left) else panic("there's no memory limit")
}

// Does some work on a new batcher, and returns how many bytes the batcher holds afterward. The
// memory limit is only there to make the runtime count them.
pub fn bytes_held(
  keys_left: Int,
  work: concurrent fn(edit Batcher<Text, Int>),
  max_count: Limit = 3,
  budgets: Budgets = Budgets {},
  quiet_time: Age? = none,
) -> Int {
  tasks.isolated(limits: tasks.Limits { memory: 1 << 30 }, () => {
    before = bytes_left()
    limits = Limits { max_count, max_weight: 100, max_age: 10s, quiet_time }
    var batcher = Batcher<Text, Int>.new(limits, budgets)
    work(edit batcher)
    held = before - bytes_left()

    // Using the batcher here also keeps it from being dropped before it's measured.
    if batcher.key_count() != keys_left { panic("the key count is wrong") }
    held
  })
}
