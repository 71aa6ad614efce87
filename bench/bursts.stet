// Measures what a batcher holds after bursts of 100,000 keys, of which every hundredth stays.
// test/bursts.sh builds and runs it.

import batcher { Batcher, Limits }
import runtime
import tasks

fn bytes_left() -> Int {
  runtime.read(:memory_left) else panic("there's no memory limit")
}

// Does some work on a new batcher, and returns how many bytes the batcher holds afterward. The
// memory limit is only there to make the runtime count them.
fn bytes_held(keys_left: Int, work: concurrent fn(edit Batcher<Text, Int>)) -> Int {
  tasks.isolated(limits: tasks.Limits { memory: 1 << 30 }, () => {
    before = bytes_left()
    var numbers = Batcher<Text, Int>.new(Limits { max_age: 10s })
    work(edit numbers)
    held = before - bytes_left()

    // Using the batcher here also keeps it from being dropped before it's measured.
    if numbers.key_count() != keys_left { panic("the key count is wrong") }
    held
  })
}

fn add_key(edit numbers: Batcher<Text, Int>, n: Int, now: Moment) {
  _ = numbers.add("key {n.zero_pad(5)}", n, 1, now)
}

fn run_bursts(edit numbers: Batcher<Text, Int>, count: Size) {
  for burst in 0..count {
    start = Moment.epoch() + burst * 10s
    for n in 0..100_000 {
      add_key(edit numbers, burst * 100_000 + n, if n % 100 == 0 { start + 5s } else { start })
    }

    _ = numbers.poll(start + 10s)
  }
}

fn check(title: Str, held: Int, most: Int) {
  Console.print("{title}: {held.with_commas()} bytes, of {most.with_commas()} allowed")
  if held > most { panic("that's more than README.md allows") }
}

fn main() {
  check("one burst", bytes_held(1000, (edit numbers) => run_bursts(edit numbers, 1)), 7_300_000)
  check("ten bursts", bytes_held(1000, (edit numbers) => run_bursts(edit numbers, 10)), 8_000_000)
  for count in [1, 10] {
    flushed = bytes_held(0, (edit numbers) => {
      run_bursts(edit numbers, count)
      _ = numbers.flush()
    })

    check("{count.with_noun("burst", "bursts")} and a flush", flushed, 0)
  }
}
