// Measures what a batcher holds after bursts of 100,000 keys, of which every hundredth stays.
// test/bursts.sh builds it with optimization, and runs it. If it were directly in test/, stet would
// take it for a script of its own.

import batcher { Batcher }
import /tests/heap { bytes_held }

fn add_key(edit numbers: Batcher<Text, Int>, n: Int, now: Moment) {
  _ = numbers.add("key {n.zero_pad(5)}", n, 1, now)
}

fn run_bursts(edit numbers: Batcher<Text, Int>, count: Size) {
  for burst in 0..count {
    start = Moment.epoch() + burst * 10s
    for n in 0..100_000 {
      add_key(edit numbers, burst * 100_000 + n, if n % 100 == 0 { start + 5s } else { start })
    }

    _ = numbers.poll(start + 10s)
  }
}

fn check(title: Str, held: Int, most: Int) {
  Console.print("{title}: {held.with_commas()} bytes, of {most.with_commas()} allowed")
  if held > most { panic("that's more than README.md allows") }
}

fn main() {
  check("one burst", bytes_held(1000, (edit numbers) => run_bursts(edit numbers, 1)), 7_300_000)
  check("ten bursts", bytes_held(1000, (edit numbers) => run_bursts(edit numbers, 10)), 8_000_000)
  for count in [1, 10] {
    flushed = bytes_held(0, (edit numbers) => {
      run_bursts(edit numbers, count)
      _ = numbers.flush()
    })

    check("{count.with_noun("burst", "bursts")} and a flush", flushed, 0)
  }
}
