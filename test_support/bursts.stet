// Measures what a batcher holds after bursts of 100,000 keys, of which every hundredth stays.
// test/bursts.sh builds it with optimization, and runs it. test/README.md says why it's here.

import batcher { Batcher, Budgets }
import /tests/heap { bytes_held }

fn add_key(edit numbers: Batcher<Text, Int>, n: Int, now: Moment) {
  _ = numbers.add("key {n.zero_pad(5)}", n, 1, now)
}

fn run_bursts(edit numbers: Batcher<Text, Int>, count: Size) {
  for burst in 0..count {
    start = Moment.epoch() + burst * 10s
    for n in 0..100_000 {
      add_key(edit numbers, burst * 100_000 + n, if n % 100 == 0 { start + 5s } else { start })
    }

    _ = numbers.poll(start + 10s)
  }
}

fn check(title: Str, held: Int, most: Int) {
  Console.print("{title}: {held.with_commas()} bytes, of {most.with_commas()} allowed")
  if held > most { panic("that's more than README.md allows") }
}

// Checks what some bursts leave, and that a flush frees it.
fn check_bursts(count: Size, budgets: Budgets, most: Int) {
  bursts = count.with_noun("burst", "bursts")
  title = if budgets.weight is none { bursts } else { "{bursts} with a weight budget" }
  held = bytes_held(1000, budgets: budgets, (edit numbers) => run_bursts(edit numbers, count))
  check(title, held, most)

  flushed = bytes_held(0, budgets: budgets, (edit numbers) => {
    run_bursts(edit numbers, count)
    _ = numbers.flush()
  })

  check("{title}, and a flush", flushed, 0)
}

fn main() {
  check_bursts(1, Budgets {}, 7_300_000)
  check_bursts(10, Budgets {}, 8_000_000)

  // This is never reached, but it makes the batcher keep its index by weight.
  roomy = Budgets { weight: 1_000_000 }
  check_bursts(1, roomy, 9_000_000)
  check_bursts(10, roomy, 9_500_000)
}
