// Runs README.md's example of a key budget that's one too small, and checks the figures it gives.

import batcher { Batcher, Budgets, Limits }
import io

// Each destination sends one line a second, in turn, for ten minutes.
fn count_uploads(destinations: Size) -> Int {
  budgets = Budgets { weight: 200_000_000, keys: 5000 }
  var lines = Batcher<Int, Int>.new(Limits { max_weight: 1_000_000, max_age: 60s }, budgets)
  var uploads = 0
  for second in 0..600 {
    for destination in 0..destinations {
      now = Moment.from_seconds(second) + destination * 100us
      uploads += lines.poll(now).size
      uploads += lines.add(destination, second, 100, now).size
    }
  }

  uploads + lines.flush().size
}

fn main() {
  readme = io.read("README.md")
  for destinations in [5000, 5001] {
    uploads = count_uploads(destinations)
    figure = "{destinations.with_commas()} destinations make {uploads.with_commas()} uploads"
    Console.print(figure)
    if not readme.contains(figure) { panic("README.md doesn't give that figure") }
  }
}
