// A log shipper that fills an upload for each destination. It replays a few lines on a made-up
// clock, where a real one would use Clock.now() and sleep until the next line or deadline.

import batcher { Batch, Batcher, Budgets, Limits }

data Line { second: Int, destination: Text, text: Text }

const lines: List<Line> = [
  Line { second: 0, destination: "web", text: "GET /" },
  Line { second: 1, destination: "audit", text: "ann signed in" },
  Line { second: 2, destination: "web", text: "GET /cart" },
  Line { second: 3, destination: "web", text: "POST /pay" },
  Line { second: 8, destination: "errors", text: "slow query" },
  Line { second: 9, destination: "errors", text: "a stack trace that is too long for one upload" },
  Line { second: 10, destination: "audit", text: "ann signed out" },
  Line { second: 11, destination: "web", text: "GET /orders/1042/receipt.pdf" },
  Line { second: 12, destination: "errors", text: "disk is full" },
]

// Each batch goes to its own key, which may not be that of the line that was just added.
fn upload(batches: [Batch<Text, Text>], now: Moment) {
  for batch in batches {
    Console.print("{now.seconds()}s {batch.key} ({batch.reason}): {batch.items.join(" | ")}")
  }
}

fn main() {
  // An upload holds up to 40 bytes, and no more than 50 wait in all. The last line, for "errors",
  // takes that total over, so the heaviest upload leaves, which is the one for "web".
  limits = Limits { max_count: 3, max_weight: 40, max_age: 5s }
  var uploads = Batcher<Text, Text>.new(limits, Budgets { weight: 50 })
  var now = Moment.epoch()
  for line in lines {
    arrival = Moment.from_seconds(line.second)

    // Wake at each deadline that comes before the next line.
    while uploads.next_deadline() is some(deadline) and deadline <= arrival {
      upload(uploads.poll(deadline), deadline)
    }

    now = arrival
    upload(uploads.add(line.destination, line.text, line.text.size, now), now)
  }

  upload(uploads.flush(), now)
}
