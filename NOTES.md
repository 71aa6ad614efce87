# Notes

## Open questions
SPEC.md leaves these open. Each has the answer that the package gives today.
- **Can an item join a batch whose deadline has passed, if nobody has polled yet?** No. `add` releases that batch first, and the item starts a new one. It leaves other keys' overdue batches to `poll`.
- **Does a batch that's exactly at a limit leave at once?** Yes, for weight as well as for count, though an item that weighs nothing would still have fitted.

## What must always hold
1. Once I've flushed, every item that I added has left in exactly one batch, under its own key.
2. A key's items leave in the order that I added them.
3. No batch is empty, or over the count or weight limit. The one exception is an item that's too heavy by itself, which leaves alone and flagged, after those waiting ahead of it.
4. Polling before the reported deadline releases nothing. Polling at or after it releases everything that's due, and nothing else.
5. If I poll at each deadline, no item waits longer than the age limit.
6. A key with nothing waiting takes no memory.

## Other rules
- A batch that's at both the count and the weight limit gives `count` as its reason. One that's overdue when an item that doesn't fit arrives gives `age`.
