# Notes

## Open questions
SPEC.md leaves these open. Each has the answer that the package gives today.
- **Can an item join a batch whose deadline has passed, if nobody has polled yet?** No. `add` releases that batch first, and the item starts a new one. It leaves other keys' overdue batches to `poll`. So with an age limit of 0, every item leaves alone, even if several come with the same time.
- **Does a batch that's exactly at a limit leave at once?** Yes, for weight as well as for count, though an item that weighs nothing would still have fitted.
- **Should a batcher that holds items be safe from being dropped or copied?** It isn't. Dropping it loses them, and flushing both it and a copy releases them twice. As a `unique type` that `must finish`, neither would compile, but every caller would have to finish it on every path.
- **Should there be a limit on the number of keys?** There's none, and each waiting key takes about 200 bytes. With one, `add` would have to refuse an item or release another key's batch early.
- **Should a batch leave when the clock jumps back?** It keeps its deadline. So an item that came with a time a year ahead waits a year, unless its key gets another item or there's a flush. A poll could release such a batch instead, but times that are slightly out of order would then make batches smaller.

## What must always hold
1. Once I've flushed, every item that I added has left in exactly one batch, under its own key.
2. A key's items leave in the order that I added them.
3. No batch is empty, or over the count or weight limit. The one exception is an item that's too heavy by itself, which leaves alone and flagged, after those waiting ahead of it.
4. Polling before the reported deadline releases nothing. Polling at or after it releases everything that's due, and nothing else.
5. If I poll at each deadline, no item waits longer than the age limit.
6. A key with nothing waiting takes no memory.

## Other rules
- A batch that's at both the count and the weight limit gives `count` as its reason. One that's overdue when an item that doesn't fit arrives gives `age`.
