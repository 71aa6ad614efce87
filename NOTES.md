# Notes

## Open questions
None.

## What must always hold
These hold with budgets, single-key flushes and a quiet time too.
1. Once I've flushed everything, every item that I added has left in exactly one batch, under its own key.
2. A key's items leave in the order that I added them.
3. No batch is empty, or over the count or weight limit. The one exception is an item that's over the weight limit by itself, which leaves alone and flagged, after those waiting ahead of it.
4. Polling before the reported deadline releases nothing. Polling at or after it releases everything that's due, and nothing else.
5. If I poll at each deadline, no item waits longer than the age limit.
6. A key with nothing waiting takes no memory. The room that it had can still count against a memory limit while keys beside it wait, as README.md says.
7. After every call, what's waiting is within each budget that I set.
8. The amounts reported are those of the items that I added and haven't got back. A total weight that's past the largest whole number is reported as too large, and never as a wrong number.
9. A batch leaves for a budget only if keeping it would break that budget, once the add has done all else. For the weight budget, which is judged first, it's the heaviest batch, then the earliest deadline, then the least key. For the key budget it's the earliest deadline, then the least key.
10. If I poll at each deadline, no batch waits on after its key has been quiet for the quiet time, counted from the latest time that came with any of the batch's items.
11. A batch gives the reason `quiet` only if its key has been quiet for that long.
12. A program that uses the package as README.md shows can be released, whether or not it says `must only panic explicitly`.

## Other rules
- A batch that's at both the count and the weight limit gives `count` as its reason. One that's overdue when an item that doesn't fit arrives gives `quiet` or `age`, and not `weight`.
- An item never joins an overdue batch, even with an age limit or a quiet time of 0. With either, items that come with the same time each leave alone.
- A batch that's exactly at its count or weight limit leaves at once, though an item that weighs nothing would still have fitted the weight limit.
- A batcher is an ordinary value that can be copied or dropped. README.md has to warn of both.
- The key budget is the only limit on keys.
- A batch keeps its deadline when the clock jumps back. So an item that came with a time a year ahead isn't due for a year, unless an item with an earlier time joins it and brings the age limit forward. It uses the budgets while it waits.
- The quiet time is optional, and starts at 0. Each item that joins a batch starts the wait again, even one that weighs nothing, so an add can move the next deadline later. An item whose time is earlier than the batch's latest neither restarts nor shortens that wait, though it can still bring the age limit forward.
- A batch has one deadline, which is the earlier of when it reaches the age limit and when its key goes quiet. That settles the order among keys, and the budgets' choices.
- A key whose quiet time would end past the last Moment never goes quiet, so its batch leaves for `age`.
- Each budget starts at 1, and one that's left out is no bound at all. Being exactly at a budget is fine.
- A batch that leaves for a budget may be any key's. It leaves whole, comes last among those that the add returns, and names the budget as its reason, even if it was overdue.
- An item that's heavier than the weight budget isn't oversized for that.
- Flushing one key releases its batch, if it has one, with the reason `flush`, and leaves the other keys alone.
- Adding, asking and flushing one key don't slow down in proportion to the number of keys.
