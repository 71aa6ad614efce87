# Notes

## Open questions
None.

## What must always hold
1. Once I've flushed everything, every item that I added has left in exactly one batch, under its own key, and in the order that I added that key's items.
2. No batch is empty, or over the count or weight limit. The one exception is an item that's over the weight limit by itself, which leaves alone and flagged, after those waiting ahead of it.
3. Polling before the reported deadline releases nothing. Polling at or after it releases everything that's due, and nothing else.
4. If I poll at each deadline, no item waits longer than the age limit, and no batch waits on after its key has gone quiet. A key has gone quiet once the quiet time has passed since the latest time that came with any of its batch's items, and only then can the batch give the reason `quiet`.
5. After every call, what's waiting is within each budget that I set. A batch leaves for a budget only if keeping it would break that budget, once the add has done all else. For the weight budget, which is judged first, it's the heaviest batch, then the earliest deadline, then the least key. For the key budget it's the earliest deadline, then the least key.
6. The amounts reported are those of the items that I added and haven't got back. A total weight that's past the largest whole number is reported as too large, and never as a wrong number.
7. A key with nothing waiting takes no memory. The room that it had can still count against a memory limit while keys beside it wait, as README.md says.
8. A program that uses the package as README.md shows can be released, whether or not it says `must only panic explicitly`.

## Other rules
- A key whose quiet time would end past the last Moment never goes quiet, so its batch gives `age` even to a poll at that Moment.
