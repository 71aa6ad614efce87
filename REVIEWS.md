# Reviews

## 2027-01-06, at 71965bd
No item was lost, repeated, reordered or late. Two things that README.md promises didn't hold.

### What I tried
All of it was from programs that import the package.
- 840,000 random calls, against a model written apart from the project's, with no difference. They mixed limits, budgets and quiet times (0 and the largest too), ties, clocks that run back, the first and last Moment, weights up to the largest Int, odd Text keys, and up to 600 keys.
- A million adds in each of 40 shapes, including keys with equal low bits or a long shared prefix, and a million tied deadlines. None took over 1.5 s.
- Memory after bursts and churn, both of the README's programs, and each gap that README.md or NOTES.md names.

### Bugs
**1. After a burst, the keys that are left can hold 35 times the memory of new ones.**
- Input: a `Batcher<Text, Int>` with `max_age: 10s`. For each n in 0..100,000, add n under `"key {n.zero_pad(5)}"` with weight 1, at second 5 if `n % 100 == 0` and otherwise at second 0. Poll at second 10, which leaves 1,000 keys. Measure as `bytes_held` in tests/memory.tests does, but in a built program.
- Right answer: at most 796,992 bytes, which is what 4,000 new keys hold. README.md says that "the keys that are left hold no more than four times as many new ones would" and that memory "is in proportion to what's waiting". SPEC.md says that emptied keys take no memory.
- What it did: it held 7,235,040 bytes, where 1,000 new keys hold 204,736. If the keys that stay are the first 1,000, as in the test, it holds 352,288. At the test's own size, 50 keys left of 5,000 hold 391,136 bytes, where 53,088 are allowed.
- An ordinary digest meets it too. With a quiet time of 30 s, 100,000 people get a 20-byte alert, every hundredth gets another 20 s later, and the rest go quiet. That leaves 10.5 MB held, where 4,000 new keys with two alerts each hold 1.1 MB.
- How bad: the bytes count against a task's memory limit, but they hardly grow over ten bursts (7.4 MB), and a flush takes them to 0. A plain List that's thinned in the same way holds 6.0 MB, so the promise may be more than the package can keep.

**2. With a key budget, a wrong time stops later items from being batched.**
- Input: `Limits { max_age: 60s }` and `Budgets { keys: 100 }`. Add an item under each of 100 keys at second 3600, from a clock that's fast and is then put right. At each second in 100..1100, poll and then add an item under the key "new".
- Right answer: batches of 60 items, for `:age`, since README.md says that "a wrong time affects no batch that starts later". That's what comes out if the first 100 items come at second 0.
- What it did: each of the 1,000 items left alone and at once, for `:key_budget`, while the 100 wrongly timed batches stayed. With `keys: 1`, one wrongly timed item does the same.
- This follows rule 9 in NOTES.md, so that rule and the README's sentence can't both stand.

### For the owner to decide
README.md or NOTES.md allows each of these, and each could hurt a user.
- **A time in the future holds an item back.** One stamped a year ahead wasn't released by a poll a day later, and its deadline was a year off, whatever the age limit and the quiet time.
- **It also turns off the quiet time for its batch.** With `max_age: 10m` and `quiet_time: 30s`, add an alert at second 3600 and another at second 0. The digest leaves at 600, for `:age`, and not at 30.
- **The budgets don't bound items that weigh 0.** With both budgets at 1 and no count limit, a million of them waited under one key.
- **One negative weight panics.** In `main` that ended the program, with an item still waiting.
- **A batcher can be copied.** Flushing it and its copy released the same item twice.
