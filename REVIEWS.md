# Reviews

## 2027-01-06, at 1b5d2ff
A program that imports the package can't be released. The batching itself gave no wrong answer. The code hasn't changed since the review below, so its two bugs are still open.

### What I tried
All of it was from programs that import the package, and is what the review below left out.
- Adding the package to a new project, and then building, proving and releasing that. `stet prove deps` passes there, and so does `stet prove` under `must only panic explicitly`, for 18 pairs of key and item types.
- 15 pairs of types against a new model, with 450,000 calls natively and the same in JavaScript, and no difference. The keys included `()`, u64, i128, Decimal, arrays, nested lists and Frozen, and the times crossed 2^53 microseconds.
- Four cores sharing one batcher on the README's monotonic clock. A million items each left once and in order. Items with a cleanup were dropped exactly once, and never while waiting.
- The package with no quiet time against 4a681ad, from before that ticket, over 15 million adds. Checksums of the batches and deadlines matched, the speed was within noise, and a key took up to 6% more memory.
- Keys coming and going at the sizes where the tables resize, up to 4 million keys, and beside a 100 MB batch. Nothing slowed in proportion. With a million keys, the longest single call took 43 ms.
- Ten million adds of varied sizes under a 20 MB weight budget. Memory peaked at 29 to 71 MB, and a flush gave it back.

### Bugs
**1. A program that uses the package fails `stet release`, even the README's own examples.**
- Input: run `stet new app tool empty`, and in app, `stet add PATH/TO/THIS/FOLDER local/batcher`. Put either of the README's programs in src/main.stet, and run `stet release`.
- Right answer: it builds out/main. SPEC.md asks for "a package that other programs import", and a release is how a Stet program ships. README.md also says that "you can call the package under `must only panic explicitly`".
- What it did: it printed "FAILED: 4 errors. Nothing was built." Each is an `unproved` error in the package, which says "Its author needs to fix it". They're at batcher.stet:353 and 357 and groups.stet:202 ("This panics if it's reached"), and groups.stet:157 ("This arithmetic may overflow").
- How far it goes: all five programs that I tried to release failed alike, down to one `add` and a `flush` on a `Batcher<Int, Int>`. It fails with or without a `must` line in the caller, with `--fresh` or `--thorough`, and after `stet prove deps`.
- Why it's easy to miss: the caller's `stet check`, `stet build` and `stet prove` all pass, and so does the package's own `stet release`. test/strict_caller.sh stops at `stet prove`.
- Since when: the smallest program releases with the package as it was just before f30415e, and fails with that commit, which added the package's `must only panic explicitly`. With that line taken out of a scratch copy of today's code, a caller releases. I didn't settle whether the package or the toolchain is at fault.

### For the owner to decide
Both follow rule 9 in NOTES.md, and both could hurt a user.
- **One key over the key budget can end all batching.** Take the README's example, with `keys: 5000` and `max_age: 60s`, and let each destination send one line a second, in turn, for ten minutes. With 5,000 destinations that makes 50,000 uploads. With 5,001 it makes 3,000,600, of one line each, because the batch that leaves is always the one whose key is next. README.md advises setting a key budget, and doesn't warn of this.
- **Bug 2 below happens with a weight budget too,** so a fix should cover both. Use `Budgets { weight: 100 }` in its input, with each item weighing 1. All 1,000 later items left alone, as `:weight_budget`. With the first 100 items at second 0, none left for a budget.

## 2027-01-06, at 71965bd
No item was lost, repeated, reordered or late. Two things that README.md promises didn't hold.

### What I tried
All of it was from programs that import the package.
- 840,000 random calls, against a model written apart from the project's, with no difference. They mixed limits, budgets and quiet times (0 and the largest too), ties, clocks that run back, the first and last Moment, weights up to the largest Int, odd Text keys, and up to 600 keys.
- A million adds in each of 40 shapes, including keys with equal low bits or a long shared prefix, and a million tied deadlines. None took over 1.5 s.
- Memory after bursts and churn, both of the README's programs, and each gap that README.md or NOTES.md names.

### Bugs
**1. After a burst, the keys that are left can hold 35 times the memory of new ones.**
- Input: a `Batcher<Text, Int>` with `max_age: 10s`. For each n in 0..100,000, add n under `"key {n.zero_pad(5)}"` with weight 1, at second 5 if `n % 100 == 0` and otherwise at second 0. Poll at second 10, which leaves 1,000 keys. Measure as `bytes_held` in tests/memory.tests does, but in a built program.
- Right answer: at most 796,992 bytes, which is what 4,000 new keys hold. README.md says that "the keys that are left hold no more than four times as many new ones would" and that memory "is in proportion to what's waiting". SPEC.md says that emptied keys take no memory.
- What it did: it held 7,235,040 bytes, where 1,000 new keys hold 204,736. If the keys that stay are the first 1,000, as in the test, it holds 352,288. At the test's own size, 50 keys left of 5,000 hold 391,136 bytes, where 53,088 are allowed.
- An ordinary digest meets it too. With a quiet time of 30 s, 100,000 people get a 20-byte alert, every hundredth gets another 20 s later, and the rest go quiet. That leaves 10.5 MB held, where 4,000 new keys with two alerts each hold 1.1 MB.
- How bad: the bytes count against a task's memory limit, but they hardly grow over ten bursts (7.4 MB), and a flush takes them to 0. A plain List that's thinned in the same way holds 6.0 MB, so the promise may be more than the package can keep.

**2. With a key budget, a wrong time stops later items from being batched.**
- Input: `Limits { max_age: 60s }` and `Budgets { keys: 100 }`. Add an item under each of 100 keys at second 3600, from a clock that's fast and is then put right. At each second in 100..1100, poll and then add an item under the key "new".
- Right answer: batches of 60 items, for `:age`, since README.md says that "a wrong time affects no batch that starts later". That's what comes out if the first 100 items come at second 0.
- What it did: each of the 1,000 items left alone and at once, for `:key_budget`, while the 100 wrongly timed batches stayed. With `keys: 1`, one wrongly timed item does the same.
- This follows rule 9 in NOTES.md, so that rule and the README's sentence can't both stand.

### For the owner to decide
README.md or NOTES.md allows each of these, and each could hurt a user.
- **A time in the future holds an item back.** One stamped a year ahead wasn't released by a poll a day later, and its deadline was a year off, whatever the age limit and the quiet time.
- **It also turns off the quiet time for its batch.** With `max_age: 10m` and `quiet_time: 30s`, add an alert at second 3600 and another at second 0. The digest leaves at 600, for `:age`, and not at 30.
- **The budgets don't bound items that weigh 0.** With both budgets at 1 and no count limit, a million of them waited under one key.
- **One negative weight panics.** In `main` that ended the program, with an item still waiting.
- **A batcher can be copied.** Flushing it and its copy released the same item twice.
