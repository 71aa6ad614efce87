# Where the checks are
The names tests/ and test/ are Stet's own, and mean different things.

- **tests/** and batcher.tests hold the tests that `stet test` runs in a few seconds, on a simulated clock. batcher.tests covers the limits, and each file in tests/ names its subject at the top. They share tests/helpers.tests and tests/heap.stet.
- **test/** holds the scripts that `stet test --scripts` runs as well, which take minutes. They check what only a built program shows, such as millions of items, or a caller's release. Stet takes each program that's directly in this folder for a script.
- **test_support/** holds what those scripts use. It's outside test/, since stet reports any program deeper in that folder as a script that it skipped.

A *strict* program, in a script's name, is one that says `must only panic explicitly`. The *claim* is the `claim never panics` that the package's README.md offers to such a program.
