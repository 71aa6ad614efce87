# The scripts that try the package from outside begin with this. It leaves them in a new program
# that has the package added, as README.md says, and `$package` is the package's folder.
package=$PWD
work=$(mktemp -d)
trap 'rm -rf "$work"' EXIT

stet new "$work/caller" tool empty
cd "$work/caller"
stet add "$package" local/batcher
rm -f src/*.tests

# Releases src/main.stet, and expects the release to print exactly these lines.
expect_release_to_print() {
  stet release
  out/main > "$work/printed"
  printf '%s\n' "$@" | diff - "$work/printed"
}

# Writes a strict program that makes every call, and takes its `main` from standard input. Its claim
# has its release prove the package's guards for its own types, with the claims that they rest on.
write_strict_caller() {
  cat > src/main.stet <<'END'
must only panic explicitly

import local/batcher { Batcher, Limits }
import sorted

fn use_all<K: Key + Ordered + Copy + Owned, T: Owned>(key: K, take item: T) {
  claim never panics except [sorted.SortedMap.count_one_more, Batcher.item_count]

  var waiting = Batcher<K, T>.new(Limits { max_age: 1s })
  _ = waiting.add(key, item, 1, Moment.epoch())
  Console.print("{waiting.item_count()} {waiting.total_weight()} {waiting.weight_of(key)}")
  _ = waiting.poll(Moment.epoch())
  _ = waiting.flush_key(key)
  _ = waiting.flush()
}

END
  cat >> src/main.stet
}
