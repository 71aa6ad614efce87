# The scripts that try the package from outside begin with this. It leaves them in a new program
# that has the package added, as README.md says, and `$package` is the package's folder.
package=$PWD
work=$(mktemp -d)
trap 'rm -rf "$work"' EXIT

stet new "$work/caller" tool empty
cd "$work/caller"
stet add "$package" local/batcher
rm -f src/*.tests

# Releases src/main.stet, and expects the release to print exactly these lines.
expect_release_to_print() {
  stet release
  out/main > "$work/printed"
  printf '%s\n' "$@" | diff - "$work/printed"
}
