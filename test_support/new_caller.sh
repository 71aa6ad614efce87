# The scripts that try the package from outside begin with this. It leaves them in a new program
# that has the package added, as README.md says, and `$package` is the package's folder.
package=$PWD
work=$(mktemp -d)
trap 'rm -rf "$work"' EXIT

stet new "$work/alerts" tool empty
cd "$work/alerts"
stet add "$package" local/batcher

# Releases src/main.stet, and expects the release to print exactly these lines.
expect_release_to_print() {
  stet release
  out/main > "$work/printed"
  printf '%s\n' "$@" | diff - "$work/printed"
}

# Prints README.md's block of this kind that has this number, counting from 1.
readme_block() {
  awk -v fence="\`\`\`$1" -v wanted="$2" \
    '/^```/ { is_wanted = $0 == fence && ++seen == wanted; next } is_wanted' "$package/README.md"
}

# Releases one of README.md's programs, and expects the output that's shown for it.
expect_readme_program() {
  readme_block stet "$1" > src/main.stet
  expect_release_to_print "$(readme_block text "$1")"
}
