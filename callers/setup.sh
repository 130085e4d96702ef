# What the scripts that try the package as a caller would have in common. They start in the
# package's folder, and read this with `.`.
set -eu
package=$PWD
work=$(mktemp -d)
trap 'rm -rf "$work"' EXIT

# new_caller NAME KIND [SOURCE] goes into a new project, which has added the package as README.md says.
new_caller() {
  cd "$work"
  stet new "$1" "$2" empty
  cd "$1"
  stet add "${3:-$package}" local/modfit
}

# The next caller has nothing cached.
new_machine() { export STET_CACHE="$work/cache-$1"; }

# Marks the package as trusted, as README.md says.
trust() {
  sed 's|^package local/modfit .*|& trusted|' package.stet > "$work/package.stet"
  mv "$work/package.stet" package.stet
  grep -q ' trusted$' package.stet
}

# Prints one of the programs in callers/, as it's written in another project.
caller_code() { sed 's|^import modfit|import local/modfit|' "$package/callers/$1.stet"; }

# Proves and releases src/main.stet, and checks what it prints.
ships() {
  stet prove
  stet release
  test "$(out/main)" = "$1"
}

# Prints README.md's first block of code, its second, and so on.
readme_code() {
  awk -v wanted="$1" '/^```/ { inside = /stet/ && ++count == wanted; next } inside' "$package/README.md"
}

example_output='folding: 19
24
true'
