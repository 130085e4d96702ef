# What the scripts that try the package as a caller would have in common. They start in the
# package's folder, and read this with `.`.
set -eu
package=$PWD
work=$(mktemp -d)
trap 'rm -rf "$work"' EXIT

# new_caller NAME KIND [SOURCE] goes into a new project, which has added the package as README.md says.
new_caller() {
  cd "$work"
  stet new "$1" "$2" empty
  cd "$1"
  stet add "${3:-$package}" local/modfit
}

# Prints README.md's first block of code, its second, and so on.
readme_code() {
  awk -v wanted="$1" '/^```/ { inside = /stet/ && ++count == wanted; next } inside' "$package/README.md"
}

example_output='folding: 19
24
true'
