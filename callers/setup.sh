# What the scripts that try the package as a caller would have in common. They start in the
# package's folder, and read this with `.`.
set -eu
package=$PWD
work=$(mktemp -d)
trap 'rm -rf "$work"' EXIT

# new_caller NAME KIND [SOURCE] goes into a new project, which has added the package as README.md says.
new_caller() {
  cd "$work"
  stet new "$1" "$2" empty
  cd "$1"
  stet add "${3:-$package}" local/modfit
}

# The next caller has nothing cached.
new_machine() { export STET_CACHE="$work/cache-$1"; }

# Marks the package as trusted, as README.md says.
trust() {
  sed 's|^package local/modfit .*|& trusted|' package.stet > "$work/package.stet"
  mv "$work/package.stet" package.stet
  grep -q ' trusted$' package.stet
}

# Prints one of the programs in callers/, as it's written in another project.
caller_code() { sed 's|^import modfit|import local/modfit|' "$package/callers/$1.stet"; }

# Proves and releases src/main.stet, and checks what it prints.
ships() {
  stet prove
  stet release
  test "$(out/main)" = "$1"
}

# Checks that a false claim is refused at the caller's own line, which matches a pattern, and not
# inside the package.
is_refused_at() {
  line=$(grep -n "$1" src/main.stet | cut -d: -f1)
  if stet prove > "$work/report" 2>&1; then exit 1; fi
  cat "$work/report"
  tail -n 1 "$work/report" | grep "but the claim at src/main.stet:$line isn't proved"
  test "$(grep -c "it depends on\|isn't proved to meet" "$work/report")" = 0
}

# Prints README.md's first block of code, its second, and so on.
readme_code() {
  awk -v wanted="$1" '/^```/ { inside = /stet/ && ++count == wanted; next } inside' "$package/README.md"
}

example_output='folding: 19
24
true'

# It prints the same answers for each plan.
answers='500, true, true, 143, 300, no half, 5, 999, 979, 993, 24, 998, 401, 449, 143, 858, shares 2, (667, 143), true'
every_call_output="$answers
$answers"
