#!/bin/sh
# Changes README.md's job between runs, in a project of its own.
set -eu

package=$PWD
project=$(mktemp -d)
trap 'rm -rf "$project"' EXIT
cd "$project"
cp "$package/package.stet" .
stet add "$package" local/quadkey
sed -n '/^## Going on/,/^## Regions$/p' "$package/README.md" | sed -n '/^```stet$/,/^```$/p' \
  | grep -v '^```' > readme

fail() {
  echo "$1" >&2
  exit 1
}

# Runs a job until it lists nothing more. Its tiles go to `tiles`, and what each run says goes to
# `said`, after that run's number.
finish() {
  : > tiles
  : > said
  for run in $(seq 100); do
    "$@" > part 2> log
    cat part >> tiles
    sed "s/^/$run /" log >> said
    test -s part || return 0
  done
  fail "$* doesn't end"
}

# The first run says that the job has changed, and no other says anything.
noticed() {
  test "$(wc -l < said)" -eq 1 && grep -q '^1 .*changed' said
}

cp readme main.stet
stet build main.stet --dev -o job
sed 's/deepest: 14/deepest: 15/' readme > main.stet
stet build main.stet --dev -o deeper

finish ./job
test ! -s said || fail "a job that's unchanged said: $(cat said)"
finish ./deeper
test "$(wc -l < tiles)" -eq 482 || fail "the deeper job listed $(wc -l < tiles) tiles, and not 482"
test "$(head -n 1 tiles)" = 1202200110
LC_ALL=C sort -c -u tiles
noticed || fail "the deeper job said: $(cat said)"
