#!/bin/sh
# No claim may be left to tests, so `stet prove` has to refuse one in any file of claims.
set -eu

package=$PWD
files=$(grep -l "^ *claim " *.stet src/*.stet proofs/*.stet)
copy=$(mktemp -d)
trap 'rm -rf "$copy"' EXIT
cd "$copy"

for file in $files; do
  cp -R "$package"/*.stet "$package/src" "$package/proofs" .
  printf '\npub fn planted(n: Int) -> Int {\n  tested claim result == n\n\n  n\n}\n' >> "$file"
  if stet prove > log 2>&1 || ! grep -q "^$file:.*must be proved" log; then
    echo "a tested claim in $file wasn't refused" >&2
    cat log >&2
    exit 1
  fi
done
